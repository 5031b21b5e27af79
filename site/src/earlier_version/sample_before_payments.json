{"heading":{"claimant":"Marta Okafor","reference":"HB-20417","loss":"the burglary on November 14"},"order":{"first":"depreciation","second":"deductibles","third":"limits"},"outline":{"entries":[{"id":0,"above":[],"name":"Homeowners policy","kind":{"level":{"stet_version":2,"deductible":1000.00,"max_depreciation":70.00}}},{"id":1,"above":[0],"name":"Contents","kind":{"level":{"stet_version":2,"limit":25000.00,"deductible":0.00,"yearly_depreciation":10.00}}},{"id":2,"above":[0,1],"name":"Burst pipe, in March","kind":{"earlier_payment":6400.00}},{"id":3,"above":[0,1],"name":"Valuables","kind":{"level":{"stet_version":2,"limit":10000.00,"deductible":0.00,"yearly_depreciation":0.00}}},{"id":4,"above":[0,1,3],"name":"Watches","kind":{"level":{"stet_version":2,"item_cap":1500.00,"deductible":0.00}}},{"id":5,"above":[0,1,3,4],"name":"Omega Seamaster","kind":{"item":{"stet_version":2,"claimed":5200.00,"age":8}}},{"id":6,"above":[0,1,3,4],"name":"Longines Master","kind":{"item":{"stet_version":2,"claimed":2350.00,"age":4}}},{"id":7,"above":[0,1,3,4],"name":"Seiko Presage","kind":{"item":{"stet_version":2,"claimed":575.00,"age":2}}},{"id":8,"above":[0,1,3],"name":"Jewelry","kind":{"level":{"stet_version":2,"limit":6000.00,"deductible":0.00}}},{"id":9,"above":[0,1,3,8],"name":"Lost earring, in June","kind":{"earlier_payment":850.00}},{"id":10,"above":[0,1,3,8],"name":"Engagement ring","kind":{"item":{"stet_version":2,"claimed":3800.00,"age":12}}},{"id":11,"above":[0,1,3,8],"name":"Pearl necklace","kind":{"item":{"stet_version":2,"claimed":1250.00,"age":20}}},{"id":12,"above":[0,1,3,8],"name":"Gold bracelet","kind":{"item":{"stet_version":2,"claimed":890.00,"age":6}}},{"id":13,"above":[0,1,3,8],"name":"Diamond studs","kind":{"item":{"stet_version":2,"claimed":720.00,"age":3}}},{"id":14,"above":[0,1,3],"name":"Silver cutlery","kind":{"item":{"stet_version":2,"claimed":1180.00,"age":30}}},{"id":15,"above":[0,1,3],"name":"Coin collection","kind":{"item":{"stet_version":2,"claimed":640.00,"age":15}}},{"id":16,"above":[0,1],"name":"Electronics","kind":{"level":{"stet_version":2,"limit":9000.00,"deductible":0.00,"yearly_depreciation":15.00}}},{"id":17,"above":[0,1,16],"name":"MacBook Pro","kind":{"item":{"stet_version":2,"claimed":2499.00,"age":2}}},{"id":18,"above":[0,1,16],"name":"65-inch television","kind":{"item":{"stet_version":2,"claimed":1599.99,"age":3}}},{"id":19,"above":[0,1,16],"name":"Sony camera","kind":{"item":{"stet_version":2,"claimed":1798.00,"age":4}}},{"id":20,"above":[0,1,16],"name":"Zoom lens","kind":{"item":{"stet_version":2,"claimed":1098.00,"age":4}}},{"id":21,"above":[0,1,16],"name":"PlayStation 5","kind":{"item":{"stet_version":2,"claimed":499.99,"age":3}}},{"id":22,"above":[0,1,16],"name":"Headphones","kind":{"item":{"stet_version":2,"claimed":379.00,"age":1}}},{"id":23,"above":[0,1,16],"name":"Soundbar","kind":{"item":{"stet_version":2,"claimed":601.00,"age":3}}},{"id":24,"above":[0,1,16],"name":"Turntable","kind":{"item":{"stet_version":2,"claimed":449.00,"age":9}}},{"id":25,"above":[0,1,16],"name":"Phones and tablets","kind":{"level":{"stet_version":2,"deductible":150.00}}},{"id":26,"above":[0,1,16,25],"name":"iPhone","kind":{"item":{"stet_version":2,"claimed":999.00,"age":1}}},{"id":27,"above":[0,1,16,25],"name":"iPad Air","kind":{"item":{"stet_version":2,"claimed":749.00,"age":2}}},{"id":28,"above":[0,1,16,25],"name":"Kindle","kind":{"item":{"stet_version":2,"claimed":159.99,"age":3}}},{"id":29,"above":[0,1],"name":"Cash","kind":{"level":{"stet_version":2,"limit":200.00,"deductible":0.00,"yearly_depreciation":0.00}}},{"id":30,"above":[0,1,29],"name":"Cash from the desk","kind":{"item":{"stet_version":2,"claimed":460.00,"age":0}}},{"id":31,"above":[0,1,29],"name":"Gift cards","kind":{"item":{"stet_version":2,"claimed":125.00,"age":0}}},{"id":32,"above":[0,1],"name":"Household goods","kind":{"level":{"stet_version":2,"deductible":0.00}}},{"id":33,"above":[0,1,32],"name":"Leather jacket","kind":{"item":{"stet_version":2,"claimed":540.00,"age":4}}},{"id":34,"above":[0,1,32],"name":"Wool overcoat","kind":{"item":{"stet_version":2,"claimed":425.00,"age":2}}},{"id":35,"above":[0,1,32],"name":"Handbag","kind":{"item":{"stet_version":2,"claimed":780.00,"age":3}}},{"id":36,"above":[0,1,32],"name":"Two suitcases","kind":{"item":{"stet_version":2,"claimed":518.00,"age":5}}},{"id":37,"above":[0,1,32],"name":"Espresso machine","kind":{"item":{"stet_version":2,"claimed":699.95,"age":2}}},{"id":38,"above":[0,1,32],"name":"Cordless drill","kind":{"item":{"stet_version":2,"claimed":229.00,"age":6}}},{"id":39,"above":[0,1,32],"name":"Sunglasses","kind":{"item":{"stet_version":2,"claimed":213.00,"age":1}}},{"id":40,"above":[0,1,32],"name":"Binoculars","kind":{"item":{"stet_version":2,"claimed":320.00,"age":5}}},{"id":41,"above":[0,1,32],"name":"Golf clubs","kind":{"item":{"stet_version":2,"claimed":1150.00,"age":8}}},{"id":42,"above":[0],"name":"Break-in damage","kind":{"level":{"stet_version":2,"limit":2500.00,"deductible":0.00}}},{"id":43,"above":[0,42],"name":"Back door and frame","kind":{"item":{"stet_version":2,"claimed":1140.00,"age":0}}},{"id":44,"above":[0,42],"name":"New locks","kind":{"item":{"stet_version":2,"claimed":385.00,"age":0}}},{"id":45,"above":[0,42],"name":"Kitchen window","kind":{"item":{"stet_version":2,"claimed":462.75,"age":0}}},{"id":46,"above":[],"name":"Cartier Tank watch","kind":{"item":{"stet_version":2,"claimed":3400.00,"age":7}}},{"id":47,"above":[],"name":"Sapphire pendant","kind":{"item":{"stet_version":2,"claimed":1150.00,"age":9}}},{"id":48,"above":[],"name":"Nintendo Switch","kind":{"item":{"stet_version":2,"claimed":349.99,"age":2}}},{"id":49,"above":[],"name":"Birthday money","kind":{"item":{"stet_version":2,"claimed":150.00,"age":0}}},{"id":50,"above":[],"name":"Trek road bike","kind":{"item":{"stet_version":2,"claimed":2300.00,"age":3}}},{"id":51,"above":[],"name":"Fender guitar","kind":{"item":{"stet_version":2,"claimed":1275.00,"age":6}}}]},"arrangement":[]}