{"stet_version":2,"heading":{"claimant":"","reference":"","loss":""},"order":{"first":"depreciation","second":"deductibles","third":"limits"},"outline":{"entries":[{"id":0,"above":[],"name":"Policy","kind":{"level":{"stet_version":2,"deductible":500.00,"yearly_depreciation":10.00,"recovery":"recoverable"}}},{"id":1,"above":[0],"name":"Sofa","kind":{"item":{"stet_version":2,"claimed":4000.00,"age":3}}},{"id":2,"above":[0],"name":"Television","kind":{"item":{"stet_version":2,"claimed":2500.00,"age":2}}},{"id":3,"above":[0],"name":"Cash","kind":{"item":{"stet_version":2,"claimed":100.00,"age":0}}},{"id":4,"above":[],"name":"Lamp","kind":{"item":{"stet_version":2,"claimed":300.00,"age":0}}}]},"arrangement":[],"ledger":{"payments":[{"direction":"payment","amount":2000.00,"date":"2027-01-08"}],"statements":[{"subject":"Policy","opening":["You claimed $6,900.00 for 4 items. The policy pays $4,400.00, and the difference of $2,500.00 is explained below.","$2,000.00 has been paid so far, and $2,400.00 is due now.","$1,700.00 is still recoverable. That's how much more the policy would pay if each item that awaits replacement were replaced for its claimed amount.","Your policy applies depreciation first, then deductibles, and then limits. A deductible or a limit that covers several items is shared among them in proportion to what each stood at by then. Odd cents go to the largest remainders."],"overall":{"name":"The whole claim","claimed":690000,"differences":[{"title":"Not yet filed","amount":30000,"reason":"Nothing is paid for an item until it has been placed under a category of the policy."},{"stage":"depreciation","title":"Depreciation","amount":170000,"reason":"Taken from 2 items, for age and wear."},{"stage":"deductibles","title":"Claim deductible","amount":50000,"reason":"$500.00 is taken once, from the $4,900.00 that reached it."}],"paid":440000},"payments":[{"direction":"payment","amount":2000.00,"date":"2027-01-08"}],"sections":[{"place":"Policy","items":[{"name":"Sofa","claimed":400000,"differences":[{"stage":"depreciation","title":"Depreciation","amount":120000,"reason":"30% of $4,000.00, for 3 years at 10% a year."},{"stage":"deductibles","title":"Claim deductible","amount":28572,"reason":"Its share of the $500.00 deducted, as it made up $2,800.00 of $4,900.00."}],"paid":251428,"note":"Its depreciation is recoverable, within the limits, once it's replaced."},{"name":"Television","claimed":250000,"differences":[{"stage":"depreciation","title":"Depreciation","amount":50000,"reason":"20% of $2,500.00, for 2 years at 10% a year."},{"stage":"deductibles","title":"Claim deductible","amount":20408,"reason":"Its share of the $500.00 deducted, as it made up $2,000.00 of $4,900.00."}],"paid":179592,"note":"Its depreciation is recoverable, within the limits, once it's replaced."},{"name":"Cash","claimed":10000,"differences":[{"stage":"deductibles","title":"Claim deductible","amount":1020,"reason":"Its share of the $500.00 deducted, as it made up $100.00 of $4,900.00."}],"paid":8980,"note":"Its depreciation is recoverable, within the limits, but it has none."}]},{"place":"Not yet filed","items":[{"name":"Lamp","claimed":30000,"differences":[{"title":"Not yet filed","amount":30000,"reason":"Nothing is paid until it has been placed under a category of the policy."}],"paid":0}]}]}]}}