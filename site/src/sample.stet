// The claim that the page opens with: forty items from a burglary, of which six are still to file.
import ./rules/claim_file { ClaimFile, Heading }
import ./rules/entries { Id, Kind, Loss, Terms, Years, policy_id }
import ./rules/money { Amount }
import ./rules/outline { Outline }

pub fn burglary() -> ClaimFile {
  var outline = Outline("Homeowners policy", Terms { deductible: 1000, max_depreciation: 70 })
  contents = add(edit outline, policy_id, "Contents", :level(Terms {
    limit: 25_000,
    yearly_depreciation: 10,
  }))

  _ = add(edit outline, contents, "Burst pipe, in March", :earlier_payment(6400))
  add_valuables(edit outline, contents)
  add_electronics(edit outline, contents)
  add_household(edit outline, contents)

  damage = add(edit outline, policy_id, "Break-in damage", :level(Terms { limit: 2500 }))
  add_items(edit outline, damage, [
    ("Back door and frame", 1140, 0),
    ("New locks", 385, 0),
    ("Kitchen window", 462.75, 0),
  ])
  add_items(edit outline, none, [
    ("Cartier Tank watch", 3400, 7), ("Sapphire pendant", 1150, 9), ("Nintendo Switch", 349.99, 2),
    ("Birthday money", 150, 0), ("Trek road bike", 2300, 3), ("Fender guitar", 1275, 6),
  ])

  heading = Heading {
    claimant: "Marta Okafor",
    reference: "HB-20417",
    loss: "the burglary on November 14",
  }

  ClaimFile { ..ClaimFile(outline), heading }
}

fn add_valuables(edit outline: Outline, contents: Id) {
  valuables = add(edit outline, contents, "Valuables", :level(Terms {
    limit: 10_000,
    yearly_depreciation: 0,
  }))

  watches = add(edit outline, valuables, "Watches", :level(Terms { item_cap: 1500 }))
  add_items(edit outline, watches, [
    ("Omega Seamaster", 5200, 8), ("Longines Master", 2350, 4), ("Seiko Presage", 575, 2),
  ])

  jewelry = add(edit outline, valuables, "Jewelry", :level(Terms { limit: 6000 }))
  _ = add(edit outline, jewelry, "Lost earring, in June", :earlier_payment(850))
  add_items(edit outline, jewelry, [
    ("Engagement ring", 3800, 12), ("Pearl necklace", 1250, 20), ("Gold bracelet", 890, 6),
    ("Diamond studs", 720, 3),
  ])
  add_items(edit outline, valuables, [("Silver cutlery", 1180, 30), ("Coin collection", 640, 15)])
}

fn add_electronics(edit outline: Outline, contents: Id) {
  electronics = add(edit outline, contents, "Electronics", :level(Terms {
    limit: 9000,
    yearly_depreciation: 15,
  }))

  add_items(edit outline, electronics, [
    ("MacBook Pro", 2499, 2), ("65-inch television", 1599.99, 3), ("Sony camera", 1798, 4),
    ("Zoom lens", 1098, 4),
    ("PlayStation 5", 499.99, 3), ("Headphones", 379, 1),
    ("Soundbar", 601, 3), ("Turntable", 449, 9),
  ])

  phones = add(edit outline, electronics, "Phones and tablets", :level(Terms { deductible: 150 }))
  add_items(edit outline, phones, [("iPhone", 999, 1), ("iPad Air", 749, 2), ("Kindle", 159.99, 3)])
}

fn add_household(edit outline: Outline, contents: Id) {
  cash = add(edit outline, contents, "Cash", :level(Terms { limit: 200, yearly_depreciation: 0 }))
  add_items(edit outline, cash, [("Cash from the desk", 460, 0), ("Gift cards", 125, 0)])

  household = add(edit outline, contents, "Household goods", :level(Terms {}))
  add_items(edit outline, household, [
    ("Leather jacket", 540, 4), ("Wool overcoat", 425, 2), ("Handbag", 780, 3),
    ("Two suitcases", 518, 5), ("Espresso machine", 699.95, 2), ("Cordless drill", 229, 6),
    ("Sunglasses", 213, 1), ("Binoculars", 320, 5), ("Golf clubs", 1150, 8),
  ])
}

fn add_items(edit outline: Outline, holder: Id?, items: [(Str, Amount, Years)]) {
  for (name, claimed, age) in items {
    _ = add(edit outline, holder, name, :item(Loss { claimed, age }))
  }
}

fn add(edit outline: Outline, holder: Id?, name: Str, kind: Kind) -> Id {
  outline.add(holder, name, kind) else panic("the sample puts everything where it can go")
}
