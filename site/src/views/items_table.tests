import json
import test_tabs { BrowserTab, css, in_row, role }
import ../helpers {
  Switch, download, enter, names, open_after_upgrade, open_claim, open_payments, open_small_claim,
  standing, start_new, switch_claim, to_be_paid,
}
import ../rules/claim_file { ClaimFile }
import ../rules/entries { Loss, Terms, policy_id }
import ../rules/fixtures {
  recoverable_claim, replace_item, set_by_hand, small_outline, sofa, valuables,
}
import ../sample

with test_tabs

fn open_items() -> BrowserTab {
  tab = open_small_claim()
  tab.click(role(:tab, "Items"))
  tab
}

test "each item's row has its reductions by stage, and sorts by its amounts" {
  tab = open_items()
  expect tab.texts(css(".schedule .sum")).join(" ")
    == [
      "$4,000.00 – −$400.00 −$3,000.00 $600.00",
      "$1,000.00 – −$100.00 −$540.00 $360.00",
      "$4,000.00 – −$400.00 −$2,160.00 $1,440.00",
      "$2,000.00 −$1,000.00 −$100.00 −$180.00 $720.00",
      "$500.00 – – – $0.00",
    ].join(" ")
  tab.click(role(:button, "To be paid"))
  expect tab.texts(css(".row-link")) == ["Bicycle", "Seiko", "Omega", "Laptop", "Ring"]
  tab.click(role(:button, "Ring"))
  expect tab.value("Name") == "Ring"
}

test "a reduction's column is sorted by its amounts, which a search finds" {
  tab = open_items()
  tab.click(role(:button, "Limits"))
  expect tab.texts(css(".row-link")) == ["Bicycle", "Laptop", "Seiko", "Ring", "Omega"]
  tab.type("Search the items", "540")
  expect tab.texts(css(".row-link")) == ["Seiko"]
}

test "ticked items are filed together, but not one that a search has since hidden" {
  tab = open_items()
  tab.click(in_row("Laptop", role(:checkbox)))
  tab.type("Search the items", "watches")
  expect tab.texts(css(".row-link")) == ["Omega", "Seiko"]
  for watch in ["Omega", "Seiko"] { tab.click(in_row(watch, role(:checkbox))) }
  tab.click("File ticked items under…")
  tab.click(role(:menuitem, "Contents › Valuables"))
  expect tab.is_disabled("File ticked items under…")
  tab.click("Outline")
  expect names(tab).ends_with("Watches, Ring, Lost brooch, Omega, Seiko, Laptop")
  expect tab.texts(css("[data-entry='{valuables}'] .claimed")) == ["$9,000.00"]
  tab.click("Undo")
  expect tab.is_disabled("Undo")
}

test "what's to be paid shows without scrolling in a window 1,280 pixels wide" {
  set_time_limit(120s)
  tab = open_claim(sample.burglary())
  tab.resize(1280, 800)
  tab.click(role(:tab, "Items"))
  tab.click(role(:button, "Omega Seamaster"))
  enter(tab, "Set payment ($)", "$5,200")
  expect to_be_paid(tab) == "$19,651.16" and tab.texts(css(".schedule b.sum"))[0] == "$1,500.00"
  expect not tab.overflows_horizontally(css(".schedule"))
  expect not tab.overflows_horizontally(css(".schedule td:has(.sum)"))

  tab.click("Undo")
  expect not tab.overflows_horizontally(css(".schedule"))
}

test "the spreadsheet has every item" {
  expect download(open_items(), "Download all as CSV").lines()[3..] == [
    "Ring,Contents › Valuables,4000.00,0.00,0.00,400.00,2160.00,1440.00",
    "Laptop,Contents,2000.00,0.00,1000.00,100.00,180.00,720.00",
    "Bicycle,Not yet filed,500.00,500.00,0.00,0.00,0.00,0.00",
  ]
}

test "the spreadsheet may have a column for every reduction, and two for replacement" {
  var file = recoverable_claim()
  terms = Terms { ..file.outline.entries[0].terms(), limit: 4000 }
  expect file.outline.revise(policy_id, "Policy", :level(terms))
  replace_item(edit file, sofa, 3600)
  set_by_hand(edit file, sofa, 3000)
  _ = file.outline.add(none, "Lamp, brass", :item(Loss { claimed: 300 }))
  tab = open_payments(file)
  enter(tab, "Payment ($)", "1,000")
  expect standing(tab).ends_with("Due now $3,000.00")
  tab.click(role(:tab, "Items"))
  expect download(tab, "Download all as CSV").lines() == [
    "Item,Filed under,Claimed,Not yet filed,Adjustments,Depreciation,Deductibles,Limits,Policy pays,Replacement,Replaced for",
    "Sofa,Policy,4000.00,0.00,1000.00,0.00,0.00,0.00,3000.00,Replaced,3600.00",
    "Television,Policy,2500.00,0.00,0.00,500.00,500.00,500.00,1000.00,Awaits replacement,",
    `"Lamp, brass",Not yet filed,300.00,300.00,0.00,0.00,0.00,0.00,0.00,,`,
  ]

  // Reading the text drops the mark that tells Excel its encoding.
  expect tab.downloads()[0].body.starts_with("\u{feff}")
}

test "an item that was ticked in one claim ticks nothing in the next" {
  tab = open_items()
  tab.click(in_row("Laptop", role(:checkbox)))
  start_new(tab, "Sample burglary")
  expect tab.is_visible("Omega Seamaster") and tab.count(css(".schedule input:checked")) == 0
}

test "no tick outlasts its claim, however that becomes another" {
  set_time_limit(120s)
  way = each(Switch.all)
  tab = if way == :first_version {
    open_after_upgrade(json.encode(ClaimFile(small_outline())))
  } else {
    open_small_claim()
  }

  tab.click(role(:tab, "Items"))
  if way is :undo | :redo { start_new(tab, "Sample burglary") }
  if way == :redo { tab.click("Undo") }
  tab.click(css(".schedule thead input"))
  expect tab.is_enabled("File ticked items under…")

  switch_claim(tab, way, sample.burglary())
  expect tab.count(css(".schedule input:checked")) == 0
  expect tab.is_disabled("File ticked items under…")
}
