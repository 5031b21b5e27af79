import test_tabs { css }
import ../helpers { open_claim, open_small_claim, summary, to_be_paid }
import ../rules/claim_file { ClaimFile }

with test_tabs

test "the summary runs from what's claimed to what's paid" {
  expect summary(open_small_claim())
    == "$11,500.00 −$500.00 −$1,000.00 −$1,000.00 −$5,880.00 $3,120.00"
}

test "an empty claim comes to nothing" {
  expect summary(open_claim(ClaimFile.blank())) == "$0.00 $0.00 $0.00 $0.00 $0.00 $0.00"
}

test "a new order of stages changes the payment, can be undone and is saved" {
  tab = open_small_claim()
  tab.press_in("Move Deductibles", "space")
  tab.press("right")
  tab.press("space")
  expect tab.texts(css(".stages .figure span")) == ["Depreciation", "Limits", "Deductibles"]
  expect summary(tab) == "$11,500.00 −$500.00 −$1,000.00 −$6,880.00 −$1,000.00 $2,120.00"
  tab.click("Undo")
  expect to_be_paid(tab) == "$3,120.00" and tab.is_disabled("Undo")
  tab.press("ctrl+shift+z")
  tab.reload()
  expect to_be_paid(tab) == "$2,120.00"
}
