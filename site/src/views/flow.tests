import test_tabs { BrowserTab, css }
import ../helpers { open_claim, open_small_claim }
import ../rules/claim_file { ClaimFile }
import ../rules/fixtures { laptop, omega }

with test_tabs

// How many dollars wide some things are, to the nearest ten, in a river of $11,000.
fn widths(tab: BrowserTab, selector: Str) -> List<F64> {
  whole = tab.bounding_box(css(".sources")).width
  tab.bounding_boxes(css(selector)).map(box => (box.width / whole * 1100.0).round() * 10.0)
}

test "the gates are listed from the last at the top to the first at the bottom" {
  tab = open_small_claim()
  tab.click("Flow")
  expect tab.texts(css(".caption b")).join(", ")
    == "To be paid, Contents limit, Valuables limit, Watches cap per item, Claim deductible, Depreciation, Claimed and filed"
  expect tab.texts(css(".caption span")).join(" ")
    == "$3,120.00 −$780.00 −$3,000.00 −$2,100.00 −$1,000.00 −$1,000.00 $11,000.00"
  expect tab.is_visible("1 item went over the $1,500 cap.")
}

test "streams and levels are as wide as their amounts" {
  tab = open_small_claim()
  tab.click("Flow")
  expect widths(tab, ".band.tone-paid path") == [600.0, 360.0, 1440.0, 720.0]
  expect widths(tab, ".sources button") == [11_000.0, 11_000.0, 9000.0, 5000.0]
  expect tab.attribute(css(".tone-depreciation .cut"), "data-item") == "{laptop}"
}

test "a stream or a level is followed once it's clicked" {
  tab = open_small_claim()
  tab.click("Flow")
  tab.click(css(".band.tone-paid [data-item='{omega}']"))
  expect tab.value("Name") == "Omega" and widths(tab, ".band.tone-paid .followed") == [600.0]
  tab.click(css(".sources button", text: "Watches"))
  expect widths(tab, ".band.tone-paid .followed") == [600.0, 360.0]
}

test "a claim with nothing filed has no river" {
  tab = open_claim(ClaimFile.blank())
  tab.click("Flow")
  expect tab.is_visible(css(".river .empty")) and tab.count(css(".band")) == 0
}

test "a stream narrows on its way up through a gate" {
  tab = open_small_claim()
  tab.click("Flow")
  stream = css(".tone-depreciation .cut")
  expect tab.attribute(stream, "data-tip") == "Laptop: $1,000.00"

  // The laptop runs from $9,000 to $11,000 across the bottom, and $9,500 to $10,500 across the top.
  numbers = (tab.attribute(stream, "d") else "").words()
    .list()
    .filter_map(word => word.trim_chars(ascii_set("MCH")).to_float())
  corners = [0, 13, 6, 8].map(at => (numbers[at] * 11.0).round())
  expect corners == [9000.0, 11_000.0, 9500.0, 10_500.0]
}
