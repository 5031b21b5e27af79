import test_tabs { BrowserTab, TabStorageArea, css, open_tab, wait }
import ./earlier_version/texts {
  paid_before_set_payments, sample_before_payments, sample_before_set_payments,
  sample_with_whole_percentages,
}
import ./helpers {
  download, enter, names, open_after_upgrade, open_claim, open_small_claim, saved_claim,
}
import ./rules/entries { policy_id }
import ./rules/fixtures { unusual_file }

with test_tabs

test "the page says so if what was saved can't be read" {
  tab = open_small_claim()
  expect not tab.is_visible(css("main > .alert"))
  tab.store(:unsent, "claim", "damaged")
  tab.reload()
  expect tab.is_visible(css("main > .alert"))
}

test "a claim that an earlier version of the page saved is opened, and then keeps its changes" {
  var expected = unusual_file()
  tab = open_after_upgrade(json.encode(expected))
  enter(tab, "Name", "Renewed")
  tab.reload()
  expect expected.outline.revise(policy_id, "Renewed", expected.outline.entries[0].kind)
  expect saved_claim(tab) == expected and names(tab).starts_with("Renewed, Contents, Laptop")
}

test "the page says so if what an earlier version saved can't be read, until there's a new claim" {
  tab = open_after_upgrade("damaged")
  expect tab.is_visible(css("main > .alert"))
  enter(tab, "Name", "Renewed")
  expect not tab.is_visible(css("main > .alert"))
}

// What a place in the browser's storage may hold.
type Held = nothing | older_claim | damaged | later_version

// Each place has a text of its own, so that one can't pass for another.
fn Held.text(self, place: Str) -> Text? {
  claim_text = paid_before_set_payments.replace(`"claimant":""`, "\"claimant\":\"{place}\"")
  match self {
    :nothing => none
    :older_claim => claim_text
    :damaged => claim_text.first_bytes(100)
    :later_version =>
      claim_text.replace(`{"stet_version":2,"heading"`, `{"stet_version":99,"heading"`)
  }
}

fn all_stored(tab: BrowserTab) -> List<Text> {
  [TabStorageArea.local, :unsent]
    .flat_map(area => tab.stored_keys(area).filter_map(key => tab.stored(area, key)))
    .sorted()
}

test "a save leaves only the claim and any that can't be read, and a failed one loses neither" {
  set_time_limit(120s)

  // Whatever the claim's own place holds, each other place holds each thing in turn.
  (own, turn) = (each(Held.all), each(0..Held.all.size))
  places: List<(TabStorageArea, Text, Held)> = [
    (:unsent, "claim", own),
    (:unsent, "claim.replaced", Held.all[turn]),
    (:local, "claim", Held.all[(turn + 1) % Held.all.size]),
    (:local, "claim.replaced", Held.all[(turn + 2) % Held.all.size]),
  ]

  tab = open_tab("/")
  var unreadable = List<Text>()
  for (area, key, held) in places {
    text = held.text("{area.name} {key}") else continue
    tab.store(area, key, text, is_heard: false)
    if held != :older_claim { unreadable.push(text) }
  }

  tab.reload()
  opened = download(tab, "Save to a file")
  tab.set_storage_full(true)
  tab.click("Add level")
  tab.set_storage_full(false)
  tab.reload()
  expect download(tab, "Save to a file") == opened
    and unreadable.all(text => all_stored(tab).has(text))

  tab.click("Add level")
  expect all_stored(tab) == (unreadable + [download(tab, "Save to a file")]).sorted()
  tab.click("Undo")
  expect all_stored(tab) == (unreadable + [opened]).sorted()
}

test "a claim that an earlier version couldn't read, and put aside, is kept" {
  tab = open_claim(unusual_file())
  tab.store(:unsent, "claim.unread", paid_before_set_payments)
  tab.click("Add level")
  expect tab.stored(:unsent, "claim.unread") == paid_before_set_payments
}

test "the first edit of an older claim is an ordinary one, which keeps a payment's note" {
  tab = open_tab("/")
  tab.store(:unsent, "claim", paid_before_set_payments)
  tab.click("Statement")
  tab.type("Note", "Advance")
  enter(tab, "Claimant", "Ann Lee")
  wait(1s)
  expect tab.value("Note") == "Advance" and tab.is_enabled("Undo")
}

test "only a claim in today's form has today's mark, and no part or name of one does" {
  var todays = unusual_file()
  todays.heading.claimant = todays_mark
  expect json.encode(todays).count(todays_mark) == 1
  older = each(
    sample_with_whole_percentages, sample_before_payments, sample_before_set_payments,
    paid_before_set_payments,
  )
  expect not older.contains(todays_mark)
}
