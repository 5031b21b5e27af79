import json
import test_tabs { BrowserTab, css, open_blank_tab, wait }
import ./rules/claim_file { ClaimFile }
import ./rules/entries { Id }
import ./rules/fixtures { small_outline }

pub fn open_claim(file: ClaimFile, has_touch_screen: Bool = false) -> BrowserTab {
  tab = open_blank_tab()
  tab.resize(1440, 900)
  if has_touch_screen { tab.add_touch_screen() }

  // A test can only store in this area once the page has been loaded.
  tab.visit("/")
  tab.store(:unsent, "claim", json.encode(file), is_heard: false)
  tab.reload()
  tab
}

// Opens what the first version of the page saved, which used another area.
pub fn open_after_upgrade(saved: Str) -> BrowserTab {
  tab = open_blank_tab()
  tab.store(:local, "claim", saved)
  tab.visit("/")
  tab
}

// Opens the claim that's worked out by hand in rules/fixtures.tests.
pub fn open_small_claim() -> BrowserTab { open_claim(ClaimFile(small_outline())) }

pub fn open_payments(file: ClaimFile) -> BrowserTab {
  tab = open_claim(file)
  tab.click("Statement")
  tab
}

pub fn saved_claim(tab: BrowserTab) -> ClaimFile {
  json.try_decode<ClaimFile>(tab.stored(:unsent, "claim") else "") else panic("no claim is saved")
}

pub fn summary(tab: BrowserTab) -> Text { tab.texts(css(".summary strong")).join(" ") }

pub fn to_be_paid(tab: BrowserTab) -> Text { tab.texts(css(".summary .payable strong")).join("") }

// The sums below the summary, as in "Still recoverable $1,700.00".
pub fn standing(tab: BrowserTab) -> Text { tab.texts(css(".standing :is(span, strong)")).join(" ") }

// Why the payment form has refused a payment, which is blank if it hasn't.
pub fn refusal(tab: BrowserTab) -> Text { tab.texts(css("form [role=alert]")).join("") }

pub fn row(id: Id) -> Text { css("[data-entry='{id}']") }

// The outline's names and its column of payments, from top to bottom.
pub fn names(tab: BrowserTab) -> Text { tab.texts(css(".entry b")).join(", ") }

pub fn payments(tab: BrowserTab) -> Text { tab.texts(css(".entry .paid")).join(" ") }

pub fn enter(tab: BrowserTab, field: Str, text: Str) {
  tab.type(field, text)
  tab.press("enter")
}

// Chooses from the "New" menu, and waits until the question can be answered.
pub fn ask_to_start(tab: BrowserTab, choice: Str) {
  tab.click("New")
  tab.click(choice)
  wait(1s)
}

pub fn start_new(tab: BrowserTab, choice: Str, answer: Str = "Replace") {
  ask_to_start(tab, choice)
  tab.click(answer)
}

pub fn choose_file(tab: BrowserTab, text: Str) {
  tab.add_file("claim.json", "application/json", text.bytes)
  tab.type(css("input[type=file]"), "claim.json")
}

pub fn open_file(tab: BrowserTab, text: Str) {
  choose_file(tab, text)
  tab.click("Replace")
}

// Presses a button that downloads a file, and gives that file's text.
pub fn download(tab: BrowserTab, button: Str) -> Text {
  tab.click(button)
  (tab.downloads().last() else panic("nothing was downloaded")).text()
}

// Every way in which the open claim can become another.
pub type Switch = blank | burglary | next | file | undo | redo | other_tab | first_version

// `other` is what a file, another tab or the page's first version has. The page only follows that
// version after `open_after_upgrade`, and until it saves a change itself.
pub fn switch_claim(tab: BrowserTab, way: Switch, other: ClaimFile) {
  match way {
    :blank => start_new(tab, "Blank policy")
    :burglary => start_new(tab, "Sample burglary")
    :next => start_new(tab, "Next claim on this policy")
    :file => open_file(tab, json.encode(other))
    :undo => tab.click("Undo")
    :redo => tab.click("Redo")
    :other_tab => tab.store(:unsent, "claim", json.encode(other))
    :first_version => tab.store(:local, "claim", json.encode(other))
  }
}

// Reads what the page has just said, and dismisses it.
pub fn take_message(tab: BrowserTab) -> Text {
  message = tab.texts(css(".toast")).join("\n")
  if not message.is_empty() { tab.click(css(".toast button")) }
  message
}
