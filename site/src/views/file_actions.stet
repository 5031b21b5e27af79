import browser
import icons { Icon }
import json
import uploads
import widgets/dialog
import widgets/menus
import widgets/toasts
import ../desk
import ../rules/claim_file { ClaimFile }
import ../rules/money { Cents, dollars }
import ../rules/next_claim { next_claim }
import ../sample

table Start | label: Str                  | effect: Str {
  blank     | "Blank policy"              | "You'll have a policy with no levels or items."
  next      | "Next claim on this policy" | "The items are cleared, and what they're paid becomes earlier payments against the limits. If an item with a cap is claimed again, file its payments under it."
  burglary  | "Sample burglary"           | "You'll have the forty items that the page first opened with."
}

// The browser keeps one claim. Others are saved to files, and opened from them.
pub view FileActions() {
  <uploads.FileButton
    class="ghost icon"
    aria-label="Open a claim"
    data-tip="Open a claim"
    accept=".json"
    multiple={false}
    on.files={for file in value { open_file(file) }}
  >
    <Icon name={icons.folder_open}/>
  </uploads.FileButton>
  <button
    class="ghost icon"
    aria-label="Save to a file"
    data-tip="Save to a file"
    on.click={save_file()}
  >
    <Icon name={icons.download}/>
  </button>
  <menus.Menu>
    view label() { "New" }
    for choice in Start.all {
      <menus.MenuItem on.click={start(choice)}>{choice.label}</menus.MenuItem>
    }
  </menus.Menu>
}

action start(choice: Start) {
  skip if running

  match choice {
    :blank => if await may_replace(choice.effect) { desk.open(ClaimFile.blank()) }
    :next => await start_next_claim()
    :burglary => if await may_replace(choice.effect) { desk.open(sample.burglary()) }
  }
}

// It asks again if another tab has changed the claim meanwhile, since the question names its sums.
fn start_next_claim() {
  loop {
    file = copy desk.file
    balance = copy desk.balance
    if balance.overpaid > 0 {
      reason =
        "{dollars(balance.overpaid)} is overpaid. Record its repayment before the next claim."
      return toasts.show(reason, kind: :error, duration: 10s)
    }

    warnings = loose_ends(balance.due, desk.still_recoverable else 0)
    if not await may_replace("{warnings}{Start.next.effect}") { return }
    if desk.file == file { return desk.open(next_claim(file)) }
  }
}

fn loose_ends(due: Cents, recoverable: Cents) -> Text {
  var words = ""
  if due > 0 {
    words.add("{dollars(due)} is due now, and is carried forward as if it had been sent. ")
  }

  if recoverable > 0 {
    words.add("{dollars(recoverable)} is still recoverable, and nothing is reserved for it. ")
  }

  words
}

action open_file(file: File) {
  queue if running

  text = (await Files.read_text(file)) else ""
  opened = json.try_decode<ClaimFile>(text) else {
    toasts.show("That isn't a claim that this page saved.", kind: :error)
    return
  }

  count = opened.outline.items().size
  if await may_replace("The file has {count.with_noun("item", "items")}.") { desk.open(opened) }
}

fn save_file() {
  reference = desk.file.heading.reference.trim()
  name = if reference.is_empty() { "claim.json" } else { "claim {reference}.json" }
  Files.download(File([json.encode(desk.file)], name))
}

fn may_replace(effect: Str) -> Bool {
  detail = "{effect} To keep the claim that's open, save it to a file first."
  await dialog.confirm("Replace this claim?", detail: detail, accept: "Replace")
}
