// Keeps the open claim in the browser. Each area and key may hold this:
//
//     :unsent  "claim"           The saved claim. This area outlasts a browser that's killed.
//     :local   "claim"           What the page's first version saved. It's shown until there's a
//                                saved claim, and is then an old copy.
//     either   "claim.replaced"  An old copy, which a slot makes as it saves over an older form.
//     either   "claim.unread"    A claim that some version couldn't read, which a slot put aside.
//
// Old copies are removed, since they take room that the saved claim may need. Nothing else is.
import json
import page { StorageArea }
import storage
import ./desk
import ./rules/claim_file { ClaimFile }
import ./sample

live first_version =
  storage.slot("claim", sample.burglary(), on.outside_change: follow_first_version())

live saved = storage.slot(
  "claim",
  @first_version.value,
  area: :unsent,
  on.outside_change: desk.follow_other_tab(),
)

pub live file = @saved.value

pub live is_unreadable =
  @saved.is_unreadable or (@saved.found is none and @first_version.is_unreadable)

fn follow_first_version() {
  if @saved.found is none { desk.follow_other_tab() }
}

pub fn save(changed: ClaimFile) {
  drop_old_copies()
  upgrade_older_form()
  @saved.set(changed)

  // What the page's first version saved has only now become an old copy.
  drop_old_copies()
}

// Saving over an older form makes an old copy of it, which can take the room that the save needs.
// So this first writes the same claim in today's form.
fn upgrade_older_form() {
  text = Storage.get(:unsent, "claim") else return
  if text.contains(todays_mark) { return }
  same = json.try_decode<ClaimFile>(text) else return
  _ = Storage.set_if_unchanged(:unsent, "claim", text, json.encode(same))
}

// Only a claim in today's form has this in its text, since its parts all have lower versions.
// Looking for it saves parsing megabytes at every change.
const todays_mark: Text = version_mark()

fn version_mark() -> Text {
  version = json.parse(json.encode(ClaimFile.blank())).at("stet_version").int() catch _ {
    panic("a claim is saved with its version")
  }

  "\"stet_version\":{version}"
}

// A crash can bring an old copy back, and leave no room to put back the changes that it took.
task make_room { drop_old_copies() }

fn drop_old_copies() {
  claim never uses Storage.set except [drop_old_copy]

  drop_old_copy(:unsent, "claim.replaced")
  drop_old_copy(:local, "claim.replaced")
  drop_old_copy(:local, "claim")
}

fn drop_old_copy(area: StorageArea, key: Str) {
  proved require area != :unsent or key != "claim"

  // Nothing goes that the page can't read, nor anything at all until the claim has been saved.
  claim before Storage.set(its_area, its_key, text) {
    its_area == area
      and its_key == key
      and text is none
      and holds_claim(area, key) returned true
      and holds_claim(:unsent, "claim") returned true
  }

  if holds_claim(area, key) and holds_claim(:unsent, "claim") { _ = Storage.set(area, key, none) }
}

fn holds_claim(area: StorageArea, key: Str) -> Bool {
  json.try_decode<ClaimFile>(Storage.get(area, key) else return false) is not none
}
