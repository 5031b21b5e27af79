import unicode
import ../desk
import ../rules/entries { Loss }
import ../rules/notation { ages, amounts }
import ./number_field { DraftNumberField, is_refused, number_in }
import ./paste_dialog { PasteDialog }

// These are outside the view, so that what's typed outlasts a look at another screen.
var name = ""
var claimed = ""
var age = ""
var pasted = ""

pub view NewItemForm() {
  var is_pasting = false
  live loss = loss_in(@claimed, @age)
  live is_complete = not unicode.trim(@name).is_empty() and @loss is not none

  fn add() {
    desk.add(none, unicode.trim(@name), :item(@loss else return))
    (@name, @claimed, @age) = ("", "", "")
    Window.focus("new-item-name")
  }

  <form class="fields" aria-label="Add an item" on.submit={add()}>
    <label class="whole-row">
      "New item"
      <input id="new-item-name" placeholder="What was lost" autocomplete="off" value={edit @name}/>
    </label>
    <DraftNumberField title="Amount ($)" notation={amounts} text={edit @claimed}/>
    <DraftNumberField title="Years old" notation={ages} placeholder="0" text={edit @age}/>
    <button class="small" disabled={not @is_complete}>"Add item"</button>
    <button type="button" class="small ghost" on.click={@is_pasting = true}>"Paste a list"</button>
  </form>
  if @is_pasting {
    <PasteDialog text={edit @pasted} on.close={@is_pasting = false}/>
  }
}

// An age that's left blank is 0.
fn loss_in(amount: Str, years: Str) -> Loss? {
  if is_refused(years, ages) { return none }
  Loss { claimed: try number_in(amount, amounts), age: number_in(years, ages) else 0 }
}
