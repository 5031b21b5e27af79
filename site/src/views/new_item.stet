import unicode
import ../desk
import ../rules/entries { Loss, Years }
import ../rules/money { Amount }
import ./paste_dialog { PasteDialog }

// These are outside the view, so that what's typed outlasts a look at another screen.
var name = ""
var claimed: Amount? = none
var age: Years? = none
var pasted = ""

pub view NewItemForm() {
  var is_pasting = false
  live is_complete = not unicode.trim(@name).is_empty() and @claimed is not none

  fn add() {
    loss = Loss { claimed: @claimed else return, age: @age else 0 }
    desk.add(none, unicode.trim(@name), :item(loss))
    (@name, @claimed, @age) = ("", none, none)
    Window.focus("new-item-name")
  }

  <form class="fields" aria-label="Add an item" on.submit={add()}>
    <label class="whole-row">
      "New item"
      <input id="new-item-name" placeholder="What was lost" autocomplete="off" value={edit @name}/>
    </label>
    <label>"Amount ($)" <input inputmode="decimal" value={edit @claimed}/></label>
    <label>"Years old" <input inputmode="numeric" placeholder="0" value={edit @age}/></label>
    <button class="small" disabled={not @is_complete}>"Add item"</button>
    <button type="button" class="small ghost" on.click={@is_pasting = true}>"Paste a list"</button>
  </form>
  if @is_pasting {
    <PasteDialog text={edit @pasted} on.close={@is_pasting = false}/>
  }
}
