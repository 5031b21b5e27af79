import widgets/dialog
import ../desk
import ../rules/item_list { read_item_list }
import ../rules/money { dollars }

pub view PasteDialog(edit text: Text, on.close) {
  live list = read_item_list(@text)
  live total = @list.items.sum(item => item.loss.claimed.units)

  fn add_all() {
    desk.add_listed(@list.items)
    @text = ""
    on.close()
  }

  <dialog.Dialog aria-label="Paste a list of items" on.close={on.close()}>
    <form on.submit={add_all()}>
      <h2>"Paste a list of items"</h2>
      <p class="muted">
        "Give each item a line, with its name, the amount claimed and its age in years. Copy the rows from a spreadsheet, or put commas between them."
      </p>
      <textarea
        aria-label="List of items"
        autofocus
        placeholder="Road bike, 2300, 3"
        value={edit @text}
      ></textarea>
      <p role="status" class.danger={not @list.problems.is_empty()}>
        {
          @list.problems.first()
            else "{@list.items.size.with_noun("item", "items")}, for {dollars(@total)}"
        }
      </p>
      <footer>
        <button type="button" on.click={on.close()}>"Cancel"</button>
        <button class="primary" disabled={@list.items.is_empty() or not @list.problems.is_empty()}>
          "Add these items"
        </button>
      </footer>
    </form>
  </dialog.Dialog>
}
