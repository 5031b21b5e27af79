import browser
import icons { Icon }
import extra/sortable/dragging
import ../desk
import ../rules/entries { Entry, Id }
import ../rules/money { dollars }
import ./new_item { NewItemForm }

// The items that are still to file. Each is dragged from here to a row of the outline.
// `drop_level` is the level that the item in hand would go into.
pub view Tray(edit drop_level: Id?) {
  var held: Id? = none
  live waiting = desk.arranged.filter(entry => not entry.is_filed())
  live drag = dragging.drag<Id>(
    on.lift: lift(value),
    on.follow: aim(),
    on.drop: put_down(),
    on.cancel: let_go(),
  )

  fn lift(id: Id) { @held = id }

  fn aim() { @drop_level = level_at(@drag.pointer) }

  fn let_go() { (@held, @drop_level) = (none, none) }

  fn put_down() {
    if @held is some(id) and level_at(@drag.pointer) is some(level) { desk.move(id, level) }
    let_go()
  }

  task cancel_at_escape {
    run while @drag.is_lifted

    await Window.wait_for_key("Escape")
    @drag.stop()
    let_go()
  }

  task scroll_outline {
    run while @drag.is_lifted

    var last_frame = await Window.next_frame()
    loop {
      now = await Window.next_frame()
      if outline_at(@drag.pointer) is some(outline) {
        @drag.scroll_near_edges(outline, now - last_frame)
      }

      last_frame = now
      aim()
    }
  }

  <section class="panel tray" aria-label="Items to file">
    <h2>"To file " <span class="badge">"{@waiting.size}"</span></h2>
    <p class="hint">
      if not @waiting.is_empty() {
        "Drag each item onto the level that covers it."
      } else if desk.sheet.lines.is_empty() {
        "There are no items yet. Add what was lost, and then file it in the outline."
      } else {
        "Every item is filed."
      }
    </p>
    <ul on.touchmove={if @drag.is_lifted { event.prevent_default() }}>
      for item in @waiting {
        <li>
          <div
            class="slip"
            role="button"
            tabindex="0"
            class.held={@held == item.id}
            aria-pressed={desk.selected.id == item.id}
            on.pointerdown={@drag.begin(item.id, event.handle)}
            on.click={desk.select(item.id)}
            on.keydown.enter={desk.select(item.id)}
            on.keydown.space.prevent={desk.select(item.id)}
          >
            <Icon name={icons.grip_vertical}/>
            <span>{item.name}</span>
            <small>{dollars(item.claimed())}</small>
          </div>
        </li>
      }
    </ul>
    <NewItemForm/>
  </section>
  if @held is some(id) and desk.outline.get(id) is some(item) {
    <InHand item={item} over={@drop_level} pointer={@drag.pointer}/>
  }
}

// Follows the pointer, and says what the item would be paid if it were dropped there.
view InHand(item: Entry, over: Id?, pointer: dragging.Point) {
  live prospect = if over is some(level)
      and desk.file.payment_if_filed(item.id, level) is some(payment) {
    "{dollars(payment)} under {desk.outline.name_of(level)}"
  } else {
    "Drop it on a level"
  }

  <div class="in-hand" style.left="{pointer.x}px" style.top="{pointer.y}px">
    <b>{item.name}</b>
    <span>{@prospect}</span>
  </div>
}

fn outline_at(point: dragging.Point) -> HTMLElement? {
  document.element_from_point(point.x, point.y)?.closest(".outline")?.as<HTMLElement>()
}

// An item's row stands for the level that it's in.
fn level_at(point: dragging.Point) -> Id? {
  row = try document.element_from_point(point.x, point.y)?.closest("[role=treeitem]")
  id = try row.query_selector("[data-entry]")?.get_attribute("data-entry")?.to_int()
  desk.outline.nearest_level(id)
}
