import extra/tree_view
import extra/tree_view/movable
import extra/viewers/trees
import ../desk
import ../rules/entries { Entry, Id, policy_id }
import ./outline_row { OutlineRow }

// The policy and all that's filed in it. Rows are dragged into, above or below one another.
pub view OutlineTree(drop_level: Id?) {
  live filed = desk.arranged.filter(entry => entry.is_filed())
  live content = trees.from_records(@filed, tree_item, entry => entry.holder().map(id => "{id}"))
  live tree = tree_view.tree(
    @content,
    selected: "{desk.selected.id}",
    selects_branches: true,
    on.select: desk.select(read_id(value)),
  )

  <div class="column-heads" aria-hidden="true">
    <span>"Policy outline"</span>
    <span>"Claimed"</span>
    <span>{desk.paid_title}</span>
  </div>
  <movable.Movable
    tree={@tree}
    label="Policy outline"
    class="outline"
    on.move={desk.move(read_id(value.id), value.parent.map(read_id), value.before.map(read_id))}
  >
    view text(row) {
      if desk.outline.get(read_id(row.id)) is some(entry) {
        <OutlineRow entry={entry} is_drop_target={drop_level == entry.id}/>
      }
    }
  </movable.Movable>
}

fn tree_item(entry: Entry) -> trees.Item {
  trees.Item {
    id: "{entry.id}",
    label: entry.name,
    is_branch: entry.kind is :level(_),
    starts_open: true,
  }
}

fn read_id(text: Text) -> Id { text.to_int() else panic("a row's id is its entry's") }
