import browser
import extra/data_table { column }
import widgets/menus
import ../desk
import ../rules/entries { Id }
import ../rules/money { Dollars, dollars, minus_dollars }
import ../rules/reasons { place_name }
import ../rules/schedule { Row, field_of }
import ../rules/steps { Cause }

// Every item in one table, to sort and search, and to file several at once.
pub view ItemsTable() {
  live rows = desk.lines.map(line => Row.of(desk.outline, line))

  // An item that isn't filed says so under its name, so that needs no column.
  live causes = desk.causes.filter(cause => cause != :unfiled)

  // The names give up what room they can to a fourth reduction.
  live name_width: data_table.Width = if @causes.size > 3 { 180 } else { 260 }
  live item_column = column("item", "Item", width: @name_width, cell_class: "wrap", also_shows: [
    "level", "replacement",
  ])
  live columns = [@item_column, column("claimed", "Claimed")]
    + @causes.map(cause => column(field_of(cause), cause.title))
    + [column("paid", desk.paid_title)]
  live table =
    data_table.table(@rows, row => "{row.id}", @columns, is_paged: false, selectable: true)

  task untick_for_another_claim {
    restart on desk.claim_switches

    @table.clear_selection()
  }

  fn file_ticked(level: Id) {
    desk.file_all(@table.selected_rows().map(row => row.id), level)
    @table.clear_selection()
  }

  fn download() {
    sheet = schedule.as_csv(@rows, desk.causes, desk.paid_title)
    Files.download(File([sheet], "items.csv"))
  }

  <section class="panel items" aria-label="Items">
    <header class="row">
      <data_table.Search table={@table} label="Search the items"/>
      <LevelMenu is_disabled={@table.selected.is_empty()} on.choose={file_ticked(value)}/>
      <button class="ghost end" on.click={download()}>"Download all as CSV"</button>
    </header>
    <data_table.Table
      table={@table}
      label="Items"
      empty="There are no items yet."
      class="in-pane schedule"
    >
      view cell(row, field) { <Cell row={row} field={field}/> }
    </data_table.Table>
  </section>
}

view LevelMenu(is_disabled: Bool, on.choose: Id) {
  <menus.Menu disabled={is_disabled}>
    view label() { "File ticked items under…" }
    for level in desk.arranged.filter(entry => entry.kind is :level(_)) {
      <menus.MenuItem on.click={on.choose(level.id)}>
        {place_name(desk.outline, level.above + [level.id])}
      </menus.MenuItem>
    }
  </menus.Menu>
}

view Cell(row: Row, field: Str) {
  match field {
    "item" => {
      <button
        class="plain row-link"
        aria-current={desk.selected.id == row.id}
        on.click={desk.select(row.id)}
      >
        {row.item}
      </button>
      <small class="place">{row.level}</small>
      if not row.replacement.is_empty() {
        <small class="replacement" class.awaited={row.replaced_for is none}>
          {row.replacement}
          if row.replaced_for is some(cost) { " for {dollars(cost.units)}" }
        </small>
      }
    }
    "claimed" => <span class="sum">{dollars(row.claimed.units)}</span>
    "paid" => <b class="sum">{dollars(row.paid.units)}</b>
    else => {
      cause = Cause.all.first_where(it => field_of(it) == field) else panic("{field} has no cell")
      <Taken cause={cause} amount={row.lost.of(cause)}/>
    }
  }
}

view Taken(cause: Cause, amount: Dollars) {
  if amount == 0 {
    <span class="sum muted">"–"</span>
  } else {
    <span class="sum taken tone-{cause.name}">{minus_dollars(amount.units)}</span>
  }
}
