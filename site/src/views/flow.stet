import ../desk
import ../rules/entries { policy_id }
import ../rules/gates { gates_of }
import ../rules/money { Cents, dollars, minus_dollars }
import ../rules/worksheet { Line }

const river_width = 1000.0

// The claim as a river that runs up the page, with a stream for each item. It narrows at each gate.
pub view Flow() {
  live lines = desk.lines.filter(line => line.item.is_filed())
  live claimed = @lines.map(line => line.item.claimed())
  live paid = @lines.map(line => line.payment)
  live gates = gates_of(desk.outline, desk.sheet.passes, @lines)

  <section class="panel river" aria-label="Flow">
    <h2>"How the money passes upward"</h2>
    if @claimed.sum() == 0 {
      <p class="empty">
        "File an item in the outline, and its way up through the limits is drawn here."
      </p>
    } else {
      <p class="hint">
        "Read it from the bottom. Each stream is an item, and is colored where it loses something. Click a stream or a level to follow it."
      </p>
      <Band class="end-band tone-paid" title={desk.paid_title} amount={dollars(@paid.sum())}>
        <Streams lines={@lines} before={@paid} after={@paid}/>
      </Band>
      for at, gate in @gates.reversed() key at {
        <Band
          class="tone-{gate.cause.name}"
          title={gate.title}
          amount={minus_dollars(gate.taken())}
          reason={gate.reason}
        >
          <Streams lines={@lines} before={gate.before} after={gate.after}/>
        </Band>
      }
      <Band class="end-band" title="Claimed and filed" amount={dollars(@claimed.sum())}>
        <Streams lines={@lines} before={@claimed} after={@claimed}/>
      </Band>
      <Sources lines={@lines}/>
    }
  </section>
}

view Band(title: Str, amount: Str, reason: Str = "", children: view(), ...div) {
  <div class="band" ...>
    <div class="caption"><b>{title}</b> <span>{amount}</span> <small>{reason}</small></div>
    <div class="water">children()</div>
  </div>
}

view Streams(lines: [Line], before: [Cents], after: [Cents]) {
  live whole = lines.sum(line => line.item.claimed())
  live bottom = edges(before, @whole)
  live top = edges(after, @whole)
  live followed = desk.selected.id

  <svg viewBox="0 0 {river_width} 100" preserveAspectRatio="none" aria-hidden="true">
    for at, line in lines key line.item.id {
      <path
        role="presentation"
        d={stream_path(@bottom[at], @bottom[at + 1], @top[at], @top[at + 1])}
        data-item="{line.item.id}"
        data-tip="{line.item.name}: {dollars(after[at])}"
        class.cut={after[at] < before[at]}
        class.followed={@followed == policy_id or line.item.is_within(@followed)}
        on.click={desk.select(line.item.id)}
      />
    }
  </svg>
}

// Under the river, a bracket for each level spans the streams that rise within it.
view Sources(lines: [Line]) {
  live whole = lines.sum(line => line.item.claimed())
  live bottom = edges(lines.map(line => line.item.claimed()), @whole)
  live levels = desk.arranged.filter(entry => entry.kind is :level(_))

  <div class="sources">
    for level in @levels {
      first = lines.find_where(line => line.item.is_within(level.id)) else continue
      last = lines.find_last_where(line => line.item.is_within(level.id)) else continue
      <button
        class="plain"
        aria-pressed={desk.selected.id == level.id}
        data-tip={level.name}
        style.grid-row="{level.above.size + 1}"
        style.margin-left="{@bottom[first] * 100.0 / river_width}%"
        style.width="{(@bottom[last + 1] - @bottom[first]) * 100.0 / river_width}%"
        on.click={desk.select(level.id)}
      >
        {level.name}
      </button>
    }
  </div>
}

// Where the streams meet, from the left bank to the right. The river stays centered as it narrows.
fn edges(amounts: [Cents], whole: Cents) -> List<F64> {
  scale = river_width / F64(max(whole, 1))
  var reached = F64(whole - amounts.sum()) / 2.0
  var found: List<F64> = [reached * scale]
  for amount in amounts {
    reached += F64(amount)
    found.push(reached * scale)
  }

  found
}

fn stream_path(from_left: F64, from_right: F64, to_left: F64, to_right: F64) -> Text {
  left_bank = "M{from_left} 100 C{from_left} 50 {to_left} 50 {to_left} 0"
  "{left_bank} H{to_right} C{to_right} 50 {from_right} 50 {from_right} 100 Z"
}
