import ../desk
import ../rules/money { Cents, dollars }
import ../rules/steps { causes_once_filed }
import ../rules/totals { Totals, Usage }

// What became of a claimed amount. The reduction that came first took the piece at the far end.
pub view ShareBar(totals: Totals) {
  <span class="bar" aria-hidden="true">
    <span class="tone-paid" style.width="{percentage(totals.paid, totals.claimed)}%"></span>
    for cause in causes_once_filed(desk.file.order).reversed() {
      <span
        class="tone-{cause.name}"
        style.width="{percentage(totals.taken_by(cause), totals.claimed)}%"
      ></span>
    }
  </span>
}

// How full a limit is, with earlier payments and then with this claim's.
pub view UsageBar(usage: Usage) {
  <span class="bar vessel" aria-hidden="true">
    <span class="tone-earlier" style.width="{percentage(usage.earlier, usage.limit)}%"></span>
    <span class="tone-paid" style.width="{percentage(usage.now, usage.limit)}%"></span>
  </span>
  <small class="usage" class.over={usage.held_back > 0}>
    if usage.held_back > 0 {
      "holds back {dollars(usage.held_back)}"
    } else {
      "{dollars(usage.left())} left"
    }
  </small>
}

fn percentage(part: Cents, whole: Cents) -> F64 {
  if whole == 0 { 0.0 } else { (F64(min(part, whole)) * 1000.0 / F64(whole)).round() / 10.0 }
}
