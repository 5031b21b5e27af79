// Puts each reduction into words that a claimant can check against the policy.
import ./entries { Entry, Id, Terms, policy_id }
import ./money { Cents, Percent, dollars, round_dollars }
import ./outline { Outline }
import ./steps { Basis, Cause, Ceiling, Step, usual_depreciation }
import ./worksheet { Pass, Reduction }

pub fn step_title(outline: Outline, step: Step) -> Text {
  match step.rule {
    :unfiled | :depreciation(_, _, _) => step.rule.cause().title
    :adjustment(_) => "Adjustment"
    :deductible(_) if step.scope == policy_id => "Claim deductible"
    :deductible(_) => "{outline.name_of(step.scope)} deductible"
    :item_cap(_, level) => "{outline.name_of(level)} cap per item"
    :limit(_) => "{outline.name_of(step.scope)} limit"
  }
}

// Why a pass took what it did from all that reached it.
pub fn pass_reason(pass: Pass) -> Text {
  reaching = dollars(pass.reaching)
  match pass.step.rule {
    :unfiled => "Nothing is paid until it has been placed under a category of the policy."
    :adjustment(set_payment) => set_payment_words(set_payment, none)
    :depreciation(percent, basis, _) => {
      usual = usual_depreciation(percent, pass.reaching)
      working = "{percent}% of {reaching}, {basis_phrase(percent, basis)}"
      if pass.taken == usual { return "{working}." }
      "{working}, is {dollars(usual)}, but only {dollars(pass.taken)} of the claimed amount wasn't spent."
    }
    :deductible(amount) if pass.taken < amount =>
      "{dollars(amount)} is due, which takes all of the {reaching} that reached it."
    :deductible(amount) => "{dollars(amount)} is taken once, from the {reaching} that reached it."
    :item_cap(ceiling, _) =>
      "{reaching} is over {ceiling_phrase(ceiling, "cap")}.{set_remark(pass)}"
    :limit(ceiling) =>
      "{reaching} in all is over {ceiling_phrase(ceiling, "limit")}.{set_remark(pass)}"
  }
}

pub fn set_payment_words(amount: Cents, reason: Text?) -> Text {
  words = "Its payment was set by hand at {dollars(amount)}."
  if reason is some(given) { "{words} Reason: {given}" } else { words }
}

// What a cap or a limit did to the set payments that reached it, if any did.
fn set_remark(pass: Pass) -> Text {
  if pass.set_by_hand == 0 { return "" }
  if pass.taken_from(true) > 0 { return " That holds even for a payment that's set by hand." }
  " None of the excess comes off the {dollars(pass.set_by_hand)} that's set by hand."
}

// Why one item lost what it did.
pub fn reduction_reason(reduction: Reduction, item: Entry) -> Text {
  pass = reduction.pass
  if pass.step.rule is :adjustment(amount) { return set_payment_words(amount, item.reason()) }
  if reduction.before == pass.reaching { return pass_reason(pass) }

  is_set = item.is_set_by_hand()
  shared = match pass.step.rule {
    :limit(_) if is_set => "by which the set payments alone are over the limit"
    :limit(_) if pass.set_by_hand > 0 => "over the limit that falls on items with no set payment"
    :limit(_) => "over the limit"
    else => "deducted"
  }

  proportion = "{dollars(reduction.before)} of {dollars(pass.brought_by(is_set))}"
  "Its share of the {dollars(pass.taken_from(is_set))} {shared}, as it made up {proportion}."
}

// What an item's account says of its replacement, which is nothing if its depreciation is final.
pub fn recovery_note(passes: [Pass], item: Id) -> Text? {
  pass =
    try passes.first_where(it => it.step.scope == item and it.step.rule is :depreciation(_, _, _))
  :depreciation(percent, _, release) = pass.step.rule else return none
  match release {
    :final => none
    :awaited if pass.taken == 0 => none
    :awaited => "Its depreciation is recoverable, within the limits, once it's replaced."
    :replaced(cost, _) => {
      lifted = usual_depreciation(percent, pass.reaching) - pass.taken
      "Replaced for {dollars(cost)}, which lifted {dollars(lifted)} of depreciation."
    }
  }
}

fn basis_phrase(percent: Percent, basis: Basis) -> Text {
  :by_age(age, yearly) = basis else return "as assessed for this item"
  ending = if percent < age * yearly { ", held to the maximum" } else { "" }
  "for {age.with_noun("year", "years")} at {yearly}% a year{ending}"
}

fn ceiling_phrase(ceiling: Ceiling, noun: Str) -> Text {
  whole = "the {round_dollars(ceiling.amount)} {noun}"
  if ceiling.paid_earlier == 0 { return whole }
  "the {dollars(ceiling.room())} left of {whole} after {dollars(ceiling.paid_earlier)} paid earlier"
}

// A level's terms in a few words each, as in "$1,500 per item".
pub fn terms_in_brief(terms: Terms) -> List<Text> {
  var parts = List<Text>()
  if terms.limit is some(limit) { parts.push("{round_dollars(limit.units)} limit") }
  if terms.item_cap is some(cap) { parts.push("{round_dollars(cap.units)} per item") }
  if terms.deductible > 0 {
    parts.push("{round_dollars(terms.deductible.units)} deductible")
  }

  match terms.yearly_depreciation {
    some(0) => parts.push("no depreciation")
    some(yearly) => parts.push("{yearly}% a year")
    none => {}
  }

  if terms.recovery is some(recovery) { parts.push(recovery.name) }

  parts
}

// The levels that an entry is in, below the policy itself, as in "Contents › Valuables".
pub fn place_name(outline: Outline, path: [Id]) -> Text {
  if path.is_empty() { return Cause.unfiled.title }
  path[min(1, path.size - 1)..].map(id => outline.name_of(id)).join(" › ")
}
