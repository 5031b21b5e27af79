// Drafts the statement that explains every difference between what was claimed and what's paid.
import json { Json }
import ./claim_file { ClaimFile, Heading }
import ./entries { Entry, Id }
import ./gates { Gate, gates_of, narrowing_in }
import ./money { Cents, dollars, minus_dollars }
import ./order { Order, Stage }
import ./outline { Outline }
import ./payments { Balance, Payment, paid_title }
import ./policy { follows_policy }
import ./reasons { place_name, recovery_note, reduction_reason, set_payment_words, step_title }
import ./steps { Cause }
import ./totals { Totals }
import ./worksheet { Line, Pass, Worksheet, names_each_once }

part lemmas/statement

pub data Difference { cause: Cause, title: Text, amount: Cents, reason: Text }

pub Difference is Json {
  version = 2
  fn upgrade(take old: DifferenceV1) -> Difference {
    cause: Cause = match old.stage {
      none => :unfiled
      some(:depreciation) => :depreciation
      some(:deductibles) => :deductibles
      some(:limits) => :limits
    }

    Difference { cause, title: old.title, amount: old.amount, reason: old.reason }
  }
}

// As earlier versions of the page kept it, with a payment.
data DifferenceV1 { stage: Stage?, title: Text, amount: Cents, reason: Text }

pub DifferenceV1 is Json

// The way from a claimed amount to its payment, for one item or for the whole claim.
pub data Account is Json {
  name: Text,
  claimed: Cents,
  differences: List<Difference>,
  paid: Cents,
  note: Text? = none,
}

pub data Section is Json { place: Text, items: List<Account> }

pub data Statement is Json {
  subject: Text,
  opening: List<Text>,
  overall: Account,
  payments: List<Payment>,
  sections: List<Section>,
}

pub const title = "Statement of settlement"
pub const payments_title = "Payments on this claim"

const sharing_note = "A deductible or a limit that covers several items is shared among them in proportion to what each stood at by then. Odd cents go to the largest remainders."

const set_payment_terms = "A payment that's set by hand has no depreciation, and bears no share of a deductible. Caps and limits still hold, but a limit takes its excess from the other items first."

const recovery_terms = "That's how much more the policy would pay if each item that awaits replacement were replaced for its claimed amount."

// What an item's account says, apart from the words of its reasons.
spec data Figures { name: Text, claimed: Int, differences: List<(Cause, Int)>, paid: Int }

spec fn Account.figures(self) -> Figures {
  Figures {
    name: @name,
    claimed: @claimed,
    differences: @differences.map(it => (it.cause, it.amount)),
    paid: @paid,
  }
}

spec fn figures_of(line: Line) -> Figures {
  Figures {
    name: line.item.name,
    claimed: line.item.claimed(),
    differences: line.reductions.map(it => (it.pass.step.rule.cause(), it.amount)),
    paid: line.payment,
  }
}

spec fn listed(parts: [Section]) -> [Figures] {
  parts.flat_map(section => section.items).map(item => item.figures())
}

spec fn explained_in(differences: [Difference], cause: Cause) -> Int {
  differences.sum(it => if it.cause == cause { it.amount } else { 0 })
}

// An account adds up, and agrees with the items on what's claimed, paid and lost to each cause.
spec fn Account.sums_up(self, lines: [Line]) -> Bool {
  @paid + @differences.sum(it => it.amount) == @claimed
    and @claimed == lines.sum(line => line.item.claimed())
    and @paid == lines.sum(line => line.payment)
    and every cause: Cause {
      explained_in(@differences, cause) == lines.sum(line => line.lost_in(cause))
    }
}

// If a filed item's payment was set by hand, its account says so, with any reason.
spec fn Account.discloses(self, item: Entry) -> Bool {
  :item(loss) = item.kind else return true
  if loss.set_payment is none or not item.is_filed() { return true }
  (@note is some(note) and tells_of_set_payment(note, loss.reason))
    or @differences.any(it => tells_of_set_payment(it.reason, loss.reason))
}

spec fn tells_of_set_payment(words: Str, reason: Text?) -> Bool {
  words.contains("Its payment was set by hand")
    and if reason is some(given) { words.ends_with(given) }
}

spec fn is_disclosed_in(items: [Account], line: Line) -> Bool {
  any account in items {
    account.figures() == figures_of(line) and account.discloses(line.item)
  }
}

// With `added`, it's the statement as it will read once that payment is recorded.
pub fn draft(file: ClaimFile, sheet: Worksheet, added: Payment? = none) -> Statement {
  // The page has to prove that the sheet is this file's, settled in this file's order.
  proved require follows_policy(sheet.passes.map(pass => pass.step), file.outline, file.order)
  proved require sheet.lines.map(line => line.item)
    == file.outline.entries.filter(entry => entry.kind is :item(_))
  proved require sheet.lines.sum(line => line.payment) == file.pays()

  // Each item is listed once, with its own payment and reductions.
  claim is_permutation(listed(result.sections), sheet.lines.map(figures_of))
  claim every line in sheet.lines {
    any section in result.sections { is_disclosed_in(section.items, line) }
  }

  claim result.overall.sums_up(sheet.lines)
  claim result.payments == file.ledger.payments + (if added is some(it) { [it] } else { [] })

  var payments = copy file.ledger.payments
  if added is some(payment) { payments.push(payment) }
  arranged = file.arranged()
  prove file.outline.entries.all_distinct(entry => entry.id)
  prove names_each_once(arranged, sheet.lines)
  overall = overall_account(file.outline, sheet)
  var opening: List<Text> = [outcome(file.heading, sheet.lines.size, overall)]
  if not payments.is_empty() {
    opening.push(balance_sentence(Balance(overall.paid, payments)))
  }

  if file.still_recoverable(overall.paid) is some(more) and more > 0 {
    opening.push("{dollars(more)} is still recoverable. {recovery_terms}")
  }

  opening.push("{order_sentence(file.order)} {sharing_note}")
  if file.outline.has_set_payments() { opening.push(set_payment_terms) }
  Statement {
    subject: subject(file),
    opening,
    overall,
    payments,
    sections: sections(file.outline, sheet.passes, sheet.lines_for(arranged)),
  }
}

pub fn item_account(outline: Outline, passes: [Pass], line: Line) -> Account {
  // The payment and the reductions that are explained add up to the claimed amount.
  claim result.claimed == line.item.claimed() and result.paid == line.payment
  claim result.paid + result.differences.sum(it => it.amount) == result.claimed
  claim result.figures() == figures_of(line) and result.discloses(line.item)

  var differences = List<Difference>()
  for reduction in line.reductions {
    step = reduction.pass.step
    differences.push(Difference {
      cause: step.rule.cause(),
      title: step_title(outline, step),
      amount: reduction.amount,
      reason: reduction_reason(reduction, line.item),
    })
  }

  // With no adjustment to say that its payment was set, the note does.
  var note = recovery_note(passes, line.item.id)
  if line.item.set_payment() is some(amount) and differences.all(it => it.cause != :adjustment) {
    words = set_payment_words(amount, line.item.reason())
    note = if note is some(first) { "{first} {words}" } else { words }
  }

  Account {
    name: line.item.name,
    claimed: line.item.claimed(),
    differences,
    paid: line.payment,
    note,
  }
}

fn overall_account(outline: Outline, sheet: Worksheet) -> Account {
  claim result.sums_up(sheet.lines)

  totals = Totals.of(sheet.lines)
  passed = gates_of(outline, sheet.passes, sheet.lines)
  var differences = passed.map(gate => Difference {
    cause: gate.cause,
    title: gate.title,
    amount: gate.taken(),
    reason: gate.reason,
  })

  proof gates_are_explained(passed, differences)
  unfiled = totals.taken_by(:unfiled)
  if unfiled > 0 {
    reason = "Nothing is paid for an item until it has been placed under a category of the policy."
    differences.insert(0, Difference {
      cause: :unfiled,
      title: Cause.unfiled.title,
      amount: unfiled,
      reason,
    })
  }

  proof causes_explain_all(differences)
  Account { name: "The whole claim", claimed: totals.claimed, differences, paid: totals.paid }
}

fn sections(outline: Outline, passes: [Pass], lines: [Line]) -> List<Section> {
  claim is_permutation(listed(result), lines.map(figures_of))
  claim every line in lines {
    any section in result { is_disclosed_in(section.items, line) }
  }

  var groups = Map<List<Id>, List<Account>>()
  for at, line in lines {
    invariant every figures: Figures {
      groups.values().sum(items => times_listed(items, figures))
        == lines[..at].count(done => figures_of(done) == figures)
    }

    invariant every done in lines[..at] {
      groups.get(done.item.above) is some(items) and is_disclosed_in(items, done)
    }

    groups.get_or_insert(line.item.above, []).push(item_account(outline, passes, line))
  }

  parts = groups.map((above, items) => Section { place: place_name(outline, above), items })
  prove parts.map(section => section.items) == groups.values()
  prove every figures: Figures {
    listed(parts).count_of(figures) == lines.map(figures_of).count_of(figures)
  } by {
    counts_by_section(parts, figures)
  }

  parts
}

fn subject(file: ClaimFile) -> Text {
  reference = if file.heading.reference.is_blank() { "" } else { "Claim {file.heading.reference}" }
  parts: List<Text> = [file.heading.claimant, reference, file.outline.entries[0].name]
  parts.filter(part => not part.is_blank()).join(" · ")
}

fn outcome(heading: Heading, count: Int, overall: Account) -> Text {
  occasion = if heading.loss.is_blank() { "" } else { " after {heading.loss.trim()}" }
  items = count.with_noun("item", "items")
  difference = overall.claimed - overall.paid
  ending = if difference == 0 {
    "which is all of it"
  } else {
    "and the difference of {dollars(difference)} is explained below"
  }

  "You claimed {dollars(overall.claimed)} for {items}{occasion}. The policy pays {dollars(overall.paid)}, {ending}."
}

fn balance_sentence(balance: Balance) -> Text {
  state = if balance.overpaid > 0 { "overpaid" } else { "due now" }
  "{dollars(balance.paid_so_far)} has been paid so far, and {dollars(balance.outstanding())} is {state}."
}

fn order_sentence(order: Order) -> Text {
  "Your policy applies {order.first.name} first, then {order.second.name}, and then {order.third.name}."
}

pub fn Statement.balance(self) -> Balance { Balance(@overall.paid, @payments) }

// The same statement as plain text, for an email. Those that payments keep are written by this too,
// so new labels here would change how they read.
pub fn Statement.as_text(self) -> Text {
  var blocks: List<Text> = ["{title}\n{@subject}"]
  blocks.extend(@opening)
  total_title = paid_title(@payments)
  blocks.push(@overall.as_text(total_title))
  if not @payments.is_empty() { blocks.push(@payments_as_text()) }
  for section in @sections {
    blocks.push("== {section.place} ==")
    blocks.append(section.items.map(item => item.as_text(total_title)))
  }

  "{blocks.join("\n\n")}\n"
}

fn Statement.payments_as_text(self) -> Text {
  var lines: List<Text> = [payments_title]
  for at, payment in @payments {
    lines.push("  {payment.title(at)}: {payment.sum()}")
    if payment.note is some(note) { lines.push("    {note}") }
  }

  balance = @balance()
  lines.push("  Paid so far: {dollars(balance.paid_so_far)}")
  lines.push("  {balance.title()}: {dollars(balance.outstanding())}")
  lines.join("\n")
}

fn Account.as_text(self, total_title: Str) -> Text {
  differences =
    @differences.map(it => "  {it.title}: {minus_dollars(it.amount)}\n    {it.reason}\n")
  note = @note.map(it => "\n    {it}") else ""
  "{@name}\n  Claimed: {dollars(@claimed)}\n{differences.join("")}  {total_title}: {dollars(@paid)}{note}"
}
