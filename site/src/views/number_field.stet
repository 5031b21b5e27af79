// Fields for amounts, percentages and ages. Stet's own take no "$" or "%", and don't say what they
// do take, so these read their text themselves.
import browser
import unicode
import widgets/toasts
import ../rules/notation { DecimalMark, Notation }

var decimal_mark = mark_of_browser()

// How far another field lets a number go, and what to tell someone who goes past that.
pub data Bound<T> { number: T, refusal: Text }

// Gives a number when it's entered, or none for a blank. Other text is refused, as is a number
// that's out of bounds, and stays to be mended until the field is left.
pub view NumberField<T: Shown + Copy + Equal + Ordered + Owned>(
  title: Str,
  notation: Notation<T>,
  number: T?,
  on.enter: T?,
  placeholder: Str? = none,
  is_required: Bool = false,
  least: Bound<T>? = none,
  most: Bound<T>? = none,
  ...label,
) {
  var refused: Text? = none

  fn enter(text: Str) {
    entered = number_in(text, notation)
    if is_refused(text, notation) or (is_required and entered is none) {
      @refused = text
      advise(title, notation)
    } else if entered is some(it) and refusal_of(it, least, most) is some(refusal) {
      @refused = text
      tell(title, refusal)
    } else {
      @refused = none
      on.enter(entered)
    }
  }

  <label ...>
    {title}
    <input
      inputmode={notation.keypad}
      placeholder={placeholder}
      aria-invalid={@refused is not none}
      value={@refused else (number.map(it => "{it}") else "")}
      on.change={enter(value)}
      on.blur={@refused = none}
    />
  </label>
}

// Keeps whatever is typed, for a form that reads it when it's sent.
pub view DraftNumberField<T: Shown + Copy + Equal + Owned>(
  title: Str,
  notation: Notation<T>,
  edit text: Text,
  placeholder: Str? = none,
) {
  <label>
    {title}
    <input
      inputmode={notation.keypad}
      placeholder={placeholder}
      aria-invalid={is_refused(@text, notation)}
      value={edit @text}
      on.change={if is_refused(@text, notation) { advise(title, notation) }}
    />
  </label>
}

pub fn number_in<T: Owned>(text: Str, notation: Notation<T>) -> T? {
  notation.read(text, @decimal_mark)
}

pub fn is_refused<T: Owned>(text: Str, notation: Notation<T>) -> Bool {
  number_in(text, notation) is none and not unicode.trim(text).is_empty()
}

fn refusal_of<T: Ordered>(number: T, least: Bound<T>?, most: Bound<T>?) -> Text? {
  if least is some(bound) and number < bound.number { return bound.refusal }
  if most is some(bound) and number > bound.number { return bound.refusal }
  none
}

fn advise<T>(title: Str, notation: Notation<T>) { tell(title, notation.advice_for(@decimal_mark)) }

// A toast outlasts its field, which may be gone by the click that left it.
fn tell(title: Str, words: Str) { toasts.show("{title}: {words}", kind: :error, duration: 10s) }

fn mark_of_browser() -> DecimalMark {
  // Some systems give a language that isn't a valid tag.
  format = NumberFormat(navigator.language) catch _ { return :point }
  if format.format(0.5).has(',') { :comma } else { :point }
}
