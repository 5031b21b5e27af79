import browser
import unicode
import widgets/toasts
import ../rules/notation { DecimalMark, Notation }

var decimal_mark = mark_of_browser()

// Gives a number when it's entered, or none for a blank. Other text is refused, and stays to be
// mended until the field is left.
pub view NumberField<T: Shown + Copy + Equal + Owned>(
  title: Str,
  number: T?,
  notation: Notation<T>,
  placeholder: Str,
  on.enter: T?,
  ...label,
) {
  var refused: Text? = none

  fn enter(text: Str) {
    entered = notation.read(text, @decimal_mark)
    if entered is none and not unicode.trim(text).is_empty() {
      @refused = text
      toasts.show("{title}: {notation.advice}", kind: :error, duration: 10s)
    } else {
      @refused = none
      on.enter(entered)
    }
  }

  <label ...>
    {title}
    <input
      inputmode="decimal"
      placeholder={placeholder}
      aria-invalid={@refused is not none}
      value={@refused else (number.map(it => "{it}") else "")}
      on.change={enter(value)}
      on.blur={@refused = none}
    />
  </label>
}

fn mark_of_browser() -> DecimalMark {
  // Some systems give a language that isn't a valid tag.
  format = NumberFormat(navigator.language) catch _ { return :point }
  if format.format(0.5).has(',') { :comma } else { :point }
}
