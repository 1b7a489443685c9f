// A field for a whole percent, which may be typed with its sign.
import editing { Draft }
import ../../share/weights { Weight }

// If what's typed is refused, Stet puts the reason after the label, inside the div.
pub view WeightInput(edit weight: Draft<Weight?>, ...input) {
  <div>
    <label class="input">
      <input
        autocomplete="off"
        inputmode="numeric"
        form-part={edit @weight}
        value={@weight.text()}
        on.input={editing.enter(edit @weight, without_sign(value), shown: value)}
        ...
      />
      <span aria-hidden="true">"%"</span>
    </label>
  </div>
}

// Anything but digits before the sign is left for the form to refuse.
fn without_sign(typed: Str) -> Text {
  if typed.trim().strip_suffix("%")?.trim().parse_digits(10) is some(number) {
    "{number}"
  } else {
    typed
  }
}
