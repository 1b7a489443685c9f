// Writing and reading dollars.
import editing { Draft }
import ../../share/dollars { Amount, Price, Range }

pub fn dollars(amount: Int) -> Text {
  if amount < 0 { "−${amount.abs().with_commas()}" } else { "${amount.with_commas()}" }
}

// For an adjustment or an error, whose direction matters.
pub fn signed(amount: Int) -> Text {
  if amount > 0 { "+{dollars(amount)}" } else { dollars(amount) }
}

pub fn range_text(range: Range) -> Text { "{signed(range.low)} to {signed(range.high)}" }

// An amount as a percentage of a price, to one decimal, with halves away from zero.
pub fn percent_of(amount: Int, price: Price, plus: Str = "") -> Text {
  tenths = (2_000 * amount.abs() + price) / (2 * Int(price))
  sign = if tenths == 0 { "" } else if amount < 0 { "−" } else { plus }
  "{sign}{(tenths / 10).with_commas()}.{tenths % 10}%"
}

// Reads whole dollars as people type them, such as 5000, +5,000, -$5,000 or (5,000).
pub fn read_dollars(typed: Str) -> Int? {
  text = typed.trim()
  start = try text.bytes.find_where(byte => byte.is_digit())
  (sign, digits) = (text[..start].replace("$", "").replace(" ", ""), text[start..])
  match sign {
    "" | "+" => read_digits(digits)
    "-" | "−" => -(try read_digits(digits))
    "(" => -(try read_digits((try digits.strip_suffix(")")).trim()))
    else => none
  }
}

// A comma or a space that's out of place, as in 5,00, is likely to be a slip, and an attempt can't
// be mended.
fn read_digits(digits: Str) -> Int? {
  text = digits.replace(" ", ",")
  number = try text.replace(",", "").parse_digits(10)
  if text.has(',') and text != number.with_commas() { none } else { number }
}

// What was typed, as a draft reads numbers. Anything else is left for the form to refuse.
fn as_number(typed: Str) -> Text {
  if read_dollars(typed) is some(amount) { "{amount}" } else { typed }
}

pub view AmountInput(edit amount: Draft<Amount?>, ...input) {
  var is_typing = false
  live tidied = read_dollars(@amount.text()).map(signed)

  <input
    class="dollars"
    autocomplete="off"
    form-part={edit @amount}
    value={if @is_typing { @amount.text() } else { @tidied else @amount.text() }}
    on.input={
      @is_typing = true
      editing.enter(edit @amount, as_number(value), shown: value)
    }
    on.blur={@is_typing = false}
    ...
  />
}

// A view can't be generic in its draft, so this repeats AmountInput.
pub view PriceInput(edit price: Draft<Price>, ...input) {
  var is_typing = false
  live tidied = read_dollars(@price.text()).map(dollars)

  <input
    class="dollars"
    autocomplete="off"
    inputmode="numeric"
    form-part={edit @price}
    value={if @is_typing { @price.text() } else { @tidied else @price.text() }}
    on.input={
      @is_typing = true
      editing.enter(edit @price, as_number(value), shown: value)
    }
    on.blur={@is_typing = false}
    ...
  />
}
