// Reads a weight, or a guarantee, as a person or a spreadsheet writes it.
import unicode
import ./guarantee { Bound }
import ./outline { Percent, Weight }

// The bank's `Entry` has these words too, since a `where` can't name a constant for its message.
pub const weight_rule = "Enter a percentage from 0.01 to 100, with two decimal places at most."

const digits = ascii_set("0123456789")

// One percent sign may follow the number, and changes nothing.
pub fn read_weight(text: Str, has_decimal_comma: Bool) -> Weight? {
  plain = respelled(text, has_decimal_comma)
  trimmed = unicode.trim(plain)
  number = unicode.trim(trimmed.strip_suffix("%") else trimmed)

  // A third place is refused even if it's 0, since "1.000" is a thousand in some languages.
  if number.cut('.') is (_, some(places)) and places.bytes.skip(0, digits) > 2 { return none }
  Weight.of(try Percent.read(number))
}

pub fn read_bound(text: Str) -> Bound? {
  plain = respelled(text, false)
  Bound.of(try unicode.trim(plain).parse_digits(10))
}

// The same text with ASCII's digits and signs, and without any marks that can't be seen.
fn respelled(text: Str, has_decimal_comma: Bool) -> Text {
  var plain = ""
  for char in text.chars {
    match char {
      '٫' | '．' => plain.add(".")
      ',' if has_decimal_comma => plain.add(".")
      '٪' | '％' => plain.add("%")
      else => if unicode.digit_value(char) is some(digit) {
        plain.add("{digit}")
      } else if not unicode.is_default_ignorable(char) {
        plain.push_char(char)
      }
    }
  }

  plain
}
