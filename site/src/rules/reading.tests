import ../words { hundredths_text }

test "every weight reads as itself, however it's spelled, and none past the limits does" {
  sign = each("", "%", " %")
  for hundredths in 0..=10_100 {
    expected: Int? = if 1 <= hundredths <= 10_000 { hundredths } else { none }
    expect read_weight("{hundredths_text(hundredths)}{sign}", false)?.units == expected
  }
}

test "a weight is read from a spreadsheet in any language" {
  (text, hundredths) = each(
    ("0.45", 45),
    ("7.50%", 750),
    (" .5 % ", 50),
    ("7,5\u{202f}%", 750),
    ("\u{200f}٧٫٥٪\u{61c}", 750),
    ("７．５％", 750),
  )
  expect read_weight(text, true)?.units == hundredths
}

test "what isn't one number and at most one sign after it is refused" {
  text = each(
    "",
    " ",
    "%",
    "7%%",
    "7% %",
    "%7",
    "7%5",
    "1 0",
    "-5%",
    "12.345",
    "7.500",
    "1,000",
    "seven",
  )
  expect read_weight(text, each(true, false)) is none
}

test "a percent sign changes nothing about any text that has none" (
  pieces: List<Int>,
  has_decimal_comma: Bool,
) {
  alphabet = ["0", "1", "5", "9", "٧", ".", ",", " ", "-", "e"]
  text = pieces[..min(pieces.size, 5)].map(it => "{alphabet[it.floor_mod(10)]}").join("")
  sign = each("%", " %")
  expect read_weight("{text}{sign}", has_decimal_comma) == read_weight(text, has_decimal_comma)
}

test "a least or a most is a whole number from 0 to 300" {
  expect ["0", "300", " 7 ", "007", "٧"].map(text => read_bound(text)) == [0, 300, 7, 7, 7]
  for text in ["", "-1", "301", "5.5", "5,5", "5%", "1e2", "five", "9".repeat(30)] {
    expect read_bound(text) is none
  }
}
