// How figures are put into words.
import ./rules/fraction { Fraction }
import ./rules/guarantee { Bound, Guarantee }
import ./rules/mix { Mix }
import ./rules/paper { version_name }

pub const switch_name = "“Ask every topic”"

// A number of hundredths with no zeros at the end of its fraction, such as "12.5" or "40".
pub fn hundredths_text(hundredths: Int) -> Text {
  (whole, fraction) = (hundredths / 100, hundredths % 100)
  if fraction == 0 { return "{whole}" }
  if fraction % 10 == 0 { "{whole}.{fraction / 10}" } else { "{whole}.{fraction.zero_pad(2)}" }
}

// A number to two places at most, such as "4.8" or "2.67".
pub fn figure(number: Fraction) -> Text { hundredths_text(number.hundredths()) }

// The same, but a number that only rounds to a whole one is given as, say, "just under 4".
pub fn careful_figure(number: Fraction) -> Text {
  hundredths = number.hundredths()
  excess = 100 * number.top - hundredths * number.bottom
  if hundredths % 100 != 0 or excess == 0 { return figure(number) }
  if excess < 0 { "just under {figure(number)}" } else { "just over {figure(number)}" }
}

// A number to two places exactly, such as "4.80", so that a column lines up.
pub fn column_figure(number: Fraction) -> Text {
  hundredths = number.hundredths()
  "{hundredths / 100}.{(hundredths % 100).zero_pad(2)}"
}

pub fn questions(count: Int) -> Text { count.with_noun("question", "questions") }

pub fn mix_text(mix: Mix) -> Text { "{mix.easy} easy, {mix.medium} medium, {mix.hard} hard" }

// Such as "A", "A and B" or "A, B and C".
pub fn listed(names: [Text]) -> Text {
  last = names.last() else return ""
  if names.size == 1 { last } else { "{names[..names.size - 1].join(", ")} and {last}" }
}

// The versions that have any of a branch's questions.
pub fn versions_with(counts: [Size]) -> Text {
  var names = List<Text>()
  for version, count in counts {
    if count > 0 { names.push(version_name(version)) }
  }

  listed(names)
}

// Such as "3" or "3–4".
pub fn range_of(counts: [Size]) -> Text {
  (fewest, most) = (counts.min() else 0, counts.max() else 0)
  if fewest == most { "{most}" } else { "{fewest}–{most}" }
}

// What a branch has in a version, such as "1 question" or "3–4 questions".
pub fn spread(counts: [Size]) -> Text {
  range = range_of(counts)
  if range == "1" { "1 question" } else { "{range} questions" }
}

// Such as "at least 5" or "at least 10, at most 14".
pub fn guarantee_text(guarantee: Guarantee) -> Text? {
  match (guarantee.least, guarantee.most) {
    (some(least), some(most)) => "at least {least}, at most {most}"
    (some(least), none) => "at least {least}"
    (none, some(most)) => "at most {most}"
    (none, none) => none
  }
}

// What's in a field or a cell for a least or a most.
pub fn bound_text(bound: Bound?) -> Text { bound.map(count => "{count}") else "" }
