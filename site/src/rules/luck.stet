// How much a score owes to which questions happened to be asked. This takes a candidate who knows
// 70% of the material, and questions that are drawn from it independently and marked right or
// wrong.

pub const known = 0.7

// The chance of each number of right answers, from none to all of them.
pub fn chances(questions: Size) -> List<F64> {
  var chance = (1.0 - known).pow(F64(questions))
  var all: List<F64> = [chance]
  for right in 1..=questions {
    chance *= F64(questions - right + 1) / F64(right) * known / (1.0 - known)
    all.push(chance)
  }

  all
}

// The score's standard error, in points out of 100. With no questions, there's no score.
pub fn standard_error(questions: Size) -> F64? {
  if questions == 0 { return none }
  100.0 * (known * (1.0 - known) / F64(questions)).sqrt()
}

expect chances(2).map(chance => chance.to_fixed(2)) == ["0.09", "0.42", "0.49"]
expect (chances(300).sum() - 1.0).abs() < 1e-9
expect standard_error(21)?.to_fixed(1) == "10.0" and standard_error(0) is none
