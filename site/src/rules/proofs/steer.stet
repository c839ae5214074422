part of steer

// How far a difficulty is above its ideal, in hundredths of a question.
spec fn excess(mix: Mix, percents: Mix, difficulty: Difficulty) -> Int {
  100 * mix.at(difficulty) - (mix.easy + mix.medium + mix.hard) * percents.at(difficulty)
}

spec fn square(number: Int) -> Int {
  claim result >= 0

  number * number
}

// Every swap makes this smaller, which is why the steering comes to an end.
spec fn distance(mix: Mix, percents: Mix) -> Int {
  square(excess(mix, percents, :easy))
    + square(excess(mix, percents, :medium))
    + square(excess(mix, percents, :hard))
}

spec fn is_swapped(before: Mix, after: Mix, swap: Swap) -> Bool {
  every it: Difficulty {
    after.at(it) - before.at(it)
      == (if it == swap.to { 1 } else { 0 }) - (if it == swap.from { 1 } else { 0 })
  }
}

proof fn a_swap_helps(before: Mix, after: Mix, percents: Mix, swap: Swap) {
  require is_swapped(before, after, swap)
  require excess(before, percents, swap.from) - excess(before, percents, swap.to) > 100
  claim distance(after, percents) < distance(before, percents)

  // Only two of the three squares change.
  spec (from, to) = (excess(before, percents, swap.from), excess(before, percents, swap.to))
  prove square(from - 100) + square(to + 100) < square(from) + square(to)
}
