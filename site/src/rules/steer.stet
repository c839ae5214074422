// Each topic's difficulties are rounded by themselves, and some topics lack a difficulty, so the
// paper as a whole drifts from its mix. This swaps questions for easier or harder ones in the same
// topic, until no swap would bring the whole any closer.
import ./draft { Draft }
import ./mix { Difficulty, Mix, add_up }

part proofs/steer

data Swap { from: Difficulty, to: Difficulty }

// `totals` has each branch's questions in all the versions, and the first is the whole paper's.
type Steering { draft: Draft, percents: Mix, totals: List<Mix> }
  claim not @totals.is_empty()

pub fn steer(take draft: Draft, percents: Mix) -> Draft {
  proved require draft.branch_count > 0

  var totals = List.filled(draft.branch_count, Mix {})
  for topic in draft.topics {
    own = add_up(topic.versions)
    for branch in topic.path { totals[branch] = add_up([totals[branch], own]) }
  }

  var steering = Steering { draft, percents, totals }
  loop {
    decreases distance(steering.totals[0], percents)

    if not steering.improve() { break }
  }

  steering.draft
}

// Returns false if there was nothing to improve.
fn Steering.improve(edit self) -> Bool {
  claim @percents == old @percents
  claim if result {
    distance(@totals[0], @percents) < distance(old @totals[0], @percents)
  }

  swaps = Difficulty.all.flat_map(from => Difficulty.all.map(to => Swap { from, to }))
  for swap in swaps.sorted_by(swap => -@gap(0, swap)) {
    invariant @totals == old @totals and @percents == old @percents

    if @gap(0, swap) <= 100 { return false }
    if @make_directly(swap) or @make_in_two_steps(swap) {
      proof a_swap_helps(old @totals[0], @totals[0], @percents, swap)
      return true
    }
  }

  false
}

// How much further above its ideal a branch is in what a swap takes than in what it gives, in
// hundredths of a question. The swap helps if that's over one question.
fn Steering.gap(self, branch: Size, swap: Swap) -> Int {
  mix = @totals[branch]
  ideal_gap = mix.total() * (Int(@percents.at(swap.from)) - @percents.at(swap.to))
  100 * (Int(mix.at(swap.from)) - mix.at(swap.to)) - ideal_gap
}

fn Steering.make_directly(edit self, swap: Swap) -> Bool {
  claim @percents == old @percents
  claim if result { is_swapped(old @totals[0], @totals[0], swap) } else { @totals == old @totals }

  @make(swap, @best_topic(swap) else return false)
  true
}

// If no topic can swap easy for hard, one may swap easy for medium, and another medium for hard.
fn Steering.make_in_two_steps(edit self, swap: Swap) -> Bool {
  claim @percents == old @percents
  claim if result { is_swapped(old @totals[0], @totals[0], swap) } else { @totals == old @totals }

  third = Difficulty.all.first_where(it => it != swap.from and it != swap.to)
    else panic("there are three difficulties")
  (first, second) = (Swap { from: swap.from, to: third }, Swap { from: third, to: swap.to })
  first_topic = @best_topic(first) else return false
  second_topic = @best_topic(second) else return false
  @make(first, first_topic)
  @make(second, second_topic)
  true
}

// The topic in which the swap does most for its own mix and for those of the branches above it.
fn Steering.best_topic(self, swap: Swap) -> Size? {
  var best: Size? = none, best_gain = Int.min_value()
  for at, topic in @draft.topics {
    used = @totals[topic.path[topic.path.size - 1]]
    if used.at(swap.from) == 0 or used.at(swap.to) >= topic.supply.at(swap.to) { continue }
    gain = topic.path[1..].sum(branch => @gap(branch, swap) - 100)
    if gain > best_gain { (best, best_gain) = (at, gain) }
  }

  best
}

fn Steering.make(edit self, swap: Swap, at: Size) {
  claim @percents == old @percents and is_swapped(old @totals[0], @totals[0], swap)

  edit topic = @draft.topics[at]
  version = topic.versions.find_where(mix => mix.at(swap.from) > 0)
    else panic("the topic has a question to give up")
  swap.apply(edit topic.versions[version])
  for i, branch in topic.path {
    invariant if i == 0 {
      @totals == old @totals
    } else {
      is_swapped(old @totals[0], @totals[0], swap)
    }

    swap.apply(edit @totals[branch])
  }
}

fn Swap.apply(self, edit mix: Mix) {
  mix.at(@from) -= 1
  mix.at(@to) += 1
}
