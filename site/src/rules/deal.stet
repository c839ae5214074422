// Deals questions to the versions like cards: the first to A, the next to B, and round again.
// A branch's questions are next to each other in the pack, so every version gets the same number
// of them, give or take one, and the small topics rotate.
import ./mix { Mix }
import ./paper { VersionCount }

// How many of the pack's first `count` questions go to a version.
pub spec fn dealt(count: Int, version: Int, versions: Int) -> Int {
  count / versions + if version < count % versions { 1 } else { 0 }
}

// Whether each version has an equal share of `total`, rounded up or down.
pub spec fn is_even_share(count: Int, total: Int, versions: Int) -> Bool {
  (count - 1) * versions < total < (count + 1) * versions
}

pub proof fn a_run_is_dealt_evenly(start: Int, count: Int, version: Int, versions: Int) {
  require start >= 0 and count >= 0 and 0 <= version < versions <= 8
  claim is_even_share(
    dealt(start + count, version, versions) - dealt(start, version, versions),
    count,
    versions,
  )
}

// Between them, the versions get every question of a run. It's stated of the first few versions, so
// that it can be proved one version at a time.
pub proof fn a_run_is_dealt_in_full(start: Int, count: Int, hands: [Mix], versions: Int) {
  require start >= 0 and count >= 0 and hands.size <= versions and 1 <= versions <= 8
  require every version, hand in hands {
    hand.easy + hand.medium + hand.hard
      == dealt(start + count, version, versions) - dealt(start, version, versions)
  }

  claim hands.sum(hand => hand.easy + hand.medium + hand.hard)
    == hands.size * ((start + count) / versions - start / versions)
      + min(hands.size, (start + count) % versions)
      - min(hands.size, start % versions)

  if hands.size > 0 {
    a_run_is_dealt_in_full(start, count, hands[..hands.size - 1], versions)
  }
}

// Deals a topic's questions, easy ones first, from position `start` of the pack.
pub fn deal(questions: Mix, start: Size, versions: VersionCount) -> List<Mix> {
  claim result.size == versions
  claim result.sum(hand => hand.easy) == questions.easy
  claim result.sum(hand => hand.medium) == questions.medium
  claim result.sum(hand => hand.hard) == questions.hard
  claim every version, hand in result {
    hand.easy + hand.medium + hand.hard
      == dealt(start + questions.easy + questions.medium + questions.hard, version, versions)
        - dealt(start, version, versions)
  }

  claim every hand in result {
    is_even_share(hand.easy, questions.easy, versions)
      and is_even_share(hand.medium, questions.medium, versions)
      and is_even_share(hand.hard, questions.hard, versions)
  }

  easy = deal_run(start, questions.easy, versions)
  medium = deal_run(start + questions.easy, questions.medium, versions)
  hard = deal_run(start + questions.easy + questions.medium, questions.hard, versions)
  var hands = List<Mix>()
  for v in 0..versions {
    hands.push(Mix { easy: easy[v], medium: medium[v], hard: hard[v] })
  }

  hands
}

fn deal_run(start: Size, count: Size, versions: VersionCount) -> List<Size> {
  claim result.size == versions and result.sum() == count
  claim every version, hand in result {
    hand == dealt(start + count, version, versions) - dealt(start, version, versions)
      and is_even_share(hand, count, versions)
  }

  var hands = List.filled(versions, Size(0))
  for position in start..start + count {
    invariant every version, hand in hands {
      hand == dealt(position, version, versions) - dealt(start, version, versions)
    }

    hands[position % versions] += 1
  }

  prove every version, hand in hands { is_even_share(hand, count, versions) } by {
    a_run_is_dealt_evenly(start, count, version, versions)
  }

  hands
}
