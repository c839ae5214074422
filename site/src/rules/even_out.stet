// Dealing makes the versions alike in their topics, but one may still be harder than another. This
// takes two versions that differ, pools their questions and splits them again, until every two are
// within one question of each other in every branch, and at every difficulty in every branch.
//
// A split gives each question two partners: the nearest in the outline, and the nearest that's as
// hard. Following one kind of partner and then the other always leads round a loop of even length,
// so the questions can go to one version and the other alternately, which parts every pair. Each
// split lowers the sum of the counts' squares, so this comes to an end. The method is de Werra's,
// for coloring edges.
//
// Either half of a loop can go to either version. That choice is used to share out the small
// topics, which would otherwise often be in the same version. Two versions that are alike already
// are split again only if that narrows the gap in their small topics.
import ./draft { Draft }
import ./mix { Difficulty, Mix, add_up }

// Each list has the numbers of the groups that the question is in, from the widest inward.
data Question {
  topic: Size,
  difficulty: Difficulty,
  // Whether its topic is too small to be in every version.
  rotates: Bool,
  by_topic: List<Size>,
  by_difficulty: List<Size>,
}

// Questions that have been divided between two versions.
data Split { first: List<Question> = [], second: List<Question> = [] }

// The argument above isn't proved, so a limit makes sure that a slip can't hang the page. Of 22,000
// generated exams, up to the largest, none took over 8 rounds.
const max_rounds = 100

pub fn even_out(take draft: Draft, versions: Size) -> Draft {
  var hands = List.filled_by(versions, version => questions_in(draft, version))
  group_count = draft.branch_count * 4
  for _ in 0..max_rounds {
    var is_even = true
    for later in 1..versions {
      for earlier in 0..later {
        better = better_split(hands[earlier], hands[later], group_count) else continue
        (hands[earlier], hands[later]) = (better.first, better.second)
        is_even = false
      }
    }

    if is_even { break }
  }

  for edit topic in draft.topics { topic.versions.fill(Mix {}) }
  for version, hand in hands {
    for question in hand {
      draft.topics[question.topic].versions[version].at(question.difficulty) += 1
    }
  }

  draft
}

// Each branch has four groups: all of its questions, and those of each difficulty.
fn questions_in(draft: Draft, version: Size) -> List<Question> {
  var questions = List<Question>()
  for at, topic in draft.topics {
    rotates = add_up(topic.versions).total() < topic.versions.size
    for difficulty in Difficulty.all {
      for _ in 0..topic.versions[version].at(difficulty) {
        by_topic = topic.path.map(branch => Size(branch * 4))
        by_difficulty = by_topic[..1] + by_topic.map(group => Size(group + 1 + Int(difficulty)))
        questions.push(Question { topic: at, difficulty, rotates, by_topic, by_difficulty })
      }
    }
  }

  questions
}

// Returns none if splitting the two versions again would make them no more even.
fn better_split(first: [Question], second: [Question], group_count: Size) -> Split? {
  (is_alike, gap) = (are_alike(first, second, group_count), lean(first, second).abs())
  if is_alike and gap <= 1 { return none }
  split = joined(loops_in(first + second, group_count))
  if is_alike and lean(split.first, split.second).abs() >= gap { none } else { split }
}

// How many more of the small topics the first has than the second.
fn lean(first: [Question], second: [Question]) -> Int {
  first.count(question => question.rotates) - second.count(question => question.rotates)
}

fn are_alike(first: [Question], second: [Question], group_count: Size) -> Bool {
  (ours, theirs) = (group_sizes(first, group_count), group_sizes(second, group_count))
  for group, size in ours {
    if (size - theirs[group]).abs() > 1 { return false }
  }

  true
}

fn group_sizes(questions: [Question], group_count: Size) -> List<Int> {
  var sizes = List.filled(group_count, 0)
  for question in questions {
    for group in question.by_topic { sizes[group] += 1 }
    for group in question.by_difficulty[1..] { sizes[group] += 1 }
  }

  sizes
}

// Takes the loops that lean most first, and flips each to lean against those before it.
fn joined(loops: [Split]) -> Split {
  var whole = Split {}, so_far = 0
  for next in loops.sorted_by(it => -lean(it.first, it.second).abs()) {
    own = lean(next.first, next.second)
    is_flipped = own * so_far > 0
    whole.first.extend(if is_flipped { next.second } else { next.first })
    whole.second.extend(if is_flipped { next.first } else { next.second })
    so_far += if is_flipped { -own } else { own }
  }

  whole
}

fn loops_in(pool: [Question], group_count: Size) -> List<Split> {
  topic_partners = pair_up(pool.map(question => question.by_topic), group_count)
  difficulty_partners = pair_up(pool.map(question => question.by_difficulty), group_count)
  var loops = List<Split>()
  var is_placed = List.filled(pool.size, false)
  for start in 0..pool.size {
    if is_placed[start] { continue }
    var halves = Split {}, at = start
    while not is_placed[at] {
      decreases is_placed.count(it => not it)

      partner = topic_partners[at]
      halves.first.push(pool[at])
      halves.second.push(pool[partner])
      (is_placed[at], is_placed[partner]) = (true, true)
      at = difficulty_partners[partner]
    }

    loops.push(halves)
  }

  loops
}

// Pairs questions in the narrowest groups first, so that no group has more than one question whose
// partner is outside it. The pool's size is even, so the widest group leaves none over.
fn pair_up(groups: [List<Size>], group_count: Size) -> List<Size> {
  var partners = List<Size?>.filled(groups.size, none)
  var waiting = List<Size?>.filled(group_count, none)
  for depth in reverse 0..(groups.map(it => it.size).max() else 0) {
    for at, nested in groups {
      if partners[at] is not none { continue }
      group = nested.get(depth) else continue
      if waiting[group].take() is some(other) {
        (partners[at], partners[other]) = (other, at)
      } else {
        waiting[group] = at
      }
    }
  }

  partners.map(partner => partner else panic("two versions have an even number of questions"))
}
