// Puts into words why a branch doesn't have its ideal.
import ./rules/causes { Cause }
import ./rules/review { Verdict }
import ./rules/room { Limit }
import ./words { listed, switch_name }

// Where a cause is, as seen from the branch that it affects.
type Place = itself | inside | above | elsewhere

// Causes that are in the same place and have the same limit share a sentence.
pub fn reason_for(verdict: Verdict) -> Text {
  var alike = Map<(Place, Limit), List<Cause>>()
  for cause in verdict.causes {
    alike.get_or_insert((place_of(cause, verdict), cause.limit), []).push(cause)
  }

  alike.map((kind, causes) => sentence(kind.0, causes, verdict)).join(" ")
}

fn place_of(cause: Cause, verdict: Verdict) -> Place {
  (own, other) = (verdict.branch(), cause.quota.branch)

  // A branch is pushed the same way as those above and inside it, and the other way from the rest.
  is_above_ideal = verdict.quota.total * verdict.quota.ideal.bottom > verdict.quota.ideal.top
  if is_above_ideal != cause.limit.raises() { return :elsewhere }
  if other.id == own.id { return :itself }
  if own.find(other.id) is none { :above } else { :inside }
}

fn sentence(place: Place, causes: [Cause], verdict: Verdict) -> Text {
  first = causes[0]
  what = if causes.size == 1 { fate_of(first) } else { shared_fate(first.limit) }
  who = some_of(causes.map(cause => cause.quota.branch.name))
  match place {
    :itself => if first.limit == :bank { ran_out(verdict) } else { "It {what}." }
    :inside => "It includes {who}, which {what}."
    :above => "It's part of {who}, which {what}."
    :elsewhere if first.limit.raises() => "It gives way to {who}, which {what}."
    :elsewhere => "It makes up for {who}, which {what}."
  }
}

fn fate_of(cause: Cause) -> Text {
  each_version = cause.quota.total / cause.quota.paper.versions
  match cause.limit {
    :bank => "ran out of questions"
    :most => "was held down by its most of {each_version}"
    :least => "was raised by its least of {each_version}"
    :turn => "was given a turn by {switch_name}"
  }
}

table shared_fate(limit: Limit) -> Text {
  :bank  => "ran out of questions"
  :most  => "were each held down by their most"
  :least => "were each raised by their least"
  :turn  => "were each given a turn by {switch_name}"
}

fn ran_out(verdict: Verdict) -> Text {
  stock = verdict.branch().total_stock().total()
  ideal = verdict.quota.ideal
  one_question = ideal.bottom * verdict.quota.paper.reach(1)
  needed = (ideal.top + one_question - 1) / one_question
  if stock == 0 {
    return "It has none available, and its full share takes {needed}."
  }

  "It has used all it has, which is {stock}, and its full share takes {needed}."
}

fn some_of(names: [Text]) -> Text {
  if names.size <= 4 { listed(names) } else { listed(names[..3] + ["{names.size - 3} others"]) }
}
