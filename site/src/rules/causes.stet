// Traces a branch's distance from its ideal to the nearest branches that are responsible.
import ./quota { Quota, has_run_out, is_held_down, is_held_up, is_over, is_short, parts_add_up }
import ./room { Limit, is_owed_a_turn }

// A branch that ran out, was held down by its most, or was raised by its least or for its turn.
pub type Cause { pub readonly quota: Quota, pub readonly limit: Limit }
  claim can_blame(@quota, @limit)

pub spec fn can_blame(quota: Quota, limit: Limit) -> Bool {
  (total, versions, guarantee) = (quota.total, quota.paper.versions, quota.branch.guarantee)
  match limit {
    :bank => has_run_out(total, quota.supply, quota.ideal)
    :most => guarantee.most is some(most) and is_held_down(total, most * versions, quota.ideal)
    :least => guarantee.least is some(least) and is_held_up(total, least * versions, quota.ideal)
    :turn => quota.paper.asks_every_topic
      and quota.branch.parts.is_empty()
      and is_held_up(total, 1, quota.ideal)
  }
}

// Whether it's a whole question from its ideal in all the versions together, or is kept from its
// ideal by its own need or room.
pub spec fn has_cause(quota: Quota) -> Bool {
  is_short(quota.total, quota.ideal)
    or is_over(quota.total, quota.ideal)
    or is_held_up(quota.total, quota.need, quota.ideal)
    or is_held_down(quota.total, quota.room, quota.ideal)
}

// What a branch's parts have to thank for being short, or over, if it isn't their own doing.
pub data Pressures { down: List<Cause> = [], up: List<Cause> = [] }

pub spec fn accounts_for(pressures: Pressures, quota: Quota) -> Bool {
  (total, ideal) = (quota.total, quota.ideal)
  (total == quota.room or not is_short(total, ideal) or not pressures.down.is_empty())
    and (total == quota.need or not is_over(total, ideal) or not pressures.up.is_empty())
}

pub spec fn is_inside(quota: Quota, whole: Quota) -> Bool {
  identical(whole, quota) or any part in whole.parts { is_inside(quota, part) }
}

pub spec fn is_among(cause: Cause, causes: [Cause]) -> Bool {
  any other in causes { identical(other, cause) }
}

// Whether each cause is in the branch, or is one of those around it.
pub spec fn come_from(causes: [Cause], quota: Quota, around: Pressures) -> Bool {
  every cause in causes {
    is_inside(cause.quota, quota) or is_among(cause, around.down) or is_among(cause, around.up)
  }
}

pub fn causes_of(quota: Quota, around: Pressures) -> List<Cause> {
  proved require accounts_for(around, quota)
  claim result.is_empty() == not has_cause(quota)
  claim come_from(result, quota, around)
  claim if can_blame(quota, :bank) {
    any cause in result { identical(cause.quota, quota) and cause.limit == :bank }
  }

  own = holding_down(quota) + holding_up(quota)
  if not own.is_empty() { return own }
  if surplus(quota) <= -quota.ideal.bottom { return around.down }
  if surplus(quota) >= quota.ideal.bottom { around.up } else { [] }
}

// A part gives way to siblings that are held up, and makes up for those that are held down. It also
// shares in whatever puts its parent a whole question out.
pub fn pressures_inside(parent: Quota, causes: List<Cause>) -> Pressures {
  proved require not has_cause(parent) or not causes.is_empty()
  claim every part in parent.parts { accounts_for(result, part) }
  claim every cause in result.down + result.up {
    is_inside(cause.quota, parent) or is_among(cause, causes)
  }

  down = parent.parts.flat_map(part => holding_up(part))
  up = parent.parts.flat_map(part => holding_down(part))
  Pressures {
    down: if surplus(parent) <= -parent.ideal.bottom { down + causes } else { down },
    up: if surplus(parent) >= parent.ideal.bottom { up + causes } else { up },
  }
}

// If a branch is below its ideal and has no more room, that's its own doing or else its parts'.
fn holding_down(quota: Quota) -> List<Cause> {
  claim result.is_empty() == not is_held_down(quota.total, quota.room, quota.ideal)
  claim every cause in result { is_inside(cause.quota, quota) }
  claim if can_blame(quota, :bank) {
    any cause in result { identical(cause.quota, quota) and cause.limit == :bank }
  }

  if quota.total < quota.room or surplus(quota) >= 0 { return [] }
  var causes = List<Cause>()
  if quota.total == quota.supply { causes.push(Cause { quota, limit: :bank }) }
  if quota.branch.guarantee.most is some(most) and quota.total == most * quota.paper.versions {
    causes.push(Cause { quota, limit: :most })
  }

  if not causes.is_empty() { return causes }
  proof parts_add_up(quota)
  for i, part in quota.parts {
    invariant causes.is_empty()
      == every done in quota.parts[..i] { not is_held_down(done.total, done.room, done.ideal) }

    causes.append(holding_down(part))
  }

  causes
}

// If a branch is above its ideal and has only what it needs, that's its own doing or else its
// parts'.
fn holding_up(quota: Quota) -> List<Cause> {
  claim result.is_empty() == not is_held_up(quota.total, quota.need, quota.ideal)
  claim every cause in result { is_inside(cause.quota, quota) }

  if quota.total > quota.need or surplus(quota) <= 0 { return [] }
  if quota.branch.guarantee.least is some(least) and quota.total == least * quota.paper.versions {
    return [Cause { quota, limit: :least }]
  }

  if is_owed_a_turn(quota.branch, quota.paper) { return [Cause { quota, limit: :turn }] }
  var causes = List<Cause>()
  proof parts_add_up(quota)
  for i, part in quota.parts {
    invariant causes.is_empty()
      == every done in quota.parts[..i] { not is_held_up(done.total, done.need, done.ideal) }

    causes.append(holding_up(part))
  }

  causes
}

// How far it's above its ideal, in the fractions of a question that the ideal is in.
fn surplus(quota: Quota) -> i128 { quota.total * quota.ideal.bottom - quota.ideal.top }
