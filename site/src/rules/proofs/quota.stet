part of quota

proof fn demands_add_up(parts: [Branch], demands: [Demand], paper: Paper, top: i128) {
  require demands.size == parts.size
  require every i, part in parts {
    demands[i].ideal == top * part.weight.units
      and demands[i].need == exact_need(part, paper)
      and demands[i].room == exact_room(part, paper)
  }

  claim demands.sum(demand => demand.ideal) == top * parts.sum(part => part.weight.units)
  claim demands.sum(demand => demand.need) == parts.sum(part => exact_need(part, paper))
  claim demands.sum(demand => demand.room) == parts.sum(part => exact_room(part, paper))
  claim parts.sum(part => part.weight.units) >= parts.size

  if parts.size > 0 { demands_add_up(parts[1..], demands[1..], paper, top) }
}

// If a part with room is a whole question short and none is held up, then no part is over its
// ideal, and so the parts are a whole question short together.
proof fn short_only_to_give_way(counts: [Size], demands: [Demand], unit: i128, at: Int) {
  require unit > 0 and counts.size == demands.size and 0 <= at < counts.size
  require every i in 0..counts.size { demands[i].need <= counts[i] <= demands[i].room }
  require is_closest(counts, demands, unit)

  spec none_held_up = every i in 0..counts.size {
    counts[i] > demands[i].need or counts[i] * unit <= demands[i].ideal
  }

  spec is_short_with_room =
    counts[at] < demands[at].room and (counts[at] + 1) * unit <= demands[at].ideal
  claim if none_held_up and is_short_with_room {
    (counts.sum() + 1) * unit <= demands.sum(demand => demand.ideal)
  }

  if none_held_up and is_short_with_room {
    all_under(counts[..at], demands[..at], unit)
    all_under(counts[at + 1..], demands[at + 1..], unit)
  }
}

// If a part that's past its need is a whole question over and none is held down, then no part is
// under its ideal, and so the parts are a whole question over together.
proof fn over_only_to_cover(counts: [Size], demands: [Demand], unit: i128, at: Int) {
  require unit > 0 and counts.size == demands.size and 0 <= at < counts.size
  require every i in 0..counts.size { demands[i].need <= counts[i] <= demands[i].room }
  require is_closest(counts, demands, unit)

  spec none_held_down = every i in 0..counts.size {
    counts[i] < demands[i].room or counts[i] * unit >= demands[i].ideal
  }

  spec is_over_past_need =
    counts[at] > demands[at].need and (counts[at] - 1) * unit >= demands[at].ideal
  claim if none_held_down and is_over_past_need {
    (counts.sum() - 1) * unit >= demands.sum(demand => demand.ideal)
  }

  if none_held_down and is_over_past_need {
    all_over(counts[..at], demands[..at], unit)
    all_over(counts[at + 1..], demands[at + 1..], unit)
  }
}

proof fn all_under(counts: [Size], demands: [Demand], unit: i128) {
  require counts.size == demands.size
  require every i in 0..counts.size { counts[i] * unit <= demands[i].ideal }
  claim counts.sum() * unit <= demands.sum(demand => demand.ideal)

  if counts.size > 0 { all_under(counts[1..], demands[1..], unit) }
}

proof fn all_over(counts: [Size], demands: [Demand], unit: i128) {
  require counts.size == demands.size
  require every i in 0..counts.size { counts[i] * unit >= demands[i].ideal }
  claim counts.sum() * unit >= demands.sum(demand => demand.ideal)

  if counts.size > 0 { all_over(counts[1..], demands[1..], unit) }
}

// A question fills one place, or else one in each version if they share questions.
pub proof fn supply_follows_the_stock(branch: Branch, paper: Paper) {
  spec uses = if paper.reuses_questions { paper.versions } else { 1 }
  claim exact_supply(branch, paper) == uses * questions_under(branch)

  prove every part in branch.parts {
    exact_supply(part, paper) == uses * questions_under(part)
  } by {
    supply_follows_the_stock(part, paper)
  }

  sum_scaled(branch.parts, uses, part => questions_under(part), part => exact_supply(part, paper))
}

// If a branch has all that its parts have room for, then each of them is full, and one of them is
// below its ideal if the branch is. The same goes for what they need.
pub proof fn parts_add_up(quota: Quota) {
  spec (parts, paper) = (quota.branch.parts, quota.paper)
  claim if not parts.is_empty() and quota.total >= parts.sum(part => exact_room(part, paper)) {
    every part in quota.parts { part.total == part.room }
  }

  claim if quota.total <= parts.sum(part => exact_need(part, paper)) {
    every part in quota.parts { part.total == part.need }
  }

  claim if not parts.is_empty() and quota.total * quota.ideal.bottom < quota.ideal.top {
    any part in quota.parts { part.total * part.ideal.bottom < part.ideal.top }
  }

  claim if not parts.is_empty() and quota.total * quota.ideal.bottom > quota.ideal.top {
    any part in quota.parts { part.total * part.ideal.bottom > part.ideal.top }
  }

  spec unit = quota.ideal.bottom * parts.sum(part => part.weight.units)
  totals_add_up(quota.parts, parts, paper)
  ideals_add_up(quota.parts, parts, quota.ideal.top, unit)
}

proof fn totals_add_up(quotas: [Quota], parts: [Branch], paper: Paper) {
  require quotas.size == parts.size
  require every i, quota in quotas {
    quota.need == exact_need(parts[i], paper) and quota.room == exact_room(parts[i], paper)
  }

  spec total = quotas.sum(quota => quota.total)
  spec need = parts.sum(part => exact_need(part, paper))
  spec room = parts.sum(part => exact_room(part, paper))
  claim need <= total <= room
  claim total > need or every quota in quotas { quota.total == quota.need }
  claim total < room or every quota in quotas { quota.total == quota.room }

  if parts.size > 0 { totals_add_up(quotas[1..], parts[1..], paper) }
}

proof fn ideals_add_up(quotas: [Quota], parts: [Branch], top: Int, unit: Int) {
  require quotas.size == parts.size
  require every i, quota in quotas {
    quota.ideal.top == top * parts[i].weight.units and quota.ideal.bottom == unit
  }

  spec total = quotas.sum(quota => quota.total)
  spec all_weights = parts.sum(part => part.weight.units)
  claim all_weights >= parts.size
  claim total * unit >= top * all_weights
    or any quota in quotas { quota.total * quota.ideal.bottom < quota.ideal.top }
  claim total * unit <= top * all_weights
    or any quota in quotas { quota.total * quota.ideal.bottom > quota.ideal.top }

  if parts.size > 0 { ideals_add_up(quotas[1..], parts[1..], top, unit) }
}
