part of review

// Each quota inside a plan is among its branches.
proof fn has_an_entry(quota: Quota, plan: Plan) {
  require is_inside(quota, plan.quota)
  claim any entry in branches_of(plan) { identical(entry.0, quota) }

  if plan.quota.parts.find_where(part => is_inside(quota, part)) is some(at) {
    has_an_entry(quota, plan.parts[at])
  }
}

spec fn ideals_in(entries: [(Quota, List<Mix>)]) -> [(Branch, Int, Int)] {
  entries.map(it => (it.0.branch, Int(it.0.ideal.top), Int(it.0.ideal.bottom)))
}

spec fn follows_its_branch(plan: Plan) -> Bool {
  (quota, entries) = (plan.quota, branches_of(plan))
  identical(ideals_in(entries), ideals_from(quota.branch, quota.ideal.top, quota.ideal.bottom))
    and every entry in entries { entry.0.paper == quota.paper }
}

proof fn follows_the_outline(plan: Plan) {
  claim follows_its_branch(plan)

  prove every part in plan.parts { follows_its_branch(part) } by { follows_the_outline(part) }

  first_parts_follow(plan, plan.parts.size)
}

proof fn first_parts_follow(plan: Plan, count: Int) {
  require 0 <= count <= plan.parts.size and every part in plan.parts { follows_its_branch(part) }

  spec quota = plan.quota
  spec all_weights = quota.branch.parts.sum(part => part.weight.units)
  spec entries = plan.parts[..count].flat_map(part => branches_of(part))
  claim identical(
    ideals_in(entries),
    quota.branch.parts[..count].flat_map(
      part => ideals_from(
        part,
        quota.ideal.top * part.weight.units,
        quota.ideal.bottom * all_weights,
      )
    ),
  )
  claim every entry in entries { entry.0.paper == quota.paper }

  if count > 0 { first_parts_follow(plan, count - 1) }
}

spec fn all_spent_if_short(plan: Plan) -> Bool {
  every entry in branches_of(plan) { is_spent_if_short(entry.0) }
}

proof fn short_only_if_spent(plan: Plan) {
  require is_spent_if_short(plan.quota)
  claim guarantees_in(plan.quota.branch) > 0
    or plan.quota.paper.asks_every_topic
    or all_spent_if_short(plan)

  if guarantees_in(plan.quota.branch) == 0 and not plan.quota.paper.asks_every_topic {
    prove every part in plan.quota.parts { guarantees_in(part.branch) == 0 }
    prove every part in plan.quota.parts { part.need == 0 and part.room == part.supply } by {
      only_the_bank_limits(part.branch, part.paper)
    }

    only_the_bank_limits(plan.quota.branch, plan.quota.paper)
    parts_add_up(plan.quota)
    prove every part in plan.quota.parts { is_spent_if_short(part) }
    prove every part in plan.parts { all_spent_if_short(part) } by { short_only_if_spent(part) }
  }
}

// A count that isn't its ideal rounded has a cause, which is one of the verdicts and can be blamed.
proof fn rounded_if_blameless(verdicts: [Verdict]) {
  require every verdict in verdicts {
    every cause in verdict.causes {
      any other in verdicts { identical(other.quota, cause.quota) }
    }
  }

  claim verdicts.any(it => not is_blameless(it.quota))
    or every verdict in verdicts { are_rounded(verdict.versions, verdict.quota) }

  if verdicts.first_where(it => not it.causes.is_empty()) is some(verdict) {
    spec cause = verdict.causes[0]
    prove any other in verdicts { identical(other.quota, cause.quota) }
  }
}
