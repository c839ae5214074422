part of review

spec fn is_among(quota: Quota, quotas: [Quota]) -> Bool {
  any other in quotas { identical(other, quota) }
}

spec fn is_inside(quota: Quota, plan: Plan) -> Bool {
  identical(plan.quota, quota) or any part in plan.parts { is_inside(quota, part) }
}

spec fn names_only(verdict: Verdict, spent: [Quota], plan: Plan) -> Bool {
  every named in named_by(verdict) { is_among(named, spent) or is_inside(named, plan) }
}

proof fn is_listed(quota: Quota, plan: Plan) {
  require is_inside(quota, plan)
  claim any entry in branches_of(plan) { identical(entry.0, quota) }

  if plan.parts.first_where(part => is_inside(quota, part)) is some(part) { is_listed(quota, part) }
}

spec fn ideals_in(entries: [(Quota, List<Mix>)]) -> [(Branch, Int, Int)] {
  entries.map(it => (it.0.branch, Int(it.0.ideal.top), Int(it.0.ideal.bottom)))
}

spec fn follows_its_branch(plan: Plan) -> Bool {
  (quota, entries) = (plan.quota, branches_of(plan))
  identical(ideals_in(entries), ideals_from(quota.branch, quota.ideal.top, quota.ideal.bottom))
    and every entry in entries { entry.0.paper == quota.paper }
}

proof fn follows_the_outline(plan: Plan) {
  claim follows_its_branch(plan)

  prove every part in plan.parts { follows_its_branch(part) } by { follows_the_outline(part) }

  first_parts_follow(plan, plan.parts.size)
}

proof fn first_parts_follow(plan: Plan, count: Int) {
  require 0 <= count <= plan.parts.size and every part in plan.parts { follows_its_branch(part) }

  spec quota = plan.quota
  spec all_weights = quota.branch.parts.sum(part => part.weight.units)
  spec entries = plan.parts[..count].flat_map(part => branches_of(part))
  claim identical(
    ideals_in(entries),
    quota.branch.parts[..count].flat_map(
      part => ideals_from(
        part,
        quota.ideal.top * part.weight.units,
        quota.ideal.bottom * all_weights,
      )
    ),
  )
  claim every entry in entries { entry.0.paper == quota.paper }

  if count > 0 { first_parts_follow(plan, count - 1) }
}

spec fn none_ran_out(plan: Plan) -> Bool {
  every entry in branches_of(plan) {
    not has_run_out(entry.0.total, entry.0.supply, entry.0.ideal)
  }
}

spec fn all_rounded(plan: Plan) -> Bool {
  every entry in branches_of(plan) { are_rounded(entry.1, entry.0) }
}

proof fn rounded_if_none_ran_out(plan: Plan) {
  require not is_over(plan.quota.total, plan.quota.ideal)
  claim not none_ran_out(plan) or all_rounded(plan)

  if none_ran_out(plan) {
    prove every part in plan.parts { none_ran_out(part) }
    prove every part in plan.parts {
      not has_run_out(part.quota.total, part.quota.supply, part.quota.ideal)
    }

    // A part is over only if its parent is, or a sibling has run out.
    prove every part in plan.parts { not is_over(part.quota.total, part.quota.ideal) }
    prove every part in plan.parts { all_rounded(part) } by { rounded_if_none_ran_out(part) }
    prove not has_run_out(plan.quota.total, plan.quota.supply, plan.quota.ideal)
    prove are_rounded(plan.versions, plan.quota)
  }
}
