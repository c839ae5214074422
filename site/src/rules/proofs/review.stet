part of review

spec fn ideals_in(entries: [(Quota, List<Mix>)]) -> [(Branch, Int, Int)] {
  entries.map(it => (it.0.branch, Int(it.0.ideal.top), Int(it.0.ideal.bottom)))
}

spec fn follows_its_branch(plan: Plan) -> Bool {
  (quota, entries) = (plan.quota, branches_of(plan))
  identical(ideals_in(entries), ideals_from(quota.branch, quota.ideal.top, quota.ideal.bottom))
    and every entry in entries { entry.0.paper == quota.paper }
}

proof fn follows_the_outline(plan: Plan) {
  claim follows_its_branch(plan)

  prove every part in plan.parts { follows_its_branch(part) } by { follows_the_outline(part) }

  first_parts_follow(plan, plan.parts.size)
}

proof fn first_parts_follow(plan: Plan, count: Int) {
  require 0 <= count <= plan.parts.size and every part in plan.parts { follows_its_branch(part) }

  spec quota = plan.quota
  spec all_weights = quota.branch.parts.sum(part => part.weight.units)
  spec entries = plan.parts[..count].flat_map(part => branches_of(part))
  claim identical(
    ideals_in(entries),
    quota.branch.parts[..count].flat_map(
      part => ideals_from(
        part,
        quota.ideal.top * part.weight.units,
        quota.ideal.bottom * all_weights,
      )
    ),
  )
  claim every entry in entries { entry.0.paper == quota.paper }

  if count > 0 { first_parts_follow(plan, count - 1) }
}
