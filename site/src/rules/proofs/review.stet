part of review

spec fn is_among(quota: Quota, quotas: [Quota]) -> Bool {
  any other in quotas { identical(other, quota) }
}

spec fn is_inside(quota: Quota, plan: Plan) -> Bool {
  identical(plan.quota, quota) or any part in plan.parts { is_inside(quota, part) }
}

spec fn names_only(verdict: Verdict, spent: [Quota], plan: Plan) -> Bool {
  every named in named_by(verdict) { is_among(named, spent) or is_inside(named, plan) }
}

proof fn is_listed(quota: Quota, plan: Plan) {
  require is_inside(quota, plan)
  claim any entry in branches_of(plan) { identical(entry.0, quota) }

  if plan.parts.first_where(part => is_inside(quota, part)) is some(part) { is_listed(quota, part) }
}
