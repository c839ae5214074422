// Turns an outline and the paper's settings into a plan.
import ./outline { Branch }
import ./paper { Paper }
import ./plan { Plan }
import ./quota { Quota, exact_supply }

// Returns none only if the outline has too few questions to fill every version.
pub fn allocate(outline: Branch, paper: Paper) -> Plan? {
  claim (result is none) == (exact_supply(outline, paper) < paper.length * paper.versions)
  claim if result is some(plan) {
    identical(plan.quota.branch, outline)
      and plan.quota.paper == paper
      and plan.quota.ideal.top == paper.length * paper.versions
      and plan.quota.ideal.bottom == 1
  }

  // Every version is as long as the paper.
  claim if result is some(plan) {
    every mix in plan.versions { mix.easy + mix.medium + mix.hard == paper.length }
  }

  Plan.dealt_from(try Quota.of(outline, paper), 0)
}
