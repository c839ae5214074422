// Turns an outline and the paper's settings into a plan.
import ./draft { Draft }
import ./even_out { even_out }
import ./outline { Branch }
import ./paper { Paper }
import ./plan { Plan }
import ./quota { Quota }
import ./room { can_take }
import ./steer { steer }

// Returns none only if the outline has too few questions to fill every version, or its guarantees
// or its topics' turns clash.
pub fn allocate(outline: Branch, paper: Paper) -> Plan? {
  claim terminates
  claim (result is not none) == can_take(outline, paper, paper.length * paper.versions)
  claim if result is some(plan) {
    identical(plan.quota.branch, outline)
      and plan.quota.paper == paper
      and plan.quota.total == paper.length * paper.versions
      and plan.quota.ideal.top == plan.quota.total
      and plan.quota.ideal.bottom == 1
  }

  // Every version is as long as the paper.
  claim if result is some(plan) {
    every mix in plan.versions { mix.easy + mix.medium + mix.hard == paper.length }
  }

  dealt = Plan.dealt_from(try Quota.of(outline, paper), 0)

  // The dealt plan keeps every rule already, so it would do if the better one were ever refused.
  with_balanced_difficulty(dealt) else dealt
}

fn with_balanced_difficulty(plan: Plan) -> Plan? {
  claim if result is some(balanced) { identical(balanced.quota, plan.quota) }

  paper = plan.quota.paper
  draft = even_out(steer(Draft.of(plan), paper.mix), paper.versions)
  var next: Size = 0
  plan.rearranged(draft.topics.map(topic => topic.versions), edit next)
}
