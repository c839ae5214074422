import ./mix { Mix }
import ./samples { outline_of, topic }

fn plan_for(parts: List<Branch>, paper: Paper) -> Plan {
  allocate(outline_of(parts), paper) else panic("there are enough questions")
}

fn counts(plan: Plan) -> List<Size> { plan.versions.map(mix => mix.total()) }

test "topics that are worth half a question take turns" {
  plan =
    plan_for([topic("Big", 90), topic("X", 5), topic("Y", 5)], Paper { length: 10, versions: 4 })
  expect counts(plan) == [10, 10, 10, 10] and counts(plan.parts[0]) == [9, 9, 9, 9]
  (x, y) = (counts(plan.parts[1]), counts(plan.parts[2]))
  expect x.sorted() == [0, 0, 1, 1] and y == x.map(count => 1 - count)
}

test "a topic's questions follow the paper's mix" {
  plan = plan_for([topic("A", 100)], Paper { length: 10, versions: 2 })
  expect plan.versions == List.filled(2, Mix { easy: 3, medium: 5, hard: 2 })
}

test "a question is in one version only, unless questions are reused" {
  parts: List<Branch> = [topic("Scarce", 50, stock: Mix { hard: 2 }), topic("B", 50)]
  fresh = plan_for(parts, Paper { length: 8, versions: 2 })
  expect fresh.parts[0].versions == List.filled(2, Mix { hard: 1 })
  reused = plan_for(parts, Paper { length: 8, versions: 2, reuses_questions: true })
  expect reused.parts[0].versions == List.filled(2, Mix { hard: 2 })
}
