import ./mix { Mix }
import ./samples { group, outline_of, topic }

fn totals(quota: Quota) -> List<Size> { quota.parts.map(part => part.total) }

fn quota_for(parts: List<Branch>, paper: Paper) -> Quota {
  Quota.of(outline_of(parts), paper) else panic("there are enough questions")
}

test "a topic is rounded from its own ideal, and not from its subject's count" {
  // The subject's 5.5 is rounded to 6. Sharing 6 by weight would give 5.67 and 0.33, and so 6
  // and 0. The true ideals are 5.2 and 0.3.
  subject = group("S", 55, [topic("A", 52), topic("B", 3)])
  quota = quota_for([subject, topic("C", 45)], Paper { length: 10, versions: 1 })
  expect totals(quota) == [6, 4] and totals(quota.parts[0]) == [5, 1]
  expect quota.parts[0].parts[0].ideal.to_float() == 5.2
}

test "weights that don't add up to 100 are scaled" {
  quota = quota_for([topic("A", 10), topic("B", 30)], Paper { length: 8, versions: 1 })
  expect totals(quota) == [2, 6]
}

test "a shortage stays inside its subject while it can" {
  subject = group("S", 50, [topic("A", 50, stock: Mix { hard: 1 }), topic("B", 50)])
  quota = quota_for([subject, topic("C", 50)], Paper { length: 20, versions: 1 })
  expect totals(quota) == [10, 10] and totals(quota.parts[0]) == [1, 9]
}

test "there is no quota when the questions can't fill the versions" {
  outline = outline_of([topic("A", 100, stock: Mix { easy: 4, medium: 4, hard: 4 })])
  expect Quota.of(outline, Paper { length: 6, versions: 2 }) is not none
  expect Quota.of(outline, Paper { length: 13, versions: 1 }) is none
  expect Quota.of(outline, Paper { length: 12, versions: 2 }) is none
  expect Quota.of(outline, Paper { length: 12, versions: 2, reuses_questions: true }) is not none
  expect Quota.of(outline_of([]), Paper {}) is none
}
