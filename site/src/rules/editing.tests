import ./drawn { ordinary_exam, with_any_guarantees }
import ./guarantee { Guarantee }
import ./samples { Sketch, group, outline_of, shape, topic }

// The ids are Exam 0, S 1, A 2, B 3, T 4 and C 5.
fn sample() -> Branch {
  outline_of([
    group("S", 60, [topic("A", 25, stock: Mix { hard: 7 }), topic("B", 50)]),
    group("T", 40, [topic("C", 100)]),
  ])
}

test "a new part takes the weight that's left, or else an average one" {
  var outline = sample()
  add_part(edit outline, 1, unused_id(outline), "D")
  add_part(edit outline, 0, unused_id(outline), "U")
  expect shape(outline) == "S 60 (A 25, B 50, D 25), T 40 (C 100), U* 50"
}

test "no weight is left over where the parts add up to their parent's" {
  var outline = outline_of([group("S", 13, [topic("A", 8), topic("B", 5)]), topic("T", 87)])
  add_part(edit outline, 1, unused_id(outline), "C")
  expect shape(outline) == "S 13 (A 8, B 5, C 6.5), T 87"
  expect not weights_add_up(outline.parts[0])
}

test "a topic's first part takes over its questions" {
  var outline = sample()
  add_part(edit outline, 2, 6, "A1")
  add_part(edit outline, 2, 7, "A2")
  expect outline.find(6)?.stock == Mix { hard: 7 } and outline.find(7)?.stock == Mix {}
  remove(edit outline, 6)
  remove(edit outline, 7)
  expect outline.find(2)?.total_stock() == Mix {}
}

test "a branch moves with all that's under it, but never into itself or a stocked topic" {
  var outline = sample()
  move(edit outline, 1, 2, none)
  move(edit outline, 1, 1, none)
  move(edit outline, 5, 2, none)
  expect outline == sample()
  move(edit outline, 4, 1, 3)
  expect shape(outline) == "S 60 (A 25, T 40 (C 100), B 50)"
}

test "weights are scaled to exactly 100" {
  var outline = sample()
  expect not weights_add_up(outline.parts[0])
  scale_to_100(edit outline, 1)
  expect shape(outline) == "S 60 (A 33.33, B 66.67), T 40 (C 100)"
  expect weights_add_up(outline.parts[0])
}

test "a weight that's kept from rounding to nothing doesn't take the sum past 100" {
  var outline = outline_of([topic("A", 100), topic("B", 100), topic("C", 0.01)])
  scale_to_100(edit outline, 0)
  expect shape(outline) == "A 49.99, B 50, C 0.01"
}

// Cubes make some weights far smaller than the others.
type CubeRoot = Int where 1 <= it <= 21

test "scaled and ungrouped weights keep their total, and stay near their shares" (
  first: CubeRoot,
  rest: List<CubeRoot>,
  outer: CubeRoot,
) {
  parts = ([first] + rest).map(root => topic("T", Weight.units(root.pow(3))))
  subject = group("S", Weight.units(outer.pow(3)), parts)
  var scaled = outline_of([subject]), ungrouped = outline_of([subject])
  scale_to_100(edit scaled, 1)
  expect_shared(10_000, subject, scaled.parts[0])
  ungroup(edit ungrouped, 1)
  expect_shared(subject.weight.units, subject, ungrouped)
}

// No weight is under a hundredth, so each may take one from the others.
fn expect_shared(total: Int, before: Branch, after: Branch) {
  (count, whole) = (before.parts.size, before.weight_inside())
  expect after.weight_inside() == max(total, count)
  for i, part in before.parts {
    surplus = after.parts[i].weight.units * whole - part.weight.units * total
    expect -count * whole < surplus < whole
  }
}

test "ungrouped parts keep their share of the paper" {
  var outline = sample()
  ungroup(edit outline, 1)
  expect shape(outline) == "A 20, B 40, T 40 (C 100)"
}

test "moving and ungrouping lose no questions" (sketch: Sketch, moves: List<(u8, u8, u8)>) {
  var outline = sketch.outline()
  stock = outline.total_stock()
  for (id, parent, before) in moves {
    if before % 5 == 0 { ungroup(edit outline, id % 16) }
    move(edit outline, id % 16, parent % 16, Id(before % 16))
    expect outline.total_stock() == stock and Set.of(outline.ids()).size == outline.ids().size
  }
}

test "ungrouping a reported group reports each of its parts" {
  var outline = sample()
  outline.parts[0].is_reported = true
  ungroup(edit outline, 1)
  ungroup(edit outline, 4)
  expect shape(outline) == "A* 20, B* 40, C 40"
}

test "a reported part is still reported once its group has gone" {
  var outline = sample()
  outline.parts[0].parts[1].is_reported = true
  ungroup(edit outline, 1)
  expect shape(outline) == "A 20, B* 40, T 40 (C 100)"
}

type Step = add(u8) | remove(u8) | move(u8, u8, u8) | ungroup(u8) | scale(u8)

test "every topic keeps its own questions, whatever else is changed" (
  seed: u32,
  steps: List<Step>,
) {
  set_time_limit(120s)
  var outline = with_any_guarantees(ordinary_exam(seed), seed).outline
  var expected = stocks_in(outline)
  for step in steps {
    (ids, before_step) = (outline.ids(), copy outline)
    match step {
      :add(pick) => {
        (parent, id) = (ids[pick % ids.size], unused_id(outline))
        if expected.swap_remove(parent) is some(stock) { expected[id] = stock }
        add_part(edit outline, parent, id, "New")
        expect outline.parent_of(id)?.id == parent
      }
      :remove(pick) => {
        id = ids[pick % ids.size]
        gone = if id == outline.id { List<Id>() } else { outline.find(id)?.ids() else [] }
        expected.retain((topic_id, _) => not gone.has(topic_id))
        remove(edit outline, id)
        expect outline.ids() == ids.filter(it => not gone.has(it))
      }
      :move(pick, parent, before) => {
        move(edit outline, ids[pick % ids.size], ids[parent % ids.size], ids[before % ids.size])
        expect outline.ids().sorted() == ids.sorted()
      }
      :ungroup(pick) => ungroup(edit outline, ids[pick % ids.size])
      :scale(pick) => scale_to_100(edit outline, ids[pick % ids.size])
    }

    expect stocks_in(outline) == expected and Set.of(outline.ids()).size == outline.ids().size

    // Each branch keeps its own guarantee too, and a new one has none.
    for id in outline.ids() {
      expect outline.find(id)?.guarantee == (before_step.find(id)?.guarantee else Guarantee {})
    }
  }
}

// The stock of each topic that has any. No other branch may have some hidden away.
fn stocks_in(branch: Branch) -> Map<Id, Mix> {
  var stocks = Map<Id, Mix>()
  if branch.stock.total() > 0 {
    expect branch.is_topic()
    stocks[branch.id] = branch.stock
  }

  for part in branch.parts {
    for id, stock in stocks_in(part) { stocks[id] = stock }
  }

  stocks
}
