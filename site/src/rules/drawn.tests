// Exams for generated tests, drawn from a seed. An ordinary or a large one has enough questions to
// fill its paper, but often only just, and many of its topics lack a difficulty or have nothing.
import random { Rng }
import ./exam { Exam, max_branches, max_depth }
import ./guarantee { Guarantee }
import ./lines { lines_of }
import ./mix { Difficulty, Mix }
import ./outline { Branch, Id, Weight }
import ./paper { Paper, max_length, max_versions }
import ./room { can_fill, supply_of }
import ./samples { Sketch, outline_of }

// It has 10 to 60 branches, and 20 to 100 questions. Nothing in it clashes.
pub fn ordinary_exam(
  seed: u32,
  has_guarantees: Bool = false,
  asks_every_topic: Bool = false,
) -> Exam {
  var rng = random.new(seed)
  (branches, length, versions) = (10 + rng.below(51), 20 + rng.below(81), 1 + rng.below(8))
  varied(drawn_exam(edit rng, branches, length, versions), seed, has_guarantees, asks_every_topic)
}

// One ordinary exam four times over, with and without guarantees and the switch.
pub fn ordinary_variants(seed: u32) -> List<Exam> {
  [false, true].flat_map(
    asks => [false, true].map(
      has_guarantees => ordinary_exam(seed, has_guarantees: has_guarantees, asks_every_topic: asks)
    )
  )
}

// It's at or near every limit.
pub fn large_exam(seed: u32, has_guarantees: Bool = false, asks_every_topic: Bool = false) -> Exam {
  var rng = random.new(seed)
  (length, versions) = (max_length - rng.below(4), max_versions - rng.below(2))
  plain = drawn_exam(edit rng, max_branches, length, versions)
  varied(plain, seed, has_guarantees, asks_every_topic)
}

// It's small enough for every choice of counts to be tried, and it often can't be filled.
pub fn small_exam(sketch: Sketch, seed: u32, asks_every_topic: Bool = false) -> Exam {
  var exam = with_any_guarantees(Exam { outline: sketch.outline(), paper: sketch.paper() }, seed)
  exam.paper.asks_every_topic = asks_every_topic
  exam
}

// The switch goes on first, so that no guarantee is kept that would clash with a turn.
fn varied(plain: Exam, seed: u32, has_guarantees: Bool, asks_every_topic: Bool) -> Exam {
  exam = if asks_every_topic { asking_every_topic(plain) } else { plain }
  if has_guarantees { with_guarantees(exam, seed) } else { exam }
}

fn drawn_exam(edit rng: Rng, branches: Int, length: Int, versions: Int) -> Exam {
  easy = rng.below(101)
  hard = rng.below(101 - easy)
  paper = Paper {
    length,
    versions,
    mix: Mix { easy, medium: 100 - easy - hard, hard },
    reuses_questions: rng.chance(0.3),
    score_minimum: 1 + rng.below(10),
  }

  needed = if paper.reuses_questions { length } else { length * versions }
  most_stock = 1 + needed * rng.below(8) / branches
  var outline = outline_of(drawn_parts(edit rng, branches, 1 + rng.below(max_depth), most_stock))
  while supply_of(outline, paper) < paper.places() {
    (id, difficulty) = (1 + rng.below(branches), Difficulty.all[rng.below(3)])
    extra = 1 + needed / branches
    outline.change(id, branch => if branch.is_topic() { branch.stock.at(difficulty) += extra })
  }

  Exam { outline, paper }
}

fn drawn_parts(edit rng: Rng, branches: Int, levels: Int, most_stock: Int) -> List<Branch> {
  var parts = List<Branch>(), left = branches
  while left > 0 {
    inside = if levels > 1 { rng.below(min(left, branches / 2 + 2)) } else { 0 }
    left -= 1 + inside
    parts.push(Branch {
      id: 0,
      name: "Branch {rng.below(1_000_000)}",
      weight: drawn_weight(edit rng),
      is_reported: rng.chance(0.5),
      stock: if inside == 0 { drawn_stock(edit rng, most_stock) } else { Mix {} },
      parts: drawn_parts(edit rng, inside, levels - 1, most_stock),
    })
  }

  parts
}

// Round weights make ties, and the others make awkward fractions.
fn drawn_weight(edit rng: Rng) -> Weight {
  Weight.units(if rng.chance(0.7) { 500 * (1 + rng.below(6)) } else { 1 + rng.below(10_000) })
}

fn drawn_stock(edit rng: Rng, most: Int) -> Mix {
  var stock = Mix {}
  for difficulty in Difficulty.all {
    if rng.chance(0.6) { stock.at(difficulty) = rng.below(most + 1) }
  }

  stock
}

// Turns the switch on, with a question for each topic that has none, and a paper that's long
// enough.
fn asking_every_topic(exam: Exam) -> Exam {
  var outline = copy exam.outline
  topics = lines_of(exam).filter(line => line.is_topic())
  for line in topics {
    if line.branch.stock.total() == 0 { outline.change(line.id, it => it.stock.medium = 1) }
  }

  length = max(exam.paper.length, topics.size.ceil_div(exam.paper.versions))
  var paper = Paper { ..exam.paper, length, asks_every_topic: true }
  if supply_of(outline, paper) < paper.places() { paper.reuses_questions = true }
  Exam { outline, paper }
}

// Gives some branches guarantees that are near what they get without any. They often clash.
pub fn with_any_guarantees(exam: Exam, seed: u32) -> Exam {
  var outline = copy exam.outline
  for (id, guarantee) in drawn_guarantees(exam, seed) {
    outline.change(id, branch => branch.guarantee = guarantee)
  }

  Exam { ..exam, outline }
}

// The same, but leaves out each guarantee that would make a clash.
fn with_guarantees(exam: Exam, seed: u32) -> Exam {
  var outline = copy exam.outline
  for (id, guarantee) in drawn_guarantees(exam, seed) {
    outline.change(id, branch => branch.guarantee = guarantee)
    if not can_fill(outline, exam.paper) {
      outline.change(id, branch => branch.guarantee = Guarantee {})
    }
  }

  Exam { ..exam, outline }
}

fn drawn_guarantees(exam: Exam, seed: u32) -> List<(Id, Guarantee)> {
  var rng = random.stream(seed, 2), drawn = List<(Id, Guarantee)>()
  density = rng.float() * 0.6
  for line in lines_of(exam)[1..] {
    if not rng.chance(density) { continue }
    near = line.counts().first() else 1
    [least, most] = List.filled_by(2, _ => (near + rng.below(7) - 3).clamp(0, max_length)).sorted()
      else panic("there are two")
    drawn.push(
      (
        line.id,
        match rng.below(3) {
          0 => Guarantee { least: most }
          1 => Guarantee { most: least }
          else => Guarantee { least, most }
        },
      )
    )
  }

  drawn
}

// Some of one branch's parts, to be combined. There are at least two.
pub data Siblings { parent: Id, chosen: List<Id> }

pub fn drawn_siblings(outline: Branch, seed: u32) -> Siblings? {
  var rng = random.stream(seed, 1)
  parents = outline.ids().filter(id => (outline.find(id)?.parts.size else 0) >= 2)
  parent = try outline.find(try rng.choice(parents))
  ids = parent.parts.map(part => part.id)
  count = if rng.chance(0.2) { ids.size } else { min(2 + rng.below(3), ids.size) }
  Siblings { parent: parent.id, chosen: rng.sample(ids, count) }
}
