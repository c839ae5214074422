// Exams to start from. Their weights and stocks are made up.
import ./rules/exam { Exam }
import ./rules/mix { Mix }
import ./rules/outline { Branch, Name, Weight }
import ./rules/paper { Paper }

pub fn biology() -> Exam {
  exam_of("Biology, Paper 1", Paper {}, [
    scored("Physiology", 30, [
      topic("Heart and lungs", 40, 9, 14, 6),
      topic("Nerves and hormones", 35, 8, 12, 7),
      topic("Digestion", 20, 6, 7, 2),
      topic("Kidneys", 5, 1, 3, 2),
    ]),
    scored("Cells", 25, [
      topic("Cell structure", 40, 12, 11, 3),
      topic("Transport", 35, 6, 10, 5),
      topic("Cell division", 20, 4, 7, 4),
      topic("Microscopy", 5, 3, 2, 0),
    ]),
    scored("Genetics", 20, [
      topic("Inheritance", 45, 8, 14, 7),
      topic("DNA and proteins", 55, 2, 6, 4),
    ]),
    scored("Ecology", 12, [topic("Food webs", 60, 9, 8, 2), topic("Carbon cycle", 40, 4, 7, 3)]),
    scored("Evolution", 8, [
      topic("Natural selection", 80, 5, 8, 4), topic("Fossils", 20, 3, 2, 1),
    ]),
    scored("Lab skills", 5, [topic("Reading data", 75, 2, 6, 4), topic("Safety", 25, 5, 1, 0)]),
  ])
}

pub fn driving() -> Exam {
  mix = Mix { easy: 40, medium: 40, hard: 20 }
  paper = Paper { length: 50, versions: 6, mix, reuses_questions: true, score_minimum: 6 }
  exam_of("Driving theory test", paper, [
    scored("Rules of the road", 45, [
      scored("Signs", 45, [
        topic("Warning signs", 40, 6, 4, 1),
        topic("Orders", 40, 5, 5, 1),
        topic("Road markings", 20, 3, 3, 1),
      ]),
      scored("Junctions", 35, [
        topic("Right of way", 65, 3, 6, 2), topic("Roundabouts", 35, 2, 3, 1),
      ]),
      scored("Motorways", 20, [topic("Joining", 45, 2, 2, 0), topic("Lanes", 55, 2, 3, 1)]),
    ]),
    scored("Hazards", 35, [
      topic("Other road users", 50, 5, 7, 1),
      topic("Weather", 30, 4, 4, 0),
      topic("Stopping distances", 20, 1, 3, 1),
    ]),
    scored("The vehicle", 12, [topic("Checks", 70, 4, 3, 0), topic("Towing", 30, 1, 2, 0)]),
    scored("Incidents", 8, [topic("First aid", 85, 3, 3, 0), topic("Tunnels", 15, 1, 1, 0)]),
  ])
}

pub fn blank() -> Exam { exam_of("Untitled exam", Paper {}, []) }

fn topic(name: Name, weight: Weight, easy: Size, medium: Size, hard: Size) -> Branch {
  Branch { id: 0, name, weight, stock: Mix { easy, medium, hard } }
}

fn scored(name: Name, weight: Weight, parts: List<Branch>) -> Branch {
  Branch { id: 0, name, weight, is_reported: true, parts }
}

fn exam_of(title: Name, paper: Paper, parts: List<Branch>) -> Exam {
  var outline = Branch { id: 0, name: title, parts }, next = 0
  number(edit outline, edit next)
  Exam { outline, paper }
}

fn number(edit branch: Branch, edit next: Int) {
  branch.id = next
  next += 1
  for edit part in branch.parts { number(edit part, edit next) }
}
