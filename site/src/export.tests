import ./findings { findings_in }
import ./rules/drawn { ordinary_exam }
import ./rules/exam { Exam }
import ./rules/lines { lines_of }
import ./rules/mix { Mix }
import ./rules/outline { Branch, Id }
import ./rules/paper { Paper }
import ./rules/samples { group, outline_of, topic }

test "the spreadsheet has each branch's counts and flags, and no formulas" {
  outline = outline_of([
    group("Maths", 75, [topic("Sums, long", 100, stock: Mix { easy: 2, medium: 4 })]),
    Branch { ..topic("=Art", 25, stock: Mix { hard: 2 }), is_reported: true },
  ])
  paper = Paper { length: 4, versions: 2 }
  lines = lines_of(Exam { outline, paper })
  expect blueprint_csv(lines, findings_in(lines, paper)).split_text("\r\n") == [
    "\u{feff}Branch,Percent of paper,Ideal,At least,At most,A total,A easy,A medium,A hard,B total,B easy,B medium,B hard,Flags",
    "Whole paper,100,4,,,4,1,2,1,4,1,2,1,",
    "Maths,75,3,,,3,1,2,0,3,1,2,0,",
    `"Maths > Sums, long",75,3,,,3,1,2,0,3,1,2,0,`,
    `"'=Art","25","1","","","1","0","0","1","1","0","0","1","Thin score. Its score rests on 1 question, and needs 5. With 1, one answer moves it by 100 points in 100."`,
    "",
  ]
}

test "every cell is under its own heading, in its own branch's row" (seed: u32) {
  set_time_limit(120s)
  exam = ordinary_exam(seed, has_guarantees: true)
  lines = lines_of(exam)
  sheet = blueprint_csv(lines, findings_in(lines, exam.paper))
  var rows =
    csv.named_reader(sheet.strip_prefix("\u{feff}") else panic("Excel needs the mark"), ',')
  for line in lines {
    expect rows.next()
    expect rows.get("Branch")
      == if line.is_whole() { "Whole paper" } else { plain_path(line.id, exam.outline) }
    expect rows.get("Percent of paper") == figure(line.percent())
    expect rows.get("Ideal") == figure(line.ideal())
    guarantee = line.branch.guarantee
    for (heading, bound) in [("At least", guarantee.least), ("At most", guarantee.most)] {
      expect rows.get(heading) == if bound is some(count) { "{count}" } else { "" }
    }

    for version, mix in line.versions() {
      name = ["A", "B", "C", "D", "E", "F", "G", "H"][version]
      expect rows.get("{name} total") == "{mix.easy + mix.medium + mix.hard}"
      expect rows.get("{name} easy") == "{mix.easy}" and rows.get("{name} hard") == "{mix.hard}"
      expect rows.get("{name} medium") == "{mix.medium}"
    }

    expect rows.get("Flags")?.contains("Thin score.") == line.is_thin()
    expect rows.get("Flags")?.contains("Off share.") == line.is_off_share()
  }

  expect not rows.next()
}

fn plain_path(id: Id, above: Branch) -> Text {
  part = above.parts.first_where(it => it.ids().has(id)) else panic("it's under this branch")
  if part.id == id { part.name } else { "{part.name} > {plain_path(id, part)}" }
}
