import ./findings { findings_in }
import ./rules/exam { Exam }
import ./rules/lines { lines_of }
import ./rules/mix { Mix }
import ./rules/outline { Branch }
import ./rules/paper { Paper }
import ./rules/samples { group, outline_of, topic }

test "the spreadsheet has each branch's counts and flags, and no formulas" {
  outline = outline_of([
    group("Maths", 75, [topic("Sums, long", 100, stock: Mix { easy: 2, medium: 4 })]),
    Branch { ..topic("=Art", 25, stock: Mix { hard: 2 }), is_reported: true },
  ])
  paper = Paper { length: 4, versions: 2 }
  lines = lines_of(Exam { outline, paper })
  expect blueprint_csv(lines, findings_in(lines, paper)).split_text("\r\n") == [
    "\u{feff}Branch,Percent of paper,Ideal,A total,A easy,A medium,A hard,B total,B easy,B medium,B hard,Flags",
    "Whole paper,100,4,4,1,2,1,4,1,2,1,",
    "Maths,75,3,3,1,2,0,3,1,2,0,",
    `"Maths > Sums, long",75,3,3,1,2,0,3,1,2,0,`,
    `"'=Art","25","1","1","0","0","1","1","0","0","1","Thin score. Its score rests on 1 question, and needs 5. With 1, one answer moves it by 100 points in 100."`,
    "",
  ]
}
