import test_tabs { BrowserTab, css, open_tab }
import ../rules/exam { Exam }
import ../rules/mix { Mix }
import ../rules/paper { Paper }
import ../rules/samples { outline_of, topic }
import ../steps {
  enter, flagged, give, open_exam, open_example, set_paper, tall_window, tiles, totals,
}

with test_tabs

fn clashes(tab: BrowserTab) -> List<Text> { tab.texts(css(".clashes h3, .clashes p")) }

test "topics that need more than their subject's most clash in the subject" {
  tab = open_tab("/")
  give(tab, "Natural selection", "At least", "4")
  give(tab, "Fossils", "At least", "1")
  give(tab, "Evolution", "At most", "4")
  expect tiles(tab).is_empty()
    and clashes(tab) == [
      "Evolution",
      "Its topics need 5 in each version, where its most is 4. That comes from Natural selection (at least 4) and Fossils (at least 1).",
    ]
  expect tab.count(css(".shortage")) == 0 and not tab.is_visible("Every promise is kept")
  for name in ["Scores", "Blueprint"] {
    tab.click(name)
    expect tab.has_text(css("[role=tabpanel]"), "until the guarantees stop clashing.")
  }

  tab.click("Close")
  tab.click(css(".clashes .link"))
  expect tab.value("Name") == "Evolution"
  enter(tab, "At most", "5")
  expect clashes(tab).is_empty() and tiles(tab) == [40, 40, 40, 40]
}

test "a least that the bank can't give clashes, until the versions share questions" {
  tab = open_tab("/")
  give(tab, "DNA and proteins", "At least", "4")
  expect tiles(tab).is_empty()
    and clashes(tab) == [
      "DNA and proteins",
      "Its least of 4 in each version takes 16 questions, where it has 12 in the bank.",
    ]
  tab.click("Versions may share questions")
  expect totals(tab, ["DNA and proteins", "Inheritance"]) == [18, 14]
}

test "subjects that need more than the paper has clash in the whole paper" {
  tab = open_tab("/")
  give(tab, "Physiology", "At least", "19")
  give(tab, "Cells", "At least", "16")
  give(tab, "Genetics", "At least", "6")
  expect clashes(tab) == [
    "The whole paper",
    "Its subjects need 41 in each version, where the paper has 40. That comes from Physiology (at least 19), Cells (at least 16) and Genetics (at least 6).",
  ]
}

test "a most above its ideal isn't blamed, but does count toward the paper's room" {
  outline = outline_of([
    topic("Algebra", 79, stock: Mix { easy: 40, medium: 40, hard: 40 }),
    topic("Logic", 1, stock: Mix { easy: 10, medium: 10, hard: 10 }),
    topic("Geometry", 20, stock: Mix {}),
  ])
  tab = open_exam(Exam { outline, paper: Paper { length: 100, versions: 1 } })
  expect totals(tab, ["Algebra", "Logic", "Geometry"]) == [89, 11, 0]
  give(tab, "Logic", "At most", "2")
  expect totals(tab, ["Algebra", "Logic", "Geometry"]) == [98, 2, 0]
  expect flagged(tab, "Off share").keys() == ["Algebra", "Geometry"]
  expect flagged(tab, "Off share")["Algebra"]
    == "It gets 98 questions, where its ideal is 79. It makes up for Geometry, which ran out of questions."
  give(tab, "Algebra", "At most", "90")
  expect tab.count(css(".shortage")) == 0
    and clashes(tab) == [
      "The whole paper",
      "Its subjects have room for 92 of its 100 questions in each version. That comes from Algebra (at most 90), Logic (at most 2) and Geometry (0 in the bank).",
    ]
}

test "a small bank is reported as ever, and only with remedies that the guarantees allow" {
  tab = open_tab("/")
  give(tab, "Lab skills", "At least", "4")
  enter(tab, "Questions", "70")
  expect tab.is_visible("The bank is 21 questions short") and clashes(tab).is_empty()
  expect tab.count(css(".shortage button")) == 3

  give(tab, "Lab skills", "At least", "5")
  expect tab.is_visible("The bank is 21 questions short") and clashes(tab)[0] == "Lab skills"
  expect tab.texts(css(".shortage button")) == ["Let versions share questions", "Make 3 versions"]
}

test "a paper with too few places for every topic says so, and blames no guarantee" {
  tab = open_example(window: tall_window)
  set_paper(tab, 7, 2)
  tab.click("Ask every topic")
  expect tiles(tab).is_empty() and tab.texts(css(".clashes h2")) == ["Not every topic can be asked"]
  expect tab.has_text(
    css(".clashes p"),
    "Its subjects need 16 in all the versions together, where 2 versions of 7 have 14.",
  )
  tab.click("Scores")
  expect tab.has_text(css("[role=tabpanel]"), "until every topic can be asked.")

  tab.click("Outline")
  enter(tab, "Questions", "8")
  expect tiles(tab) == [8, 8] and tab.count(css(".clashes")) == 0
  give(tab, "Safety", "At least", "4")
  expect tab.texts(css(".clashes h2")) == ["The guarantees can't all be kept"]
}

test "a blank exam doesn't clash, and a new subject does until it has a question" {
  tab = open_tab("/")
  tab.click("New")
  tab.click("Blank exam")
  tab.click("Ask every topic")
  expect tab.is_visible("Begin with a subject") and tab.count(css(".clashes")) == 0
  tab.click("Add a subject")
  expect tab.texts(css(".clashes :is(h3, p)"))
    == ["New subject", "“Ask every topic” takes 1 question, where it has 0 in the bank."]
  enter(tab, "Medium", "1")
  expect tab.count(css(".clashes")) == 0 and tab.count(css(".shortage")) == 1
}
