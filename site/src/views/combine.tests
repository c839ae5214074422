import test_tabs { css, open_tab, role }
import ../rules/exam { Exam }
import ../rules/paper { Paper }
import ../rules/samples { outline_of, topic }
import ../steps {
  blueprint, choose, counts, enter, give, names, open_exam, open_example, select, set_paper,
  subjects, tall_window,
}

with test_tabs

test "the preview compares the scores now with the combined one" {
  tab = open_tab("/")
  tab.click("Preview combining Evolution")
  expect tab.is_checked(role(:checkbox, "Lab skills"))
    and not tab.is_checked(role(:checkbox, "Ecology"))
  expect tab.texts(css(".now b")) == ["Evolution", "Lab skills"]
  expect tab.texts(css(".now small")) == ["3–4 questions Too thin", "2 questions Too thin"]
  expect tab.texts(css(".after small")) == ["5–6 questions Enough"]

  // These are the square roots of 0.21 over 3, 2 and 5, and n questions allow n + 1 scores.
  expect tab.texts(css(".combine .error")) == ["±26 points", "±32 points", "±20 points"]
  expect tab.count(css(".now .bar")) == 4 + 3 and tab.count(css(".after .bar")) == 6

  // All 5 right is at the far right, and is 7/15 as likely as the likeliest, which is 4 right.
  all_right = css(".after .bar:last-of-type")
  expect tab.attribute(all_right, "x") == "156.5"
  expect tab.attribute(all_right, "height")?.to_float()?.to_fixed(3) == "14.000"
  expect tab.texts(css(".after li")) == [
    "Thin scores on the paper: 3 now, and 1 after.",
    "Every topic keeps its weight and its total. Questions may change version.",
  ]
}

test "what's accepted is what was previewed, and ungrouping takes it apart" {
  tab = open_tab("/")
  before = names(tab)
  tab.click("Preview combining Evolution")
  tab.click(role(:checkbox, "Ecology"))
  expect tab.texts(css(".after small")) == ["10 questions Enough"]
  tab.click("Combine")
  expect counts(tab, "Ecology + Evolution + Lab skills") == [10, 10, 10, 10]
  expect tab.texts(css(".attention .link")) == ["Inheritance", "DNA and proteins"]
  select(tab, "Ecology + Evolution + Lab skills")
  choose(tab, "Ungroup its topics")
  expect names(tab) == before and tab.count(css(".branches .warning")) == 3
}

test "a preview that's abandoned changes nothing, and the next one starts afresh" {
  tab = open_tab("/")
  before = names(tab)
  tab.click("Preview combining Evolution")
  tab.click(role(:checkbox, "Lab skills"))
  expect tab.is_disabled("Combine")
  tab.press("escape")
  expect names(tab) == before and tab.count(role(:dialog)) == 0
  tab.click("Preview combining Evolution")
  expect not tab.is_disabled("Combine")
}

test "a combination that's still too thin says so" {
  tab = open_tab("/")
  enter(tab, "Least per score", "6")
  tab.click("Preview combining Lab skills")
  tab.click(role(:checkbox, "Ecology"))
  tab.click(role(:checkbox, "Evolution"))
  expect tab.texts(css(".after small")) == ["5–6 questions Too thin"]
}

test "the preview names the branches that would gain or lose a question" {
  outline = outline_of([topic("A", 74), topic("B", 13), topic("C", 13)])
  tab = open_exam(Exam { outline, paper: Paper { length: 10, versions: 1 } })
  select(tab, "B")
  choose(tab, "Combine with…")
  tab.click(role(:checkbox, "A"))
  tab.click(role(:checkbox, "C"))
  expect tab.texts(css(".after li"))[1..] == [
    "A would go from 8 to 7 in all the versions together.",
    "B would go from 1 to 2 in all the versions together.",
  ]
}

test "the preview of combining follows the switch" {
  // Together their ideal is 2.6, and they have four topics.
  tab = open_example(window: tall_window)
  set_paper(tab, 20, 1)
  for expected in ["3 questions", "4 questions"] {
    tab.click("Preview combining Lab skills")
    for name in subjects[..5] {
      box = role(:checkbox, name)
      if tab.is_checked(box) != (name == "Evolution") { tab.click(box) }
    }

    expect tab.texts(css(".combine .after .score :is(b, small)"))
      == ["Evolution + Lab skills", "{expected} Too thin"]
    tab.click("Cancel")
    tab.click("Ask every topic")
  }
}

test "combining every subject reports only the total, and changes no count" {
  tab = open_example(window: tall_window)
  cells = blueprint(tab)
  tab.click("Preview combining Evolution")
  for name in subjects.filter(it => it != "Evolution") {
    if not tab.is_checked(role(:checkbox, name)) { tab.click(role(:checkbox, name)) }
  }

  expect tab.texts(css(".after li"))[..2] == [
    "That's every subject, so only the total would be reported.",
    "Thin scores on the paper: 3 now, and 0 after.",
  ]
  tab.click("Combine")
  expect names(tab).size == 22 and cells.size == 23 * 4 and blueprint(tab) == cells
  expect tab.texts(css(".attention .link")) == ["Inheritance", "DNA and proteins"]
  tab.click("Scores")
  expect tab.texts(css("tbody b")) == ["Total"]
}

test "the preview says why a choice can't be combined, until it can" {
  tab = open_example()
  give(tab, "Physiology", "Weight, %", "90")
  choose(tab, "Combine with…")
  tab.click(role(:checkbox, "Lab skills"))
  expect tab.texts(css(".after p")) == ["Tick at least one branch to combine it with."]
  tab.click(role(:checkbox, "Cells"))
  expect tab.texts(css(".after p"))
    == ["Those weights add up to more than 100%. Scale them to 100% first."]
  expect tab.is_disabled("Combine")
  for name in ["Cells", "Lab skills"] { tab.click(role(:checkbox, name)) }
  expect tab.texts(css(".after b")) == ["Physiology + Lab skills"] and tab.is_enabled("Combine")
}
