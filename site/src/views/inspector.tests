import test_tabs { css, open_tab, role, wait }
import ../steps {
  choose, counts, enter, give, names, notices_in_view, open_example, select, subjects, tall_window,
  tiles, totals,
}

with test_tabs

test "a topic's form shows its share, its stock and what's asked of it" {
  tab = open_tab("/")
  select(tab, "DNA and proteins")
  expect tab.texts(css(".share")) == ["That's 11% of the paper, or 4.4 of its 40 questions."]
  expect ["Easy", "Medium", "Hard"].map(field => tab.value(field)) == ["2", "6", "4"]
  expect tab.texts(css("fieldset small")) == ["2 used", "6 used", "4 used"]

  // Shared, its 4.4 questions a version are about 1.3 easy, 2.2 medium and 0.9 hard.
  tab.click("Versions may share questions")
  expect tab.texts(css("fieldset small")) == ["2 used", "3 used", "1 used"]
}

test "more questions let a topic reach its share" {
  tab = open_tab("/")
  select(tab, "DNA and proteins")
  enter(tab, "Medium", "20")
  expect counts(tab, "DNA and proteins").sorted() == [4, 4, 5, 5]
  expect tab.count(css(".branches .danger")) == 0
}

test "a new weight moves questions between siblings only" {
  tab = open_tab("/")
  select(tab, "Reading data")
  enter(tab, "Weight, %", "25")
  expect counts(tab, "Reading data") == [1, 1, 1, 1] and counts(tab, "Safety") == [1, 1, 1, 1]
}

test "a weight may have a percent sign" {
  tab = open_tab("/")
  select(tab, "Kidneys")
  enter(tab, "Weight, %", "7.50%")
  expect tab.texts(css(".share")) == ["That's 2.2% of the paper, or 0.88 of its 40 questions."]
  expect tab.texts(css(".attention li:last-child .link")) == ["Physiology"]
  expect tab.texts(css(".attention li:last-child p"))
    == ["Its topics' weights add up to 102.5%, so they're taken in proportion."]
}

test "a name, a weight or a stock that can't be is turned down" {
  tab = open_tab("/")
  select(tab, "Kidneys")
  for (field, text) in [("Name", " "), ("Weight, %", "0"), ("Weight, %", "101"), ("Hard", "-1")] {
    enter(tab, field, text)
  }

  tab.click("Close")
  select(tab, "Kidneys")
  expect ["Name", "Weight, %", "Hard"].map(field => tab.value(field)) == ["Kidneys", "5.00", "2"]
}

test "a refused weight says what's allowed" {
  tab = open_example()
  select(tab, "Kidneys")
  enter(tab, "Weight, %", "101")
  expect notices_in_view(tab)
    == ["Weight: Enter a percentage from 0.01 to 100, with two decimal places at most."]
}

test "a half-typed name goes to its own branch when another is selected" {
  tab = open_tab("/")
  select(tab, "Kidneys")
  tab.type("Name", "Excretion")
  select(tab, "Digestion")
  expect names(tab)[3..5] == ["Digestion", "Excretion"] and tab.value("Name") == "Digestion"
}

test "a new topic is selected, ready to be named" {
  tab = open_tab("/")
  select(tab, "Kidneys")
  tab.click("Add a topic beside it")
  expect tab.is_focused("Name")
  for key in ["e", "y", "e", "enter"] { tab.press(key) }
  expect names(tab)[4..7] == ["Kidneys", "eye", "Cells"]
}

test "a deleted subject's questions go to the others" {
  tab = open_tab("/")
  select(tab, "Genetics")
  choose(tab, "Delete")
  expect not names(tab).has("Inheritance") and tab.count(css(".inspector")) == 0
  expect counts(tab, "Physiology") == [15, 15, 15, 15] and tiles(tab) == [40, 40, 40, 40]
}

test "a branch is moved from its menu" {
  tab = open_tab("/")
  select(tab, "Kidneys")
  choose(tab, "Move to")
  tab.click(role(:menuitem, "Lab skills"))
  expect names(tab).last() == "Kidneys" and tab.is_visible("In Lab skills")
}

test "a topic that's moved to the top level is a subject, and keeps its weight" {
  tab = open_example(window: tall_window)
  select(tab, "Kidneys")
  choose(tab, "Move to")
  tab.click(role(:menuitem, "The top level"))
  expect names(tab).last() == "Kidneys" and tab.texts(css(".inspector h2")) == ["Subject"]
  expect totals(tab, subjects + ["Kidneys"]) == [46, 38, 31, 19, 12, 8, 6]
  expect tab.texts(css(".attention li:has(.hue-1) :is(h3, p)")) == [
    "The whole paper Weights",
    "Its subjects' weights add up to 105%, so they're taken in proportion.",
    "Physiology Weights",
    "Its topics' weights add up to 95%, so they're taken in proportion.",
  ]
}

test "nesting stops at five levels, and says so" {
  tab = open_tab("/")
  select(tab, "Kidneys")
  for _ in 0..4 { choose(tab, "Split into subtopics") }
  expect names(tab).count(name => name == "New topic") == 3
  expect tab.is_visible("An outline can be 5 levels deep at most.")
  expect tab.value("Medium") == "3"
}

test "a most that can't be is refused with a reason in view, and changes nothing" {
  tab = open_example()
  give(tab, "Ecology", "At least", "5")
  for text in ["4", "-1", "5.5", "301"] {
    give(tab, "Ecology", "At most", text)
    expect notices_in_view(tab) == [
      "At most: Enter a whole number from 0 to 300, or leave it blank. It can't be below this branch's least, which is 5.",
    ]
    expect tab.value("At most") == "" and counts(tab, "Ecology") == [5, 5, 5, 5]
    wait(1m)
  }

  tab.click("Undo")
  expect tab.value("At least") == "" and tab.is_disabled("Undo")
}

test "a least may equal its most but not pass it, and a blank takes either off" {
  tab = open_example()
  give(tab, "Kidneys", "At most", "0")
  give(tab, "Kidneys", "At least", "1")
  expect notices_in_view(tab)[0].ends_with("It can't be above this branch's most, which is 0.")
  give(tab, "Kidneys", "At least", "0")
  expect notices_in_view(tab).is_empty() and counts(tab, "Kidneys") == [0, 0, 0, 0]
  tab.reload()
  select(tab, "Kidneys")
  expect (tab.value("At least"), tab.value("At most")) == ("0", "0")
  give(tab, "Kidneys", "At most", " ")
  expect totals(tab, ["Kidneys"]) == [2] and tab.value("At least") == "0"
}
