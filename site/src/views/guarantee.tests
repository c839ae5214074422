import test_tabs { BrowserTab, css, open_tab, role }
import ../steps {
  counts, enter, flagged, give, names, open_example, open_file, select, set_paper, tall_window,
  totals,
}

with test_tabs

fn preview(tab: BrowserTab, name: Str) { tab.click("Preview a guarantee for {name}") }

test "the preview lists what would change, and Cancel leaves nothing to undo" {
  tab = open_tab("/")
  preview(tab, "Ecology")
  expect tab.texts(css(".guarantee-preview .totals li")) == [
    "Ecology would go from 19 to 20.",
    "Food webs would go from 11 to 12.",
    "Evolution would go from 13 to 12.",
    "Fossils would go from 3 to 2.",
  ]
  expect tab.texts(css(".guarantee-preview .flags li"))
    == ["Ecology would stop being thin.", "Nothing would become thin or off share."]
  tab.click("Cancel")
  expect tab.count(role(:dialog)) == 0 and tab.is_disabled("Undo")
}

test "Guarantee is one change, which is saved with the exam" {
  tab = open_tab("/")
  preview(tab, "Ecology")
  tab.click("Guarantee")
  expect counts(tab, "Ecology") == [5, 5, 5, 5] and counts(tab, "Evolution") == [3, 3, 3, 3]

  tab.click("Save")
  other = open_tab("/", browser: "other")
  open_file(other, tab.downloads()[0].body)
  expect names(tab).all(name => counts(other, name) == counts(tab, name))
  select(other, "Ecology")
  expect (other.value("At least"), other.value("At most")) == ("5", "")

  tab.click("Undo")
  select(tab, "Ecology")
  expect totals(tab, ["Ecology"]) == [19] and tab.value("At least") == ""
  expect tab.is_disabled("Undo")
}

test "the preview names the flags that would come, and those that would go" {
  tab = open_tab("/")
  enter(tab, "Least per score", "8")

  // Ecology's 32 takes about 2.6 from each of the others, which leaves Genetics 29 and
  // Evolution 10.
  preview(tab, "Ecology")
  expect tab.texts(css(".guarantee-preview .flags li")) == [
    "Ecology would stop being thin.",
    "Genetics would become thin.",
    "Ecology, Food webs, Carbon cycle and Evolution would become off share.",
  ]
  tab.click("Cancel")

  // Genetics would be left with 27, so Inheritance would have less to make up.
  give(tab, "Physiology", "At least", "14")
  preview(tab, "Ecology")
  expect tab.texts(css(".guarantee-preview .flags li"))[1]
    == "Inheritance would stop being off share."
}

test "a guarantee that would clash says why, and can't be applied" {
  tab = open_tab("/")
  give(tab, "Lab skills", "At least", "4")
  give(tab, "Ecology", "At most", "4")
  give(tab, "Physiology", "At least", "16")
  give(tab, "Cells", "At least", "16")
  for (name, why) in [
    (
      "Lab skills",
      "Lab skills. Its least of 5 in each version takes 20 questions, where it has 18 in the bank.",
    ),
    ("Ecology", "Ecology. Its least would be 5, where its most is 4."),
    (
      "Evolution",
      "The whole paper. Its subjects need 41 in each version, where the paper has 40. That comes from Physiology (at least 16), Cells (at least 16), Evolution (at least 5) and Lab skills (at least 4).",
    ),
  ] {
    preview(tab, name)
    expect tab.texts(css(".guarantee-preview :is(p, li)")) == [why] and tab.is_disabled("Guarantee")
    tab.press("escape")
  }
}

test "the preview closes if another tab changes the exam" {
  tab = open_tab("/")
  preview(tab, "Evolution")
  give(open_tab("/"), "Evolution", "At least", "4")
  expect tab.count(role(:dialog)) == 0 and counts(tab, "Evolution") == [4, 4, 4, 4]
}

test "the preview of a guarantee follows the switch" {
  tab = open_example(window: tall_window)
  set_paper(tab, 20, 2)
  enter(tab, "Least per score", "3")
  tab.click("Ask every topic")
  preview(tab, "Ecology")
  expect tab.texts(css(".guarantee-preview .totals li")) == [
    "Genetics would go from 8 to 7.",
    "Inheritance would go from 4 to 3.",
    "Ecology would go from 5 to 6.",
    "Carbon cycle would go from 2 to 3.",
  ]

  tab.click("Cancel")
  tab.click("Ask every topic")
  preview(tab, "Ecology")
  expect tab.texts(css(".guarantee-preview .totals li")) == [
    "Ecology would go from 5 to 6.",
    "Carbon cycle would go from 2 to 3.",
    "Lab skills would go from 2 to 1.",
    "Reading data would go from 2 to 1.",
  ]
}

test "a topic with too few questions for any score can't be guaranteed one" {
  tab = open_example()
  select(tab, "Kidneys")
  tab.click("Report a score for it")
  expect flagged(tab, "Thin score")["Kidneys"]
    == "Its score rests on 0–1 questions, and needs 5. With none, there's nothing to score."
  preview(tab, "Kidneys")
  expect tab.texts(css(".guarantee-preview p"))
    == ["Kidneys. Its least of 5 in each version takes 20 questions, where it has 6 in the bank."]
  expect tab.is_disabled("Guarantee")
}
