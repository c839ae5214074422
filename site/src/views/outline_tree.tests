import test_tabs { css, open_tab }
import ../steps { branch, counts, enter, give, names, open_example, select, subjects, tall_window }

with test_tabs

test "each row has its weight, its ideal and its counts" {
  tab = open_tab("/")
  expect tab.texts(css("{branch("Carbon cycle")} .weight")) == ["weight 40%"]
  expect tab.texts(css("{branch("Carbon cycle")} .ideal")) == ["ideal 1.92"]
  expect counts(tab, "Physiology") == [12, 12, 12, 12]
  expect counts(tab, "Ecology").sorted() == [4, 5, 5, 5]
  expect counts(tab, "DNA and proteins") == [3, 3, 3, 3]
  expect tab.texts(css(".total data")) == ["40", "40", "40", "40"]
}

test "the topics' counts add up to their subject's in every version" {
  tab = open_tab("/")
  (selection, fossils) = (counts(tab, "Natural selection"), counts(tab, "Fossils"))
  expect List.filled_by(4, v => selection[v] + fossils[v]) == counts(tab, "Evolution")
}

test "flagged branches have badges" {
  tab = open_tab("/")
  expect tab.texts(css(".branches .name:has(.warning) .words"))
    == ["Ecology", "Evolution", "Lab skills"]
  expect tab.texts(css(".branches .name:has(.danger) .words"))
    == ["Inheritance", "DNA and proteins"]
  expect tab.texts(css(".branches .name:has(.scored) .words"))
    == ["Physiology", "Cells", "Genetics"]
}

test "a topic is moved out of its subject by the keys" {
  tab = open_tab("/")
  tab.click(css(branch("Heart and lungs")))
  tab.press("alt+shift+left")
  expect names(tab)[..5]
    == ["Physiology", "Nerves and hormones", "Digestion", "Kidneys", "Heart and lungs"]

  // It's now 40 of 140.
  expect tab.texts(css("{branch("Heart and lungs")} .ideal")) == ["ideal 11.43"]
}

test "a topic is dragged into a new subject, and takes its questions along" {
  tab = open_example(window: tall_window)
  tab.click("Add a subject")
  tab.drag(css(branch("Kidneys")), css(branch("New subject")))
  expect names(tab)[21..] == ["New subject", "Kidneys"]
  expect counts(tab, "New subject").sum() == 6
}

test "ideals that end in a half are all rounded up" {
  tab = open_tab("/")
  tab.click("New")
  tab.click("Example: driving theory")

  // These are 45% and 35% of 22.5 questions, which are 10.125 and 7.875.
  expect tab.texts(css("{branch("Signs")} .ideal")) == ["ideal 10.13"]
  expect tab.texts(css("{branch("Junctions")} .ideal")) == ["ideal 7.88"]
  select(tab, "Junctions")
  expect tab.texts(css(".share")) == ["That's 15.75% of the paper, or 7.88 of its 50 questions."]
}

test "with eight versions in a narrow window, every name is whole and no badge covers a figure" {
  set_time_limit(120s)
  tab = open_tab("/")
  tab.resize(each(1024, 1060, 1200), 2400)
  tab.click("Versions may share questions")
  enter(tab, "Versions", "8")
  give(tab, "Physiology", "At most", "8")
  expect tab.texts(css("{branch("Ecology")} .badge")) == ["Scored", "Off share"]
  expect names(tab).size == 22
  expect not tab.overflows_horizontally(css("html, .branches :is(.name, .words)"))
  for name in ["Ecology", "Genetics", "Digestion", "Food webs"] {
    expect tab.bounding_box(css("{branch(name)} .words")).width > 45.0
  }

  // Each row is as tall as what it holds, so none runs into the next.
  boxes = tab.bounding_boxes(css(".branches .name"))
  for i in 1..boxes.size { expect boxes[i - 1].y + boxes[i - 1].height <= boxes[i].y }
}

test "eight subjects each have a hue of their own, and the ninth has the first's" {
  tab = open_example(window: tall_window)
  added: List<Str> = ["Seventh", "Eighth", "Ninth"]
  for name in added {
    tab.click("Add a subject")
    enter(tab, "Name", name)
    enter(tab, "Medium", "40")
  }

  // A test can't see a color, so this goes by the classes that style.css gives the hues to.
  hues = [0, 1, 2, 3, 4, 5, 6, 7, 0]
  for i, name in subjects + added {
    select(tab, name)
    expect tab.count(css(":is({branch(name)}, .inspector).subject-{hues[i]}")) == 2
  }
}
