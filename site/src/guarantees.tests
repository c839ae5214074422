// What a least or a most does to the counts and their reasons, and how it stays with its branch.
import test_tabs { css, role }
import ./steps {
  blueprint, choose, counts, flagged, give, names, open_example, physiology, select, subjects,
  tall_window, totals,
}

with test_tabs

test "a least puts a small topic in every version, and guarantees that are met change nothing" {
  tab = open_example(window: tall_window)
  expect totals(tab, subjects) == [48, 40, 32, 19, 13, 8]
  others = names(tab).filter(name => not physiology.has(name))
  before = others.map(name => counts(tab, name).sum())
  give(tab, "Kidneys", "At least", "1")
  expect counts(tab, "Kidneys") == [1, 1, 1, 1] and totals(tab, physiology) == [19, 16, 9, 4]
  expect others.map(name => counts(tab, name).sum()) == before
  expect flagged(tab, "Off share").keys() == ["Inheritance", "DNA and proteins"]

  cells = blueprint(tab)
  give(tab, "Physiology", "At least", "10")
  give(tab, "Physiology", "At most", "14")
  expect (tab.value("At least"), tab.value("At most")) == ("10", "14")
  expect cells.size == 23 * 4 and blueprint(tab) == cells
}

test "a subject's least is the reason for all that it puts off share" {
  tab = open_example(window: tall_window)
  give(tab, "Lab skills", "At least", "4")
  expect totals(tab, subjects) == [47, 38, 30, 18, 11, 16]
  expect totals(tab, ["Reading data", "Safety"]) == [10, 6]
  off_share = flagged(tab, "Off share")
  expect off_share.keys().filter(name => name != "Inheritance" and name != "DNA and proteins")
    == ["Evolution", "Lab skills", "Reading data", "Safety"]
  expect off_share["Lab skills"]
    == "It gets 4 questions, where its ideal is 2. It was raised by its least of 4."
  for name in ["Evolution", "Reading data", "Safety"] {
    expect off_share[name].ends_with(" Lab skills, which was raised by its least of 4.")
  }

  expect flagged(tab, "Thin score").has("Lab skills")
}

test "a subject's most is the reason for all that it puts off share, or leaves unasked" {
  tab = open_example(window: tall_window)
  give(tab, "Physiology", "At most", "8")
  expect totals(tab, subjects) == [32, 43, 35, 23, 16, 11]
  expect totals(tab, physiology) == [15, 12, 5, 0]
  (off_share, held) = (flagged(tab, "Off share"), "was held down by its most of 8.")
  expect off_share["Physiology"].ends_with("It {held}")
  expect off_share["Heart and lungs"].ends_with("It's part of Physiology, which {held}")
  expect off_share["Ecology"].ends_with("It makes up for Physiology, which {held}")
  expect flagged(tab, "Never asked").map((name, why) => "{name}: {why}")
    == ["Kidneys: It's part of Physiology, which {held}"]

  for name, why in off_share {
    expect why.contains("used all it has") == (name == "DNA and proteins")
    expect not why.replace("for DNA and proteins, which ran out", "").contains("ran out")
  }
}

test "a subject is raised by its topics' leasts" {
  tab = open_example(window: tall_window)
  give(tab, "Natural selection", "At least", "4")
  give(tab, "Fossils", "At least", "1")
  expect totals(tab, subjects) == [47, 39, 30, 18, 20, 6]
  expect not flagged(tab, "Thin score").has("Evolution")
  expect flagged(tab, "Off share")["Evolution"]
    .ends_with("It includes Natural selection and Fossils, which were each raised by their least.")
}

test "a guarantee stays through combining, and ungrouping drops only the group's own" {
  tab = open_example(window: tall_window)
  give(tab, "Ecology", "At least", "5")
  choose(tab, "Combine with…")
  tab.click(role(:checkbox, "Lab skills"))
  tab.click(role(:checkbox, "Evolution"))
  tab.click("Combine")
  branches: List<Str> = ["Ecology + Evolution", "Ecology", "Evolution"]
  select(tab, branches[0])
  expect (tab.value("At least"), tab.value("At most")) == ("", "")
  expect totals(tab, branches) == [32, 20, 12]

  give(tab, branches[0], "At least", "9")
  expect totals(tab, branches) == [36, 21, 15]
  choose(tab, "Ungroup its topics")
  expect tab.is_visible("Ungrouped Ecology + Evolution. Its guarantee of at least 9 was dropped.")
  select(tab, "Ecology")
  expect tab.value("At least") == "5" and totals(tab, ["Ecology"]) == [20]
}

test "ungrouping says nothing of a guarantee that wasn't there" {
  tab = open_example(window: tall_window)
  give(tab, "Fossils", "At least", "1")
  select(tab, "Evolution")
  choose(tab, "Ungroup its topics")
  expect tab.count(css(".toast")) == 0 and counts(tab, "Fossils") == [1, 1, 1, 1]
}
