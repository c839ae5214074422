import test_tabs { css, open_tab }
import ../steps { enter }

with test_tabs

test "the strip shows each subject's promised share" {
  tab = open_tab("/")
  expect tab.texts(css(".subjects small")) == ["30%", "25%", "20%", "12%", "8%", "5%"]
  expect tab.attribute(css(".subjects .subject-3"), "data-tip")
    == "Ecology: 12% of the paper, or 4.8 questions"
  expect tab.attribute(css(".subjects .subject-3"), "style") == "width: 12%;"
  expect tab.attribute(css(".topics [data-tip^=Kidneys]"), "style") == "width: 1.5%;"
}

test "each version has a tile for each of its forty questions, in the paper's mix" {
  tab = open_tab("/")
  for name in ["A", "B", "C", "D"] {
    row = "[aria-label='Version {name}: 12 easy, 20 medium, 8 hard']"
    expect ["easy", "medium", "hard"].map(level => tab.count(css("{row} .{level}"))) == [12, 20, 8]
    expect [0, 1, 2, 5].map(subject => tab.count(css("{row} .subject-{subject} .tile")))
      == [12, 10, 8, 2]
  }

  expect tab.attribute(css("[aria-label^='Version A'] [data-tip^='Cell structure']"), "style")
    == "width: 10%;"
  expect tab.texts(css(".tally span"))[..3] == ["12", "20", "8"]
}

test "a topic that rotates is drawn in just the versions that it names" {
  tab = open_tab("/")
  chips = tab.texts(css(".rotation-chip"))
  expect chips.map(chip => chip.cut(' ').0) == ["Kidneys", "Microscopy", "Fossils", "Safety"]
  for chip in chips {
    (topic, versions) = chip.cut(' ')
    for name in ["A", "B", "C", "D"] {
      runs =
        tab.count(css("[aria-label^='Version {name}'] .rotating[data-tip^='{topic}: 1 question ']"))
      expect runs == if versions?.contains(name) == true { 1 } else { 0 }
    }
  }
}

test "clicking a subject picks out its questions, and clicking again shows them all" {
  tab = open_tab("/")
  tab.click(css(".subjects .subject-2"))
  expect tab.count(css(".run:not(.dimmed) .tile")) == 32
  tab.click(css(".subjects .subject-2"))
  expect tab.count(css(".run:not(.dimmed) .tile")) == 160
}

test "a click in the picture doesn't scroll it away" {
  tab = open_tab("/")
  tab.resize(1280, 600)
  top = tab.bounding_box(css(".subjects")).y
  tab.click(css(".subjects .subject-5"))
  expect tab.value("Name") == "Lab skills" and tab.bounding_box(css(".subjects")).y == top
}

test "a long list of rotating topics is shortened until it's asked for" {
  tab = open_tab("/")

  // Five questions leave every topic under one, so each rotates unless it's never asked.
  enter(tab, "Questions", "5")
  enter(tab, "Versions", "8")
  expect tab.count(css(".rotation-chip")) == 8
  tab.click(css(".rotation .link"))
  expect tab.count(css(".rotation-chip"))
    == 16 - tab.count(css(".attention .badge", text: "Never asked"))
}
