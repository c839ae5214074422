import test_tabs { css, open_tab }
import ../steps { enter, give, open_example, row, tall_window }

with test_tabs

test "the blueprint splits each version by difficulty, and ends with the whole paper" {
  tab = open_example(window: tall_window)
  tab.click("Blueprint")

  // Its 2 easy, 6 medium and 4 hard questions are all used, and spread evenly.
  expect row(tab, 12).sorted()
    == ["3 0 · 2 · 1", "3 0 · 2 · 1", "3 1 · 1 · 1", "3 1 · 1 · 1", "DNA and proteins"]
  expect row(tab, 22)
    == ["Whole paper", "40 12 · 20 · 8", "40 12 · 20 · 8", "40 12 · 20 · 8", "40 12 · 20 · 8"]
}

test "the blueprint is downloaded, if there is one" {
  tab = open_tab("/")
  tab.click("Blueprint")
  tab.click("Download CSV")
  [file] = tab.downloads() else panic("there's one download")
  expect file.name == "Biology, Paper 1.csv"
    and file.text().contains("Whole paper,100,40,,,40,12,20,8,")
  enter(tab, "Questions", "200")
  expect tab.is_disabled("Download CSV")
}

test "the outline, the blueprint and the CSV show each guarantee on its own branch" {
  tab = open_example(window: tall_window)
  give(tab, "Physiology", "At least", "10")
  give(tab, "Physiology", "At most", "14")
  give(tab, "Fossils", "At most", "0")
  give(tab, "Ecology", "At least", "5")
  expect tab.texts(css(".branches .name:has(.guarantee) :is(.words, .guarantee)"))
    == ["Physiology", "at least 10, at most 14", "Ecology", "at least 5", "Fossils", "at most 0"]
  tab.click("Blueprint")
  expect tab.texts(css(".blueprint .label:has(.guarantee)"))
    == ["Physiology at least 10, at most 14", "Ecology at least 5", "Fossils at most 0"]
  tab.click("Download CSV")
  sheet = tab.downloads()[0].text()
  for start in [
    "Physiology,30,12,10,14,",
    "Ecology,12,4.8,5,,5,",
    "Evolution > Fossils,1.6,0.64,,0,0,",
  ] {
    expect sheet.contains("\r\n{start}")
  }
}

test "a guarantee fits its row of the outline, even with eight versions in the least room" {
  tab = open_tab("/")
  tab.click("Versions may share questions")
  enter(tab, "Versions", "8")
  give(tab, "Lab skills", "At least", "4")
  give(tab, "Lab skills", "At most", "14")
  tab.resize(each(390, 1060), 1600)
  expect not tab.overflows_horizontally(css("html, .name:has(.guarantee), .name:has(.guarantee) *"))
}

test "the versions share the blueprint's width equally" {
  tab = open_example()
  tab.click("Versions may share questions")
  enter(tab, "Versions", each("2", "4", "5"))
  tab.click("Blueprint")
  (table, columns) =
    (tab.bounding_box(css(".blueprint table")), tab.bounding_boxes(css("thead th")))
  share = (table.width - columns[0].width) / F64(columns.size - 1)
  expect columns[0].width < 210.0 and columns[1..].all(it => (it.width - share).abs() < 1.0)
}
