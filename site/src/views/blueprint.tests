import test_tabs { open_tab }
import ../steps { enter, row }

with test_tabs

test "the blueprint splits each version by difficulty, and ends with the whole paper" {
  tab = open_tab("/")
  tab.resize(1280, 1600)
  tab.click("Blueprint")

  // Its 2 easy, 6 medium and 4 hard questions are all used, and spread evenly.
  expect row(tab, 12).sorted()
    == ["3 0 · 2 · 1", "3 0 · 2 · 1", "3 1 · 1 · 1", "3 1 · 1 · 1", "DNA and proteins"]
  expect row(tab, 22)
    == ["Whole paper", "40 12 · 20 · 8", "40 12 · 20 · 8", "40 12 · 20 · 8", "40 12 · 20 · 8"]
}

test "the blueprint is downloaded, if there is one" {
  tab = open_tab("/")
  tab.click("Blueprint")
  tab.click("Download CSV")
  [file] = tab.downloads() else panic("there's one download")
  expect file.name == "Biology, Paper 1.csv"
    and file.text().contains("Whole paper,100,40,40,12,20,8,")
  enter(tab, "Questions", "200")
  expect tab.is_disabled("Download CSV")
}
