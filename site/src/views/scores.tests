import test_tabs { css, open_tab }
import ../steps { enter, row, select }

with test_tabs

test "each reported score has its questions, its error and a verdict" {
  tab = open_tab("/")
  select(tab, "Kidneys")
  tab.click("Report a score for it")
  tab.click("Scores")
  expect tab.texts(css("tbody b"))[..4] == ["Total", "Physiology", "Kidneys", "Cells"]
  expect tab.texts(css("tbody .error")).map(text => text.cut(' ').0)
    == ["±7", "±13", "±14", "±16", "±23", "±26", "±32"]
  expect row(tab, 2) == ["Kidneys", "Too thin", "No questions, so no score", "0–1"]
  expect (row(tab, 4)[1], row(tab, 4)[3]) == ("Enough", "8")
  expect (row(tab, 5)[1], row(tab, 5)[3]) == ("Too thin", "4–5")
}

test "there are no scores without an allocation" {
  tab = open_tab("/")
  tab.click("Scores")
  enter(tab, "Questions", "200")
  expect tab.is_visible("There are no scores until the bank can fill the paper.")
}
