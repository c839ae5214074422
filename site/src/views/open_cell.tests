// What becomes of a cell in the bank that's open, which is one that's being typed in.
import test_tabs { BrowserTab, css, open_tab, wait }
import ../steps { bank_cell, notices_in_view, open_bank, row, type_at }

with test_tabs

fn is_open(tab: BrowserTab) -> Bool { tab.count(css("[role=grid] input")) > 0 }

fn blames_another_tab(tab: BrowserTab) -> Bool {
  notices_in_view(tab) is [notice] and notice.starts_with("Another tab has changed the exam")
}

test "a cell that's open when another tab changes its row is dropped, and that work is kept" {
  (first, second) = (open_bank(), open_bank())
  type_at(first, 0, "Easy", each("1 2 x", "1 2 x enter"))
  expect is_open(first)
  first.hide()
  type_at(second, 0, "Topic", "C i r c u l a t i o n tab tab 4 5 tab tab 9 9 enter")
  wait(10m)
  first.show()
  expect not is_open(first)
  expect notices_in_view(first)
    == ["Another tab has changed the exam, so “12x” wasn't kept in Heart and lungs, Easy."]

  theirs: List<Text> = ["Circulation", "Physiology", "45%", "9", "99", "6"]
  expect row(first, 0)[..6] == theirs and row(second, 0)[..6] == theirs
  second.reload()
  second.click("Question bank")
  expect row(second, 0)[..6] == theirs

  type_at(first, 0, "Easy", "1 2 enter")
  expect notices_in_view(first).is_empty()
  for tab in [first, second] {
    expect row(tab, 0)[..6] == ["Circulation", "Physiology", "45%", "12", "99", "6"]
  }
}

test "a cell that's open when another tab opens another exam doesn't reach that exam" {
  (first, second) = (open_bank(), open_bank())
  type_at(first, 1, "Easy", "1 2 x")
  second.click("New")
  second.click("Example: driving theory")
  expect not is_open(first) and blames_another_tab(first)
  for tab in [first, second] {
    expect row(tab, 0)[0] == "Warning signs" and row(tab, 0)[2..6] == ["40%", "6", "4", "1"]
    expect not tab.has_text(css(".bank"), "Nerves and hormones")
  }
}
