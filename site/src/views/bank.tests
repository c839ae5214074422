import random
import test_tabs { BrowserTab, css, wait }
import ../examples
import ../rules/exam { Exam }
import ../rules/mix { Mix }
import ../rules/outline { Branch }
import ../rules/paper { Paper }
import ../rules/samples { group, outline_of, topic }
import ../steps {
  bank_cell, bank_headings, notices_in_view, open_bank, open_exam, paste_at, row, store_exam,
  type_at,
}

with test_tabs

fn open_bank_of(topics: List<Branch>) -> BrowserTab {
  exam = Exam { outline: outline_of([group("Subject", 100, topics)]), paper: Paper {} }
  tab = open_exam(exam)
  tab.click("Question bank")
  tab
}

test "a row has a topic's stock, and how much of it is left" {
  tab = open_bank()
  expect row(tab, 4) == ["Cell structure", "Cells", "40%", "12", "11", "3", "10"]
  expect row(tab, 9) == ["DNA and proteins", "Genetics", "55%", "2", "6", "4", "0"]
  expect tab.attribute(css("tr:has([data-tip='4 of 4 used']) [data-tip='6 of 6 used'] i"), "style")
    == "width: 100%;"
}

test "a cell is typed over, unless what's typed isn't a count" {
  tab = open_bank()
  tab.click(css(".available", text: "11"))
  for key in ["2", "0", "enter"] { tab.press(key) }
  expect row(tab, 4)[3..] == ["12", "20", "3", "19"]
  for key in ["-", "1", "enter", "escape"] { tab.press(key) }
  expect row(tab, 5)[3..6] == ["6", "10", "5"]
}

test "a pasted block is one change" {
  tab = open_bank()
  tab.click(css(".available", text: "11"))
  tab.paste(css("[role=grid]"), "21\t22\n23\t24")
  expect row(tab, 4)[3..6] == ["12", "21", "22"] and row(tab, 5)[3..6] == ["6", "23", "24"]
  tab.click("Undo")
  expect row(tab, 4)[3..6] == ["12", "11", "3"] and tab.is_disabled("Undo")
}

test "a topic's weight and name are edited in the grid" {
  tab = open_bank()
  tab.click(css("td", text: "55%"))
  for key in ["4", "5", "enter", "up", "home", "x", "enter"] { tab.press(key) }
  expect row(tab, 9)[..3] == ["x", "Genetics", "45%"]
}

test "a pasted weight may have a percent sign, and a count may not" {
  tab = open_bank()
  paste_at(tab, 0, "Weight", ["45%,10,14,6"])
  expect row(tab, 0)[2..6] == ["45%", "10", "14", "6"]
  paste_at(tab, 0, "Weight", ["50%,11%,14,6"])
  expect row(tab, 0)[2..6] == ["45%", "10", "14", "6"]
}

test "weights are sorted as numbers" {
  tab = open_bank()
  paste_at(tab, 0, "Weight", ["100", "5.5%", "9", "5.25"])
  tab.click("Weight")
  expect List.filled_by(5, index => row(tab, index)[2]) == ["5%", "5.25%", "5.5%", "9%", "20%"]
  expect row(tab, 15)[2] == "100%"
}

test "a blank count in a pasted block is 0" {
  tab = open_bank()
  paste_at(tab, 0, "Weight", ["45%,10,14,", "30 %,,12,9"])
  expect row(tab, 0)[2..] == ["45%", "10", "14", "0", "2"]
  expect row(tab, 1)[2..] == ["30%", "0", "12", "9", "7"]
  expect row(tab, 2)[2..6] == ["20%", "6", "7", "2"]
  tab.click("Undo")
  expect row(tab, 0)[2..6] == ["40%", "9", "14", "6"]
  expect row(tab, 1)[2..6] == ["35%", "8", "12", "7"] and tab.is_disabled("Undo")
}

test "a count that's cleared is 0" {
  tab = open_bank()
  type_at(tab, 3, "Medium", each("delete", "backspace", "enter ctrl+a backspace enter"))
  expect row(tab, 3)[2..] == ["5%", "1", "0", "2", "1"]
}

test "a blank name or weight is refused" {
  tab = open_bank()
  (heading, cells) = each(("Weight", ",10,14,6"), ("Topic", ",Physiology,45"))
  paste_at(tab, 0, heading, [cells])
  expect tab.has_text(css(".news"), "Nothing was changed. In Heart and lungs, {heading}:")
  tab.press("delete")
  expect row(tab, 0)[..6] == ["Heart and lungs", "Physiology", "40%", "9", "14", "6"]
  expect tab.is_disabled("Undo")
}

test "any block of counts and blanks lands on its own cells and no others, as one change" {
  set_time_limit(120s)
  tab = open_bank()
  before = List.filled_by(5, index => row(tab, index)[3..6].list())
  var rng = random.new(1)
  for _ in 0..12 {
    (top, left) = (rng.below(2), rng.below(3))
    (height, width) = (1 + rng.below(3), 1 + rng.below(3 - left))
    var expected = copy before, text = ""
    for index in top..top + height {
      for column in left..left + width {
        count = if rng.chance(0.5) { 0 } else { 20 + rng.below(80) }
        expected[index][column] = "{count}"
        if column > left { text.add("\t") }
        if count > 0 { text.add("{count}") }
      }

      text.add(if rng.chance(0.5) { "\n" } else { "\r\n" })
    }

    tab.click(bank_cell(top, ["Easy", "Medium", "Hard"][left]))
    tab.paste(css("[role=grid]"), text)
    expect List.filled_by(5, index => row(tab, index)[3..6].list()) == expected
    tab.click("Undo")
    expect tab.is_disabled("Undo")
  }
}

test "a refused paste's reason is in the window" {
  tab = open_bank()
  paste_at(tab, 0, "Weight", ["45%,10,14,6", "30%,8,12%,7"])
  expect row(tab, 0)[2..6] == ["40%", "9", "14", "6"]
    and row(tab, 1)[2..6] == ["35%", "8", "12", "7"]
  expect notices_in_view(tab)
    == ["Nothing was changed. In Nerves and hormones, Medium: This isn't in the right format."]
}

// The ways to be refused in the bank's second row.
type Mistake = bad_paste | wide_paste | cleared_name | cleared_weight | entered | tabbed | abandoned

fn make(tab: BrowserTab, mistake: Mistake) {
  match mistake {
    :bad_paste => paste_at(tab, 0, "Weight", ["45%,10,14,6", "30%,8,12%,7"])
    :wide_paste => paste_at(tab, 1, "Hard", ["1,2,3"])
    :cleared_name => type_at(tab, 1, "Topic", "delete")
    :cleared_weight => type_at(tab, 1, "Weight", "backspace")
    :entered => type_at(tab, 1, "Hard", "x enter escape")
    :tabbed => type_at(tab, 1, "Hard", "x tab escape")
    :abandoned => {
      type_at(tab, 1, "Weight", "x")
      tab.click(bank_cell(0, "Easy"))
    }
  }
}

fn reason_for(mistake: Mistake) -> Text {
  rule = "Enter a percentage from 0.01 to 100, with two decimal places at most."
  match mistake {
    :bad_paste => "Nothing was changed. In Topic 1, Medium: This isn't in the right format."
    :wide_paste => "Nothing was pasted, since it doesn't fit here."
    :cleared_name => "Nothing was changed. In Topic 1, Topic: This can't be blank."
    :cleared_weight => "Nothing was changed. In Topic 1, Weight: {rule}"
    :entered | :tabbed => "In Topic 1, Hard: This isn't in the right format."
    :abandoned => "In Topic 1, Weight: “x” wasn't kept. {rule}"
  }
}

test "every refusal's reason is in the window, each time, however long the bank is" {
  set_time_limit(120s)
  tab = open_bank_of(List.filled_by(each(16, 200), index => topic("Topic {index}", 0.5)))
  for mistake in Mistake.all {
    for _ in 0..2 {
      make(tab, mistake)
      expect notices_in_view(tab) == [reason_for(mistake)] and tab.is_disabled("Undo")
      wait(1m)
    }
  }

  make(tab, :bad_paste)
  paste_at(tab, 0, "Weight", ["45%,10,14,6"])
  expect notices_in_view(tab).is_empty() and tab.is_enabled("Undo")
}

test "a row that's pasted one column too far isn't taken in part" {
  tab = open_bank()
  paste_at(tab, 0, "Easy", ["45,10,14,6"])
  expect row(tab, 0)[2..6] == ["40%", "9", "14", "6"] and tab.is_disabled("Undo")
  expect notices_in_view(tab)
    == ["Nothing was changed. In Heart and lungs, Unused: This column can't be edited."]
}

test "wherever a block is pasted, all of it shows, or nothing changes and the window says why" {
  set_time_limit(120s)
  tab = open_bank()
  before = [row(tab, 0), row(tab, 1)]
  for left, heading in bank_headings {
    // The widest goes past the last column.
    for width in 1..=8 - left {
      cells = List.filled_by(width, column => "{70 + column}")
      paste_at(tab, 0, heading, ["71", cells.join(",")])
      if tab.is_enabled("Undo") {
        expect row(tab, 0)[left].replace("%", "") == "71"
        expect row(tab, 1)[left..left + width].map(text => text.replace("%", "")) == cells
        tab.click("Undo")
      } else {
        expect notices_in_view(tab).size == 1
        tab.click("OK")
      }

      expect [row(tab, 0), row(tab, 1)] == before and tab.is_disabled("Undo")
    }
  }
}

test "a paste may pass over In and Unused if it loses nothing there" {
  tab = open_bank()
  cells = each("Heart,Physiology,45%,10,14,6,10", "Heart,,45%,10,14,6,")
  paste_at(tab, 0, "Topic", [cells])
  expect row(tab, 0)[..6] == ["Heart", "Physiology", "45%", "10", "14", "6"]
}

test "one figure fills the selected block, unless that takes in Unused" {
  tab = open_bank()
  type_at(tab, 0, "Medium", "shift+down shift+right shift+right")
  tab.paste(css("[role=grid]"), "20\n")
  expect notices_in_view(tab).size == 1 and tab.is_disabled("Undo")
  tab.press("shift+left")
  tab.paste(css("[role=grid]"), "20\n")
  expect row(tab, 0)[3..6] == ["9", "20", "20"] and row(tab, 1)[3..6] == ["8", "20", "20"]
}

test "a paste that has no text says so" {
  tab = open_bank()
  tab.click(bank_cell(0, "Easy"))
  tab.paste(css("[role=grid]"), "")
  expect notices_in_view(tab) == ["Nothing was pasted, since the clipboard has no text."]
  expect tab.is_disabled("Undo")
}

test "rows that are copied from a sorted bank can be pasted back" {
  tab = open_bank()
  tab.click("Weight")
  type_at(tab, 1, "Topic", "shift+down shift+end ctrl+c")
  copied = tab.copied() else panic("the rows are on the clipboard")
  tab.paste(css("[role=grid]"), copied.replace("Microscopy", "Lenses"))
  expect row(tab, 1) == ["Lenses", "Cells", "5%", "3", "2", "0", "3"]
}

fn is_whole_across(tab: BrowserTab, target: Str, window_width: Int) -> Bool {
  (bank, box) = (tab.bounding_box(css(".bank")), tab.bounding_box(target))
  right = min(bank.x + bank.width, F64(window_width))
  bank.x <= box.x and box.x + box.width <= right + 0.5 and not tab.overflows_horizontally(target)
}

test "the Unused column is in view" {
  tab = open_bank()
  width = each(1024, 1100, 1200, 1280, 1366)
  tab.resize(width, 800)
  expect is_whole_across(tab, css("thead th", text: "Unused"), width)
  for index, unused in ["10", "10", "5", "4"] {
    expect tab.texts(bank_cell(index, "Unused")) == [unused]
    expect is_whole_across(tab, bank_cell(index, "Unused"), width)
  }
}

test "from 1024 pixels up, no column of the bank is cut off, and nothing scrolls sideways" {
  set_time_limit(120s)
  most = Mix { easy: 9999, medium: 9999, hard: 9999 }
  widest = List.filled_by(40, index => topic("Topic {index}", 88.88, stock: most))
  tab = if each(true, false) { open_bank() } else { open_bank_of(widest) }

  // The side column comes in at 1060, which leaves the bank the least room.
  for width in [1059, 1060, 1920] + List.filled_by(20, step => 1024 + 19 * step) {
    tab.resize(width, 800)
    expect not tab.overflows_horizontally(css("html, aside, .bank, .bank :is(th, td)"))
    expect is_whole_across(tab, css("[role=grid]"), width)
  }

  // A heading has an arrow while the rows are sorted by it.
  tab.resize(1060, 800)
  for heading in bank_headings {
    tab.click(heading)
    expect not tab.overflows_horizontally(css(".bank th, .bank th *"))
  }
}

// What it says under the bank.
fn news(tab: BrowserTab) -> Text { tab.texts(css("[role=tabpanel] [role=status]")).join("") }

test "a paste counts only the cells that it changes" {
  tab = open_bank()
  paste_at(tab, 0, "Weight", ["40%,9,14,6"])
  expect news(tab) == "Changed 0 cells" and tab.is_disabled("Undo")
  paste_at(tab, 7, "Easy", ["3,2,"])
  expect news(tab) == "Changed 0 cells" and tab.is_disabled("Undo")
  paste_at(tab, 0, "Weight", ["40%,10,14,6"])
  expect news(tab) == "Changed 1 cell"
}

test "a paste that's refused because another tab has saved claims no change" {
  tab = open_bank()
  store_exam(tab, examples.driving(), is_heard: false)
  paste_at(tab, 0, "Weight", ["45%,10,14,6"])
  expect news(tab) == ""
  expect notices_in_view(tab)
    == ["Another tab has changed the exam, so that wasn't done. This is the newest."]
}

// The weights and counts of the first three rows.
fn figures(tab: BrowserTab) -> List<Text> {
  List.filled_by(3, index => row(tab, index)[2..6].list()).flat_map(cells => cells)
}

// Few values, each with several spellings, so that a cell often gets the value that it has.
const weights: List<Str> = ["40", "40%", "40.00", "40.0 %", "7.5", "7.50%"]
const stocks: List<Str> = ["", "0", "00", " 9", "9"]

type Attempt = pasted | cleared | misspelled | too_wide | overtaken

test "whatever is pasted or cleared, the bank claims just the cells that then read differently" {
  set_time_limit(120s)
  tab = open_bank()
  var rng = random.new(1)
  for round in 0..5 {
    for attempt in Attempt.all {
      var rows = List<Text>()
      for _ in 0..1 + rng.below(3) {
        counts = List.filled_by(3, _ => stocks[rng.below(stocks.size)])
        rows.push("{weights[rng.below(weights.size)]},{counts.join(",")}")
      }

      // A refusal comes after a change, whose news it mustn't leave standing.
      if attempt is not :pasted | :cleared { paste_at(tab, 3, "Easy", ["{20 + rng.below(900)}"]) }
      before = figures(tab)
      match attempt {
        :pasted => paste_at(tab, 0, "Weight", rows)
        :cleared => type_at(tab, rng.below(2), "Easy", "shift+down shift+right delete")
        :misspelled => paste_at(tab, 0, "Weight", rows + ["x"])
        :too_wide => paste_at(tab, 0, "Weight", rows + ["40,1,1,1,77"])
        :overtaken => {
          saved = tab.stored(:local, "exam") else panic("a change has been saved")
          tab.store(:local, "exam", saved.replace("Paper 1", "Paper 1{round}"), is_heard: false)
          paste_at(tab, 0, "Weight", rows + ["1"])
        }
      }

      after = figures(tab)
      changed = List.filled_by(after.size, i => before[i] != after[i]).count(it => it)
      if attempt is :pasted | :cleared {
        expect news(tab) == "Changed {changed.with_noun("cell", "cells")}"
      } else {
        expect changed == 0 and not news(tab).starts_with("Changed")
      }
    }
  }
}

test "a cleared block still says which of its cells can't be edited" {
  tab = open_bank()
  type_at(tab, 7, "Medium", "shift+end delete")
  expect news(tab) == "Changed 1 cell. 1 cell can't be edited."
}

test "a count may be 9999, and one more is refused whether it's pasted or typed" {
  tab = open_bank()
  paste_at(tab, 0, "Easy", ["9999"])
  expect news(tab) == "Changed 1 cell" and row(tab, 0)[6] == "10000"

  reason = "In Heart and lungs, Easy: Enter a whole number from 0 to 9999."
  paste_at(tab, 0, "Easy", ["10000"])
  expect notices_in_view(tab) == ["Nothing was changed. {reason}"]
  type_at(tab, 0, "Easy", "1 0 0 0 0 enter")
  expect notices_in_view(tab) == [reason]
  tab.press("escape")
  tab.click("Undo")
  expect row(tab, 0)[3] == "9" and tab.is_disabled("Undo")
}
