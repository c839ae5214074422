// What becomes of a cell in the bank that's open, which is one that's being typed in.
import random
import test_tabs { BrowserTab, css, wait }
import ../examples
import ../rules/editing
import ../rules/exam { Exam, to_json }
import ../rules/outline { Id, Weight }
import ../steps { bank_cell, notices_in_view, open_bank, row, store_exam, type_at }

with test_tabs

fn is_open(tab: BrowserTab) -> Bool { tab.count(css("[role=grid] input")) > 0 }

fn blames_another_tab(tab: BrowserTab) -> Bool {
  notices_in_view(tab) is [notice] and notice.starts_with("Another tab has changed the exam")
}

test "a cell that's open when another tab changes its row is dropped, and that work is kept" {
  (first, second) = (open_bank(), open_bank())
  type_at(first, 0, "Easy", each("1 2 x", "1 2 x enter"))
  expect is_open(first)
  first.hide()
  type_at(second, 0, "Topic", "C i r c u l a t i o n enter")
  type_at(second, 0, "Weight", "4 5 enter")
  type_at(second, 0, "Medium", "9 9 enter")
  wait(1m)
  first.show()
  expect not is_open(first)
  expect notices_in_view(first)
    == ["Another tab has changed the exam, so “12x” wasn't kept in Heart and lungs, Easy."]

  theirs: List<Text> = ["Circulation", "Physiology", "45%", "9", "99", "6"]
  expect row(first, 0)[..6] == theirs and row(second, 0)[..6] == theirs
  second.reload()
  second.click("Question bank")
  expect row(second, 0)[..6] == theirs

  type_at(first, 0, "Easy", "1 2 enter")
  expect notices_in_view(first).is_empty()
  for tab in [first, second] {
    expect row(tab, 0)[..6] == ["Circulation", "Physiology", "45%", "12", "99", "6"]
  }
}

test "a cell that's open when another tab opens another exam doesn't reach that exam" {
  (first, second) = (open_bank(), open_bank())
  type_at(first, 1, "Easy", "1 2 x")
  second.click("New")
  second.click("Example: driving theory")
  expect not is_open(first) and blames_another_tab(first)
  for tab in [first, second] {
    expect row(tab, 0)[0] == "Warning signs" and row(tab, 0)[2..6] == ["40%", "6", "4", "1"]
    expect not tab.has_text(css(".bank"), "Nerves and hormones")
  }
}

test "a tab that was frozen drops its open cell as it comes back" {
  tab = open_bank()
  type_at(tab, 0, "Easy", "1 2 x")
  tab.hide()
  store_exam(tab, examples.driving(), is_heard: false)
  tab.show()
  expect not is_open(tab) and blames_another_tab(tab) and row(tab, 0)[0] == "Warning signs"
}

test "another tab's work brings no notice if no cell is open" {
  tab = open_bank()
  type_at(tab, 0, "Easy", each("5 enter", "5 escape"))
  store_exam(tab, examples.driving())
  expect row(tab, 0)[0] == "Warning signs" and notices_in_view(tab).is_empty()
}

const editable: List<Str> = ["Topic", "Weight", "Easy", "Medium", "Hard"]

// The ids of the opening example's first four topics begin here.
const first_topic = 2

// The exam with one cell of the bank set to a number.
fn with_cell(take exam: Exam, id: Id, heading: Str, number: Int) -> Exam {
  var outline = exam.outline
  outline.change(id, topic => match heading {
    "Topic" => topic.name = "{number}"
    "Weight" => topic.weight = Weight.units(100 * number)
    "Easy" => topic.stock.easy = number
    "Medium" => topic.stock.medium = number
    else => topic.stock.hard = number
  })

  Exam { ..exam, outline }
}

type Work = same_row | other_row | deleted_row | settings | other_exam | blank_exam

// What another tab saves while a cell of this topic is open.
fn saved_after(work: Work, id: Id) -> Exam {
  var exam = examples.biology()
  match work {
    :same_row => for heading in editable { exam = with_cell(exam, id, heading, 33) }
    :other_row => exam = with_cell(exam, id + 5, "Hard", 33)
    :deleted_row => editing.remove(edit exam.outline, id)
    :settings => exam.paper.versions = 3
    :other_exam => exam = examples.driving()
    :blank_exam => exam = examples.blank()
  }

  exam
}

test "whatever another tab saves while any cell is open is kept, and the window says so" {
  set_time_limit(120s)
  (tab, is_heard) = (open_bank(), each(true, false))
  var rng = random.new(if is_heard { 1 } else { 2 })
  for work in Work.all {
    for ending in ["enter", "tab", "a click"] {
      (index, heading) = (rng.below(4), editable[rng.below(5)])
      store_exam(tab, examples.biology())
      type_at(tab, index, heading, "7 7")
      theirs = to_json(saved_after(work, first_topic + index))
      tab.store(:local, "exam", theirs, is_heard: is_heard)
      if is_open(tab) {
        if ending == "a click" { tab.click(css(".hint")) } else { tab.press(ending) }
      }

      // Leaving the tab finishes a cell too, so the reason has to outlast a passing notice.
      wait(1m)
      expect tab.stored(:local, "exam") == theirs
      expect not is_open(tab) and blames_another_tab(tab)
      tab.click("Dismiss")
    }
  }
}

test "finishing a cell changes that cell alone" {
  set_time_limit(120s)
  tab = open_bank()
  var rng = random.new(1), exam = examples.biology()
  for _ in 0..20 {
    (index, heading, number) = (rng.below(4), editable[rng.below(5)], 1 + rng.below(9))
    type_at(tab, index, heading, "{number} {["enter", "tab"][rng.below(2)]}")
    exam = with_cell(exam, first_topic + index, heading, number)
    expect (tab.stored(:local, "exam") else to_json(examples.biology())) == to_json(exam)
  }
}

fn is_current(tab: BrowserTab, index: Int, heading: Str) -> Bool {
  tab.attribute(bank_cell(index, heading), "id")
    == tab.attribute(css("[role=grid]"), "aria-activedescendant")
}

test "Down finishes a cell and moves, and each cell is a change of its own" {
  tab = open_bank()
  type_at(tab, 0, "Easy", "5 down 6 down 7 enter")
  expect List.filled_by(3, index => row(tab, index)[3]) == ["5", "6", "7"]
  tab.click("Undo")
  expect List.filled_by(3, index => row(tab, index)[3]) == ["5", "6", "6"]
}

test "Right finishes a cell that was typed over, and moves" {
  tab = open_bank()
  type_at(tab, 0, "Easy", "5 right 6 right 7 enter")
  expect row(tab, 0)[2..6] == ["40%", "5", "6", "7"]
}

test "Left moves the caret in a cell that was opened" {
  tab = open_bank()
  type_at(tab, 0, "Easy", "enter end left 1 enter")
  expect row(tab, 0)[3] == "19"
}

test "at the bank's edge, a cell is finished and stays current" {
  tab = open_bank()
  (index, heading, arrow) = each((0, "Easy", "up"), (15, "Hard", "down"), (2, "Topic", "left"))
  type_at(tab, index, heading, "5 {arrow}")
  expect tab.texts(bank_cell(index, heading)) == ["5"]
  expect not is_open(tab) and is_current(tab, index, heading)
}

test "an arrow refuses a bad entry, each time" {
  tab = open_bank()
  type_at(tab, 0, "Easy", "1 2 x")
  for arrow in ["down", "down", "up", "left", "right"] {
    tab.press(arrow)
    expect tab.value(css("[role=grid] input")) == "12x" and tab.is_disabled("Undo")
    expect notices_in_view(tab) == ["In Heart and lungs, Easy: This isn't in the right format."]
    wait(30s)
  }
}

type Opening = typing | enter | f2 | double_click

// The corner of the bank that's walked over, as it's shown.
fn corner(tab: BrowserTab) -> List<List<Text>> {
  List.filled_by(3, index => row(tab, index)[3..6].list())
}

test "however a cell is opened and left, what's typed lands in that cell and no other" {
  set_time_limit(120s)
  tab = open_bank()
  var rng = random.new(1), expected = corner(tab)
  for arrow in ["up", "down", "left", "right", "shift+down", "shift+right"] {
    for opening in Opening.all {
      (first, second) = ("{1 + rng.below(9)}", "{1 + rng.below(9)}")
      if opening == :double_click {
        tab.double_click(bank_cell(1, "Medium"))
      } else {
        type_at(tab, 1, "Medium", if opening == :typing { first } else { opening.name })
      }

      if opening != :typing {
        for key in ["ctrl+a", first] { tab.press(key) }
      }

      for key in [arrow, second, "enter"] { tab.press(key) }
      (down, across) = match arrow.replace("shift+", "") {
        "up" => (-1, 0)
        "down" => (1, 0)
        "left" => (0, -1)
        else => (0, 1)
      }

      if opening == :typing or down != 0 {
        (expected[1][1], expected[1 + down][1 + across]) = (first, second)
      } else {
        expected[1][1] = if across < 0 { second + first } else { first + second }
      }

      expect corner(tab) == expected
    }
  }
}

test "in a sorted bank, Down goes where Enter does, though the row that's left moves" {
  tab = open_bank()
  tab.click("Easy")
  names = List.filled_by(3, index => row(tab, index)[0])
  key = each("enter", "down")
  type_at(tab, 0, "Easy", "5 0 {key} 6 0 {key} 7 0 {key}")
  for i, name in names {
    expect row(tab, 13 + i)[0] == name and row(tab, 13 + i)[3] == "{50 + 10 * i}"
  }
}
