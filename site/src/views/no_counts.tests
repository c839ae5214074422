import test_tabs { BrowserTab, css }
import ../rules/exam { Exam }
import ../rules/mix { Mix }
import ../rules/paper { Paper }
import ../rules/samples { outline_of, topic }
import ../steps {
  WindowSize, bank_cell, choose, enter, give, open_exam, open_example, paste_at, select, store_exam,
  tiles, type_at,
}
import ../examples

with test_tabs

// README.md promises the reason in a window of this height.
fn short_window(width: Int) -> WindowSize { WindowSize { width, height: 720 } }

// The explanation's headings and sentences that can be read in the window without scrolling their
// box, and that no toast covers.
fn in_view(tab: BrowserTab, window: WindowSize) -> List<Text> {
  if not tab.is_visible(css(".no-counts")) { return [] }
  (pieces, frame) = (css(".no-counts :is(h2, h3, p)"), tab.bounding_box(css(".no-counts")))
  boxes = tab.bounding_boxes(pieces)
  toasts = if tab.is_visible(css(".toast")) { tab.bounding_boxes(css(".toast")) } else { [] }
  var seen = List<Text>()
  for i, text in tab.texts(pieces) {
    box = boxes[i]
    if toasts.any(toast => toast.overlaps(box)) or not window.shows(box) { continue }
    if frame.y <= box.y <= frame.y + frame.height - box.height { seen.push(text) }
  }

  seen
}

fn is_above_the_window(tab: BrowserTab, selector: Str) -> Bool {
  box = tab.bounding_box(css(selector))
  box.y + box.height < 0.0
}

test "a clash that's made low in the outline can be read without scrolling back" {
  window = short_window(each(1280, 1060, 1024, 390))
  tab = open_example(window: window)
  give(tab, "Safety", "At least", "2")
  expect is_above_the_window(tab, ".clashes p")
  expect in_view(tab, window) == [
    "The guarantees can't all be kept",
    "Safety",
    "Its least of 2 in each version takes 8 questions, where it has 6 in the bank.",
  ]

  enter(tab, "At least", "1")
  expect tab.count(css(".no-counts")) == 0
}

test "a shortage that's made at the foot of the form can be read without scrolling back" {
  window = short_window(each(1280, 1024))
  tab = open_example(window: window)
  enter(tab, "Questions", "64")
  select(tab, "Safety")
  enter(tab, "Easy", "0")
  expect is_above_the_window(tab, ".shortage p")
  expect in_view(tab, window) == [
    "The bank is 2 questions short",
    "4 versions of 64 need 256 different questions, and the topics have 254 between them. Enter more in the question bank.",
  ]
}

test "the reason is beside the question bank too, and leads to the branch that clashes" {
  window = short_window(1280)
  tab = open_example(window: window)
  tab.click("Ask every topic")
  tab.click("Question bank")
  paste_at(tab, 15, "Easy", ["0,0,0"])
  expect in_view(tab, window)[..2] == ["Not every topic can be asked", "Safety"]
  tab.click(css(".no-counts .link"))
  expect tab.value("Name") == "Safety"
}

test "hundreds of clashes leave room for the form, even at the end of the page" {
  set_time_limit(120s)
  outline = outline_of(List.filled_by(300, i => topic("Topic {i}", 1, stock: Mix {})))
  window = short_window(1280)
  tab = open_exam(Exam { outline, paper: Paper { asks_every_topic: true } }, window: window)
  tab.press_in(css(".branches"), "end")
  select(tab, "Topic 299")
  tab.scroll_by(css("html"), 0.0, 1000.0)
  expect in_view(tab, window)[0] == "The bank is 160 questions short"
  expect tab.count(css(".no-counts li")) == 300
  field = tab.bounding_box("Medium")
  expect 0.0 < field.y < F64(window.height) - field.height
}

test "with one column, a shortage that's made by deleting a branch is in the window" {
  window = short_window(1024)
  tab = open_example(window: window)
  enter(tab, "Versions", "6")
  select(tab, "Evolution")
  choose(tab, "Delete")
  expect is_above_the_window(tab, ".shortage p")
  expect in_view(tab, window).first() == "The bank is 4 questions short"
}

test "with one column, a clash that's made in the bank is in the window until it's undone" {
  window = short_window(1024)
  tab = open_example(window: window)
  tab.click("Ask every topic")
  tab.click("Question bank")
  paste_at(tab, 15, "Easy", ["0,0,0"])
  expect in_view(tab, window) is ["Not every topic can be asked", "Safety", _]
  tab.click("Undo")
  expect tiles(tab) == [40, 40, 40, 40] and tab.count(css(".no-counts")) == 0
}

// The ways to take the counts away from low in the page.
type Change = in_form | form_closed | deleted | redone | pasted | typed | cleared | by_another_tab

fn make(tab: BrowserTab, change: Change) {
  match change {
    :in_form | :form_closed | :redone => {
      select(tab, "Safety")
      enter(tab, "Easy", "0")
      if change != :in_form { tab.click("Close") }
      if change == :redone {
        for key in ["ctrl+z", "ctrl+shift+z"] { tab.press(key) }
      }
    }
    :deleted => {
      select(tab, "Safety")
      choose(tab, "Delete")
    }
    :pasted => paste_at(tab, 15, "Easy", ["0,0,0"])
    :typed => type_at(tab, 15, "Easy", "0 up")
    :cleared => type_at(tab, 15, "Easy", "delete")
    :by_another_tab => {
      type_at(tab, 15, "Easy", "x")
      store_exam(tab, Exam { ..examples.biology(), paper: Paper { length: 65 } })
    }
  }
}

test "whatever takes the counts away, the reason is in the window, with or without a selection" {
  set_time_limit(120s)
  window = short_window(each(390, 1024, 1280))
  tab = open_example(window: window)
  for change in Change.all {
    is_in_bank = change is :pasted | :typed | :cleared | :by_another_tab
    for is_selected in if is_in_bank { [false, true].list() } else { [false].list() } {
      // The bank has just three questions to spare.
      store_exam(tab, Exam { ..examples.biology(), paper: Paper { length: 64 } })
      tab.visit("/")
      if is_selected { select(tab, "Kidneys") }
      if is_in_bank { tab.click("Question bank") }
      make(tab, change)
      expect in_view(tab, window) is [heading, _] and heading.starts_with("The bank is")
    }
  }
}

test "the reason doesn't cover the cell that's being filled in" {
  set_time_limit(120s)
  tab = open_example(window: short_window(each(390, 1024)))
  enter(tab, "Questions", "200")
  tab.click("Question bank")
  tab.click(bank_cell(0, "Easy"))
  for index in 1..16 {
    for key in ["1", "down"] { tab.press(key) }
    cell = tab.bounding_box(bank_cell(index, "Easy"))
    expect 0.0 <= cell.y and cell.y + cell.height <= tab.bounding_box(css(".no-counts")).y + 1.0
  }
}

test "a shortage comes before a clash, and one remedy at the top can end both" {
  tab = open_example()
  give(tab, "Lab skills", "At least", "5")
  enter(tab, "Questions", "70")
  expect tab.texts(css(".no-counts h2"))
    == ["The bank is 21 questions short", "The guarantees can't all be kept"]
  expect tab.texts(css(".no-counts button")) == ["Lab skills"]
  tab.click("Blueprint")
  expect tab.is_visible("There's no blueprint until the guarantees stop clashing.")
  tab.click("Make 3 versions")
  expect tiles(tab) == [70, 70, 70] and tab.count(css(".no-counts, .shortage, .clashes")) == 0
}
