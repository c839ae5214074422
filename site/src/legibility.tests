// Every count that's shown or printed can be read whole.
import test_tabs { BoundingBox, BrowserTab, css, open_tab }
import ./rules/drawn { ordinary_exam }
import ./rules/exam { Exam }
import ./rules/mix { Mix }
import ./rules/outline { max_name_length }
import ./rules/paper { Paper }
import ./rules/samples { group, guaranteed, outline_of, topic }
import ./steps { enter, open_exam, paper_width, row }

with test_tabs

// Tall enough for every row to be drawn.
const height = 4000

fn holds(outer: BoundingBox, inner: BoundingBox, margin: F64 = 0.0) -> Bool {
  outer.x + margin <= inner.x + 0.5
    and inner.x + inner.width <= outer.x + outer.width - margin + 0.5
    and outer.y <= inner.y + 0.5
    and inner.y + inner.height <= outer.y + outer.height + 0.5
}

// Each figure is inside its own cell, with a margin that keeps it from the next cell's.
fn expect_clear_blueprint(tab: BrowserTab) {
  expect not tab.overflows_horizontally(css(".blueprint :is(td, .cell, .sum, small)"))
  for figure in [".sum", ".cell small", ".guarantee"] {
    if tab.count(css(".blueprint {figure}")) == 0 { continue }
    cells = tab.bounding_boxes(css(".blueprint td:has({figure})"))
    for i, box in tab.bounding_boxes(css(".blueprint {figure}")) {
      expect holds(cells[i], box, margin: 4.0)
    }
  }
}

test "the blueprint's figures are whole when they have three digits" {
  set_time_limit(120s)
  (versions, length) = each((6, 200), (8, 250))
  tab = open_tab("/")
  tab.click("Versions may share questions")
  enter(tab, "Versions", "{versions}")
  enter(tab, "Questions", "{length}")
  tab.click("Blueprint")
  for width in [390, 1060, 1280, 1920, paper_width] {
    tab.resize(width, height)
    tab.set_printing(width == paper_width)
    expect_clear_blueprint(tab)
    if length == 200 {
      expect row(tab, 22)[1..].all(text => text == "200 60 · 100 · 40")
    }
  }

  expect not tab.overflows_horizontally(css("html, .blueprint"))
}

const most = Mix { easy: 9999, medium: 9999, hard: 9999 }

// No exam has wider figures, or less room for them.
fn widest_exam(versions: Int) -> Exam {
  name = "W".repeat(max_name_length)
  var nested = guaranteed(topic(name, 100, stock: most), least: 288, most: 300)
  for _ in 0..4 {
    nested = guaranteed(group(name, 100, [nested]), least: 288, most: 300)
  }

  nested.is_reported = true
  Exam {
    outline: outline_of([nested, topic("Small", 0.13, stock: most)]),
    paper: Paper { length: 300, versions, mix: Mix { easy: 34, medium: 33, hard: 33 } },
  }
}

// A bank that's longer than a sheet of paper.
fn long_exam() -> Exam {
  Exam { outline: outline_of(List.filled_by(120, i => topic("Topic {i}", 1))), paper: Paper {} }
}

fn expect_clear_outline(tab: BrowserTab) {
  expect not tab.overflows_horizontally(css(".outline :is(.figures, .counts, .ideal)"))
  rows = tab.bounding_boxes(css(".figures:has(data)"))
  counts = tab.bounding_boxes(css(".figures data"))
  versions = counts.size / rows.size
  for i, box in counts {
    expect holds(rows[i / versions], box)
    if i % versions == 0 { continue }
    before = counts[i - 1]
    expect before.y < box.y or before.x + before.width + 4.0 <= box.x
  }
}

fn expect_clear(tab: BrowserTab, view: Str) {
  expect not tab.overflows_horizontally(css("html, .tally span, td.numeric, .available"))
  if view == "Outline" { expect_clear_outline(tab) }
  if view == "Blueprint" { expect_clear_blueprint(tab) }
}

test "in every view of any exam, every count is whole at any width and on paper" {
  set_time_limit(120s)
  exam = each(widest_exam(8), widest_exam(5), ordinary_exam(5), long_exam())
  tab = open_exam(exam)
  for view in ["Outline", "Question bank", "Scores", "Blueprint"] {
    tab.set_printing(false)
    tab.click(view)

    // These are the narrowest for each of the page's layouts.
    for width in [320, 720, 1060, 1200] {
      tab.resize(width, 1600)
      expect_clear(tab, view)
    }

    // Paper can't be scrolled. These are A4 with wide margins, upright and on its side.
    tab.set_printing(true)
    for width in [650, paper_width, 1060] {
      tab.resize(width, 1050)
      expect_clear(tab, view)
      if view == "Outline" { continue }
      expect holds(tab.bounding_box(css(".data-table")), tab.bounding_box(css("table")))
    }
  }
}
