// Every count that's shown or printed can be read whole.
import test_tabs { BoundingBox, BrowserTab, css, open_tab }
import ./steps { enter, row }

with test_tabs

// This is what's left of upright A4 inside a browser's usual margins.
const paper_width = 720

// Tall enough for every row to be drawn.
const height = 4000

fn holds(outer: BoundingBox, inner: BoundingBox, margin: F64 = 0.0) -> Bool {
  outer.x + margin <= inner.x + 0.5
    and inner.x + inner.width <= outer.x + outer.width - margin + 0.5
    and outer.y <= inner.y + 0.5
    and inner.y + inner.height <= outer.y + outer.height + 0.5
}

// Each figure is inside its own cell, with a margin that keeps it from the next cell's.
fn expect_clear_blueprint(tab: BrowserTab) {
  expect not tab.overflows_horizontally(css(".blueprint :is(td, .cell, .sum, small)"))
  for figure in [".sum", ".cell small", ".guarantee"] {
    if tab.count(css(".blueprint {figure}")) == 0 { continue }
    cells = tab.bounding_boxes(css(".blueprint td:has({figure})"))
    for i, box in tab.bounding_boxes(css(".blueprint {figure}")) {
      expect holds(cells[i], box, margin: 4.0)
    }
  }
}

test "the blueprint's figures are whole when they have three digits" {
  set_time_limit(120s)
  (versions, length) = each((6, 200), (8, 250))
  tab = open_tab("/")
  tab.click("Versions may share questions")
  enter(tab, "Versions", "{versions}")
  enter(tab, "Questions", "{length}")
  tab.click("Blueprint")
  for width in [390, 1060, 1280, 1920, paper_width] {
    tab.resize(width, height)
    tab.set_printing(width == paper_width)
    expect_clear_blueprint(tab)
    if length == 200 {
      expect row(tab, 22)[1..].all(text => text == "200 60 · 100 · 40")
    }
  }

  expect not tab.overflows_horizontally(css("html, .blueprint"))
}
