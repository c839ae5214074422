// What's printed, which doesn't depend on what's selected.
import test_tabs { BoundingBox, BrowserTab, css, open_tab }
import ./steps { enter, paper_width, select }

with test_tabs

test "the selected branch's form isn't printed, and is still on the screen afterward" {
  tab = open_tab("/")
  select(tab, "Kidneys")
  (view, rows) = each(("Blueprint", ".blueprint tr:has(.cell)"), ("Outline", ".figures:has(data)"))
  tab.click(view)
  tab.resize(paper_width, 1050)
  tab.set_printing(true)
  expect not tab.is_visible(css(".inspector"))
  expect tab.texts(css(rows)).size == 23 and tab.texts(css(".attention li")).size == 5
  tab.set_printing(false)
  expect tab.is_visible(css(".inspector")) and tab.value("Name") == "Kidneys"
}

// The words on the paper, and where each part of the page lies, wherever it's scrolled to.
fn printout(tab: BrowserTab) -> (List<Text>, List<BoundingBox>) {
  tab.set_printing(true)
  parts = css(".page, .sheet, .no-counts, .attention li, .figures, tbody tr")
  (words, boxes) = (tab.texts(parts), tab.bounding_boxes(parts))
  tab.set_printing(false)
  (words, boxes.map(box => BoundingBox { ..box, y: (box.y - boxes[0].y).round() }))
}

test "every view prints as it does with nothing selected, and no panel lies over another" {
  set_time_limit(120s)
  tab = open_tab("/")
  tab.resize(each(paper_width, 1120), 1050)

  // There are no counts for 200.
  enter(tab, "Questions", each("40", "200"))
  for view in ["Outline", "Question bank", "Scores", "Blueprint"] {
    tab.click(view)
    plain = printout(tab)
    tab.click("Outline")
    select(tab, "Kidneys")
    tab.click(view)
    expect printout(tab) == plain

    tab.set_printing(true)
    panels = tab.bounding_boxes(css(".sheet, .no-counts"))
    for i, panel in panels { expect not panels[..i].any(other => other.overlaps(panel)) }
    tab.set_printing(false)
    tab.click("Close")
  }
}
