// What's printed, which doesn't depend on what's selected.
import test_tabs { BrowserTab, css, open_tab }
import ./steps { paper_width, select }

with test_tabs

test "the selected branch's form isn't printed, and is still on the screen afterward" {
  tab = open_tab("/")
  select(tab, "Kidneys")
  (view, rows) = each(("Blueprint", ".blueprint tr:has(.cell)"), ("Outline", ".figures:has(data)"))
  tab.click(view)
  tab.resize(paper_width, 1050)
  tab.set_printing(true)
  expect not tab.is_visible(css(".inspector"))
  expect tab.texts(css(rows)).size == 23 and tab.texts(css(".attention li")).size == 5
  tab.set_printing(false)
  expect tab.is_visible(css(".inspector")) and tab.value("Name") == "Kidneys"
}
