// Steps and questions that several page tests share.
import test_tabs { BrowserTab, css }

// Types in a field and presses Enter, as a person would.
pub fn enter(tab: BrowserTab, field: Str, text: Str) {
  tab.type(field, text)
  tab.press("enter")
}

// How many tiles are drawn in each version.
pub fn tiles(tab: BrowserTab, within: Str = "") -> List<Int> {
  names = ["A", "B", "C", "D", "E", "F", "G", "H"][..tab.count(css(".version"))]
  names.map(name => tab.count(css("[aria-label^='Version {name}'] {within} .tile")))
}
