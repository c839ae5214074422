// Steps and questions that several page tests share.
import test_tabs { BrowserTab, css, open_tab }

// This is what's left of upright A4 inside a browser's usual margins.
pub const paper_width = 720

// Types in a field and presses Enter, as a person would.
pub fn enter(tab: BrowserTab, field: Str, text: Str) {
  tab.type(field, text)
  tab.press("enter")
}

// How many tiles are drawn in each version.
pub fn tiles(tab: BrowserTab, within: Str = "") -> List<Int> {
  names = ["A", "B", "C", "D", "E", "F", "G", "H"][..tab.count(css(".version"))]
  names.map(name => tab.count(css("[aria-label^='Version {name}'] {within} .tile")))
}

// The selector of a branch's row in the outline.
pub fn branch(name: Str) -> Text { ".branches [data-branch='{name}']" }

pub fn names(tab: BrowserTab) -> List<Text> { tab.texts(css(".branches .words")) }

// A branch's count in each version, as the outline shows them.
pub fn counts(tab: BrowserTab, name: Str) -> List<Int> {
  tab.texts(css("{branch(name)} data")).map(text => text.to_int() else panic("a count is whole"))
}

pub fn select(tab: BrowserTab, name: Str) { tab.click(css(branch(name))) }

// Picks an item from the selected branch's menu.
pub fn choose(tab: BrowserTab, item: Str) {
  tab.click("More")
  tab.click(item)
}

// The texts of the cells in a table's row, which is counted from 0.
pub fn row(tab: BrowserTab, index: Int) -> List<Text> {
  width = tab.count(css("thead th"))
  tab.texts(css("tbody tr:has(> :nth-child(2)) > *"))[index * width..(index + 1) * width]
}

pub fn open_bank() -> BrowserTab {
  tab = open_tab("/")
  tab.resize(1280, 800)
  tab.click("Question bank")
  tab
}

pub const bank_headings: List<Text> = ["Topic", "In", "Weight", "Easy", "Medium", "Hard", "Unused"]

// A cell of the question bank. Its row is counted from 0.
pub fn bank_cell(index: Int, heading: Str) -> Text {
  column = bank_headings.find(heading) else panic("the bank has that column")
  css("tbody tr[aria-rowindex='{index + 2}'] > :nth-child({column + 1})")
}

// Clicks a cell, and presses keys, which are written with spaces between them.
pub fn type_at(tab: BrowserTab, index: Int, heading: Str, keys: Str) {
  tab.click(bank_cell(index, heading))
  for key in keys.split(' ') { tab.press(key) }
}

// Pastes rows as a spreadsheet gives them. They're written here with commas in place of tabs.
pub fn paste_at(tab: BrowserTab, index: Int, heading: Str, rows: [Str]) {
  tab.click(bank_cell(index, heading))
  tab.paste(css("[role=grid]"), rows.map(cells => "{cells.replace(",", "\t")}\n").join(""))
}

// What the page says, in a toast or under the bank, that's wholly in a window of 1280 by 800.
// A toast's buttons are left out.
pub fn notices_in_view(tab: BrowserTab) -> List<Text> {
  notices = css(".toast, .news:not(:empty)")
  var seen = List<Text>()
  for i, text in tab.texts(notices) {
    box = tab.bounding_boxes(notices)[i]
    is_across = 0.0 <= box.x <= 1280.0 - box.width
    if is_across and 0.0 <= box.y <= 800.0 - box.height {
      seen.push(text.replace(" ×", "").cut_text(" OK").0)
    }
  }

  seen
}

// Selects a branch, and enters its "At least" or its "At most".
pub fn give(tab: BrowserTab, name: Str, field: Str, text: Str) {
  select(tab, name)
  enter(tab, field, text)
}

// Each branch's questions in all the versions together.
pub fn totals(tab: BrowserTab, branches: [Str]) -> List<Int> {
  branches.map(name => counts(tab, name).sum())
}

// The opening example's subjects, and the topics in the first of them.
pub const subjects: List<Str> = [
  "Physiology", "Cells", "Genetics", "Ecology", "Evolution", "Lab skills",
]

pub const physiology: List<Str> = ["Heart and lungs", "Nerves and hormones", "Digestion", "Kidneys"]

// The branches that Needs attention lists with a badge, such as "Off share", and what it says of
// each.
pub fn flagged(tab: BrowserTab, badge: Str) -> Map<Text, Text> {
  (titles, details) = (tab.texts(css(".attention .link")), tab.texts(css(".attention li p")))
  var found = Map<Text, Text>()
  for i, label in tab.texts(css(".attention li .badge")) {
    if label == badge { found[titles[i]] = details[i] }
  }

  found
}

// Every cell of the blueprint, which has each version's count at each difficulty.
pub fn blueprint(tab: BrowserTab) -> List<Text> {
  tab.click("Blueprint")
  cells = tab.texts(css(".blueprint .cell"))
  tab.click("Outline")
  cells
}
