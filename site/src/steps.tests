// Steps and questions that several page tests share.
import test_tabs { BoundingBox, BrowserTab, css, open_blank_tab }
import ./rules/exam { Exam, to_json }

// This is what's left of upright A4 inside a browser's usual margins.
pub const paper_width = 720

// A test can't ask a tab for its window's size, so whatever needs that is told it.
pub data WindowSize { width: Int, height: Int }

pub const usual_window = WindowSize { width: 1280, height: 800 }

// Only the rows that are in the window are drawn, and this one has room for all of the example's.
pub const tall_window = WindowSize { width: 1280, height: 1600 }

pub fn WindowSize.shows(self, box: BoundingBox) -> Bool {
  0.0 <= box.x <= F64(@width) - box.width and 0.0 <= box.y <= F64(@height) - box.height
}

// Opens the page as a newcomer finds it, on the Biology exam.
pub fn open_example(window: WindowSize = usual_window, browser: Str = "tab") -> BrowserTab {
  tab = open_blank_tab(browser: browser)
  tab.resize(window.width, window.height)
  tab.visit("/")
  tab
}

// Opens the page in a browser that has kept this exam.
pub fn open_exam(exam: Exam, window: WindowSize = usual_window) -> BrowserTab {
  tab = open_blank_tab()
  store_exam(tab, exam)
  tab.resize(window.width, window.height)
  tab.visit("/")
  tab
}

// An open page takes this for another tab's work, unless it doesn't hear of it.
pub fn store_exam(tab: BrowserTab, exam: Exam, is_heard: Bool = true) {
  tab.store(:local, "exam", to_json(exam), is_heard: is_heard)
}

// Picks a file with the Open button.
pub fn open_file(tab: BrowserTab, body: [u8]) {
  tab.add_file("exam.json", "application/json", body)
  tab.type(css("input[type=file]"), "exam.json")
}

// Types in a field and presses Enter, as a person would.
pub fn enter(tab: BrowserTab, field: Str, text: Str) {
  tab.type(field, text)
  tab.press("enter")
}

pub fn set_paper(tab: BrowserTab, length: Int, versions: Int) {
  enter(tab, "Questions", "{length}")
  enter(tab, "Versions", "{versions}")
}

// How many tiles are drawn in each version.
pub fn tiles(tab: BrowserTab) -> List<Int> {
  names = ["A", "B", "C", "D", "E", "F", "G", "H"][..tab.count(css(".version"))]
  names.map(name => tab.count(css("[aria-label^='Version {name}'] .tile")))
}

// The selector of a branch's row in the outline.
pub fn branch(name: Str) -> Text { ".branches [data-branch='{name}']" }

pub fn names(tab: BrowserTab) -> List<Text> { tab.texts(css(".branches .words")) }

// A branch's count in each version, as the outline shows them.
pub fn counts(tab: BrowserTab, name: Str) -> List<Int> {
  tab.texts(css("{branch(name)} data")).map(text => text.to_int() else panic("a count is whole"))
}

pub fn select(tab: BrowserTab, name: Str) { tab.click(css(branch(name))) }

// Picks an item from the selected branch's menu.
pub fn choose(tab: BrowserTab, item: Str) {
  tab.click("More")
  tab.click(item)
}

// The texts of the cells in a table's row, which is counted from 0.
pub fn row(tab: BrowserTab, index: Int) -> List<Text> {
  width = tab.count(css("thead th"))
  tab.texts(css("tbody tr:has(> :nth-child(2)) > *"))[index * width..(index + 1) * width]
}

pub fn open_bank() -> BrowserTab {
  tab = open_example()
  tab.click("Question bank")
  tab
}

pub const bank_headings: List<Text> = ["Topic", "In", "Weight", "Easy", "Medium", "Hard", "Unused"]

// A cell of the question bank. Its row is counted from 0.
pub fn bank_cell(index: Int, heading: Str) -> Text {
  column = bank_headings.find(heading) else panic("the bank has that column")
  css("tbody tr[aria-rowindex='{index + 2}'] > :nth-child({column + 1})")
}

// Clicks a cell, and presses keys, which are written with spaces between them.
pub fn type_at(tab: BrowserTab, index: Int, heading: Str, keys: Str) {
  tab.click(bank_cell(index, heading))
  for key in keys.split(' ') { tab.press(key) }
}

// Pastes rows as a spreadsheet gives them. They're written here with commas in place of tabs.
pub fn paste_at(tab: BrowserTab, index: Int, heading: Str, rows: [Str]) {
  tab.click(bank_cell(index, heading))
  tab.paste(css("[role=grid]"), rows.map(cells => "{cells.replace(",", "\t")}\n").join(""))
}

// What the page says, in a toast or under the bank, that's wholly in the window. A toast's buttons
// are left out.
pub fn notices_in_view(tab: BrowserTab, window: WindowSize = usual_window) -> List<Text> {
  notices = css(".toast, .news:not(:empty)")
  var seen = List<Text>()
  for i, text in tab.texts(notices) {
    if window.shows(tab.bounding_boxes(notices)[i]) {
      seen.push(text.replace(" ×", "").cut_text(" OK").0)
    }
  }

  seen
}

// Selects a branch, and enters a field of its form, such as "At least".
pub fn give(tab: BrowserTab, name: Str, field: Str, text: Str) {
  select(tab, name)
  enter(tab, field, text)
}

// Each branch's questions in all the versions together.
pub fn totals(tab: BrowserTab, branches: [Str]) -> List<Int> {
  branches.map(name => counts(tab, name).sum())
}

// The opening example's subjects, and the topics in the first of them.
pub const subjects: List<Str> = [
  "Physiology", "Cells", "Genetics", "Ecology", "Evolution", "Lab skills",
]

pub const physiology: List<Str> = ["Heart and lungs", "Nerves and hormones", "Digestion", "Kidneys"]

// The branches that Needs attention lists with a badge, such as "Off share", and what it says of
// each.
pub fn flagged(tab: BrowserTab, badge: Str) -> Map<Text, Text> {
  (titles, details) = (tab.texts(css(".attention .link")), tab.texts(css(".attention li p")))
  var found = Map<Text, Text>()
  for i, label in tab.texts(css(".attention li .badge")) {
    if label == badge { found[titles[i]] = details[i] }
  }

  found
}

// Every cell of the blueprint, which has each version's count at each difficulty.
pub fn blueprint(tab: BrowserTab) -> List<Text> {
  tab.click("Blueprint")
  cells = tab.texts(css(".blueprint .cell"))
  tab.click("Outline")
  cells
}
