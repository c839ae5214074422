// What Ask every topic does to the counts and the flags, and how it's kept with the exam.
import csv
import test_tabs { BrowserTab, css, open_tab }
import ./rules/exam { Exam }
import ./rules/mix { Mix }
import ./rules/outline { Branch }
import ./rules/paper { Paper }
import ./rules/samples { outline_of, topic }
import ./steps {
  blueprint, counts, flagged, names, open_exam, open_example, open_file, set_paper, subjects,
  tall_window, totals,
}

with test_tabs

const the_switch = "Ask every topic"

// Turns the switch on, and lists the totals that changed.
fn turn_on(tab: BrowserTab) -> List<Text> {
  before = Map.of(names(tab), name => (name, counts(tab, name).sum()))
  tab.click(the_switch)
  names(tab).filter_map(name => {
    after = counts(tab, name).sum()
    if after == before[name] { none } else { "{name} {before[name]} to {after}" }
  })
}

test "the switch starts off, and changes no count while every topic is asked already" {
  tab = open_example(window: tall_window)
  cells = blueprint(tab)
  expect not tab.is_checked(the_switch) and cells.size == 23 * 4
  tab.click(the_switch)
  expect tab.is_checked(the_switch) and blueprint(tab) == cells

  tab.click("New")
  tab.click(each("Blank exam", "Example: driving theory"))
  tab.click("Replace")
  expect not tab.is_checked(the_switch)
}

test "each topic that was never asked gets one turn, and one Undo takes them back" {
  tab = open_example(window: tall_window)
  set_paper(tab, 20, 2)
  expect flagged(tab, "Never asked").keys() == ["Microscopy", "Safety"]
  expect turn_on(tab)
    == ["Transport 4 to 3", "Microscopy 0 to 1", "Reading data 2 to 1", "Safety 0 to 1"]
  for name in ["Microscopy", "Safety"] {
    expect counts(tab, name).sorted() == [0, 1]
    expect tab.texts(css(".rotation-chip")).any(chip => chip.starts_with("{name} in "))
  }

  expect flagged(tab, "Never asked").is_empty() and flagged(tab, "Off share").is_empty()
  expect_csv_to_match(tab)
  tab.click("Undo")
  expect not tab.is_checked(the_switch)
  expect flagged(tab, "Never asked").keys() == ["Microscopy", "Safety"]
}

fn expect_csv_to_match(tab: BrowserTab) {
  shown = [[20, 20]] + names(tab).map(name => counts(tab, name))
  tab.click("Blueprint")
  tab.click("Download CSV")
  var rows = csv.named_reader(tab.downloads()[0].body.utf8_lossy(), ',')
  for own in shown {
    expect rows.next()
    expect rows.get("A total") == "{own[0]}" and rows.get("B total") == "{own[1]}"
    expect rows.get("At least") == ""
  }
}

test "a subject is raised by its topics' turns, and the switch is kept with the exam" {
  tab = open_example(window: tall_window)
  set_paper(tab, 30, 1)
  expect totals(tab, subjects) == [9, 8, 6, 4, 2, 1]
  expect turn_on(tab) == [
    "Heart and lungs 4 to 3",
    "Kidneys 0 to 1",
    "Cells 8 to 7",
    "Transport 3 to 2",
    "Cell division 2 to 1",
    "Microscopy 0 to 1",
    "Natural selection 2 to 1",
    "Fossils 0 to 1",
    "Lab skills 1 to 2",
    "Safety 0 to 1",
  ]
  expect totals(tab, subjects) == [9, 7, 6, 4, 2, 2] and flagged(tab, "Off share").is_empty()

  cells = blueprint(tab)
  tab.reload()
  expect tab.is_checked(the_switch) and blueprint(tab) == cells

  tab.click("Save")
  other = open_example(window: tall_window, browser: "other")
  open_file(other, tab.downloads()[0].body)
  expect other.is_checked(the_switch) and blueprint(other) == cells
}

test "a file from before the switch opens with it off" {
  tab = open_tab("/")
  tab.click(the_switch)
  saved = `{"outline":{"id":0,"name":"Exam","weight":100.00,"is_reported":false,"stock":{"easy":0,"medium":0,"hard":0},"guarantee":{},"parts":[{"id":1,"name":"Big","weight":99.00,"is_reported":false,"stock":{"easy":999,"medium":999,"hard":999},"guarantee":{},"parts":[]},{"id":2,"name":"Small","weight":1.00,"is_reported":false,"stock":{"easy":999,"medium":999,"hard":999},"guarantee":{},"parts":[]}]},"paper":{"length":10,"versions":2,"mix":{"easy":30,"medium":50,"hard":20},"reuses_questions":false,"score_minimum":5}}`
  open_file(tab, saved.bytes)
  tab.click("Replace")
  expect not tab.is_checked(the_switch) and totals(tab, ["Big", "Small"]) == [20, 0]
}

test "a subject with no topics gets a turn, even if that makes another's score thin" {
  stock = Mix { easy: 10, medium: 10, hard: 10 }
  parts = [
    topic("Algebra", 49, stock: stock),
    topic("Geometry", 49, stock: stock),
    topic("Logic", 2, stock: stock),
  ]
  outline = outline_of(parts.map(part => Branch { ..part, is_reported: true }))
  tab = open_exam(Exam { outline, paper: Paper { length: 10, versions: 2 } })
  expect totals(tab, ["Algebra", "Geometry", "Logic"]) == [10, 10, 0]
  expect flagged(tab, "Thin score").keys() == ["Logic"]
  expect turn_on(tab) == ["Geometry 10 to 9", "Logic 0 to 1"]
  expect flagged(tab, "Thin score").keys() == ["Geometry", "Logic"]
}
