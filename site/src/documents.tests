import test_tabs { open_tab }
import ./steps { counts, enter, names, open_file, tiles }

with test_tabs

test "an exam is built up from nothing" {
  tab = open_tab("/")
  tab.click("New")
  tab.click("Blank exam")
  expect tab.is_visible("Begin with a subject")
  enter(tab, "Questions", "3")
  enter(tab, "Versions", "2")
  tab.click("Add a subject")
  enter(tab, "Name", "Algebra")
  expect tab.is_visible("The bank is 6 questions short")
  enter(tab, "Medium", "6")
  tab.click("Add a topic inside")
  enter(tab, "Name", "Equations")
  expect counts(tab, "Algebra") == [3, 3] and counts(tab, "Equations") == [3, 3]
}

test "work isn't replaced without asking" {
  tab = open_tab("/")
  enter(tab, "Exam title", "Mine")
  for (answer, title) in [("Cancel", "Mine"), ("Replace", "Driving theory test")] {
    tab.click("New")
    tab.click("Example: driving theory")
    tab.click(answer)
    expect tab.value("Exam title") == title
  }

  expect tiles(tab) == List.filled(6, 50)
  tab.click("Undo")
  expect tab.value("Exam title") == "Mine"
}

test "a saved file opens in another browser" {
  tab = open_tab("/")
  enter(tab, "Versions", "3")
  tab.click("Save")
  [file] = tab.downloads() else panic("there's one download")
  expect file.name == "Biology, Paper 1.json"
  other = open_tab("/", browser: "other")
  open_file(other, file.body)
  expect tiles(other) == [40, 40, 40] and names(other) == names(tab)
}

test "a file that breaks a rule is refused" {
  tab = open_tab("/")
  repeated_id = `{"outline":{"id":0,"name":"X","parts":[{"id":0,"name":"Y"}]},"paper":{}}`
  open_file(tab, repeated_id.bytes)
  expect tab.is_visible("That file isn't an exam that this page saved.")
  expect tab.value("Exam title") == "Biology, Paper 1"
}
