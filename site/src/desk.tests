import test_tabs { css, open_blank_tab, open_tab }
import ./steps { choose, enter, names, open_exam, store_exam, tiles }

with test_tabs

test "changes are undone and redone one at a time" {
  tab = open_tab("/")
  expect tab.is_disabled("Undo")
  enter(tab, "Questions", "30")
  steps.select(tab, "Cells")
  choose(tab, "Delete")
  tab.click("Undo")
  expect names(tab).has("Microscopy") and tiles(tab)[0] == 30
  tab.press("ctrl+z")
  expect tiles(tab)[0] == 40 and tab.value("Questions") == "40" and tab.is_disabled("Undo")
  tab.click("Redo")
  tab.press("ctrl+shift+z")
  expect not names(tab).has("Microscopy") and tab.is_disabled("Redo")
}

// A blank exam has no outline to lay out, which keeps these 400 steps in the simulated browser.
test "the last 200 changes can be undone" {
  set_time_limit(120s)
  tab = open_exam(examples.blank())
  for number in 1..=201 { enter(tab, "Exam title", "T{number}") }
  for _ in 0..200 { tab.click("Undo") }
  expect tab.is_disabled("Undo") and tab.value("Exam title") == "T1"
}

test "Undo puts the slider back" {
  tab = open_tab("/")
  tab.type("Percent that are easy", "10")
  tab.click("Undo")
  expect tab.texts(css(".mix p span")) == ["30% easy", "50% medium", "20% hard"]
}

test "the exam is still there after a reload" {
  tab = open_tab("/")
  enter(tab, "Exam title", "Mock")
  enter(tab, "Versions", "2")
  tab.reload()
  expect tab.value("Exam title") == "Mock" and tiles(tab) == [40, 40]
}

test "two tabs keep each other's changes, and neither can undo the other's" {
  (first, second) = (open_tab("/"), open_tab("/"))
  enter(first, "Versions", "2")
  first.click("Preview combining Evolution")
  enter(second, "Questions", "30")
  expect tiles(first) == [30, 30] and tiles(second) == [30, 30]
  expect first.is_disabled("Undo") and first.count(css("dialog")) == 0
}

test "a tab that missed another's work doesn't save over it" {
  tab = open_tab("/")
  theirs = to_json(examples.driving())
  tab.store(:local, "exam", theirs, is_heard: false)
  enter(tab, "Versions", "2")
  expect tab.stored(:local, "exam") == theirs
  expect tab.value("Exam title") == "Driving theory test" and tab.value("Versions") == "6"
  expect tab.is_visible(
    "Another tab has changed the exam, so that wasn't done. This is the newest."
  )

  enter(tab, "Versions", "2")
  tab.reload()
  expect tiles(tab) == [50, 50]
}

test "no kind of change saves over work that the tab hasn't shown" {
  set_time_limit(120s)
  clicks: List<Text> = each(
    ["Versions may share questions"],
    ["Add a subject"],
    ["Stop reporting Ecology"],
    ["Preview combining Ecology", "Combine"],
    ["New", "Blank exam", "Replace"],
    ["Undo"],
    ["Redo"],
  )

  tab = open_tab("/")
  for length in ["30", "35"] { enter(tab, "Questions", length) }
  tab.click("Undo")
  theirs = to_json(examples.driving())
  tab.store(:local, "exam", theirs, is_heard: false)
  for target in clicks { tab.click(target) }
  expect tab.stored(:local, "exam") == theirs and tab.value("Exam title") == "Driving theory test"
  expect tab.is_disabled("Undo") and tab.is_disabled("Redo") and tab.count(css(".inspector")) == 0
}

test "the slider goes back if its change isn't made" {
  tab = open_tab("/")
  store_exam(tab, examples.blank(), is_heard: false)
  tab.type("Percent that are easy", "10")
  tab.press("tab")
  expect tab.value("Exam title") == "Untitled exam"
  expect tab.texts(css(".mix p span")) == ["30% easy", "50% medium", "20% hard"]
}

test "changes build up while storage is full, and are saved once there's room" {
  tab = open_tab("/")
  if each(true, false) { enter(tab, "Exam title", "Mock") }
  tab.set_storage_full(true)
  enter(tab, "Versions", "2")
  enter(tab, "Questions", "30")
  expect tiles(tab) == [30, 30]
  tab.set_storage_full(false)
  enter(tab, "Questions", "20")
  tab.reload()
  expect tiles(tab) == [20, 20]
}

test "saved text that can't be read gives way to the example" {
  tab = open_blank_tab()
  tab.store(:local, "exam", `{"outline":{"id":0,"name":"X"},"paper":{"versions":0}}`)
  tab.visit("/")
  expect tab.value("Exam title") == "Biology, Paper 1"
}

test "saved text that can't be read is reported, and can be downloaded" {
  damaged = to_json(examples.driving()).replace(`"versions":6`, `"versions":9`)
  tab = open_tab("/")
  expect not tab.is_visible("Download what was kept")
  tab.store(:local, "exam", damaged)
  tab.reload()
  expect tab.has_text(css("main"), "The exam that this browser kept can't be read")
  tab.click("Download what was kept")
  expect tab.downloads().map(file => file.text()) == [damaged]
  enter(tab, "Versions", "2")
  expect not tab.is_visible("Download what was kept")
}
