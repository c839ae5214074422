import test_tabs { css, open_tab }
import ../steps { branch, choose, enter, open_file, select }

with test_tabs

test "the example's thin scores and its shortage are explained" {
  tab = open_tab("/")
  expect tab.texts(css(".attention .link"))
    == ["Ecology", "Evolution", "Lab skills", "Inheritance", "DNA and proteins"]
  expect tab.texts(css(".attention li p")) == [
    "Its score rests on 4–5 questions, and needs 5. With 4, one answer moves it by 25 points in 100.",
    "Its score rests on 3–4 questions, and needs 5. With 3, one answer moves it by 33 points in 100.",
    "Its score rests on 2 questions, and needs 5. With 2, one answer moves it by 50 points in 100.",
    "It gets 5 questions, where its ideal is 3.6. It makes up for DNA and proteins, which ran out of questions.",
    "It gets 3 questions, where its ideal is 4.4. It has used all it has, which is 12, and its full share takes 18.",
  ]
}

test "once everything is mended, the page says so" {
  tab = open_tab("/")
  enter(tab, "Least per score", "3")
  expect tab.texts(css(".attention .link")) == ["Lab skills", "Inheritance", "DNA and proteins"]
  tab.click("Stop reporting Lab skills")
  tab.click(css(".attention .link", text: "DNA and proteins"))
  expect tab.has_text(css(".inspector .note"), "its full share takes 18")
  expect not tab.is_visible("Every promise is kept")
  enter(tab, "Medium", "12")
  expect tab.is_visible("Every promise is kept")
}

test "an exam with no subjects opens, and doesn't get the all-clear" {
  tab = open_tab("/")
  file = `{"outline":{"id":0,"name":"X","stock":{"easy":48,"medium":80,"hard":32},"parts":[]},"paper":{}}`
  open_file(tab, file.bytes)
  expect tab.value("Exam title") == "X" and tab.is_visible("Begin with a subject")
  expect not tab.is_visible("Every promise is kept") and tab.count(css(".attention")) == 0
}

test "weights that don't add up can be scaled" {
  tab = open_tab("/")
  select(tab, "Reading data")
  enter(tab, "Weight, %", "100")
  tab.click("Scale to 100% in Lab skills")
  expect tab.value("Weight, %") == "80.00"
  expect tab.texts(css("{branch("Safety")} .weight")) == ["weight 20%"]
  expect not tab.is_visible("Scale to 100% in Lab skills")
}

test "combining is offered only to a thin score that has siblings" {
  tab = open_tab("/")
  select(tab, "Reading data")
  tab.click("Report a score for it")
  expect tab.is_visible("Preview combining Reading data")
  select(tab, "Safety")
  choose(tab, "Delete")
  expect tab.is_visible("Stop reporting Reading data")
  expect not tab.is_visible("Preview combining Reading data")
}
