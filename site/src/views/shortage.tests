// What the page says and offers when the bank is too small for the paper.
import test_tabs { css, open_tab }
import ../rules/exam { Exam }
import ../rules/mix { Mix }
import ../rules/samples { outline_of, topic }
import ../steps { enter, open_exam, tiles }

with test_tabs

// The example has 259 questions.
test "a bank that's too small is explained, and each remedy works" {
  remedies = [
    ("Let versions share questions", List.filled(4, 70)),
    ("Make 3 versions", List.filled(3, 70)),
    ("Shorten to 64 questions", List.filled(4, 64)),
  ]
  tab = open_tab("/")
  enter(tab, "Questions", "70")
  for (remedy, expected) in remedies {
    expect tiles(tab).is_empty()
    expect tab.texts(css(".shortage h2")) == ["The bank is 21 questions short"]
    expect tab.has_text(
      css(".shortage p"),
      "4 versions of 70 need 280 different questions, and the topics have 259",
    )
    tab.click(remedy)
    expect tiles(tab) == expected and tab.count(css(".shortage")) == 0
    tab.click("Undo")
  }
}

test "a remedy that wouldn't be enough isn't offered" {
  tab = open_tab("/")
  enter(tab, "Questions", "260")
  expect tab.texts(css(".shortage button")) == ["Shorten to 64 questions"]
  tab.click("Versions may share questions")
  expect tab.texts(css(".shortage h2")) == ["The bank is 1 question short"]
  expect tab.texts(css(".shortage button")) == ["Shorten to 259 questions"]
}

test "a remedy for a small bank isn't offered if it would leave a topic without its turn" {
  parts = List.filled(12, topic("T", 1, stock: Mix { easy: 1 }))
  tab = open_exam(Exam { outline: outline_of(parts), paper: Paper { length: 10, versions: 2 } })
  expect tab.texts(css(".shortage button")).has("Make 1 version")
  tab.click("Ask every topic")
  expect tab.texts(css(".shortage button"))
    == ["Let versions share questions", "Shorten to 6 questions"]
}
