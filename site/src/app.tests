import test_tabs { css, open_blank_tab, open_tab }
import ./rules/exam { Exam, to_json }
import ./rules/mix { Mix }
import ./rules/paper { Paper }
import ./rules/samples { group, outline_of, topic }
import ./steps { enter, select, tiles }

with test_tabs

test "every tab fits a phone, even with eight versions" {
  tab = open_tab("/")
  tab.resize(390, 800)
  tab.click("Versions may share questions")
  enter(tab, "Versions", "8")
  for name in ["Question bank", "Scores", "Blueprint", "Outline"] {
    tab.click(name)
    expect not tab.overflows_horizontally(css("html"))
  }
}

test "Escape closes the selected branch" {
  tab = open_tab("/")
  select(tab, "Kidneys")
  expect tab.count(css(".inspector")) == 1
  tab.press("escape")
  expect tab.count(css(".inspector")) == 0
}

test "the largest exam is drawn" {
  set_time_limit(120s)
  topics = List.filled_by(19, i => topic("Topic {i}", 5, stock: Mix {
    easy: i % 7,
    medium: i,
    hard: i % 3,
  }))

  outline = outline_of(List.filled_by(15, i => group("Subject {i}", 6, topics)))
  tab = open_blank_tab()
  tab.store(:local, "exam", to_json(Exam { outline, paper: Paper { length: 300, versions: 8 } }))
  tab.visit("/")
  expect tiles(tab) == List.filled(8, 300)
}

test "nothing that's clicked or typed at random breaks the page" {
  set_time_limit(120s)
  open_tab("/").run_random_steps(60)
}
