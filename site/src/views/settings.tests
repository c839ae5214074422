import test_tabs { css, open_tab, role, wait }
import ../steps { enter, tiles }

with test_tabs

test "the versions follow the paper's length and their number" {
  tab = open_tab("/")
  enter(tab, "Questions", "27")
  enter(tab, "Versions", "6")
  expect tiles(tab) == [27, 27, 27, 27, 27, 27]
}

test "a length or a number of versions that can't be is turned down" {
  tab = open_tab("/")
  for text in ["0", "2.5", "301", ""] { enter(tab, "Questions", text) }
  enter(tab, "Versions", "9")
  expect tiles(tab) == [40, 40, 40, 40]
}

test "the slider sets the mix of difficulties" {
  tab = open_tab("/")
  tab.type("Percent that are easy", "40")
  tab.type("Percent that are easy or medium", "90")
  tab.press("tab")
  expect tab.texts(css(".mix p span")) == ["40% easy", "50% medium", "10% hard"]
  expect tab.texts(css(".tally span"))[..3] == ["16", "20", "4"]
}

test "a setting's explanation is shown to someone who reaches it by the keys" {
  (before, explanation) = each(
    ("Versions", "A reported score is too thin if any version gives it fewer questions than this."),
    (
      "Percent that are easy or medium",
      "When this is off, every version needs questions of its own.",
    ),
    (
      "Versions may share questions",
      "When this is on, every topic has a question in at least one version.",
    ),
  )
  tab = open_tab("/")
  tab.press_in(before, "tab")
  wait(1s)
  expect tab.texts(role(:tooltip)) == [explanation]
}
