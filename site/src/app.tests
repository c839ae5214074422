import test_tabs { BrowserTab, css, open_tab }
import ./rules/drawn { ordinary_exam }
import ./rules/exam { Exam }
import ./rules/lines { Line, lines_of }
import ./rules/mix { Mix }
import ./rules/outline { Branch }
import ./rules/paper { Paper, version_name }
import ./rules/samples { group, guaranteed, outline_of, topic }
import ./steps {
  WindowSize, counts, enter, flagged, open_exam, open_example, row, select, tall_window, tiles,
}
import ./words { column_figure }

with test_tabs

test "the example in README.md runs as it's shown" {
  tab = open_example(window: tall_window)
  expect flagged(tab, "Thin score").keys() == ["Ecology", "Evolution", "Lab skills"]
  expect tab.count(css(".attention li")) == 5
  expect flagged(tab, "Thin score")["Evolution"]
    .starts_with("Its score rests on 3–4 questions, and needs 5.")

  tab.click("Preview combining Evolution")
  expect tab.texts(css(".now .score :is(b, small)"))[2..] == ["Lab skills", "2 questions Too thin"]
  expect tab.texts(css(".after small")) == ["5–6 questions Enough"]
  expect tab.is_visible("Thin scores on the paper: 3 now, and 1 after.")

  tab.click("Combine")
  expect counts(tab, "Evolution + Lab skills") == [5, 6, 5, 5]
  expect flagged(tab, "Thin score").keys() == ["Ecology"]

  tab.click("Blueprint")
  expect row(tab, 23)[0] == "Whole paper" and row(tab, 23)[1..] == List.filled(4, "40 12 · 20 · 8")
  tab.click("Download CSV")
  [file] = tab.downloads() else panic("there's one download")
  expect file.name == "Biology, Paper 1.csv"
  expect file.text().lines()[1]
    == "Whole paper,100,40,,,40,12,20,8,40,12,20,8,40,12,20,8,40,12,20,8,"
}

test "every tab fits a phone, even with eight versions" {
  tab = open_tab("/")
  tab.resize(390, 800)
  tab.click("Versions may share questions")
  enter(tab, "Versions", "8")
  for name in ["Question bank", "Scores", "Blueprint", "Outline"] {
    tab.click(name)
    expect not tab.overflows_horizontally(css("html"))
  }
}

test "the example's other tables are whole where the side column leaves the least room" {
  tab = open_tab("/")
  tab.resize(1060, 800)
  tab.click(each("Scores", "Blueprint"))
  expect not tab.overflows_horizontally(css("html, .data-table"))
}

test "Escape closes the selected branch" {
  tab = open_tab("/")
  select(tab, "Kidneys")
  expect tab.count(css(".inspector")) == 1
  tab.press("escape")
  expect tab.count(css(".inspector")) == 0
}

// The tips in the picture and on the bank's bars repeat figures from the blueprint and the
// selected branch's form.
test "every other tip is on something that the keys can reach" {
  tab = open_tab("/")
  select(tab, "Kidneys")
  mouse_only = "[data-tip]:not(button, input, .promise, .run, .usage):not(:has(input[data-tip]))"
  for name in ["Question bank", "Scores", "Blueprint", "Outline"] {
    tab.click(name)
    expect tab.texts(css(mouse_only)).is_empty()
  }
}

test "the largest exam is drawn" {
  set_time_limit(120s)
  topics = List.filled_by(19, i => topic("Topic {i}", 5, stock: Mix {
    easy: i % 7,
    medium: i,
    hard: i % 3,
  }))

  outline = outline_of(List.filled_by(15, i => group("Subject {i}", 6, topics)))
  tab = open_exam(Exam { outline, paper: Paper { length: 300, versions: 8 } })
  expect tiles(tab) == List.filled(8, 300)
}

// Every branch is off its share, and each of one half has all of the other half as its causes.
test "the largest exam is drawn with guarantees, previewed and made to clash" {
  set_time_limit(120s)
  raised = List.filled_by(149, i => guaranteed(topic("Raised {i}", 0.01), least: 2))
  squeezed = List.filled_by(150, i => topic("Squeezed {i}", 100))
  outline = outline_of([Branch { ..topic("Thin", 100), is_reported: true }] + raised + squeezed)
  paper = Paper { length: 300, versions: 8, score_minimum: 2 }
  tab = open_exam(Exam { outline, paper })
  expect tiles(tab) == List.filled(8, 300)
  tab.click("Preview a guarantee for Thin")
  tab.click("Guarantee")
  expect counts(tab, "Thin") == List.filled(8, 2)
  enter(tab, "Questions", "299")
  expect tab.has_text(css(".clashes"), "need 300 in each version, where the paper has 299.")
}

// Every topic but the first is there only for its turn, and most rows have a badge that wraps.
test "the largest exam is drawn with every topic asked, to its last row in a narrow window" {
  set_time_limit(120s)
  small = List.filled_by(295, i => Branch { ..topic("Small topic {i}", 0.01), is_reported: true })
  var nested = small
  for level in 0..4 { nested = [group("Level {4 - level}", 0.01, nested)] }
  outline = outline_of([topic("Big", 100)] + nested)
  exam = Exam { outline, paper: Paper { length: 300, versions: 8 } }
  tab = open_exam(exam, window: WindowSize { width: 1060, height: 720 })
  tab.click("Ask every topic")
  expect tiles(tab) == List.filled(8, 300) and counts(tab, "Big").sum() == 2400 - 295
  tab.press_in(css(".branches"), "end")
  select(tab, "Small topic 294")
  expect counts(tab, "Small topic 294").sum() == 1
  expect not tab.overflows_horizontally(css("html, .branches :is(.name, .words)"))
  enter(tab, "Questions", "36")
  expect tab.has_text(css(".no-counts"), "need 296 in all the versions together")
}

test "nothing that's clicked or typed at random breaks the page" {
  set_time_limit(120s)
  open_tab("/").run_random_steps(60)
}

// The examples' versions are so alike that two columns could be swapped unnoticed.
test "every row and column shows its own branch's counts in its own version" {
  set_time_limit(120s)
  exam = ordinary_exam(each<u32>(5, 18))
  lines = lines_of(exam)
  expect lines.any(line => line.is_thin()) and lines.any(line => line.is_off_share())
  expect lines.any(line => line.rotates())

  tab = open_exam(exam, window: WindowSize { width: 1600, height: 4000 })
  expect_picture(tab, lines)
  expect_outline(tab, lines[1..])
  tab.click("Blueprint")
  expect_blueprint(tab, lines)
}

fn expect_picture(tab: BrowserTab, lines: [Line]) {
  for version in 0..lines[0].versions().size {
    strip = "[aria-label^='Version {version_name(version)}']"
    for line in lines.filter(it => it.is_topic()) {
      run = "{strip} [data-tip^='{line.branch.name}:']"
      mix = line.versions()[version]
      expect ["easy", "medium", "hard"].map(level => tab.count(css("{run} .{level}")))
        == [mix.easy, mix.medium, mix.hard]
    }
  }
}

fn expect_outline(tab: BrowserTab, rows: [Line]) {
  expect tab.texts(css(".branches .words")) == rows.map(row => row.branch.name)
  expect tab.texts(css(".branches .ideal")) == rows.map(row => "ideal {column_figure(row.ideal())}")
  expect tab.texts(css(".branches data")) == rows.flat_map(row => row.counts().map(it => "{it}"))

  thin = rows.filter(row => row.is_thin()).map(row => row.branch.name)
  off_share = rows.filter(row => row.is_off_share()).map(row => row.branch.name)
  expect tab.texts(css(".branches .name:has(.warning) .words")) == thin
  expect tab.texts(css(".branches .name:has(.danger) .words")) == off_share
  expect tab.texts(css(".attention .link"))[..thin.size + off_share.size] == thin + off_share
  expect not tab.is_visible("Every promise is kept")
}

fn expect_blueprint(tab: BrowserTab, lines: [Line]) {
  versions = lines[0].versions().size
  expect tab.texts(css("thead th"))[1..]
    == List.filled_by(versions, it => "Version {version_name(it)}")
  cells = (lines[1..] + lines[..1]).flat_map(line => {
    counts = line.versions().map(mix => {
      if mix.total() == 0 { "0" } else { "{mix.total()} {mix.easy} · {mix.medium} · {mix.hard}" }
    })

    [if line.is_whole() { "Whole paper" } else { line.branch.name }] + counts
  })

  expect tab.texts(css("tbody tr:has(> :nth-child(2)) > *")) == cells
}
