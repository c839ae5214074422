import ./drawn { ordinary_exam }
import ./lines { lines_of }
import ./review { review }
import ./samples { group, guaranteed, outline_of, topic }

fn nested(depth: Int, width: Int) -> List<Branch> {
  var parts = List.filled(width, topic("T", 99.99))
  if depth > 1 { parts[0] = group("G", 100, nested(depth - 1, width)) }
  parts
}

const blank = Exam { outline: outline_of([]), paper: Paper { length: 300, versions: 8 } }

test "the largest outline is allocated without overflow" {
  exam = blank.with_outline(outline_of(nested(5, 60)))
  verdicts = review(exam.outline, exam.paper) else panic("there are plenty")
  expect verdicts.size == 301 and verdicts[0].counts() == List.filled(8, 300)
}

// Sixty branches at each of five levels make the largest product of the levels' weights.
test "the largest outline's figures are rounded without overflow" {
  lines = lines_of(blank.with_outline(outline_of(nested(5, 60))))
  expect lines.map(line => line.ideal().hundredths())[..6] == [30_000, 500, 8, 0, 0, 0]
  expect lines.map(line => line.percent().hundredths())[..6] == [10_000, 167, 3, 0, 0, 0]
}

test "an outline that's too deep or too large, or repeats an id, is refused" {
  expect blank.with_outline(outline_of(nested(6, 1))) fails Refusal.too_deep
  expect blank.with_outline(outline_of(nested(1, 301))) fails Refusal.too_many_branches
  expect blank.with_outline(group("Exam", 100, [topic("T", 1)])) fails Refusal.repeated_id
}

test "a saved exam reads back the same" (seed: u32) {
  exam = ordinary_exam(seed)
  expect json.try_decode<Exam>(to_json(exam)) == exam
}

// The claims take these limits for granted, so a file mustn't get round them.
test "a saved exam that's past any limit isn't read" {
  saved = to_json(blank.with_outline(outline_of(nested(1, 1))))
  expect json.try_decode<Exam>(saved) is not none
  (part, spoiled) = each(
    (`"length":300`, `"length":301`),
    (`"length":300`, `"length":0`),
    (`"versions":8`, `"versions":9`),
    (`"versions":8`, `"versions":0`),
    (`"score_minimum":5`, `"score_minimum":0`),
    (`"easy":30`, `"easy":31`),
    (`"easy":999`, `"easy":10000`),
    (`"easy":999`, `"easy":-1`),
    (`"name":"T"`, `"name":" "`),
    ("99.99", "0"),
    ("99.99", "100.01"),
  )
  expect saved.contains(part) and json.try_decode<Exam>(saved.replace(part, spoiled)) is none
}

test "a saved outline is read at five levels, and not at six or at thousands" {
  depth = each(5, 6, 20_000)
  opening = List.filled_by(depth + 1, id => `{"name":"T","id":` + "{id}" + `,"parts":[`).join("")
  saved = `{"paper":{},"outline":` + opening + "]}".repeat(depth + 1) + "}"
  expect (json.try_decode<Exam>(saved) is not none) == (depth == 5)
}

test "guarantees are saved, and a least of 0 isn't taken for none" {
  exam = blank.with_outline(outline_of([
    guaranteed(group("S", 50, [guaranteed(topic("A", 100), most: 0)]), least: 0),
    guaranteed(topic("B", 50), least: 300, most: 300),
  ]))
  expect json.try_decode<Exam>(to_json(exam)) == exam
}

test "an exam that was saved before there were guarantees has none" {
  saved = `{"outline":{"id":0,"name":"Exam","weight":100.00,"is_reported":false,"stock":{"easy":0,"medium":0,"hard":0},"parts":[{"id":1,"name":"T","weight":99.99,"is_reported":false,"stock":{"easy":999,"medium":999,"hard":999},"parts":[]}]},"paper":{"length":300,"versions":8,"mix":{"easy":30,"medium":50,"hard":20},"reuses_questions":false,"score_minimum":5}}`
  exam = json.try_decode<Exam>(saved) else panic("it opens")
  expect exam == blank.with_outline(outline_of(nested(1, 1)))
  expect exam.outline.parts[0].guarantee.is_blank()
}

test "asking every topic is saved, and is off in an exam from before it could be" {
  asking = Exam { ..blank, paper: Paper { asks_every_topic: true } }
  expect json.try_decode<Exam>(to_json(asking)) == asking

  saved = `{"outline":{"id":0,"name":"Exam"},"paper":{"length":300,"versions":8,"mix":{"easy":30,"medium":50,"hard":20},"reuses_questions":true,"score_minimum":5}}`
  expect json.try_decode<Exam>(saved)?.paper.asks_every_topic == false
}

test "a saved guarantee that the form would refuse isn't read" {
  saved = to_json(blank.with_outline(outline_of([guaranteed(topic("T", 1), least: 4, most: 6)])))
  (part, spoiled) = each(
    (`"least":4`, `"least":-1`),
    (`"least":4`, `"least":4.5`),
    (`"least":4`, `"least":7`),
    (`"most":6`, `"most":301`),
  )
  expect saved.contains(part) and json.try_decode<Exam>(saved.replace(part, spoiled)) is none
}

test "a file can't put a guarantee on the whole paper" {
  saved = `{"paper":{},"outline":{"id":0,"name":"X","guarantee":{"most":3}}}`
  expect json.try_decode<Exam>(saved) is none
  expect json.try_decode<Exam>(saved.replace(`"most":3`, "")) is not none
}
