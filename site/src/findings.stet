// Puts what needs the designer's attention into sentences.
import ./reasons { reason_for }
import ./rules/editing { weights_add_up }
import ./rules/fraction { Fraction }
import ./rules/lines { Line, strays }
import ./rules/mix { Difficulty, add_up }
import ./rules/outline { Id }
import ./rules/paper { Paper }
import ./rules/review { Verdict }
import ./words {
  careful_figure, figure, hundredths_text, listed, mix_text, range_of, spread, switch_name,
}

pub table Kind | label: Str    | tone: Literal {
  thin         | "Thin score"  | "warning"
  off_share    | "Off share"   | "danger"
  off_mix      | "Difficulty"  | "danger"
  never_asked  | "Never asked" | "warning"
  weights      | "Weights"     | "hue-1"
}

pub data Finding { kind: Kind, branch: Id, title: Text, detail: Text }

// Lists the findings by kind, and then in the outline's order.
pub fn findings_in(lines: [Line], paper: Paper) -> List<Finding> {
  // No branch that's off its share or thin is left out, so the page can't then say that all is
  // well.
  claim every line in lines { not strays(line) or is_listed(:off_share, line, result) }
  claim every line in lines { not line.is_thin() or is_listed(:thin, line, result) }

  // Nor is any listed that isn't.
  claim every finding in result {
    any line in lines {
      line.id == finding.branch
        and (finding.kind != :off_share or strays(line))
        and (finding.kind != :thin or line.is_thin())
    }
  }

  Kind.all.flat_map(kind => lines.filter_map(line => {
    title = if line.is_whole() { "The whole paper" } else { line.branch.name }
    Finding { kind, branch: line.id, title, detail: try detail_of(kind, line, paper) }
  }))
}

// Whether the page may say that every promise is kept. `whole` is the whole paper's line.
pub fn is_all_clear(whole: Line, findings: [Finding]) -> Bool {
  // It's never said of an exam that promises nothing, can't be filled or has something to mend.
  claim if whole.branch.parts.is_empty() { not result }
  claim if whole.verdict is none or findings.size > 0 { not result }

  // Nor is it kept from any other.
  claim result or whole.branch.parts.is_empty() or whole.verdict is none or findings.size > 0

  not whole.branch.is_topic() and whole.verdict is not none and findings.is_empty()
}

spec fn is_listed(kind: Kind, line: Line, findings: [Finding]) -> Bool {
  any finding in findings { finding.kind == kind and finding.branch == line.id }
}

fn detail_of(kind: Kind, line: Line, paper: Paper) -> Text? {
  claim if kind == :off_share { (result is not none) == strays(line) }
  claim if kind == :thin { (result is not none) == line.is_thin() }

  match kind {
    :thin => thin_score(try line.verdict, paper)
    :off_share => off_share(try line.verdict)
    :off_mix => off_mix(line, paper)
    :never_asked => never_asked(line)
    :weights => odd_weights(line)
  }
}

fn thin_score(verdict: Verdict, paper: Paper) -> Text? {
  if not verdict.is_thin { return none }
  fewest = verdict.fewest()
  harm = if fewest == 0 {
    "With none, there's nothing to score."
  } else if fewest > 100 {
    "With {fewest}, one answer moves it by under 1 point in 100."
  } else {
    points = Fraction { top: 1, bottom: fewest }.hundredths()
    "With {fewest}, one answer moves it by {points.with_noun("point", "points")} in 100."
  }

  "Its score rests on {spread(verdict.counts())}, and needs {paper.score_minimum}. {harm}"
}

fn off_share(verdict: Verdict) -> Text? {
  if not verdict.is_off_share { return none }
  why = reason_for(verdict)
  "It gets {spread(verdict.counts())}, where its ideal is {careful_figure(verdict.ideal())}. {why}"
}

fn off_mix(line: Line, paper: Paper) -> Text? {
  if not line.is_whole() { return none }
  gaps = Difficulty.all.filter_map(difficulty => {
    ideal_hundredths = paper.length * paper.mix.at(difficulty)
    counts = line.versions().map(mix => mix.at(difficulty))
    if counts.all(count => (count * 100 - ideal_hundredths).abs() <= 100) { return none }
    "{range_of(counts)} {difficulty.name} in place of {hundredths_text(ideal_hundredths)}"
  })

  if gaps.is_empty() { return none }
  total = mix_text(add_up(line.versions()))
  first = if line.branch.has_guarantees() { "guarantees and weights" } else { "weights" }
  opening: Text = if paper.asks_every_topic { "{switch_name} and the" } else { "The" }
  "A version has {listed(gaps)}. {opening} topics' {first} come first, and in all the versions together, the closest that their questions allow is {total}."
}

// A topic that's off its share has been explained already.
fn never_asked(line: Line) -> Text? {
  if not line.is_topic() or not line.is_never_asked() or line.is_off_share() { return none }
  if line.branch.stock.total() == 0 and line.branch.guarantee.most != 0 {
    return "It has no questions available."
  }

  if line.verdict is some(verdict) and not verdict.causes.is_empty() { return reason_for(verdict) }
  ideal: Text = match line.ideal_in_all.hundredths() {
    0 => "under 0.01"
    100 => "over 0.99"
    else => figure(line.ideal_in_all)
  }

  "Its ideal in all the versions together is {ideal} of a question, so it doesn't get a turn."
}

fn odd_weights(line: Line) -> Text? {
  if weights_add_up(line.branch) { return none }
  parts = if line.is_whole() { "subjects" } else { "topics" }
  "Its {parts}' weights add up to {hundredths_text(line.branch.weight_inside())}%, so they're taken in proportion."
}
