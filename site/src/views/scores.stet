// Every score that candidates are told, and how much it rests on.
import fields
import extra/data_table
import ../desk
import ../obstacle_words { awaited }
import ../rules/outline { Id }
import ../words { questions, range_of }
import ./hues { hue_class }
import ./luck_chart { LuckChart, LuckNote }

data Score { id: Id, name: Text, subject: Size, fewest: Size, range: Text, is_thin: Bool }
Score is fields.Fields

const columns = [
  data_table.column("name", "Score", width: 150, cell_class: "wrap"),
  data_table.column("is_thin", "Verdict", width: 95),
  data_table.column("luck", "What a 70% candidate is told", width: 285, has_data: false),
  data_table.column("fewest", "Rests on", width: 85),
]

pub view Scores() {
  live scores = reported_scores()
  live table = data_table.table(@scores, score => "{score.id}", columns, is_paged: false)

  <p class="hint">
    "A score needs {questions(desk.exam.paper.score_minimum)} in every version. Select a branch in the outline to report it."
  </p>
  <data_table.Table
    table={@table}
    label="Scores"
    empty="There are no scores until {awaited(desk.obstacles)}."
  >
    view cell(score, field) {
      match field {
        "name" => <b>{score.name}</b>
        "fewest" => "{score.range}"
        "luck" => if score.id == desk.whole.id {
          <LuckChart questions={score.fewest}/>
        } else {
          <span class={hue_class(score.subject)}><LuckChart questions={score.fewest}/></span>
        }
        else => if score.is_thin {
          <span class="badge warning">"Too thin"</span>
        } else if score.id != desk.whole.id {
          <span class="badge success">"Enough"</span>
        }
      }
    }
  </data_table.Table>
  <LuckNote/>
}

fn reported_scores() -> List<Score> {
  desk.lines.filter_map(line => {
    verdict = try line.verdict
    if not line.branch.is_reported and not line.is_whole() { return none }
    Score {
      id: line.id,
      name: if line.is_whole() { "Total" } else { line.branch.name },
      subject: line.subject,
      fewest: verdict.fewest(),
      range: range_of(verdict.counts()),
      is_thin: verdict.is_thin,
    }
  })
}
