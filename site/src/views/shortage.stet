// Says if the bank is too small for the paper, and offers the changes that would allow an
// allocation.
import ../desk
import ../rules/paper { Paper }
import ../rules/room { can_fill }
import ../words { questions }

data Remedy { key label: Text, paper: Paper }

pub view Shortage() {
  settings = desk.exam.paper
  stock = desk.exam.outline.total_stock().total()
  needed = if settings.reuses_questions { settings.length } else { settings.places() }

  if stock >= needed or desk.topics.is_empty() { return }

  <div class="shortage" role="status">
    <h2>"The bank is {questions(needed - stock)} short"</h2>
    <p>
      if needed == settings.length {
        "The paper needs {questions(needed)}, "
      } else {
        "{settings.versions} versions of {settings.length} need {needed} different questions, "
      }
      "and the topics have {stock} between them. Enter more in the question bank."
    </p>
    <div class="row">
      for remedy in remedies(settings, stock) {
        if not can_fill(desk.exam.outline, remedy.paper) { continue }
        <button on.click={desk.change_paper(it => it = remedy.paper)}>{remedy.label}</button>
      }
    </div>
  </div>
}

fn remedies(settings: Paper, stock: Size) -> List<Remedy> {
  length = max(settings.reach(stock) / settings.versions, 1)
  versions = max(stock / settings.length, 1)
  [
    Remedy {
      label: "Let versions share questions",
      paper: Paper { ..settings, reuses_questions: true },
    },
    Remedy {
      label: "Make {versions.with_noun("version", "versions")}",
      paper: Paper { ..settings, versions },
    },
    Remedy { label: "Shorten to {questions(length)}", paper: Paper { ..settings, length } },
  ]
}
