// Says why there's no allocation, and offers the changes that would allow one.
import ../desk
import ../rules/paper { Paper }
import ../rules/room { supply_of }
import ../words { questions }

data Remedy { key label: Text, paper: Paper }

pub view Shortage() {
  if desk.whole.verdict is not none or desk.topics.is_empty() { return }

  settings = desk.exam.paper
  stock = desk.exam.outline.total_stock().total()
  needed = if settings.reuses_questions { settings.length } else { settings.places() }

  <div class="shortage" role="status">
    <h2>"The bank is {questions(needed - stock)} short"</h2>
    <p>
      if needed == settings.length {
        "The paper needs {questions(needed)}, "
      } else {
        "{settings.versions} versions of {settings.length} need {needed} different questions, "
      }
      "and the topics have {stock} between them. Enter more in the question bank."
    </p>
    <div class="row">
      for remedy in remedies(settings, stock) {
        if supply_of(desk.exam.outline, remedy.paper) < remedy.paper.places() { continue }
        <button on.click={desk.change_paper(it => it = remedy.paper)}>{remedy.label}</button>
      }
    </div>
  </div>
}

fn remedies(settings: Paper, stock: Size) -> List<Remedy> {
  length = max(settings.reach(stock) / settings.versions, 1)
  versions = max(stock / settings.length, 1)
  [
    Remedy {
      label: "Let versions share questions",
      paper: Paper { ..settings, reuses_questions: true },
    },
    Remedy {
      label: "Make {versions.with_noun("version", "versions")}",
      paper: Paper { ..settings, versions },
    },
    Remedy { label: "Shorten to {questions(length)}", paper: Paper { ..settings, length } },
  ]
}
