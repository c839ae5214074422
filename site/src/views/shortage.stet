// Says if the bank is too small for the paper, and offers the changes that would allow an
// allocation.
import ../desk
import ../rules/paper { Paper }
import ../rules/room { can_fill }
import ../words { questions }

data Remedy { key label: Text, paper: Paper }

pub view Shortage() {
  shortfall = desk.shortfall else return

  <div class="shortage" role="status">
    <h2>{shortfall.heading}</h2>
    <p>{shortfall.detail}</p>
    <div class="row">
      for remedy in remedies(desk.exam.paper, desk.exam.outline.total_stock().total()) {
        if not can_fill(desk.exam.outline, remedy.paper) { continue }
        <button on.click={desk.change_paper(it => it = remedy.paper)}>{remedy.label}</button>
      }
    </div>
  </div>
}

fn remedies(settings: Paper, stock: Size) -> List<Remedy> {
  length = max(settings.reach(stock) / settings.versions, 1)
  versions = max(stock / settings.length, 1)
  [
    Remedy {
      label: "Let versions share questions",
      paper: Paper { ..settings, reuses_questions: true },
    },
    Remedy {
      label: "Make {versions.with_noun("version", "versions")}",
      paper: Paper { ..settings, versions },
    },
    Remedy { label: "Shorten to {questions(length)}", paper: Paper { ..settings, length } },
  ]
}
