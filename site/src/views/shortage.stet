// Offers the changes to the paper that would make a small bank enough.
import ../desk
import ../rules/obstacles { Shortage }
import ../rules/paper { Paper }
import ../rules/room { can_fill }
import ../words { questions }

data Remedy { key label: Text, paper: Paper }

pub view Remedies(shortage: Shortage) {
  <div class="row">
    for remedy in remedies(shortage.paper, shortage.stock) {
      if not can_fill(desk.exam.outline, remedy.paper) { continue }
      <button on.click={desk.change_paper(it => it = remedy.paper)}>{remedy.label}</button>
    }
  </div>
}

fn remedies(settings: Paper, stock: Size) -> List<Remedy> {
  length = max(settings.reach(stock) / settings.versions, 1)
  versions = max(stock / settings.length, 1)
  [
    Remedy {
      label: "Let versions share questions",
      paper: Paper { ..settings, reuses_questions: true },
    },
    Remedy {
      label: "Make {versions.with_noun("version", "versions")}",
      paper: Paper { ..settings, versions },
    },
    Remedy { label: "Shorten to {questions(length)}", paper: Paper { ..settings, length } },
  ]
}
