// The dialog that previews curing a thin score with a least. Nothing changes until it's accepted.
import widgets/dialog
import ../clash_words { clash_detail, clash_title }
import ../desk
import ../rules/lines { Line }
import ../rules/preview { Shift }
import ../rules/trial { try_guarantee }
import ../words { listed, questions }

pub view GuaranteeDialog(line: Line) {
  live outcome = try_guarantee(desk.exam, line.id)
  live least = desk.exam.paper.score_minimum

  fn accept() {
    :ready(found) = @outcome else return
    desk.preview_guarantee(none)
    desk.replace_exam(found.exam)
  }

  <dialog.Dialog
    class="trial"
    aria-label="Preview a guarantee"
    on.close={desk.preview_guarantee(none)}
  >
    <h2>"Give {line.branch.name} at least {questions(@least)} in each version"</h2>
    match @outcome {
      :over_its_most(most) => {
        <h3>"It would clash"</h3>
        <p><b>"{line.branch.name}. "</b>"Its least would be {@least}, where its most is {most}."</p>
      }
      :clashing(clashes) => {
        <h3>"It would clash"</h3>
        for clash in clashes key clash.branch.id {
          <p><b>"{clash_title(clash)}. "</b>{clash_detail(clash)}</p>
        }
      }
      :ready(found) => <Effects shifts={found.shifts}/>
    }
    <footer>
      <button on.click={desk.preview_guarantee(none)}>"Cancel"</button>
      <button class="primary" disabled={@outcome is not :ready(_)} on.click={accept()}>
        "Guarantee"
      </button>
    </footer>
  </dialog.Dialog>
}

view Effects(shifts: List<Shift>) {
  <h3>"Totals in all the versions together"</h3>
  <ul class="totals">
    for shift in shifts key shift.after.id {
      (before, after) = (shift.before.counts().sum(), shift.after.counts().sum())
      if before != after {
        <li>"{shift.after.branch.name} would go from {before} to {after}."</li>
      }
    }
  </ul>
  <h3>"Flags"</h3>
  <ul class="flags">
    for sentence in flag_changes(shifts) { <li>{sentence}</li> }
  </ul>
}

fn flag_changes(shifts: [Shift]) -> List<Text> {
  mended = [
    said_of(shifts, it => it.before.is_thin() and not it.after.is_thin(), "stop being thin"),
    said_of(
      shifts,
      it => it.before.is_off_share() and not it.after.is_off_share(),
      "stop being off share",
    ),
  ].filter_map(it => it)

  harmed = [
    said_of(shifts, it => it.after.is_thin() and not it.before.is_thin(), "become thin"),
    said_of(
      shifts,
      it => it.after.is_off_share() and not it.before.is_off_share(),
      "become off share",
    ),
  ].filter_map(it => it)

  mended + if harmed.is_empty() { ["Nothing would become thin or off share."] } else { harmed }
}

fn said_of(shifts: [Shift], is_so: fn(Shift) -> Bool, change: Str) -> Text? {
  names = shifts.filter(is_so).map(shift => shift.after.branch.name)
  if names.is_empty() { none } else { "{listed(names)} would {change}." }
}
