// The exam that's being designed, and what's selected in it.
import storage
import extra/undo
import widgets/toasts
import ./examples
import ./findings { findings_in }
import ./rules/exam { Exam, to_json }
import ./rules/lines { Line, lines_of }
import ./rules/obstacles { obstacles_in }
import ./rules/outline { Branch, Id }
import ./rules/paper { Paper }

const storage_key = "exam"

live saved =
  storage.slot(storage_key, examples.biology(), to_text: to_json, on.outside_change: give_way())

var history = undo.History<Exam>.new(max_steps: 200)
var selected_id: Id? = none
pub var reveals_selected = true
var combining_id: Id? = none
var guaranteeing_id: Id? = none

// How many times another tab has changed the exam.
pub var outside_changes = 0

pub live exam = @saved.value
pub live is_unreadable = @saved.is_unreadable
pub live can_undo = @history.can_undo()
pub live can_redo = @history.can_redo()
pub live lines = lines_of(@exam)
pub live whole = @lines[0]
pub live topics = @lines.filter(line => line.is_topic())
pub live findings = findings_in(@lines, @exam.paper)
pub live obstacles = obstacles_in(@exam)
pub live selected = line_for(@selected_id)
pub live combining = line_for(@combining_id)
pub live guaranteeing = line_for(@guaranteeing_id)

pub fn kept_text() -> Text? { Storage.get(:local, storage_key) }

pub fn line_for(id: Id?) -> Line? { @lines.first_where(line => line.id == id) }

// The result includes the line itself.
pub fn siblings_of(line: Line) -> List<Line> { @lines.filter(other => other.above == line.above) }

pub fn can_combine(id: Id) -> Bool {
  @whole.verdict is not none and (@exam.outline.parent_of(id)?.parts.size else 0) > 1
}

// Opens the preview of combining a branch, or closes it.
pub fn preview_combining(id: Id?) { @combining_id = id }

// Opens the preview of guaranteeing a thin score, or closes it.
pub fn preview_guarantee(id: Id?) { @guaranteeing_id = id }

pub fn select(id: Id?) { (@selected_id, @reveals_selected) = (id, true) }

// For a click in the picture. The outline doesn't follow it, which would scroll the picture away.
pub fn toggle_selected(id: Id) {
  @selected_id = if @selected_id == id { none } else { id }
  @reveals_selected = false
}

pub fn change_paper(make_change: fn(edit Paper)) {
  var changed = @exam.paper
  make_change(edit changed)
  replace_exam(Exam { ..@exam, paper: changed })
}

// Returns false, and says why, if the change is refused, as when it would pass the outline's
// limits.
pub fn change_outline(make_change: fn(edit Branch)) -> ignorable Bool {
  var changed = @exam.outline
  make_change(edit changed)
  replace_exam(@exam.with_outline(changed) catch refusal {
    toasts.show(refusal.message(), kind: :error)
    return false
  })
}

pub fn change_branch(id: Id, make_change: fn(edit Branch)) {
  change_outline(outline => outline.change(id, make_change))
}

pub fn replace_exam(take next: Exam) -> ignorable Bool {
  if next == @exam { return true }
  if not confirm_newest() { return false }
  @history.record(@exam)
  @saved.set(next)
  true
}

pub fn step_back() {
  var earlier = copy @exam
  if confirm_newest() and @history.undo(edit earlier) { @saved.set(earlier) }
}

pub fn step_forward() {
  var later = copy @exam
  if confirm_newest() and @history.redo(edit later) { @saved.set(later) }
}

// A tab that's been frozen isn't told what the others saved.
pub fn catch_up() { @saved.read_again() }

// This comes before every save. If it finds a newer exam, it shows that and returns false, since
// the change was meant for the old one.
fn confirm_newest() -> Bool {
  shown = copy @exam
  catch_up()
  if @exam == shown { return true }
  toasts.show(
    "Another tab has changed the exam, so that wasn't done. This is the newest.",
    kind: :warning,
  )
  false
}

// Another tab has changed the exam. Undo here would erase its work, and so might a change that's
// under way.
fn give_way() {
  @outside_changes += 1
  @history.clear()
  (@combining_id, @guaranteeing_id) = (none, none)
}
