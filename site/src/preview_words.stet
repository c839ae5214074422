// Puts into words what a preview would change.
import ./rules/preview { Flag, Preview, Shift }
import ./words { listed }

// The caller ends the sentence.
pub fn total_change(shift: Shift) -> Text {
  "{shift.after.branch.name} would go from {shift.before.total()} to {shift.after.total()}"
}

table Change | verb: Str    | was_flagged: Bool {
  mended     | "stop being" | true
  harmed     | "become"     | false
}

pub fn flag_changes(preview: Preview) -> List<Text> {
  (mended, harmed) = (sentences(preview, :mended), sentences(preview, :harmed))
  mended + if harmed.is_empty() { ["Nothing would become thin or off share."] } else { harmed }
}

// There's one for each flag that would change this way in any branch.
fn sentences(preview: Preview, change: Change) -> List<Text> {
  Flag.all.filter_map(flag => {
    names: List<Text> = preview.shifts.filter_map(shift => {
      (before, after) = (flag.is_on(shift.before), flag.is_on(shift.after))
      if before == change.was_flagged and after != before { shift.after.branch.name } else { none }
    })

    if names.is_empty() { none } else { "{listed(names)} would {change.verb} {flag.label}." }
  })
}
