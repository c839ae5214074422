// The commands that change the outline's shape, and then put the selection where it's wanted.
import widgets/toasts
import ./desk
import ./rules/editing
import ./rules/outline { Id }
import ./words { guarantee_text }

pub const name_field = "branch-name"

pub fn add_part(parent: Id) {
  id = editing.unused_id(desk.exam.outline)
  name = if parent == desk.whole.id { "New subject" } else { "New topic" }
  if not desk.change_outline(outline => editing.add_part(edit outline, parent, id, name)) { return }
  desk.select(id)
  Window.focus(name_field)
}

pub fn remove(id: Id) {
  name = copy (desk.line_for(id)?.branch.name else return)
  if not desk.change_outline(outline => editing.remove(edit outline, id)) { return }
  desk.select(none)
  toasts.show("Deleted {name}.")
}

pub fn ungroup(id: Id) {
  group = copy (desk.line_for(id)?.branch else return)
  is_done = desk.change_outline(outline => editing.ungroup(edit outline, id))
  desk.select(none)
  if is_done and guarantee_text(group.guarantee) is some(text) {
    toasts.show("Ungrouped {group.name}. Its guarantee of {text} was dropped.", kind: :warning)
  }
}

pub fn scale_to_100(parent: Id) {
  desk.change_outline(outline => editing.scale_to_100(edit outline, parent))
}

pub fn move(id: Id, parent: Id, before: Id?) {
  desk.change_outline(outline => editing.move(edit outline, id, parent, before))
}
