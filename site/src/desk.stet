// The exam that's being designed, and what's selected in it.
import ./examples
import ./rules/lines { Line, lines_of }
import ./rules/outline { Id }

pub var exam = examples.biology()
var selected_id: Id? = none

pub live lines = lines_of(@exam)
pub live whole = @lines[0]
pub live topics = @lines.filter(line => line.is_topic())
pub live selected: Line? = @lines.first_where(line => line.id == @selected_id)

pub fn select(id: Id?) { @selected_id = id }

pub fn toggle_selected(id: Id) {
  @selected_id = if @selected_id == id { none } else { id }
}
