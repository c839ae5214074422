// An exam is all that the designer has entered. It's what is saved, and what Undo goes back to.
import json { Json }
import ./outline { Branch }
import ./paper { Paper }

// Within these limits, every exact ideal fits in its 128 bits.
pub const max_depth = 5
pub const max_branches = 300

pub type Refusal = too_deep | too_many_branches | repeated_id | too_heavy

// The outline's root stands for the whole paper, and its name is the exam's title.
// It has no form, so a guarantee on it could never be taken off.
pub data Exam { outline: Branch, paper: Paper }
  where fault_in(outline) is none and outline.guarantee.is_blank()

pub Exam is Json

fn fault_in(outline: Branch) -> Refusal? {
  ids = outline.ids()
  if outline.depth() > max_depth { return :too_deep }
  if ids.size - 1 > max_branches { return :too_many_branches }
  if Set.of(ids).size < ids.size { return :repeated_id }
  none
}

pub fn Exam.with_outline(self, take outline: Branch) -> Exam {
  if fault_in(outline) is some(refusal) { fail refusal }
  Exam { outline, paper: @paper }
}

pub fn Refusal.message(self) -> Text {
  match self {
    :too_deep => "An outline can be {max_depth} levels deep at most."
    :too_many_branches => "An outline can have {max_branches} branches at most."
    :repeated_id => "Two branches have the same id."
    :too_heavy => "Those weights add up to more than 100%. Scale them to 100% first."
  }
}

pub fn to_json(exam: Exam) -> Text {
  json.encode_deep(exam) catch _ { panic("an outline is only a few levels deep") }
}
