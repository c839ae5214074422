// The changes that a designer makes to the outline's shape. One that names a branch that has gone
// does nothing.
import ./mix { Mix }
import ./outline { Branch, Id, Name, Percent, Weight }

// 100%, in the hundredths of a percent that weights are counted in.
pub const whole_weight = 10_000

pub fn unused_id(outline: Branch) -> Id {
  taken = Set.of(outline.ids())
  var id: Id = 0
  while taken.has(id) { id += 1 }
  id
}

// A topic that gets its first part hands its questions down, so that they aren't lost.
pub fn add_part(edit outline: Branch, parent_id: Id, id: Id, name: Name) {
  is_subject = parent_id == outline.id
  outline.change(parent_id, parent => {
    stock = if parent.is_topic() { parent.stock } else { Mix {} }
    parent.stock = Mix {}
    parent.parts.push(Branch {
      id,
      name,
      weight: spare_weight(parent),
      is_reported: is_subject,
      stock,
    })
  })
}

// What's left of 100%, or the siblings' average if they've reached that or their parent's weight.
fn spare_weight(parent: Branch) -> Weight {
  // Where the weights were complete, a new part takes no more than an equal share from the others.
  spec all_weights = parent.parts.sum(part => part.weight.units)
  claim if all_weights == 10_000 or all_weights == parent.weight.units {
    result.units * parent.parts.size <= all_weights
  }

  used = parent.weight_inside()
  has_room = used < whole_weight and used != parent.weight.units
  Weight.units(if has_room { whole_weight - used } else { used / parent.parts.size })
}

pub fn remove(edit outline: Branch, id: Id) {
  parent_id = outline.parent_of(id)?.id else return
  outline.change(parent_id, parent => parent.parts.retain(part => part.id != id))
}

// A topic that has questions can't take other branches, since its own would stop counting.
pub fn can_hold_parts(branch: Branch) -> Bool { not branch.is_topic() or branch.stock.total() == 0 }

// Puts a branch under a parent, before one of its parts or else at the end. It can't go inside
// itself.
pub fn move(edit outline: Branch, id: Id, parent_id: Id, before: Id?) {
  moved = copy (outline.find(id) else return)
  if moved.find(parent_id) is not none { return }
  if not can_hold_parts(outline.find(parent_id) else return) { return }
  remove(edit outline, id)
  outline.change(parent_id, parent => {
    at = parent.parts.find_where(part => part.id == before) else parent.parts.size
    parent.parts.insert(at, moved)
  })
}

// Whether the parts' weights read as percentages, either of their parent or of what holds it.
pub fn weights_add_up(parent: Branch) -> Bool {
  parent.is_topic() or [whole_weight, parent.weight.units].has(parent.weight_inside())
}

pub fn scale_to_100(edit outline: Branch, parent_id: Id) {
  outline.change(parent_id, parent => scale(edit parent.parts, 100))
}

// Puts a branch's parts in its place, with its weight shared among them. If it was reported, they
// are. Its own guarantee is dropped.
pub fn ungroup(edit outline: Branch, id: Id) {
  var group = copy (outline.find(id) else return)
  parent_id = outline.parent_of(id)?.id else return
  if group.is_topic() { return }

  scale(edit group.parts, group.weight)
  for edit part in group.parts { part.is_reported = part.is_reported or group.is_reported }
  outline.change(parent_id, parent => {
    parent.parts = parent.parts.flat_map(part => if part.id == id { group.parts } else { [part] })
  })
}

// No weight is rounded down to nothing. The largest give way for that, if they can.
fn scale(edit parts: List<Branch>, total: Percent) {
  if parts.is_empty() { return }
  shares =
    total.split_by_weights(parts.map(part => part.weight.units)) else panic("weights are positive")
  for i, edit part in parts { part.weight = Weight.units(max(shares[i].units, 1)) }
  for _ in max(total.units, parts.size)..parts.sum(part => part.weight.units) {
    most = parts.map(part => part.weight).max()
    largest = parts.find_where(part => part.weight == most) else panic("there's a part")
    parts[largest].weight -= 0.01
  }
}
