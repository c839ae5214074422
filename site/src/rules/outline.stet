// The outline of subjects and topics. A topic is a branch that has no parts.
import json { Json }
import ./guarantee { Guarantee }
import ./mix { Mix, add_up }

pub const max_name_length = 80
pub const max_stock = 9999

pub type Id = Int where 0 <= it <= 1_000_000_000

pub type Name = Text
  where not it.is_blank() and it.char_count() <= max_name_length,
    "Enter a name of up to 80 characters."

pub type Percent = Decimal(2)
pub type Weight = Percent where 0.01 <= it <= 100, "Enter a percentage from 0.01 to 100."
pub type StockCount = Int where 0 <= it <= max_stock, "Enter a whole number from 0 to 9999."
pub type Stock = Mix where it.easy <= max_stock and it.medium <= max_stock and it.hard <= max_stock

pub data Branch {
  key id: Id,
  name: Name,
  // Its share of its parent is its weight over the sum of its own and its siblings'.
  weight: Weight = 100,
  // Whether candidates are told a score for it.
  is_reported: Bool = false,
  // The questions that are available. Only a topic's count.
  stock: Stock = Mix {},
  guarantee: Guarantee = Guarantee {},
  parts: List<Branch> = [],
}

pub Branch is Json

pub fn Branch.is_topic(self) -> Bool { @parts.is_empty() }

// The sum of its parts' weights, in hundredths of a percent.
pub fn Branch.weight_inside(self) -> Int { @parts.sum(part => part.weight.units) }

// How many questions are available under a branch, of any difficulty.
pub spec fn questions_under(branch: Branch) -> Int {
  if not branch.parts.is_empty() { return branch.parts.sum(part => questions_under(part)) }
  branch.stock.easy + branch.stock.medium + branch.stock.hard
}

// All the questions that are available under it.
pub fn Branch.total_stock(self) -> Mix {
  claim result.easy + result.medium + result.hard == questions_under(self)

  if @is_topic() { @stock } else { add_up(@parts.map(part => part.total_stock())) }
}

// How many guarantees there are on a branch and under it.
pub spec fn guarantees_in(branch: Branch) -> Int {
  claim result >= 0

  own = if branch.guarantee.least is none and branch.guarantee.most is none { 0 } else { 1 }
  own + branch.parts.sum(part => guarantees_in(part))
}

// Whether it, or any branch under it, has a guarantee.
pub fn Branch.has_guarantees(self) -> Bool {
  not @guarantee.is_blank() or @parts.any(part => part.has_guarantees())
}

// Its own id, and those of every branch under it.
pub fn Branch.ids(self) -> List<Id> {
  var ids: List<Id> = [@id]
  for part in @parts { ids.append(part.ids()) }
  ids
}

// How many levels there are under it.
pub fn Branch.depth(self) -> Int { @parts.map(part => part.depth() + 1).max() else 0 }

pub fn Branch.find(self, id: Id) -> read Branch? {
  if @id == id { return self }
  for part in @parts {
    if part.find(id) is some(found) { return found }
  }

  none
}

pub fn Branch.parent_of(self, id: Id) -> read Branch? {
  for part in @parts {
    if part.id == id { return self }
    if part.parent_of(id) is some(parent) { return parent }
  }

  none
}

// Changes the branch that has this id, if there is one.
pub fn Branch.change(edit self, id: Id, make_change: fn(edit Branch)) {
  if @id == id { return make_change(edit self) }
  for edit part in @parts { part.change(id, make_change) }
}
