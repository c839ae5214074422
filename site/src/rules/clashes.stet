// Finds the guarantees, and the topics' turns, that can't all be kept.
import ./exam { Exam }
import ./outline { Branch }
import ./paper { Paper }
import ./room {
  Limit, can_take, exact_need, exact_room, exact_supply, is_cramped, is_owed_a_turn, need_of,
  no_room_beyond_the_bank, room_of, supply_of,
}

// The first three are of a branch, and the others of the whole paper.
pub type Conflict =
  | least_over_room
  | turn_over_room
  | need_over_most
  | need_over_length
  | length_over_room

// `need` and `room` are the two figures at odds, in all the versions together.
pub type Clash {
  pub readonly branch: Branch,
  pub readonly paper: Paper,
  pub readonly conflict: Conflict,
  pub readonly need: Size,
  pub readonly room: Size,
}
  claim @need > @room and every part in @branch.parts { not is_cramped(part, @paper) }
  claim not @is_of_the_paper() or @branch.guarantee.is_blank()
  claim match @conflict {
    :least_over_room => @branch.guarantee.least is some(least)
      and @need == least * @paper.versions
      and @room == room_inside(@branch, @paper)
    :turn_over_room => @paper.asks_every_topic
      and @branch.parts.is_empty()
      and @need == 1
      and @room == exact_room(@branch, @paper)
    :need_over_most => @branch.guarantee.most is some(most)
      and @need == need_inside(@branch, @paper)
      and @room == most * @paper.versions
    :need_over_length =>
      @need == need_inside(@branch, @paper) and @room == @paper.length * @paper.versions
    :length_over_room =>
      @need == @paper.length * @paper.versions and @room == room_inside(@branch, @paper)
  }

pub fn Clash.is_of_the_paper(self) -> Bool { @conflict is :need_over_length | :length_over_room }

pub spec fn need_inside(branch: Branch, paper: Paper) -> Int {
  branch.parts.sum(part => exact_need(part, paper))
}

pub spec fn room_inside(branch: Branch, paper: Paper) -> Int {
  if branch.parts.is_empty() { return exact_supply(branch, paper) }
  branch.parts.sum(part => exact_room(part, paper))
}

// The branches that need more than they have room for and have no such branch inside them.
pub spec fn innermost(branch: Branch, paper: Paper) -> [Branch] {
  if branch.parts.count(part => is_cramped(part, paper)) > 0 {
    return branch.parts.flat_map(part => innermost(part, paper))
  }

  if exact_need(branch, paper) > exact_room(branch, paper) { [branch] } else { [] }
}

// A bank that's too small for the paper isn't a clash, unless mosts leave even less room than it.
pub fn clashes_in(exam: Exam) -> List<Clash> {
  spec places = exam.paper.length * exam.paper.versions

  // There's no allocation just when there's a clash to name, or the bank is too small.
  claim can_take(exam.outline, exam.paper, places)
    == (result.is_empty() and exact_supply(exam.outline, exam.paper) >= places)
  claim every clash in result { clash.paper == exam.paper }
  claim if exam.outline.parts.is_empty() {
    result.is_empty()
  } else if is_cramped(exam.outline, exam.paper) {
    identical(result.map(clash => clash.branch), innermost(exam.outline, exam.paper))
  } else {
    result.size <= 1 and every clash in result { identical(clash.branch, exam.outline) }
  }

  (branch, paper) = (exam.outline, exam.paper)

  // The whole paper isn't a topic that's owed a turn, even while it has no subjects.
  if branch.parts.is_empty() { return [] }
  inside = clashes_from(branch, paper)
  if not inside.is_empty() { return inside }

  (need, room) = (need_of(branch, paper), room_of(branch, paper))
  proof no_room_beyond_the_bank(branch, paper)
  if need > paper.places() {
    [Clash { branch, paper, conflict: :need_over_length, need, room: paper.places() }]
  } else if room < paper.places() and room < supply_of(branch, paper) {
    [Clash { branch, paper, conflict: :length_over_room, need: paper.places(), room }]
  } else {
    []
  }
}

fn clashes_from(branch: Branch, paper: Paper) -> List<Clash> {
  claim result.is_empty() == not is_cramped(branch, paper)
  claim identical(result.map(clash => clash.branch), innermost(branch, paper))
  claim every clash in result { clash.paper == paper }

  var inside = List<Clash>()
  for part in branch.parts { inside.append(clashes_from(part, paper)) }
  (need, room) = (need_of(branch, paper), room_of(branch, paper))
  if not inside.is_empty() or need <= room { return inside }

  is_own_need = need == (branch.guarantee.least else 0) * paper.versions
  conflict: Conflict = if is_own_need {
    :least_over_room
  } else if branch.is_topic() {
    :turn_over_room
  } else {
    :need_over_most
  }

  [Clash { branch, paper, conflict, need, room }]
}

// One of the limits that a need or a room is the sum of.
pub type Source {
  pub readonly branch: Branch,
  pub readonly paper: Paper,
  pub readonly limit: Limit,
  pub readonly places: Size,
}
  claim match @limit {
    :bank => @places == exact_supply(@branch, @paper)
    :most => @branch.guarantee.most is some(most) and @places == most * @paper.versions
    :least => @branch.guarantee.least is some(least) and @places == least * @paper.versions
    :turn => @paper.asks_every_topic and @branch.parts.is_empty() and @places == 1
  }

// Where the figure comes from that isn't the branch's own guarantee or turn, or the paper's length.
pub fn Clash.sources(self) -> List<Source> {
  claim result.sum(source => source.places)
    == if @conflict is :need_over_most | :need_over_length { @need } else { @room }

  match @conflict {
    :need_over_most | :need_over_length => sources_of_need(@branch, @paper)
    :least_over_room | :turn_over_room | :length_over_room => sources_of_room(@branch, @paper)
  }
}

fn sources_of_need(branch: Branch, paper: Paper) -> List<Source> {
  claim result.sum(source => source.places) == exact_need(branch, paper)

  places = need_of(branch, paper)
  if places == 0 { return [] }
  if places == (branch.guarantee.least else 0) * paper.versions {
    return [Source { branch, paper, limit: :least, places }]
  }

  if is_owed_a_turn(branch, paper) { return [Source { branch, paper, limit: :turn, places }] }
  var sources = List<Source>()
  for part in branch.parts { sources.append(sources_of_need(part, paper)) }
  sources
}

fn sources_of_room(branch: Branch, paper: Paper) -> List<Source> {
  claim result.sum(source => source.places) == exact_room(branch, paper)

  places = room_of(branch, paper)
  if places == supply_of(branch, paper) { return [Source { branch, paper, limit: :bank, places }] }
  if branch.guarantee.most is some(most) and places == most * paper.versions {
    return [Source { branch, paper, limit: :most, places }]
  }

  var sources = List<Source>()
  for part in branch.parts { sources.append(sources_of_room(part, paper)) }
  sources
}
