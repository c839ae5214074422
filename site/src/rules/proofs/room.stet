part of room

proof fn choices_add_up(choices: [Choice], parts: [Branch], paper: Paper) {
  require choices.size == parts.size
  require every i, part in parts { can_take(part, paper, choices[i].total) }
  claim parts.sum(part => exact_need(part, paper)) <= choices.sum(choice => choice.total)
  claim choices.sum(choice => choice.total) <= parts.sum(part => exact_room(part, paper))

  if parts.size > 0 { choices_add_up(choices[1..], parts[1..], paper) }
}

pub proof fn no_room_beyond_the_bank(branch: Branch, paper: Paper) {
  claim 0 <= exact_room(branch, paper) <= exact_supply(branch, paper)

  prove every part in branch.parts {
    0 <= exact_room(part, paper) <= exact_supply(part, paper)
  } by {
    no_room_beyond_the_bank(part, paper)
  }

  sum_le(branch.parts, part => exact_room(part, paper), part => exact_supply(part, paper))
}

pub proof fn only_the_bank_limits(branch: Branch, paper: Paper) {
  require guarantees_in(branch) == 0
  claim exact_need(branch, paper) == 0 and exact_room(branch, paper) == exact_supply(branch, paper)

  prove every part in branch.parts {
    exact_need(part, paper) == 0 and exact_room(part, paper) == exact_supply(part, paper)
  } by {
    only_the_bank_limits(part, paper)
  }

  sum_same(branch.parts, part => exact_room(part, paper), part => exact_supply(part, paper))
}
