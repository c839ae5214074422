part of room

pub proof fn no_room_beyond_the_bank(branch: Branch, paper: Paper) {
  claim 0 <= exact_room(branch, paper) <= exact_supply(branch, paper)

  prove every part in branch.parts {
    0 <= exact_room(part, paper) <= exact_supply(part, paper)
  } by {
    no_room_beyond_the_bank(part, paper)
  }
}

pub proof fn only_the_bank_limits(branch: Branch, paper: Paper) {
  require guarantees_in(branch) == 0 and not paper.asks_every_topic
  claim exact_need(branch, paper) == 0 and exact_room(branch, paper) == exact_supply(branch, paper)

  prove every part in branch.parts {
    exact_need(part, paper) == 0 and exact_room(part, paper) == exact_supply(part, paper)
  } by {
    only_the_bank_limits(part, paper)
  }
}
