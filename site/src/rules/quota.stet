// Decides how many questions each branch gets in all the versions together.
import ./apportion { Demand, apportion, is_closest }
import ./fraction { Fraction }
import ./outline { Branch, questions_under }
import ./paper { Paper }
import ./room {
  can_fill, can_take, exact_need, exact_room, exact_supply, need_of, no_room_beyond_the_bank,
  room_of, supply_of,
}

part proofs/quota

// A part's ideal is its weight's share of its parent's ideal, and not of the parent's rounded
// count, so rounding doesn't pile up from level to level.
pub fn ideal_of(part: Branch, parent: Branch, whole: Fraction) -> Fraction {
  Fraction { top: whole.top * part.weight.units, bottom: whole.bottom * parent.weight_inside() }
}

// A branch and all that's under it, in reading order, each with the top and bottom of its ideal.
pub spec fn ideals_from(branch: Branch, top: Int, bottom: Int) -> [(Branch, Int, Int)] {
  all_weights = branch.parts.sum(part => part.weight.units)
  [(branch, top, bottom)] + branch.parts.flat_map(
    part => ideals_from(part, top * part.weight.units, bottom * all_weights)
  )
}

pub type Quota {
  pub readonly branch: Branch,
  pub readonly paper: Paper,
  pub readonly ideal: Fraction,
  pub readonly supply: Size,
  pub readonly need: Size,
  pub readonly room: Size,
  pub readonly total: Size,
  pub readonly parts: List<Quota>,
}
  // The quotas follow the outline, and each ideal follows the weights.
  claim @parts.size == @branch.parts.size
  claim every i, part in @parts {
    identical(part.branch, @branch.parts[i])
      and part.paper == @paper
      and part.ideal.top == @ideal.top * part.branch.weight.units
      and part.ideal.bottom == @ideal.bottom * @branch.parts.sum(each => each.weight.units)
  }
  claim @parts.is_empty() or @total == @parts.sum(part => part.total)
  claim @supply == exact_supply(@branch, @paper)
  claim @need == exact_need(@branch, @paper) and @room == exact_room(@branch, @paper)
  claim @need <= @total <= @room <= @supply
  // A part with room is a whole question short only if its parent is, or a sibling can't give way.
  claim if @parts.any(part => part.total < part.room and is_short(part.total, part.ideal)) {
    is_short(@total, @ideal) or @parts.any(part => is_held_up(part.total, part.need, part.ideal))
  }
  // A part that's past its need is a whole question over only if its parent is, or a sibling can't
  // take its share.
  claim if @parts.any(part => part.total > part.need and is_over(part.total, part.ideal)) {
    is_over(@total, @ideal) or @parts.any(part => is_held_down(part.total, part.room, part.ideal))
  }

pub spec fn is_short(total: Size, ideal: Fraction) -> Bool {
  (total + 1) * ideal.bottom <= ideal.top
}

pub spec fn is_over(total: Size, ideal: Fraction) -> Bool {
  (total - 1) * ideal.bottom >= ideal.top
}

pub spec fn is_held_up(total: Size, need: Int, ideal: Fraction) -> Bool {
  total == need and total * ideal.bottom > ideal.top
}

pub spec fn is_held_down(total: Size, room: Int, ideal: Fraction) -> Bool {
  total == room and total * ideal.bottom < ideal.top
}

pub spec fn has_run_out(total: Size, supply: Size, ideal: Fraction) -> Bool {
  total == supply and total * ideal.bottom < ideal.top
}

// Returns none if the outline has too few questions to fill every version, or there's a clash.
pub fn Quota.of(outline: Branch, paper: Paper) -> Quota? {
  claim (result is not none) == can_take(outline, paper, paper.length * paper.versions)
  claim if result is some(quota) {
    identical(quota.branch, outline)
      and quota.paper == paper
      and quota.total == paper.length * paper.versions
      and quota.ideal == Fraction { top: quota.total, bottom: 1 }
  }

  if not can_fill(outline, paper) { return none }
  share_out(outline, paper, Fraction { top: paper.places(), bottom: 1 }, paper.places())
}

// Works down from a branch whose own total has been decided.
fn share_out(branch: Branch, paper: Paper, ideal: Fraction, total: Size) -> Quota {
  proved require can_take(branch, paper, total)
  claim identical(result.branch, branch) and result.paper == paper
  claim result.ideal == ideal and result.total == total

  (supply, need, room) = (supply_of(branch, paper), need_of(branch, paper), room_of(branch, paper))
  proof no_room_beyond_the_bank(branch, paper)
  if branch.is_topic() {
    return Quota { branch, paper, ideal, supply, need, room, total, parts: [] }
  }

  totals = totals_of_parts(branch, paper, ideal, total)
  var parts = List<Quota>()
  for i, part in branch.parts {
    invariant parts.size == i and parts.sum(done => done.total) == totals[..i].sum()
    invariant every j, done in parts {
      identical(done.branch, branch.parts[j])
        and done.paper == paper
        and done.total == totals[j]
        and done.ideal == ideal_of(branch.parts[j], branch, ideal)
    }

    parts.push(share_out(part, paper, ideal_of(part, branch, ideal), totals[i]))
  }

  Quota { branch, paper, ideal, supply, need, room, total, parts }
}

fn totals_of_parts(branch: Branch, paper: Paper, ideal: Fraction, total: Size) -> List<Size> {
  proved require not branch.parts.is_empty() and can_take(branch, paper, total)
  spec unit = ideal.bottom * branch.parts.sum(part => part.weight.units)
  claim result.size == branch.parts.size and result.sum() == total
  claim every i, part in branch.parts { can_take(part, paper, result[i]) }

  // These two are what Quota claims of a part that's short, and of one that's over.
  claim every i, part in branch.parts {
    (result[i] + 1) * unit > ideal.top * part.weight.units
      or result[i] == exact_room(part, paper)
      or (total + 1) * ideal.bottom <= ideal.top
      or any j, other in branch.parts {
        result[j] == exact_need(other, paper) and result[j] * unit > ideal.top * other.weight.units
      }
  }

  claim every i, part in branch.parts {
    (result[i] - 1) * unit < ideal.top * part.weight.units
      or result[i] == exact_need(part, paper)
      or (total - 1) * ideal.bottom >= ideal.top
      or any j, other in branch.parts {
        result[j] == exact_room(other, paper) and result[j] * unit < ideal.top * other.weight.units
      }
  }

  demands = branch.parts.map(part => Demand {
    ideal: ideal.top * part.weight.units,
    need: need_of(part, paper),
    room: room_of(part, paper),
  })

  proof demands_add_up(branch.parts, demands, paper, ideal.top)
  one_question = ideal.bottom * branch.weight_inside()
  totals = apportion(total, demands, one_question)
  prove every i in 0..totals.size {
    (totals[i] + 1) * one_question > demands[i].ideal
      or totals[i] == demands[i].room
      or (total + 1) * ideal.bottom <= ideal.top
      or any j in 0..totals.size {
        totals[j] == demands[j].need and totals[j] * one_question > demands[j].ideal
      }
  } by {
    short_only_to_give_way(totals, demands, one_question, i)
  }

  prove every i in 0..totals.size {
    (totals[i] - 1) * one_question < demands[i].ideal
      or totals[i] == demands[i].need
      or (total - 1) * ideal.bottom >= ideal.top
      or any j in 0..totals.size {
        totals[j] == demands[j].room and totals[j] * one_question < demands[j].ideal
      }
  } by {
    over_only_to_cover(totals, demands, one_question, i)
  }

  totals
}
