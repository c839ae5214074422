// Decides how many questions each branch gets in all the versions together.
import ./apportion { Demand, apportion, is_closest }
import ./fraction { Fraction }
import ./outline { Branch, questions_under }
import ./paper { Paper }

part proofs/quota

// A part's ideal is its weight's share of its parent's ideal, and not of the parent's rounded
// count, so rounding doesn't pile up from level to level.
pub fn ideal_of(part: Branch, parent: Branch, whole: Fraction) -> Fraction {
  Fraction { top: whole.top * part.weight.units, bottom: whole.bottom * parent.weight_inside() }
}

// A branch and all that's under it, in reading order, each with the top and bottom of its ideal.
pub spec fn ideals_from(branch: Branch, top: Int, bottom: Int) -> [(Branch, Int, Int)] {
  all_weights = branch.parts.sum(part => part.weight.units)
  [(branch, top, bottom)] + branch.parts.flat_map(
    part => ideals_from(part, top * part.weight.units, bottom * all_weights)
  )
}

// How many places the questions under a branch could fill.
pub spec fn exact_supply(branch: Branch, paper: Paper) -> Int {
  if not branch.parts.is_empty() { return branch.parts.sum(part => exact_supply(part, paper)) }
  questions = branch.stock.easy + branch.stock.medium + branch.stock.hard
  if paper.reuses_questions { questions * paper.versions } else { questions }
}

pub fn supply_of(branch: Branch, paper: Paper) -> Size {
  claim result == exact_supply(branch, paper)

  if branch.is_topic() { return paper.reach(branch.stock.total()) }
  var supply: Size = 0
  for part in branch.parts { supply += supply_of(part, paper) }
  supply
}

pub type Quota {
  pub readonly branch: Branch,
  pub readonly paper: Paper,
  pub readonly ideal: Fraction,
  pub readonly supply: Size,
  pub readonly total: Size,
  pub readonly parts: List<Quota>,
}
  // The quotas follow the outline, and each ideal follows the weights.
  claim @parts.size == @branch.parts.size
  claim every i, part in @parts {
    identical(part.branch, @branch.parts[i])
      and part.paper == @paper
      and part.ideal.top == @ideal.top * part.branch.weight.units
      and part.ideal.bottom == @ideal.bottom * @branch.parts.sum(each => each.weight.units)
  }
  claim @parts.is_empty() or @total == @parts.sum(part => part.total)
  claim @supply == exact_supply(@branch, @paper) and @total <= @supply
  // A branch is a whole question short only if it has used every question that it has.
  claim @total == @supply or (@total + 1) * @ideal.bottom > @ideal.top
  // A part is a whole question over only if its parent is, or a sibling has run out.
  claim if @parts.any(part => is_over(part.total, part.ideal)) {
    is_over(@total, @ideal) or @parts.any(part => has_run_out(part.total, part.supply, part.ideal))
  }

pub spec fn is_over(total: Size, ideal: Fraction) -> Bool {
  (total - 1) * ideal.bottom >= ideal.top
}

pub spec fn has_run_out(total: Size, supply: Size, ideal: Fraction) -> Bool {
  total == supply and total * ideal.bottom < ideal.top
}

// Returns none if the outline has too few questions to fill every version.
pub fn Quota.of(outline: Branch, paper: Paper) -> Quota? {
  claim (result is none) == (exact_supply(outline, paper) < paper.length * paper.versions)
  claim if result is some(quota) {
    identical(quota.branch, outline)
      and quota.paper == paper
      and quota.total == paper.length * paper.versions
      and quota.ideal == Fraction { top: quota.total, bottom: 1 }
  }

  if supply_of(outline, paper) < paper.places() { return none }
  share_out(outline, paper, Fraction { top: paper.places(), bottom: 1 }, paper.places())
}

// Works down from a branch whose own total has been decided.
fn share_out(branch: Branch, paper: Paper, ideal: Fraction, total: Size) -> Quota {
  proved require total <= exact_supply(branch, paper)
  proved require total == exact_supply(branch, paper) or (total + 1) * ideal.bottom > ideal.top
  claim identical(result.branch, branch) and result.paper == paper
  claim result.ideal == ideal and result.total == total

  supply = supply_of(branch, paper)
  if branch.is_topic() {
    return Quota { branch, paper, ideal, supply, total, parts: [] }
  }

  totals = totals_of_parts(branch, paper, ideal, total)
  var parts = List<Quota>()
  for i, part in branch.parts {
    invariant parts.size == i and parts.sum(done => done.total) == totals[..i].sum()
    invariant every j, done in parts {
      identical(done.branch, branch.parts[j])
        and done.paper == paper
        and done.total == totals[j]
        and done.ideal == ideal_of(branch.parts[j], branch, ideal)
    }

    parts.push(share_out(part, paper, ideal_of(part, branch, ideal), totals[i]))
  }

  Quota { branch, paper, ideal, supply, total, parts }
}

fn totals_of_parts(branch: Branch, paper: Paper, ideal: Fraction, total: Size) -> List<Size> {
  proved require not branch.parts.is_empty() and total <= exact_supply(branch, paper)
  proved require total == exact_supply(branch, paper) or (total + 1) * ideal.bottom > ideal.top
  spec unit = ideal.bottom * branch.parts.sum(part => part.weight.units)
  claim result.size == branch.parts.size and result.sum() == total

  // These two are what Quota claims of a part that's short, and of one that's over.
  claim every i, part in branch.parts {
    result[i] <= exact_supply(part, paper)
      and (result[i] == exact_supply(part, paper)
        or (result[i] + 1) * unit > ideal.top * part.weight.units)
  }

  claim every i, part in branch.parts {
    (result[i] - 1) * unit < ideal.top * part.weight.units
      or (total - 1) * ideal.bottom >= ideal.top
      or any j, other in branch.parts {
        result[j] == exact_supply(other, paper)
          and result[j] * unit < ideal.top * other.weight.units
      }
  }

  demands = branch.parts.map(part => Demand {
    ideal: ideal.top * part.weight.units,
    supply: supply_of(part, paper),
  })

  proof demands_add_up(branch.parts, demands, paper, ideal.top)
  one_question = ideal.bottom * branch.weight_inside()
  totals = apportion(total, demands, one_question)
  prove every i in 0..totals.size {
    totals[i] == demands[i].supply or (totals[i] + 1) * one_question > demands[i].ideal
  } by {
    short_only_if_spent(totals, demands, one_question, i)
  }

  prove every i in 0..totals.size {
    (totals[i] - 1) * one_question < demands[i].ideal
      or (total - 1) * ideal.bottom >= ideal.top
      or any j in 0..totals.size {
        totals[j] == demands[j].supply and totals[j] * one_question < demands[j].ideal
      }
  } by {
    over_only_to_cover(totals, demands, one_question, i)
  }

  totals
}
