// Shares out whole questions among the parts of one branch.

// What one part would ideally get, and the most that it can supply. The ideal is counted in
// fractions of a question, so that it's exact.
pub data Demand { ideal: i128, supply: Size }

// Hands out `total` questions one at a time, each to the part that's furthest below its ideal and
// has a question left. `unit` is how many of the ideals' fractions make one question.
pub fn apportion(total: Size, demands: [Demand], unit: i128) -> List<Size> {
  proved require unit > 0 and total <= demands.sum(demand => demand.supply)
  claim result.size == demands.size and result.sum() == total
  claim every i in 0..demands.size { result[i] <= demands[i].supply }
  claim is_closest(result, demands, unit)

  var counts = List.filled(demands.size, Size(0))
  var owed = demands.map(demand => demand.ideal)
  for given in 0..total {
    invariant counts.size == demands.size and owed.size == demands.size and counts.sum() == given
    invariant every i in 0..demands.size {
      counts[i] <= demands[i].supply and owed[i] == demands[i].ideal - counts[i] * unit
    }

    // The counts are the closest possible after every question, and not just after the last.
    invariant is_closest(counts, demands, unit)

    next = most_owed(owed, counts, demands)
    counts[next] += 1
    owed[next] -= unit
  }

  counts
}

// No question could move to another part and bring the two closer to their ideals.
pub spec fn is_closest(counts: [Size], demands: [Demand], unit: i128) -> Bool {
  every from in 0..demands.size {
    every to in 0..demands.size {
      if counts[from] > 0 and counts[to] < demands[to].supply {
        demands[to].ideal - counts[to] * unit <= demands[from].ideal - counts[from] * unit + unit
      }
    }
  }
}

// A tie goes to the earlier part.
fn most_owed(owed: [i128], counts: [Size], demands: [Demand]) -> Size {
  proved require owed.size == demands.size and counts.size == demands.size
  proved require counts.sum() < demands.sum(demand => demand.supply)
  claim result < demands.size and counts[result] < demands[result].supply
  claim every i in 0..demands.size { counts[i] >= demands[i].supply or owed[i] <= owed[result] }

  var best: Size? = none
  for i, demand in demands {
    invariant if best is some(found) {
      found < i
        and counts[found] < demands[found].supply
        and every j in 0..i { counts[j] >= demands[j].supply or owed[j] <= owed[found] }
    } else {
      counts[..i].sum() >= demands[..i].sum(each => each.supply)
        and every j in 0..i { counts[j] >= demands[j].supply }
    }

    if counts[i] >= demand.supply { continue }
    if best is some(found) and owed[found] >= owed[i] { continue }
    best = i
  }

  best else never
}
