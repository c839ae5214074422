// Shares out whole questions among the parts of one branch.

// What one part would ideally get, and the least and the most that it can. The ideal is counted in
// fractions of a question, so that it's exact.
pub data Demand { ideal: i128, need: Size = 0, room: Size }

// Starts each part at its need, and hands out the rest of `total` one at a time, each to the part
// that's furthest below its ideal and has room. `unit` is how many of the ideals' fractions make
// one question.
pub fn apportion(total: Size, demands: [Demand], unit: i128) -> List<Size> {
  proved require unit > 0 and every demand in demands { demand.need <= demand.room }
  proved require demands.sum(demand => demand.need) <= total <= demands.sum(demand => demand.room)
  claim result.size == demands.size and result.sum() == total
  claim every i in 0..demands.size { demands[i].need <= result[i] <= demands[i].room }
  claim is_closest(result, demands, unit)

  var counts = demands.map(demand => demand.need)
  var owed = demands.map(demand => demand.ideal - demand.need * unit)
  for given in demands.sum(demand => demand.need)..total {
    invariant counts.size == demands.size and owed.size == demands.size and counts.sum() == given
    invariant every i in 0..demands.size {
      demands[i].need <= counts[i] <= demands[i].room
        and owed[i] == demands[i].ideal - counts[i] * unit
    }

    // The counts are the closest possible after every question, and not just after the last.
    invariant is_closest(counts, demands, unit)

    next = most_owed(owed, counts, demands)
    counts[next] += 1
    owed[next] -= unit
  }

  counts
}

// No question could move to another part and bring the two closer to their ideals.
pub spec fn is_closest(counts: [Size], demands: [Demand], unit: i128) -> Bool {
  every from in 0..demands.size {
    every to in 0..demands.size {
      if counts[from] > demands[from].need and counts[to] < demands[to].room {
        demands[to].ideal - counts[to] * unit <= demands[from].ideal - counts[from] * unit + unit
      }
    }
  }
}

// A tie goes to the earlier part.
fn most_owed(owed: [i128], counts: [Size], demands: [Demand]) -> Size {
  proved require owed.size == demands.size and counts.size == demands.size
  proved require counts.sum() < demands.sum(demand => demand.room)
  claim result < demands.size and counts[result] < demands[result].room
  claim every i in 0..demands.size { counts[i] >= demands[i].room or owed[i] <= owed[result] }

  var best: Size? = none
  for i, demand in demands {
    invariant if best is some(found) {
      found < i
        and counts[found] < demands[found].room
        and every j in 0..i { counts[j] >= demands[j].room or owed[j] <= owed[found] }
    } else {
      counts[..i].sum() >= demands[..i].sum(each => each.room)
        and every j in 0..i { counts[j] >= demands[j].room }
    }

    if counts[i] >= demand.room { continue }
    if best is some(found) and owed[found] >= owed[i] { continue }
    best = i
  }

  best else never
}
