fn in_tenths(ideals: [Int], supplies: [Size]) -> List<Demand> {
  List.filled_by(ideals.size, i => Demand { ideal: ideals[i], room: supplies[i] })
}

test "the largest remainders are rounded up" {
  expect apportion(10, in_tenths([46, 37, 17], [99, 99, 99]), 10) == [4, 4, 2]
}

test "a tie goes to the earlier part" {
  expect apportion(1, in_tenths([5, 5], [9, 9]), 10) == [1, 0]
}

test "what one part can't supply is spread over the others" {
  expect apportion(12, in_tenths([60, 40, 20], [2, 99, 99]), 10) == [2, 6, 4]
  expect apportion(12, in_tenths([60, 40, 20], [2, 99, 2]), 10) == [2, 8, 2]
}

test "there may be nothing to share" { expect apportion(0, [], 1).is_empty() }

test "a part starts at its need, and the others give way equally" {
  var demands = in_tenths([60, 40, 20], [99, 99, 99])
  demands[2].need = 6
  expect apportion(12, demands, 10) == [4, 2, 6]
  expect apportion(6, demands, 10) == [0, 0, 6]
}
