fn lever(room_down: Int, room_up: Int, effect: F64) -> Lever {
  Lever { line: 0, room_down, room_up, effect }
}

fn adjustable(weight: u64, tax_category: Int) -> Adjustable {
  Adjustable { steps: 500, step_size: 1, fineness: 1, weight, tax_category }
}

test "the rings hold every combination in the bands once, by size" {
  levers = [lever(2, 3, 1.0), lever(0, 1, 10.0), lever(4, 4, 100.0)]
  var ring: List<Combination> = [Combination { nudges: [], estimate: 0.0 }], seen = Set<List<Int>>()
  for size in 1..=9 {
    ring = one_step_larger(ring, levers, 1_000)
    for combination in ring {
      var steps = List.filled(3, 0)
      for each in combination.nudges { steps[each.lever] += each.steps }
      expect -2 <= steps[0] <= 3 and 0 <= steps[1] <= 1 and -4 <= steps[2] <= 4
      expect steps.sum(each => each.abs()) == size and not seen.has(steps)
      expect combination.estimate == F64(steps[0] + 10 * steps[1] + 100 * steps[2])
      seen.add(steps)
    }
  }

  expect seen.size == 6 * 2 * 9 - 1
}

test "a ring stops at its limit" {
  ring = [Combination { nudges: [], estimate: 0.0 }]
  expect one_step_larger(ring, List.filled(3, lever(5, 5, 1.0)), 4).size == 4
}

test "a line of another kind isn't crowded out by many alike ones" {
  var lines = List.filled(100, adjustable(2, tax_category: 0))
  lines.push(adjustable(3, tax_category: 0))
  lines.push(adjustable(2, tax_category: 1))
  expect choose_lines(lines).first_items(4) == [0, 101, 100, 1]
}
