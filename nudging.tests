import ./helpers { line }
import ./invoice { LineItem, adjustable_lines }
import ./bands { widest_bands }

fn lever(room_down: Int, room_up: Int, effect: Effect) -> Lever {
  Lever { line: 0, notch: 1, room_down, room_up, effect }
}

fn adjustable(weight: u64, tax_category: Int) -> Adjustable {
  Adjustable { steps: 500, step_size: 1, fineness: 1, weight, tax_category }
}

test "the rings hold every combination in the bands once, by size" {
  levers = [lever(2, 3, 1), lever(0, 1, 10), lever(4, 4, 100)]
  var ring: List<Combination> = [Combination { nudges: [], estimate: 0 }], seen = Set<List<Int>>()
  for size in 1..=9 {
    ring = one_notch_larger(ring, levers, 1_000)
    for combination in ring {
      var notches = List.filled(3, 0)
      for each in combination.nudges { notches[each.lever] += each.notches }
      expect -2 <= notches[0] <= 3 and 0 <= notches[1] <= 1 and -4 <= notches[2] <= 4
      expect notches.sum(each => each.abs()) == size and not seen.has(notches)
      expect combination.estimate == notches[0] + 10 * notches[1] + 100 * notches[2]
      seen.add(notches)
    }
  }

  expect seen.size == 6 * 2 * 9 - 1
}

test "a ring of combinations stops at its limit" {
  ring = [Combination { nudges: [], estimate: 0 }]
  expect one_notch_larger(ring, List.filled(3, lever(5, 5, 1)), 4).size == 4
}

test "a line of another kind isn't crowded out by many alike ones" {
  var lines = List.filled(100, adjustable(2, tax_category: 0))
  lines.push(adjustable(3, tax_category: 0))
  lines.push(adjustable(2, tax_category: 1))
  expect choose_lines(lines, widest_bands(lines, 200)).first_items(4) == [0, 101, 100, 1]
}

test "the finest notch moves an amount by up to a cent, and is no more than the line's first step" {
  fine = Adjustable { ..adjustable(1, tax_category: 0), fineness: 10_000 }
  weights: List<Weight> = [1, 1_000_000, 3_000_000, 850_500_000, 1_000_000_000_000]
  expect weights.map(weight => Int(finest_notch(Adjustable { ..fine, weight })))
    == [10_000, 10_000, 3_333, 11, 1]
}

test "coarser grains are only tried for a fine original price or a small quantity" {
  (item, grains): (LineItem, List<Grain>) = each(
    (line(1, 100.00, max_places: 6), [:steps]),
    (line(0.25, 100.00, max_places: 6), [:steps]),
    (line(144, 100.00, max_places: 6), [:steps]),
    (line(0.2, 100.00), [:steps, :cents_of_amount]),
    (line(1, 86.2069, max_places: 6), [:steps, :cents_of_amount]),
    (line(3, 86.2069, max_places: 6), [:steps, :cents_of_amount, :cents_of_price]),
    (line(144, 86.2069, max_places: 6), [:steps, :cents_of_price]),
  )

  lines = adjustable_lines([item], each(2, 6))
  expect grains_for([0], lines, widest_bands(lines, 200)) == grains
}
