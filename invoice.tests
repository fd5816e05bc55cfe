import ./samples { AnyLine }

fn line(quantity: Quantity, price: Price, is_locked: Bool = false) -> LineItem {
  LineItem { price: price, quantity, tax_category: 7, is_locked }
}

test "locked, free and empty lines aren't adjustable" {
  lines = [line(1, 5.00, is_locked: true), line(2, 0), line(0, 5.00), line(-1.5, -3.00)]
  expect adjustable_lines(lines, 2) == [
    Adjustable {
      steps: 300,
      step_size: 10_000,
      fineness: 1,
      weight: 15_000_000_000,
      tax_category: 7,
    },
  ]
}

test "discounts and returns are credits, but a returned discount isn't" {
  lines = [line(1, 5.00), line(1, -5.00), line(-1, 5.00), line(-1, -5.00)]
  expect adjustable_lines(lines, 2).map(each => each.is_credit) == [false, true, true, false]
}

test "new prices go to the adjustable lines in order, and keep their signs" {
  lines = [line(2, 10.00), line(1, 5.00, is_locked: true), line(1, -3.00)]
  expect reprice(lines, 2, [1100, 330]) == [line(2, 11.00), lines[1], line(1, -3.30)]
}

test "an invoice's own prices leave it as it is" (drawn: List<AnyLine>, stage: Stage) {
  lines = drawn.map(each => each.item())
  expect reprice(lines, stage, adjustable_lines(lines, stage).map(each => each.steps)) == lines
}

test "adjustment counts every unit, and a cut doesn't cancel a rise" {
  original = [line(3, 10.00), line(-0.5, 20.00)]
  expect adjustment(original, original) == 0
  expect adjustment(original, [line(3, 10.02), line(-0.5, 19.99)]) == 65_000_000_000
}

test "a line has the stage's places, but no fewer than it starts with or more than it allows" {
  lines = [
    line(1, 24.37),
    LineItem { ..line(1, 24.37), max_places: 6 },
    LineItem { ..line(1, 0), price: -0.0035, max_places: 5 },
  ]
  sizes = [2, 3, 4, 5, 6].map(stage => lines.map(each => Int(each.step_size(stage))))
  expect sizes.map(row => row[0]) == [10_000, 10_000, 10_000, 10_000, 10_000]
  expect sizes.map(row => row[1]) == [10_000, 1_000, 100, 10, 1]
  expect sizes.map(row => row[2]) == [100, 100, 100, 10, 10]
}
