fn line(quantity: Quantity, price: Price, is_locked: Bool = false) -> LineItem {
  LineItem { price: price, quantity, tax_category: 7, is_locked }
}

test "locked, free and empty lines aren't adjustable" {
  lines = [line(1, 5.00, is_locked: true), line(2, 0), line(0, 5.00), line(-1.5, -3.00)]
  expect adjustable_lines(lines) == [Adjustable { steps: 300, weight: 1_500_000, tax_category: 7 }]
}

test "new prices go to the adjustable lines in order, and keep their signs" {
  lines = [line(2, 10.00), line(1, 5.00, is_locked: true), line(1, -3.00)]
  expect reprice(lines, [1100, 330]) == [line(2, 11.00), lines[1], line(1, -3.30)]
}

test "an invoice's own prices leave it as it is" (lines: List<LineItem>) {
  expect reprice(lines, adjustable_lines(lines).map(each => each.steps)) == lines
}

test "adjustment counts every unit, and a cut doesn't cancel a rise" {
  original = [line(3, 10.00), line(-0.5, 20.00)]
  expect adjustment(original, original) == 0
  expect adjustment(original, [line(3, 10.02), line(-0.5, 19.99)]) == 65_000_000_000
}
