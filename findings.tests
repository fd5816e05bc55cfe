import ./invoice { Price }

fn priced(price: Price, total: Money) -> Invoice {
  Invoice {
    lines: [
      LineItem { price: price, quantity: 1, tax_category: 0, is_locked: false, max_places: 6 },
    ],
    total,
  }
}

// The original price is 10.00, and the target is 20.00.
fn outcome_of(invoices: [Invoice]) -> Outcome {
  original = priced(10.00, 11.60).lines
  var findings = Findings(20.00)
  for each in invoices { findings.record(original, each) }
  findings.outcome()
}

test "the exact invoice with the least adjustment wins, wherever it comes" {
  var invoices = [priced(10.05, 20.00), priced(9.91, 20.00), priced(10.00, 19.99)]
  invoices.swap(0, each(0..3))
  expect outcome_of(invoices) == :exact(priced(10.05, 20.00))
}

test "of two exact invoices with equal adjustments, the first stays" {
  expect outcome_of([priced(10.05, 20.00), priced(9.95, 20.00)]) == :exact(priced(10.05, 20.00))
}

test "a total that's a cent off isn't exact, and each side keeps its nearest" {
  below = priced(17.23, 19.99)
  above = priced(17.25, 20.01)
  invoices = [priced(17.00, 19.72), above, below, priced(17.22, 19.98), priced(18.00, 20.88)]
  expect outcome_of(invoices) == :nearest(Nearest { below, above })
}

test "of two equally near totals, the one with less adjustment is kept" {
  invoices = [priced(12.00, 21.00), priced(11.00, 21.00), priced(13.00, 21.00)]
  expect outcome_of(invoices) == :nearest(Nearest { below: none, above: invoices[1] })
}

test "of equally near totals, the earlier stage wins before the smaller adjustment does" {
  total: Money = each(19.99, 20.01)
  var invoices = [priced(10.003, total), priced(10.0001, total), priced(10.004, total)]
  invoices.swap(0, each(0..3))
  expect outcome_of(invoices) is :nearest(sides)
    and (sides.below else sides.above) == priced(10.003, total)
}

test "of exact invoices, the smaller adjustment wins whatever its places" {
  invoices = [priced(10.01, 20.00), priced(10.009, 20.00), priced(10.02, 20.00)]
  expect outcome_of(invoices) == :exact(invoices[1])
}
