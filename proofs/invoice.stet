// Where a line comes among those that may change.

part of invoice

pub proof fn changeable_by_last(lines: [LineItem]) {
  require lines.size > 0

  spec last = lines[lines.size - 1]
  claim changeable(lines)
    == changeable(lines[..lines.size - 1]) + if last.may_change() { [last] } else { [] }
}

proof fn changeable_at(lines: [LineItem], at: Size) {
  require at < lines.size and lines[at].may_change()

  spec earlier = changeable(lines[..at]).size
  claim earlier < changeable(lines).size and changeable(lines)[earlier] == lines[at]
}

proof fn prices_with_one_more(lines: [LineItem], last: LineItem) {
  claim adjustable_prices(lines + [last])
    == adjustable_prices(lines) + if last.may_change() { [last.price.units.abs()] } else { [] }
}
