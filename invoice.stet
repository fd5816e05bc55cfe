// An invoice's lines, and the one way in which the library changes them.

// This limit, and those on a price and a quantity, keep the library's own arithmetic exact.
export const max_lines = 1_000_000
pub const max_steps = 1_000_000_000_000

// These are in millionths.
pub const max_price = 10_000_000_000_000_000
const cent = 10_000

pub type Money = Decimal(2)
pub type Decimal6 = Decimal(6)

// From C, this is in millionths. It's negative for a discount.
pub type Price = Decimal6 where -10_000_000_000 <= it <= 10_000_000_000

// From C, this is in millionths. It's negative for a return.
pub type Quantity = Decimal6 where -1_000_000_000 <= it <= 1_000_000_000

pub data LineItem {
  // The price of one unit, in millionths. Only the engine knows whether it includes any tax.
  // Price's range is written in whole money, so from C it's within 10^16 of zero.
  price: Price,
  // The number of units, in millionths.
  // Quantity's range is written in whole units, so from C it's within 10^15 of zero.
  quantity: Quantity,
  // Whatever number the engine knows this line's taxes and withholdings by.
  tax_category: Int,
  // Whether the price has to stay as it is.
  is_locked: Bool,
} where price.units % cent == 0

// A price without its sign, as a number of steps in its last place. The search only deals in these,
// so it can't make a line free, or turn a charge into a discount.
pub type Steps = Int where 1 <= it <= max_steps

pub type Weight = Int where it >= 1

// What the search is told about a line whose price it may change.
pub data Adjustable {
  steps: Steps,
  // The quantity in millionths, without its sign.
  weight: Weight,
  tax_category: Int,
}

// A free line has no proportion to keep, and a line of no units has no amount to change.
fn LineItem.is_adjustable(self) -> Bool { not @is_locked and @price != 0 and @quantity != 0 }

// The same test for claims, so that a slip in that one can't change what they say.
spec fn LineItem.may_change(self) -> Bool {
  not (@is_locked or @price.units == 0 or @quantity.units == 0)
}

// The prices that may change, in order and without their signs.
pub spec fn adjustable_steps(lines: [LineItem]) -> [Int] {
  claim result.size <= lines.size

  lines.filter(line => line.may_change()).map(line => line.price.units.abs() / cent)
}

pub proof fn steps_by_last(lines: [LineItem]) {
  require lines.size > 0

  spec last = lines[lines.size - 1]
  claim adjustable_steps(lines)
    == adjustable_steps(lines[..lines.size - 1])
      + if last.may_change() { [last.price.units.abs() / cent] } else { [] }
}

pub fn adjustable_lines(lines: [LineItem]) -> List<Adjustable> {
  claim result.map(line => Int(line.steps)) == adjustable_steps(lines)

  lines.filter(line => line.is_adjustable()).map(line => Adjustable {
    steps: line.price.units.abs() / cent,
    weight: line.quantity.units.abs(),
    tax_category: line.tax_category,
  })
}

// Returns the lines with new prices. `prices` has one for each of `adjustable_lines(lines)`.
pub fn reprice(lines: [LineItem], prices: [Steps]) -> List<LineItem> {
  proved require prices.size == adjustable_steps(lines).size
  claim result.size == lines.size and keeps_terms(lines, result)
  claim adjustable_steps(result) == prices
  claim if prices == adjustable_steps(lines) { result == lines }

  var draft = List<LineItem>(), used = 0
  draft.reserve(lines.size)
  for at, line in lines {
    invariant used == adjustable_steps(lines[..at]).size <= prices.size
    invariant adjustable_steps(draft) == prices[..used]
    invariant if prices == adjustable_steps(lines) { draft == lines[..at] }

    if line.is_adjustable() {
      steps = if line.price < 0 { -prices[used] } else { prices[used] }
      draft.push(LineItem { ..line, price: Decimal6.units(steps * cent) })
      used += 1
    } else {
      draft.push(line)
    }
  }

  draft
}

// The draft has the same lines in the same order. Only the prices of unlocked lines that have some
// units differ, and not in sign.
pub spec fn keeps_terms(original: [LineItem], draft: [LineItem]) -> Bool {
  opaque
  draft.size == original.size and every i in 0..original.size {
    draft[i].quantity == original[i].quantity
      and draft[i].tax_category == original[i].tax_category
      and draft[i].is_locked == original[i].is_locked
      and (not original[i].is_locked or draft[i].price == original[i].price)
      and (original[i].quantity != 0 or draft[i].price == original[i].price)
      and (draft[i].price > 0) == (original[i].price > 0)
      and (draft[i].price < 0) == (original[i].price < 0)
  }
}

// Returns how much money the draft moves before tax, in millionths of a millionth. A rise on one
// line doesn't cancel a cut on another.
pub fn adjustment(original: [LineItem], draft: [LineItem]) -> i128 {
  require draft.size == original.size <= max_lines
  claim result == money_moved(original, draft)

  var sum: i128 = 0
  for i, line in original {
    // No line adds more than the largest change of price times the largest quantity.
    invariant 0 <= sum <= i * 2 * max_price * 1_000_000_000_000_000

    change = draft[i].price.units - line.price.units
    sum += i128(change.abs()) * line.quantity.units.abs()
  }

  sum
}

// The same measure in the words of NOTES.md, for claims.
pub spec fn money_moved(original: [LineItem], draft: [LineItem]) -> Int {
  opaque
  range_list(0, min(original.size, draft.size)).sum(i => {
    moved = (draft[i].price.units - original[i].price.units) * original[i].quantity.units
    max(moved, -moved)
  })
}
