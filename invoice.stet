// An invoice's lines, and the one way in which the library changes them.

part proofs/invoice

import ./places {
  Stage, StepSize, first_stage, is_place_value, last_place_value, place_value, places_used,
  step_size_of,
}

// This limit, and those on a price and a quantity, keep the library's own arithmetic exact.
export const max_lines = 1_000_000

// In millionths, so it's also the most steps that a price can have.
pub const max_price = 10_000_000_000_000_000

pub type Money = Decimal(2)
pub type Decimal6 = Decimal(6)

// From C, this is in millionths. It's negative for a discount.
pub type Price = Decimal6 where -10_000_000_000 <= it <= 10_000_000_000

// From C, this is in millionths. It's negative for a return.
pub type Quantity = Decimal6 where -1_000_000_000 <= it <= 1_000_000_000

// Zero is what C leaves in a field that isn't set. An Int would make each draft a fifth larger.
pub type PlacesOrZero = i32 where it == 0 or 2 <= it <= 6

pub data LineItem {
  // The price of one unit, in millionths. Only the engine knows whether it includes any tax.
  // Price's range is written in whole money, so from C it's within 10^16 of zero.
  price: Price,
  // The number of units, in millionths.
  // Quantity's range is written in whole units, so from C it's within 10^15 of zero.
  quantity: Quantity,
  // Whatever number the engine knows this line's taxes and withholdings by.
  tax_category: Int,
  // Whether the price has to stay as it is.
  is_locked: Bool,
  // How many decimal places the price may have, from 2 to 6. If it's left unset, that's 2.
  // The original price can't use more than that either, even if it's locked.
  max_places: PlacesOrZero = 0,
  // The lowest that the price may go, in millionths. If it's left unset, as 0, there's no floor.
  // It can't be negative or above the price, or use more places than the line allows.
  floor: Price = 0,
}
  where places_used(price.units) <= max(max_places, 2)
    and (floor == 0 or (0 < floor <= price and places_used(floor.units) <= max(max_places, 2)))

// A price without its sign, as a number of steps in its last place. The search only deals in these,
// so it can't make a line free, or turn a charge into a discount.
pub type Steps = Int where 1 <= it <= max_price

pub type Weight = u64 where it >= 1
pub type Fineness = Int where 1 <= it <= 10_000

// What one stage of the search is told about a line whose price it may change.
pub data Adjustable {
  steps: Steps,
  // Its floor, rounded up to a step. That's one step if it has none.
  floor: Steps = 1,
  step_size: StepSize,
  // How many steps make one in the last place that the line starts with.
  fineness: Fineness,
  // How far a step moves the line's amount, in millionths of a millionth.
  weight: Weight,
  // Whether its amount is negative, as a discount's or a return's is.
  is_credit: Bool = false,
  tax_category: Int,
}

pub fn Adjustable.most_steps(self) -> Steps { max_price / @step_size }

// A free line has no proportion to keep, and a line of no units has no amount to change.
fn LineItem.is_adjustable(self) -> Bool { not @is_locked and @price != 0 and @quantity != 0 }

// The same test for claims, so that a slip in that one can't change what they say.
spec fn LineItem.may_change(self) -> Bool {
  not (@is_locked or @price.units == 0 or @quantity.units == 0)
}

// A line has the stage's places, but no fewer than it starts with, and no more than it allows.
fn LineItem.step_size(self, stage: Stage) -> StepSize {
  claim result == @step_in(stage)

  allowed = max(Int(@max_places), 2)
  step_size_of(if stage >= allowed { allowed } else { max(stage, places_used(@price.units)) })
}

// The same, for claims.
pub spec fn LineItem.step_in(self, stage: Int) -> Int {
  claim is_place_value(result)
  claim @price.units.abs() / result * result == @price.units.abs()

  min(last_place_value(@price.units), max(place_value(stage), place_value(@max_places)))
}

// The lowest price that the line's own floor allows, in a stage's steps.
fn LineItem.floor_steps(self, stage: Stage) -> Steps {
  claim result == @lowest_in(stage)

  if @floor == 0 { 1 } else { @floor.units.ceil_div(@step_size(stage)) }
}

// The same, for claims.
pub spec fn LineItem.lowest_in(self, stage: Int) -> Int {
  opaque

  claim (result - 1) * @step_in(stage) < max(@floor.units, 1) <= result * @step_in(stage)
  claim result >= 1 and (@floor > 0 or result == 1)
  claim if @price != 0 { result <= @price.units.abs() / @step_in(stage) }

  (max(@floor.units, 1) - 1) / @step_in(stage) + 1
}

pub fn LineItem.gains_a_place(self, stage: Stage) -> Bool {
  claim result == (@may_change() and @step_in(stage) != @step_in(stage - 1))

  stage <= @max_places and places_used(@price.units) < stage and @is_adjustable()
}

pub spec fn changeable(lines: [LineItem]) -> [LineItem] {
  claim result.size <= lines.size

  lines.filter(line => line.may_change())
}

// The prices that may change, in millionths and without their signs.
pub spec fn adjustable_prices(lines: [LineItem]) -> [Int] {
  changeable(lines).map(line => line.price.units.abs())
}

// The same prices, in a stage's steps.
pub spec fn adjustable_steps(lines: [LineItem], stage: Int) -> [Int] {
  changeable(lines).map(line => line.price.units.abs() / line.step_in(stage))
}

pub spec fn step_sizes(lines: [LineItem], stage: Int) -> [Int] {
  changeable(lines).map(line => line.step_in(stage))
}

pub spec fn in_millionths(prices: [Int], sizes: [Int]) -> [Int] {
  range_list(0, min(prices.size, sizes.size)).map(i => prices[i] * sizes[i])
}

pub fn adjustable_lines(lines: [LineItem], stage: Stage) -> List<Adjustable> {
  claim describes(result, lines, stage)

  lines.filter(line => line.is_adjustable()).map(line => {
    step_size = line.step_size(stage)
    Adjustable {
      steps: line.price.units.abs() / step_size,
      floor: line.floor_steps(stage),
      step_size,
      fineness: line.step_size(first_stage) / step_size,
      weight: u64(line.quantity.units.abs()) * u64(step_size),
      is_credit: (line.price < 0) != (line.quantity < 0),
      tax_category: line.tax_category,
    }
  })
}

pub spec fn describes(adjustable: [Adjustable], lines: [LineItem], stage: Int) -> Bool {
  adjustable.size == changeable(lines).size and every i, line in changeable(lines) {
    adjustable[i].step_size == line.step_in(stage)
      and adjustable[i].steps == line.price.units.abs() / line.step_in(stage)
      and adjustable[i].steps * adjustable[i].step_size == line.price.units.abs()
      and adjustable[i].floor == line.lowest_in(stage) <= adjustable[i].steps
      and is_place_value(adjustable[i].step_size)
      and adjustable[i].fineness * line.step_in(stage) == last_place_value(line.price.units)
  }
}

// Returns the lines with new prices. `prices` has one for each of `adjustable_lines(lines, stage)`.
pub fn reprice(lines: [LineItem], stage: Stage, prices: [Steps]) -> List<LineItem> {
  spec wanted = in_millionths(prices, step_sizes(lines, stage))
  proved require prices.size == changeable(lines).size
  proved require every i, line in changeable(lines) { line.floor.units <= wanted[i] <= max_price }
  claim result.size == lines.size and keeps_terms(lines, result)
  claim every i, line in result { fits_stage(lines[i], line, stage) }
  claim adjustable_prices(result) == wanted
  claim if prices == adjustable_steps(lines, stage) { result == lines }

  var draft = List<LineItem>(), used = 0
  draft.reserve(lines.size)
  for at, line in lines {
    invariant used == changeable(lines[..at]).size <= prices.size
    invariant draft.size == at and every i, now in draft {
      keeps_line_terms(lines[i], now) and fits_stage(lines[i], now, stage)
    }

    invariant adjustable_prices(draft) == wanted[..used]
    invariant if prices == adjustable_steps(lines, stage) { draft == lines[..at] }

    if line.is_adjustable() {
      proof changeable_at(lines, at)
      prove wanted[used] == prices[used] * line.step_in(stage)
      repriced = line.with_price(prices[used], stage)
      proof prices_with_one_more(draft, repriced)
      draft.push(repriced)
      used += 1
    } else {
      draft.push(line)
    }
  }

  draft
}

fn LineItem.with_price(self, steps: Steps, stage: Stage) -> LineItem {
  spec wanted = steps * @step_in(stage)
  proved require @may_change() and @floor.units <= wanted <= max_price
  claim result.price.units.abs() == wanted
  claim result.may_change() and keeps_line_terms(self, result) and fits_stage(self, result, stage)
  claim if steps == @price.units.abs() / @step_in(stage) { result == self }

  size = steps * @step_size(stage)
  LineItem { ..self, price: Decimal6.units(if @price < 0 { -size } else { size }) }
}

// The price has no more places than the stage works at, or else than the line started with.
pub spec fn fits_stage(was: LineItem, now: LineItem, stage: Int) -> Bool {
  last_place_value(now.price.units) >= min(place_value(stage), last_place_value(was.price.units))
}

// The draft has the same lines in the same order. Only the prices of unlocked lines that have some
// units differ, and not in sign. No price has more places than its line allows, or is under its
// floor.
pub spec fn keeps_terms(original: [LineItem], draft: [LineItem]) -> Bool {
  opaque
  draft.size == original.size and every i, was in original { keeps_line_terms(was, draft[i]) }
}

spec fn keeps_line_terms(was: LineItem, now: LineItem) -> Bool {
  now.quantity == was.quantity
    and now.tax_category == was.tax_category
    and now.max_places == was.max_places
    and now.floor == was.floor
    and now.is_locked == was.is_locked
    and (not was.is_locked or now.price == was.price)
    and (was.quantity != 0 or now.price == was.price)
    and (now.price > 0) == (was.price > 0)
    and (now.price < 0) == (was.price < 0)
    and last_place_value(now.price.units) >= place_value(was.max_places)
    and (was.floor == 0 or now.price >= was.floor)
}

// Returns how much money the draft moves before tax, in millionths of a millionth. A rise on one
// line doesn't cancel a cut on another.
pub fn adjustment(original: [LineItem], draft: [LineItem]) -> i128 {
  require draft.size == original.size <= max_lines
  claim result == money_moved(original, draft)

  var sum: i128 = 0
  for i, line in original {
    // No line adds more than the largest change of price times the largest quantity.
    invariant 0 <= sum <= i * 2 * max_price * 1_000_000_000_000_000
    invariant sum == range_list(0, i).sum(done => moved_on_line(original[done], draft[done]))

    change = draft[i].price.units - line.price.units
    sum += i128(change.abs()) * line.quantity.units.abs()
  }

  sum
}

// The same measure in the words of README.md, for claims.
pub spec fn money_moved(original: [LineItem], draft: [LineItem]) -> Int {
  opaque
  range_list(0, min(original.size, draft.size)).sum(i => moved_on_line(original[i], draft[i]))
}

spec fn moved_on_line(was: LineItem, now: LineItem) -> Int {
  moved = (now.price.units - was.price.units) * was.quantity.units
  max(moved, -moved)
}
