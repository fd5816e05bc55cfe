// How many decimal places a price has. Amounts here are in millionths.

pub type Places = Int where 2 <= it <= 6

// A stage of the search is known by the places that it works at.
pub type Stage = Places

pub const first_stage = 2
pub const last_stage = 6

// What a step in a price's last place is worth.
pub type StepSize = Int where 1 <= it <= 10_000

pub table step_size_of(places: Places) -> StepSize {
  2 => 10_000
  3 => 1_000
  4 => 100
  5 => 10
  6 => 1
}

// Trailing zeros aren't used places, but every price has two.
pub fn places_used(price: Int) -> Places {
  claim place_value(result) == last_place_value(price)

  if price % 10_000 == 0 { return 2 }
  if price % 1_000 == 0 { return 3 }
  if price % 100 == 0 { return 4 }
  if price % 10 == 0 { 5 } else { 6 }
}

// Claims use these two, so that a slip in those above can't change what they say.
pub spec fn place_value(place: Int) -> Int {
  match place {
    3 => 1_000
    4 => 100
    5 => 10
    6 => 1
    else => 10_000
  }
}

pub spec fn last_place_value(price: Int) -> Int {
  opaque

  claim is_place_value(result)

  if price % 10 != 0 { return 1 }
  if price % 100 != 0 { return 10 }
  if price % 1_000 != 0 { return 100 }
  if price % 10_000 != 0 { 1_000 } else { 10_000 }
}

pub spec fn is_place_value(size: Int) -> Bool { size is 1 | 10 | 100 | 1_000 | 10_000 }
