// What the stages of the search have in common. None of them can reach the engine or the answer:
// they propose prices to a function, `miss_of`, and are told how far off the total was.

import ./invoice { Cents }

// A total minus the target, in cents.
pub type Miss = i128 where -0xffff_ffff_ffff_ffff <= it <= 0xffff_ffff_ffff_ffff

// A price for each adjustable line, and how the engine's total for them missed the target.
pub data Trial { prices: List<Cents>, miss: Miss }

// The prices that one line may be given.
pub data Band { low: Cents, high: Cents } where low <= high

// Why `miss_of` ends a search early.
pub type Stop = out_of_calls | engine_failed
