// What the stages of the search have in common.

import ./invoice { Cents }

// A total minus the target, in cents.
pub type Miss = i128 where -0xffff_ffff_ffff_ffff <= it <= 0xffff_ffff_ffff_ffff

// A price for each adjustable line, and how the engine's total for them missed the target.
pub data Trial { prices: List<Cents>, miss: Miss }

// The prices that one line may be given.
pub data Band { low: Cents, high: Cents } where low <= high
