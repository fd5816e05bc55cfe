// Halves a stretch of a path, down to where the total crosses the target or declined drafts begin.

part proofs/narrowing

import ./allowed { allows_scaling }
import ./effort { borders_decline }
import ./invoice { Steps }
import ./paths { Path, Point, Position, is_on_the_way, steps_are_small }
import ./pricer { Pricer }
import ./trial { Trial, are_open_above }

// Halves the way from `priced` to a position that the engine declined, until a priced point is next
// to a declined one. Returns the priced one.
pub fn close_in(path: Path, priced: Point, declined: Position, edit pricer: Pricer) -> Point {
  proved require allows_scaling(pricer.request, path.base, path.bands)
  proved require priced.is_known(path, pricer) and path.is_declined_at(declined, pricer)
  claim pricer.follows(old pricer, has_stopped: fails)
  claim if succeeds {
    result.is_known(path, pricer)
      and is_on_the_way(priced.position, result.position, declined)
      and (if priced.position != declined {
        result.position != declined and result.is_blocked(declined, path, pricer)
      })
  }

  claim if succeeds and result.position == priced.position { result.trial == priced.trial }

  var near = priced, far = declined
  while (far - near.position).abs() > 1 {
    invariant near.is_known(path, pricer) and path.is_declined_at(far, pricer)
    invariant is_on_the_way(priced.position, near.position, far)
      and is_on_the_way(priced.position, far, declined)

    halfway = (near.position + far) / 2
    if path.visit(halfway, near, near, edit pricer) is some(point) {
      near = point
    } else {
      far = halfway
    }
  }

  near
}

// Returns the point halfway between two others, or if the engine declines that, another between
// them. Returns none if it finds only declined drafts there, right up to both.
fn point_between(path: Path, a: Point, b: Point, edit pricer: Pricer) -> Point? {
  proved require allows_scaling(pricer.request, path.base, path.bands)
  proved require a.is_known(path, pricer) and b.is_known(path, pricer)
  proved require (a.position - b.position).abs() > 1
  claim pricer.follows(old pricer, has_stopped: fails)
  claim if succeeds {
    match result {
      some(point) => point.is_known(path, pricer)
        and min(a.position, b.position) < point.position < max(a.position, b.position)
      none => a.is_blocked(b.position, path, pricer) and b.is_blocked(a.position, path, pricer)
    }
  }

  halfway = (a.position + b.position) / 2
  if path.visit(halfway, a, b, edit pricer) is some(point) { return point }

  from_a = close_in(path, a, halfway, edit pricer)
  if from_a.position != a.position { return from_a }

  from_b = close_in(path, b, halfway, edit pricer)
  if from_b.position != b.position { from_b } else { none }
}

// The total was near the target at `short`, and has jumped away by `past`. This closes in on the
// jump, and returns a point on the way that reaches the target, if it meets one.
pub fn look_back(path: Path, short: Point, past: Point, edit pricer: Pricer) -> Point? {
  proved require allows_scaling(pricer.request, path.base, path.bands)
  proved require short.is_known(path, pricer) and past.is_known(path, pricer)
  claim pricer.follows(old pricer, has_stopped: fails)
  claim if succeeds and result is some(reached) {
    reached.is_known(path, pricer)
      and reached.trial.miss.sign() != short.trial.miss.sign()
      and reached.position != short.position
  }

  var near = short, far = past
  while (far.position - near.position).abs() > 1 {
    invariant min(short.position, far.position)
      <= near.position
      <= max(short.position, far.position)

    middle = try point_between(path, near, far, edit pricer)
    if middle.trial.miss.sign() != near.trial.miss.sign() { return middle }
    if middle.trial.miss.abs() <= near.trial.miss.abs() { near = middle } else { far = middle }
  }

  none
}

// Narrows a stretch that falls short of the target at one end, and reaches it at the other, to one
// step on one line. It goes on past an exact total, since prices nearer the start may be exact too.
// If declined drafts hide the crossing, it narrows the stretch to those.
pub fn bisect(path: Path, take short: Point, take reached: Point, edit pricer: Pricer) -> Trial {
  proved require allows_scaling(pricer.request, path.base, path.bands)
  proved require short.is_known(path, pricer) and reached.is_known(path, pricer)
  proved require short.trial.miss.sign() != reached.trial.miss.sign()
    and short.position != reached.position
  claim pricer.follows(old pricer, has_stopped: fails)
  claim if succeeds { path.may_give(result.prices) and pricer.has_tried(result) }
  claim if succeeds and are_open_above(path.bands) { pricer.has_found_crossing() }

  var near = short, far = reached
  while (far.position - near.position).abs() > 1 {
    // The total crosses the target somewhere between the two.
    invariant near.trial.miss.sign() != far.trial.miss.sign() and near.position != far.position

    middle = point_between(path, near, far, edit pricer) else break
    if middle.trial.miss.sign() == near.trial.miss.sign() { near = middle } else { far = middle }
  }

  proof if are_open_above(path.bands) { neighbors_cross(path, near, far, pricer) }
  if far.trial.miss.abs() < near.trial.miss.abs() { far.trial } else { near.trial }
}
