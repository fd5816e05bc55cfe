// Strides along a path, until the total crosses the target or there's no use in going on.

part proofs/striding

import ./allowed { allows_scaling }
import ./effort { are_lowest, declined_high, declined_lowest, tried_high, tried_lowest }
import ./invoice { Steps }
import ./narrowing { bisect, blocked_borders_decline, close_in, look_back }
import ./paths {
  Path, Point, Position, ends_are_far, is_on_the_way, max_position, sizes_of, telling_change,
}
import ./pricer { Pricer }
import ./trial { Band, Miss, Trial, are_open_above, have_a_floor, lows_of }

type Stride = i128 where 1 <= it <= max_position

// What striding came to. A `limit` is the last draft that the engine priced, short of the target.
pub type Ending = crossing(Trial) | limit(Trial) | nothing

// Strides from `start` toward `end`, until it reaches the target.
pub fn find_crossing(path: Path, start: Point, end: Position, edit pricer: Pricer) -> Ending {
  proved require allows_scaling(pricer.request, path.base, path.bands)
  proved require start.is_known(path, pricer) and path.reaches(end)
  claim pricer.follows(old pricer, has_stopped: fails)
  claim if succeeds and result is :crossing(found) | :limit(found) {
    path.may_give(found.prices) and pricer.has_tried(found)
  }

  claim if succeeds and are_widest(path.bands, pricer) and start.position == path.origin() {
    if result is not :crossing(_) {
      stayed_short(path, end, start.trial.miss.sign(), pricer)
    } else {
      pricer.has_found_crossing()
    }
  }

  first_miss = start.trial.miss
  long_way: Stride = path.position_of(max(path.lead, path.steps_for(telling_change)))
  var near = copy start, stride: Stride = path.base.size
  var bends = path.bends(), has_closed_in = false
  while near.position != end {
    invariant near.is_known(path, pricer) and near.trial.miss.sign() == first_miss.sign()
    invariant is_on_the_way(start.position, near.position, end)
    invariant if has_closed_in { stride >= long_way }
    decreases 2 * max(end - near.position, near.position - end)
      + bends.size
      + if has_closed_in { 0 } else { 1 }

    reach: Position = end.clamp(near.position - stride, near.position + stride)
    bend = next_bend(bends, near.position, reach)
    position = bend else reach
    priced = path.visit(position, start, near, edit pricer)
    if priced is none and has_closed_in and bend is not none {
      bends.retain(other => other != position)
      continue
    }

    far = priced else close_in(path, near, position, edit pricer)
    miss = far.trial.miss
    if miss.sign() != first_miss.sign() { return :crossing(bisect(path, near, far, edit pricer)) }

    has_jumped_away = near.trial.miss.abs() <= min(first_miss.abs(), miss.abs() / 2)
    if has_jumped_away and look_back(path, near, far, edit pricer) is some(reached) {
      return :crossing(bisect(path, near, reached, edit pricer))
    }

    if far.position == near.position and stride >= long_way and bend is none {
      proof if are_widest(path.bands, pricer) { limit_is_as_far(path, near, position, pricer) }
      return :limit(near.trial)
    }

    proof if are_widest(path.bands, pricer) {
      ends_are_far(path, far.position, far.trial.prices, pricer.request.grid())
    }

    // Going on the wrong way would only hand the engine prices large enough to overflow it.
    has_gone_far = (far.position - start.position).abs() >= long_way
    if has_gone_far and miss.abs() >= first_miss.abs() { return :nothing }

    has_closed_in = far.position != position
    if has_closed_in {
      // There may be priced drafts past declined ones, as when a withholding brings the total back
      // within a limit. So after a decline, it looks from a long way off.
      stride = max(stride, long_way)
    } else if bend is none {
      stride = next_stride(stride, near.trial.miss, miss)
    } else {
      stride = path.base.size  // The pace so far says nothing of the pace past a bend.
    }

    near = far
  }

  proof if are_widest(path.bands, pricer) {
    ends_are_far(path, end, near.trial.prices, pricer.request.grid())
  }

  :nothing
}

// Returns the first bend after `from`, on the way to `to`.
fn next_bend(bends: [i128], from: Position, to: Position) -> Position? {
  claim if result is some(bend) { bend != from and is_on_the_way(from, bend, to) }

  ahead = bends.filter(bend => from < bend <= to or to <= bend < from)
  try ahead.min_by(bend => (bend - from).abs())
}

// Strides grow, but only to half of what the last one suggests is left to the target. One that went
// well past the target could also pass a threshold, where the total falls short again.
fn next_stride(stride: Stride, miss_before: Miss, miss_after: Miss) -> Stride {
  longest = min(4 * stride, max_position)
  gain = miss_before.abs() - miss_after.abs()
  if gain <= 0 { return longest }

  // This is the miss times the stride over twice the gain, in parts that fit in 128 bits.
  miss = miss_after.abs()
  if miss >= 8 * gain { return longest }
  proof parts_of_stride_fit(miss, gain, stride)
  left = miss * (stride / gain) + miss * (stride % gain) / gain
  (left / 2).clamp(1, longest)
}
