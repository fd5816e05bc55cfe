// Strides along a path, until the total crosses the target or there's no use in going on.

part proofs/striding

import ./allowed { allows_scaling }
import ./effort { are_lowest, declined_high, declined_lowest, tried_high, tried_lowest }
import ./invoice { Steps }
import ./narrowing { bisect, blocked_borders_decline, close_in, look_back }
import ./paths {
  Path, Point, Position, ends_are_far, is_on_the_way, max_position, sizes_of, telling_change,
}
import ./pricer { Pricer }
import ./trial { Band, Miss, Trial, are_open_above, have_a_floor, lows_of }

type Stride = i128 where 1 <= it <= max_position

// There may be priced drafts past declined ones, as when a withholding brings the total back within
// a limit. So a decline is followed by a leap, which looks from a long way off.
type Pace = walk(Stride) | leap(Stride)

fn Pace.stride(self) -> Stride {
  match self {
    :walk(stride) | :leap(stride) => stride
  }
}

// Where one stride was aimed, and how far it got. It only falls short if the engine declined there.
type Leg { aim: Position, is_to_bend: Bool, far: Point }

// What striding came to. A `limit` is the last draft that the engine priced, short of the target.
pub type Ending = crossing(Trial) | limit(Trial) | nothing

// Strides from `start` toward `end`, until it reaches the target.
pub fn find_crossing(path: Path, start: Point, end: Position, edit pricer: Pricer) -> Ending {
  proved require allows_scaling(pricer.request, path.base, path.bands)
  proved require start.is_known(path, pricer) and path.reaches(end)
  claim pricer.follows(old pricer, has_stopped: fails)
  claim if succeeds and result is :crossing(found) | :limit(found) {
    path.may_give(found.prices) and pricer.has_tried(found)
  }

  claim if succeeds and are_widest(path.bands, pricer) and start.position == path.origin() {
    if result is not :crossing(_) {
      stayed_short(path, end, start.trial.miss.sign(), pricer)
    } else {
      pricer.has_found_crossing()
    }
  }

  first_miss = start.trial.miss
  long_way: Stride = path.position_of(max(path.lead, path.steps_for(telling_change)))
  var near = copy start, pace = Pace.walk(path.base.size), bends = path.bends()
  while near.position != end {
    invariant near.is_known(path, pricer) and near.trial.miss.sign() == first_miss.sign()
    invariant is_on_the_way(start.position, near.position, end)
    invariant if pace is :leap(length) { length >= long_way }
    decreases 2 * max(end - near.position, near.position - end)
      + if pace is :walk(_) { 1 } else { 0 }

    stride = pace.stride()
    reach: Position = end.clamp(near.position - stride, near.position + stride)
    leg = match pace {
      :walk(_) => walk(path, start, near, reach, bends, edit pricer)
      :leap(_) => leap(path, start, near, reach, edit bends, edit pricer)
    }

    if crossing_between(path, near, leg.far, first_miss, edit pricer) is some(found) {
      return :crossing(found)
    }

    if leg.far.position == near.position and stride >= long_way and not leg.is_to_bend {
      proof if are_widest(path.bands, pricer) { limit_is_as_far(path, near, leg.aim, pricer) }
      return :limit(near.trial)
    }

    proof if are_widest(path.bands, pricer) {
      ends_are_far(path, leg.far.position, leg.far.trial.prices, pricer.request.grid())
    }

    // Going on the wrong way would only hand the engine prices large enough to overflow it.
    has_gone_far = (leg.far.position - start.position).abs() >= long_way
    if has_gone_far and leg.far.trial.miss.abs() >= first_miss.abs() { return :nothing }

    pace = if leg.far.position != leg.aim {
      :leap(max(stride, long_way))
    } else if leg.is_to_bend {
      :walk(path.base.size)  // The pace so far says nothing of the pace past a bend.
    } else {
      :walk(next_stride(stride, near.trial.miss, leg.far.trial.miss))
    }

    near = take leg.far
  }

  proof if are_widest(path.bands, pricer) {
    ends_are_far(path, end, near.trial.prices, pricer.request.grid())
  }

  :nothing
}

// Goes from `near` to `reach`, or to the first bend on the way. If the engine declines that, it
// goes as far as the engine allows.
fn walk(
  path: Path,
  start: Point,
  near: Point,
  reach: Position,
  bends: [i128],
  edit pricer: Pricer,
) -> Leg {
  proved require allows_scaling(pricer.request, path.base, path.bands)
  proved require start.is_known(path, pricer) and near.is_known(path, pricer)
  proved require path.reaches(reach) and reach != near.position
  claim pricer.follows(old pricer, has_stopped: fails)
  claim if succeeds { result.leads_from(near, reach, path, pricer) }

  bend = next_bend(bends, near.position, reach)
  aim = bend else reach
  far = path.visit(aim, start, near, edit pricer) else close_in(path, near, aim, edit pricer)
  Leg { aim, is_to_bend: bend is not none, far }
}

// The same, but it passes over the bends that the engine declines, and forgets them.
fn leap(
  path: Path,
  start: Point,
  near: Point,
  reach: Position,
  edit bends: List<i128>,
  edit pricer: Pricer,
) -> Leg {
  proved require allows_scaling(pricer.request, path.base, path.bands)
  proved require start.is_known(path, pricer) and near.is_known(path, pricer)
  proved require path.reaches(reach) and reach != near.position
  claim pricer.follows(old pricer, has_stopped: fails)
  claim if succeeds { result.leads_from(near, reach, path, pricer) }
  claim if succeeds and result.is_to_bend { result.far.position == result.aim }

  while next_bend(bends, near.position, reach) is some(bend) {
    decreases bends.size

    if path.visit(bend, start, near, edit pricer) is some(far) {
      return Leg { aim: bend, is_to_bend: true, far }
    }

    bends.retain(other => other != bend)
  }

  walk(path, start, near, reach, [], edit pricer)
}

// Returns where the total crosses the target, if it did on the way from `near` to `far`. It may
// have done so and jumped away again, as at a withholding's threshold.
fn crossing_between(
  path: Path,
  near: Point,
  far: Point,
  first_miss: Miss,
  edit pricer: Pricer,
) -> Trial? {
  proved require allows_scaling(pricer.request, path.base, path.bands)
  proved require near.is_known(path, pricer) and far.is_known(path, pricer)
  proved require far.position != near.position or far.trial == near.trial
  claim pricer.follows(old pricer, has_stopped: fails)
  claim if succeeds {
    match result {
      some(found) => path.may_give(found.prices)
        and pricer.has_tried(found)
        and (if are_open_above(path.bands) { pricer.has_found_crossing() })
      none => far.trial.miss.sign() == near.trial.miss.sign()
    }
  }

  if far.trial.miss.sign() != near.trial.miss.sign() { return bisect(path, near, far, edit pricer) }

  has_jumped_away = near.trial.miss.abs() <= min(first_miss.abs(), far.trial.miss.abs() / 2)
  if not has_jumped_away { return none }

  reached = try look_back(path, near, far, edit pricer)
  bisect(path, near, reached, edit pricer)
}

// Returns the first bend after `from`, on the way to `to`.
fn next_bend(bends: [i128], from: Position, to: Position) -> Position? {
  claim if result is some(bend) {
    bends.has(bend) and bend != from and is_on_the_way(from, bend, to)
  }

  ahead = bends.filter(bend => from < bend <= to or to <= bend < from)
  try ahead.min_by(bend => (bend - from).abs())
}

// Strides grow, but only to half of what the last one suggests is left to the target. One that went
// well past the target could also pass a threshold, where the total falls short again.
fn next_stride(stride: Stride, miss_before: Miss, miss_after: Miss) -> Stride {
  longest = min(4 * stride, max_position)
  gain = miss_before.abs() - miss_after.abs()
  if gain <= 0 { return longest }

  // This is the miss times the stride over twice the gain, in parts that fit in 128 bits.
  miss = miss_after.abs()
  if miss >= 8 * gain { return longest }
  proof parts_of_stride_fit(miss, gain, stride)
  left = miss * (stride / gain) + miss * (stride % gain) / gain
  (left / 2).clamp(1, longest)
}
