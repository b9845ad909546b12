// The best guess at when each picture was taken, on the first camera's clock.
import ./clues { Clue, is_possible, is_true, moment_count, moment_of, suits_cameras }
import ./limits { Limit, Range }
import ./listing { Listing }
import ./stamps { second }

// Returns a time for each of the moments that clues.stet describes. The clues must not contradict
// each other.
pub fn estimate(listed: Listing, given: [Clue]) -> List<Int> {
  claim is_possible(listed, given, result)

  known = with_clocks_fixed(listed, clues.limits_of(listed, given))
  earliest = limits.longest_before(known, moment_count(listed), 0).map(most => most.map(n => -n))
  var moments =
    earliest[..listed.cameras.size].map(zero => zero else panic("every clock has been fixed"))

  // A picture that no clue mentions goes at its stamp, unless a clue has delayed the one before it.
  for i, picture in listed.pictures {
    var moment = earliest[moment_of(listed, i)] else (moments[picture.camera] + picture.stamp)
    if i > 0 and listed.pictures[i - 1].camera == picture.camera {
      moment = max(moment, moments[moments.size - 1])
    }

    moments.push(moment)
  }

  if not fits(listed, given, moments) { panic("the timeline doesn't fit the clues") }
  moments
}

// Fixes one clock at a time, because each choice narrows what's left for the others. The clocks
// that are known best go first, so that a wild guess doesn't push them to the edge of their range.
fn with_clocks_fixed(listed: Listing, take known: List<Limit>) -> List<Limit> {
  var unfixed = List.filled_by(listed.cameras.size - 1, i => i + 1)
  while not unfixed.is_empty() {
    ranges = limits.ranges(known, moment_count(listed), 0, listed.cameras.size)
    next = unfixed.find_min_by(camera => vagueness(ranges[camera])) else panic("it isn't empty")
    camera = unfixed.remove(next)
    zero = best_guess(ranges[camera])
    known.push(Limit { from: 0, to: camera, most: zero })
    known.push(Limit { from: camera, to: 0, most: -zero })
  }

  known
}

// The number of open ends, and then the width.
fn vagueness(range: Range) -> (Int, Int) {
  match (range.low, range.high) {
    (some(low), some(high)) => (0, high - low)
    (none, none) => (2, 0)
    else => (1, 0)
  }
}

// A range with an open end has no middle, so there the clock is believed as far as it can be.
fn best_guess(range: Range) -> Int {
  match (range.low, range.high) {
    (some(low), some(high)) => low + (high - low) / 2
    (some(low), none) => max(low, 0)
    (none, some(high)) => min(high, 0)
    (none, none) => 0
  }
}

// Checks a timeline against every stamp, each camera's shooting order and every clue.
fn fits(listed: Listing, given: [Clue], moments: [Int]) -> Bool {
  claim if result { is_possible(listed, given, moments) }

  fits_cameras(listed, moments) and given.all(clue => fits_clue(listed, clue, moments))
}

fn fits_cameras(listed: Listing, moments: [Int]) -> Bool {
  claim if result { suits_cameras(listed, moments) }

  if moments.size != moment_count(listed) { return false }

  base = listed.cameras.size
  var latest = List.filled(base, Int.min_value())
  for at, picture in listed.pictures {
    invariant every i in 0..at {
      listed.pictures[i].camera < base
        and 0
          <= moments[base + i] - moments[listed.pictures[i].camera] - listed.pictures[i].stamp
          < second
        and moments[base + i] <= latest[listed.pictures[i].camera]
    }

    moment = moments[base + at]
    if not 0 <= moment - moments[picture.camera] - picture.stamp < second { return false }
    if moment < latest[picture.camera] { return false }
    latest[picture.camera] = moment
  }

  true
}

fn fits_clue(listed: Listing, clue: Clue, moments: [Int]) -> Bool {
  claim result == is_true(listed, clue, moments)

  gap = moments[moment_of(listed, clue.other)] - moments[moment_of(listed, clue.first)]
  match clue.relation {
    :same(tolerance) | :near(tolerance) => -tolerance <= gap <= tolerance
    :before => gap > 0
  }
}
