// What a clue means, and which clues contradict each other.
//
// The unknowns are moments on one true timeline: first the moment at which each camera's clock read
// zero, and then the moment at which each picture was taken.
import ./limits { Limit, obeys, obeys_all }
import ./listing { Listing }
import ./stamps { second }

pub type Tolerance = Int where 0 <= it <= 24 * 3600 * second
pub const usual_tolerance = second
pub const usual_nearness = 120 * second

// `near` limits the moments just as `same` does. It also says that she can't judge their order.
pub type Relation = same(Tolerance) | near(Tolerance) | before

// Says how the picture `first` relates to the picture `other`.
pub data Clue { number: Int, first: Size, relation: Relation, other: Size }

// By `clues` and the cameras' own stamps, `later` was taken at least `gap` after `earlier`.
pub data Conflict { clues: List<Clue>, earlier: Size, later: Size, gap: Int }

pub fn moment_count(listed: Listing) -> Size { listed.cameras.size + listed.pictures.size }

pub fn moment_of(listed: Listing, picture: Size) -> Size { listed.cameras.size + picture }

// Whether `moments` could be what really happened: it agrees with the cameras and with each clue.
pub spec fn is_possible(listed: Listing, clues: [Clue], moments: [Int]) -> Bool {
  suits_cameras(listed, moments) and every clue in clues { is_true(listed, clue, moments) }
}

// Each picture was taken in the second that begins at its stamp, and in its camera's order.
pub spec fn suits_cameras(listed: Listing, moments: [Int]) -> Bool {
  base = listed.cameras.size
  moments.size == base + listed.pictures.size
    and (every i, picture in listed.pictures {
      picture.camera < base
        and 0 <= moments[base + i] - moments[picture.camera] - picture.stamp < 1_000_000
    })
    and every j in 0..listed.pictures.size {
      every i in 0..j {
        if listed.pictures[i].camera == listed.pictures[j].camera {
          moments[base + i] <= moments[base + j]
        }
      }
    }
}

pub spec fn is_true(listed: Listing, clue: Clue, moments: [Int]) -> Bool {
  first = moments.get(listed.cameras.size + clue.first) else return false
  other = moments.get(listed.cameras.size + clue.other) else return false
  match clue.relation {
    :same(tolerance) | :near(tolerance) => first - other <= tolerance and other - first <= tolerance
    :before => first < other
  }
}

// Whatever really happened, `clue` is false or one of `clues` is.
pub spec fn rule_out(listed: Listing, clues: [Clue], clue: Clue) -> Bool {
  every moments: [Int] {
    not (is_possible(listed, clues, moments) and is_true(listed, clue, moments))
  }
}

// Returns the clues that rule `clue` out, none of which could be left out, or none if it fits.
// The clues must not contradict each other.
pub fn find_conflict(listed: Listing, clues: [Clue], clue: Clue) -> Conflict? {
  claim if result is some(found) {
    rule_out(listed, found.clues, clue) and every shown in found.clues { clues.has(shown) }
  }

  var conflict = try conflict_with_all(listed, clues, clue)

  // Most clues have nothing to do with it, so try to drop them in large runs, and at last singly.
  var run_size = conflict.clues.size
  while run_size > 0 {
    var start = 0
    while start < conflict.clues.size {
      end = min(start + run_size, conflict.clues.size)
      fewer = conflict.clues[..start] + conflict.clues[end..]
      if conflict_with_all(listed, fewer, clue) is some(smaller) {
        conflict = smaller
      } else {
        start = end
      }
    }

    run_size /= 2
  }

  conflict
}

fn conflict_with_all(listed: Listing, clues: [Clue], clue: Clue) -> Conflict? {
  claim if result is some(found) { found.clues == clues and rule_out(listed, clues, clue) }

  known = camera_limits(listed, pictures_in(clues + [clue])) + clue_limits(listed, clues)
  for limit in clue_limits(listed, [clue]) {
    back = limits.latest(known, moment_count(listed), limit.to)[limit.from] else continue
    if back + limit.most < 0 {
      (earlier, later) = (limit.from - listed.cameras.size, limit.to - listed.cameras.size)
      return Conflict { clues: copy clues, earlier, later, gap: -back }
    }
  }

  none
}

// All that's known about the clocks, the pictures in the clues and those in `also`. The other
// pictures can always be fitted in afterward, so leaving them out loses nothing and keeps the work
// small.
pub fn limits_of(listed: Listing, clues: [Clue], also: [Size] = []) -> List<Limit> {
  claim every moments: [Int] {
    if is_possible(listed, clues, moments) { obeys_all(moments, result) }
  }

  camera_limits(listed, pictures_in(clues, also)) + clue_limits(listed, clues)
}

fn pictures_in(clues: [Clue], also: [Size] = []) -> List<Size> {
  claim every i in 1..result.size { result[i - 1] <= result[i] }

  var pictures = clues.map(clue => clue.first) + clues.map(clue => clue.other) + also
  pictures.sort()
  pictures.dedup()
  pictures
}

// A stamp hides the rest of its second, which is why a picture has a moment of its own: another
// camera's picture can fall between two that have the same stamp.
fn camera_limits(listed: Listing, pictures: [Size]) -> List<Limit> {
  proved require every i in 1..pictures.size { pictures[i - 1] <= pictures[i] }
  claim every moments: [Int] {
    if suits_cameras(listed, moments) { obeys_all(moments, result) }
  }

  var known = List<Limit>()
  for i, position in pictures {
    picture = listed.pictures[position]
    moment = moment_of(listed, position)
    known.push(Limit { from: picture.camera, to: moment, most: picture.stamp + second - 1 })
    known.push(Limit { from: moment, to: picture.camera, most: -picture.stamp })
    if i > 0 and listed.pictures[pictures[i - 1]].camera == picture.camera {
      known.push(Limit { from: moment, to: moment_of(listed, pictures[i - 1]), most: 0 })
    }
  }

  known
}

fn clue_limits(listed: Listing, clues: [Clue]) -> List<Limit> {
  claim every moments: [Int] {
    if every clue in clues { is_true(listed, clue, moments) } { obeys_all(moments, result) }
  }

  var known = List<Limit>()
  for clue in clues {
    (first, other) = (moment_of(listed, clue.first), moment_of(listed, clue.other))
    match clue.relation {
      :same(tolerance) | :near(tolerance) => {
        known.push(Limit { from: first, to: other, most: tolerance })
        known.push(Limit { from: other, to: first, most: tolerance })
      }
      :before => known.push(Limit { from: other, to: first, most: -1 })
    }
  }

  known
}
