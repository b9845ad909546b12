// A picture's matches are the pictures that could show the same moment, which is to say that SAME
// wouldn't be a contradiction.
import ./clues { is_possible, moment_count, moment_of, suits_cameras, usual_tolerance }
import ./evidence { Evidence }
import ./limits { Range, is_within }
import ./listing { Listing }
import ./stamps { second }

// Returns the matches in each camera, in shooting order.
pub fn find(known: Evidence, picture: Size) -> List<List<Size>> {
  // If the clues are true, the picture that she's looking for is never left out.
  claim result.size == known.listing.cameras.size
  claim every truth: [Int] {
    if is_possible(known.listing.value, known.clues, truth) {
      every other, each in known.listing.pictures {
        if are_one_moment(known.listing.value, picture, other, truth) {
          result[each.camera].has(other)
        }
      }
    }
  }

  listed = known.listing.value
  count = moment_count(listed)
  around = clues.limits_of(listed, known.clues, also: [picture])
  ranges = limits.ranges(around, count, moment_of(listed, picture), count)

  List.filled_by(listed.cameras.size, camera => in_camera(listed, picture, ranges, camera))
}

// Whether the two pictures were taken within a second of each other.
spec fn are_one_moment(listed: Listing, a: Int, b: Int, truth: [Int]) -> Bool {
  first = truth.get(listed.cameras.size + a) else return false
  other = truth.get(listed.cameras.size + b) else return false
  -1_000_000 <= other - first <= 1_000_000
}

// `ranges` says how long after the sought moment each other one may be, but only for the clocks and
// the pictures in the clues. The rest are placed by their stamps and by the shooting order, which
// can rule out part of a burst that has one stamp.
fn in_camera(listed: Listing, sought: Size, ranges: [Range], camera: Size) -> List<Size> {
  claim every truth: [Int] {
    if suits_cameras(listed, truth) and are_around(listed, ranges, sought, truth) {
      every other, each in listed.pictures {
        if each.camera == camera and are_one_moment(listed, sought, other, truth) {
          result.has(other)
        }
      }
    }
  }

  var found = List<Size>()
  for position, picture in listed.pictures {
    if picture.camera != camera { continue }

    (by_clock, by_clues) = (ranges[camera], ranges[moment_of(listed, position)])
    if is_too_late(by_clock, picture.stamp) or is_too_late(by_clues, 0) {
      break  // So are all those after it.
    } else if is_too_early(by_clock, picture.stamp + second - 1) or is_too_early(by_clues, 0) {
      found.clear()  // So are all those before it.
    } else {
      found.push(position)
    }
  }

  found
}

spec fn are_around(listed: Listing, ranges: [Range], sought: Int, truth: [Int]) -> Bool {
  origin = truth.get(listed.cameras.size + sought) else return false
  ranges.size == truth.size and every i, range in ranges { is_within(range, truth[i] - origin) }
}

fn is_too_late(range: Range, added: Int) -> Bool {
  range.low is some(low) and low + added > usual_tolerance
}

fn is_too_early(range: Range, added: Int) -> Bool {
  range.high is some(high) and high + added < -usual_tolerance
}
