// A picture's matches are the pictures that could show the same moment, which is to say that SAME
// wouldn't be a contradiction.
import ./clues { moment_count, moment_of, usual_tolerance }
import ./evidence { Evidence }
import ./limits { Range }
import ./listing { Listing }
import ./stamps { second }

// Returns the matches in each camera, in shooting order.
pub fn find(known: Evidence, picture: Size) -> List<List<Size>> {
  listed = known.listing.value
  count = moment_count(listed)
  around = clues.limits_of(listed, known.clues, also: [picture])
  ranges = limits.ranges(around, count, moment_of(listed, picture), count)
  List.filled_by(listed.cameras.size, camera => in_camera(listed, ranges, camera))
}

// `ranges` says how long after the sought moment each other one may be, but only for the clocks and
// the pictures in the clues. The rest are placed by their stamps and by the shooting order, which
// can rule out part of a burst that has one stamp.
fn in_camera(listed: Listing, ranges: [Range], camera: Size) -> List<Size> {
  var found = List<Size>()
  for position, picture in listed.pictures {
    if picture.camera != camera { continue }

    (by_clock, by_clues) = (ranges[camera], ranges[moment_of(listed, position)])
    if is_too_late(by_clock, picture.stamp) or is_too_late(by_clues, 0) {
      break  // So are all those after it.
    } else if is_too_early(by_clock, picture.stamp + second - 1) or is_too_early(by_clues, 0) {
      found.clear()  // So are all those before it.
    } else {
      found.push(position)
    }
  }

  found
}

fn is_too_late(range: Range, added: Int) -> Bool {
  range.low is some(low) and low + added > usual_tolerance
}

fn is_too_early(range: Range, added: Int) -> Bool {
  range.high is some(high) and high + added < -usual_tolerance
}
