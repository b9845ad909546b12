// Puts one camera's pictures in the order that it took them.
import ./companions { Group }
import ./entries { Remark }

// A camera's frame counter goes from 9999 back to 0001.
const counter_size = 10_000
const near_rollover = 1000

// The clock decides. In a burst that shares one stamp the frame numbers do, and then the listing.
pub fn sorted(groups: [Group]) -> List<Group> {
  var ordered = List<Group>()
  for burst in groups.sorted_by(group => group.stamp).chunks_by(group => group.stamp) {
    rolls_over = burst.any(group => frame(group) is some(number) and is_before_rollover(number))
    ordered.append(burst.sorted_by(group => (rank(group, rolls_over), group.entries[0].line)))
  }

  ordered
}

// Finds the first picture whose frame number went back although its time went forward, which is
// what a clock that was set back leaves behind.
pub fn find_step_back(ordered: [Group]) -> Remark? {
  for i in 1..ordered.size {
    (earlier, later) = (ordered[i - 1], ordered[i])
    if series(earlier) != series(later) { continue }

    from = frame(earlier) else continue
    to = frame(later) else continue
    if to < from and not (is_before_rollover(from) and to < near_rollover) {
      return companions.remark(
        later.entries[0],
        "has a lower number than line {earlier.entries[0].line} but a later time;"
          + " if the clock was changed, list the pictures after the change as another camera",
      )
    }
  }

  none
}

fn rank(group: Group, rolls_over: Bool) -> Int {
  number = frame(group) else return -1
  if rolls_over and number < near_rollover { number + counter_size } else { number }
}

fn is_before_rollover(number: Int) -> Bool { counter_size - near_rollover <= number < counter_size }

// The stem IMG_0042 is frame 42 of the series IMG_.
fn series(group: Group) -> Str {
  stem = group.entries[0].file.stem[..]
  last = stem.bytes.find_last_where(byte => not byte.is_digit()) else return ""
  stem[..last + 1]
}

fn frame(group: Group) -> Int? { group.entries[0].file.stem[series(group).size..].to_int() }
