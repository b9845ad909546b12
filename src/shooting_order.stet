// Puts each camera's pictures in the order that it took them.
import ./entries { Remark }
import ./listing { Picture }

// A camera's frame counter goes from 9999 back to 0001. Any digits before it stay as they are, so
// P6139999 is followed by P6130001.
const counter_size = 10_000
const near_rollover = 1000

// An import or an editor may add a shorter number after the camera's, as in IMG_0042-2.
const min_frame_digits = 3

// If more pictures than this have one stamp, the clock may have been stuck.
const max_burst_size = 200

// The pictures with one camera and stamp, and the same digits before their counters.
data Burst { camera: Int, stamp: Int, leading_digits: Int }

// What a stem has on each side of its frame number. For IMG_0042-2, that's "IMG_" and "-2".
data Series { before: List<u8>, after: List<u8> }

// The clock decides. In a burst that shares one stamp the frame numbers do, then any numbers that
// were added after them, and then the listing.
pub fn sorted(pictures: [Picture]) -> List<Picture> {
  claim is_permutation(result, pictures) and is_in_order(result)

  rolling_over = bursts_rolling_over(pictures)
  ordered = pictures.sorted_by(
    picture => (
      picture.camera,
      picture.stamp,
      rank(picture, rolling_over),
      frame(picture) else -1,  // After a rollover, 0001 has the rank of 10001.
      added_number(picture) else -1,
      picture.line,
    )
  )

  prove every burst: Burst { is_rolling_over(burst, ordered) == rolling_over.has(burst) }
  prove every each in ordered {
    rank(each, rolling_over) == (frame_count(each, ordered) else -1)
  }

  ordered
}

// The pictures go camera by camera, and each camera's are in shooting order.
pub spec fn is_in_order(pictures: [Picture]) -> Bool {
  every j, later in pictures {
    every earlier in pictures[..j] { may_precede(earlier, later, pictures) }
  }
}

spec fn may_precede(a: Picture, b: Picture, pictures: [Picture]) -> Bool {
  if a.camera != b.camera { return a.camera < b.camera }
  if a.stamp != b.stamp { return a.stamp < b.stamp }

  (x, y) = (frame_count(a, pictures), frame_count(b, pictures))
  if x != y { return is_lower(x, y) }
  if frame(a) != frame(b) { return is_lower(frame(a), frame(b)) }
  if added_number(a) != added_number(b) { return is_lower(added_number(a), added_number(b)) }
  a.line <= b.line
}

// Having no number is lower than having any.
spec fn is_lower(a: Int?, b: Int?) -> Bool {
  y = b else return false
  x = a else return true
  x < y
}

// The frame number, as if the counter had gone on past 9999.
spec fn frame_count(picture: Picture, pictures: [Picture]) -> Int? {
  number = frame(picture) else return none
  burst = Burst { camera: picture.camera, stamp: picture.stamp, leading_digits: number / 10_000 }
  has_rolled = number % 10_000 < 1000 and is_rolling_over(burst, pictures)
  if has_rolled { number + 10_000 } else { number }
}

spec fn is_rolling_over(burst: Burst, pictures: [Picture]) -> Bool {
  any each in pictures {
    each.camera == burst.camera
      and each.stamp == burst.stamp
      and frame(each) is some(n)
      and n / 10_000 == burst.leading_digits
      and n % 10_000 >= 9000
  }
}

// Returns each burst that has a frame from the end of the counter.
fn bursts_rolling_over(pictures: [Picture]) -> Set<Burst> {
  claim every burst: Burst { result.has(burst) == is_rolling_over(burst, pictures) }

  var bursts = Set<Burst>()
  for picture in pictures {
    if frame(picture) is some(number) and is_before_rollover(number) {
      bursts.add(Burst.of(picture, number))
    }
  }

  bursts
}

// Finds the first picture whose frame number went back although its time went forward, which is
// what a clock that was set back leaves behind. The pictures are one camera's.
pub fn find_step_back(ordered: [Picture]) -> Remark? {
  // Each is compared with the last of its own series, since a video or an edit may come between.
  var last_in_series = Map<Series, Size>(), last_rollover = 0
  for at, later in ordered {
    to = frame(later) else continue
    series = Series.of(later)
    previous = last_in_series.get(series) else at
    last_in_series[series] = at

    earlier = ordered[previous]
    from = frame(earlier) else panic("only pictures with frame numbers are kept")
    if is_rollover(from, to) {
      last_rollover = at
    } else if is_step_back(from, to, has_rolled_over: last_rollover > previous) {
      return Remark.on(
        later.line,
        later.files[0],
        "has an earlier frame number than line {earlier.line} but a later time;"
          + " if the clock was changed, list the pictures after the change as another camera",
      )
    }
  }

  none
}

// `has_rolled_over` says whether another series, which may share the counter, rolled over between
// the two frames. A leap of over half the counter is taken for a step back across its rollover.
fn is_step_back(from: Int, to: Int, has_rolled_over: Bool) -> Bool {
  is_leap = max(from, to) < counter_size and (to - from).abs() > counter_size / 2
  if to < from { not (is_leap and has_rolled_over) } else { is_leap }
}

// Finds the earliest stamp that too many pictures share. The pictures are one camera's.
pub fn find_stuck_clock(ordered: [Picture]) -> Remark? {
  bursts = ordered.chunks_by(picture => picture.stamp)
  stuck = try bursts.first_where(burst => burst.size > max_burst_size)
  Remark.on(
    stuck[0].line,
    stuck[0].files[0],
    "is the first of {stuck.size.with_commas()} pictures with the same time;"
      + " the clock may be stuck, so their order is a guess",
  )
}

fn Burst.of(picture: Picture, number: Int) -> Burst {
  Burst { camera: picture.camera, stamp: picture.stamp, leading_digits: number / counter_size }
}

fn rank(picture: Picture, rolling_over: Set<Burst>) -> Int {
  number = frame(picture) else return -1
  has_rolled = is_after_rollover(number) and rolling_over.has(Burst.of(picture, number))
  if has_rolled { number + counter_size } else { number }
}

fn is_rollover(from: Int, to: Int) -> Bool {
  is_before_rollover(from) and is_after_rollover(to) and from / counter_size == to / counter_size
}

fn is_before_rollover(number: Int) -> Bool { number % counter_size >= counter_size - near_rollover }

fn is_after_rollover(number: Int) -> Bool { number % counter_size < near_rollover }

fn Series.of(picture: Picture) -> Series {
  stem = picture.files[0].stem.bytes
  end = frame_end(stem)
  Series { before: stem[..digits_start(stem[..end])], after: stem[end..] }
}

fn frame(picture: Picture) -> Int? {
  claim if result is some(number) { number >= 0 }

  stem = picture.files[0].stem.bytes
  final_number(stem[..frame_end(stem)])
}

// The last run of digits after the frame number, such as the 1 in "IMG_0042 (1)".
fn added_number(picture: Picture) -> Int? {
  claim if result is some(number) { number >= 0 }

  if frame(picture) is none { return none }

  stem = picture.files[0].stem.bytes
  after = stem[frame_end(stem)..]
  last_digit = try after.find_last_where(byte => byte.is_digit())
  final_number(after[..last_digit + 1])
}

// A frame number is the last run of digits that's long enough, or else those that end the stem.
fn frame_end(stem: [u8]) -> Size {
  claim result <= stem.size

  var digits = 0
  for at, byte in reverse stem {
    digits = if byte.is_digit() { digits + 1 } else { 0 }
    if digits == min_frame_digits { return at + digits }
  }

  stem.size
}

// The number that ends the text, or none if there isn't one or it's too large.
fn final_number(text: [u8]) -> Int? {
  claim if result is some(number) { number >= 0 }

  text[digits_start(text)..].to_int()
}

fn digits_start(stem: [u8]) -> Size {
  claim result <= stem.size and every byte in stem[result..] { '0' <= byte <= '9' }
  claim result == 0 or not '0' <= stem[result - 1] <= '9'

  (stem.find_last_where(byte => not byte.is_digit()) else return 0) + 1
}
