// Puts each camera's pictures in the order that it took them.
import ./entries { Remark }
import ./listing { Picture }

// A camera's frame counter goes from 9999 back to 0001. Any digits before it stay as they are, so
// P6139999 is followed by P6130001.
const counter_size = 10_000
const near_rollover = 1000

// The pictures with one camera and stamp, and the same digits before their counters.
data Burst { camera: Int, stamp: Int, leading_digits: Int }

// The clock decides. In a burst that shares one stamp the frame numbers do, and then the listing.
pub fn sorted(pictures: [Picture]) -> List<Picture> {
  claim is_permutation(result, pictures) and is_in_order(result)

  rolling_over = bursts_rolling_over(pictures)
  ordered = pictures.sorted_by(
    picture => (picture.camera, picture.stamp, rank(picture, rolling_over), picture.line)
  )

  prove every burst: Burst { is_rolling_over(burst, ordered) == rolling_over.has(burst) }
  prove every each in ordered {
    rank(each, rolling_over) == (frame_count(each, ordered) else -1)
  }

  ordered
}

// The pictures go camera by camera, and each camera's are in shooting order.
pub spec fn is_in_order(pictures: [Picture]) -> Bool {
  every j, later in pictures {
    every earlier in pictures[..j] { may_precede(earlier, later, pictures) }
  }
}

spec fn may_precede(a: Picture, b: Picture, pictures: [Picture]) -> Bool {
  if a.camera != b.camera { return a.camera < b.camera }
  if a.stamp != b.stamp { return a.stamp < b.stamp }

  match (frame_count(a, pictures), frame_count(b, pictures)) {
    (some(x), some(y)) if x != y => x < y
    (none, some(_)) => true
    (some(_), none) => false
    else => a.line <= b.line
  }
}

// The frame number, as if the counter had gone on past 9999.
spec fn frame_count(picture: Picture, pictures: [Picture]) -> Int? {
  number = frame(picture) else return none
  burst = Burst { camera: picture.camera, stamp: picture.stamp, leading_digits: number / 10_000 }
  has_rolled = number % 10_000 < 1000 and is_rolling_over(burst, pictures)
  if has_rolled { number + 10_000 } else { number }
}

spec fn is_rolling_over(burst: Burst, pictures: [Picture]) -> Bool {
  any each in pictures {
    each.camera == burst.camera
      and each.stamp == burst.stamp
      and frame(each) is some(n)
      and n / 10_000 == burst.leading_digits
      and n % 10_000 >= 9000
  }
}

// Returns each burst that has a frame from the end of the counter.
fn bursts_rolling_over(pictures: [Picture]) -> Set<Burst> {
  claim every burst: Burst { result.has(burst) == is_rolling_over(burst, pictures) }

  var bursts = Set<Burst>()
  for picture in pictures {
    if frame(picture) is some(number) and is_before_rollover(number) {
      bursts.add(Burst.of(picture, number))
    }
  }

  bursts
}

// Finds the first picture whose frame number went back although its time went forward, which is
// what a clock that was set back leaves behind. The pictures are one camera's.
pub fn find_step_back(ordered: [Picture]) -> Remark? {
  // Each is compared with the last of its own series, since a video or an edit may come between.
  var last_in_series = Map<List<u8>, Size>(), last_rollover = 0
  for at, later in ordered {
    to = frame(later) else continue
    previous = last_in_series.get(series(later)) else at
    last_in_series[copy series(later)] = at

    earlier = ordered[previous]
    from = frame(earlier) else panic("only pictures with frame numbers are kept")
    if is_rollover(from, to) {
      last_rollover = at
    } else if is_step_back(from, to, has_rolled_over: last_rollover > previous) {
      return Remark.on(
        later.line,
        later.files[0],
        "has an earlier frame number than line {earlier.line} but a later time;"
          + " if the clock was changed, list the pictures after the change as another camera",
      )
    }
  }

  none
}

// `has_rolled_over` says whether another series, which may share the counter, rolled over between
// the two frames. A leap of over half the counter is taken for a step back across its rollover.
fn is_step_back(from: Int, to: Int, has_rolled_over: Bool) -> Bool {
  is_leap = max(from, to) < counter_size and (to - from).abs() > counter_size / 2
  if to < from { not (is_leap and has_rolled_over) } else { is_leap }
}

fn Burst.of(picture: Picture, number: Int) -> Burst {
  Burst { camera: picture.camera, stamp: picture.stamp, leading_digits: number / counter_size }
}

fn rank(picture: Picture, rolling_over: Set<Burst>) -> Int {
  number = frame(picture) else return -1
  has_rolled = is_after_rollover(number) and rolling_over.has(Burst.of(picture, number))
  if has_rolled { number + counter_size } else { number }
}

fn is_rollover(from: Int, to: Int) -> Bool {
  is_before_rollover(from) and is_after_rollover(to) and from / counter_size == to / counter_size
}

fn is_before_rollover(number: Int) -> Bool { number % counter_size >= counter_size - near_rollover }

fn is_after_rollover(number: Int) -> Bool { number % counter_size < near_rollover }

// The stem IMG_0042 is frame 42 of the series IMG_.
fn series(picture: Picture) -> [u8] {
  stem = picture.files[0].stem.bytes
  stem[..digits_start(stem)]
}

fn frame(picture: Picture) -> Int? {
  claim if result is some(number) { number >= 0 }

  stem = picture.files[0].stem.bytes
  stem[digits_start(stem)..].to_int()
}

fn digits_start(stem: [u8]) -> Size {
  claim result <= stem.size and every byte in stem[result..] { '0' <= byte <= '9' }
  claim result == 0 or not '0' <= stem[result - 1] <= '9'

  (stem.find_last_where(byte => not byte.is_digit()) else return 0) + 1
}
