// Puts each camera's pictures in the order that it took them.
import ./frame_numbers { added_number, counter_size, frame, is_after_rollover, is_before_rollover }
import ./listing { Picture }

// The pictures with one camera and stamp, and the same digits before their counters.
data Burst { camera: Int, stamp: Int, leading_digits: Int }

// The clock decides. In a burst that shares one stamp the frame numbers do, then any numbers that
// were added after them, and then the listing.
pub fn sorted(pictures: [Picture]) -> List<Picture> {
  claim is_permutation(result, pictures) and is_in_order(result)

  rolling_over = bursts_rolling_over(pictures)
  ordered = pictures.sorted_by(
    picture => (
      picture.camera,
      picture.stamp,
      rank(picture, rolling_over),
      frame(picture) else -1,  // After a rollover, 0001 has the rank of 10001.
      added_number(picture) else -1,
      picture.line,
    )
  )

  prove every burst: Burst { is_rolling_over(burst, ordered) == rolling_over.has(burst) }
  prove every each in ordered {
    rank(each, rolling_over) == (frame_count(each, ordered) else -1)
  }

  ordered
}

// The pictures go camera by camera, and each camera's are in shooting order.
pub spec fn is_in_order(pictures: [Picture]) -> Bool {
  every j, later in pictures {
    every earlier in pictures[..j] { may_precede(earlier, later, pictures) }
  }
}

spec fn may_precede(a: Picture, b: Picture, pictures: [Picture]) -> Bool {
  if a.camera != b.camera { return a.camera < b.camera }
  if a.stamp != b.stamp { return a.stamp < b.stamp }

  (x, y) = (frame_count(a, pictures), frame_count(b, pictures))
  if x != y { return is_lower(x, y) }
  if frame(a) != frame(b) { return is_lower(frame(a), frame(b)) }
  if added_number(a) != added_number(b) { return is_lower(added_number(a), added_number(b)) }
  a.line <= b.line
}

// Having no number is lower than having any.
spec fn is_lower(a: Int?, b: Int?) -> Bool {
  y = b else return false
  x = a else return true
  x < y
}

// The frame number, as if the counter had gone on past 9999.
spec fn frame_count(picture: Picture, pictures: [Picture]) -> Int? {
  number = frame(picture) else return none
  burst = Burst { camera: picture.camera, stamp: picture.stamp, leading_digits: number / 10_000 }
  has_rolled = number % 10_000 < 1000 and is_rolling_over(burst, pictures)
  if has_rolled { number + 10_000 } else { number }
}

spec fn is_rolling_over(burst: Burst, pictures: [Picture]) -> Bool {
  any each in pictures {
    each.camera == burst.camera
      and each.stamp == burst.stamp
      and frame(each) is some(n)
      and n / 10_000 == burst.leading_digits
      and n % 10_000 >= 9000
  }
}

// Returns each burst that has a frame from the end of the counter.
fn bursts_rolling_over(pictures: [Picture]) -> Set<Burst> {
  claim every burst: Burst { result.has(burst) == is_rolling_over(burst, pictures) }

  var bursts = Set<Burst>()
  for picture in pictures {
    if frame(picture) is some(number) and is_before_rollover(number) {
      bursts.add(Burst.of(picture, number))
    }
  }

  bursts
}

fn Burst.of(picture: Picture, number: Int) -> Burst {
  Burst { camera: picture.camera, stamp: picture.stamp, leading_digits: number / counter_size }
}

fn rank(picture: Picture, rolling_over: Set<Burst>) -> Int {
  number = frame(picture) else return -1
  has_rolled = is_after_rollover(number) and rolling_over.has(Burst.of(picture, number))
  if has_rolled { number + counter_size } else { number }
}
