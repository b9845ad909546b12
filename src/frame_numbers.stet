// Reads the frame number in a picture's name, and knows how a camera's counter rolls over.
import ./listing { Picture }

// A camera's frame counter goes from 9999 back to 0001. Any digits before it stay as they are, so
// P6139999 is followed by P6130001.
pub const counter_size = 10_000
const near_rollover = 1000

// An import or an editor may add a shorter number after the camera's, as in IMG_0042-2.
const min_frame_digits = 3

// What a stem has on each side of its frame number. For IMG_0042-2, that's "IMG_" and "-2".
pub data Series { before: List<u8>, after: List<u8> }

pub fn Series.of(picture: Picture) -> Series {
  stem = picture.files[0].stem.bytes
  end = frame_end(stem)
  Series { before: stem[..digits_start(stem[..end])], after: stem[end..] }
}

pub fn frame(picture: Picture) -> Int? {
  claim if result is some(number) { number >= 0 }

  stem = picture.files[0].stem.bytes
  final_number(stem[..frame_end(stem)])
}

// The last run of digits after the frame number, such as the 1 in "IMG_0042 (1)".
pub fn added_number(picture: Picture) -> Int? {
  claim if result is some(number) { number >= 0 }

  if frame(picture) is none { return none }

  stem = picture.files[0].stem.bytes
  after = stem[frame_end(stem)..]
  last_digit = try after.find_last_where(byte => byte.is_digit())
  final_number(after[..last_digit + 1])
}

// A frame number is the last run of digits that's long enough, or else those that end the stem.
fn frame_end(stem: [u8]) -> Size {
  claim result <= stem.size

  var digits = 0
  for at, byte in reverse stem {
    digits = if byte.is_digit() { digits + 1 } else { 0 }
    if digits == min_frame_digits { return at + digits }
  }

  stem.size
}

// The number that ends the text, or none if there isn't one or it's too large.
fn final_number(text: [u8]) -> Int? {
  claim if result is some(number) { number >= 0 }

  text[digits_start(text)..].to_int()
}

fn digits_start(stem: [u8]) -> Size {
  claim result <= stem.size and every byte in stem[result..] { '0' <= byte <= '9' }
  claim result == 0 or not '0' <= stem[result - 1] <= '9'

  (stem.find_last_where(byte => not byte.is_digit()) else return 0) + 1
}

pub fn is_rollover(from: Int, to: Int) -> Bool {
  is_before_rollover(from) and is_after_rollover(to) and from / counter_size == to / counter_size
}

pub fn is_before_rollover(number: Int) -> Bool {
  number % counter_size >= counter_size - near_rollover
}

pub fn is_after_rollover(number: Int) -> Bool { number % counter_size < near_rollover }

// `has_rolled_over` says whether another series, which may share the counter, rolled over between
// the two frames. A leap of over half the counter is taken for a step back across its rollover.
pub fn is_step_back(from: Int, to: Int, has_rolled_over: Bool) -> Bool {
  is_leap = max(from, to) < counter_size and (to - from).abs() > counter_size / 2
  if to < from { not (is_leap and has_rolled_over) } else { is_leap }
}
