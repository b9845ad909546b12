// How wrong each clock may be, as the photographer is shown it.
import time
import ./clues { is_possible }
import ./evidence { Evidence }
import ./limits { Range }
import ./listing { Listing }
import ./stamps { format_length, second }

// Returns a line for each camera. Its clock is compared with the first camera's, or else with the
// first one that a clue ties it to.
pub fn describe(known: Evidence) -> List<Text> {
  claim are_true(result, known)

  List.filled_by(known.listing.cameras.size, camera => describe_one(known, camera))
}

// If the clues are true, then whatever really happened, each line is true of its camera.
pub spec fn are_true(lines: [Text], known: Evidence) -> Bool {
  lines.size == known.listing.cameras.size and every truth: [Int] {
    if is_possible(known.listing.value, known.clues, truth) {
      every camera, line in lines { is_true(line, known.listing.value, camera, truth) }
    }
  }
}

spec fn is_true(line: Text, listed: Listing, camera: Size, truth: [Int]) -> Bool {
  name = listed.camera_label(camera)
  if camera == 0 { return line == "clock {name} is the reference" }

  line == "clock {name} is unknown" or any other in 0..camera {
    any seconds: Range {
      line.bytes
          == "clock {name} is ".bytes
            + range_text(seconds)
            + " from {listed.camera_label(other)}".bytes
        and includes(seconds, time_shown(truth, camera) - time_shown(truth, other))
    }
  }
}

// What a camera's clock showed at the true time 0. A clock that's ahead shows a later time.
spec fn time_shown(truth: [Int], camera: Size) -> Int { 0 - (truth.get(camera) else 0) }

spec fn includes(seconds: Range, micros: Int) -> Bool {
  (if seconds.low is some(low) { low * 1_000_000 <= micros })
    and (if seconds.high is some(high) { micros <= high * 1_000_000 })
}

spec fn range_text(seconds: Range) -> [u8] {
  match (seconds.low, seconds.high) {
    (some(low), some(high)) => seconds_text(low) + " to " + seconds_text(high)
    (some(low), none) => seconds_text(low) + " or more"
    (none, some(high)) => seconds_text(high) + " or less"
    (none, none) => "any amount"
  }
}

// A length of time as std writes one, with a + if it has no sign of its own.
spec fn seconds_text(seconds: Int) -> [u8] {
  text = time.duration_text(seconds * 1_000_000_000)
  if seconds >= 0 { "+" + text } else { text }
}

fn describe_one(known: Evidence, camera: Size) -> Text {
  proved require camera < known.listing.cameras.size
  claim every truth: [Int] {
    if is_possible(known.listing.value, known.clues, truth) {
      is_true(result, known.listing.value, camera, truth)
    }
  }

  listed = known.listing.value
  name = listed.camera_label(camera)
  if camera == 0 { return "clock {name} is the reference" }

  // How far the other clock lags behind this one is how far this one is ahead.
  lags = known.lags(camera)
  other = lags[..camera].find_where(lag => lag.low is not none or lag.high is not none)
    else return "clock {name} is unknown"
  seconds = whole_seconds(lags[other])
  "clock {name} is {describe_range(seconds)} from {listed.camera_label(other)}"
}

// The ends are rounded outward, so the range stays true.
fn whole_seconds(micros: Range) -> Range {
  Range {
    low: micros.low.map(low => low.floor_div(second)),
    high: micros.high.map(high => high.ceil_div(second)),
  }
}

fn describe_range(seconds: Range) -> Text {
  claim result.bytes == range_text(seconds)

  match (seconds.low, seconds.high) {
    (some(low), some(high)) => "{signed(low)} to {signed(high)}"
    (some(low), none) => "{signed(low)} or more"
    (none, some(high)) => "{signed(high)} or less"
    (none, none) => "any amount"
  }
}

fn signed(seconds: Int) -> Text {
  claim result.bytes == seconds_text(seconds)

  "{if seconds < 0 { "-" } else { "+" }}{format_length(seconds.abs() * second)}"
}
