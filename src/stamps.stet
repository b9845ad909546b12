// Times, as cameras stamp them on pictures. Times and lengths of time are all in microseconds.
import time

pub const millisecond = 1000
pub const second = 1_000_000

// A clock's reading, counted from 1970. The years cover every date that a clock resets to.
pub type Stamp = Int where -2_208_988_800 * second <= it < 7_258_118_400 * second

// Reads 2026-06-13T14:03:22, or 2026:06:13 14:03:22 as Exif writes it. Either may have a fraction
// of a second, and the year has to be from 1900 to 2199.
pub fn parse(text: Str) -> Stamp? {
  (day, rest) = text.cut(if text.has('T') { 'T' } else { ' ' })
  clock = try rest
  if clock.count(":") != 2 { return none }

  date = try time.Date.parse(day.replace(":", "-"))
  Stamp.of((date.at(try time.TimeOfDay.parse(clock)) - Moment.epoch()).micros())
}

// Writes a length of time as in 1h2m3.5s.
pub fn format_length(micros: Int) -> Text {
  time.format_duration(Duration.checked_from_micros(micros) else panic("it's under 36,000 years"))
}

// Writes a corrected time, to the second. Clues between absurd clocks can put one beyond any date.
pub fn format(micros: Int) -> Text {
  seconds = micros.floor_div(second)
  if not time.min_millis <= seconds * 1000 <= time.max_millis { return "out-of-range" }
  time.format(Moment.from_seconds(seconds)).trim_suffix(".000Z")
}
