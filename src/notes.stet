// Finds and words the notes in the reply to a listing. A note is only advice, and changes nothing.
import ./entries { Entry, Remark }
import ./files { key }
import ./frame_numbers { Series, frame, is_rollover, is_step_back }
import ./listing { Picture }
import ./stamps { second }

// If more pictures than this have one stamp, the clock may have been stuck.
const max_burst_size = 200

// Namesakes that are further apart are taken to come from a counter that went right round.
const max_doubtful_gap = 60 * second

// The pictures go camera by camera, each in its shooting order. Only the first notes are shown, so
// the kinds that can do the most harm come first.
pub fn notes_on(pictures: [Picture], strays: [Entry]) -> List<Remark> {
  rolls = pictures.chunks_by(picture => picture.camera)

  // The last camera's comes first. No camera's note matters more than another's, but replies have
  // always had this order, and NOTES.md now promises it.
  changed_clocks = rolls.filter_map(roll => find_step_back(roll)).reversed()
  stuck_clocks = rolls.filter_map(roll => find_stuck_clock(roll))
  kept_names = strays.map(stray => stray.remark("has no time and no picture, so it keeps its name"))

  changed_clocks + stuck_clocks + find_close_namesakes(pictures) + kept_names
}

// A note about a picture is on the line of its main file.
fn note_on(picture: Picture, text: Str) -> Remark {
  Remark.on(picture.line, picture.files[0], text)
}

// Finds the first picture whose frame number went back although its time went forward, which is
// what a clock that was set back leaves behind. The pictures are one camera's.
fn find_step_back(ordered: [Picture]) -> Remark? {
  // Each is compared with the last of its own series, since a video or an edit may come between.
  var last_in_series = Map<Series, Size>(), last_rollover = 0
  for at, later in ordered {
    to = frame(later) else continue
    series = Series.of(later)
    previous = last_in_series.get(series) else at
    last_in_series[series] = at

    earlier = ordered[previous]
    from = frame(earlier) else panic("only pictures with frame numbers are kept")
    if is_rollover(from, to) {
      last_rollover = at
    } else if is_step_back(from, to, has_rolled_over: last_rollover > previous) {
      return note_on(
        later,
        "has an earlier frame number than line {earlier.line} but a later time;"
          + " if the clock was changed, list the pictures after the change as another camera",
      )
    }
  }

  none
}

// Finds the earliest stamp that too many pictures share. The pictures are one camera's.
fn find_stuck_clock(ordered: [Picture]) -> Remark? {
  bursts = ordered.chunks_by(picture => picture.stamp)
  stuck = try bursts.first_where(burst => burst.size > max_burst_size)
  note_on(
    stuck[0],
    "is the first of {stuck.size.with_commas()} pictures with the same time;"
      + " the clock may be stuck, so their order is a guess",
  )
}

// Finds pictures that may really be one, since their files have one name and nearly one time. The
// notes are in the order of their lines.
fn find_close_namesakes(ordered: [Picture]) -> List<Remark> {
  var last_with_name = Map<(Size, Text), Size>(), found = List<Remark>()
  for at, later in ordered {
    name = (later.camera, key(later.files[0].stem))
    if last_with_name.get(name) is some(previous)
        and later.stamp - ordered[previous].stamp <= max_doubtful_gap {
      text = "has the name of line {ordered[previous].line} but a slightly later time;"
        + " if they're one picture, give their files one time"
      found.push(note_on(later, text))
    }

    last_with_name[name] = at
  }

  found.sort_by(each => each.line)
  found
}
