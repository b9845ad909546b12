// Finds pictures that may really be one, since their files have one name and nearly one time.
import ./entries { Remark }
import ./files { key }
import ./listing { Picture }
import ./stamps { second }

// Namesakes that are further apart are taken to come from a counter that went right round.
const max_doubtful_gap = 60 * second

// Each camera's pictures have to be in shooting order. The notes are in the order of their lines.
pub fn find_close(ordered: [Picture]) -> List<Remark> {
  var last_with_name = Map<(Size, Text), Size>(), notes = List<Remark>()
  for at, later in ordered {
    name = (later.camera, key(later.files[0].stem))
    if last_with_name.get(name) is some(previous)
        and later.stamp - ordered[previous].stamp <= max_doubtful_gap {
      notes.push(remark(later, ordered[previous]))
    }

    last_with_name[name] = at
  }

  notes.sort_by(note => note.line)
  notes
}

fn remark(later: Picture, earlier: Picture) -> Remark {
  Remark.on(
    later.line,
    later.files[0],
    "has the name of line {earlier.line} but a slightly later time;"
      + " if they're one picture, give their files one time",
  )
}
