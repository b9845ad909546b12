import random
import ./helpers { listing_of }

test "a namesake that's over 2 and at most 60 seconds later is another picture, with a note" {
  (time, picture_count, note_count) = each(
    ("14:00:02", 1, 0),
    ("14:00:02.001", 2, 1),
    ("14:00:03", 2, 1),
    ("14:01:00", 2, 1),
    ("14:01:00.001", 2, 0),
    ("14:01:01", 2, 0),
  )
  listed = listing_of(["a 14:00:00 raw/IMG_0007.CR3", "a {time} jpg/IMG_0007.JPG"])
  expect listed.pictures.size == picture_count

  text = "jpg/IMG_0007.JPG has the name of line 1 but a slightly later time;"
    + " if they're one picture, give their files one time"
  expect listed.notes == List.filled(note_count, Remark { line: 2, text })
}

test "a picture's time and line are those of its main file" {
  listed = listing_of([
    "a 14:01:00 y/a.JPG",
    "a 14:01:02 y/a.CR3",
    "a 14:00:00 x/a.JPG",
    "a 14:00:02 x/a.CR3",
  ])
  [note] = listed.notes else panic("expected one note")
  expect note.line == 2 and note.text.starts_with("y/a.CR3 has the name of line 4 ")
}

data Shot { line: Int, camera: Int, seconds: Int, stem: Text }

test "each picture's note names its camera's nearest namesake in the minute before" (seed: u64) {
  var rng = random.new(seed), seconds = List.filled_by(20, i => 10 * i)
  rng.shuffle(edit seconds)
  shots = List.filled_by(12, i => Shot {
    line: i + 1,
    camera: rng.below(2),
    seconds: seconds[i] + rng.below(2),
    stem: ["x", "X", "x-2", "y"][rng.below(4)],
  })

  expected = shots.filter_map(later => {
    nearest = try shots
      .filter(a => a.camera == later.camera and a.stem.equals_no_case_ascii(later.stem))
      .filter(a => 0 < later.seconds - a.seconds <= 60)
      .max_by(a => a.seconds)
    (later.line, "{later.line}/{later.stem}.JPG has the name of line {nearest.line}")
  })

  lines = shots.map(shot => {
    time = "10:0{shot.seconds / 60}:{(shot.seconds % 60).zero_pad(2)}"
    "c{shot.camera} {time} {shot.line}/{shot.stem}.JPG"
  })

  notes = listing_of(lines).notes
  expect notes.map(note => (note.line, "{note.text.cut_text(" but").0}")) == expected
}
