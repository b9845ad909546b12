import random
import ./helpers { frames, listing_of }
import ./listing { describe }

fn in_order(lines: [Text]) -> List<Picture> { listing_of(lines).pictures }

fn notes_of(lines: [Text]) -> List<Remark> { listing_of(lines).notes }

fn notes_shown(lines: [Text]) -> List<Text> { describe("note", notes_of(lines)) }

const parted_pair: List<Text> = ["a 14:00:00 raw/IMG_0007.CR3", "a 14:00:03 jpg/IMG_0007.JPG"]

// Changed clocks

test "a clock that was set back is noticed, and a rollover isn't" {
  set_back = in_order(["r5 10:00:00 I_1.CR2", "r5 10:30:00 I_2.CR2", "r5 10:10:00 I_3.CR2"])
  expect find_step_back(set_back)?.line == 2

  usual = in_order(["r5 10:00:00 I_9999.CR2", "r5 10:01:00 I_0002.CR2", "r5 10:02:00 C0001.MP4"])
  expect find_step_back(usual) is none
}

test "a clock that was reset is noticed, even if a video is next to the step" {
  reset = in_order([
    "r5 10:00:00 IMG_0001.CR2",
    "r5 10:01:00 IMG_0002.CR2",
    "r5 00:00:10 IMG_0003.CR2",
    "r5 00:01:10 MVI_0004.MP4",
  ])
  expect find_step_back(reset)?.line == 1
}

test "a clock that was reset is noticed on a day when the counter rolled over" {
  reset: List<Text> = ["r5 10:00:00 I_8500.CR2", "r5 00:00:10 I_9999.CR2", "r5 00:01:00 I_0001.CR2"]
  expect find_step_back(in_order(reset))?.line == 1
}

test "videos that share the photos' counter may be far from its rollover" {
  day: List<Text> = ["r5 10:00:00 MVI_8500.MP4", "r5 11:00:00 I_9999.CR2", "r5 11:00:01 I_0001.CR2"]
  expect find_step_back(in_order(day + ["r5 12:00:00 MVI_1500.MP4"])) is none
}

test "a changed clock is noticed between stems that are alike on both sides of the frame number" {
  later = "a 14:00:05 IMG_0001-2.JPG"
  [note] = listing_of([later, "a 14:00:00 IMG_0002-2.JPG"]).notes else panic("expected one note")
  expect note.line == 1
  expect note.text.starts_with("IMG_0001-2.JPG has an earlier frame number than line 2 ")

  unlike = each("IMG_0002", "IMG_0002-3", "IMG_0002_2", "DSC_0002-2")
  expect listing_of([later, "a 14:00:00 {unlike}.JPG"]).notes.is_empty()
}

test "there's a note just when photos or videos come out of shooting order" (seed: u64) {
  var rng = random.new(seed), lines = List<Text>(), clock = 600
  (first_frame, changed_at) = ([1, 5000, 9995][rng.below(3)], rng.below(12))
  added = each("", "-2", " (1)", "-Edit")
  for i in 0..12 {
    clock += if i == changed_at { 5 - 10 * rng.below(30) } else { 10 }
    frame = ((first_frame + i - 1) % 9999 + 1).zero_pad(4) + added
    name =
      ["IMG_{frame}.CR2", "IMG_{frame}.CR2", "MVI_{frame}.MP4", "take {i} edit.JPG"][rng.below(4)]
    lines.push("r5 10:{(clock / 60).zero_pad(2)}:{(clock % 60).zero_pad(2)} {name}")
  }

  listed = listing_of(lines)
  are_in_order = ["IMG_", "MVI_"].all(
    start => listed.pictures
      .filter(picture => picture.files[0].stem.starts_with(start))
      .map(picture => picture.line)
      .is_sorted()
  )
  expect (lines, listed.notes.is_empty()) == (lines, are_in_order)
}

// Stuck clocks

test "a clock may be stuck if more than 200 pictures have one stamp" {
  expect notes_of(frames("a 14:00:00 ", 200)).is_empty()

  [note] = notes_of(frames("a 14:00:00 ", 201)) else panic("expected one note")
  expect note.line == 1 and note.text.contains(" 201 pictures ")
}

test "only one camera's pictures with exactly one stamp count toward a stuck clock" {
  extra = each("b 14:00:00 IMG_0201.JPG", "a 14:00:00.001 IMG_0201.JPG", "a 14:00:00 IMG_0200.CR3")
  expect notes_of(frames("a 14:00:00 ", 200) + ["{extra}"]).is_empty()
}

test "each camera gets one note, about the earliest stamp at which it was stuck" {
  lines = frames("a 14:00:02 late_", 300)
    + frames("b 14:00:01 b_", 202)
    + frames("a 14:00:01 early_", 201).reversed()
    + frames("a 14:00:00 few_", 200)
  expect notes_of(lines).map(note => (note.line, note.text.cut_text(" pictures").0)) == [
    (703, "early_IMG_0001.JPG is the first of 201"),
    (301, "b_IMG_0001.JPG is the first of 202"),
  ]
}

// Namesakes

test "a namesake that's over 2 and at most 60 seconds later is another picture, with a note" {
  (time, picture_count, note_count) = each(
    ("14:00:02", 1, 0),
    ("14:00:02.001", 2, 1),
    ("14:00:03", 2, 1),
    ("14:01:00", 2, 1),
    ("14:01:00.001", 2, 0),
    ("14:01:01", 2, 0),
  )
  listed = listing_of(["a 14:00:00 raw/IMG_0007.CR3", "a {time} jpg/IMG_0007.JPG"])
  expect listed.pictures.size == picture_count

  text = "jpg/IMG_0007.JPG has the name of line 1 but a slightly later time;"
    + " if they're one picture, give their files one time"
  expect listed.notes == List.filled(note_count, Remark { line: 2, text })
}

test "a picture's time and line are those of its main file" {
  listed = listing_of([
    "a 14:01:00 y/a.JPG",
    "a 14:01:02 y/a.CR3",
    "a 14:00:00 x/a.JPG",
    "a 14:00:02 x/a.CR3",
  ])
  [note] = listed.notes else panic("expected one note")
  expect note.line == 2 and note.text.starts_with("y/a.CR3 has the name of line 4 ")
}

data Shot { line: Int, camera: Int, seconds: Int, stem: Text }

test "each picture's note names its camera's nearest namesake in the minute before" (seed: u64) {
  var rng = random.new(seed), seconds = List.filled_by(20, i => 10 * i)
  rng.shuffle(edit seconds)
  shots = List.filled_by(12, i => Shot {
    line: i + 1,
    camera: rng.below(2),
    seconds: seconds[i] + rng.below(2),
    stem: ["x", "X", "x-2", "y"][rng.below(4)],
  })

  expected = shots.filter_map(later => {
    nearest = try shots
      .filter(a => a.camera == later.camera and a.stem.equals_no_case_ascii(later.stem))
      .filter(a => 0 < later.seconds - a.seconds <= 60)
      .max_by(a => a.seconds)
    (later.line, "{later.line}/{later.stem}.JPG has the name of line {nearest.line}")
  })

  lines = shots.map(shot => {
    time = "10:0{shot.seconds / 60}:{(shot.seconds % 60).zero_pad(2)}"
    "c{shot.camera} {time} {shot.line}/{shot.stem}.JPG"
  })

  notes = listing_of(lines).notes
  expect notes.map(note => (note.line, "{note.text.cut_text(" but").0}")) == expected
}

// The order of the notes

test "notes are about changed clocks, stuck clocks, namesakes and then kept names" {
  changed: List<Text> = ["c 14:00:05 c1.JPG", "c 14:00:00 c2.JPG"]
  shown = notes_shown(["a - s.xmp"] + parted_pair + frames("b 14:00:00 b/", 201) + changed)
  expect shown.map(line => line.cut(':').0)
    == ["note line 205", "note line 4", "note line 3", "note line 1"]
}

test "files that keep their names don't crowd out a note about a namesake" {
  shown = notes_shown(List.filled_by(25, i => "a - s{i + 1}.xmp") + parted_pair)
  expect shown[0].starts_with("note line 27: jpg/IMG_0007.JPG has the name of line 26 ")
  expect shown[1..20].all(line => line.ends_with("so it keeps its name"))
  expect shown[20..] == ["note and 6 more"]
}

test "of the notes about changed clocks, the last camera's comes first" {
  shown = notes_shown([
    "a 14:00:05 A_001.JPG",
    "a 14:00:00 A_002.JPG",
    "b 14:00:05 B_001.JPG",
    "b 14:00:00 B_002.JPG",
  ])
  expect shown.map(line => line.cut_text(" than").0) == [
    "note line 3: B_001.JPG has an earlier frame number",
    "note line 1: A_001.JPG has an earlier frame number",
  ]
}
