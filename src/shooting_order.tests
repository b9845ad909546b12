import random
import ./helpers { frames, listing_of }

fn in_order(lines: [Text]) -> List<Picture> { listing_of(lines).pictures }

fn stems(lines: [Text]) -> Text {
  in_order(lines).map(picture => picture.files[0].stem).join(" ")
}

test "the clock outranks the frame number" {
  expect stems(["r5 10:00:01 I_0001.CR2", "r5 10:00:00 I_9999.CR2"]) == "I_9999 I_0001"
  expect stems(["r5 10:00:00.5 a.CR2", "r5 10:00:00.25 b.CR2"]) == "b a"
}

test "a burst follows its frame numbers, even across a rollover" {
  expect stems(["r5 10:00:00 a/é10.CR2", "r5 10:00:00 b/é9.CR2"]) == "é9 é10"
  expect stems(["r5 10:00:00 I_0001.CR2", "r5 10:00:00 I_9999.CR2", "r5 10:00:00 I_9998.CR2"])
    == "I_9998 I_9999 I_0001"
}

test "without frame numbers, a burst follows the listing" {
  expect stems(["r5 10:00:00 rings.CR2", "r5 10:00:00 kiss.CR2"]) == "rings kiss"
}

test "a clock that was set back is noticed, and a rollover isn't" {
  set_back = in_order(["r5 10:00:00 I_1.CR2", "r5 10:30:00 I_2.CR2", "r5 10:10:00 I_3.CR2"])
  expect find_step_back(set_back)?.line == 2

  usual = in_order(["r5 10:00:00 I_9999.CR2", "r5 10:01:00 I_0002.CR2", "r5 10:02:00 C0001.MP4"])
  expect find_step_back(usual) is none
}

test "in a burst, a picture with no frame number comes first, and equal numbers follow the listing" {
  expect stems(["r5 10:00:00 b7.CR2", "r5 10:00:00 a07.CR2", "r5 10:00:00 c.CR2"]) == "c b7 a07"
}

test "one burst's rollover doesn't disturb another" {
  elsewhere = each("r5 10:00:01 I_9999.CR2", "z6 10:00:00 I_9999.CR2")
  expect stems(["r5 10:00:00 I_1000.CR2", "r5 10:00:00 I_0999.CR2", elsewhere])
    == "I_0999 I_1000 I_9999"
}

test "a counter with five digits doesn't roll over" {
  expect stems(["r5 10:00:00 I_10001.CR2", "r5 10:00:00 I_10000.CR2", "r5 10:00:00 I_9999.CR2"])
    == "I_9999 I_10000 I_10001"
}

// What imports and editors add to the names of one frame's pictures, in the order they should have.
fn draw_additions(edit rng: random.Rng) -> List<Text> {
  var drawn = List<Text>(), number = 0
  for i in 0..1 + rng.below(3) {
    if i == 0 and rng.below(2) == 0 {
      drawn.push(["", "-Edit", " copy"][rng.below(3)])
    } else {
      number += 1 + rng.below(12)
      drawn.push(["-{number}", " ({number})", "_v99-{number}-Edit"][rng.below(3)])
    }
  }

  drawn
}

test "however they're listed, pictures come out as their cameras shot them" (seed: u64) {
  var rng = random.new(seed), lines = List<Text>(), shot = List<List<Text>>()
  for camera in 0..3 {
    var frame = [1, 95, 990, 8990, 9990][rng.below(5)], quarters = 0, paths = List<Text>()
    (width, has_fractions) = (rng.below(2) * 4, rng.below(2) == 0)

    // A counter that's always four digits may come straight after others.
    fixed_start = if width == 4 { ["", "P613", "5D04", "DSC0"][rng.below(4)] } else { "" }
    has_additions = width == 4 and rng.below(2) == 0
    for _ in 0..12 {
      frame = (frame + rng.below(3)) % 9999 + 1
      quarters += [0, 0, 1, 6][rng.below(4)]
      time =
        "10:00:{(quarters / 4).zero_pad(2)}.{if has_fractions { quarters % 4 * 25 } else { 0 }}"
      start = if fixed_start.is_empty() { "5D{rng.below(2)}_" } else { fixed_start }
      additions: List<Text> = if has_additions { draw_additions(edit rng) } else { [""] }
      for addition in additions {
        stem = "{camera}/{start}{frame.zero_pad(width)}{addition}"
        lines.push("c{camera} {time} {stem}.CR2")
        if rng.below(2) == 0 {
          lines.push("c{camera} 10:00:{(quarters / 4 + 1).zero_pad(2)} {stem}.JPG")
        }

        paths.push("{stem}.CR2")
      }
    }

    shot.push(paths)
  }

  rng.shuffle(edit lines)
  listed = listing_of(lines)
  rolls = listed.pictures
    .chunks_by(picture => picture.camera)
    .map(roll => roll.map(picture => picture.files[0].path()))
  expect rolls.sorted() == shot
  expect listed.notes.is_empty()
}

// Olympus puts the month and the day before the counter, as in P6130001 on June 13.
test "a counter rolls over even if other digits come before it" {
  expect stems(["om 10:00:00 P6130001.ORF", "om 10:00:00 P6139999.ORF"]) == "P6139999 P6130001"
  expect listing_of(["om 10:00:00 P6139999.ORF", "om 10:00:01 P6130001.ORF"]).notes.is_empty()
}

test "a clock that was reset is noticed, even if a video is next to the step" {
  reset = in_order([
    "r5 10:00:00 IMG_0001.CR2",
    "r5 10:01:00 IMG_0002.CR2",
    "r5 00:00:10 IMG_0003.CR2",
    "r5 00:01:10 MVI_0004.MP4",
  ])
  expect find_step_back(reset)?.line == 1
}

test "there's a note just when photos or videos come out of shooting order" (seed: u64) {
  var rng = random.new(seed), lines = List<Text>(), clock = 600
  (first_frame, changed_at) = ([1, 5000, 9995][rng.below(3)], rng.below(12))
  added = each("", "-2", " (1)", "-Edit")
  for i in 0..12 {
    clock += if i == changed_at { 5 - 10 * rng.below(30) } else { 10 }
    frame = ((first_frame + i - 1) % 9999 + 1).zero_pad(4) + added
    name =
      ["IMG_{frame}.CR2", "IMG_{frame}.CR2", "MVI_{frame}.MP4", "take {i} edit.JPG"][rng.below(4)]
    lines.push("r5 10:{(clock / 60).zero_pad(2)}:{(clock % 60).zero_pad(2)} {name}")
  }

  listed = listing_of(lines)
  are_in_order = ["IMG_", "MVI_"].all(
    start => listed.pictures
      .filter(picture => picture.files[0].stem.starts_with(start))
      .map(picture => picture.line)
      .is_sorted()
  )
  expect (lines, listed.notes.is_empty()) == (lines, are_in_order)
}

test "a clock that was reset is noticed on a day when the counter rolled over" {
  reset: List<Text> = ["r5 10:00:00 I_8500.CR2", "r5 00:00:10 I_9999.CR2", "r5 00:01:00 I_0001.CR2"]
  expect find_step_back(in_order(reset))?.line == 1
}

test "videos that share the photos' counter may be far from its rollover" {
  day: List<Text> = ["r5 10:00:00 MVI_8500.MP4", "r5 11:00:00 I_9999.CR2", "r5 11:00:01 I_0001.CR2"]
  expect find_step_back(in_order(day + ["r5 12:00:00 MVI_1500.MP4"])) is none
}

test "a burst follows its frame numbers when an import has added to its names" {
  burst: List<Text> = [
    "a 14:00:00 IMG_0043-2.CR3",
    "a 14:00:00 IMG_0041-2.CR3",
    "a 14:00:00 IMG_0042-2.CR3",
  ]
  expect stems(burst) == "IMG_0041-2 IMG_0042-2 IMG_0043-2"
  expect listing_of(burst).notes.is_empty()
}

test "pictures with one frame number go by the number that was added to it" {
  burst: List<Text> = [
    "a 14:00:00 IMG_0042-2.CR3",
    "a 14:00:00 IMG_0043-Edit.TIF",
    "a 14:00:00 IMG_0042 (1).CR3",
    "a 14:00:00 IMG_0042.CR3",
    "a 14:00:00 IMG_0041.CR3",
  ]
  expect stems(burst) == "IMG_0041 IMG_0042 IMG_0042 (1) IMG_0042-2 IMG_0043-Edit"
  expect listing_of(burst).notes.is_empty()
}

test "a counter rolls over even if something was added after it" {
  burst: List<Text> = [
    "a 14:00:00 IMG_0001-2.CR3",
    "a 14:00:00 IMG_9999-2.CR3",
    "a 14:00:00 IMG_9998.CR3",
  ]
  expect stems(burst) == "IMG_9998 IMG_9999-2 IMG_0001-2"
  expect listing_of(burst).notes.is_empty()
}

test "a frame number is the last long run of digits, or else the digits that end the stem" {
  expect stems(["a 14:00:00 20260613_140000_002.jpg", "a 14:00:00 20260613_140000_001.jpg"])
    == "20260613_140000_001 20260613_140000_002"
  expect stems(["a 14:00:00 IMG_10.JPG", "a 14:00:00 IMG_9.JPG", "a 14:00:00 cover.JPG"])
    == "cover IMG_9 IMG_10"
}

test "a changed clock is noticed between stems that are alike on both sides of the frame number" {
  later = "a 14:00:05 IMG_0001-2.JPG"
  [note] = listing_of([later, "a 14:00:00 IMG_0002-2.JPG"]).notes else panic("expected one note")
  expect note.line == 1
  expect note.text.starts_with("IMG_0001-2.JPG has an earlier frame number than line 2 ")

  unlike = each("IMG_0002", "IMG_0002-3", "IMG_0002_2", "DSC_0002-2")
  expect listing_of([later, "a 14:00:00 {unlike}.JPG"]).notes.is_empty()
}

test "a number that's too large counts as none, and so has no number added to it" {
  huge = "9".repeat(20)
  (first, other) = ("a 14:00:00 001_{huge}-2.JPG", "a 14:00:00 000_{huge}-1.JPG")
  expect stems(["a 14:00:00 000.JPG", first, other]) == "001_{huge}-2 000_{huge}-1 000"
}

test "a longer number is taken for the frame number, even where that's wrong" {
  expect stems(["a 14:00:00 2026-day-99.JPG", "a 14:00:00 2026-day-100.JPG"])
    == "2026-day-100 2026-day-99"
}

test "with one frame number and one added number, a burst follows the listing" {
  expect stems(["a 14:00:00 b007-2.JPG", "a 14:00:00 a007_02.JPG", "a 14:00:00 c007-0.JPG"])
    == "c007-0 b007-2 a007_02"
  expect stems(["a 14:00:00 007-0.JPG", "a 14:00:00 007-Edit.JPG", "a 14:00:00 007.JPG"])
    == "007-Edit 007 007-0"
}

test "a frame that follows a rollover isn't taken for the one that's 10000 higher" {
  burst: List<Text> = ["a 14:00:00 I_9999.CR2", "a 14:00:00 I_0001.CR2", "a 14:00:00 I_10001.CR2"]
  expect stems(burst) == "I_9999 I_0001 I_10001"
  expect stems(burst.reversed()) == "I_9999 I_0001 I_10001"
}

test "where frame numbers differ, the order of the listing changes nothing" (seed: u64) {
  var rng = random.new(seed), numbers = Set<Int>()
  for _ in 0..12 {
    numbers.add(10_000 * rng.below(3) + [0, 1, 999, 1000, 9000, 9999][rng.below(6)])
  }

  var lines =
    numbers.map(number => "a 14:00:00 I_{number.zero_pad(4)}{draw_additions(edit rng)[0]}.CR2")
  first = stems(lines)
  rng.shuffle(edit lines)
  expect stems(lines) == first
}

fn notes(lines: [Text]) -> List<Remark> { listing_of(lines).notes }

test "a clock may be stuck if more than 200 pictures have one stamp" {
  expect notes(frames("a 14:00:00 ", 200)).is_empty()

  [note] = notes(frames("a 14:00:00 ", 201)) else panic("expected one note")
  expect note.line == 1 and note.text.contains(" 201 pictures ")
}

test "only one camera's pictures with exactly one stamp count toward a stuck clock" {
  extra = each("b 14:00:00 IMG_0201.JPG", "a 14:00:00.001 IMG_0201.JPG", "a 14:00:00 IMG_0200.CR3")
  expect notes(frames("a 14:00:00 ", 200) + ["{extra}"]).is_empty()
}

test "each camera gets one note, about the earliest stamp at which it was stuck" {
  lines = frames("a 14:00:02 late_", 300)
    + frames("b 14:00:01 b_", 202)
    + frames("a 14:00:01 early_", 201).reversed()
    + frames("a 14:00:00 few_", 200)
  expect notes(lines).map(note => (note.line, note.text.cut_text(" pictures").0)) == [
    (703, "early_IMG_0001.JPG is the first of 201"),
    (301, "b_IMG_0001.JPG is the first of 202"),
  ]
}
