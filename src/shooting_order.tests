import random
import ./helpers { listing_of }

fn stems(lines: [Text]) -> Text {
  listing_of(lines).pictures.map(picture => picture.files[0].stem).join(" ")
}

test "the clock outranks the frame number" {
  expect stems(["r5 10:00:01 I_0001.CR2", "r5 10:00:00 I_9999.CR2"]) == "I_9999 I_0001"
  expect stems(["r5 10:00:00.5 a.CR2", "r5 10:00:00.25 b.CR2"]) == "b a"
}

test "a burst follows its frame numbers, even across a rollover" {
  expect stems(["r5 10:00:00 a/é10.CR2", "r5 10:00:00 b/é9.CR2"]) == "é9 é10"
  expect stems(["r5 10:00:00 I_0001.CR2", "r5 10:00:00 I_9999.CR2", "r5 10:00:00 I_9998.CR2"])
    == "I_9998 I_9999 I_0001"
}

test "without frame numbers, a burst follows the listing" {
  expect stems(["r5 10:00:00 rings.CR2", "r5 10:00:00 kiss.CR2"]) == "rings kiss"
}

test "in a burst, a picture with no frame number comes first, and equal numbers follow the listing" {
  expect stems(["r5 10:00:00 b7.CR2", "r5 10:00:00 a07.CR2", "r5 10:00:00 c.CR2"]) == "c b7 a07"
}

test "one burst's rollover doesn't disturb another" {
  elsewhere = each("r5 10:00:01 I_9999.CR2", "z6 10:00:00 I_9999.CR2")
  expect stems(["r5 10:00:00 I_1000.CR2", "r5 10:00:00 I_0999.CR2", elsewhere])
    == "I_0999 I_1000 I_9999"
}

test "a counter with five digits doesn't roll over" {
  expect stems(["r5 10:00:00 I_10001.CR2", "r5 10:00:00 I_10000.CR2", "r5 10:00:00 I_9999.CR2"])
    == "I_9999 I_10000 I_10001"
}

// What imports and editors add to the names of one frame's pictures, in the order they should have.
fn draw_additions(edit rng: random.Rng) -> List<Text> {
  var drawn = List<Text>(), number = 0
  for i in 0..1 + rng.below(3) {
    if i == 0 and rng.below(2) == 0 {
      drawn.push(["", "-Edit", " copy"][rng.below(3)])
    } else {
      number += 1 + rng.below(12)
      drawn.push(["-{number}", " ({number})", "_v99-{number}-Edit"][rng.below(3)])
    }
  }

  drawn
}

test "however they're listed, pictures come out as their cameras shot them" (seed: u64) {
  var rng = random.new(seed), lines = List<Text>(), shot = List<List<Text>>()
  for camera in 0..3 {
    var frame = [1, 95, 990, 8990, 9990][rng.below(5)], quarters = 0, paths = List<Text>()
    (width, has_fractions) = (rng.below(2) * 4, rng.below(2) == 0)

    // A counter that's always four digits may come straight after others.
    fixed_start = if width == 4 { ["", "P613", "5D04", "DSC0"][rng.below(4)] } else { "" }
    has_additions = width == 4 and rng.below(2) == 0
    for _ in 0..12 {
      frame = (frame + rng.below(3)) % 9999 + 1
      quarters += [0, 0, 1, 6][rng.below(4)]
      time =
        "10:00:{(quarters / 4).zero_pad(2)}.{if has_fractions { quarters % 4 * 25 } else { 0 }}"
      start = if fixed_start.is_empty() { "5D{rng.below(2)}_" } else { fixed_start }
      additions: List<Text> = if has_additions { draw_additions(edit rng) } else { [""] }
      for addition in additions {
        stem = "{camera}/{start}{frame.zero_pad(width)}{addition}"
        lines.push("c{camera} {time} {stem}.CR2")
        if rng.below(2) == 0 {
          lines.push("c{camera} 10:00:{(quarters / 4 + 1).zero_pad(2)} {stem}.JPG")
        }

        paths.push("{stem}.CR2")
      }
    }

    shot.push(paths)
  }

  rng.shuffle(edit lines)
  listed = listing_of(lines)
  rolls = listed.pictures
    .chunks_by(picture => picture.camera)
    .map(roll => roll.map(picture => picture.files[0].path()))
  expect rolls.sorted() == shot
  expect listed.notes.is_empty()
}

// Olympus puts the month and the day before the counter, as in P6130001 on June 13.
test "a counter rolls over even if other digits come before it" {
  expect stems(["om 10:00:00 P6130001.ORF", "om 10:00:00 P6139999.ORF"]) == "P6139999 P6130001"
  expect listing_of(["om 10:00:00 P6139999.ORF", "om 10:00:01 P6130001.ORF"]).notes.is_empty()
}

test "a burst follows its frame numbers when an import has added to its names" {
  burst: List<Text> = [
    "a 14:00:00 IMG_0043-2.CR3",
    "a 14:00:00 IMG_0041-2.CR3",
    "a 14:00:00 IMG_0042-2.CR3",
  ]
  expect stems(burst) == "IMG_0041-2 IMG_0042-2 IMG_0043-2"
  expect listing_of(burst).notes.is_empty()
}

test "pictures with one frame number go by the number that was added to it" {
  burst: List<Text> = [
    "a 14:00:00 IMG_0042-2.CR3",
    "a 14:00:00 IMG_0043-Edit.TIF",
    "a 14:00:00 IMG_0042 (1).CR3",
    "a 14:00:00 IMG_0042.CR3",
    "a 14:00:00 IMG_0041.CR3",
  ]
  expect stems(burst) == "IMG_0041 IMG_0042 IMG_0042 (1) IMG_0042-2 IMG_0043-Edit"
  expect listing_of(burst).notes.is_empty()
}

test "a counter rolls over even if something was added after it" {
  burst: List<Text> = [
    "a 14:00:00 IMG_0001-2.CR3",
    "a 14:00:00 IMG_9999-2.CR3",
    "a 14:00:00 IMG_9998.CR3",
  ]
  expect stems(burst) == "IMG_9998 IMG_9999-2 IMG_0001-2"
  expect listing_of(burst).notes.is_empty()
}

test "a frame number is the last long run of digits, or else the digits that end the stem" {
  expect stems(["a 14:00:00 20260613_140000_002.jpg", "a 14:00:00 20260613_140000_001.jpg"])
    == "20260613_140000_001 20260613_140000_002"
  expect stems(["a 14:00:00 IMG_10.JPG", "a 14:00:00 IMG_9.JPG", "a 14:00:00 cover.JPG"])
    == "cover IMG_9 IMG_10"
}

test "a number that's too large counts as none, and so has no number added to it" {
  huge = "9".repeat(20)
  (first, other) = ("a 14:00:00 001_{huge}-2.JPG", "a 14:00:00 000_{huge}-1.JPG")
  expect stems(["a 14:00:00 000.JPG", first, other]) == "001_{huge}-2 000_{huge}-1 000"
}

test "a longer number is taken for the frame number, even where that's wrong" {
  expect stems(["a 14:00:00 2026-day-99.JPG", "a 14:00:00 2026-day-100.JPG"])
    == "2026-day-100 2026-day-99"
}

test "with one frame number and one added number, a burst follows the listing" {
  expect stems(["a 14:00:00 b007-2.JPG", "a 14:00:00 a007_02.JPG", "a 14:00:00 c007-0.JPG"])
    == "c007-0 b007-2 a007_02"
  expect stems(["a 14:00:00 007-0.JPG", "a 14:00:00 007-Edit.JPG", "a 14:00:00 007.JPG"])
    == "007-Edit 007 007-0"
}

test "a frame that follows a rollover isn't taken for the one that's 10000 higher" {
  burst: List<Text> = ["a 14:00:00 I_9999.CR2", "a 14:00:00 I_0001.CR2", "a 14:00:00 I_10001.CR2"]
  expect stems(burst) == "I_9999 I_0001 I_10001"
  expect stems(burst.reversed()) == "I_9999 I_0001 I_10001"
}

test "where frame numbers differ, the order of the listing changes nothing" (seed: u64) {
  var rng = random.new(seed), numbers = Set<Int>()
  for _ in 0..12 {
    numbers.add(10_000 * rng.below(3) + [0, 1, 999, 1000, 9000, 9999][rng.below(6)])
  }

  var lines =
    numbers.map(number => "a 14:00:00 I_{number.zero_pad(4)}{draw_additions(edit rng)[0]}.CR2")
  first = stems(lines)
  rng.shuffle(edit lines)
  expect stems(lines) == first
}
