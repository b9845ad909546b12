import random

test "fields are separated by spaces or by tabs" {
  spaced = parse(1, "r5   1970-01-01T00:00:01  card 1/a b.CR2")
  expect spaced.camera == "r5" and spaced.stamp == 1_000_000
  expect spaced.file.path() == "card 1/a b.CR2"

  tabbed = parse(1, "EOS R5\t1970:01:01 00:00:01\ta.CR2")
  expect tabbed.camera == "EOS R5" and tabbed.stamp == 1_000_000
}

test "a dash stands for no camera or no time, and a sidecar's time is ignored" {
  bare = parse(1, "- - a.JPG")
  expect bare.camera is none and bare.stamp is none
  expect parse(1, "r5 2026-07-01T09:00:00 a.xmp").stamp is none
  expect parse(1, "r5 2026-07-01T09:00:00+02:00 a.xmp").stamp is none
  expect parse(1, "r5\t0000:00:00 00:00:00\ta.xmp").stamp is none
}

test "a bad line is refused with its number" {
  line = each(
    "r5",
    "r5 2026-06-13T14:03:22",
    "r5 noon a.CR2",
    "r5 2026:06:13 14:03:22 a.CR2",
    "- 2026-06-13T14:03:22 a.CR2",
    " 2026-06-13T14:03:22 a.CR2",
    "r\u{7} - a.CR2",
    "r5 - ../a.CR2",
  )
  expect parse(7, line) fails Remark { line: 7, .. }
  expect parse(7, [255]) fails Remark { line: 7, .. }
}

test "no line causes a panic" (line: List<u8>) {
  _ = parse(1, line) catch _ { return }
}

test "after a tab, a space is part of the path" {
  expect parse(1, "r5\t2026:06:13 14:03:22\t Best/a.CR2").file.path() == " Best/a.CR2"
}

// Text of the sort that could be taken for a separator, or for another field.
fn draw_name(edit rng: random.Rng) -> Text {
  pieces = [" ", "  ", "a", "é", "\u{a0}", "-", "'", "14:03:22"]
  List.filled_by(1 + rng.below(3), _ => pieces[rng.below(pieces.size)]).join("")
}

fn draw_path(edit rng: random.Rng) -> Text {
  folder = if rng.below(2) == 0 { "" } else { "{draw_name(edit rng)}/" }
  "{folder}{draw_name(edit rng)}{[".CR2", ".xmp", ".zip"][rng.below(3)]}"
}

test "a line is read back as the camera and the path that were written" (seed: u64) {
  var rng = random.new(seed)
  (camera, path) = ("c{draw_name(edit rng)}", draw_path(edit rng))
  time = ["-", "2026-06-13T14:03:22"][rng.below(2)]

  tabbed = parse(1, "{camera}\t{time}\t{path}")
  expect tabbed.camera == camera and tabbed.file.path() == path

  // Spaces may line up the columns, so there a path that begins with one needs its ./ too.
  spaced = parse(1, "r5  {time}  {if path.starts_with(" ") { "./" } else { "" }}{path}")
  expect spaced.camera == "r5" and spaced.file.path() == path
}

test "a sidecar's line is refused if its time is missing or has a space in it" {
  line = each("r5 My Photos/a.xmp", "r5 2026-06-13 14:03:22 card/a.xmp", "EOS R5 - card/a.xmp")
  expect parse(7, line) fails Remark { line: 7, .. }
}

test "whatever is wrong with the other fields, a line is never read as another path" {
  camera = each("r5", "-", "", "EOS R5")
  time = each("-", "", "2026-06-13T14:03:22+02:00", "2026:06:13 14:03:22", "Jun 13 14:03")
  path = each("a", "My Photos/a", "2026-06-13 Tea/a") + each(".CR2", ".jpg", ".MOV", ".xmp", ".zip")
  separator = each(" ", "\t")
  line = [camera, time, path].filter(field => not field.is_empty()).join(separator)
  entry = parse(1, line) catch _ { return }
  expect entry.file.path() == path
}

test "a file's byte order mark isn't part of its first camera's name" {
  expect parse(1, "\u{feff}r5 2026-06-13T14:03:22 a.CR2").camera == "r5"
  expect parse(1, "\u{feff}-\t-\ta.xmp").camera is none
}
