// Which files are renamed together, and which are kept apart.
import random
import ../crowded
import ../entries { Entry }
import ../helpers { entries_of, listing_of }
import ../listing { Listing }
import ../session { Dialogue, fields }

// Returns the path that each listed file has after the renames.
fn new_paths(listed: [Entry]) -> Map<Text, Text> {
  var paths = Map.of(listed, entry => (entry.file.path(), entry.file.path()))
  var session = Dialogue(Listing(listed, []))
  _ = session.say("NAME w")
  for pair in fields(session.say("CONFIRM"), "rename") { paths[pair[0]] = pair[1] }
  paths
}

// The new paths after NAME w, in the order of the lines.
fn renamed(lines: [Text]) -> List<Text> {
  listed = entries_of(lines)
  paths = new_paths(listed)
  listed.map(entry => paths[entry.file.path()])
}

// Returns the reply to a listing, whether or not it's accepted.
fn reply_to(lines: [Text]) -> Text {
  listed = entries_of(lines)
  Dialogue(Listing(listed, [])).introduce() catch refusal { refusal.reply() }
}

// An editor finds a sidecar by adding an extension to its file's name, so that has to go on
// working. This looks only at whole paths, and knows nothing of stems.
fn expect_still_extended(listed: [Entry], paths: Map<Text, Text>) {
  for entry in listed.filter(entry => entry.stamp is none) {
    path = entry.file.path()
    (extended, extension) = path.cut_last('.')
    new_extended = paths.get(extended) else continue
    expect (path, paths[path]) == (path, "{new_extended}.{extension else ""}")
  }
}

// Files with like stems

test "stems that differ by a space are different pictures, and can be confirmed" {
  other = each("x/a .JPG", "x/ a.JPG", "x/a\u{a0}.JPG")
  var session = Dialogue(listing_of(["r5 10:00:00 x/a.JPG", "r5 10:00:01 {other}"]))
  _ = session.say("NAME w")
  expect session.lines("CONFIRM", "rename")
    == ["rename x/a.JPG x/w-01-0001.JPG", "rename '{other}' x/w-01-0002.JPG"]
}

test "sidecars that differ only in an inner extension get different names" {
  var session = Dialogue(listing_of([
    "r5 10:00:00 a.jpg",
    "r5 10:00:00 a.CR2.jpg",
    "- - a.jpg.xmp",
    "- - a.CR2.jpg.xmp",
  ]))
  _ = session.say("NAME w")
  expect session.lines("CONFIRM", "rename")[2..]
    == ["rename a.jpg.xmp w-01-0001.jpg.xmp", "rename a.CR2.jpg.xmp w-01-0001.CR2.jpg.xmp"]
}

// Files that extend others, as a.CR2.xmp does a.CR2

test "a sidecar stays with the file that it extends, even if that extension is unknown" {
  var session = Dialogue(listing_of([
    "om 10:00:00 a.ORF",
    "om 10:00:00 a.ORI",
    "om - a.ORI.xmp",
    "om - a.ORI.xmp.bak",
  ]))
  _ = session.say("NAME w")
  expect session.lines("CONFIRM", "rename")[2..]
    == ["rename a.ORI.xmp w-01-0001.ORI.xmp", "rename a.ORI.xmp.bak w-01-0001.ORI.xmp.bak"]
}

test "whatever their extensions, files that extend a picture's are renamed with it" (seed: u64) {
  var rng = random.new(seed), lines = List<Text>()
  for i in 0..4 {
    var path = "{["", "v1.2/"][rng.below(2)]}{["a", "18.05.3", "é.jpg.x"][rng.below(3)]}{i}"
    path.add([".CR2", ".ORI", ".gif", ".CR2.jpg", ".tar.gz"][rng.below(5)])
    lines.push("c{i % 2} 10:00:0{i} {path}")
    for _ in 0..rng.below(4) {
      path.add([".xmp", ".jpg", ".bak", ".out"][rng.below(4)])
      lines.push("{if rng.below(2) == 0 { "-" } else { "c{i % 2}" }} - {path}")
    }
  }

  rng.shuffle(edit lines)
  listed = entries_of(lines)
  expect_still_extended(listed, new_paths(listed))
}

test "no crowded listing that's accepted parts a sidecar from its file" (seed: u64) {
  var rng = random.new(seed)
  for _ in 0..100 {
    // These have one stem and fewer times, and are in lower case so that paths compare exactly.
    lines = crowded.draw(edit rng).map(line => crowded.Line {
      ..line,
      second: if rng.below(3) == 0 { none } else { line.second },
      folder: line.folder.lower_ascii(),
      stem: "a",
      suffix: line.suffix.lower_ascii(),
    })

    listed = crowded.entries_from(lines)
    paths = new_paths(listed) catch _ { continue }
    expect_still_extended(listed, paths)

    // A sidecar such as a.xmp mustn't leave a picture's file that keeps its name, either.
    for path, new_path in paths {
      if path == new_path and path.cut('.') is (start, some("cr2" | "jpg" | "mov")) {
        sidecar = "{start}.xmp"
        if paths.get(sidecar) is some(new_sidecar) { expect new_sidecar == sidecar }
      }
    }
  }
}

// Sidecars that are listed under the wrong camera

test "a sidecar under the wrong camera stays with the picture beside it, and not its namesake" {
  expect renamed([
    "r5 14:00:00 r5/IMG_1.CR3",
    "r6 14:01:00 r6/IMG_1.CR3",
    "r5 - r6/IMG_1.xmp",
    "r5 - edits/IMG_1.pp3",
  ]) == ["r5/w-01-0001.CR3", "r6/w-01-0002.CR3", "r6/w-01-0002.xmp", "edits/w-01-0001.pp3"]
}

test "a sidecar that's beside two other cameras' pictures needs one of those cameras" {
  pictures: List<Text> = [
    "r5 14:00:00 r5/IMG_1.CR3",
    "r6 14:01:00 x/IMG_1.CR3",
    "z6 14:02:00 x/IMG_1.NEF",
  ]
  expect renamed(pictures + ["z6 - x/IMG_1.xmp"])[2..] == ["x/w-01-0003.NEF", "x/w-01-0003.xmp"]

  reply = reply_to(pictures + ["r5 - x/IMG_1.xmp"])
  expect reply.starts_with("problem line 4: x/IMG_1.xmp could belong to several pictures;")
  expect reply.ends_with("\nERR listing 1 problem; send the whole listing again\n")
}

test "a sidecar's backup is refused under the wrong camera, and follows it under none" {
  lines: List<Text> = ["r5 14:00:00 r5/IMG_1.CR3", "r6 14:01:00 r6/IMG_1.CR3", "r5 - r6/IMG_1.xmp"]
  expect renamed(lines + ["- - r6/IMG_1.xmp.bak"])[1..]
    == ["r6/w-01-0002.CR3", "r6/w-01-0002.xmp", "r6/w-01-0002.xmp.bak"]

  reply = reply_to(lines + ["r5 - r6/IMG_1.xmp.bak"])
  expect reply.starts_with("problem line 4: r6/IMG_1.xmp.bak would be parted from r6/IMG_1.xmp;")
  expect reply.ends_with("\nERR listing 1 problem; send the whole listing again\n")
}

test "a sidecar that's beside a picture gets a base name from that folder" (seed: u64) {
  var rng = random.new(seed)
  for _ in 0..100 {
    lines = crowded.draw(edit rng)
      .map(line => crowded.Line { ..line, folder: line.folder.lower_ascii(), stem: "a" })
    paths = new_paths(crowded.entries_from(lines)) catch _ { continue }
    for sidecar in lines.filter(line => line.suffix.ends_with(".xmp")) {
      beside = lines.filter(line => line.second is not none and line.folder == sidecar.folder)
      starts = beside.map(line => "{paths[line.path()].cut('.').0}.")
      expect starts.is_empty() or starts.any(start => paths[sidecar.path()].starts_with(start))
    }
  }
}

// A phone's names with .RAW-

test "a phone's raw file and JPEG are one picture, and keep what follows .RAW-" {
  lines: List<Text> = [
    "p 14:00:00 PXL_20260613_140000123.RAW-01.MP.COVER.jpg",
    "p 14:00:00 PXL_20260613_140000123.RAW-02.ORIGINAL.dng",
    "p - PXL_20260613_140000123.RAW-02.ORIGINAL.xmp",
    "p 14:00:01 PXL_20260613_140001456.raw-01.cover.jpg",
    "p 14:00:05 a.RAW-1.jpg",
  ]
  expect Dialogue(listing_of(lines)).introduce().ends_with("\nOK 3 pictures in 5 files\n")
  expect renamed(lines) == [
    "w-01-0001.RAW-01.MP.COVER.jpg",
    "w-01-0001.RAW-02.ORIGINAL.dng",
    "w-01-0001.RAW-02.ORIGINAL.xmp",
    "w-01-0002.raw-01.cover.jpg",
    "w-01-0003.jpg",
  ]
}

test "a phone's picture is called by what comes before .RAW-, and its raw file stands for it" {
  lines: List<Text> = [
    "p 14:00:00 PXL_102.RAW-01.COVER.jpg",
    "p 14:00:00 PXL_101.RAW-01.COVER.jpg",
    "p 14:00:00 PXL_101.RAW-02.ORIGINAL.dng",
    "- - PXL_101.RAW-02.ORIGINAL.dng.xmp",
    "r5 15:00:00 IMG_1.CR3",
  ]
  var session = Dialogue(listing_of(lines))
  expect session.introduce().ends_with("\nOK 3 pictures in 5 files\n")
  _ = session.say("SAME pxl_101 IMG_1")
  expect session.lines("CLUES", "clue") == ["clue 1 SAME PXL_101.RAW-02.ORIGINAL.dng IMG_1.CR3"]
  expect session.say("FIND PXL_101.RAW-01.COVER").starts_with("ERR picture")

  _ = session.say("NAME w")
  expect session.lines("CONFIRM", "rename") == [
    "rename PXL_101.RAW-02.ORIGINAL.dng w-01-0001.RAW-02.ORIGINAL.dng",
    "rename PXL_101.RAW-01.COVER.jpg w-01-0001.RAW-01.COVER.jpg",
    "rename PXL_101.RAW-02.ORIGINAL.dng.xmp w-01-0001.RAW-02.ORIGINAL.dng.xmp",
    "rename PXL_102.RAW-01.COVER.jpg w-01-0002.RAW-01.COVER.jpg",
    "rename IMG_1.CR3 w-01-0003.CR3",
  ]
}

test "a shot's files share a base name, however they go on after .RAW-" (seed: u64) {
  var rng = random.new(seed), lines = List<Text>(), expected = List<Text>()
  for shot in 1..=4 {
    stem = "{shot}{["", "é", ".CR2", ".RAW-1", ".RAW-123.a", "RAW-01.a"][rng.below(6)]}"
    folder = ["", "x.RAW-01.y/"][rng.below(2)]
    for extension in ["dng", "jpg", "xmp"] {
      marker = ".{["RAW", "raw", "rAw"][rng.below(3)]}-{rng.below(100).zero_pad(2)}."
      middle = ["", "ORIGINAL.", "MP.COVER.", "RAW-07.a.", "{"é".repeat(10)}."][rng.below(5)]
      lines.push("p 14:00:0{shot} {folder}{stem}{marker}{middle}{extension}")
      expected.push("{folder}w-01-000{shot}{marker}{middle}{extension}")
    }
  }

  expect renamed(lines) == expected
}
