// Naming mode: NAME, PREVIEW and CONFIRM.
import random
import ../crowded
import ../disk { PlainDisk }
import ../helpers { frames, listing_of }
import ../listing { Listing }
import ../session { Dialogue, fields, wedding }

fn solved() -> Dialogue {
  var session = wedding()
  for line in ["SAME r2 z2", "SAME z1 p1"] { _ = session.say(line) }
  session
}

test "naming mode outlines the parts, and shows any of them in full" {
  var session = solved()
  expect session.say("NAME w") == """
    part 1 has 5 pictures over 5m0s
    name w-01-0001 2026-06-13T14:00:00 r1.CR3 r1.JPG
    more 3 pictures
    name w-01-0005 2026-06-13T14:05:00 z2.NEF
    part 2 has 1 picture over 0s
    name w-02-0006 2026-06-13T17:00:00 r3.CR3
    doubt none, except between pictures a few seconds apart
    OK 6 pictures in 2 parts; PREVIEW shows them all, CONFIRM accepts

    """
  expect session.lines("PREVIEW", "name").size == 6
  expect session.lines("PREVIEW 1", "name")[2] == "name w-01-0003 2026-06-13T14:02:00 p1.HEIC"
  expect session.lines("PREVIEW 2", "name").size == 1
  expect session.say("PREVIEW 3") == "ERR usage there's no part 3\n"
  expect session.lines("NAME w 2m", "part").size == 4
}

test "a stuck clock gets a note on the picture that's named first, and its order is left alone" {
  var session = Dialogue(listing_of(frames("a 14:00:00 ", 9500)))
  expect session.introduce().lines().filter(line => line.starts_with("note ")) == [
    "note line 1000: IMG_1000.JPG is the first of 9,500 pictures with the same time;"
      + " the clock may be stuck, so their order is a guess",
  ]

  _ = session.say("NAME w")
  named = session.lines("PREVIEW", "name")
  expect named[0] == "name w-01-0001 2026-06-13T14:00:00 IMG_1000.JPG"
  expect named[8501] == "name w-01-8502 2026-06-13T14:00:00 IMG_0001.JPG"
}

test "a change to the clues ends naming mode, and a refused one doesn't" {
  var session = solved()
  expect session.say("PREVIEW").starts_with("ERR state")
  _ = session.say("NAME w")
  expect session.say("BEFORE r3 z1").contains("ERR conflict")
  expect session.say("PREVIEW").starts_with("part 1")
  _ = session.say(each("BEFORE p1 z1", "FORGET 1"))
  expect session.say("PREVIEW").starts_with("ERR state")
}

test "only names that were previewed can be confirmed" {
  var session = solved()
  expect session.say("CONFIRM").starts_with("ERR state")
  for line in ["NAME v", "NAME w 1m"] { _ = session.say(line) }
  expect session.lines("CONFIRM", "rename").last() == "rename r3.CR3 w-04-0006.CR3"
  expect session.say("CONFIRM") == session.say("CONFIRM")
  _ = session.say(each("BEFORE p1 z1", "FORGET 1"))
  expect session.say("CONFIRM").starts_with("ERR state")
}

test "a refused NAME leaves the names that were last previewed" {
  var session = Dialogue(listing_of(["r5 10:00:00 w-01-0001.JPG"]))
  _ = session.say("NAME v")
  expect session.say("NAME w").starts_with("ERR taken")
  expect session.lines("CONFIRM", "rename") == ["rename w-01-0001.JPG v-01-0001.JPG"]
}

// To a disk that ignores case, the ligature is "ff". To the server it isn't an extension, so the
// stems differ although the paths clash.
test "names that would overwrite a file are refused, and the session keeps its clues" {
  var session = Dialogue(listing_of([
    "r5 10:00:00 a.tiff.jpg",
    "z6 10:00:00 b.NEF",
    "- - w-01-0001.ti\u{fb00}.jpg",
  ]))
  _ = session.say("BEFORE a b")
  expect session.say("NAME w")
    == "ERR taken w-01-0001.tiff.jpg already has one of these names; choose another prefix\n"
  expect session.say("CONFIRM").starts_with("ERR state")
  expect session.say("CLUES").ends_with("OK 1 clue\n")
  _ = session.say("NAME v")
  expect session.say("CONFIRM").ends_with("OK 2 files to rename\n")
}

test "a crowded listing that's accepted can be renamed as previewed, and restored" (seed: u64) {
  var rng = random.new(seed)
  for _ in 0..20 {
    lines = crowded.draw(edit rng)
    expected = crowded.pictures(lines) else continue
    if expected.is_empty() { continue }

    var session = Dialogue(Listing(crowded.entries_from(lines), []))
    expect session.say("NAME 'A & B'").ends_with("CONFIRM accepts\n")
    previewed = fields(session.say("PREVIEW"), "name")
    expect previewed.map(words => words[2..].sorted()).sorted() == expected
    expect Set.of(previewed.map(words => words[0])).size == expected.size

    original = PlainDisk(lines.map(line => line.path()))
    var disk = copy original
    confirmed = session.say("CONFIRM")
    for pair in fields(confirmed, "rename") { disk.move(pair[0], pair[1]) }
    for line in lines {
      base = previewed.first_where(words => words[2..].has(line.path()))?.first() else line.stem
      expect disk.origin_of("{line.folder}{base}{line.suffix}") == line.path()
    }

    for pair in fields(confirmed, "reverse") { disk.move(pair[0], pair[1]) }
    expect disk == original
  }
}
