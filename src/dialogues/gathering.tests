// NAME with INTO, which gathers the renamed files in one folder.
import random
import shlex
import ../crowded
import ../disk { PlainDisk }
import ../helpers { listing_of }
import ../listing { Listing }
import ../session { Dialogue, fields }

fn scattered() -> Dialogue {
  Dialogue(listing_of([
    "r5 14:00:00 r5/IMG_1.CR3",
    "r5 - r5/IMG_1.xmp",
    "r5 14:00:00 jpg/IMG_1.JPG",
    "r5 17:00:00 r5/IMG_2.CR3",
    "r5 - r5/IMG_2.CR3.pp3",
    "z6 14:02:00 z6/DSC_1.NEF",
    "- - z6/notes.txt",
  ]))
}

const gathered_in_all = """
  rename r5/IMG_1.CR3 all/w-01-0001.CR3
  rename jpg/IMG_1.JPG all/w-01-0001.JPG
  rename r5/IMG_1.xmp all/w-01-0001.xmp
  rename z6/DSC_1.NEF all/w-01-0002.NEF
  rename r5/IMG_2.CR3 all/w-02-0003.CR3
  rename r5/IMG_2.CR3.pp3 all/w-02-0003.CR3.pp3
  reverse all/w-02-0003.CR3.pp3 r5/IMG_2.CR3.pp3
  reverse all/w-02-0003.CR3 r5/IMG_2.CR3
  reverse all/w-01-0002.NEF z6/DSC_1.NEF
  reverse all/w-01-0001.xmp r5/IMG_1.xmp
  reverse all/w-01-0001.JPG jpg/IMG_1.JPG
  reverse all/w-01-0001.CR3 r5/IMG_1.CR3
  OK 6 files to rename

  """

test "INTO adds a line to NAME and PREVIEW, and gathers every picture's files" {
  var session = scattered(), plain = scattered()
  expect session.say("NAME w INTO all") == "folder all/\n" + plain.say("NAME w")
  for line in ["PREVIEW", "PREVIEW 2"] {
    expect session.say(line) == "folder all/\n" + plain.say(line)
  }

  expect session.say("PREVIEW 3") == "ERR usage there's no part 3\n"
  expect session.say("CONFIRM") == gathered_in_all
}

test "INTO may follow a pause, and its folder is quoted like any path" {
  var session = scattered()
  reply = session.say("name w 4h into './the day/all/'")
  expect reply.starts_with("folder 'the day/all/'\n") and fields(reply, "part").size == 1
  expect session.folder_size() == "'the day/all/'".size and scattered().folder_size() == 0
  expect session.lines("CONFIRM", "rename").has("rename r5/IMG_2.CR3 'the day/all/w-01-0003.CR3'")

  _ = session.say("NAME w INTO /photos/2026.06.13")
  expect session.lines("CONFIRM", "rename")
    .has("rename z6/DSC_1.NEF /photos/2026.06.13/w-01-0002.NEF")
}

test "the folder may hold listed files, and a NAME without INTO drops it" {
  var session = scattered()
  _ = session.say("NAME w INTO r5")
  gathered = session.lines("CONFIRM", "rename")
  expect gathered.has("rename r5/IMG_1.CR3 r5/w-01-0001.CR3")
  expect gathered.has("rename z6/DSC_1.NEF r5/w-01-0002.NEF")

  for line in ["NAME w", "PREVIEW"] { expect session.say(line).starts_with("part 1 ") }
  expect session.lines("CONFIRM", "rename").has("rename z6/DSC_1.NEF z6/w-01-0002.NEF")
}

test "after a change to the clues, the files are gathered in their new order" {
  var session = scattered()
  for line in ["NAME w INTO all", "BEFORE DSC_1 IMG_1"] { _ = session.say(line) }
  expect session.say("CONFIRM").starts_with("ERR state")
  _ = session.say("NAME w INTO all")
  expect session.say("CONFIRM").starts_with("rename z6/DSC_1.NEF all/w-01-0001.NEF\n")
}

test "a crowded listing is gathered under its usual names, unless two of them are alike" (
  seed: u64,
) {
  var rng = random.new(seed)
  for _ in 0..20 {
    lines = crowded.draw(edit rng)
    var session = Dialogue(Listing(crowded.entries_from(lines), []) catch _ { continue })
    named = session.say("NAME w")
    usual = session.say("CONFIRM")

    folder = ["all/", "x/", "it's/", "/y/z/"][rng.below(4)]
    var expected = fields(usual, "rename")
    for edit pair in expected { pair[1] = folder + (pair[1].cut_last('/').1 else pair[1]) }

    reply = session.say("NAME w INTO {shlex.quote(folder)}")
    confirmed = session.say("CONFIRM")
    if Set.of(expected.map(pair => pair[1].lower_ascii())).size < expected.size {
      expect reply.starts_with("ERR taken") and confirmed == usual
      continue
    }

    expect reply == "folder {shlex.quote(folder)}\n{named}"
    expect fields(confirmed, "rename") == expected

    original = PlainDisk(lines.map(line => line.path()))
    var disk = copy original
    for pair in fields(confirmed, "rename") + fields(confirmed, "reverse") {
      disk.move(pair[0], pair[1])
    }

    expect disk == original
  }
}

test "a folder that's missing or breaks the rules is refused, and the last one stays" {
  var session = scattered()
  _ = session.say("NAME w INTO all")
  for folder in ["", "''", ".", "../all", "all//", `'a\b'`, "a b", "all 4h", `$'a\nOK'`] {
    expect session.say("NAME w INTO {folder}").starts_with("ERR usage ")
  }

  expect session.say("CONFIRM") == gathered_in_all
}

test "a new name that's in use in the folder is refused" {
  other = each("- - all/w-01-0001.JPG", "- - ALL/w-01-0001.xmp", "- - all/w-01-0001.JPG/b.txt")
  var session = Dialogue(listing_of(["r5 10:00:00 r5/a.JPG", other]))
  expect session.say("NAME w INTO all").ends_with("choose another prefix\n")
  expect session.say("NAME v INTO all").starts_with("folder all/\n")
}

test "a listed file can't be the folder, or one that it's in" {
  var session = scattered()
  (folder, file) = each(("z6/notes.txt", "z6/notes.txt"), ("./R5/img_1.cr3/a/", "R5/img_1.cr3"))
  expect session.say("NAME w INTO {folder}")
    == "ERR taken {file} is a listed file; choose another folder\n"

  for free in ["z6/notes", "notes.txt", "z6/notes.txt.d", "/z6/notes.txt", "w-01-0001.CR3"] {
    expect session.say("NAME w INTO {free}").starts_with("folder {free}/\n")
  }
}

test "two files of a picture that would have one path can't be gathered, and the last names stay" {
  (first, other) = each(("a/x.CR3", "b/x.CR3"), ("a/x.JPG", "b/X.jpg"), ("a/x.xmp", "b/x.xmp"))
  var session =
    Dialogue(listing_of(["r5 10:00:00 a/x.DNG", "r5 10:00:00 {first}", "r5 10:00:00 {other}"]))
  _ = session.say("NAME v")
  confirmed = session.say("CONFIRM")
  expect confirmed.ends_with("OK 3 files to rename\n")
  expect session.say("NAME w INTO {each("all", "a")}")
    == "ERR taken {first} and {other}"
      + " would have one path in that folder; leave out INTO, or list only one of them\n"
  expect session.say("CONFIRM") == confirmed
}

// The ligature hides the stray's base name from the check of stems, as in names.tests.
test "two files on one path are reported even if a listed file has it too, as no prefix would help" {
  var session = Dialogue(listing_of([
    "a 14:00:00 x/a.tiff.jpg",
    "a 14:00:00 y/a.tiff.jpg",
    "- - all/w-01-0001.ti\u{fb00}.jpg",
  ]))
  expect session.say("NAME w INTO all").starts_with("ERR taken y/a.tiff.jpg and x/a.tiff.jpg would")
}

test "a name in use is reported first, then a file in the folder's way, then two files on one path" {
  var session = Dialogue(listing_of([
    "a 14:00:00 x/a.CR3",
    "a 14:00:00 y/a.CR3",
    "a 14:00:00 z/a.CR3",
    "- - w-01-0001.txt",
    "- - all",
  ]))
  expect session.say("NAME w INTO all")
    == "ERR taken w-01-0001.txt already has one of these names; choose another prefix\n"
  expect session.say("NAME v INTO all") == "ERR taken all is a listed file; choose another folder\n"
  expect session.say("NAME v INTO day")
    == "ERR taken x/a.CR3 and y/a.CR3"
      + " would have one path in that folder; leave out INTO, or list only one of them\n"
  expect session.say("NAME v").ends_with("CONFIRM accepts\n")
}
