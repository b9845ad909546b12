import random
import ./crowded
import ./helpers { entries_of, listing_of }

fn sample() -> Listing {
  listing_of([
    "z6 10:00:05 z/b.NEF",
    "r5 09:00:00 r/b.CR2",
    "z6 10:00:00 z/my a.JPG",
    "z6 10:00:00 z/my a.NEF",
    "r5 09:30:00 b.NEF",
    "- - notes.txt",
  ])
}

test "pictures go camera by camera, in shooting order" {
  listed = sample()
  expect listed.cameras == ["z6", "r5"]
  expect List.filled_by(4, i => listed.label(i)) == ["'z/my a.NEF'", "z/b.NEF", "r/b.CR2", "b.NEF"]
  expect describe("note", listed.notes)
    == ["note line 6: notes.txt has no time and no picture, so it keeps its name"]
}

test "a picture is found by its path, or by a name that only it has" {
  listed = sample()
  expect listed.find(each("z/my a.JPG", "./Z/MY A.nef", "my a.jpg", "my a")) == 0
  expect listed.find("b.NEF") == 3
  expect listed.find("b") fails Refusal { code: :picture, details: [_, _, _], .. }
  expect listed.find("notes.txt") fails Refusal { code: :picture, .. }
  expect listed.find("a\nOK") fails Refusal { message: "no picture is called that", .. }
}

test "a listing needs a picture, and has a limit on cameras" {
  expect listing_of([]) fails Refusal { code: :listing, .. }
  expect listing_of(["r5 - a.xmp"]) fails Refusal { code: :listing, .. }

  lines = List.filled_by(33, i => "c{i} 10:00:00 {i}.JPG")
  listed = entries_of(lines)
  expect Listing(listed[..32], []).cameras.size == 32
  expect Listing(listed, []) fails Refusal { code: :limit, .. }
}

test "only the first problems are spelled out" {
  lines = describe("problem", List.filled(25, Remark { line: 1, text: "bad" }))
  expect lines.size == 21 and lines[20] == "problem and 5 more"
}

test "a stray's path doesn't find its namesake in another folder" {
  listed = listing_of(["r5 10:00:00 x/a.JPG", "z6 - a.JPG"])
  expect listed.find("a.JPG") fails Refusal { code: :picture, .. }
  expect listed.find("x/a.JPG") == 0
}

test "a listed file's path finds the picture that has that file, or else none" (seed: u64) {
  var rng = random.new(seed)
  for _ in 0..40 {
    lines = crowded.draw(edit rng)
    listed = Listing(crowded.entries_from(lines), []) catch _ { continue }
    for path in lines.map(line => line.path()) {
      found: Size? = listed.find(path) catch _ { none }
      owner = listed.pictures.find_where(picture => picture.files.any(file => file.path() == path))
      expect (path, found) == (path, owner)
    }
  }
}
