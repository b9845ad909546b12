import random
import ./crowded
import ./helpers { entries_of }

// Returns each picture's paths, joined by spaces.
fn pictures(lines: [Text]) -> List<Text> {
  grouping = group(entries_of(lines))
  expect grouping.problems.is_empty()
  grouping.groups.map(each => each.entries.map(entry => entry.file.path()).join(" "))
}

fn problem_lines(lines: [Text]) -> List<Int> {
  group(entries_of(lines)).problems.map(problem => problem.line)
}

test "a raw file leads its companions, whatever their case and order" {
  expect pictures(["r5 - a.xmp", "r5 10:00:00 A.JPG", "r5 10:00:02 a.CR2", "- - a.CR2.pp3"])
    == ["a.CR2 A.JPG a.xmp a.CR2.pp3"]
}

test "a picture has its main file's time" {
  listed = entries_of(["r5 10:00:00 a.MOV", "r5 10:00:02 a.HEIC"])
  expect group(listed).groups[0].stamp == listed[1].stamp
}

test "companions may be in other folders" {
  expect pictures(["r5 10:00:00 raw/a.CR2", "r5 10:00:00 jpg/a.JPG", "r5 - edits/a.CR2.cos"])
    == ["raw/a.CR2 jpg/a.JPG edits/a.CR2.cos"]
}

test "a name that's used again is another picture, with its own sidecar" {
  expect pictures(["r5 10:00:00 1/a.CR2", "r5 10:00:03 2/a.CR2", "r5 - 2/a.xmp", "- - 1/a.xmp"])
    == ["1/a.CR2 1/a.xmp", "2/a.CR2 2/a.xmp"]
}

test "two cameras never share a picture" {
  expect pictures(["r5 10:00:00 a.CR2", "tel 10:00:00 a.HEIC", "tel - a.AAE", "- - a.CR2.xmp"])
    == ["a.CR2 a.CR2.xmp", "a.HEIC a.AAE"]
}

test "a file with no time and no picture is a stray" {
  grouping = group(entries_of(["r5 10:00:00 a.CR2", "r5 - b.xmp", "z6 - a.NEF", "- - x/a.xmp"]))
  expect grouping.strays.map(entry => entry.line) == [2, 3, 4]
  expect grouping.groups[0].entries.size == 1
}

test "a line whose picture is in doubt is a problem" {
  expect problem_lines(["r5 10:00:00 a.CR2", "z6 11:00:00 ./A.cr2"]) == [2]
  expect problem_lines(["r5 10:00:00 a.CR2", "r5 18:00:00 a.TIF"]) == [2]
  expect problem_lines(["r5 10:00:00 a.CR2", "z6 10:00:00 a.NEF", "- - a.xmp"]) == [3]
  expect problem_lines(["r5 10:00:00 1/a.CR2", "r5 11:00:00 2/a.CR2", "r5 - 3/a.xmp"]) == [3]
}

type Two = Int where 0 <= it <= 1
data Shot { camera: Two, name: Two, has_jpeg: Bool, has_sidecar: Bool }

test "a camera's own files are always put back together" (shots: List<Shot>, seed: u64) {
  var lines = List<Text>(), expected = List<List<Text>>()
  for i, shot in shots.first_items(60) {
    var paths: List<Text> = ["raw{i}/{shot.name}.CR2"]
    if shot.has_jpeg { paths.push("jpg{i}/{shot.name}.JPG") }
    if shot.has_sidecar { paths.push("raw{i}/{shot.name}.xmp") }
    for path in paths { lines.push("c{shot.camera} 10:{i.zero_pad(2)}:00 {path}") }
    expected.push(paths)
  }

  var rng = random.new(seed)
  rng.shuffle(edit lines)
  expect pictures(lines).sorted() == expected.map(paths => paths.join(" ")).sorted()
}

test "a sidecar that's listed under the wrong camera stays with the raw file beside it" {
  expect pictures(["r5 10:00:00 a.CR2", "lightroom - a.xmp"]) == ["a.CR2 a.xmp"]
}

test "a picture with no time only joins a namesake in its own folder" {
  expect pictures(["r5 10:00:00 1/a.CR2", "r5 - 1/a.TIF"]) == ["1/a.CR2 1/a.TIF"]
  expect problem_lines(["r5 10:00:00 1/a.CR2", "r5 - 2/a.CR2"]) == [2]
}

test "the sidecar of an export with two extensions stays with it" {
  expect pictures(["r5 10:00:00 a.CR2", "r5 - a.CR2.jpg", "- - a.CR2.jpg.xmp"])
    == ["a.CR2 a.CR2.jpg a.CR2.jpg.xmp"]
}

test "crowded listings are grouped or refused as the model says" (seed: u64) {
  var rng = random.new(seed)
  for _ in 0..40 {
    lines = crowded.draw(edit rng)
    grouping = group(crowded.entries_from(lines))
    expected = crowded.pictures(lines)
    expect (lines, grouping.problems.is_empty()) == (lines, expected is not none)

    wanted = expected else continue
    found = grouping.groups.map(each => each.entries.map(entry => entry.file.path()).sorted())
    expect found.sorted() == wanted
    expect grouping.strays.map(entry => entry.file.path())
      == lines.map(line => line.path()).filter(path => not wanted.any(paths => paths.has(path)))
  }
}

test "a file that's close in time to two others, which aren't close, is a problem" {
  expect problem_lines(["r5 10:00:00 x/a.MOV", "r5 10:00:03 z/a.CR2", "r5 10:00:02 y/a.JPG"]) == [2]
}

test "a sidecar whose extensions are too long for the stem of the file that it extends is a problem" {
  name = "a.RAW-01.{"x".repeat(20)}.dng"
  expect problem_lines(["p 10:00:00 {name}", "p - {name}.xmp"]) == [2]
}

test "a sidecar that would be parted from a file with no time is a problem" {
  expect problem_lines(["r5 10:00:00 a.CR2", "z6 - a.NEF", "- - a.NEF.xmp"]) == [3]
  expect problem_lines(["r5 10:00:00 a.CR2", "z6 - a.NEF", "z6 - a.xmp"]) == [3]
  expect problem_lines(["r5 10:00:00 1/a.CR2", "- - 2/a.CR2", "r5 - 2/a.xmp"]) == [3]
  expect problem_lines(["r5 10:00:00 a.CR2", "z6 10:00:00 a.NEF", "z6 - a.JPG", "r5 - a.JPG.xmp"])
    == [4]
}
