// Small listings whose names and times are likely to clash, and a slow, plain account of which of
// their files belong together. It's written from NOTES.md, and shares no logic with the code.
import random
import ./entries { Entry }
import ./helpers { entries_of }

const folders = ["", "x/", "X/", "y/", "it's/"]
const stems = ["a", "a", "a", "A", "a ", "1.2"]

const picture_suffixes = [
  ".CR2", ".cr2", ".jpg", ".CR2.jpg", ".MOV", ".RAW-01.a.jpg", ".RAW-02.dng",
]

const sidecar_suffixes = [".xmp", ".CR2.xmp", ".jpg.xmp", ".CR2.jpg.xmp", ".RAW-02.dng.xmp"]
const other_suffixes = [".zip", ".jpg.zip"]

pub data Line { camera: Int?, second: Int?, folder: Text, stem: Text, suffix: Text }

pub fn Line.path(self) -> Text { "{@folder}{@stem}{@suffix}" }

pub fn draw(edit rng: random.Rng) -> List<Line> {
  List.filled_by(2 + rng.below(5), _ => {
    suffix = match rng.below(8) {
      0 => other_suffixes[rng.below(other_suffixes.size)]
      1 | 2 => sidecar_suffixes[rng.below(sidecar_suffixes.size)]
      else => picture_suffixes[rng.below(picture_suffixes.size)]
    }

    is_timed = not sidecar_suffixes.has(suffix) and rng.below(5) > 0
    Line {
      camera: if is_timed or rng.below(2) == 0 { rng.below(3) / 2 } else { none },
      second: if is_timed { rng.below(6) } else { none },
      folder: folders[rng.below(folders.size)],
      stem: stems[rng.below(stems.size)],
      suffix,
    }
  })
}

pub fn entries_from(lines: [Line]) -> List<Entry> {
  texts = lines.map(line => {
    camera = line.camera.map(number => "c{number}") else "-"
    time = line.second.map(second => "10:00:0{second}") else "-"
    "{camera} {time} {line.path()}"
  })

  entries_of(texts)
}

// Returns the sorted paths of each picture, or none if the listing has to be refused.
pub fn pictures(lines: [Line]) -> List<List<Text>>? {
  if Set.of(lines.map(line => line.path().lower_ascii())).size < lines.size { return none }

  timed = lines.filter(line => line.second is not none)
  for a in timed {
    for b in timed {
      if is_one_shot(a, b) { continue }
      if timed.any(between => is_one_shot(a, between) and is_one_shot(between, b)) { return none }
      if a.camera == b.camera and is_beside(a, b) { return none }
    }
  }

  var by_leader = Map<Text, List<Text>>()
  for line in lines {
    mates = if line.second is none { try closest(timed, line) } else { [line] }
    leaders = Set.of(mates.filter_map(mate => timed.first_where(a => is_one_shot(a, mate))?.path()))
    if leaders.size > 1 { return none }
    for leader in leaders { by_leader.get_or_insert(leader, []).push(line.path()) }
  }

  found = by_leader.map((_, paths) => paths.sorted()).sorted()
  if lines.any(line => line.second is none and is_parted(line, lines, found)) { return none }
  found
}

// Whether a file with no time isn't with the file that it extends, or else is a sidecar that
// leaves a stray picture behind.
fn is_parted(line: Line, lines: [Line], found: [List<Text>]) -> Bool {
  beside = lines.filter(a => is_beside(a, line))
  if beside.first_where(a => is_like(a.suffix, line.suffix.cut_last('.').0)) is some(extended) {
    return picture_of(extended, found) != picture_of(line, found)
  }

  sidecar_suffixes.has(line.suffix)
    and picture_of(line, found) is not none
    and beside.any(a => picture_suffixes.has(a.suffix) and picture_of(a, found) is none)
}

fn picture_of(line: Line, found: [List<Text>]) -> Int? {
  found.find_where(paths => paths.has(line.path()))
}

// The files that one with no time could join, or none if it may be a picture of its own.
fn closest(timed: [Line], line: Line) -> List<Line>? {
  extended =
    timed.filter(a => is_beside(a, line) and is_like(a.suffix, line.suffix.cut_last('.').0))
  if not extended.is_empty() { return extended }

  own = timed.filter(a => a.camera == line.camera and is_like(a.stem, line.stem))
  if own.any(a => is_beside(a, line)) { return own.filter(a => is_beside(a, line)) }

  beside = timed.filter(a => is_beside(a, line))
  may_join_any = line.camera is none or sidecar_suffixes.has(line.suffix)
  if may_join_any and not beside.is_empty() { return beside }
  if picture_suffixes.has(line.suffix) and not own.is_empty() { none } else { own }
}

fn is_one_shot(a: Line, b: Line) -> Bool {
  a.camera == b.camera
    and is_like(a.stem, b.stem)
    and a.second is some(x)
    and b.second is some(y)
    and (x - y).abs() <= 2
}

fn is_beside(a: Line, b: Line) -> Bool { is_like(a.folder, b.folder) and is_like(a.stem, b.stem) }

fn is_like(a: Str, b: Str) -> Bool { a.equals_no_case_ascii(b) }
