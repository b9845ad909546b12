// The pictures that a session is about.
import shlex
import ./companions { Group }
import ./entries { Entry, Remark }
import ./files { File, key }
import ./refusal { Refusal }
import ./shooting_order
import ./stamps { Stamp }

pub const max_files = 50_000
pub const max_cameras = 32
const max_remarks_shown = 20

// The main file comes first in `files`, and is on `line` of the listing.
pub data Picture { camera: Size, stamp: Stamp, line: Int, files: List<File> } where files.size > 0

pub type Listing {
  pub readonly cameras: List<Text>,  // in the order that the listing first names them

  // Camera by camera, each in its shooting order. Elsewhere, a picture is its position here.
  pub readonly pictures: List<Picture>,
  pub readonly strays: List<File>,  // files that belong to no picture, and keep their names
  pub readonly notes: List<Remark>,
  by_path: Map<Text, Size> = Map(),
  by_name: Map<Text, List<Size>> = Map(),
}
  claim shooting_order.is_in_order(@pictures)

// `unreadable` has the lines that couldn't be parsed, so that one refusal can show every problem.
pub fn Listing.new(listed: [Entry], unreadable: [Remark]) -> Listing fails Refusal {
  grouping = companions.group(listed)
  problems = unreadable + grouping.problems
  if not problems.is_empty() {
    fail Refusal {
      code: :listing,
      message: "{problems.size.with_noun("problem", "problems")}; send the whole listing again",
      details: describe("problem", problems),
    }
  }

  cameras = cameras_of(listed)
  pictures = shooting_order.sorted(grouping.groups.map(group => Picture.of(group, cameras)))
  steps_back = pictures
    .chunks_by(picture => picture.camera)
    .filter_map(roll => shooting_order.find_step_back(roll))
  notes = steps_back.reversed() + grouping.strays.map(
    stray => companions.remark(stray, "has no time and no picture, so it keeps its name")
  )

  var listing = Listing { cameras, pictures, strays: grouping.strays.map(e => e.file), notes }
  listing.index_files()
  listing
}

fn Picture.of(group: Group, cameras: [Text]) -> Picture {
  Picture {
    camera: cameras.find(group.camera) else panic("a group's camera has a file with a time"),
    stamp: group.stamp,
    line: group.entries[0].line,
    files: group.entries.map(entry => entry.file),
  }
}

fn cameras_of(listed: [Entry]) -> List<Text> fails Refusal {
  var cameras = Set<Text>()
  for entry in listed {
    if entry.stamp is not none and entry.camera is some(camera) { cameras.add(camera) }
  }

  if cameras.is_empty() {
    fail Refusal { code: :listing, message: "no file has a time" }
  }

  if cameras.size > max_cameras {
    fail Refusal { code: :limit, message: "a listing has at most {max_cameras} cameras" }
  }

  cameras.keys()
}

fn Listing.index_files(edit self) {
  for position, picture in @pictures {
    for file in picture.files {
      @by_path[key(file.path())] = position
      for name in [key(file.stem), key(file.stem + file.suffix)] {
        edit positions = @by_name.get_or_insert(name, [])
        if positions.last() != position { positions.push(position) }
      }
    }
  }
}

// Finds a picture by the path of any of its files, or by a name or stem that only it has.
pub fn Listing.find(self, name: Str) -> Size fails Refusal {
  wanted = key(name.trim_prefix("./"))
  if @by_path.get(wanted) is some(position) { return position }

  positions = @by_name.get(wanted)
    else fail Refusal { code: :picture, message: "no picture is called {printable(name)}" }
  if positions is [only] { return only }

  fail Refusal {
    code: :picture,
    message: "{positions.size} pictures are called {printable(name)}; give a whole path",
    details: positions.first_items(max_remarks_shown).map(each => "match {@label(each)}"),
  }
}

// This leaves out the strays.
pub fn Listing.file_count(self) -> Int { @pictures.sum(picture => picture.files.size) }

// How a picture is shown, in a form that a command accepts.
pub fn Listing.label(self, picture: Size) -> Text {
  shlex.quote(@pictures[picture].files[0].path())
}

pub fn Listing.camera_label(self, camera: Size) -> Text { shlex.quote(@cameras[camera]) }

// Returns a line for each of the first remarks, beginning with `keyword`.
pub fn describe(keyword: Str, remarks: [Remark]) -> List<Text> {
  var lines = remarks.first_items(max_remarks_shown)
    .map(remark => "{keyword} line {remark.line}: {remark.text}")
  if remarks.size > lines.size { lines.push("{keyword} and {remarks.size - lines.size} more") }
  lines
}

// A quoted word may hold a line break, which mustn't reach a reply.
fn printable(name: Str) -> Text {
  if files.has_unsafe_character(name) { "that" } else { shlex.quote(name) }
}
