// The pictures that a session is about.
part proofs/listing

import shlex
import ./belonging { is_one_picture, is_stray, times_in }
import ./companions { Group, Grouping }
import ./entries { Entry, Remark }
import ./files { File, key }
import ./notes { notes_on }
import ./refusal { Refusal }
import ./shooting_order
import ./stamps { Stamp }
import ./stems

pub const max_files = 50_000
pub const max_cameras = 32
const max_remarks_shown = 20

// The main file comes first in `files`, and is on `line` of the listing.
pub data Picture { camera: Size, stamp: Stamp, line: Int, files: List<File> } where files.size > 0

pub type Listing {
  pub readonly cameras: List<Text>,  // in the order that the listing first names them

  // Camera by camera, each in its shooting order. Elsewhere, a picture is its position here.
  pub readonly pictures: List<Picture>,
  pub readonly strays: List<File>,  // files that belong to no picture, and keep their names
  pub readonly notes: List<Remark>,
  by_path: Map<Text, Size> = Map(),
  by_name: Map<Text, List<Size>> = Map(),
}
  claim shooting_order.is_in_order(@pictures)
  claim @cameras.all_distinct(name => name)
  // No file is here twice, even under a path that differs in case.
  claim files_in(@pictures, @strays).all_distinct(file => key(file.path()))

pub spec fn files_in(pictures: [Picture], strays: [File]) -> [File] {
  pictures.flat_map(picture => picture.files) + strays
}

spec fn stands_for(picture: Picture, group: Group, cameras: [Text]) -> Bool {
  picture.files == group.entries.map(entry => entry.file)
    and cameras.get(picture.camera) == group.camera
    and picture.stamp == group.stamp
    and picture.line == group.entries.first()?.line
}

// `unreadable` has the lines that couldn't be parsed, so that one refusal can show every problem.
pub fn Listing.new(parsed: [Entry], unreadable: [Remark]) -> Listing fails Refusal {
  // The claims are about the files once their stems are settled, which changes no path.
  spec listed = stems.with_shared_stems(parsed)

  // Each listed file is in exactly one picture or among the strays, and nothing else is.
  claim if succeeds {
    unreadable.is_empty()
      and is_permutation(files_in(result.pictures, result.strays), listed.map(entry => entry.file))
  }

  // A picture has just the files that belong together, and a stray belongs to none.
  claim if succeeds {
    every picture in result.pictures {
      any group: Group {
        is_one_picture(group, listed) and stands_for(picture, group, result.cameras)
      }
    }
  }

  claim if succeeds {
    every stray in result.strays {
      any entry in listed { entry.file == stray and is_stray(entry, listed) }
    }
  }

  Grouping { groups, strays: unplaced, problems: doubts } = companions.group(parsed)
  problems = unreadable + doubts
  if not problems.is_empty() {
    fail Refusal {
      code: :listing,
      message: "{problems.size.with_noun("problem", "problems")}; send the whole listing again",
      details: describe("problem", problems),
    }
  }

  cameras = cameras_of(parsed)
  unsorted = groups.map(group => Picture.of(group, cameras))
  pictures = shooting_order.sorted(unsorted)
  strays = unplaced.map(entry => entry.file)
  prove every entry in unplaced { listed.has(entry) and is_stray(entry, listed) }
  proof keeps_every_file(listed, groups, unplaced, unsorted, pictures)
  proof permutation_distinct(
    files_in(pictures, strays),
    listed.map(entry => entry.file),
    file => key(file.path()),
  )

  var listing = Listing { cameras, pictures, strays, notes: notes_on(pictures, unplaced) }
  listing.index_files()
  listing
}

fn Picture.of(group: Group, cameras: [Text]) -> Picture {
  claim stands_for(result, group, cameras)

  Picture {
    camera: cameras.find(group.camera) else panic("a group's camera has a file with a time"),
    stamp: group.stamp,
    line: group.entries[0].line,
    files: group.entries.map(entry => entry.file),
  }
}

fn cameras_of(listed: [Entry]) -> List<Text> fails Refusal {
  var cameras = Set<Text>()
  for entry in listed {
    if entry.stamp is not none and entry.camera is some(camera) { cameras.add(camera) }
  }

  if cameras.is_empty() {
    fail Refusal { code: :listing, message: "no file has a time" }
  }

  if cameras.size > max_cameras {
    fail Refusal { code: :limit, message: "a listing has at most {max_cameras} cameras" }
  }

  cameras.keys()
}

fn Listing.index_files(edit self) {
  for position, picture in @pictures {
    for file in picture.files {
      @by_path[key(file.path())] = position
      for name in [key(file.stem), key(file.stem + file.suffix)] {
        edit positions = @by_name.get_or_insert(name, [])
        if positions.last() != position { positions.push(position) }
      }
    }
  }

  // A stray's whole path means that file, and not a namesake in some folder.
  for stray in @strays { _ = @by_name.swap_remove(key(stray.path())) }
}

// Finds a picture by the path of any of its files, or by a name or stem that only it has.
pub fn Listing.find(self, name: Str) -> Size fails Refusal {
  wanted = key(name.trim_prefix("./"))
  if @by_path.get(wanted) is some(position) { return position }

  positions = @by_name.get(wanted)
    else fail Refusal { code: :picture, message: "no picture is called {printable(name)}" }
  if positions is [only] { return only }

  fail Refusal {
    code: :picture,
    message: "{positions.size} pictures are called {printable(name)}; give a whole path",
    details: positions.first_items(max_remarks_shown).map(each => "match {@label(each)}"),
  }
}

pub fn Listing.path_keys(self) -> Set<Text> {
  claim every path: Text {
    result.has(path) == any file in files_in(@pictures, @strays) { key(file.path()) == path }
  }

  all = @pictures.flat_map(picture => copy picture.files) + @strays
  Set.of(all.map(file => key(file.path())))
}

// This leaves out the strays.
pub fn Listing.file_count(self) -> Int { @pictures.sum(picture => picture.files.size) }

// How a picture is shown, in a form that a command accepts.
pub fn Listing.label(self, picture: Size) -> Text {
  shlex.quote(@pictures[picture].files[0].path())
}

pub fn Listing.camera_label(self, camera: Size) -> Text { shlex.quote(@cameras[camera]) }

// Returns a line for each of the first remarks, beginning with `keyword`.
pub fn describe(keyword: Str, remarks: [Remark]) -> List<Text> {
  var lines = remarks.first_items(max_remarks_shown)
    .map(remark => "{keyword} line {remark.line}: {remark.text}")
  if remarks.size > lines.size { lines.push("{keyword} and {remarks.size - lines.size} more") }
  lines
}

// A quoted word may hold a line break, which mustn't reach a reply.
fn printable(name: Str) -> Text {
  if files.has_unsafe_character(name) { "that" } else { shlex.quote(name) }
}
