// Works out which files belong to the same picture.
import shlex
import ./entries { Entry, Remark }
import ./files { File, key }
import ./stamps { Stamp, second }

// A camera may stamp a raw file and its JPEG slightly differently.
const max_companion_gap = 2 * second

// The entries of one picture. The first is its main file, which has the camera and the time.
pub data Group { camera: Text, stamp: Stamp, entries: List<Entry> }

// A stray is a file that has no time and no picture. `problems` lists the lines whose picture is
// in doubt, and the rest is only of use if there are none.
pub data Grouping {
  groups: List<Group> = [],
  strays: List<Entry> = [],
  problems: List<Remark> = [],
}

// Where a file with no time looks for its picture. The texts are keys, apart from the cameras.
type Place =
  | extending(path: Text)
  | in_camera_folder(camera: Text, folder: Text, stem: Text)
  | in_camera(camera: Text, stem: Text)
  | in_folder(folder: Text, stem: Text)

pub fn group(listed: [Entry]) -> Grouping {
  // Each listed file is in exactly one picture or among the strays, and nothing else is.
  claim if result.problems.is_empty() {
    every entry: Entry {
      times_in(result.groups, entry) + result.strays.count_of(entry) == listed.count_of(entry)
    }
  }

  var grouping = Grouping { groups: group_timed(listed), problems: find_repeats(listed) }
  places = index_places(grouping.groups)
  grouping.problems.append(grouping.groups.filter_map(each => find_drawn_out(each)))
  grouping.problems.append(find_time_clashes(grouping.groups, places))

  for at, entry in listed {
    invariant if grouping.problems.is_empty() {
      every each: Entry {
        times_in(grouping.groups, each) + grouping.strays.count_of(each)
          == if each.stamp is none { listed[..at].count_of(each) } else { listed.count_of(each) }
      }
    }

    if entry.stamp is not none { continue }

    place = places_to_look(entry).first_where(place => places.has(place)) else {
      grouping.strays.push(entry)
      continue
    }

    if place is :in_camera(_, _) and entry.file.kind() is :raw | :image | :video {
      // It may be a picture of its own, from after the counter rolled over.
      grouping.problems.push(
        remark(entry, "has the name of a picture in another folder; give its time")
      )
    } else if places[place] is [only] {
      grouping.groups[only].entries.push(entry)
    } else {
      grouping.problems.push(
        remark(
          entry,
          "could belong to several pictures; name its camera, or move it to its picture's folder",
        )
      )
    }
  }

  grouping
}

pub fn remark(entry: Entry, text: Str) -> Remark {
  Remark { line: entry.line, text: "{shlex.quote(entry.file.path())} {text}" }
}

// The folder doesn't count, since raw files and JPEGs often go to different cards. The time does,
// since a camera uses a name again when its counter rolls over.
fn group_timed(listed: [Entry]) -> List<Group> {
  claim every entry: Entry {
    times_in(result, entry) == if entry.stamp is none { 0 } else { listed.count_of(entry) }
  }

  timed = listed.filter(entry => entry.stamp is not none)
  var groups = List<Group>()
  namesakes = timed.group_by(entry => name_of(entry))
  for _, same_name in namesakes {
    invariant every entry: Entry {
      times_in(groups, entry) == if _rest.has(name_of(entry)) { 0 } else { timed.count_of(entry) }
    }

    groups.append(split_by_time(same_name))
  }

  groups
}

fn name_of(entry: Entry) -> (Text?, Text) { (entry.camera, key(entry.file.stem)) }

fn split_by_time(namesakes: [Entry]) -> List<Group> {
  claim every entry: Entry { times_in(result, entry) == namesakes.count_of(entry) }

  by_time = namesakes.sorted_by(entry => time_of(entry))
  var groups = List<Group>(), start = 0
  for end in 1..by_time.size + 1 {
    invariant start < end and (end <= by_time.size or start == by_time.size)
    invariant every entry: Entry { times_in(groups, entry) == by_time[..start].count_of(entry) }

    if end == by_time.size
        or time_of(by_time[end]) - time_of(by_time[end - 1]) > max_companion_gap {
      groups.push(Group.of(by_time[start..end]))
      start = end
    }
  }

  groups
}

fn Group.of(timed: [Entry]) -> Group {
  claim is_permutation(result.entries, timed)

  entries = timed.sorted_by(entry => Int(entry.file.kind()))
  camera = entries[0].camera else panic("a file with a time has a camera")
  Group { camera, stamp: time_of(entries[0]), entries }
}

pub spec fn times_in(groups: [Group], entry: Entry) -> Int {
  groups.sum(each => each.entries.count_of(entry))
}

// With times of 0, 2 and 4 seconds, the middle file could belong with either of the others.
fn find_drawn_out(timed: Group) -> Remark? {
  first = try timed.entries.min_by(entry => time_of(entry))
  last = try timed.entries.max_by(entry => time_of(entry))
  if time_of(last) - time_of(first) <= max_companion_gap { return none }

  remark(
    last,
    "has the name of line {first.line}, and a time that may or may not be the same picture's;"
      + " give a picture's files one time",
  )
}

fn time_of(entry: Entry) -> Stamp { entry.stamp else panic("only timed files were grouped") }

fn find_repeats(listed: [Entry]) -> List<Remark> {
  var first_lines = Map<Text, Int>(), problems = List<Remark>()
  for entry in listed {
    first_line = first_lines.get_or_insert(key(entry.file.path()), entry.line)
    if first_line != entry.line { problems.push(remark(entry, "repeats line {first_line}")) }
  }

  problems
}

// Returns the positions of the groups that are in each place.
fn index_places(groups: [Group]) -> Map<Place, List<Size>> {
  var places = Map<Place, List<Size>>()
  for position, each in groups {
    for entry in each.entries {
      (folder, stem) = (key(entry.file.folder), key(entry.file.stem))
      own_places: List<Place> = [
        :extending(key(entry.file.path())),
        :in_camera_folder(each.camera, folder, stem),
        :in_camera(each.camera, stem),
        :in_folder(folder, stem),
      ]
      for place in own_places {
        edit positions = places.get_or_insert(place, [])
        if positions.last() != position { positions.push(position) }
      }
    }
  }

  places
}

// Two files side by side with one stem and different times may be a picture and a later export of
// it, or two pictures. Either guess could do harm, so the photographer has to say.
fn find_time_clashes(groups: [Group], places: Map<Place, List<Size>>) -> List<Remark> {
  var problems = List<Remark>()
  for position, each in groups {
    for entry in each.entries {
      first =
        places[:in_camera_folder(each.camera, key(entry.file.folder), key(entry.file.stem))][0]
      if first == position { continue }

      problems.push(
        remark(
          entry,
          "has the name of line {groups[first].entries[0].line} but another time;"
            + " give a companion - as its time, or move another picture to another folder",
        )
      )
    }
  }

  problems
}

// The closest place comes first. IMG_1.CR2.xmp extends IMG_1.CR2.
fn places_to_look(entry: Entry) -> List<Place> {
  (folder, stem) = (key(entry.file.folder), key(entry.file.stem))
  var places = List<Place>()
  if entry.file.suffix.count(".") >= 2 {
    places.push(:extending(key(entry.file.path().cut_last('.').0)))
  }

  if entry.camera is some(camera) {
    places.push(:in_camera_folder(camera, folder, stem))
    places.push(:in_camera(camera, stem))
  }

  // Editors tie a sidecar to the file beside it, whatever camera the listing gives it.
  if entry.camera is none or entry.file.kind() is :sidecar { places.push(:in_folder(folder, stem)) }

  places
}
