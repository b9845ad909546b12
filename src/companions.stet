// Works out which files belong to the same picture.
part proofs/companions

import shlex
import ./belonging {
  are_one_shot, has_main_file, has_whole_shots, is_closest, is_one_picture, is_one_shot, is_stray,
  tie, times_in,
}
import ./entries { Entry, Remark }
import ./files { File, key }
import ./stamps { Stamp, second }
import ./stems

// A camera may stamp a raw file and its JPEG slightly differently.
const max_companion_gap = 2 * second

// The entries of one picture. The first is its main file, which has the camera and the time.
pub data Group { camera: Text, stamp: Stamp, entries: List<Entry> }

// A stray is a file that has no time and no picture. `problems` lists the lines whose picture is
// in doubt, and the rest is only of use if there are none.
pub data Grouping {
  groups: List<Group> = [],
  strays: List<Entry> = [],
  problems: List<Remark> = [],
}

// Where a file with no time looks for its picture. The texts are keys, apart from the cameras.
type Place =
  | extending(folder: Text, stem: Text, suffix: Text)
  | in_camera_folder(camera: Text, folder: Text, stem: Text)
  | in_folder(folder: Text, stem: Text)
  | in_camera(camera: Text, stem: Text)

pub fn group(parsed: [Entry]) -> Grouping {
  // The claims are about the files once their stems are settled, which changes no path.
  spec settled = stems.with_shared_stems(parsed)

  // Each listed file is in exactly one picture or among the strays, and nothing else is.
  claim if result.problems.is_empty() {
    every entry: Entry {
      times_in(result.groups, entry) + result.strays.count_of(entry) == settled.count_of(entry)
    }
  }

  // A picture has just the files that belong together, and a stray belongs to none.
  claim if result.problems.is_empty() {
    every each in result.groups { is_one_picture(each, settled) }
  }

  claim every stray in result.strays { is_stray(stray, settled) }
  claim if result.problems.is_empty() { settled.all_distinct(entry => key(entry.file.path())) }

  listed = stems.with_shared_stems(parsed)
  timed = group_timed(listed)
  places = index_places(timed)
  drawn_out = timed.filter_map(each => find_drawn_out(each))
  prove if drawn_out.is_empty() {
    every each in timed { is_one_shot(each) }
  }

  prove is_indexed(places, timed, listed)
  var groups = timed, strays = List<Entry>()
  var problems = find_repeats(listed) + drawn_out + find_time_clashes(timed, places)
  for at, entry in listed {
    invariant groups.size == timed.size
    invariant every stray in strays { is_stray(stray, listed) }
    invariant if problems.is_empty() {
      every each in groups { is_one_picture(each, listed) }
    }

    invariant every i, each in timed {
      every inside in each.entries { groups[i].entries.has(inside) }
    }

    invariant if problems.is_empty() {
      every each: Entry {
        times_in(groups, each) + strays.count_of(each)
          == if each.stamp is none { listed[..at].count_of(each) } else { listed.count_of(each) }
      }
    }

    if entry.stamp is not none { continue }

    match find_home(entry, places, proof_only(timed), proof_only(listed)) {
      :picture(position) => {
        spec before = groups[position]
        groups[position].entries.push(entry)
        prove if problems.is_empty() { is_one_picture(groups[position], listed) } by {
          joining_keeps_one_picture(before, groups[position], timed[position], entry, listed)
        }
      }
      :nowhere => strays.push(entry)
      :in_doubt(reason) => problems.push(entry.remark(reason))
    }
  }

  problems.append(find_parted(groups, strays))
  Grouping { groups, strays, problems }
}

type Home = picture(Size) | nowhere | in_doubt(reason: Text)

// `places` is the index of the groups in `timed`, which were made from `listed`.
fn find_home(
  entry: Entry,
  places: Map<Place, List<Size>>,
  timed: ProofOnly<List<Group>>,
  listed: ProofOnly<List<Entry>>,
) -> Home {
  proved require entry.stamp is none and is_indexed(places, timed, listed) and timed.size <= 1 << 56
  claim if result is :picture(i) { i < timed.size and is_closest(timed[i], entry, listed) }
  claim if result is :nowhere { is_stray(entry, listed) }

  prove every place: Place {
    every other in listed {
      if is_timed_at(place, other) {
        places.has(place)
          and if places.get(place) is some([only]) {
            only < timed.size and timed[only].entries.has(other)
          }
      }
    }
  }

  place = places_to_look(entry).first_where(place => places.has(place)) else return :nowhere
  if place is :in_camera(_, _) and entry.file.kind().is_picture() {
    // It may be a picture of its own, from after the counter rolled over.
    return :in_doubt("has the name of a picture in another folder; give its time")
  }

  [only] = places[place] else return :in_doubt(
    "could belong to several pictures; name its camera, or move it to its picture's folder"
  )
  prove lists(places, place, only)
  prove only < timed.size and is_in(place, timed[only])
  prove is_run(timed[only], listed)
  prove any inside in timed[only].entries { tie(entry, inside) >= closeness(place) }
  prove every other in listed { tie(entry, other) <= closeness(place) }

  :picture(only)
}

// The folder doesn't count, since raw files and JPEGs often go to different cards. The time does,
// since a camera uses a name again when its counter rolls over.
fn group_timed(listed: [Entry]) -> List<Group> {
  claim every entry: Entry {
    times_in(result, entry) == if entry.stamp is none { 0 } else { listed.count_of(entry) }
  }

  claim every each in result { is_run(each, listed) }

  timed = listed.filter(entry => entry.stamp is not none)
  var groups = List<Group>()
  namesakes = timed.group_by(entry => (entry.camera, key(entry.file.stem)))
  for _name, same_name in namesakes {
    invariant every entry: Entry {
      times_in(groups, entry)
        == if _rest.has((entry.camera, key(entry.file.stem))) { 0 } else { timed.count_of(entry) }
    }

    invariant every each in groups { is_run(each, listed) }

    prove every a in same_name { timed.has(a) and (a.camera, key(a.file.stem)) == _name }
    prove every b in timed {
      if (b.camera, key(b.file.stem)) == _name { same_name.has(b) }
    }

    prove are_timed_namesakes(same_name)
    prove every a in same_name {
      every b in listed {
        if are_one_shot(a, b) { same_name.has(b) }
      }
    }

    runs = split_by_time(same_name)
    prove every each in runs { is_run(each, listed) }
    groups.append(runs)
  }

  groups
}

fn split_by_time(namesakes: [Entry]) -> List<Group> {
  proved require are_timed_namesakes(namesakes)
  claim every entry: Entry { times_in(result, entry) == namesakes.count_of(entry) }
  claim every each in result { is_run(each, namesakes) }

  by_time = namesakes.sorted_by(entry => time_of(entry))
  prove are_timed_namesakes(by_time)
  var groups = List<Group>(), start = 0
  for end in 1..by_time.size + 1 {
    invariant start < end and (end <= by_time.size or start == by_time.size)
    invariant start == 0
      or start == by_time.size
      or time_of(by_time[start]) - time_of(by_time[start - 1]) > max_companion_gap
    invariant every entry: Entry { times_in(groups, entry) == by_time[..start].count_of(entry) }

    if end == by_time.size
        or time_of(by_time[end]) - time_of(by_time[end - 1]) > max_companion_gap {
      run = Group.of(by_time[start..end])

      prove has_whole_shots(run, by_time)
      prove is_run(run, namesakes)
      groups.push(run)
      start = end
    }
  }

  groups
}

fn Group.of(timed: [Entry]) -> Group {
  claim is_permutation(result.entries, timed) and has_main_file(result)

  entries = timed.sorted_by(entry => Int(entry.file.kind()))
  camera = entries[0].camera else panic("a file with a time has a camera")
  Group { camera, stamp: time_of(entries[0]), entries }
}

// With times of 0, 2 and 4 seconds, the middle file could belong with either of the others.
fn find_drawn_out(timed: Group) -> Remark? {
  proved require are_timed_namesakes(timed.entries)
  claim (result is none) == is_one_shot(timed)

  first = try timed.entries.min_by(entry => time_of(entry))
  last = try timed.entries.max_by(entry => time_of(entry))
  if time_of(last) - time_of(first) <= max_companion_gap { return none }

  last.remark(
    "has the name of line {first.line}, and a time that may or may not be the same picture's;"
      + " give a picture's files one time"
  )
}

fn time_of(entry: Entry) -> Stamp { entry.stamp else panic("only timed files were grouped") }

fn find_repeats(listed: [Entry]) -> List<Remark> {
  claim result.is_empty() == listed.all_distinct(entry => key(entry.file.path()))

  var first_lines = Map<Text, Int>(), problems = List<Remark>()
  for at, entry in listed {
    invariant every seen: Text {
      first_lines.has(seen) == any done in listed[..at] { key(done.file.path()) == seen }
    }

    invariant problems.is_empty() == listed[..at].all_distinct(done => key(done.file.path()))

    path = key(entry.file.path())
    if first_lines.get(path) is some(first_line) {
      problems.push(entry.remark("repeats line {first_line}"))
    } else {
      first_lines[path] = entry.line
    }
  }

  problems
}

// Returns the positions of the groups that are in each place.
fn index_places(groups: [Group]) -> Map<Place, List<Size>> {
  claim is_index(result, groups)

  var places = Map<Place, List<Size>>()
  for position, each in groups {
    invariant is_index(places, groups[..position])

    spec before = places
    own = places_of(each)
    for at, place in own {
      invariant every _, positions in places { positions.size > 0 }
      invariant every other: Place {
        every i: Size {
          lists(places, other, i)
            == (lists(before, other, i) or i == position and own[..at].has(other))
        }
      }

      edit positions = places.get_or_insert(place, [])
      if positions.last() != position { positions.push(position) }
    }
  }

  places
}

fn places_of(timed: Group) -> List<Place> {
  claim every place: Place { result.has(place) == is_in(place, timed) }

  var places = List<Place>()
  for at, entry in timed.entries {
    invariant every place: Place {
      places.has(place) == any done in timed.entries[..at] { is_at(place, timed.camera, done.file) }
    }

    (folder, stem) = (key(entry.file.folder), key(entry.file.stem))
    places.push(:extending(folder, stem, key(entry.file.suffix)))
    places.push(:in_camera_folder(timed.camera, folder, stem))
    places.push(:in_camera(timed.camera, stem))
    places.push(:in_folder(folder, stem))
  }

  places
}

// Two files side by side with one stem and different times may be a picture and a later export of
// it, or two pictures. Either guess could do harm, so the photographer has to say.
fn find_time_clashes(groups: [Group], places: Map<Place, List<Size>>) -> List<Remark> {
  var problems = List<Remark>()
  for position, each in groups {
    for entry in each.entries {
      first =
        places[:in_camera_folder(each.camera, key(entry.file.folder), key(entry.file.stem))][0]
      if first == position { continue }

      problems.push(
        entry.remark(
          "has the name of line {groups[first].entries[0].line} but another time;"
            + " give a companion - as its time, or move another picture to another folder"
        )
      )
    }
  }

  problems
}

// Files only look for pictures among those with times, so one may have missed the file that it's
// really for. Renaming just one of the two would lose a picture's edits. This looks the extended
// file up by its whole path, so it's found whatever its stem, and whether or not it has a time.
fn find_parted(groups: [Group], strays: [Entry]) -> List<Remark> {
  var homes = Map<Text, Size?>()
  for position, each in groups {
    for entry in each.entries { homes[key(entry.file.path())] = position }
  }

  var stray_pictures = Map<Text, Entry>()
  for stray in strays {
    homes[key(stray.file.path())] = none
    if stray.file.kind().is_picture() { stray_pictures[stem_key(stray.file)] = stray }
  }

  var problems = List<Remark>()
  for entry in groups.flat_map(each => copy each.entries) + strays {
    if entry.stamp is not none { continue }

    home = homes[key(entry.file.path())]
    if stems.extended(entry.file) is some(extended)
        and homes.get(key(extended.path())) is some(other) {
      if home != other { problems.push(parted(entry, extended)) }
    } else if home is not none
        and entry.file.kind() is :sidecar
        and stray_pictures.get(stem_key(entry.file)) is some(stray) {
      problems.push(parted(entry, stray.file))
    }
  }

  problems
}

fn stem_key(file: File) -> Text { key(file.folder + file.stem) }

fn parted(entry: Entry, owner: File) -> Remark {
  entry.remark(
    "would be parted from {shlex.quote(owner.path())}; give that a time, or both one camera"
  )
}

// The closest place comes first. Each has the file's own stem, so IMG_1.CR2.xmp only finds the
// file that it extends if they share a stem. If that leaves them apart, `find_parted` says so.
fn places_to_look(entry: Entry) -> List<Place> {
  claim every j in 0..result.size {
    every i in 0..j { closeness(result[i]) > closeness(result[j]) }
  }

  claim every other: Entry {
    every place in result {
      if is_timed_at(place, other) { tie(entry, other) >= closeness(place) }
    }
  }

  claim every other: Entry {
    tie(entry, other) == 0 or any place in result {
      is_timed_at(place, other) and tie(entry, other) == closeness(place)
    }
  }

  (folder, stem) = (key(entry.file.folder), key(entry.file.stem))
  var places = List<Place>()
  if stems.extended_suffix(entry.file) is some(suffix) {
    places.push(:extending(folder, stem, key(suffix)))
  }

  if entry.camera is some(camera) { places.push(:in_camera_folder(camera, folder, stem)) }

  // Editors tie a sidecar to the file beside it, whatever camera the listing gives it.
  if entry.camera is none or entry.file.kind() is :sidecar { places.push(:in_folder(folder, stem)) }
  if entry.camera is some(camera) { places.push(:in_camera(camera, stem)) }

  places
}
