// Terms and lemmas for the proofs in companions.stet.
part of companions

// A group of files with times, which may yet be drawn out over too long to be one shot.
spec fn is_run(each: Group, listed: [Entry]) -> Bool {
  has_main_file(each)
    and are_timed_namesakes(each.entries)
    and (every entry in each.entries { listed.has(entry) })
    and has_whole_shots(each, listed)
}

spec fn are_timed_namesakes(entries: [Entry]) -> Bool {
  every a in entries {
    every b in entries {
      a.stamp is not none and a.camera == b.camera and key(a.file.stem) == key(b.file.stem)
    }
  }
}

// Every listed file that has a time is in one of the runs, and `places` says where they are.
spec fn is_indexed(places: Map<Place, List<Size>>, runs: [Group], listed: [Entry]) -> Bool {
  is_index(places, runs)
    and (every each in runs { is_run(each, listed) })
    and every entry in listed {
      entry.stamp is none or any each in runs { each.entries.has(entry) }
    }
}

spec fn is_index(places: Map<Place, List<Size>>, groups: [Group]) -> Bool {
  (every _, positions in places { positions.size > 0 }) and every place: Place {
    every i: Size {
      lists(places, place, i) == (i < groups.size and is_in(place, groups[i]))
    }
  }
}

spec fn lists(places: Map<Place, List<Size>>, place: Place, position: Int) -> Bool {
  places.get(place) is some(positions) and any each in positions { each == position }
}

spec fn is_in(place: Place, each: Group) -> Bool {
  any entry in each.entries { is_at(place, each.camera, entry.file) }
}

spec fn is_timed_at(place: Place, entry: Entry) -> Bool {
  entry.stamp is not none and entry.camera is some(camera) and is_at(place, camera, entry.file)
}

spec fn is_at(place: Place, camera: Text, file: File) -> Bool {
  (own_folder, own_stem) = (key(file.folder), key(file.stem))
  match place {
    :extending(folder, stem, suffix) =>
      folder == own_folder and stem == own_stem and suffix == key(file.suffix)
    :in_camera_folder(owner, folder, stem) =>
      owner == camera and folder == own_folder and stem == own_stem
    :in_camera(owner, stem) => owner == camera and stem == own_stem
    :in_folder(folder, stem) => folder == own_folder and stem == own_stem
  }
}

// The tie that a file has to those in one of the places where it looks.
spec fn closeness(place: Place) -> Int {
  match place {
    :extending(_, _, _) => 4
    :in_camera_folder(_, _, _) => 3
    :in_folder(_, _) => 2
    :in_camera(_, _) => 1
  }
}

proof fn joining_keeps_one_picture(
  before: Group,
  after: Group,
  run: Group,
  untimed: Entry,
  listed: [Entry],
) {
  require is_one_picture(before, listed), untimed.stamp is none, is_closest(run, untimed, listed)
  require every entry in run.entries { before.entries.has(entry) }
  require after.camera == before.camera,
    after.stamp == before.stamp,
    after.entries == before.entries + [untimed]
  claim is_one_picture(after, listed)

  prove has_main_file(after)
  prove has_whole_shots(after, listed)
  prove is_one_shot(after)
  prove is_closest(after, untimed, listed)
}
