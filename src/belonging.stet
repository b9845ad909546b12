// What it means for files to belong together, as NOTES.md gives it. Only claims use this, and
// companions.stet is proved against it.
import ./companions { Group }
import ./entries { Entry }
import ./files { key }
import ./stems

pub spec fn times_in(groups: [Group], entry: Entry) -> Int {
  groups.sum(each => each.entries.count_of(entry))
}

// Of the listed files, the group has those that belong together, and no others.
pub spec fn is_one_picture(each: Group, listed: [Entry]) -> Bool {
  has_main_file(each)
    and has_whole_shots(each, listed)
    and is_one_shot(each)
    and every entry in each.entries { entry.stamp is not none or is_closest(each, entry, listed) }
}

// The first file gives the camera and the time. Among those with times, its kind comes first.
pub spec fn has_main_file(each: Group) -> Bool {
  each.entries.first() is some(main)
    and main.camera == each.camera
    and main.stamp == each.stamp
    and every entry in each.entries {
      entry.stamp is none or Int(main.file.kind()) <= Int(entry.file.kind())
    }
}

pub spec fn has_whole_shots(each: Group, listed: [Entry]) -> Bool {
  every inside in each.entries {
    every other in listed {
      if are_one_shot(inside, other) { each.entries.has(other) }
    }
  }
}

pub spec fn is_one_shot(each: Group) -> Bool {
  every a in each.entries {
    every b in each.entries { a.stamp is none or b.stamp is none or are_one_shot(a, b) }
  }
}

pub spec fn are_one_shot(a: Entry, b: Entry) -> Bool {
  a.camera == b.camera
    and key(a.file.stem) == key(b.file.stem)
    and a.stamp is some(x)
    and b.stamp is some(y)
    and -2_000_000 <= x - y <= 2_000_000
}

// A file with no time is tied more closely to a file in the group than to any outside it.
pub spec fn is_closest(each: Group, untimed: Entry, listed: [Entry]) -> Bool {
  any inside in each.entries {
    tie(untimed, inside) > 0 and every other in listed {
      each.entries.has(other) or tie(untimed, other) < tie(untimed, inside)
    }
  }
}

pub spec fn is_stray(entry: Entry, listed: [Entry]) -> Bool {
  entry.stamp is none and every other in listed { tie(entry, other) == 0 }
}

// How closely a file with no time is tied to another file, from 0 for not at all.
pub spec fn tie(untimed: Entry, other: Entry) -> Int {
  if other.stamp is none or key(untimed.file.stem) != key(other.file.stem) { return 0 }

  is_beside = key(untimed.file.folder) == key(other.file.folder)
  if is_beside
      and stems.extended_suffix(untimed.file) is some(inner)
      and key(inner) == key(other.file.suffix) {
    return 4
  }

  if untimed.camera == other.camera {
    return if is_beside { 3 } else { 1 }
  }

  if is_beside and (untimed.camera is none or untimed.file.kind() is :sidecar) { 2 } else { 0 }
}

// An editor looks for a sidecar beside its picture. So however the ties above are ranked, one
// that's beside a picture is never a stray, and never part of a picture that has no file there.
pub proof fn sidecar_stays_beside(sidecar: Entry, neighbor: Entry, each: Group, listed: [Entry]) {
  require sidecar.file.kind() is :sidecar, listed.has(neighbor), is_timed_beside(neighbor, sidecar)

  // The prover has to be told that making a key doesn't run out of memory.
  require every entry in each.entries {
    key(entry.file.folder) returns _ and key(entry.file.stem) returns _
  }

  claim not is_stray(sidecar, listed)
  claim if is_one_picture(each, listed) and each.entries.has(sidecar) {
    any entry in each.entries { is_timed_beside(entry, sidecar) }
  }
}

spec fn is_timed_beside(entry: Entry, other: Entry) -> Bool {
  entry.stamp is not none
    and key(entry.file.folder) == key(other.file.folder)
    and key(entry.file.stem) == key(other.file.stem)
}
