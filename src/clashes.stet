// Decides whether a plan's new paths are free, and if not, why NAME gets ERR taken.
import shlex
import ./files { File, Folder, key }
import ./listing { Listing, files_in }
import ./naming { Plan, Slot, has_each_once }
import ./refusal { Refusal }
import ./renames { Rename, overwrites_nothing, planned }

// Why a rename's new path isn't free.
type Overwrite = listed_file(Rename) | same_target(other: Rename, Rename)

// If there's more than one reason to refuse the plan, the first of these is given.
pub fn check(listed: Listing, plan: Plan) fails Refusal {
  proved require has_each_once(listed, plan.slots.map(slot => slot.picture))
  claim if succeeds { overwrites_nothing(listed, planned(listed, plan)) }

  if find_base_in_use(listed, plan.slots) is some(path) { fail name_in_use(path) }

  if plan.folder is some(folder) and find_file_in_the_way(listed, folder) is some(path) {
    fail taken("{shlex.quote(path)} is a listed file; choose another folder")
  }

  match find_overwrite(listed, renames.forward(listed, plan)) {
    some(:listed_file(rename)) => fail name_in_use(rename.to.path())
    some(:same_target(other, rename)) => fail taken(
      "{shlex.quote(other.from.path())} and {shlex.quote(rename.from.path())}"
        + " would have one path in that folder; leave out INTO, or list only one of them"
    )
    none => {}
  }
}

fn taken(message: Str) -> Refusal { Refusal { code: :taken, message } }

fn name_in_use(path: Str) -> Refusal {
  taken("{shlex.quote(path)} already has one of these names; choose another prefix")
}

// If no new name is in use, the renames are safe in any order, and so is stopping halfway. Stems
// are compared, and not paths, so that a stray can't turn into some picture's companion either.
// A folder counts too, since a file that's renamed to a folder's path would be moved into it.
fn find_base_in_use(listed: Listing, slots: [Slot]) -> Text? {
  bases = Set.of(slots.map(slot => key(slot.base)))
  for picture in listed.pictures {
    for file in picture.files {
      if find_base_in(file, bases) is some(path) { return path }
    }
  }

  listed.strays.filter_map(file => find_base_in(file, bases)).first()
}

// Returns the path of the file, or of a folder that it's in, if that has one of the base names.
fn find_base_in(file: File, bases: Set<Text>) -> Text? {
  if bases.has(key(file.stem)) { return file.path() }

  var end = 0
  for name in file.folder.split('/') {
    end += name.size + 1
    if name.has('-') and bases.has(key(name.cut('.').0)) { return file.folder[..end] }
  }

  none
}

// A folder can't be made if a listed file has its path, or that of a folder that it's in.
fn find_file_in_the_way(listed: Listing, folder: Folder) -> Text? {
  paths = listed.path_keys()
  for end, byte in folder.bytes {
    if byte == '/' and paths.has(key(folder[..end])) { return folder[..end] }
  }

  none
}

// Finds the first rename that would destroy a file, by comparing whole paths. Only this check
// catches two of a picture's files that INTO would put on one path, such as a file and its backup.
// It also catches a listed file that has a new path, but whose stem isn't that base name.
fn find_overwrite(listed: Listing, list: [Rename]) -> Overwrite? {
  claim (result is none) == overwrites_nothing(listed, list)

  listed_paths = listed.path_keys()
  var targets = Map<Text, Size>()  // the position of the first rename onto each path
  for at, rename in list {
    invariant overwrites_nothing(listed, list[..at])
    invariant every _, position in targets { position < at }
    invariant every path: Text {
      targets.has(path) == any done in list[..at] { key(done.to.path()) == path }
    }

    target = key(rename.to.path())
    if listed_paths.has(target) {
      // If a later rename has this path too, another prefix wouldn't help, so that's the reason.
      later = list[at + 1..].first_where(other => key(other.to.path()) == target)
        else return :listed_file(rename)
      return :same_target(later, rename)
    }

    first = targets.get_or_insert(target, at)
    if first != at { return :same_target(list[first], rename) }
  }

  none
}
