// The list of renames that carries out a plan, and the list that undoes it.
import ./files { File }
import ./listing { Listing }
import ./naming { Plan }

pub data Rename { from: File, to: File }

// Only the stem changes, so each file keeps its folder and its extensions.
pub fn forward(listed: Listing, plan: Plan) -> List<Rename> {
  // Each of a picture's files gets that picture's base name, and nothing else is renamed.
  claim every slot in plan.slots {
    every file in listed.pictures[slot.picture].files {
      result.any(rename => rename.from == file and gives(rename, slot.base))
    }
  }

  claim every rename in result {
    any slot in plan.slots {
      listed.pictures[slot.picture].files.has(rename.from) and gives(rename, slot.base)
    }
  }

  renames = plan.slots.flat_map(slot => listed.pictures[slot.picture].files.map(from => Rename {
    from,
    to: File { ..from, stem: slot.base },
  }))

  if not is_safe(listed, renames) { panic("a rename would overwrite a file") }
  renames
}

spec fn gives(rename: Rename, base: Str) -> Bool {
  rename.to.folder == rename.from.folder
    and rename.to.stem == base
    and rename.to.suffix == rename.from.suffix
}

pub fn backward(renames: [Rename]) -> List<Rename> {
  claim result.size == renames.size
  claim every i, undo in result {
    undo.from == renames[renames.size - 1 - i].to and undo.to == renames[renames.size - 1 - i].from
  }

  renames.reversed().map(rename => Rename { from: rename.to, to: rename.from })
}

// Naming has already ruled out a clash of stems. This checks the whole paths, because a mistake
// here would destroy a picture.
fn is_safe(listed: Listing, renames: [Rename]) -> Bool {
  var paths = Set.of(listed.strays.map(file => files.key(file.path())))
  for rename in renames {
    if not paths.add(files.key(rename.from.path())) { return false }
    if not paths.add(files.key(rename.to.path())) { return false }
  }

  true
}
