// The list of renames that carries out a plan, and the list that undoes it.
import ./files { File }
import ./listing { Listing }
import ./naming { Plan }

pub data Rename { from: File, to: File }

// Only the stem changes, so each file keeps its folder and its extensions.
pub fn forward(listed: Listing, plan: Plan) -> List<Rename> {
  renames = plan.slots.flat_map(slot => listed.pictures[slot.picture].files.map(from => Rename {
    from,
    to: File { ..from, stem: slot.base },
  }))

  if not is_safe(listed, renames) { panic("a rename would overwrite a file") }
  renames
}

pub fn backward(renames: [Rename]) -> List<Rename> {
  renames.reversed().map(rename => Rename { from: rename.to, to: rename.from })
}

// Naming has already ruled out a clash of stems. This checks the whole paths, because a mistake
// here would destroy a picture.
fn is_safe(listed: Listing, renames: [Rename]) -> Bool {
  var paths = Set.of(listed.strays.map(file => files.key(file.path())))
  for rename in renames {
    if not paths.add(files.key(rename.from.path())) { return false }
    if not paths.add(files.key(rename.to.path())) { return false }
  }

  true
}
