// The list of renames that carries out a plan, and the list that undoes it.
part proofs/renames

import ./files { File, Folder, key }
import ./listing { Listing, Picture, files_in }
import ./naming { Plan, Slot, has_each_once }

pub data Rename { from: File, to: File }

// Each file keeps its extensions, and its folder too unless the plan has one for them all.
pub fn forward(listed: Listing, plan: Plan) -> List<Rename> {
  proved require has_each_once(listed, plan.slots.map(slot => slot.picture))

  // Each of a picture's files gets that picture's base name, and nothing else is renamed.
  claim every slot in plan.slots {
    every file in listed.pictures[slot.picture].files {
      result.any(rename => rename.from == file and gives(rename, plan.folder, slot.base))
    }
  }

  claim every rename in result {
    any slot in plan.slots {
      listed.pictures[slot.picture].files.has(rename.from) and gives(rename, plan.folder, slot.base)
    }
  }

  // Each of those files is in the list just once.
  claim is_permutation(result.map(rename => rename.from), files_in(listed.pictures, []))
  claim result.all_distinct(rename => key(rename.from.path()))
  claim result == planned(listed, plan)

  proof renames_each_file_once(listed, plan)

  plan.slots.flat_map(slot => listed.pictures[slot.picture].files.map(from => Rename {
    from,
    to: File { ..from, folder: plan.folder else from.folder, stem: slot.base },
  }))
}

pub spec fn planned(listed: Listing, plan: Plan) -> [Rename] {
  plan.slots.flat_map(slot => renames_of(listed, plan.folder, slot))
}

spec fn renames_of(listed: Listing, folder: Folder?, slot: Slot) -> [Rename] {
  files_of(listed, slot.picture).map(from => Rename {
    from,
    to: File { folder: folder else from.folder, stem: slot.base, suffix: from.suffix },
  })
}

spec fn files_of(listed: Listing, picture: Int) -> [File] {
  if 0 <= picture < listed.pictures.size { listed.pictures[picture].files } else { [] }
}

spec fn gives(rename: Rename, folder: Folder?, base: Str) -> Bool {
  rename.to.folder == (folder else rename.from.folder)
    and rename.to.stem == base
    and rename.to.suffix == rename.from.suffix
}

// A rename as a disk that ignores case sees it.
spec data Move { from: Text, to: Text }

spec fn moves_of(renames: [Rename]) -> [Move] {
  renames.map(rename => Move { from: key(rename.from.path()), to: key(rename.to.path()) })
}

// Where the file that's at `path` ends up, if the moves are carried out in order.
spec fn moved(path: Text, moves: [Move]) -> Text {
  last = moves.last() else return path
  now = moved(path, moves[..moves.size - 1])
  if now == last.from { last.to } else { now }
}

// Carrying out a list and then its reverse puts every listed file back, strays included.
pub proof fn reverse_restores(listed: Listing, renames: [Rename], file: File) {
  require overwrites_nothing(listed, renames), files_in(listed.pictures, listed.strays).has(file)
  claim moved(moved(key(file.path()), moves_of(renames)), moves_of(backward(renames)))
    == key(file.path())

  mirror_undoes(key(file.path()), moves_of(renames), moves_of(backward(renames)))
}

pub fn backward(renames: [Rename]) -> List<Rename> {
  claim result.size == renames.size
  claim every i, undo in result {
    undo.from == renames[renames.size - 1 - i].to and undo.to == renames[renames.size - 1 - i].from
  }

  renames.reversed().map(rename => Rename { from: rename.to, to: rename.from })
}

// No new path is a listed file's or another rename's, even on a disk that ignores case.
pub spec fn overwrites_nothing(listed: Listing, renames: [Rename]) -> Bool {
  renames.all_distinct(rename => key(rename.to.path())) and every rename in renames {
    every file in files_in(listed.pictures, listed.strays) {
      key(file.path()) != key(rename.to.path())
    }
  }
}
