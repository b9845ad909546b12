// Lemmas for the proofs in renames.stet.
part of renames

proof fn renames_each_file_once(listed: Listing, plan: Plan) {
  require has_each_once(listed, plan.slots.map(slot => slot.picture))
  claim is_permutation(
    planned(listed, plan).map(rename => rename.from),
    files_in(listed.pictures, []),
  )
  claim planned(listed, plan).all_distinct(rename => key(rename.from.path()))

  order = plan.slots.map(slot => Int(slot.picture))
  all = range_list(0, listed.pictures.size)
  prove every n: Int { order.count_of(n) == all.count_of(n) } by {
    counts_once(order, n)
    counts_once(all, n)
  }

  prove is_permutation(order, all)
  sources = planned(listed, plan).map(rename => rename.from)
  prove every file: File {
    sources.count_of(file) == files_in(listed.pictures, []).count_of(file)
  } by {
    counts_sources(listed, plan.folder, plan.slots, file)
    listing.counts_files(listed.pictures, file)
    permutation_sum(order, all, n => files_of(listed, n).count_of(file))
    prove plan.slots.sum(slot => files_of(listed, slot.picture).count_of(file))
      == order.sum(n => files_of(listed, n).count_of(file))
    prove listed.pictures.sum(picture => picture.files.count_of(file))
      == all.sum(n => files_of(listed, n).count_of(file))
  }

  prove files_in(listed.pictures, listed.strays) == files_in(listed.pictures, []) + listed.strays
  prove files_in(listed.pictures, []).all_distinct(file => key(file.path()))
  prove is_permutation(sources, files_in(listed.pictures, []))
  permutation_distinct(sources, files_in(listed.pictures, []), file => key(file.path()))
  prove sources.all_distinct(file => key(file.path()))
}

proof fn counts_once(numbers: [Int], n: Int) {
  require numbers.all_distinct(each => each)
  claim numbers.count_of(n) == Int(numbers.has(n))
}

proof fn counts_sources(listed: Listing, folder: Folder?, slots: [Slot], file: File) {
  claim slots
      .flat_map(slot => renames_of(listed, folder, slot))
      .map(rename => rename.from)
      .count_of(file)
    == slots.sum(slot => files_of(listed, slot.picture).count_of(file))

  if slots.last() is some(last) {
    counts_sources(listed, folder, slots[..slots.size - 1], file)
    prove renames_of(listed, folder, last).map(rename => rename.from)
      == files_of(listed, last.picture)
  }
}

proof fn mirror_undoes(path: Text, moves: [Move], undos: [Move]) {
  require moves.all_distinct(move => move.to), every move in moves { move.to != path }
  require undos.size == moves.size
  require every i, undo in undos {
    undo.from == moves[moves.size - 1 - i].to and undo.to == moves[moves.size - 1 - i].from
  }

  claim moved(moved(path, moves), undos) == path

  if moves.size > 0 {
    earlier = moves[..moves.size - 1]
    mirror_undoes(path, earlier, undos[1..])
    moves_to_a_target(path, earlier)
    moves_first(moved(path, moves), undos)
  }
}

proof fn moves_to_a_target(path: Text, moves: [Move]) {
  claim moved(path, moves) == path or any move in moves { moved(path, moves) == move.to }
}

proof fn moves_first(path: Text, moves: [Move]) {
  require moves.size > 0
  claim moved(path, moves) == moved(moved(path, moves[..1]), moves[1..])
}
