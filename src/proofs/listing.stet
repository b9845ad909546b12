// Lemmas for the proofs in listing.stet.
part of listing

proof fn keeps_every_file(
  listed: [Entry],
  groups: [Group],
  strays: [Entry],
  unsorted: [Picture],
  pictures: [Picture],
) {
  require every entry: Entry {
    times_in(groups, entry) + strays.count_of(entry) == listed.count_of(entry)
  }

  require unsorted.size == groups.size, is_permutation(pictures, unsorted)
  require every i, group in groups { unsorted[i].files == group.entries.map(entry => entry.file) }
  claim is_permutation(
    files_in(pictures, strays.map(entry => entry.file)),
    listed.map(entry => entry.file),
  )

  grouped = groups.flat_map(group => group.entries)
  prove every entry: Entry { grouped.count_of(entry) == times_in(groups, entry) } by {
    counts_entries(groups, entry)
  }

  prove is_permutation(grouped + strays, listed)
  permutation_map(grouped + strays, listed, entry => entry.file)
  lists_files(groups, unsorted)
  prove every file: File {
    pictures.flat_map(picture => picture.files).count_of(file)
      == unsorted.flat_map(picture => picture.files).count_of(file)
  } by {
    counts_files(pictures, file)
    counts_files(unsorted, file)
    permutation_sum(pictures, unsorted, picture => picture.files.count_of(file))
  }
}

proof fn counts_entries(groups: [Group], entry: Entry) {
  claim groups.flat_map(group => group.entries).count_of(entry) == times_in(groups, entry)
}

pub proof fn counts_files(pictures: [Picture], file: File) {
  claim pictures.flat_map(picture => picture.files).count_of(file)
    == pictures.sum(picture => picture.files.count_of(file))
}

proof fn lists_files(groups: [Group], pictures: [Picture]) {
  require pictures.size == groups.size
  require every i, group in groups { pictures[i].files == group.entries.map(entry => entry.file) }
  claim pictures.flat_map(picture => picture.files)
    == groups.flat_map(group => group.entries).map(entry => entry.file)
}
