// A disk that ignores case, for tests that carry out a rename list.

// A file is told from the others by the path that it had at first.
pub data Stored { path: Text, first_path: Text }

pub data PlainDisk { files: Map<Text, Stored> }  // by their paths in lower case

pub fn PlainDisk.new(paths: [Text]) -> PlainDisk {
  PlainDisk {
    files: Map.of(paths, path => (path.lower_ascii(), Stored { path, first_path: path })),
  }
}

// Fails the test unless a file has exactly the old path, and none has the new one in any case.
pub fn PlainDisk.move(edit self, from: Str, to: Str) {
  file = @files.swap_remove(from.lower_ascii()) else panic("no such file")
  expect file.path == from and not @files.has(to.lower_ascii())
  @files[to.lower_ascii()] = Stored { ..file, path: to }
}

// Returns the first path of the file that now has exactly this one.
pub fn PlainDisk.origin_of(self, path: Str) -> Text? {
  file = try @files.get(path.lower_ascii())
  if file.path == path { file.first_path } else { none }
}
