// Decides where a file's stem ends, and which file it extends. A rename replaces the stem and keeps
// the rest of the name, and only files with one stem can be one picture.
//
// `stem_of` goes by the name alone, as each line is read. Then `companions.group`, which has the
// whole listing, calls `with_shared_stems` to correct it for the files that extend others.
import ./entries { Entry }
import ./files { File, key, kind_of, max_suffix_size }

// The rule for a phone's .RAW- comes first, and the usual one takes every other name.
pub fn stem_of(name: Str) -> Str {
  claim name.starts_with(result)

  before_raw_marker(name) else before_extensions(name)
}

// A phone may call one shot's files a.RAW-01.COVER.jpg and a.RAW-02.ORIGINAL.dng. Only the first
// marker counts, and only if it leaves a stem and a suffix that's short enough.
fn before_raw_marker(name: Str) -> Str? {
  claim if result is some(stem) { name.starts_with(stem) }

  at = try find_raw_marker(name)
  if at > 0 and name.size - at <= max_suffix_size { name[..at] } else { none }
}

fn find_raw_marker(name: [u8]) -> Size? {
  for at in 0..name.size {
    if name[at..] is ['.', 'R' | 'r', 'A' | 'a', 'W' | 'w', '-', '0'..='9', '0'..='9', '.', ..] {
      return at
    }
  }

  none
}

// The last extension always comes off. Those before it only do if they're a picture's, since a stem
// such as "18.05.33" has dots. There may be several, so a.CR2.jpg.xmp has the stem of a.CR2.jpg.
fn before_extensions(name: Str) -> Str {
  claim name.starts_with(result)

  var stem = name.cut_last('.').0
  if stem.is_empty() { return name }

  loop {
    (inner_stem, inner_extension) = stem.cut_last('.')
    extension = inner_extension else return stem
    if inner_stem.is_empty() or not kind_of(extension).is_picture() { return stem }
    stem = inner_stem
  }
}

// The file that this one would extend, as IMG_1.CR2.xmp does IMG_1.CR2. That needs an extension
// too. Its stem is read from its own name, and so may differ from this file's.
pub fn extended(file: File) -> File? {
  name = "{file.stem}{file.suffix}".cut_last('.').0
  stem = stem_of(name)
  if stem.size == name.size { return none }
  File { folder: file.folder, stem, suffix: name[stem.size..] }
}

// The suffix that the extended file has if the two share a stem, as ".CR2" for IMG_1.CR2.xmp. So
// `extended` says which file this one should stay with, and this says how it can join that file.
// They disagree if the stem wasn't shared, as when that would make this file's suffix too long.
pub fn extended_suffix(file: File) -> Str? {
  inner = file.suffix.cut_last('.').0
  if inner.is_empty() { none } else { inner }
}

// A name alone doesn't tell whether a.ORI.xmp has the stem "a" or "a.ORI". But if a.ORI is listed,
// then a file with no time that extends it has its stem.
pub fn with_shared_stems(listed: [Entry]) -> List<Entry> {
  // Only the place where a stem ends can change.
  claim result.size == listed.size and every i, entry in result {
    entry.file.path() == listed[i].file.path()
      and Entry { ..entry, file: listed[i].file } == listed[i]
  }

  has_time = Map.of(listed, entry => (key(entry.file.path()), entry.stamp is not none))
  listed.map(entry => {
    if entry.stamp is not none { return entry }
    Entry { ..entry, file: with_shared_stem(entry.file, has_time) }
  })
}

// Follows a file back through the listed files that it extends, as far as one that has a time.
fn with_shared_stem(file: File, has_time: Map<Text, Bool>) -> File {
  claim result.path() == file.path()

  var shared = file, inner = file
  loop {
    inner = extended(inner) else return shared
    is_timed = has_time.get(key(inner.path())) else return shared
    shared = with_stem_of(file, inner) else return shared
    if is_timed { return shared }
  }
}

// The same file, with the stem of one that it extends, or none if its suffix would be too long.
fn with_stem_of(file: File, other: File) -> File? {
  claim if result is some(same) { same.path() == file.path() }

  name = "{file.stem}{file.suffix}"
  suffix = name[other.stem.size..]
  if suffix.size > max_suffix_size { return none }
  File { folder: file.folder, stem: name[..other.stem.size], suffix }
}
