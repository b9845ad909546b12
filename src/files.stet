// A listed file's path, split into the part that a rename changes and the parts that it keeps.
import unicode
import ./stems

pub const max_path_size = 400
pub const max_suffix_size = 32

// Where a picture has several files, the one whose kind comes first here stands for it.
pub type Kind = raw | image | video | other | sidecar

// Whether a file of this kind could be a picture by itself.
pub fn Kind.is_picture(self) -> Bool { self is :raw | :image | :video }

const raw_extensions = "3fr arw cr2 cr3 crw dng erf fff gpr iiq kdc mef mos mrw nef nrw orf pef raf"
  + " raw rw2 rwl sr2 srf srw x3f"

const image_extensions = "avif heic heif hif jpeg jpg jxl png psb psd tif tiff webp"
const video_extensions = "avi m4v mov mp4 mts"
const sidecar_extensions = "aae acr arp cos dop json on1 pp3 thm txt wav xml xmp"

// In "card/IMG_1.CR2.xmp", the folder is "card/", the stem "IMG_1" and the suffix ".CR2.xmp".
pub data File { folder: Text, stem: Text, suffix: Text }

pub type Folder = Text where it.ends_with("/")

pub fn File.path(self) -> Text { "{@folder}{@stem}{@suffix}" }

pub fn File.kind(self) -> Kind { kind_of(@suffix.cut_last('.').1 else return :other) }

// Many disks ignore case and how accents are encoded, so names are always compared by this key.
// To a disk, "a " and "a" are different stems, so the slashes stop name_key from trimming them.
pub fn key(name: Str) -> Text { unicode.name_key("/{name}/") }

pub data InvalidPath { reason: Text }

pub fn parse(given: Str) -> File fails InvalidPath {
  // The parts add up to the path, so a rename list names the very file that was listed.
  claim if succeeds { result.path() == given.trim_prefix("./") }

  // It starts from the root just when the listed path does.
  claim if succeeds { result.path().starts_with("/") == given.starts_with("/") }

  path = checked_path(given)
  name_start = if path.find_last('/') is some(slash) { slash + 1 } else { 0 }
  name = path[name_start..]
  stem = stems.stem_of(name)
  suffix = name[stem.size..]
  if suffix.size > max_suffix_size {
    fail InvalidPath { reason: "has an extension of over {max_suffix_size} bytes" }
  }

  File { folder: path[..name_start], stem, suffix }
}

// Reads a folder's path, which may end in a slash. The result always does, as a File's folder does.
pub fn parse_folder(given: Str) -> Folder fails InvalidPath {
  // It's the very folder that was given.
  claim if succeeds { result == "{given.trim_suffix("/").trim_prefix("./")}/" }
  claim if succeeds { result.starts_with("/") == given.starts_with("/") }

  "{checked_path(given.trim_suffix("/"))}/"
}

// Applies the rules that files and folders share, and drops a leading "./".
fn checked_path(given: Str) -> Str fails InvalidPath {
  path = given.trim_prefix("./")
  if path.size > max_path_size { fail InvalidPath { reason: "is over {max_path_size} bytes" } }
  if path.has('\\') {
    fail InvalidPath { reason: "has a backslash; put / between folders" }
  }

  if has_unsafe_character(path) { fail InvalidPath { reason: "has a control character" } }

  // With these, one file could be listed under two paths.
  if given.starts_with(".//")
      or path.trim_prefix("/").split('/').any(part => part is "" | "." | "..") {
    fail InvalidPath { reason: "has an empty part, or a . or .." }
  }

  path
}

pub fn has_unsafe_character(text: Str) -> Bool {
  text.has('\t') or text.has('\n') or text.char_list().any(c => c.is_unsafe_to_print())
}

pub fn kind_of(extension: Str) -> Kind {
  lower = extension.lower_ascii()
  if raw_extensions.words().has(lower) { return :raw }
  if image_extensions.words().has(lower) { return :image }
  if video_extensions.words().has(lower) { return :video }
  if sidecar_extensions.words().has(lower) { :sidecar } else { :other }
}
