// One line of a listing: CAMERA TIME PATH.
import shlex
import ./files { File }
import ./stamps { Stamp }

const max_camera_size = 64
const whole_seconds_size = "2026-06-13T14:03:22".size

// `line` counts from the first line after LISTING. A `-` for the camera or the time makes it none.
pub data Entry { line: Int, camera: Text?, stamp: Stamp?, file: File }
  where stamp is none or camera is not none

// Something that the photographer should know about a line of her listing.
pub data Remark { line: Int, text: Text }

pub fn Remark.on(line: Int, file: File, text: Str) -> Remark {
  Remark { line, text: "{shlex.quote(file.path())} {text}" }
}

pub fn Entry.remark(self, text: Str) -> Remark { Remark.on(@line, @file, text) }

// The fields are separated by tabs, if the line has any, and otherwise by spaces. The path is the
// rest of the line, so it needs no quotes.
pub fn parse(line: Int, bytes: [u8]) -> Entry fails Remark {
  text = bytes.utf8() else fail Remark { line, text: "it isn't UTF-8" }

  // A listing that was saved as a file may begin with a byte order mark.
  (camera, time, path) = fields(text.trim_prefix("\u{feff}"))
    else fail Remark { line, text: "expected CAMERA TIME PATH" }
  if not 1 <= camera.size <= max_camera_size or files.has_unsafe_character(camera) {
    fail Remark { line, text: "a camera's name is 1 to {max_camera_size} bytes of plain text" }
  }

  file = files.parse(path) catch e { fail Remark { line, text: "the path {e.reason}" } }
  named_camera: Text? = if camera == "-" { none } else { camera }

  // A sidecar's own time is when it was written, and not when the picture was taken.
  // But without tabs, a word that doesn't begin as a time may be a piece of another field.
  is_path_certain = text.has('\t') or stamps.parse(time.first_bytes(whole_seconds_size)) is not none
  if time == "-" or file.kind() is :sidecar and is_path_certain {
    return Entry { line, camera: named_camera, stamp: none, file }
  }

  stamp = stamps.parse(time)
    else fail Remark { line, text: "expected a time like 2026-06-13T14:03:22, with no zone, or -" }
  if named_camera is none {
    fail Remark { line, text: "a file with a time needs a camera" }
  }

  Entry { line, camera: named_camera, stamp, file }
}

fn fields(text: Str) -> (Str, Str, Str)? {
  has_tabs = text.has('\t')
  separator: u8 = if has_tabs { '\t' } else { ' ' }
  (camera, rest) = text.cut(separator)
  (time, path) = (try rest).trim_start().cut(separator)

  // More separators may line up the columns. After a tab, a space is part of the path.
  (camera, time, (try path).trim_start_chars(if has_tabs { "\t" } else { " " }))
}
