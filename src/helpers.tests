import ./entries { Entry }
import ./listing { Listing }

// Parses a listing whose times are all on one day, as in "r5 14:03:22 IMG_1.CR2".
pub fn entries_of(lines: [Str]) -> List<Entry> {
  var parsed = List<Entry>()
  for i, line in lines { parsed.push(entries.parse(i + 1, dated(line))) }
  entries.with_shared_stems(parsed)
}

pub fn dated(line: Str) -> Text {
  (camera, fields) = line.cut(' ')
  rest = fields else panic("a line has three fields")
  if rest.starts_with("-") { line } else { "{camera} 2026-06-13T{rest}" }
}

pub fn listing_of(lines: [Str]) -> Listing { Listing(entries_of(lines), []) }
