import ./entries { Entry }
import ./listing { Listing }

// Parses a listing whose times are all on one day, as in "r5 14:03:22 IMG_1.CR2".
pub fn entries_of(lines: [Text]) -> List<Entry> {
  var parsed = List<Entry>()
  for i, line in lines { parsed.push(entries.parse(i + 1, dated(line))) }
  parsed
}

pub fn dated(line: Str) -> Text {
  (camera, fields) = line.cut(' ')
  rest = fields else panic("a line has three fields")
  if rest.starts_with("-") { line } else { "{camera} 2026-06-13T{rest}" }
}

// The lines for IMG_0001.JPG and those after it, as `start` and then a path.
pub fn frames(start: Str, count: Size) -> List<Text> {
  List.filled_by(count, i => "{start}IMG_{(i + 1).zero_pad(4)}.JPG")
}

pub fn listing_of(lines: [Text]) -> Listing { Listing(entries_of(lines), []) }
