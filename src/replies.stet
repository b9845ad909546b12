// The wording of replies. Each line begins with a keyword, so that a program can pick lines out.
import ./listing { Listing }

pub fn ok(lines: [Text], summary: Str) -> Text {
  lines.map(line => "{line}\n").join("") + "OK {summary}\n"
}

fn pictures(count: Int) -> Text { count.with_noun("picture", "pictures") }

pub fn cameras(listed: Listing) -> List<Text> {
  List.filled_by(listed.cameras.size, camera => {
    count = listed.pictures.count(picture => picture.camera == camera)
    "camera {listed.camera_label(camera)} has {pictures(count)}"
  })
}

pub fn totals(listed: Listing) -> Text {
  file_count = listed.pictures.sum(picture => picture.files.size)
  "{pictures(listed.pictures.size)} in {file_count.with_noun("file", "files")}"
}
