pub fn parts(path: Str) -> Text {
  file = parse(path)
  "{file.folder}|{file.stem}|{file.suffix}"
}

test "a path splits into folder, stem and suffix" {
  expect parts("IMG_1.CR2") == "|IMG_1|.CR2"
  expect parts("./card 1/v1.2/IMG_1.CR2.xmp") == "card 1/v1.2/|IMG_1|.CR2.xmp"
  expect parts("/photos/18.05.33.jpg") == "/photos/|18.05.33|.jpg"
  expect parts("a.b.CR2.jpg.xmp") == "|a.b|.CR2.jpg.xmp"
  expect parts(".jpg.xmp") == "|.jpg|.xmp"
  expect parts("party.ann.jpg") == "|party.ann|.jpg"
  expect parts("card/.DS_Store") == "card/|.DS_Store|"
  expect parts("README") == "|README|"
}

test "a file's kind comes from its last extension" {
  kinds = ["a.nef", "a.JPG", "a.Mov", "a.NEF.xmp", "a.zip", "a"].map(path => parse(path).kind())
  expect kinds == [:raw, :image, :video, :sidecar, :other, :other]
}

test "a path that's ambiguous, unsafe to print or too long is refused" {
  path = each("", "/", "a/", "a//b", "a/./b", "../b", "a\\b", "a\tb", "a\rb", "a\u{1b}b")
  expect parse(path) fails InvalidPath { .. }
  expect parse("a".repeat(401)) fails InvalidPath { .. }
  expect parse("a." + "b".repeat(32)) fails InvalidPath { .. }
  expect parse("a".repeat(400)).stem.size == 400
}

test "the parts add up to the path" (path: Text) {
  file = parse(path) catch _ { return }
  expect file.path() == path.trim_prefix("./") and not file.stem.is_empty()
}

expect key("Café/IMG.JPG") == key("cafe\u{301}/img.jpg")
expect key(" A ") == key(" a ") and key("a ") != key("a") and key(" a") != key("a")

test "a path that begins with .// has an empty part, and isn't taken for one from the root" {
  expect parse(".//card/a.CR2") fails InvalidPath { .. }
}

test "a folder loses a leading ./, ends in one slash, and has no extension" {
  expect parse_folder(each("day/all", "day/all/", "./day/all", "./day/all/")) == "day/all/"
  expect parse_folder("/photos/2026.06.13") == "/photos/2026.06.13/"
  expect parse_folder(" a ") == " a /"
  expect parse_folder("a." + "b".repeat(40)) == "a.{"b".repeat(40)}/"
}

test "a folder that's ambiguous or unsafe to print is refused" {
  for folder in ["", "/", "//", ".", "./", ".//", ".//a", "././a", "..", "../a", "a/..", "a/./"] {
    expect parse_folder(folder) fails InvalidPath { .. }
  }

  expect parse_folder(each("a//", "a//b", "//a", "a\\b", "a\tb", "a\nb")) fails InvalidPath { .. }
}

test "a folder has at most 400 bytes, apart from a leading ./ and its last slash" {
  start = each("", "./")
  end = each("", "/")
  expect parse_folder("{start}{"é".repeat(200)}{end}").size == 401
  expect parse_folder("{start}{"é".repeat(200)}a{end}") fails InvalidPath { .. }
}
