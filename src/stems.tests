import ./files { parts }

test "a stem ends before the first .RAW-, two digits and a dot" {
  expect parts("x/a.b.RAW-01.MP.COVER.jpg") == "x/|a.b|.RAW-01.MP.COVER.jpg"
  expect parts("a.jpg.raW-99.b.RAW-02.dng") == "|a.jpg|.raW-99.b.RAW-02.dng"
  expect parts("a.RAW-01.b/c.d.jpg") == "a.RAW-01.b/|c.d|.jpg"

  stem = each("a.RAW-1", "a.RAW-123", "a.RAW-0x", "a.RAW-01b", "aRAW-01", "a.RAW_01", "a.RAW-١٢")
  expect parts("{stem}.jpg") == "|{stem}|.jpg"
}

test "a name is read as usual if .RAW- would leave no stem, or over 32 bytes of extensions" {
  expect parts(".RAW-01.a.RAW-02.jpg") == "|.RAW-01.a.RAW-02|.jpg"

  long = "é".repeat(10)
  expect parts("a.RAW-01.{long}.jpg") == "|a|.RAW-01.{long}.jpg"
  expect parts("a.RAW-01.{long}.jpeg") == "|a.RAW-01.{long}|.jpeg"
  expect parts("a.RAW-01.{long}.RAW-02.jpg") == "|a.RAW-01.{long}.RAW-02|.jpg"
}

test "a stem is only shared with a listed file, and a suffix keeps to its limit" {
  long = "x".repeat(28)
  paths = ["a.ORI", "A.ori.xmp", "a.ORI.{long}", "x/a.ORI.xmp", "party.ann.xmp"]
  listed = with_shared_stems(paths.map(path => entries.parse(1, "- - {path}")))
  expect listed.map(entry => entry.file.stem) == ["a", "A", "a.ORI", "a.ORI", "party.ann"]
}

test "the extended file has the stem of its own name, and its suffix goes by this file's stem" {
  usual = files.parse("x/a.CR2.xmp")
  expect extended(usual) == files.parse("x/a.CR2") and extended_suffix(usual) == ".CR2"

  unknown = files.parse("a.ORI.xmp")
  expect extended(unknown) == files.parse("a.ORI") and extended_suffix(unknown) is none

  plain = files.parse("a.xmp")
  expect extended(plain) is none and extended_suffix(plain) is none
}
