test "both forms of a stamp are read" {
  expect parse("1970-01-01T00:01:02") == 62 * second
  expect parse("1970:01:01 00:01:02.25") == 62_250_000
  expect parse("1900-01-01T00:00:00") is not none and parse("2199-12-31T23:59:59.999") is not none
}

test "a stamp that's incomplete, zoned or out of range is refused" {
  expect parse(
    each(
      "",
      "2026-06-13",
      "2026-06-13T14:03",
      "2026-06-13T14:03+02:00",
      "2026-06-13T14:03:22Z",
      "2026-02-30T14:03:22",
      "0000:00:00 00:00:00",
      "1899-12-31T23:59:59",
      "2200-01-01T00:00:00",
    )
  ) is none
}

test "a corrected time is written to the second" {
  expect format(62_250_000) == "1970-01-01T00:01:02" and format(-1) == "1969-12-31T23:59:59"
  expect format(-2000 * 366 * 86_400 * second) == "out-of-range"
}
