test "a clue's pictures may be quoted, and AFTER is BEFORE the other way around" {
  expect parse("same 'a b.JPG' c") == :on_listing(:clue("a b.JPG", :same(1_000_000), "c"))
  expect parse(" SAME a b 1m30s") == :on_listing(:clue("a", :same(90_000_000), "b"))
  expect parse("SAME 'a b'") == :on_listing(:answer(:same_as("a b")))
  expect parse("AFTER a b") == parse("BEFORE b a")
}

test "NEAR takes two pictures or none, and then a length of up to a day" {
  expect parse("NEAR a b") == :on_listing(:clue("a", :near(120 * second), "b"))
  expect parse("near a 5s 24h") == :on_listing(:clue("a", :near(86_400 * second), "5s"))
  expect parse("NEAR") == :on_listing(:answer(:near(120 * second)))
  expect parse("NEAR 0s") == :on_listing(:answer(:near(0)))

  wrong = each("NEAR a", "NEAR 25h", "NEAR -1s", "NEAR a b 25h", "NEAR a b c", "NEAR a b 1s 1s")
  expect parse(wrong) fails Refusal { code: :usage, .. }
}

test "FIND takes one picture" {
  expect parse("find 'a b'") == :on_listing(:find("a b"))
  expect parse(each("FIND", "FIND a b")) fails Refusal { code: :usage, .. }
}

test "wrong arguments are told apart from an unknown command" {
  wrong =
    each("BEFORE a", "SAME a b -1s", "SAME a b 25h", "SAME a b 5", "FORGET x", "CLUES a", "SAME 'a")
  expect parse(wrong) fails Refusal { code: :usage, .. }
  expect parse(each("", "SAEM a b", "SAME_AS b", "it's")) fails Refusal { code: :unknown, .. }
}

test "no line causes a panic" (verb: Verb, rest: List<u8>) {
  _ = parse(rest) catch _ { Command.help }
  _ = parse(concat([verb.word(), " ", rest])) catch _ { Command.help }
}

test "NAME needs a usable prefix and a positive pause" {
  expect parse("NAME 'Ann & Bo'") == :on_listing(:name("Ann & Bo", 1200 * second, none))
  expect parse("NAME w 1h") == :on_listing(:name("w", 3600 * second, none))
  expect parse(each("NAME", "NAME a/b", "NAME w 0s", "NAME w 5")) fails Refusal { code: :usage, .. }
}

test "INTO and a folder come last, and INTO can still be a prefix or a folder" {
  expect parse("NAME w Into 4h") == :on_listing(:name("w", 1200 * second, "4h/"))
  expect parse("NAME into 1h INTO into") == :on_listing(:name("into", 3600 * second, "into/"))
  expect parse("NAME INTO") == :on_listing(:name("INTO", 1200 * second, none))

  wrong = each("NAME INTO a", "NAME w IN a", "NAME w 1h IN a", "NAME w 1h INTO", "NAME w 0s INTO a")
  expect parse(wrong) fails Refusal { code: :usage, .. }
}

test "HELP has a line for each command, and one for SAME B" {
  lines = help()
  expect lines.size == 17 and lines.all(line => line.starts_with("help "))
  expect lines[2] == "help SAME B                B shows the moment that's searched for"
}

test "a refusal is about the first word that's wrong" {
  (line, message): (Str, Str) = each(
    ("SAME a b 1s 1s", "expected SAME [A B [WITHIN]]"),
    ("NAME a/b 0s INTO ..", naming.prefix_rule),
    ("NAME w 0s INTO ..", "expected NAME PREFIX [PAUSE] [INTO FOLDER]"),
    ("NAME w 1h INTO ..", "the folder has an empty part, or a . or .."),
  )
  reply = "{parse(line)}" catch refusal { refusal.reply() }
  expect reply == "ERR usage {message}\n"
}
