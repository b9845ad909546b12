// NEAR and FIND, and the searches that take the place of questions about order.
import shlex
import ../helpers { listing_of }
import ../session { Dialogue }

// Camera b is about an hour ahead, and both shot a burst ten minutes in.
const close_calls: List<Text> = [
  "a 14:00:00 A1.JPG",
  "a 14:10:00 A2.JPG",
  "a 14:10:00 A3.JPG",
  "a 14:10:01 A4.JPG",
  "a 14:10:08 A5.JPG",
  "a 14:20:00 A6.JPG",
  "a 14:20:01 A7.JPG",
  "a 14:40:00 A8.JPG",
  "b 15:00:20 B1.JPG",
  "b 15:09:30 B2.JPG",
  "b 15:10:30 B3.JPG",
  "b 15:11:23 B4.JPG",
  "b 15:11:24 B5.JPG",
  "b 15:20:30 B6.JPG",
  "b 15:50:00 B7.JPG",
]

const third_camera: List<Text> = ["c 13:00:00 C1.JPG", "c 13:10:00 C2.JPG", "c 13:20:00 C3.JPG"]

// The first question is a search for A2.
fn searching() -> Dialogue {
  var session = Dialogue(listing_of(close_calls))
  expect session.say("NEAR A1 B1 1m") == """
    clock a is the reference
    clock b is +59m19s to +1h1m21s from a
    doubt 13 pairs of pictures could be in either order
    search A2.JPG in b among 2 pictures from B2.JPG to B3.JPG SAME PICTURE or SKIP?
    OK clue 1 accepted

    """
  session
}

test "a wide SAME and a NEAR within one camera leave the question, and NEAR is refused as SAME is" {
  var session = Dialogue(listing_of(close_calls))
  expect session.say("SAME A1 B1 1m").contains("\nask A7.JPG B6.JPG ")

  reply = session.say("NEAR A2 A3")
  expect reply.contains("\nask A7.JPG B6.JPG ") and reply.ends_with("OK clue 2 accepted\n")

  refused = session.say("NEAR A1 B6")
  expect refused.starts_with("clue 1 SAME A1.JPG B1.JPG 1m0s\nbecause ")
  expect refused.ends_with("ERR conflict that contradicts clue 1\n")
  expect session.say("NEAR A1 A1") == "ERR picture those are the same picture\n"
  expect session.say("NEAR A1 B1 25h") == "ERR usage expected NEAR [A B] [WITHIN]\n"
}

test "NEAR turns a question into a search, until it's forgotten" {
  var session = Dialogue(listing_of(close_calls))
  expect session.introduce().contains("\nask A3.JPG B3.JPG ")
  expect session.say(each("SAME B3", "SAME B9")).starts_with("ERR state")
  expect session.say("NEAR") == """
    clock a is the reference
    clock b is +58m29s to +1h2m31s from a
    doubt 19 pairs of pictures could be in either order
    search A2.JPG in b among 4 pictures from B2.JPG to B5.JPG SAME PICTURE or SKIP?
    OK clue 1 accepted

    """
  expect session.lines("CLUES", "clue") == ["clue 1 NEAR A3.JPG B3.JPG 2m0s"]
  expect session.say("FORGET 1").contains("\nask A3.JPG B3.JPG ")
  expect session.lines("NEAR 30s", "clock")[1] == "clock b is +59m59s to +1h1m1s from a"
}

test "FIND shows a picture's matches, and changes nothing" {
  var session = Dialogue(listing_of(close_calls))
  expect session.say("FIND A4") == """
    search A4.JPG in b among 7 pictures from B1.JPG to B7.JPG
    OK no match is left out if the clues are true

    """

  for line in ["NEAR A1 B1 1m", "NAME w"] { _ = session.say(line) }
  for (name, line) in [
    ("A4", "search A4.JPG in b among 3 pictures from B2.JPG to B4.JPG"),
    ("A5", "search A5.JPG in b among 4 pictures from B2.JPG to B5.JPG"),
    ("B5", "search B5.JPG in a among 1 picture from A5.JPG to A5.JPG"),
    ("A8", "search A8.JPG in b among 0 pictures"),
  ] {
    expect session.lines("FIND {name}", "search") == [line]
  }

  expect session.say("FIND A9") == "ERR picture no picture is called A9\n"
  expect session.say("CONFIRM").ends_with("OK 15 files to rename\n")
}

test "FIND names and shows pictures as a clue does, and has a line for each other camera" {
  var session = Dialogue(listing_of([
    "z6 10:00:00 x/a.NEF",
    "r5 10:00:00 my card/a.JPG",
    "r5 10:00:00 my card/a.CR3",
    "Zoë's 10:00:00 b.JPG",
    "- - notes.txt",
  ]))
  expect session.lines("FIND a.jpg", "search") == [
    "search 'my card/a.CR3' in z6 among 1 picture from x/a.NEF to x/a.NEF",
    "search 'my card/a.CR3' in {shlex.quote("Zoë's")} among 1 picture from b.JPG to b.JPG",
  ]

  name = each("a", "notes.txt")
  expect session.say("FIND {name}") == session.say("SAME {name} b")
  expect session.say("FIND {name}").contains("ERR picture")
}

test "with one camera, FIND has nowhere to look" {
  var session = Dialogue(listing_of(["r5 10:00:00 a.JPG"]))
  expect session.say("FIND a").starts_with("OK ")
}

test "searches come after the questions about order, by their cameras" {
  var session = Dialogue(listing_of(close_calls + third_camera))
  in_b = "search A2.JPG in b among 2 pictures from B2.JPG to B3.JPG"
  in_c = "search A2.JPG in c among 1 picture from C2.JPG to C2.JPG"
  expect session.questions("NEAR A1 B1 1m") == ["ask A7.JPG C3.JPG"]
  expect session.questions("ASK") == ["ask A7.JPG C3.JPG", "ask B4.JPG C2.JPG", in_b]

  _ = session.say("NEAR A1 C1 30s")
  expect session.questions("ASK") == ["ask B6.JPG C3.JPG", in_b, in_c]
  expect session.say("SAME B3").starts_with("ERR state")
  expect session.lines("FIND B1", "search") == [
    "search B1.JPG in a among 1 picture from A1.JPG to A1.JPG",
    "search B1.JPG in c among 1 picture from C1.JPG to C1.JPG",
  ]
}

test "ASK shows three questions at most, of either kind" {
  var session = Dialogue(listing_of([
    "a 10:00:00 a.JPG", "b 10:00:00 b.JPG", "c 10:00:00 c.JPG", "d 10:00:00 d.JPG",
  ]))
  for pair in ["d c", "b d", "c b"] { _ = session.say("NEAR {pair}") }
  expect session.questions("ASK") == ["ask a.JPG b.JPG", "ask a.JPG c.JPG", "ask a.JPG d.JPG"]

  for pair in ["a d", "c a", "a b"] { _ = session.say("NEAR {pair}") }
  expect session.questions("ASK").map(line => line.first_bytes(17))
    == ["search a.JPG in b", "search a.JPG in c", "search a.JPG in d"]
}

test "a search is answered by SAME and one picture" {
  var session = searching()
  for line in ["SAME", "BEFORE", "AFTER", "NEAR", "NEAR 5s"] {
    expect session.say(line) == "ERR state the question is a search; use SAME PICTURE or SKIP\n"
  }

  refused = session.say("SAME B5")
  expect refused.starts_with("clue 1 NEAR A1.JPG B1.JPG 1m0s\nbecause ")
  expect refused.ends_with("ERR conflict that contradicts clue 1\n")
  expect session.say("SAME B3") == """
    clock a is the reference
    clock b is +1h0m28s to +1h0m32s from a
    doubt none, except between pictures a few seconds apart
    OK clue 2 accepted

    """
  expect session.lines("CLUES", "clue")[1] == "clue 2 SAME A2.JPG B3.JPG"
}

test "SAME B means SAME A B, whatever B is" {
  var short = searching(), long = searching()
  other = each("A2", "A3", "A8", "B2", "B7", "B9")
  for line in ["NAME w", "SAME {other}", "CLUES", "CONFIRM"] {
    expect short.say(line) == long.say(line.replace("SAME", "SAME A2"))
  }
}

test "SKIP moves a search to another scene, whose pictures can still be matches" {
  var session = searching()
  expect session.questions("SKIP") == ["search A6.JPG in b among 1 picture from B6.JPG to B6.JPG"]
  expect session.skipped() == Set.of([1, 2, 3, 4])
  expect session.questions("SKIP") == ["search A1.JPG in b among 1 picture from B1.JPG to B1.JPG"]
  expect session.say("SKIP") == "doubt 13 pairs of pictures could be in either order\nOK skipped\n"
  expect session.say(each("SKIP", "SAME B3")) == "ERR state there's no question to answer\n"
  expect session.lines("FIND B3", "search")
    == ["search B3.JPG in a among 4 pictures from A2.JPG to A5.JPG"]
  expect session.say("SAME A2 B3").ends_with("OK clue 2 accepted\n")
}

test "SKIP takes a search's own camera for 10 seconds each way, and keeps naming mode" {
  times = ["09.999", "10", "20", "20", "20", "30", "30.001"]
  lines = List.filled_by(7, i => "a 10:00:{times[i]} a{i}.JPG") + ["b 10:00:20 b.JPG"]
  var session = Dialogue(listing_of(lines))
  expect session.questions("NEAR a0 b")[0].starts_with("search a2.JPG ")
  _ = session.say("NAME w")
  expect session.questions("SKIP")[0].starts_with("search a0.JPG ")
  expect session.skipped() == Set.of([1, 2, 3, 4, 5])
  expect session.say("CONFIRM").ends_with("OK 8 files to rename\n")
}
