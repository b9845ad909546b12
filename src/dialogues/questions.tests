// The questions about order, and their answers.
import ../session { wedding }

test "the server asks its best question, and a bare word answers it" {
  var session = wedding()
  expect session.introduce().contains("""
    doubt 11 pairs of pictures could be in either order
    ask r2.CR3 z2.NEF BEFORE, AFTER, SAME or SKIP? (settles at least 3)
    """)
  expect session.lines("ASK", "ask").size == 3

  (answer, clue) = each(
    ("same", "SAME r2.CR3 z2.NEF"),
    ("near", "NEAR r2.CR3 z2.NEF 2m0s"),
    ("near 1s", "NEAR r2.CR3 z2.NEF 1s"),
    ("before", "BEFORE r2.CR3 z2.NEF"),
    ("after", "BEFORE z2.NEF r2.CR3"),
  )
  expect session.lines(answer, "ask").size == 1
  expect session.lines("CLUES", "clue") == ["clue 1 {clue}"]
}

test "skipped pictures aren't asked about again, and their doubt remains" {
  var session = wedding()
  next = session.lines("SKIP", "ask")[0]
  expect not next.contains("r2") and not next.contains("z2")

  for _ in 0..2 { _ = session.say("SKIP") }
  expect session.say(each("SKIP", "NEAR", "NEAR 5s", "SAME z1"))
    == "ERR state there's no question to answer\n"
  expect session.lines("ASK", "doubt") == ["doubt 11 pairs of pictures could be in either order"]
}

test "once the clocks are known, there's nothing to ask" {
  var session = wedding()
  _ = session.say("SAME r2 z2")
  expect session.say("SAME z1 p1")
    .ends_with("doubt none, except between pictures a few seconds apart\nOK clue 2 accepted\n")
}
