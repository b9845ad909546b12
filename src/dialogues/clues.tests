// Giving, refusing and forgetting clues, and the clocks that follow from them.
import ../helpers { listing_of }
import ../session { Dialogue, wedding }

test "each clue narrows a clock" {
  var session = wedding()
  expect session.lines("CLOCKS", "clock")
    == ["clock r5 is the reference", "clock z6 is unknown", "clock phone is unknown"]
  expect session.lines("SAME z1 p1", "clock")[2] == "clock phone is -1h10m2s to -1h9m58s from z6"
  expect session.lines("BEFORE r1 z1", "clock")[1] == "clock z6 is +1h2m1s or less from r5"
  expect session.lines("AFTER r2 z1", "clock")[1] == "clock z6 is +56m59s to +1h2m1s from r5"
  expect session.lines("SAME r2 z2 500ms", "clock")[1..]
    == ["clock z6 is +59m58s to +1h0m2s from r5", "clock phone is -10m4s to -9m56s from r5"]
  expect session.lines("CLUES", "clue")[3] == "clue 4 SAME r2.CR3 z2.NEF 500ms"
}

test "a contradiction is refused with its rivals, and fits once one is forgotten" {
  var session = wedding()
  for line in ["SAME r2 z2", "BEFORE r1 z1", "SAME z1 p1"] { _ = session.say(line) }
  expect session.say("BEFORE r3 p1") == """
    clue 1 SAME r2.CR3 z2.NEF
    clue 3 SAME z1.NEF p1.HEIC
    because r3.CR3 was taken at least 2h57m56s after p1.HEIC
    ERR conflict that contradicts clues 1, 3

    """
  expect session.say("CLUES").ends_with("OK 3 clues\n")
  expect session.say("FORGET 3").ends_with("OK clue 3 forgotten\n")
  expect session.say("FORGET 3") == "ERR clue there's no clue 3\n"
  expect session.say("BEFORE r3 p1").ends_with("OK clue 4 accepted\n")
}

test "a clue needs two pictures, and can't overrule their camera" {
  var session = wedding()
  expect session.say("SAME r1.CR3 r1.JPG") == "ERR picture those are the same picture\n"
  expect session.say("SAME r1 x") == "ERR picture no picture is called x\n"
  expect session.say("AFTER r1 r2") == """
    because r2.CR3 was taken at least 4m59s after r1.CR3
    ERR conflict that contradicts the camera's own record

    """
}

test "a conflict within a burst gives no gap" {
  var session = Dialogue(listing_of(["r5 10:00:00 a1.JPG", "r5 10:00:00 a2.JPG"]))
  expect session.say("AFTER a1 a2").starts_with("because a2.JPG was taken no earlier than a1.JPG\n")
}
