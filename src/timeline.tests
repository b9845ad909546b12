import ./helpers { listing_of }

fn three_cameras() -> Listing {
  listing_of(["a 10:00:00 a1.JPG", "b 11:00:00 b1.JPG", "b 11:10:00 b2.JPG", "c 12:00:00 c1.JPG"])
}

// How many seconds each clock is guessed to be ahead of the first.
fn errors(given: [Clue]) -> List<Int> {
  estimate(three_cameras(), given)[..3].map(zero => -zero / second)
}

fn clue(first: Size, relation: clues.Relation, other: Size) -> Clue {
  Clue { number: 1, first, relation, other }
}

test "a clock is put in the middle of its range" {
  expect errors([clue(0, :same(second), 1)]) == [0, 3600, 0]
  expect errors([clue(1, :before, 0), clue(0, :before, 2)]) == [0, 3900, 0]
}

test "a clock with an open range is believed as far as it can be" {
  expect errors([]) == [0, 0, 0]
  expect errors([clue(0, :before, 1)]) == [0, 0, 0]
  expect errors([clue(1, :before, 0)]) == [0, 3599, 0]
}

test "clocks that are tied to each other move together" {
  expect errors([clue(1, :same(second), 3)]) == [0, 0, 3600]
  expect errors([clue(1, :same(second), 3), clue(0, :same(second), 3)]) == [0, 3600, 7200]
}

test "a guess at a vague clock doesn't disturb one that's known" {
  expect errors([clue(0, :same(60 * second), 3), clue(1, :before, 3)])[2] == 7200
}

test "the check rejects a timeline that breaks a stamp, an order or a clue" {
  listed = listing_of(["a 10:00:00 a1.JPG", "a 10:00:00 a2.JPG"])
  at = listed.pictures[0].stamp
  expect fits(listed, [clue(0, :before, 1)], [0, at, at + 1])
  expect not fits(listed, [], [0, at, at + second]) and not fits(listed, [], [0, at - 1, at])
  expect not fits(listed, [], [0, at + 1, at]) and not fits(listed, [], [0, at])
  expect not fits(listed, [clue(0, :before, 1)], [0, at, at])
  expect not fits(listed, [clue(0, :same(0), 1)], [0, at, at + 1])
}
