import random
import ./clues { Clue }
import ./helpers { listing_of }
import ./model { Hint, Shot }

test "the matches are just the pictures for which the model allows SAME" (
  shots: [Shot; 8],
  hints: [Hint; 6],
) {
  known = model.evidence_from(shots, hints)
  listed = known.listing.value
  for first in 0..8 {
    var expected = List.filled(listed.cameras.size, List<Size>())
    for other, picture in listed.pictures {
      same = Clue { number: 0, first, relation: :same(second), other }
      if model.is_consistent(listed, known.clues + [same]) { expected[picture.camera].push(other) }
    }

    expect find(known, first) == expected
  }
}

test "among crowded stamps, SAME is accepted for a match and for nothing else" (seed: u64) {
  var rng = random.new(seed)
  known = model.draw_evidence(edit rng, seconds: 4)
  first = rng.below(known.listing.pictures.size)
  found = find(known, first)
  for other, picture in known.listing.pictures {
    same = Clue { number: 0, first, relation: :same(second), other }
    conflict = clues.find_conflict(known.listing.value, known.clues, same)
    expect found[picture.camera].has(other) == (conflict is none)
  }
}

test "a match may be a whole second away, and no more" {
  var known = Evidence(listing_of([
    "a 10:00:00 a1.JPG",
    "b 10:59:58 b1.JPG",
    "b 11:00:00 b2.JPG",
    "b 11:00:02 b3.JPG",
  ]))
  (micros, expected): (Int, List<Size>) = each((0, [2]), (1, [1, 2, 3]))
  _ = known.add(0, :same(micros), 2)
  expect find(known, 0)[1] == expected
}

test "a clue about one picture of a burst rules out those beyond it" {
  burst = List.filled_by(5, i => "b 11:00:00 b{i}.JPG")
  lines = burst + ["a 10:00:00 a1.JPG", "c 12:00:00 c1.JPG", "c 12:00:02 c2.JPG"]
  var known = Evidence(listing_of(lines))

  // The third of the burst is over a second from a1, on one side or the other.
  (same, earlier, later, expected): (Size, Size, Size, List<Size>) =
    each((6, 7, 2, [0, 1]), (7, 2, 6, [3, 4]))
  _ = known.add(5, :same(0), same)
  _ = known.add(earlier, :before, later)
  expect find(known, 5)[0] == expected
}
