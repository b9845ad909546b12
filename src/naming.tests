import ./helpers { entries_of, listing_of }
import ./model { Hint, Shot }
import ./stamps { second }

pub fn names(known: Evidence, pause: Pause) -> List<Text> {
  Plan(known, "w", pause).slots.map(slot => "{slot.base} {known.listing.value.label(slot.picture)}")
}

test "cameras interleave by their corrected clocks, and a long pause starts a part" {
  var known = Evidence(listing_of([
    "a 10:00:00 a1.JPG",
    "a 10:00:30 a2.JPG",
    "a 10:01:40 a3.JPG",
    "b 08:00:00 b1.JPG",
    "b 08:00:40 b2.JPG",
  ]))
  _ = known.add(0, :same(second), 3)
  expect names(known, 60 * second) == [
    "w-01-0001 a1.JPG", "w-01-0002 b1.JPG", "w-01-0003 a2.JPG", "w-01-0004 b2.JPG",
    "w-02-0005 a3.JPG",
  ]
  expect names(known, 60 * second + 1)[4] == "w-01-0005 a3.JPG"
}

test "names still sort when the numbers outgrow their usual widths" {
  lines =
    List.filled_by(10_000, i => "a 10:{(i / 1000).zero_pad(2)}:00.{(i % 1000).zero_pad(3)} {i}.JPG")
  bases = Plan(Evidence(listing_of(lines)), "w", 1).slots.map(slot => slot.base)
  expect bases.is_sorted() and bases[0] == "w-00001-00001" and bases[9999] == "w-10000-10000"
}

test "a prefix can't leave its folder or add an extension" {
  expect Prefix.of(each("", "../x", "a/b", "a.b", "-rf", " a", "a\nb", "a:b")) is none
  expect Prefix.of("Zoë & Jo") is not none
}

test "sorted by name, pictures follow their cameras and the clues" (
  shots: [Shot; 8],
  hints: List<Hint>,
) {
  known = model.evidence_from(shots, hints)
  var bases = List<Text>.filled(8, "")
  for slot in Plan(known, "w", 2 * second).slots { bases[slot.picture] = slot.base }

  expect Set.of(bases).size == 8 and not bases.has("")
  for i in 1..8 {
    if known.listing.pictures[i - 1].camera == known.listing.pictures[i].camera {
      expect bases[i - 1] < bases[i]
    }
  }

  for clue in known.clues {
    if clue.relation is :before { expect bases[clue.first] < bases[clue.other] }
  }
}
