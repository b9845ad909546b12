// A slow, plain account of what clues imply, and small weddings to try it on. It gives every
// picture a moment, and shares no logic with the code that it checks.
import random
import ./clues { Clue, Relation }
import ./evidence { Evidence }
import ./helpers { listing_of }
import ./listing { Listing }

type Camera = Int where 0 <= it <= 2
type HalfSeconds = Int where 0 <= it <= 24
type Choice = Int where 0 <= it <= 7
type Seconds = Int where 0 <= it <= 2

pub data Shot { camera: Camera, at: HalfSeconds }
pub data Hint { first: Choice, other: Choice, within: Seconds?, is_near: Bool }

pub fn listing_from(shots: [Shot; 8]) -> Listing {
  lines = List.filled_by(8, i => {
    at = shots[i].at
    "c{shots[i].camera} 10:00:{(at / 2).zero_pad(2)}.{at % 2 * 5} I_{i}.CR2"
  })

  listing_of(lines)
}

pub fn clue_from(number: Int, hint: Hint) -> Clue {
  relation: Relation = match hint.within {
    some(seconds) if hint.is_near => :near(seconds * 1_000_000)
    some(seconds) => :same(seconds * 1_000_000)
    none => :before
  }

  Clue { number, first: hint.first, relation, other: hint.other }
}

// `result[a][b]` is the most that moment b can be after moment a. The cameras' zeros come first.
pub fn most_after(listed: Listing, given: [Clue]) -> List<List<Int?>> {
  base = listed.cameras.size
  size = base + listed.pictures.size
  var most = List.filled(size, List<Int?>.filled(size, none))
  for i in 0..size { most[i][i] = 0 }
  for i, picture in listed.pictures {
    tighten(edit most, picture.camera, base + i, picture.stamp + 999_999)
    tighten(edit most, base + i, picture.camera, -picture.stamp)
    for j in 0..=i {
      if listed.pictures[j].camera == picture.camera { tighten(edit most, base + i, base + j, 0) }
    }
  }

  for clue in given {
    if clue.relation is :same(tolerance) | :near(tolerance) {
      tighten(edit most, base + clue.first, base + clue.other, tolerance)
      tighten(edit most, base + clue.other, base + clue.first, tolerance)
    } else {
      tighten(edit most, base + clue.other, base + clue.first, -1)
    }
  }

  for via in 0..size {
    for a in 0..size {
      for b in 0..size {
        if most[a][via] is some(x) and most[via][b] is some(y) { tighten(edit most, a, b, x + y) }
      }
    }
  }

  most
}

fn tighten(edit most: List<List<Int?>>, a: Int, b: Int, value: Int) {
  most[a][b] = min(most[a][b] else value, value)
}

pub fn is_consistent(listed: Listing, given: [Clue]) -> Bool {
  most = most_after(listed, given)
  for i, row in most {
    if row[i] is some(gap) and gap < 0 { return false }
  }

  true
}

// Gives each hint in turn, and passes over those that are refused.
pub fn evidence_from(shots: [Shot; 8], hints: [Hint]) -> Evidence {
  var known = Evidence(listing_from(shots))
  for hint in hints {
    clue = clue_from(0, hint)
    _ = known.add(clue.first, clue.relation, clue.other) catch _ { continue }
  }

  known
}

// Draws 18 pictures from up to four cameras, stamped within `seconds`, and tries 8 clues on them.
// Many stamps are equal, or just about whole seconds apart.
pub fn draw_evidence(edit rng: random.Rng, seconds: Size) -> Evidence {
  lines = List.filled_by(18, i => {
    fraction = ["", "", ".001", ".5"][rng.below(4)]
    "c{rng.below(4)} 10:00:{rng.below(seconds).zero_pad(2)}{fraction} I_{i}.CR2"
  })

  var known = Evidence(listing_of(lines))
  for _ in 0..8 {
    within = rng.below(seconds) * 500_000
    relations: List<Relation> = [:before, :same(within), :near(within)]
    _ = known.add(rng.below(18), relations[rng.below(3)], rng.below(18)) catch _ { continue }
  }

  known
}
