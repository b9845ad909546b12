// The clues that have been accepted for a listing, and what follows from them.
import ./clues { Clue, Conflict, Relation, is_possible, rule_out }
import ./limits { Range, is_within }
import ./listing { Listing }
import ./timeline

pub type Evidence {
  pub readonly listing: Frozen<Listing>,
  pub readonly clues: List<Clue> = [],
  pub readonly moments: Frozen<List<Int>>,  // a timeline that fits all the clues

  // A number isn't used again, so that one that she has read never comes to mean another clue.
  next_number: Int = 1,
}
  // The accepted clues never contradict each other, since here is one way for them all to be true.
  claim is_possible(@listing.value, @clues, @moments.value)
  // No two clues have the same number.
  claim @clues.all_distinct(clue => clue.number)
    and every clue in @clues { clue.number < @next_number }
  claim every method {
    identical(@listing, old @listing) and @next_number >= old @next_number
  }

pub fn Evidence.new(take listed: Listing) -> Evidence {
  moments = timeline.estimate(listed, [])
  Evidence { listing: Frozen.of(listed), moments: Frozen.of(moments) }
}

pub fn Evidence.add(edit self, first: Size, relation: Relation, other: Size) -> Clue
    fails Conflict {
  spec given = Clue { number: old @next_number, first, relation, other }
  claim if succeeds { result == given and @clues == old @clues + [given] }
  claim if fails { identical(self, old self) }

  // A clue is only refused if it can't be true along with the earlier clues that are shown.
  claim if fails Conflict { clues: shown, .. } {
    rule_out(@listing.value, shown, given) and every clue in shown { @clues.has(clue) }
  }

  clue = Clue { number: @next_number, first, relation, other }
  if clues.find_conflict(@listing.value, @clues, clue) is some(conflict) { fail conflict }

  @clues.push(clue)
  @moments = Frozen.of(timeline.estimate(@listing.value, @clues))
  @next_number += 1
  clue
}

// Returns false if there's no such clue.
pub fn Evidence.forget(edit self, number: Int) -> Bool {
  // Just that clue is taken back, and the others keep their numbers and their order.
  claim result == (old @clues).any(clue => clue.number == number)
  claim @clues == (old @clues).filter(clue => clue.number != number)
  claim result or identical(self, old self)

  position = @clues.find_where(clue => clue.number == number) else return false
  _ = @clues.remove(position)
  @moments = Frozen.of(timeline.estimate(@listing.value, @clues))
  true
}

// For each clock, how far behind the given camera's it may be. A clock that's behind read zero
// later.
pub fn Evidence.lags(self, camera: Size) -> List<Range> {
  // If the clues are true, then whatever really happened, each clock is within its range.
  claim result.size == @listing.cameras.size
  claim every truth: [Int] {
    if is_possible(@listing.value, @clues, truth) {
      every other, lag in result { is_within(lag, truth[other] - truth[camera]) }
    }
  }

  listed = @listing.value
  known = clues.limits_of(listed, @clues)
  limits.ranges(known, clues.moment_count(listed), camera, listed.cameras.size)
}

// The best guess at when a picture was taken, on the first camera's clock.
pub fn Evidence.time_of(self, picture: Size) -> Int {
  @moments.value[clues.moment_of(@listing.value, picture)]
}
