// Chooses the pairs of pictures that are most worth asking about.
//
// Take two cameras, and call one picture's stamp less the other's the pair's gap. The first picture
// came first if that gap is less than the second clock's lag. So the pairs whose gaps lie within
// the lag's range are open, and an answer about one of them settles all those on one side of it.
// The best question is the one with the median gap.
//
// Once a NEAR clue joins two cameras, the open pairs are too close for her to judge. So she's asked
// to search one camera for a moment that the other caught.
import ./clues { Clue }
import ./evidence { Evidence }
import ./limits { Range }
import ./listing { Listing }
import ./stamps { second }

// Stamps are only good to a second, and so is SAME. An answer about a gap that's this close to the
// end of the range might not narrow it.
const margin = 2 * second

// Pictures that are stamped this close together count as a burst.
const burst_reach = 2 * second

// If she can't find one picture's moment, those stamped this close to it won't be easier.
const scene_reach = 10 * second

// Whichever way it's answered, it settles at least `settles` open pairs.
pub data Question { first: Size, other: Size, settles: Int }

// Asks which of `camera`'s pictures shows the same moment as `picture`.
pub data Search { picture: Size, camera: Size }

// Each pair of cameras has at most one question about order or one search. The questions are asked
// first, best first, and then the searches, in the order of their cameras.
pub data Survey { open_pairs: Int = 0, questions: List<Question> = [], searches: List<Search> = [] }

// Some of one camera's pictures, in shooting order, and their stamps.
data Roll { pictures: List<Size> = [], stamps: List<Int> = [] }

// No question or search is about a picture in `skipped`.
pub fn survey(known: Evidence, skipped: Set<Size>) -> Survey {
  // She's never asked the order of two cameras' pictures after she has said that she can't tell.
  claim every asked in result.questions { not is_too_close_to_call(known, asked) }

  rolls = rolls_of(known.listing.value, Set())
  askable = rolls_of(known.listing.value, skipped)
  var found = Survey {}
  for a in 0..rolls.size {
    lags = known.lags(a)
    for b in a + 1..rolls.size {
      open = open_gaps(rolls[a].stamps, rolls[b].stamps, lags[b]) else continue
      found.open_pairs += open.count
      if are_joined_by_near(known, a, b) {
        picture = best_to_search_for(open, askable[a]) else continue
        found.searches.push(Search { picture, camera: b })
      } else if best_question(open, askable[a], askable[b], skipped.size) is some(question) {
        found.questions.push(question)
      }
    }
  }

  found.questions.sort_by(question => -question.settles)
  found
}

spec fn is_too_close_to_call(known: Evidence, asked: Question) -> Bool {
  any clue in known.clues {
    clue.relation is :near(_) and is_about_same_cameras(known.listing.value, asked, clue)
  }
}

spec fn is_about_same_cameras(listed: Listing, asked: Question, clue: Clue) -> Bool {
  (a, b) = (listed.pictures.get(asked.first)?.camera, listed.pictures.get(asked.other)?.camera)
  (c, d) = (listed.pictures.get(clue.first)?.camera, listed.pictures.get(clue.other)?.camera)
  (a == c and b == d) or (a == d and b == c)
}

// The pictures that are skipped with a search, including its own.
pub fn Search.scene(self, listed: Listing) -> List<Size> {
  sought = listed.pictures[@picture]
  List<Size>.filled_by(listed.pictures.size, position => position).filter(position => {
    picture = listed.pictures[position]
    picture.camera == sought.camera and (picture.stamp - sought.stamp).abs() <= scene_reach
  })
}

fn are_joined_by_near(known: Evidence, a: Size, b: Size) -> Bool {
  pictures = known.listing.pictures
  known.clues.any(clue => {
    cameras = (pictures[clue.first].camera, pictures[clue.other].camera)
    clue.relation is :near(_) and (cameras == (a, b) or cameras == (b, a))
  })
}

fn rolls_of(listed: Listing, skipped: Set<Size>) -> List<Roll> {
  claim every camera, roll in result {
    every picture in roll.pictures { listed.pictures.get(picture)?.camera == camera }
  }

  var rolls = List.filled(listed.cameras.size, Roll {})
  for position, picture in listed.pictures {
    if skipped.has(position) { continue }
    rolls[picture.camera].pictures.push(position)
    rolls[picture.camera].stamps.push(picture.stamp)
  }

  rolls
}

// The open gaps between two cameras are the `count` from `low` to `high`, and `below` others are
// lower. There can be hundreds of millions, so they're counted and never listed.
data OpenGaps { firsts: [Int], others: [Int], low: Int, high: Int, below: Int, count: Int }

// Returns none if there aren't any.
fn open_gaps(firsts: [Int], others: [Int], lag: Range) -> OpenGaps? {
  var low = firsts[0] - others[others.size - 1], high = firsts[firsts.size - 1] - others[0]
  if lag.low is some(least) { low = max(low, least + margin + 1) }
  if lag.high is some(most) { high = min(high, most - margin - 1) }

  below = count_gaps(firsts, others, low - 1)
  count = count_gaps(firsts, others, high) - below
  if count > 0 { OpenGaps { firsts, others, low, high, below, count } } else { none }
}

// Counts the pairs whose gap is at most `limit`. Both lists are sorted.
fn count_gaps(firsts: [Int], others: [Int], limit: Int) -> Int {
  var count = 0, too_early = 0
  for stamp in firsts {
    while too_early < others.size and stamp - others[too_early] > limit { too_early += 1 }
    count += others.size - too_early
  }

  count
}

fn OpenGaps.count_up_to(self, gap: Int) -> Int { count_gaps(@firsts, @others, gap) - @below }

fn OpenGaps.settled_by(self, gap: Int) -> Int {
  min(@count_up_to(gap), @count - @count_up_to(gap - 1))
}

fn OpenGaps.median(self) -> Int {
  var low = @low, high = @high
  while low < high {
    middle = low + (high - low) / 2
    if 2 * @count_up_to(middle) >= @count { high = middle } else { low = middle + 1 }
  }

  low
}

// If the median's pictures were skipped, the best that's left is the nearest on one side or other.
fn best_question(open: OpenGaps, firsts: Roll, others: Roll, skip_count: Size) -> Question? {
  claim if result is some(asked) {
    firsts.pictures.has(asked.first) and others.pictures.has(asked.other)
  }

  median = open.median()
  var lower = List<Pair>(), higher = List<Pair>()
  for i, stamp in firsts.stamps {
    invariant are_from(lower, firsts, others) and are_from(higher, firsts, others)

    split = others.stamps.partition_point(other => stamp - other > median)
    for j in max(split - 1, 0)..min(split + 1, others.stamps.size) {
      pair = Pair {
        first: firsts.pictures[i],
        other: others.pictures[j],
        gap: stamp - others.stamps[j],
      }

      if not open.low <= pair.gap <= open.high { continue }

      edit side = if j == split { lower } else { higher }
      keep_nearest(edit side, pair, median)
    }
  }

  [lower, higher]
    .filter_map(ties => {
      pair = try pick(ties, skip_count)
      Question { first: pair.first, other: pair.other, settles: open.settled_by(pair.gap) }
    })
    .max_by(question => question.settles)
}

data Pair { first: Size, other: Size, gap: Int }

spec fn are_from(pairs: [Pair], firsts: Roll, others: Roll) -> Bool {
  every pair in pairs {
    firsts.pictures.has(pair.first) and others.pictures.has(pair.other)
  }
}

fn keep_nearest(edit ties: List<Pair>, pair: Pair, median: Int) {
  claim every tie in ties { tie == pair or (old ties).has(tie) }

  if ties.first() is some(best) {
    if (pair.gap - median).abs() > (best.gap - median).abs() { return }
    if pair.gap != best.gap { ties.clear() }
  }

  ties.push(pair)
}

// Equally good pairs are spread over the day. Start in the middle, and jump after each skip, since
// a scene that she couldn't judge once won't be easier a frame later.
fn pick(ties: [Pair], skip_count: Size) -> Pair? {
  percent = (50 + 19 * skip_count) % 100
  ties.get(ties.size * percent / 100)
}

// Bursts mark the moments that everyone shoots. So of the pictures that are in an open pair, this
// returns the first with the largest burst around it.
fn best_to_search_for(open: OpenGaps, firsts: Roll) -> Size? {
  var best: Size? = none, largest = 0
  for i, stamp in firsts.stamps {
    burst = count_between(open.firsts, stamp - burst_reach, stamp + burst_reach)
    if burst > largest and count_between(open.others, stamp - open.high, stamp - open.low) > 0 {
      best = firsts.pictures[i]
      largest = burst
    }
  }

  best
}

// Counts the stamps from `low` to `high`. They're sorted.
fn count_between(stamps: [Int], low: Int, high: Int) -> Int {
  stamps.partition_point(stamp => stamp <= high) - stamps.partition_point(stamp => stamp < low)
}
