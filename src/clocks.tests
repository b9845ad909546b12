import random
import ./entries
import ./helpers { listing_of }
import ./model { Hint, Shot }

// What a reader takes from a line: how many microseconds the clock is ahead of `other`'s.
data Reading { other: Text, ahead: Range }

fn read_line(line: Str) -> Reading? {
  words = line.words().list()
  (low, high): (Str?, Str?) = match words[3..] {
    [from, "to", to, "from", _] => (from, to)
    [from, "or", "more", "from", _] => (from, none)
    [to, "or", "less", "from", _] => (none, to)
    ["unknown"] | ["the", "reference"] => return none
    else => panic("it isn't a clock's line")
  }

  Reading {
    other: words[words.size - 1],
    ahead: Range { low: low.map(text => micros(text)), high: high.map(text => micros(text)) },
  }
}

fn micros(text: Str) -> Int {
  (time.parse_duration(text) else panic("it isn't a length")).micros()
}

test "the range that's shown holds a clock's real error" (seed: u64) {
  var rng = random.new(seed), lines = List<Text>(), true_times = Map<Text, Int>()
  errors = List.filled_by(4, _ => rng.below([3, 7200][rng.below(2)] * second))
  for i, at in List.filled_by(12, _ => rng.below(20 * second)).sorted() {
    camera = rng.below(4)
    shown = (at + errors[camera]) / second
    clock = [shown / 3600, shown / 60 % 60, shown % 60].map(n => n.zero_pad(2)).join(":")
    lines.push("{camera} {clock} {i}.JPG")
    true_times["{i}.JPG"] = at
  }

  listed = listing_of(lines)
  error_of = Map.of(listed.cameras, name => (name, errors[name.to_int() else panic("a number")]))
  var known = Evidence(listed)
  for _ in 0..8 {
    (a, b) = (rng.below(12), rng.below(12))
    gap = true_times[listed.label(b)] - true_times[listed.label(a)]
    _ = known.add(a, if gap > 0 { :before } else { :same(-gap) }, b)

    for camera, line in describe(known) {
      expect line.starts_with("clock {listed.cameras[camera]} is ")
      reading = read_line(line) else continue
      ahead = error_of[listed.cameras[camera]] - error_of[reading.other]
      expect (reading.ahead.low else ahead) <= ahead <= (reading.ahead.high else ahead)
    }
  }
}

test "a clock is shown against the first that it's tied to, less than a second wider than need be" (
  shots: [Shot; 8],
  hints: [Hint; 3],
) {
  known = model.evidence_from(shots, hints)
  most = model.most_after(known.listing.value, known.clues)
  for camera, line in describe(known) {
    tied = List
      .filled_by(camera, i => i)
      .first_where(i => most[camera][i] is not none or most[i][camera] is not none)
    expect read_line(line)?.other == tied.map(i => "{known.listing.cameras[i]}")

    other = tied else continue
    Range { low, high } = (read_line(line) else panic("it's tied")).ahead
    for (shown, exact) in [(high, most[camera][other]), (low.map(n => -n), most[other][camera])] {
      expect (shown is none) == (exact is none)
      expect 0 <= (shown else 0) - (exact else 0) < second
    }
  }
}

test "clocks that are centuries apart are shown in full" {
  lines = ["a 2199-12-31T00:00:00 a.JPG", "b 1900-01-01T00:00:00 b.JPG"]
  var known = Evidence(Listing(lines.map(line => entries.parse(1, line)), []))
  _ = known.add(0, :same(0), 1)
  expect describe(known)[1] == "clock b is -2629728h0m1s to -2629727h59m59s from a"
}
