import random
import ./clues { Relation, usual_tolerance }
import ./helpers { listing_of }
import ./matches
import ./model { Hint, Shot }

data OpenPair { first: Size, other: Size, cameras: (Size, Size), gap: Int }

// Lists the open pairs one by one, from the model's ranges.
fn list_open(known: Evidence) -> List<OpenPair> {
  most = model.most_after(known.listing.value, known.clues)
  var open = List<OpenPair>()
  for first, a in known.listing.pictures {
    for other, b in known.listing.pictures {
      if a.camera >= b.camera { continue }

      gap = a.stamp - b.stamp
      if most[a.camera][b.camera] is some(high) and gap >= high - 2_000_000 { continue }
      if most[b.camera][a.camera] is some(back) and gap <= -back + 2_000_000 { continue }
      open.push(OpenPair { first, other, cameras: (a.camera, b.camera), gap })
    }
  }

  open
}

// The pairs of cameras that a NEAR clue joins, each in both orders.
fn list_joined(known: Evidence) -> List<(Size, Size)> {
  var joined = List<(Size, Size)>()
  for clue in known.clues.filter(clue => clue.relation is :near(_)) {
    (a, b) = (known.listing.pictures[clue.first].camera, known.listing.pictures[clue.other].camera)
    joined.extend([(a, b), (b, a)])
  }

  joined
}

test "no pair would settle more than the one that's asked" (
  shots: [Shot; 8],
  hints: [Hint; 3],
  skips: [Bool; 8],
) {
  known = model.evidence_from(shots, hints)
  skipped = Set.of(List<Size>.filled_by(8, i => i).filter(i => skips[i]))
  open = list_open(known)
  found = survey(known, skipped)
  expect found.open_pairs == open.size

  scores = open
    .filter(pair => not skipped.has(pair.first) and not skipped.has(pair.other))
    .filter(pair => not list_joined(known).has(pair.cameras))
    .map(pair => {
      peers = open.filter(peer => peer.cameras == pair.cameras)
      settles =
        min(peers.count(peer => peer.gap <= pair.gap), peers.count(peer => peer.gap >= pair.gap))
      Question { first: pair.first, other: pair.other, settles }
    })

  expect found.questions.first()?.settles == scores.map(score => score.settles).max()
  expect found.questions.all(question => scores.has(question))
}

test "any answer is accepted, and settles what was promised" (shots: [Shot; 8], hints: [Hint; 3]) {
  known = model.evidence_from(shots, hints)
  found = survey(known, Set())
  for asked in found.questions {
    answers: List<(Size, Relation, Size)> = [
      (asked.first, :before, asked.other),
      (asked.other, :before, asked.first),
      (asked.first, :same(usual_tolerance), asked.other),
    ]
    for (first, relation, other) in answers {
      var answered = copy known
      _ = answered.add(first, relation, other)
      expect survey(answered, Set()).open_pairs <= found.open_pairs - asked.settles
    }
  }
}

test "truthful answers soon put a whole day in order" {
  var rng = random.new(each(0..5))
  errors = [0, rng.below(7200_000), rng.below(7200_000)]
  var lines = List<Text>(), true_ms = Map<Text, Int>()
  for i, ms in List.filled_by(300, _ => rng.below(3600_000)).sorted() {
    seconds = (ms + errors[i % 3]) / 1000
    clock = [seconds / 3600, seconds / 60 % 60, seconds % 60].map(n => n.zero_pad(2)).join(":")
    lines.push("c{i % 3} {clock} {i}.JPG")
    true_ms["{i}.JPG"] = ms
  }

  listed = listing_of(lines)
  truth = List.filled_by(300, i => true_ms[listed.label(i)])
  var known = Evidence(listed)
  while survey(known, Set()).questions.first() is some(asked) {
    (a, b) = (asked.first, asked.other)
    _ = if truth[a] < truth[b] { known.add(a, :before, b) } else { known.add(b, :before, a) }
    expect known.clues.size <= 36
  }

  for a in 0..300 {
    for b in 0..300 {
      if truth[a] + 5000 < truth[b] { expect known.time_of(a) < known.time_of(b) }
    }
  }
}

test "a skip moves to another part of the day" {
  lines = List.filled_by(100, i => "c{i / 50} 10:{(i % 50).zero_pad(2)}:00 {i}.JPG")
  known = Evidence(listing_of(lines))
  expect survey(known, Set()).questions[0].first == 25
  expect survey(known, Set.of([25, 75])).questions[0].first == 44
}

test "cameras that NEAR joins get the search that the model picks, and the rest a question" (
  seed: u64,
) {
  var rng = random.new(seed)
  known = model.draw_evidence(edit rng, seconds: 20)
  pictures = known.listing.pictures
  skipped = Set.of(List<Size>.filled_by(rng.below(8), _ => rng.below(pictures.size)))
  open = list_open(known).filter(pair => not skipped.has(pair.first))

  var searches = List<Search>(), asked = List<(Size, Size)>()
  for a in 0..known.listing.cameras.size {
    for b in 0..known.listing.cameras.size {
      pairs = open.filter(pair => pair.cameras == (a, b))
      if not list_joined(known).has((a, b)) {
        if pairs.any(pair => not skipped.has(pair.other)) { asked.push((a, b)) }
        continue
      }

      best = pairs.min_by(pair => {
        stamp = pictures[pair.first].stamp
        burst = pictures.count(each => each.camera == a and (each.stamp - stamp).abs() <= 2_000_000)
        (-burst, pair.first)
      })

      if best is some(pair) { searches.push(Search { picture: pair.first, camera: b }) }
    }
  }

  found = survey(known, skipped)
  expect found.searches == searches
  expect found.questions
      .map(each => (pictures[each.first].camera, pictures[each.other].camera))
      .sorted()
    == asked
}

test "a search has a match, and any of them ends all doubt between its cameras" (seed: u64) {
  var rng = random.new(seed)
  known = model.draw_evidence(edit rng, seconds: 20)
  for asked in survey(known, Set()).searches {
    cameras = (known.listing.pictures[asked.picture].camera, asked.camera)
    found = matches.find(known, asked.picture)[asked.camera]
    expect not found.is_empty()
    for other in found {
      var answered = copy known
      _ = answered.add(asked.picture, :same(usual_tolerance), other)
      expect list_open(answered).all(pair => pair.cameras != cameras)
    }
  }
}
