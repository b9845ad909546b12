import ./helpers { listing_of }
import ./model { Hint, Shot }

test "a refused clue changes nothing, and fits once its rival is forgotten" {
  var known = Evidence(listing_of(["a 10:00:00 a1.JPG", "b 11:00:00 b1.JPG"]))
  expect known.add(0, :before, 1).number == 1

  earlier = copy known
  expect known.add(1, :before, 0) fails Conflict { clues: [_], .. }
  expect known == earlier

  expect known.forget(1) and not known.forget(1)
  expect known.add(1, :before, 0).number == 2
  expect known.time_of(1) < known.time_of(0)
}

test "each range is exactly as narrow as the model's" (shots: [Shot; 8], hints: List<Hint>) {
  known = model.evidence_from(shots, hints)
  most = model.most_after(known.listing.value, known.clues)
  for a in 0..known.listing.cameras.size {
    for b, lag in known.lags(a) {
      expect lag == Range { low: most[b][a].map(n => -n), high: most[a][b] }
    }
  }
}
