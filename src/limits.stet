// Reasons about unknown moments, given limits on how far apart pairs of them are. Such a system of
// difference constraints is solved by shortest paths, here with Bellman and Ford's method.

// The moment `to` is at most `most` after the moment `from`. If `most` is negative, it's earlier.
pub data Limit { from: Size, to: Size, most: Int }

// How long after one moment another may be. An end is none if nothing limits it.
pub data Range { low: Int?, high: Int? }

pub spec fn obeys(moments: [Int], limit: Limit) -> Bool {
  limit.from < moments.size
    and limit.to < moments.size
    and moments[limit.to] - moments[limit.from] <= limit.most
}

pub spec fn obeys_all(moments: [Int], limits: [Limit]) -> Bool {
  every limit in limits { obeys(moments, limit) }
}

pub spec fn is_within(range: Range, value: Int) -> Bool {
  (if range.low is some(low) { low <= value }) and (if range.high is some(high) { value <= high })
}

// Returns the latest that each of `count` moments can be, counted from `origin`. The limits must
// not contradict each other.
pub fn latest(limits: [Limit], count: Size, origin: Size) -> List<Int?> {
  claim result.size == count
  claim every moments: [Int] {
    if moments.size == count and obeys_all(moments, limits) { are_above(result, moments, origin) }
  }

  var bounds = List<Int?>.filled(count, none)
  bounds[origin] = 0

  // A shortest path uses each limit at most once, and each pass finds at least one more step of it.
  for _ in 0..=limits.size {
    var has_changed = false
    for limit in limits {
      bound = (bounds[limit.from] else continue) + limit.most
      if bounds[limit.to] is some(known) and known <= bound { continue }
      bounds[limit.to] = bound
      has_changed = true
    }

    if not has_changed { return bounds }
  }

  panic("the limits contradict each other")
}

spec fn are_above(bounds: [Int?], moments: [Int], origin: Size) -> Bool {
  bounds.size == moments.size and origin < moments.size and every i in 0..bounds.size {
    if bounds[i] is some(bound) { moments[i] - moments[origin] <= bound }
  }
}

// Returns how long before `origin` each moment can be, at most.
pub fn longest_before(limits: [Limit], count: Size, origin: Size) -> List<Int?> {
  claim result.size == count
  claim every moments: [Int] {
    if moments.size == count and obeys_all(moments, limits) {
      every i in 0..count {
        if result[i] is some(most) { moments[origin] - moments[i] <= most }
      }
    }
  }

  latest(limits.map(limit => Limit { ..limit, from: limit.to, to: limit.from }), count, origin)
}

// Returns how long after `origin` each of the first `wanted` moments may be.
pub fn ranges(limits: [Limit], count: Size, origin: Size, wanted: Size) -> List<Range> {
  claim result.size == wanted
  claim every moments: [Int] {
    if moments.size == count and obeys_all(moments, limits) {
      every i in 0..wanted { is_within(result[i], moments[i] - moments[origin]) }
    }
  }

  after = latest(limits, count, origin)
  before = longest_before(limits, count, origin)
  List.filled_by(wanted, i => Range { low: before[i].map(most => -most), high: after[i] })
}
