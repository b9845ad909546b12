import ./helpers { listing_of }
import ./model { Hint, Shot }

fn same(number: Int, first: Size, other: Size) -> Clue {
  Clue { number, first, relation: :same(usual_tolerance), other }
}

fn before(number: Int, first: Size, other: Size) -> Clue {
  Clue { number, first, relation: :before, other }
}

test "a conflict through three cameras shows just the clues that it needs" {
  listed = listing_of([
    "a 10:00:00 a1.JPG",
    "a 10:10:00 a2.JPG",
    "b 11:00:00 b1.JPG",
    "c 12:00:00 c1.JPG",
    "d 13:00:00 d1.JPG",
  ])
  known = [same(1, 0, 2), same(2, 0, 4), before(3, 2, 1), same(4, 2, 3)]
  conflict = find_conflict(listed, known, before(5, 1, 3)) else panic("it's a contradiction")
  expect conflict.clues.map(clue => clue.number) == [1, 4]
  expect (conflict.earlier, conflict.later, conflict.gap) == (3, 1, 597 * second + 1)
}

test "a clue can't overturn a camera's shooting order, even within a burst" {
  listed = listing_of(["a 10:00:00 a1.JPG", "a 10:00:00 a2.JPG"])
  expect find_conflict(listed, [], before(1, 0, 1)) is none
  expect find_conflict(listed, [], before(1, 1, 0))
    == Conflict { clues: [], earlier: 0, later: 1, gap: 0 }
}

test "a picture can fall between two that share a stamp" {
  listed = listing_of(["a 10:00:00 a1.JPG", "a 10:00:00 a2.JPG", "b 11:00:00 b1.JPG"])
  expect find_conflict(listed, [before(1, 0, 2)], before(2, 2, 1)) is none
  expect find_conflict(listed, [before(1, 1, 2)], before(2, 2, 0)) is not none
}

test "conflicts agree with the model, and have no spare clue" (
  shots: [Shot; 8],
  hints: [Hint; 12],
) {
  listed = model.listing_from(shots)
  var known = List<Clue>()
  for number, hint in hints {
    clue = model.clue_from(number, hint)
    found = find_conflict(listed, known, clue)
    expect (found is none) == model.is_consistent(listed, known + [clue])

    conflict = found else {
      known.push(clue)
      continue
    }

    shown = conflict.clues
    expect shown.all(each => known.has(each)) and not model.is_consistent(listed, shown + [clue])
    for i in 0..shown.size {
      expect model.is_consistent(listed, shown[..i] + shown[i + 1..] + [clue])
    }

    base = listed.cameras.size
    expect model.most_after(listed, shown)[base + conflict.later][base + conflict.earlier]
      == -conflict.gap
  }
}
