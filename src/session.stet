// What a session knows once it has a listing, and how each request changes that. Nothing here waits
// or touches the network.
import ./clues { Relation }
import ./commands { Request }
import ./evidence { Evidence }
import ./listing { Listing }
import ./refusal { Refusal }
import ./replies

const max_clues = 1000

pub type Session { evidence: Evidence }

pub fn Session.new(take listed: Listing) -> Session { Session { evidence: Evidence(listed) } }

fn Session.listing(self) -> read Listing { @evidence.listing.value }

// The reply to the listing.
pub fn Session.introduce(self) -> Text {
  lines = replies.cameras(@listing()) + listing.describe("note", @listing().notes)
  replies.ok(lines, replies.totals(@listing()))
}

// Returns the reply.
pub fn Session.run(edit self, request: Request) -> Text fails Refusal {
  match request {
    :clue(first, relation, other) =>
      @add_clue(@listing().find(first), relation, @listing().find(other))
    :forget(number) => @forget(number)
    :clues => replies.ok(
      @evidence.clues.map(clue => replies.clue(@listing(), clue)),
      @evidence.clues.size.with_noun("clue", "clues"),
    )
    :clocks => replies.ok(replies.clocks(@evidence), "each range is certain if the clues are true")
  }
}

fn Session.add_clue(edit self, first: Size, relation: Relation, other: Size) -> Text fails Refusal {
  if first == other {
    fail Refusal { code: :picture, message: "those are the same picture" }
  }

  if @evidence.clues.size >= max_clues {
    fail Refusal { code: :limit, message: "a session has at most {max_clues.with_commas()} clues" }
  }

  clue = @evidence.add(first, relation, other) catch conflict {
    fail replies.conflict(@listing(), conflict)
  }

  replies.ok(replies.clocks(@evidence), "clue {clue.number} accepted")
}

fn Session.forget(edit self, number: Int) -> Text fails Refusal {
  if not @evidence.forget(number) {
    fail Refusal { code: :clue, message: "there's no clue {number}" }
  }

  replies.ok(replies.clocks(@evidence), "clue {number} forgotten")
}
