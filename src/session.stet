// What a session knows once it has a listing. Nothing here waits or touches the network.
import ./listing { Listing }
import ./replies

pub type Session { listing: Frozen<Listing> }

pub fn Session.new(take listing: Listing) -> Session { Session { listing: Frozen.of(listing) } }

// The reply to the listing.
pub fn Session.introduce(self) -> Text {
  listed = @listing.value
  replies.ok(
    replies.cameras(listed) + listing.describe("note", listed.notes),
    replies.totals(listed),
  )
}
