// Why a Matcher can refuse a call.
import ./hits { ItemId }
import ./term_index { QueryId }

// The clock can't go back, since the items that have expired are gone.
pub data ClockWentBack { now: Moment, asked: Moment }

ClockWentBack is Shown {
  fn text(self) -> Text { "the clock can't go back from {@now} to {@asked}" }
}

// The item is final, expired, withdrawn or replaced by a correction, or hasn't arrived.
pub data NotProvisional { id: ItemId }

NotProvisional is Shown {
  fn text(self) -> Text { "no unexpired provisional item has the id {Int(@id)}" }
}

pub data CannotSetPlaces { query: QueryId, reason: PlacesRefusal }

pub type PlacesRefusal =
  | not_registered
  // A longer list might need items that the query has discarded. The last of them expires then.
  | discarded_until(Moment)

CannotSetPlaces is Shown {
  fn text(self) -> Text {
    match @reason {
      :not_registered => "can't set the places of query {Int(@query)}, since it isn't registered"
      :discarded_until(time) => "can't give query {Int(@query)} more places before {time}, "
        + "since it has discarded items that a longer list might need"
    }
  }
}
