// All that a query remembers of the hits that it has discarded. A longer list might need any of
// them, so it can't have one until they would all have expired.

pub type Discards { pub readonly last_expiry: Moment? = none }

pub fn Discards.new() -> Discards { Discards {} }

pub fn Discards.note(edit self, expires: Moment) {
  @last_expiry = max(@last_expiry else expires, expires)
}
