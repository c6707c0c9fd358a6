// All that a query remembers of the hits that it has discarded. A longer list might need any of
// them, so it can't have one until they would all have expired.

pub type Discards { pub readonly last_expiry: Moment? = none }

pub fn Discards.new() -> Discards {
  claim result.last_expiry is none

  Discards {}
}

pub fn Discards.note(edit self, expires: Moment) {
  claim every time: Moment {
    @are_gone_by(time) == ((old self).are_gone_by(time) and expires <= time)
  }

  @last_expiry = max(@last_expiry else expires, expires)
}

// The claims are written in terms of this definition.

pub spec fn Discards.are_gone_by(self, time: Moment) -> Bool {
  if @last_expiry is some(last) { last <= time }
}
