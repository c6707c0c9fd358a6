// The items that can still be withdrawn, corrected or confirmed, whether or not a query has them.
import ./hits { ItemId }
import ./schedule { Schedule }
import ./term_index { Weight }

// What it takes to find an item's hits again. Its scores would do too, but there's one of those for
// each query that it matches.
pub data Receipt { terms: List<(Text, Weight)>, expires: Moment }

pub fn Receipt.new(terms: [(Str, Weight)], expires: Moment) -> Receipt {
  Receipt { terms: terms.map(((term, weight)) => (copy term, weight)), expires }
}

pub fn Receipt.borrowed_terms(self) -> List<(Str, Weight)> {
  @terms.map(((term, weight)) => (term[..], weight))
}

pub type Unconfirmed {
  pub readonly receipts: Map<ItemId, Receipt> = Map(),
  expiries: Schedule<ItemId> = Schedule.new(),
}
  // An item that's removed leaves nothing behind.
  claim every id: ItemId {
    every time: Moment {
      @expiries.has(time, id) == (@receipts.get(id)?.expires == time)
    }
  }

pub fn Unconfirmed.new() -> Unconfirmed {
  claim result.receipts.is_empty()

  Unconfirmed {}
}

pub fn Unconfirmed.add(edit self, id: ItemId, take receipt: Receipt) {
  proved require not @receipts.has(id)

  @expiries.move(id, from: none, to: receipt.expires)
  @receipts[id] = receipt
}

pub fn Unconfirmed.remove(edit self, id: ItemId) -> Receipt? {
  receipt = try @receipts.swap_remove(id)
  @expiries.move(id, from: receipt.expires, to: none)
  receipt
}

// Forgets the items that expire at or before `now`.
pub fn Unconfirmed.expire(edit self, now: Moment) {
  while @expiries.next_due(now) is some(id) { _ = @remove(id) }
}
