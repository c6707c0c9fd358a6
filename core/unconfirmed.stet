// The items that can still be withdrawn, corrected or confirmed, whether or not a query has them.
import ./hits { ItemId }
import ./schedule { Schedule }
import ./term_index { Weight }

// What it takes to find an item's hits again. Its scores would do too, but there's one of those for
// each query that it matches.
pub data Receipt { terms: List<(Text, Weight)>, expires: Moment }

pub fn Receipt.new(terms: [(Str, Weight)], expires: Moment) -> Receipt {
  claim identical(result.given_terms(), terms) and result.expires == expires

  Receipt { terms: terms.map(((term, weight)) => (copy term, weight)), expires }
}

pub fn Receipt.given_terms(self) -> List<(Str, Weight)> {
  @terms.map(((term, weight)) => (term[..], weight))
}

pub type Unconfirmed {
  pub readonly receipts: Map<ItemId, Receipt> = Map(),
  expiries: Schedule<ItemId> = Schedule.new(),
}
  // An item that's removed leaves nothing behind.
  claim every id: ItemId {
    every time: Moment {
      @expiries.has(time, id) == (@receipts.get(id)?.expires == time)
    }
  }

pub fn Unconfirmed.new() -> Unconfirmed {
  claim result.receipts.is_empty()

  Unconfirmed {}
}

internal fn Unconfirmed.add(edit self, id: ItemId, take receipt: Receipt) {
  proved require not @receipts.has(id)
  claim identical(@receipts.get(id), some(old receipt)) and @differs_only_in(id, old self)

  proof schedule.is_no_larger_than(@expiries, SpecMap.of(@receipts).keys())
  @expiries.move(id, from: none, to: receipt.expires)
  @receipts[id] = receipt
}

pub fn Unconfirmed.remove(edit self, id: ItemId) -> Receipt? {
  claim identical(result, (old @receipts).get(id))
  claim not @receipts.has(id) and @differs_only_in(id, old self)
  claim if result is none { identical(self, old self) } else { @receipts.size < old @receipts.size }

  proof schedule.is_no_larger_than(@expiries, SpecMap.of(@receipts).keys())
  receipt = try @receipts.swap_remove(id)
  @expiries.move(id, from: receipt.expires, to: none)
  receipt
}

// Forgets the items that expire at or before `now`.
pub fn Unconfirmed.expire(edit self, now: Moment) {
  claim @has_expired(old self, now)

  while @expiries.next_due(now) is some(id) {
    decreases @receipts.size
    invariant every other: ItemId {
      identical(@receipts.get(other), (old @receipts).get(other))
        or (not @receipts.has(other)
          and (old @receipts).get(other) is some(receipt)
          and receipt.expires <= now)
    }

    _ = @remove(id)
  }
}

// The claims are written in terms of these definitions.

pub spec fn Unconfirmed.differs_only_in(self, id: ItemId, earlier: Unconfirmed) -> Bool {
  every other: ItemId {
    other == id or identical(@receipts.get(other), earlier.receipts.get(other))
  }
}

pub spec fn Unconfirmed.has_expired(self, earlier: Unconfirmed, now: Moment) -> Bool {
  every id: ItemId {
    if earlier.receipts.get(id) is some(receipt) and receipt.expires > now {
      identical(@receipts.get(id), some(receipt))
    } else {
      not @receipts.has(id)
    }
  }
}
