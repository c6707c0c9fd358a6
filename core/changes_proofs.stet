// Why the changes between two lists fit the first, and why `replay` accepts just those that fit.
part of changes

proof fn exits_ignore_rest<T: Owned>(list: [Hit<T>], exits: [Exit], rest: [Hit<T>]) {
  decreases exits.size
  claim if without_exits(list, exits) is some(left) {
    identical(without_exits(list + rest, exits), some(left + rest))
  }

  if exits.last() is some(exit) and exit.from < list.size {
    shorter = list[..exit.from] + list[exit.from + 1..]
    exits_ignore_rest(shorter, exits[..exits.size - 1], rest)
  }
}

proof fn entries_ignore_rest<T: Owned>(list: [Hit<T>], entries: [Entry<T>], rest: [Hit<T>]) {
  claim if with_entries(list, entries) is some(all) {
    identical(with_entries(list + rest, entries), some(all + rest))
  }

  if entries.size > 0 { entries_ignore_rest(list, entries[..entries.size - 1], rest) }
}

proof fn ends_up_in_one_place<T: Owned>(
  from: Int,
  to: Int,
  other: Int,
  exits: [Exit],
  entries: [Entry<T>],
) {
  require every j in 0..entries.size {
    every i in 0..j { entries[i].to < entries[j].to }
  }

  require ends_up_at(from, to, exits, entries)
  claim if ends_up_at(from, other, exits, entries) { other == to }

  entries_need_room(min(to, other) + 1, max(to, other), entries)
}

proof fn entries_need_room<T: Owned>(start: Int, end: Int, entries: [Entry<T>]) {
  require every j in 0..entries.size {
    every i in 0..j { entries[i].to < entries[j].to }
  }

  claim entries_above(end, entries) - entries_above(start, entries) <= max(end - start, 0)

  if entries.last() is some(last) {
    entries_need_room(start, min(end, last.to), entries[..entries.size - 1])
  }
}

proof fn real_changes_have_right_ids<T: Owned>(
  changes: Changes<T>,
  before: [Hit<T>],
  after: [Hit<T>],
) {
  require are_comparable(before, after)
  require changes.are_real(before, after), changes.are_in_order()
  claim changes.agree_on_ids(before)
  claim changes.give_no_id_twice()
}
