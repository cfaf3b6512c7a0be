// Lemmas about any list.

pub proof fn filters_commute<T: Exact>(items: [T], first: fn(T) -> Bool, second: fn(T) -> Bool) {
  claim identical(items.filter(first).filter(second), items.filter(second).filter(first))
}

// If only items that a filter keeps can match, then the first match is the same with or without it.
pub proof fn first_match_is_kept<T: Exact>(
  items: [T],
  is_kept: fn(T) -> Bool,
  matches: fn(T) -> Bool,
  at: Int,
  other: T,
) {
  spec kept = items.filter(is_kept)
  spec place = items[..at].filter(is_kept).size

  require items.find_where(matches) == at and is_kept(items[at]) and is_kept(other)

  claim kept.find_where(matches) == place and identical(kept[place], items[at])
  claim identical(items.without(at).filter(is_kept), kept.without(place))
  claim identical(items.with_item_at(at, other).filter(is_kept), kept.with_item_at(place, other))

  (before, after) = (items[..at], items[at + 1..])
  prove identical(kept, before.filter(is_kept) + [items[at]] + after.filter(is_kept))
  prove identical(items.with_item_at(at, other), before + [other] + after)
}

// If a filter keeps the same of each piece, it keeps the same of the whole.
pub proof fn pieces_agree<T: Exact>(
  names: [Text],
  piece: fn(Text) -> [T],
  twin: fn(Text) -> [T],
  is_kept: fn(T) -> Bool,
) {
  require every name in names {
    identical(piece(name).filter(is_kept), twin(name).filter(is_kept))
  }

  claim identical(names.flat_map(piece).filter(is_kept), names.flat_map(twin).filter(is_kept))

  if names.size > 0 { pieces_agree(names[..names.size - 1], piece, twin, is_kept) }
}

// If only one name's piece has the item, the whole has just the copies that come from that piece.
pub proof fn count_in_one_piece<T: Exact>(
  names: [Text],
  piece: fn(Text) -> [T],
  name: Text,
  item: T,
) {
  require every other in names { other == name or piece(other).count_of(item) == 0 }
  claim names.flat_map(piece).count_of(item) == names.count_of(name) * piece(name).count_of(item)
}
