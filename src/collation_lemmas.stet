// How the passages' texts add up to an entry's.
part of collation

proof fn splits_at(passages: [Passage], at: Int) {
  require 0 <= at <= passages.size
  claim agreed_of(passages) == agreed_of(passages[..at]) + agreed_of(passages[at..])
  claim printed_of(passages) == printed_of(passages[..at]) + printed_of(passages[at..])
}

proof fn splits_around(passages: [Passage], start: Int, end: Int) {
  require 0 <= start <= end <= passages.size
  claim agreed_of(passages)
    == agreed_of(passages[..start]) + agreed_of(passages[start..end]) + agreed_of(passages[end..])
  claim printed_of(passages)
    == printed_of(passages[..start])
      + printed_of(passages[start..end])
      + printed_of(passages[end..])

  splits_at(passages, end)
  splits_at(passages[..end], start)
}

proof fn same_agreed(a: [Passage], b: [Passage]) {
  require a.size == b.size, every at in 0..a.size { a[at].agreed == b[at].agreed }
  claim agreed_of(a) == agreed_of(b)
}

proof fn same_printed(a: [Passage], b: [Passage]) {
  require a.size == b.size, every at in 0..a.size { a[at].printed == b[at].printed }
  claim printed_of(a) == printed_of(b)
}

proof fn same_texts(passages: [Passage]) {
  require every passage in passages { passage.agreed == passage.printed }
  claim agreed_of(passages) == printed_of(passages)
}

proof fn printed_as_pieces(passages: [Passage], pieces: [Text]) {
  require passages.size == pieces.size,
    every at in 0..pieces.size { passages[at].printed == pieces[at] }
  claim printed_of(passages) == pieces.join("")

  if pieces.size > 0 {
    printed_as_pieces(passages[..pieces.size - 1], pieces[..pieces.size - 1])
  }
}

proof fn one_agreed_changed(now: [Passage], was: [Passage], at: Int) {
  require now.size == was.size, 0 <= at < was.size, now[at].printed == was[at].printed
  require every other in 0..was.size { other == at or now[other] == was[other] }
  claim printed_of(now) == printed_of(was)
  claim agreed_of(was) == agreed_of(was[..at]) + was[at].agreed.bytes + agreed_of(was[at + 1..])
  claim agreed_of(now) == agreed_of(was[..at]) + now[at].agreed.bytes + agreed_of(was[at + 1..])

  same_printed(now, was)
  splits_around(was, at, at + 1)
  splits_around(now, at, at + 1)
  same_agreed(now[..at], was[..at])
  same_agreed(now[at + 1..], was[at + 1..])
}
