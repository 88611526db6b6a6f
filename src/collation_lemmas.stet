// How the passages' texts add up to an entry's.
part of collation

proof fn splits_at(passages: [Passage], at: Int) {
  require 0 <= at <= passages.size
  claim agreed_of(passages) == agreed_of(passages[..at]) + agreed_of(passages[at..])
  claim printed_of(passages) == printed_of(passages[..at]) + printed_of(passages[at..])
}

proof fn splits_around(passages: [Passage], start: Int, end: Int) {
  require 0 <= start <= end <= passages.size
  claim agreed_of(passages)
    == agreed_of(passages[..start]) + agreed_of(passages[start..end]) + agreed_of(passages[end..])
  claim printed_of(passages)
    == printed_of(passages[..start])
      + printed_of(passages[start..end])
      + printed_of(passages[end..])
}

proof fn same_agreed(a: [Passage], b: [Passage]) {
  require a.size == b.size, every at in 0..a.size { a[at].agreed == b[at].agreed }
  claim agreed_of(a) == agreed_of(b)
}

proof fn same_printed(a: [Passage], b: [Passage]) {
  require a.size == b.size, every at in 0..a.size { a[at].printed == b[at].printed }
  claim printed_of(a) == printed_of(b)
}

proof fn same_texts(passages: [Passage]) {
  require every passage in passages { passage.agreed == passage.printed }
  claim agreed_of(passages) == printed_of(passages)
}

proof fn printed_as_pieces(passages: [Passage], pieces: [Text]) {
  require passages.size == pieces.size,
    every at in 0..pieces.size { passages[at].printed == pieces[at] }
  claim printed_of(passages) == pieces.join("")

  if pieces.size > 0 {
    printed_as_pieces(passages[..pieces.size - 1], pieces[..pieces.size - 1])
  }
}

proof fn one_agreed_changed(now: [Passage], was: [Passage], at: Int) {
  require now.size == was.size, 0 <= at < was.size, now[at].printed == was[at].printed
  require every other in 0..was.size { other == at or now[other] == was[other] }
  claim printed_of(now) == printed_of(was)
  claim agreed_of(was) == agreed_of(was[..at]) + was[at].agreed.bytes + agreed_of(was[at + 1..])
  claim agreed_of(now) == agreed_of(was[..at]) + now[at].agreed.bytes + agreed_of(was[at + 1..])

  splits_around(was, at, at + 1)
  splits_around(now, at, at + 1)
}

spec fn lacks(passages: [Passage], id: Int) -> Bool {
  every passage in passages { not passage.marks.has(id) }
}

proof fn marked_between(head: [Passage], own: [Passage], tail: [Passage], id: Int) {
  require own.size > 0, every passage in own { passage.marks.has(id) }

  spec whole = head + own + tail
  claim agreed_of(whole) == agreed_of(head) + agreed_of(own) + agreed_of(tail)
  claim printed_of(whole) == printed_of(head) + printed_of(own) + printed_of(tail)
  claim if lacks(head, id) and lacks(tail, id) {
    start_in(whole, id) == printed_of(head).size
      and end_in(whole, id) == printed_of(head).size + printed_of(own).size
  }

  if lacks(head, id) and lacks(tail, id) {
    prove whole[head.size].marks.has(id) and whole[head.size + own.size - 1].marks.has(id)
    prove whole[..head.size] == head and whole[..head.size + own.size] == head + own
  }
}

// Corrections keep their places while only the agreed text changes.
pub proof fn same_places(a: Collation, b: Collation, id: Int) {
  require a.is_cut_as(b)
  claim a.start_of(id) == b.start_of(id) and a.end_of(id) == b.end_of(id)

  prove every end in 0..=a.passages.size {
    printed_of(a.passages[..end]) == printed_of(b.passages[..end])
  }
}

proof fn requested_as_pieces(passages: [Passage], open: [Correction], pieces: [Text]) {
  require passages.size == pieces.size,
    every at in 0..pieces.size { passages[at].requested(open) == pieces[at] }
  claim requested_of(passages, open) == pieces.join("")

  if pieces.size > 0 {
    requested_as_pieces(passages[..pieces.size - 1], open, pieces[..pieces.size - 1])
  }
}

spec fn is_as_requested(now: [Passage], was: [Passage], open: [Correction]) -> Bool {
  now.size == was.size and every at in 0..was.size {
    now[at].marks == was[at].marks and now[at].printed == was[at].requested(open)
  }
}

proof fn printed_as_requested(now: [Passage], was: [Passage], open: [Correction]) {
  require is_as_requested(now, was, open)
  claim printed_of(now) == requested_of(was, open)

  if was.size > 0 {
    printed_as_requested(now[..was.size - 1], was[..was.size - 1], open)
  }
}

proof fn placed_as_requested(now: Collation, was: Collation, open: [Correction], own: Correction) {
  claim if is_as_requested(now.passages, was.passages, open) and was.has_own_passage(own, open) {
    now.start_of(own.id) == was.start_with_made(open, own.id)
      and now.end_of(own.id) == now.start_of(own.id) + own.request.new_core().size
  }

  if is_as_requested(now.passages, was.passages, open) and was.has_own_passage(own, open) {
    at = first_in(was.passages, own.id) else return
    printed_as_requested(now.passages[..at], was.passages[..at], open)
  }
}

// With one open correction, `with_made` is the latest proof with just its characters replaced.
pub proof fn one_made(collation: Collation, own: Correction) {
  require collation.has_own_passage(own, [own])

  spec text = collation.printed_text()
  spec start = collation.start_of(own.id)
  spec end = collation.end_of(own.id)
  claim collation.start_with_made([own], own.id) == start and 0 <= start <= end <= text.size
  claim collation.with_made([own]) == text[..start] + own.request.new_core().bytes + text[end..]

  passages = collation.passages
  at = first_in(passages, own.id) else return
  printed_as_requested(passages[..at], passages[..at], [own])
  printed_as_requested(passages[at + 1..], passages[at + 1..], [own])
  splits_around(passages, at, at + 1)
  prove passages == passages[..at] + [passages[at]] + passages[at + 1..]
}
