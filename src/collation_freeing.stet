// Cutting the texts again around a request that has stopped waiting, since its rivals' passages may
// have drawn characters away from it.
part of collation

// Gives a freed correction the characters that it would have had with no rival. `marked` has all
// the corrections that are left.
pub fn Collation.free(edit self, freed: Correction, marked: [Correction]) {
  claim @reads_as(old self)

  if @origins.find_where(origin => origin.ids().has(freed.id)) is some(at) {
    origin = copy @origins[at]
    place = origin.places.first_where(place => place.id == freed.id) else panic("it has that id")
    was = @rewound(@own_passage(freed.id), origin.printed, place.span)
    @reclaim(freed, place, was, origin.was_agreed)
    later = @origins[at + 1..].flat_map(each => each.ids())
    @replay(freed, place.span, origin.printed, was, marked, later)
  } else {
    @free_without_origin(freed)
  }

  pieces = @passages.map(each => copy each.printed)
  proof printed_as_pieces(@passages, pieces)
  @set_printed(0, @with_wording_found(pieces, freed, marked))
  @realign_if_equal()
}

// Returns the range that has five passages with some text on each side of one. Characters don't
// stray far, and cutting the whole entry again for each of 200 corrections would take too long.
fn Collation.near(self, own: Int) -> (Int, Int) {
  var start = own, last = own
  for _ in 0..5 {
    start = @passages[..start].find_last_where(each => not each.is_empty()) else 0
    after = @passages[last + 1..]
    last += 1 + (after.find_where(each => not each.is_empty()) else after.size - 1)
  }

  (start, last + 1)
}

// Cuts the latest proof again around a correction, as if it had come straight after the origin.
// What a passage has now only counts if that can't be the correction's, or if it was marked later.
fn Collation.replay(
  edit self,
  freed: Correction,
  span: Span,
  origin: Str,
  was: Map<Int, Text>,
  marked: [Correction],
  later: [Int],
) {
  claim @reads_as(old self)

  (own, wanted) = (@own_passage(freed.id), freed.request.new_core())
  (start, end) = @movable_around(own, was.keys(), marked)
  all_agreed = @agreed()
  var parts = List<Part>()
  for at in start..end {
    Passage { agreed, printed, marks } = @passages[at]
    var readings: List<Text> = [was[at], agreed]
    if marked.first_where(each => marks == [each.id]) is some(owner) {
      if at == own or owner.status.is_open {
        readings.insert(1, owner.request.new_core())
      } else if not all_agreed.contains(owner.request.replacement) {
        // If it's accepted, it's where the agreed text has it.
        readings.push(owner.request.new_core())
      }
    }

    is_apart = marks.is_empty() and (at - own).abs() > 1
    if is_apart or marks.any(id => later.has(id)) { readings.push(printed) }
    parts.push(Part { readings, is_target: not marks.is_empty() })
  }

  // Repeated characters could otherwise explain exact wording away.
  if @passages[own].printed == wanted or @printed() == span.replaced_in(origin, wanted) {
    parts[own - start].readings.insert(0, wanted)
  }

  pieces = align.cut(printed_in(@passages[start..end]), parts, :inside)
  proof splits_around(@passages, start, end)
  @set_printed(start, pieces)
}

// Returns the range of passages near one, short of any correction that's done, which keeps its own.
fn Collation.movable_around(self, own: Int, near: [Int], marked: [Correction]) -> (Int, Int) {
  done = marked.filter(each => each.status == :done).map(each => each.id)
  var start = near[0]
  for at in near {
    if not @passages[at].marks.any(id => done.has(id)) { continue }
    if at < own { start = at + 1 } else { return (start, at) }
  }

  (start, near[0] + near.size)
}

// Returns what each passage near one read in an origin, where that one had the span.
fn Collation.rewound(self, own: Int, origin: Str, span: Span) -> Map<Int, Text> {
  (start, end) = @near(own)
  parts = @passages.map(each => Part { readings: [each.printed, each.agreed], is_target: false })
  reach = @passages[start..end].sum(each => each.printed.size + each.agreed.size)
  rest = Part { readings: [""], is_target: true }
  (before, after) = (origin[..span.start], origin[span.end..])
  left = if start == 0 {
    align.cut(before, parts[..own], :inside)
  } else {
    align.cut(before.last_bytes(reach), [rest] + parts[start..own], :inside)
  }

  right = if end == parts.size {
    align.cut(after, parts[own + 1..], :inside)
  } else {
    align.cut(after.first_bytes(reach), parts[own + 1..end] + [rest], :inside)
  }

  pieces = left.last_items(own - start) + [copy span.of(origin)] + right
  Map.of(List.filled_by(end - start, at => at), at => (start + at, pieces[at]))
}

// Gives a passage its own part of the agreed text. A rival may have taken the dropped characters
// that a correction puts back, or some of its wording, which an editor then accepted.
fn Collation.reclaim(
  edit self,
  freed: Correction,
  place: Place,
  was: Map<Int, Text>,
  was_agreed: Bool,
) {
  claim @reads_as(old self)

  // A deletion that still has its own wording keeps it, though the clause beside it may have gone.
  (at, request) = (@own_passage(freed.id), freed.request)
  is_whole = place.agreed == request.old_core() and @passages[at].agreed == place.agreed
  if request.new_core().is_empty() and is_whole { return }

  agreed = agreed_in(@passages[at - 1..at + 2])
  site = Site(request, was[at - 1], was[at + 1])

  // Beside a slip, it's found as it was when it was requested, unless that finds something else.
  var own = site.part_of(agreed)
  if was_agreed or freed.has_closed or not [place.agreed, site.from].has(own.of(agreed)) {
    single = doubling.undoubled(site, agreed)
    own = single.part_after_waiting(agreed, if freed.has_closed { single.to } else { place.agreed })
  }

  @set_agreed(at, agreed[..own.start], own.of(agreed), agreed[own.end..])
}
