// Which characters of the agreed text are a correction's, and what it makes of them when it closes.
// That's only a question where the agreed text isn't what the correction was requested against: the
// printer had made an error there, or an editor has accepted a change since.
import ./align { Part, Strays }
import ./clauses
import ./correction { Request }
import ./doubling
import ./overhang
import ./wording { Span }

// A correction replaces `from` with `to`, where `before` and `after` were printed on each side.
pub data Site {
  before: Text,
  from: Text,
  to: Text,
  after: Text,
  lead: Size,  // The bytes that it quotes on each side.
  trail: Size,
}

pub fn Site.new(request: Request, before: Str, after: Str) -> Site {
  Site {
    before,
    from: request.old_core(),
    to: request.new_core(),
    after,
    lead: request.lead(),
    trail: request.trail(),
  }
}

// A request, with just what it quotes on each side.
pub fn Site.quoted(request: Request) -> Site {
  was = request.old_wording
  Site(request, was[..request.lead()], was[was.size - request.trail()..])
}

// One edit within a correction, which has no quotation of its own. It counts as quoting a byte on
// each side, since closing only asks whether a side is quoted, and not how much of it. With 0, an
// addition would go after what the printer dropped there, and not next to the wording before it.
fn Site.of_edit(before: Str, from: Str, to: Str, after: Str) -> Site {
  Site { before, from, to, after, lead: 1, trail: 1 }
}

// Returns the correction's part of the agreed text when it's requested. It's looked for between
// whole names, and in the clan's copy of any wording that the printer doubled.
pub fn Site.part_of(self, text: Str) -> Span {
  run_on = overhang.of(self)
  run_on.moved_on(run_on.moved_back(self).in_own_copy(text).found_in(text), text)
}

// The guesses go from the surest evidence to the weakest, and the first that holds is taken.
fn Site.found_in(self, text: Str) -> Span {
  // 1. The agreed text has the very characters that are replaced. This comes first, since a slip
  // beside them can fool each of the others. They're the clan's, unless they're shown to be moved.
  intact = @intact_in(text)
  if intact is some(own) and not own.is_empty() {
    return @moved_in(text, own) else @with_dropped(text, own)
  }

  // So it only adds, or what it replaces is the printer's. The rest start from roughly where it is.
  rough = intact else @piece_of(text, [@from], :outside)

  // 2. The agreed text has exactly its result, in surroundings that fit better. Any other place
  // would have that wording added a second time.
  if @already_made_in(text, rather_than: rough) is some(made) { return made }

  // 3. Whole clauses say less than an exact match, but more than a count of edits. Deleting a stray
  // one takes nothing from the agreed text, and nor does making one that it has close by.
  if @to.is_empty() and clauses.has_one(@from) {
    if not @is_misprint_of(text, rough) { return point(rough.start) }
  } else if @made_clause_near(text, rough) is some(made) {
    return made
  }

  // 4. The rough place always gives an answer, so it comes last.
  @with_dropped(text, @between_clauses(text, rough))
}

// Returns its part after it has waited, which was `earlier` before. Whatever an editor has accepted
// in place of that is its part too, but not a rival's addition beside it.
pub fn Site.part_after_waiting(self, text: Str, earlier: Str) -> Span {
  own = @piece_of(text, [earlier, @from], :outside)
  if @already_made_in(text, rather_than: own) is some(restored) { return restored }

  reach = @reach(text, own)
  loose = reach.loose.of(text)
  is_replaced = not loose.contains(@from) and (earlier.is_empty() or not loose.contains(earlier))
  if is_replaced and not reach.is_beside_misprint { reach.loose } else { @gathered(text, reach) }
}

// ## The clan's own wording
// The fewest edits can't say where that is, since a slip beside it could as well reach into it.

// Where the agreed text has just the characters that the correction replaces, unless they're a
// misprint or a spare copy that happens to read the same.
fn Site.intact_in(self, text: Str) -> Span? {
  found = try @likeliest_in(text)
  if found.has_landmark or @is_needed_at(text, found.own) { found.own } else { none }
}

// `whole_sides` counts the sides on which all of the text is as it's printed.
data Candidate { own: Span, has_landmark: Bool, has_quotation: Bool, whole_sides: Int, fit: Int }

fn Site.likeliest_in(self, text: Str) -> Candidate? {
  (landmarks, agreed) = (@landmarks(text), Set.of(clauses.spans(text)))
  candidates = wording.places(text, @from).map(start => {
    (own, shift) = (Span { start, end: start + @from.size }, start - @before.size)
    fit = @fit(text, own)
    same = Span { start: @before.size - fit.before, end: @before.size + @from.size + fit.after }
    Candidate {
      own,
      has_landmark: landmarks.any(each => same.holds(each) and agreed.has(each.shifted(shift))),
      has_quotation: fit.before >= @lead and fit.after >= @trail,
      whole_sides: [text[..own.start] == @before, text[own.end..] == @after].count(each => each),
      fit: fit.size(),
    }
  })

  candidates.max_by(each => (each.has_landmark, each.has_quotation, each.whole_sides, each.fit))
}

// The printed clauses that a correction is in, or else between, unless the agreed text has fewer
// copies of them.
fn Site.landmarks(self, text: Str) -> List<Span> {
  printed = @before + @from + @after
  core = Span { start: @before.size, end: @before.size + @from.size }
  all = clauses.spans(printed)
  var near = all.filter(each => each.overlaps(core))
  if near.is_empty() {
    next = all.partition_point(each => each.start < core.start)
    near.extend(all[max(next - 1, 0)..min(next + 1, all.size)])
  }

  var spare = Map<Text, Int>()
  for each in clauses.split(printed) { spare.increment(each) }
  for each in clauses.split(text) { spare.get_or_insert(each, 0) -= 1 }
  near.filter(each => spare[each.of(printed)] <= 0)
}

// Whether the texts have the most in common if the replaced characters are this span, and have less
// without them.
fn Site.is_needed_at(self, text: Str, own: Span) -> Bool {
  most = wording.in_common(text, @before + @from + @after)
  around =
    wording.in_common(text[..own.start], @before) + wording.in_common(text[own.end..], @after)
  around + @from.char_count() >= most
    and (@from.is_empty() or wording.in_common(text, @before + @after) < most)
}

// ## A correction whose result is agreed already

// Wording that the printer moved can be lined up in either of its places. This returns where the
// agreed text already reads as the correction would leave it, if its surroundings fit better there.
fn Site.already_made_in(self, text: Str, rather_than: Span) -> Span? {
  own = @piece_of(text, [@to], :inside)
  is_exact = own.of(text) == @to and @reach(text, own).loose == own
  if is_exact and @fit(text, own).size() > @fit(text, rather_than).size() { own } else { none }
}

// The same, for a correction whose old characters are at `own`. A slip beside those can make
// another place fit better by chance, so it takes more to show that they were moved or doubled.
fn Site.moved_in(self, text: Str, own: Span) -> Span? {
  is_doubled = @before.ends_with(@from) or @after.starts_with(@from)
  if (is_doubled or not @to.is_empty())
      and @already_made_in(text, rather_than: own) is some(place) {
    (here, there) = (@fit(text, place), @fit(text, own))
    is_no_worse = here.before >= there.before and here.after >= there.after
    if is_no_worse and (is_doubled or not own.touches(place)) { return place }
  }

  place = (try @made().likeliest_in(text)).own
  has_both_neighbors = clauses.split(text[..place.start]).last() == clauses.split(@before).last()
    and clauses.split(text[place.end..]).first() == clauses.split(@after).first()
  is_no_worse = @fit(text, place).size() >= @fit(text, own).size()
  if has_both_neighbors and is_no_worse and not own.touches(place) { place } else { none }
}

// The site without the spare copies of doubled wording. But a correction that makes one of the
// agreed clauses again alters no copy, and keeps them all.
fn Site.in_own_copy(self, text: Str) -> Site {
  single = doubling.undoubled(self, text)
  makes_an_agreed_clause = single != self and @made().likeliest_in(text)?.has_landmark == true
  if makes_an_agreed_clause { self } else { single }
}

// The site once its correction is made.
fn Site.made(self) -> Site { Site { ..copy self, from: @to } }

// Where the agreed text has the clause that a correction makes, if that's right by `own`. Another
// slip can keep the texts from lining up there.
fn Site.made_clause_near(self, text: Str, own: Span) -> Span? {
  found = try @made().likeliest_in(text)
  if not found.has_landmark { return none }

  near = clauses.around(text, @reach(text, own).loose)
  if clauses.around(text, found.own).touches(near) { found.own } else { none }
}

// Whether the clauses that a deletion takes out stood for this part of the agreed text. A spare or
// a stray one can be lined up with some of the next clause, or with one that's printed elsewhere.
fn Site.is_misprint_of(self, text: Str, own: Span) -> Bool {
  agreed = own.of(text)
  if clauses.are_whole(text, own) { return (@before + @after).count(agreed) < text.count(agreed) }
  2 * wording.in_common(@from, agreed) >= @from.char_count()
}

// ## Lining up the texts

fn point(at: Size) -> Span { Span { start: at, end: at } }

// How many bytes on each side of a span are as they were printed beside the correction.
data Fit { before: Size, after: Size }

fn Fit.size(self) -> Int { @before + @after }

fn Site.fit(self, text: Str, own: Span) -> Fit {
  Fit {
    before: text[..own.start].common_suffix(@before).size,
    after: text[own.end..].common_prefix(@after).size,
  }
}

fn Site.piece_of(self, text: Str, take readings: List<Text>, strays: Strays) -> Span {
  parts = [
    Part { readings: [@before], is_target: false },
    Part { readings, is_target: true },
    Part { readings: [@after], is_target: false },
  ]

  pieces = align.cut(text, parts, strays)
  Span { start: pieces[0].size, end: text.size - pieces[2].size }
}

// `loose` is `own` with the agreed characters right beside it that aren't printed.
data Reach { own: Span, loose: Span, is_beside_misprint: Bool }

fn Site.reach(self, text: Str, own: Span) -> Reach {
  left = wording.difference_at_end(text[..own.start], @before)
  right = wording.difference_at_start(text[own.end..], @after)
  Reach {
    own,
    loose: Span { start: left.before.start, end: own.end + right.before.end },
    is_beside_misprint: not (left.after.is_empty() and right.after.is_empty()),
  }
}

// ## What the printer dropped beside a correction

// A clause that's added between two doesn't go inside one, whatever slips they have.
fn Site.between_clauses(self, text: Str, own: Span) -> Span {
  is_between =
    @from.is_empty() and clauses.last(@before).is_empty() and clauses.last(@to).is_empty()
  if not is_between or not own.is_empty() or clauses.last(text[..own.start]).is_empty() {
    return own
  }

  starts = [0, text.size] + clauses.spans(text).map(each => each.start)
  point(starts.min_by(start => (start - own.start).abs()) else panic("there are two"))
}

// Returns a correction's own span, with whatever it puts back or replaces of those characters. If
// it has several edits, the one at each end decides for that end.
fn Site.with_dropped(self, text: Str, own: Span) -> Span {
  sites = if own.of(text) == @from { sites_in(@from, @to) } else { [] }
  if sites.size < 2 { return @over_gap(text, own) }

  var whole = own
  last = sites[sites.size - 1]
  for (edge, start) in [
    (copy sites[0], sites[0].before.size),
    (copy last, @from.size - last.after.size - last.from.size),
  ] {
    end = start + edge.from.size
    site = Site {
      ..edge,
      before: @before + @from[..start],
      after: @from[end..] + @after,
      lead: @lead + start,
      trail: @from.size - end + @trail,
    }

    taken = site.over_gap(text, Span { start, end }.shifted(own.start))
    if not taken.is_empty() { whole = whole.joined(taken) }
  }

  whole
}

fn Site.over_gap(self, text: Str, own: Span) -> Span {
  var reach = @reach(text, own)
  if @has_nearby(text, reach) { reach.is_beside_misprint = true }
  if not @from.is_empty() or @puts_back(text, reach) { return @widened(text, reach) }
  if reach.is_beside_misprint or not own.is_empty() or @is_in_clause(text, own) { return own }

  // A new addition goes next to what it quotes, if the gap can be read as outside that.
  (start, end) = (point(reach.loose.start), point(reach.loose.end))
  (fits_start, fits_end) = (@fit(text, start).after >= @trail, @fit(text, end).before >= @lead)
  if fits_start and (@lead > 0 or not fits_end) { return start }
  if fits_end { return end }
  if @has_room_for(reach.loose.of(text)) { reach.loose } else { start }
}

// Whether characters that seem to be dropped are printed further off, as one half of a swap is.
fn Site.has_nearby(self, text: Str, reach: Reach) -> Bool {
  Reach { own, loose, .. } = reach
  (left, right) = (text[loose.start..own.start], text[own.end..loose.end])
  (not left.is_empty() and @before.count(left) >= text[..own.start].count(left))
    or (not right.is_empty() and @after.count(right) >= text[own.end..].count(right))
}

// Whether an addition is inside a clause that's printed just as it's agreed.
fn Site.is_in_clause(self, text: Str, own: Span) -> Bool {
  (head, tail) = (clauses.last(@before), clauses.first(@after))
  not head.is_empty()
    and not tail.is_empty()
    and (head, tail) == (clauses.last(text[..own.start]), clauses.first(text[own.end..]))
}

// Whether an addition puts back any of what was dropped. Another name or clause doesn't, however
// much they have in common, unless one of them has all of the other's characters.
fn Site.puts_back(self, text: Str, reach: Reach) -> Bool {
  dropped = reach.loose.of(text)
  if @wording_in(dropped, reach.own.of(text).char_count()) is none { return false }
  if not clauses.has_one(@to) { return true }

  // A clause brings one mark of its own, on the side that it quotes.
  if clauses.split(dropped).is_empty() {
    has_another =
      (@lead > 0 and clauses.last(@to).is_empty()) or (@trail > 0 and clauses.first(@to).is_empty())
    return has_another and not reach.is_beside_misprint
  }

  (head, tail) = (clauses.last(@before), clauses.first(@after))
  added = clauses.split(head + @to + tail).filter(each => each != head + tail)
  clauses.split(clauses.around(text, reach.loose).of(text)).any(agreed => {
    agreed != head + tail
      and added.any(each => wording.is_within(each, agreed) or wording.is_within(agreed, each))
  })
}

fn Site.has_room_for(self, dropped: Str) -> Bool { dropped.char_count() <= @to.char_count() }

// A correction writes over what the printer dropped beside it only if it has a character for each.
fn Site.widened(self, text: Str, reach: Reach) -> Span {
  fits = @has_room_for(reach.loose.of(text))
  if fits and not reach.is_beside_misprint { reach.loose } else { @gathered(text, reach) }
}

// Takes in the loose characters that the correction puts in, so that closing it doesn't add those
// again.
fn Site.gathered(self, text: Str, reach: Reach) -> Span {
  Reach { own, loose, is_beside_misprint } = reach
  shared = @wording_in(loose.of(text), own.of(text).char_count()) else {
    if not own.is_empty() or is_beside_misprint { return own }
    return point(if @lead > 0 { loose.start } else { loose.end })
  }

  wanted = Span { start: loose.start + shared.start, end: loose.start + shared.end }
  has_old_wording = wording.shared_span(own.of(text), @from) is not none
  if has_old_wording or own.overlaps(wanted) { own.joined(wanted) } else { wanted }
}

// Where a stretch of the agreed text has the new wording, or some of it. Two unrelated clauses can
// share a full stop, so that has to be at least half of the wording, or half of what isn't taken
// yet.
fn Site.wording_in(self, stretch: Str, taken: Int) -> Span? {
  lacking = wording.differences(stretch, @to).sum(run => run.after.of(@to).char_count())
  size = @to.char_count()
  if 2 * (size - lacking) < min(size, stretch.char_count() - taken) { return none }
  wording.shared_span(stretch, @to)
}

// ## Closing

// Returns `text`, which resembles `from`, with the edits that turn `from` into `to`. Those two
// differ at both ends.
pub fn carried_over(from: Str, to: Str, text: Str) -> Text {
  if text == from or text == to { return to }

  whole = doubling.undoubled(Site.of_edit("", from, to, ""), text)
  sites = sites_in(whole.from, whole.to)
  var parts = List<Part>()
  for at, site in sites {
    if at > 0 {
      parts.push(Part { readings: [site.before], is_target: false })
    }

    parts.push(Part { readings: [site.from], is_target: true })
  }

  pieces = align.cut(text, parts, :outside)
  var made = "", rest = ""
  for at, site in sites {
    own = Span { start: rest.size, end: rest.size + pieces[2 * at].size }
    near = "{rest}{pieces[2 * at]}{pieces.get(2 * at + 1) else ""}"
    span = site.widened(near, site.reach(near, own))
    made += "{near[..span.start]}{site.made_in(span.of(near))}"
    rest = near[span.end..]
  }

  made + rest
}

// Returns each run in which two wordings differ, with what they share on each side of it.
fn sites_in(from: Str, to: Str) -> List<Site> {
  runs = wording.differences(from, to)
  List.filled_by(runs.size, at => {
    Span { start, end } = runs[at].before
    Site.of_edit(
      before: from[(runs.get(at - 1)?.before.end else 0)..start],
      from: from[start..end],
      to: runs[at].after.of(to),
      after: from[end..(runs.get(at + 1)?.before.start else from.size)],
    )
  })
}

// A correction that puts back only some of what the printer dropped leaves the rest to be reported.
fn Site.made_in(self, piece: Str) -> Text {
  has_more = piece.char_count() > @from.char_count()
  if not has_more or wording.shared_span(piece, @to) is none { return @to }

  removed = Set.of(@from.char_list())
  var text = copy @to
  for _, run in reverse wording.differences(piece, @to) {
    if not run.after.is_empty() { continue }
    dropped = run.before.of(piece).char_list().filter(char => not removed.has(char))
    text.insert(run.after.start, Text.from_chars(dropped))
  }

  text
}
