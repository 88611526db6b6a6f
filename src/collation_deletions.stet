// Whether a proof has made a deletion. An empty replacement is found anywhere, so its place alone
// can't say: the entry may have been left out, or the wording left in.
part of collation

// ## An entry that's left out

// Whether a proof has no text for the entry, though these corrections don't delete all of it.
pub fn Collation.is_left_out(self, text: Str, made: [Correction]) -> Bool {
  claim if result {
    text.is_empty() and (text == @printed_text() or text != @with_made(made))
  }

  if not text.is_empty() { return false }

  requested = @passages.map(each => each.as_wanted(made, each.printed))
  proof requested_as_pieces(@passages, made, requested)
  if text != @printed() and text == requested.join("") { return false }

  @passages.any(each => not each.as_wanted(made, each.agreed).is_empty())
    and not made.any(each => @deletes_its_origin(each))
}

fn Collation.deletes_its_origin(self, own: Correction) -> Bool {
  (origin, _) = @origin_of(own.id) else return false
  own.request == Request { old_wording: origin.printed, replacement: "" }
}

// ## Wording that a deletion left in
// This goes by counting copies, since lining up the texts can mislead.

// Whether the latest proof still has what a deletion was to take out.
pub fn Collation.keeps_deleted(self, own: Correction, marked: [Correction]) -> Bool {
  claim if result {
    own.request.new_core().is_empty() and own.request.has_some_deleted(@printed())
  }

  claim if own.request.new_core().is_empty() and @has_spare(own.request.old_wording, own, marked) {
    result
  }

  if not own.request.new_core().is_empty() { return false }

  // The printer may have changed only what the request quotes.
  @has_spare(own.request.old_wording, own, marked)
    or own.request.deleted_spans().any(span => @is_untouched(span, own, marked))
}

// Whether the latest proof has more copies of some wording than a deletion was meant to leave, or
// than the clan has asked for or accepted.
pub fn Collation.has_spare(self, deleted: Str, own: Correction, marked: [Correction]) -> Bool {
  claim if result { @printed().contains(deleted) }

  text = @printed()
  if not text.contains(deleted) { return false }

  printed = wording.places(text, deleted).size
  if @as_requested(own) is some((made, _)) and printed <= wording.places(made, deleted).size {
    return false
  }

  (before, after) = @wanted_around(own, marked)
  disputed = marked.filter(each => {
    each.status == :waiting
      and not own.rivals.has(each.id)
      and text.contains(each.request.replacement)
  })

  asked_for = disputed.sum(each => each.request.copies_added(deleted))
  printed > wording.places(before + after, deleted).size + asked_for
}

// Whether the proof has lost no copy of this part of the old wording, and has one in its place.
fn Collation.is_untouched(self, span: Span, own: Correction, marked: [Correction]) -> Bool {
  (request, deleted) = (own.request, span.of(own.request.old_wording))
  if not @has_spare(deleted, own, marked) { return false }

  (text, core) = (@printed(), @span_of(own.id))
  (before, after) = @wanted_around(own, marked)
  starts = wording.places(text, deleted)
  if starts.size < wording.places(before + request.old_core() + after, deleted).size {
    return false
  }

  // Taking out just the end of the core also leaves a wording that starts earlier, unless that's
  // the one which the agreed text had.
  earlier = request.old_wording[span.start..request.lead()]
  is_own = @origin_of(own.id) is some((_, place)) and place.agreed == deleted
  if not earlier.is_empty() and not is_own and text.ends_with(deleted + after) { return false }
  if not request.stands(text, core) { return true }

  start = starts.min_by(other => (other - core.start).abs()) else panic("there's a spare")
  nearest = Span { start, end: start + deleted.size }
  wording.gain_if_left(text, nearest, before + after, before.trim_suffix(earlier).size) >= 0
    or (@as_requested(own) is some((made, at))
      and wording.gain_if_left(text, nearest, made, at - earlier.size) >= 0)
}

// The agreed text on each side of a correction, with the open ones that the latest proof has begun.
fn Collation.wanted_around(self, own: Correction, marked: [Correction]) -> (Text, Text) {
  open = marked.filter(each => each.status.is_open)
  var before = "", after = "", is_past = false
  for passage in @passages {
    if passage.marks.has(own.id) {
      is_past = true
      continue
    }

    is_begun = passage.owner(open) is some(owner) and passage.printed != owner.request.old_core()
    wanted = if is_begun { passage.as_wanted(open, passage.agreed) } else { copy passage.agreed }
    if is_past { after += wanted } else { before += wanted }
  }

  (before, after)
}

// Where a proof still has what a deletion was to take out. If the printer took out the clause
// beside it instead, the fewest edits can be to have it made, and that clause misprinted as this
// one. So the agreed text is asked too, and the one in which it was requested.
fn Collation.core_left_in(
  self,
  own: Correction,
  at: Int,
  pieces: [Text],
  marked: [Correction],
) -> Span? {
  if not own.request.new_core().is_empty() or pieces[at] == own.request.old_core() { return none }

  text = pieces.join("")
  var request = copy own.request

  // A stray name can come between the wording and what it quotes.
  if not pieces[at].is_empty() and not text.contains(request.old_wording) {
    request = request.cut_to(overhang.of(Site.quoted(request)).size(), 0)
  }

  core = try request.old_core_nearest(text, start_among(pieces, at))
  made = marked.filter(each => each.status.is_open or each.id == own.id)
  right = @passages.map(each => each.as_wanted(made, each.agreed))
  by_agreed = request.is_left_in(text, core, right.join(""), start_among(right, at))
  by_origin = if @as_requested(own) is some((deleted, start)) {
    request.is_left_in(text, core, deleted, start)
  } else {
    by_agreed
  }

  is_unwanted = not right.join("").contains(request.old_wording)
  if (by_agreed and by_origin) or (is_unwanted and (by_agreed or by_origin)) { core } else { none }
}
