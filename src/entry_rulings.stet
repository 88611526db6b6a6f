// An editor's rulings, which settle a conflict without choosing one side. `round` is that of the
// latest proof.
part of entry

fn Entry.named(self, ids: [Int]) -> List<Correction> {
  if not ids.all(id => @corrections.any(each => each.id == id)) { fail Refusal.already_decided }
  @corrections.filter(each => ids.has(each.id))
}

// ## Keeping them all

// Cuts back what these corrections quote, so that they no longer conflict with each other.
pub fn Entry.keep(edit self, ids: [Int], round: Round) {
  named = @collation.in_order(@named(ids))
  if not named.all(each => each.rivals.any(id => ids.has(id))) { fail Refusal.no_conflict }
  for at in 1..named.size {
    if @change_one_place(named[at - 1], named[at]) { fail Refusal.same_place }
  }

  freed = named.filter(each => each.status == :waiting and each.rivals.all(id => ids.has(id)))
  var kept = copy self
  for each in freed { kept.collation.free(each, @corrections) }

  cuts = cut_apart(named, kept.collation, @printed)
  for at, each in named {
    if freed.has(each) { kept.collation.move_to(each.id, cuts[at].core) }
  }

  for edit each in kept.corrections {
    at = named.find_where(other => other.id == each.id) else continue
    each.keep(cuts[at].request, ids)
  }

  kept.close_if_printed(freed.map(each => each.id), round)
  if not kept.would_close_together(ids, round) { fail Refusal.wording_ambiguous }
  self = kept
}

// Whether a proof with just these changes made would close them all, once they had no rivals. Two
// could cancel out, or leave a deletion's short wording somewhere else in the entry.
fn Entry.would_close_together(self, ids: [Int], round: Round) -> Bool {
  if @corrections.any(each => each.status == :done and not @has_in_place(each)) { return false }

  var trial = copy self
  rivals = @corrections.filter(each => ids.has(each.id)).flat_map(each => copy each.rivals)
  if not rivals.is_empty() { _ = trial.set_aside(Set.of(rivals).keys(), round) }

  var text = copy @printed
  for _, each in reverse @collation.in_order(@corrections.filter(each => ids.has(each.id))) {
    text = trial.collation.span_of(each.id).replaced_in(text, each.request.new_core())
  }

  trial.take_proof(text, round + 1)
  trial.corrections.all(each => each.status == :done or not ids.has(each.id))
}

fn Entry.has_in_place(self, own: Correction) -> Bool {
  own.request.stands(@printed, @collation.span_of(own.id))
}

// Takes two corrections, in the order of their passages.
fn Entry.change_one_place(self, first: Correction, second: Correction) -> Bool {
  if @collation.share_a_passage(first.id, second.id) { return true }
  if @collation.spans_as_requested(first.id, second.id) is some((a, b)) {
    return a == b or b.start < a.end
  }

  // Unless it's exact, one that waits also stands on what's printed of a rival right beside it.
  (a, b) = (@collation.standing_of(first).core, @collation.standing_of(second).core)
  are_exact = first.request.is_core(a.of(@printed)) and second.request.is_core(b.of(@printed))
  (are_exact and a.overlaps(b)) or (a.touches(b) and @collation.was_added_in_place(first, second))
}

// Returns each correction's cut wordings, and its place in the text.
fn cut_apart(named: [Correction], collation: Collation, text: Str) -> List<Placed> {
  spans = collation.spans_apart(named)
  var leads = named.map(each => each.request.lead())
  var trails = named.map(each => each.request.trail())
  for at in 1..named.size {
    (a, b) =
      collation.spans_as_requested(named[at - 1].id, named[at].id) else (spans[at - 1], spans[at])
    leads[at] = Size.of(b.start - a.end) else fail Refusal.wording_not_found

    // A variation selector is part of the character before it, so the cut has to stop short of
    // that.
    room = if named[at].request.changes_a_form() { leads[at] - 1 } else { leads[at] }
    trails[at - 1] = Size.of(room) else fail Refusal.same_place
  }

  var cuts = List<Placed>()
  for at, each in named {
    cut = find_at(text, each.request.cut_to(leads[at], trails[at]), spans[at])

    // The printer has lost some of what was between them.
    if cuts.last() is some(last) and not last.is_ahead_of(cut) { fail Refusal.wording_not_found }
    cuts.push(cut)
  }

  cuts
}

// Whether it comes before the other, and neither quotes what the other changes.
fn Placed.is_ahead_of(self, other: Placed) -> Bool {
  @core.end + max(@trail, other.lead) <= other.core.start
}

// Finds a request's replacement in a span of the text, or else its old wording.
fn find_at(text: Str, take request: Request, span: Span) -> Placed {
  if request.stands(text, span) { return Placed(request, span) }

  cores = wording.places(text, request.old_wording).map(at => {
    Span { start: 0, end: request.old_core().size }.shifted(at + request.lead())
  })

  if not cores.any(core => core.joined(span) == span) { fail Refusal.wording_not_found }
  [core] = cores else fail Refusal.wording_ambiguous

  // An addition that the printer has begun is there to be finished. Any other characters beside
  // the old wording are no part of the correction, and mustn't keep it open.
  (set, wanted) = (span.of(text), request.new_core())
  is_begun = core.is_empty() and 2 * wording.in_common(set, wanted) >= set.char_count()
  Placed(request, if is_begun { span } else { core })
}

// Takes corrections that have just been freed. Any that the latest proof has is done at once.
fn Entry.close_if_printed(edit self, freed: [Int], round: Round) {
  were_done = done_ids(@corrections)
  is_left_out =
    @collation.is_left_out(@printed, made: @corrections.filter(each => each.rivals.is_empty()))
  is_printed = @corrections.map(each => {
    freed.has(each.id)
      and @has_in_place(each)
      and evidence_for(each, @collation, @corrections, is_left_out) == :place_alone
  })

  for at, edit each in @corrections {
    if is_printed[at] {
      each.check(@printed, @collation.span_of(each.id), :place_alone, round)
    }
  }

  @collation.close(closed(@corrections, were_done))
}

// ## New wording

// Supersedes these corrections with a new one, which gets this id. Returns them.
pub fn Entry.reword(
  edit self,
  ids: [Int],
  id: Int,
  request: Request,
  round: Round,
) -> List<Correction> {
  named = @named(ids)
  if named.any(each => each.status == :done) { fail Refusal.already_done }

  var ruled = copy self
  var superseded = ruled.set_aside(ids, round)
  for edit each in superseded { each.supersede() }
  if ruled.request(id, request) != id { fail Refusal.already_requested }
  ruled.collation.note_places(id, @collation.places_of(named))

  self = ruled
  superseded
}
