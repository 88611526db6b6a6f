// An editor's rulings, which settle a conflict without choosing one side. `round` is that of the
// latest proof.
part of entry

fn Entry.named(self, ids: [Int]) -> List<Correction> {
  if not ids.all(id => @corrections.any(each => each.id == id)) { fail Refusal.already_decided }
  @corrections.filter(each => ids.has(each.id))
}

// ## Keeping them all

// Whether it's the same correction, and has lost just its conflicts with the others that are named.
spec fn is_kept(now: Correction, was: Correction, ids: [Int]) -> Bool {
  now.id == was.id
    and now.cause == was.cause
    and now.rivals == was.rivals.filter(id => not ids.has(id))
    and (was.worked_in is none or now.worked_in == was.worked_in)
    and if was.status == :waiting and now.rivals.is_empty() {
      now.status is :done | :pending
    } else {
      now.status == was.status
    }
}

// Cuts back what these corrections quote, so that they no longer conflict with each other.
pub fn Entry.keep(edit self, ids: [Int], round: Round) {
  claim if fails { self == old self }
  claim @printed == old @printed and @corrections.size == (old @corrections).size
  claim @agreed() == (old self).agreed() or @has_closed_one_since(old self)

  // So no bill can charge for one again, or charge the clan for one that was the printer's.
  claim if succeeds {
    every at, was in old @corrections {
      if ids.has(was.id) { is_kept(@corrections[at], was, ids) } else { @corrections[at] == was }
    }
  }

  claim if succeeds { @would_close_together(ids, round) }

  named = @collation.in_order(@named(ids))
  if not named.all(each => each.rivals.any(id => ids.has(id))) { fail Refusal.no_conflict }
  for at in 1..named.size {
    if @change_one_place(named[at - 1], named[at]) { fail Refusal.same_place }
  }

  adding = named.filter(each => each.request.adds_wording())
  for at in 1..adding.size {
    pair = adding[at - 1..at + 1].sorted_by(each => each.id)
    if @collation.add_in_one_gap(pair[0], pair[1]) { fail Refusal.same_place }
  }

  freed = named.filter(each => each.status == :waiting and each.rivals.all(id => ids.has(id)))
  var collation = copy @collation
  for each in freed { collation.free(each, @corrections) }

  cuts = cut_apart(named, collation, @printed)
  for each in freed { collation.move_to(each.id, cuts[each.id].core) }

  var kept = @with_cuts(ids, cuts, collation)
  kept.close_if_printed(ids, round)
  if not kept.would_close_together(ids, round) { fail Refusal.wording_ambiguous }
  self = kept
}

fn Entry.with_cuts(self, ids: [Int], cuts: Map<Int, Placed>, take collation: Collation) -> Entry {
  proved require collation.reads_as(@collation)
  claim if succeeds {
    result.printed == @printed
      and result.agreed() == @agreed()
      and result.corrections.size == @corrections.size
  }

  claim if succeeds {
    every at, was in @corrections {
      (result.corrections[at].status == :done) == (was.status == :done)
        and if ids.has(was.id) {
          is_kept(result.corrections[at], was, ids)
            and (result.corrections[at].status != :pending or was.status is :waiting | :pending)
        } else {
          result.corrections[at] == was
        }
    }
  }

  var corrections = copy @corrections
  for edit each in corrections {
    if ids.has(each.id) { each.keep(cuts[each.id].request, ids) }
  }

  // Among repeated characters, one could have been found in the place of another that's done.
  done = corrections.filter(each => each.status == :done)
  if not done.all(each => each.request.stands(@printed, collation.span_of(each.id))) {
    fail Refusal.wording_not_found
  }

  Entry { printed: @printed, collation, corrections }
}

// Whether a proof with just these changes made would close them all, once they had no rivals. Two
// could cancel out, or leave a deletion's short wording somewhere else in the entry.
fn Entry.would_close_together(self, ids: [Int], round: Round) -> Bool {
  var trial = copy self
  rivals = @corrections.filter(each => ids.has(each.id)).flat_map(each => copy each.rivals)
  if not rivals.is_empty() { _ = trial.set_aside(Set.of(rivals).keys(), round) }

  var text = copy @printed
  for _, each in reverse @collation.in_order(@corrections.filter(each => ids.has(each.id))) {
    text = trial.collation.span_of(each.id).replaced_in(text, each.request.new_core())
  }

  trial.take_proof(text, round + 1)
  trial.corrections.all(each => each.status == :done or not ids.has(each.id))
}

// Takes two corrections, in the order of their passages.
fn Entry.change_one_place(self, first: Correction, second: Correction) -> Bool {
  if @collation.share_a_passage(first.id, second.id) { return true }
  if @collation.spans_as_requested(first.id, second.id) is some((a, b)) {
    return a == b or b.start < a.end
  }

  // Unless it's exact, one that waits also stands on what's printed of a rival right beside it.
  (a, b) = (@collation.standing_of(first).core, @collation.standing_of(second).core)
  are_exact = first.request.is_core(a.of(@printed)) and second.request.is_core(b.of(@printed))
  (are_exact and a.overlaps(b)) or (a.touches(b) and @collation.was_added_in_place(first, second))
}

// Returns each correction's cut wordings and its place in the text, by its id.
fn cut_apart(named: [Correction], collation: Collation, text: Str) -> Map<Int, Placed> {
  spans = collation.spans_apart(named)
  var leads = named.map(each => each.request.lead())
  var trails = named.map(each => each.request.trail())
  for at in 1..named.size {
    (a, b) =
      collation.spans_as_requested(named[at - 1].id, named[at].id) else (spans[at - 1], spans[at])
    leads[at] = Size.of(b.start - a.end) else fail Refusal.wording_not_found

    // A variation selector is part of the character before it, so the cut has to stop short of
    // that.
    room = if named[at].request.changes_a_form() { leads[at] - 1 } else { leads[at] }
    trails[at - 1] = Size.of(room) else fail Refusal.same_place
  }

  var cuts = Map<Int, Placed>()
  for at, each in named {
    cut = find_at(text, each.request.cut_to(leads[at], trails[at]), spans[at])

    // The printer has lost some of what was between them.
    if at > 0 and not cuts[named[at - 1].id].is_ahead_of(cut) { fail Refusal.wording_not_found }
    cuts[each.id] = cut
  }

  cuts
}

// Whether it comes before the other, and neither quotes what the other changes.
fn Placed.is_ahead_of(self, other: Placed) -> Bool {
  @core.end + max(@trail, other.lead) <= other.core.start
}

// Finds a request's replacement in a span of the text, or else its old wording.
fn find_at(text: Str, take request: Request, span: Span) -> Placed {
  if request.stands(text, span) { return Placed(request, span) }

  cores = wording.places(text, request.old_wording).map(at => {
    Span { start: 0, end: request.old_core().size }.shifted(at + request.lead())
  })

  if not cores.any(core => core.joined(span) == span) { fail Refusal.wording_not_found }
  [core] = cores else fail Refusal.wording_ambiguous

  // An addition that the printer has begun is there to be finished. Any other characters beside
  // the old wording are no part of the correction, and mustn't keep it open.
  (set, wanted) = (span.of(text), request.new_core())
  is_begun = core.is_empty() and 2 * wording.in_common(set, wanted) >= set.char_count()
  Placed(request, if is_begun { span } else { core })
}

// Takes the corrections that have just been kept. Any that's pending has been freed, and is done at
// once if the latest proof has it.
fn Entry.close_if_printed(edit self, ids: [Int], round: Round) {
  claim @printed == old @printed and @corrections.size == (old @corrections).size
  claim @agreed() == (old self).agreed() or @has_closed_one_since(old self)
  claim every at, was in old @corrections {
    @corrections[at] == was
      or (ids.has(was.id)
        and was.status == :pending
        and @corrections[at].status == :done
        and @corrections[at].id == was.id
        and @corrections[at].cause == was.cause
        and @corrections[at].rivals == was.rivals
        and @corrections[at].worked_in == (was.worked_in else round))
  }

  were_done = done_ids(@corrections)
  unopposed = @corrections.filter(each => each.rivals.is_empty())
  is_left_out = @collation.is_left_out(@printed, made: unopposed)
  is_allowed = @corrections.map(each => {
    ids.has(each.id) and evidence_for(each, @collation, @corrections, is_left_out) == :place_alone
  })

  for at, edit each in @corrections {
    if each.status != :pending or not is_allowed[at] { continue }
    core = @collation.span_of(each.id)
    if each.request.stands(@printed, core) { each.check(@printed, core, :place_alone, round) }
  }

  @collation.close(closed(@corrections, were_done))
}

// ## New wording

// Supersedes these corrections with a new one, which gets this id. Returns them.
pub fn Entry.reword(
  edit self,
  ids: [Int],
  id: Int,
  request: Request,
  round: Round,
) -> List<Correction> {
  claim if fails { self == old self }
  claim @printed == old @printed
  claim @agreed() == (old self).agreed() or @has_closed_one_since(old self)

  // They keep what decides who pays for them, and none was done.
  claim if succeeds {
    are_set_aside(result, old @corrections, ids, :superseded)
      and every was in old @corrections { was.status != :done or not ids.has(was.id) }
  }

  // No bill can charge for the new one until the printer has worked on it.
  claim if succeeds and not (old @corrections).any(each => each.id == id) {
    @corrections.last() is some(added)
      and added.id == id
      and added.request == request
      and added.worked_in is none
  }

  named = @named(ids)
  if named.any(each => each.status == :done) { fail Refusal.already_done }

  var ruled = copy self
  var superseded = ruled.set_aside(ids, round)
  for edit each in superseded { each.supersede() }
  if ruled.request(id, request) != id { fail Refusal.already_requested }
  ruled.collation.note_places(id, @collation.places_of(named))

  self = ruled
  superseded
}
