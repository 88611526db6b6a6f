// Whether two corrections add wording between the same two names or clauses. Their cores can't say,
// since each depends on which neighbor it quotes, and on how that begins.
part of collation

// Takes two marked corrections. It goes by the proof in which the later one was requested.
pub fn Collation.add_in_one_gap(self, earlier: Correction, later: Correction) -> Bool {
  (origin, place) = @origin_of(later.id) else return false
  gaps = later.request.gaps_in(origin.printed, place.span)
  if gaps.is_empty() { return false }

  if @core_in(origin.printed, earlier) is some(core) {
    if core.of(origin.printed) != earlier.request.old_core() { return false }
    if any_touch(gaps, earlier.request.gaps_in(origin.printed, core)) { return true }
  } else if @was_printed_in(origin.printed, earlier) {
    return false
  }

  // The printer may have set a stray name between them.
  any_touch(@agreed_gaps(earlier), @agreed_gaps(later))
}

fn any_touch(spans: [Span], others: [Span]) -> Bool {
  spans.any(span => others.any(other => span.touches(other)))
}

// Where a correction is in a proof, if that's the latest or the one in which it was requested.
fn Collation.core_in(self, text: Str, own: Correction) -> Span? {
  if @origin_of(own.id) is some((origin, place)) and origin.printed == text { return place.span }
  if text == @printed() { @standing_of(own).core } else { none }
}

fn Collation.was_printed_in(self, text: Str, own: Correction) -> Bool {
  (origin, _) = @origin_of(own.id) else return text.contains(own.request.replacement)
  wanted = own.request.new_core()
  not wanted.is_empty() and text.count(wanted) > origin.printed.count(wanted)
}

// Where a correction adds whole clauses to the agreed text.
fn Collation.agreed_gaps(self, own: Correction) -> List<Span> {
  if not own.request.old_core().is_empty() or not clauses.has_one(own.request.new_core()) {
    return []
  }

  first = @first_passage(own.id)
  if not @passages[first].agreed.is_empty() { return [] }
  [clauses.gap_for(@wording_to_agree(own), @agreed(), agreed_in(@passages[..first]).size)]
}
