// A requested correction, and how a proof decides its status.
import json { Json }
import sql { Row }
import ./cause { Cause }
import ./clauses
import ./wording { Difference, Span }

// The proofs of a volume are numbered from 1. Its manuscript is round 0.
pub type Round = Int where it >= 0

// What a branch asked for. Both wordings may begin and end with the same characters, which say
// where the change goes. What's left between those is the core.
pub data Request is Row { old_wording: Text, replacement: Text }

// The bytes that come before the core, and after it.
pub fn Request.lead(self) -> Size { @old_wording.common_prefix(@replacement).size }

pub fn Request.trail(self) -> Size {
  lead = @lead()
  @old_wording[lead..].common_suffix(@replacement[lead..]).size
}

pub fn Request.old_core(self) -> Str { @old_wording[@lead()..@old_wording.size - @trail()] }

pub fn Request.new_core(self) -> Str { @replacement[@lead()..@replacement.size - @trail()] }

// Where all that it quotes is, if its core has this span.
pub fn Request.quote_around(self, core: Span) -> Span {
  Span { start: core.start - @lead(), end: core.end + @trail() }
}

pub fn Request.is_core(self, text: Str) -> Bool { text == @old_core() or text == @new_core() }

// Changing the core is all that it takes to turn the old wording into the replacement.
pub proof fn differs_only_in_its_core(request: Request) {
  spec was = request.old_wording.bytes
  claim request.lead() + request.old_core().size + request.trail() == was.size
  claim request.replacement
    == was[..request.lead()] + request.new_core().bytes + was[was.size - request.trail()..]
}

// The same change, with no more than so many bytes quoted on each side.
pub fn Request.cut_to(self, lead: Size, trail: Size) -> Request {
  // A proof would need `common_prefix` to claim that it's the longest.
  tested claim result.old_core() == @old_core() and result.new_core() == @new_core()

  before = @old_wording[..@lead()].last_bytes(lead)
  after = @old_wording[@old_wording.size - @trail()..].first_bytes(trail)
  Request { old_wording: before + @old_core() + after, replacement: before + @new_core() + after }
}

// Whether it changes which form the character before its core has.
pub fn Request.changes_a_form(self) -> Bool {
  wording.has_variation_selector(@old_wording, @lead())
    or wording.has_variation_selector(@replacement, @lead())
}

// Whether the text has the whole replacement, with its core from `start` to `end`.
pub spec fn Request.is_set(self, text: Str, start: Int, end: Int) -> Bool {
  opaque
  end - start == @new_core().size
    and appears_at(text.bytes, @replacement.bytes, start - @lead())
    and end + @trail() <= text.size
    and not wording.has_variation_selector(text, end + @trail())
}

pub fn Request.stands(self, text: Str, core: Span) -> Bool {
  claim result == @is_set(text, core.start, core.end)
  claim if result {
    text.bytes[core.start - @lead()..core.end + @trail()] == @replacement.bytes
  }

  claim if result { text.contains(@replacement) }

  start = core.start - @lead()
  core.end + @trail() - start == @replacement.size and wording.is_at(text, @replacement, start)
}

// Where the core is, in each place that a text has the replacement instead of the old wording.
pub fn Request.cores_in(self, text: Str) -> List<Span> {
  if text.contains(@old_wording) and not @replacement.contains(@old_wording) { return [] }

  (lead, size) = (@lead(), @new_core().size)
  wording.places(text, @replacement).map(at => Span { start: at + lead, end: at + lead + size })
}

// Where the core is, in the text's copy of the old wording that's nearest to this byte.
pub fn Request.old_core_nearest(self, text: Str, at: Int) -> Span? {
  lead = @lead()
  start = lead + try wording.places(text, @old_wording).min_by(other => (other + lead - at).abs())
  Span { start, end: start + @old_core().size }
}

// Whether `core` is what this deletion was to take out of a proof, and not another copy or a
// misprint. It is if that accounts for more of the proof. `made` is the entry with the deletion
// made, at byte `at`.
pub fn Request.is_left_in(self, text: Str, core: Span, made: Str, at: Size) -> Bool {
  gain = wording.gain_if_left(text, core, made, at)
  if gain != 0 { return gain > 0 }
  wording.places(text, @old_wording).size > wording.places(made, @old_wording).size
}

// Whether it only adds to its old wording, and a text has that with the addition.
pub fn Request.is_added_in(self, text: Str) -> Bool {
  claim if result { text.contains(@replacement) }

  @replacement.contains(@old_wording) and not wording.places(text, @replacement).is_empty()
}

// The wording that it adds at either end of its core, whatever it changes in between.
pub fn Request.additions(self) -> List<Difference> {
  (from, to) = (@old_core(), @new_core())
  [wording.difference_at_start(from, to), wording.difference_at_end(from, to)].filter(
    run => run.before.is_empty() and not run.after.is_empty()
  )
}

// Whether one of its edits rewrites some wording as more clauses. Then there's no telling which of
// them is the new one.
fn Request.multiplies(self, run: Difference) -> Bool {
  (from, to) = (run.before.of(@old_core()), run.after.of(@new_core()))
  not from.is_empty() and clauses.split(to).size > max(clauses.split(from).size, 1)
}

pub fn Request.adds_wording(self) -> Bool {
  core = Span { start: @lead(), end: @old_wording.size - @trail() }
  not @gaps_in(@old_wording, core).is_empty()
}

// The places where it adds wording, or may, in a text in which its old core has this span.
pub fn Request.gaps_in(self, text: Str, core: Span) -> List<Span> {
  var gaps = @additions().map(run => {
    clauses.gap_for(run.after.of(@new_core()), text, core.start + run.before.start)
  })

  (from, to) = (@old_core(), @new_core())
  Span { start, end } = clauses.around(text, core)
  if @multiplies(wording.difference_at_start(from, to)) {
    gaps.push(Span { start, end: core.start })
  }

  if @multiplies(wording.difference_at_end(from, to)) { gaps.push(Span { start: core.end, end }) }
  gaps
}

// How many more copies of some wording the replacement has than the old wording.
pub fn Request.copies_added(self, of: Str) -> Int {
  max(wording.places(@replacement, of).size - wording.places(@old_wording, of).size, 0)
}

// What a deletion takes out could start earlier, if it ends as the characters before it do. This
// returns each stretch of the old wording that it could be, starting with the core.
pub fn Request.deleted_spans(self) -> List<Span> {
  size = @old_core().size
  var found = List<Span>()
  for start in reverse 0..=@lead() {
    if not @old_wording.is_boundary(start) { continue }
    if @old_wording.bytes[start + size..] != @replacement.bytes[start..] { break }
    found.push(Span { start, end: start + size })
  }

  found
}

pub spec fn Request.has_some_deleted(self, text: Str) -> Bool {
  text.contains(@old_wording) or @deleted_spans().any(span => text.contains(span.of(@old_wording)))
}

// What a proof shows of a correction, whatever is in its place.
pub type Evidence =
  | place_alone
  | entry_left_out   // It closes nothing, though a deletion's wording is gone with the rest.
  | wording_left_in  // It still has what a deletion was to take out.

// Whether a correction that's exactly in its place counts as done.
pub fn Evidence.allows_done(self, was_done: Bool) -> Bool {
  self == :place_alone or (self == :entry_left_out and was_done)
}

// The printer has to work on a correction while it's open.
pub table Status | is_open: Bool {
  pending        | true  // No proof of its entry has come since it was requested.
  missed         | true
  partly_done    | true
  done           | false
  waiting        | false  // It conflicts with another, until an editor decides.
  rejected       | false
  superseded     | false  // An editor upheld a rival, or ruled in new wording.
}

pub Status is Json
pub Status is Row

// Whether each new proof is checked against it.
pub fn Status.is_followed(self) -> Bool { self is not :rejected | :superseded }

pub type Correction {
  pub readonly id: Int,
  pub readonly request: Request,
  pub readonly cause: Cause,
  pub readonly status: Status = :pending,
  pub readonly rivals: List<Int> = [],  // The corrections that it conflicts with.
  pub readonly has_closed: Bool = false,
  pub readonly worked_in: Round? = none,  // The first round in which the printer changed it.
}
  // The printer is never asked for a correction that conflicts with another.
  claim if @status.is_open { @rivals.is_empty() }
  // Nothing waits without a reason.
  claim if @status == :waiting { not @rivals.is_empty() }
  // So it counts as reopened if it's ever anything else.
  claim if @status == :done { @has_closed }

pub Correction is Row

pub fn Correction.new(id: Int, take request: Request, cause: Cause) -> Correction {
  Correction { id, request, cause }
}

pub fn Correction.is_reopened(self) -> Bool {
  @has_closed and (@status.is_open or @status == :waiting)
}

// Whether the printer has worked on it, and it has never closed.
pub fn Correction.is_unfinished(self) -> Bool { @worked_in is not none and not @has_closed }

// An addition that waits could replace what's printed in its place or go beside that, so no other
// request is known to have the same result.
pub fn Correction.may_go_beside(self, printed: Span) -> Bool {
  @status == :waiting and @request.old_core().is_empty() and not printed.is_empty()
}

// Whether it's the same correction, with the same payer and the same work done on it.
pub spec fn Correction.has_history_of(self, other: Correction) -> Bool {
  @id == other.id
    and @request == other.request
    and @cause == other.cause
    and @has_closed == other.has_closed
    and @worked_in == other.worked_in
}

// A correction that's done stays done, for as long as the proofs keep it.
pub fn Correction.add_rival(edit self, rival: Int) {
  claim @rivals == old @rivals + [rival] and @has_history_of(old self)
  claim @status == if (old @status).is_open { :waiting } else { old @status }

  @rivals.push(rival)
  if @status.is_open { @status = :waiting }
}

// Forgets the rivals that an editor has set aside. If none is left, it stops waiting, and it's done
// at once if the latest proof has it.
pub fn Correction.drop_rivals(
  edit self,
  gone: [Int],
  text: Str,
  core: Span,
  evidence: Evidence,
  round: Round,
) {
  claim @rivals == (old @rivals).filter(id => not gone.has(id))
  claim if old @status != :waiting {
    @status == old @status
  } else if @rivals.is_empty() {
    @status
      == if @request.stands(text, core) and evidence == :place_alone { :done } else { :pending }
  } else {
    @status == :waiting
  }

  claim @worked_in
    == if old @worked_in is none and old @status == :waiting and @status == :done {
      some(round)
    } else {
      old @worked_in
    }

  claim @id == old @id and @request == old @request and @cause == old @cause

  @rivals = @rivals.filter(id => not gone.has(id))
  if @status != :waiting or not @rivals.is_empty() { return }

  @status = :pending
  if @request.stands(text, core) and evidence == :place_alone { @set_status(:done, round) }
}

// A ruling keeps it with these others, in wordings that stay clear of their changes.
pub fn Correction.keep(edit self, take cut: Request, named: [Int]) {
  @request = cut
  @rivals = @rivals.filter(id => not named.has(id))
  if @status == :waiting and @rivals.is_empty() { @status = :pending }
}

pub fn Correction.reject(edit self) {
  @status = :rejected
  @rivals = []
}

pub fn Correction.supersede(edit self) {
  @status = :superseded
  @rivals = []
}

// Takes the status that a new proof gives it. `core` is where its core is in that proof.
pub fn Correction.check(edit self, text: Str, core: Span, evidence: Evidence, round: Round) {
  claim if old @status == :waiting {
    self == old self
  } else {
    (@status == :done)
      == (@request.is_set(text, core.start, core.end)
        and evidence.allows_done(old @status == :done))
  }

  // Leaving a deletion's wording in is no work on it, so no bill can charge for that.
  claim if evidence == :wording_left_in {
    @status is :missed | :waiting and @worked_in == old @worked_in
  }

  claim if old @has_closed { @has_closed }
  claim @worked_in
    == if old @worked_in is none and @status is :done | :partly_done {
      some(round)
    } else {
      old @worked_in
    }

  claim if @has_closed and @status != :done { @is_reopened() }
  claim @id == old @id
    and @request == old @request
    and @cause == old @cause
    and @rivals == old @rivals

  if @status == :waiting { return }

  status: Status = if @request.stands(text, core) and evidence.allows_done(@status == :done) {
    :done
  } else if not @rivals.is_empty() {
    :waiting
  } else if text.is_empty()
      or evidence == :wording_left_in
      or core.of(text) == @request.old_core() {
    :missed
  } else {
    :partly_done
  }

  @set_status(status, round)
}

fn Correction.set_status(edit self, status: Status, round: Round) {
  proved require if status.is_open { @rivals.is_empty() }
  proved require if status == :waiting { not @rivals.is_empty() }

  @status = status
  if status == :done { @has_closed = true }
  if status is :done | :partly_done and @worked_in is none { @worked_in = round }
}
