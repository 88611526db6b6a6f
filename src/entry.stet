// One entry of the book, with the corrections that are being followed in it.
part entry_rulings

import error
import ./cause { Cause }
import ./collation { Change, Collation, Standing }
import ./correction { Correction, Evidence, Request, Round, Status }
import ./edit_distance
import ./wording { Span }

// Following an entry's corrections can take time in proportion to the square of its size.
pub const max_chars = 4_000
pub const max_corrections = 200

// An entry that a whole proof leaves out has an empty text.
pub type Entry {
  pub readonly printed: Text,
  pub readonly collation: Collation,
  pub readonly corrections: List<Correction> = [],
}
  // The passages that places and changes are found in add up to the latest proof.
  claim @printed == @collation.printed_text()
  // No correction is done unless the latest proof has its replacement.
  claim every each in @corrections {
    if each.status == :done { @printed.contains(each.request.replacement) }
  }

pub fn Entry.new(manuscript: Str) -> Entry {
  claim result.printed == manuscript and result.agreed() == manuscript

  Entry { printed: manuscript, collation: Collation(manuscript) }
}

pub spec fn Entry.agreed(self) -> [u8] { @collation.agreed_text() }

spec fn is_newly_done(correction: Correction, before: [Correction]) -> Bool {
  correction.status == :done
    and not any was in before { was.id == correction.id and was.status == :done }
}

spec fn Entry.has_closed_one_since(self, before: Entry) -> Bool {
  any each in @corrections { is_newly_done(each, before.corrections) }
}

// Puts together an entry that was saved in parts.
pub fn Entry.restore(take collation: Collation, take corrections: List<Correction>) -> Entry {
  printed = collation.printed()
  if corrections.any(
    each => each.status == :done and not printed.contains(each.request.replacement)
  ) {
    panic("a saved correction is done, but its entry doesn't have it")
  }

  Entry { printed, collation, corrections }
}

// ## Requests

pub table Refusal      | message: error.Sentence {
  no_change            | "the replacement is the same as the old wording"
  wording_not_found    | "the entry doesn't have that wording in the latest proof"
  wording_ambiguous    | "that wording could mean several places in the entry, so quote more of it"
  already_printed      | "the entry already has the replacement there"
  entry_too_long       | "the entry would be too long"
  no_conflict          | "the correction doesn't conflict with another"
  same_place           | "two of the corrections change the same place, so they need new wording"
  already_done         | "the correction is done, so request another to undo it"
  already_decided      | "the correction has been rejected or superseded"
  already_requested    | "another correction already asks for the same result"
  no_such_change       | "the latest proof doesn't have that unrequested change"
  too_many_corrections | "the entry has too many corrections"
}

pub fn Refusal.to_error(self) -> error.Error {
  error.new(if self == :no_change { 400 } else { 409 }, @message, code: "{self}")
}

// A request, where its core is in the printed text, and the bytes that it quotes on each side.
data Placed { request: Request, core: Span, lead: Size, trail: Size }

fn Placed.new(take request: Request, core: Span) -> Placed {
  Placed { core, lead: request.lead(), trail: request.trail(), request }
}

spec fn is_rivaled(now: Correction, was: Correction, rival: Int) -> Bool {
  now.has_history_of(was)
    and now.rivals == was.rivals + [rival]
    and now.status == if was.status.is_open { :waiting } else { was.status }
}

// Whether two stretches of a text are the same place, or have a byte in common, or one is a point
// inside the other.
spec fn clash(start: Int, end: Int, other_start: Int, other_end: Int) -> Bool {
  (start == other_start and end == other_end)
    or max(start, other_start) < min(end, other_end)
    or other_start < start <= end < other_end
    or start < other_start <= other_end < end
}

// Adds a correction with this id. If an unfinished one already asks for the same result, nothing is
// added. Returns the id of the correction that stands for the request.
pub fn Entry.request(edit self, id: Int, request: Request) -> Int {
  claim @printed == old @printed and @collation.reads_as(old @collation)

  // A request that's refused, or that repeats another, changes nothing.
  claim if @corrections.size == (old @corrections).size { self == old self }
  claim if fails { self == old self }
  claim if succeeds { @corrections.any(each => each.id == result) }

  // An entry's first request is taken, if it has a place and there's room for it, unless its
  // replacement is there already and it puts no wording back.
  claim if (old @corrections).is_empty()
      and place(@printed, request) returns placed
      and (not request.is_added_in(@printed)
        or (old self).puts_wording_back(placed.applied_to(@printed)))
      and placed.applied_to(@printed).char_count() <= max_chars {
    succeeds and @corrections.size == 1 and @corrections[0].status == :pending
  }

  // A request never closes, reopens or drops a correction. At most it makes one wait.
  claim (old @corrections).size <= @corrections.size <= (old @corrections).size + 1
  claim every at, was in old @corrections {
    @corrections[at] == was or is_rivaled(@corrections[at], was, id)
  }

  // Two requests for the same characters are rivals, so the printer gets neither.
  claim if @corrections.get((old @corrections).size) is some(added) {
    added.id == id
      and added.request == request
      and added.worked_in is none
      and added.status == if added.rivals.is_empty() { :pending } else { :waiting }
  }

  claim if @corrections.get((old @corrections).size) is some(added)
      and not (old @collation).has_mark(id) {
    every at, was in old @corrections {
      if clash(
        @collation.start_of(id),
        @collation.end_of(id),
        (old @collation).standing_of(was).core.start,
        (old @collation).standing_of(was).core.end,
      ) {
        added.rivals.has(was.id) and @corrections[at].rivals.has(id)
      }
    }
  }

  // Who pays goes by the texts as they were, and by what the request would make of the latest
  // proof.
  claim if @corrections.get((old @corrections).size) is some(added)
      and place(@printed, request) returns placed {
    added.cause == (old self).cause_of_change_to(placed.applied_to(@printed))
  }

  // A new correction is followed at the one place that has its old wording.
  claim if @corrections.size > (old @corrections).size and not (old @collation).has_mark(id) {
    is_its_place(@printed, request, @collation.start_of(id), @collation.end_of(id))
  }

  new = place(@printed, request)
  wanted = new.applied_to(@printed)

  // Someone who reads an older proof would otherwise have an addition made twice.
  if request.is_added_in(@printed) and not @puts_wording_back(wanted) {
    fail Refusal.already_printed
  }

  others = @corrections.map(other => {
    Standing { core, lead, trail } = @collation.standing_of(other)
    Placed { request: other.request, core, lead, trail }
  })

  for at, other in others {
    if other.applied_to(@printed) == wanted and not @corrections[at].may_go_beside(other.core) {
      return @corrections[at].id
    }
  }

  if others.size >= max_corrections { fail Refusal.too_many_corrections }
  growth = others.sum(other => max(other.growth(@printed), 0))
  if wanted.char_count() + growth > max_chars { fail Refusal.entry_too_long }

  added = Correction(id, request, @cause_of_change_to(wanted))
  @collation.mark(id, new.core, request)
  is_rival = List.filled_by(others.size, at => {
    @collation.share_a_passage(id, @corrections[at].id)
      or conflict(@printed, new, others[at])
      or @collation.add_in_one_gap(@corrections[at], added)
  })

  add_among_rivals(edit @corrections, added, is_rival)
  id
}

fn Entry.cause_of_change_to(self, wanted: Str) -> Cause {
  claim result == cause.of(@collation, @unfinished_work(), @printed, wanted)

  // These would fail if that had the texts in the wrong order.
  claim @is_fair(result, wanted)
  claim if wanted != @printed and wanted == @intended() { result == :printer_error }
  claim if wanted != @printed
      and edit_distance.is_no_further(
        @collation.agreed().char_list(),
        @printed.char_list(),
        wanted.char_list(),
      ) {
    result == :printer_error
  }

  proof utf8_back(wanted.bytes, @printed.bytes)

  cause.of(@collation, @unfinished_work(), @printed, wanted)
}

// The printer pays to restore the clan's text, and the clan to change an entry that's right and has
// no unfinished or spoiled work.
spec fn Entry.is_fair(self, why: Cause, wanted: Str) -> Bool {
  is_right = @printed == @agreed()
    and @printed == @collation.remembered()
    and @collation.misprints.is_empty()
    and every each in @corrections { each.worked_in is none or each.has_closed }
  (if wanted != @printed and wanted == @agreed() { why == :printer_error })
    and (if is_right { why == :alteration })
}

fn Entry.puts_wording_back(self, wanted: Str) -> Bool {
  cause.puts_wording_back(@collation.agreed(), @intended(), @printed, wanted)
}

fn Entry.intended(self) -> Text { @collation.intended(@unfinished_work()) }

fn add_among_rivals(edit corrections: List<Correction>, take added: Correction, is_rival: [Bool]) {
  require is_rival.size == corrections.size, added.status == :pending, added.rivals.is_empty()
  spec size = is_rival.size
  claim corrections.size == size + 1 and corrections[size].has_history_of(old added)
  claim corrections[size].status
    == if corrections[size].rivals.is_empty() { :pending } else { :waiting }
  claim corrections[size].rivals.size == is_rival.count(each => each)
  claim every at, was in old corrections {
    if is_rival[at] {
      is_rivaled(corrections[at], was, (old added).id) and corrections[size].rivals.has(was.id)
    } else {
      corrections[at] == was
    }
  }

  for at, edit other in corrections {
    if not is_rival[at] { continue }
    other.add_rival(added.id)
    added.add_rival(other.id)
  }

  corrections.push(added)
}

fn Entry.unfinished_work(self) -> List<Correction> {
  @corrections.filter(each => each.is_unfinished())
}

// Whether the text has the old wording just once, with its core from `start` to `end`.
spec fn is_its_place(text: Str, request: Request, start: Int, end: Int) -> Bool {
  at = start - request.lead()
  end == start + request.old_core().size
    and end <= text.size
    and appears_at(text.bytes, request.old_wording.bytes, at)
    and every other in 0..=text.size {
      if text.is_boundary(other) and wording.is_at(text, request.old_wording, other) { other == at }
    }
}

fn place(text: Str, request: Request) -> Placed {
  claim if succeeds {
    result.request == request and is_its_place(text, request, result.core.start, result.core.end)
  }

  // Any change to wording that occurs once has a place.
  claim if request.old_wording != request.replacement
      and wording.places(text, request.old_wording).size == 1 {
    succeeds
  }

  if request.old_wording == request.replacement { fail Refusal.no_change }

  places = wording.places(text, request.old_wording)
  if places.is_empty() { fail Refusal.wording_not_found }
  [start] = places else fail Refusal.wording_ambiguous

  core_start = start + request.lead()
  Placed(request, Span { start: core_start, end: core_start + request.old_core().size })
}

fn Placed.applied_to(self, text: Str) -> Text { @core.replaced_in(text, @request.new_core()) }

// How many characters longer the text gets.
fn Placed.growth(self, text: Str) -> Int {
  @request.new_core().char_count() - @core.of(text).char_count()
}

// The core, with the characters that are quoted around it.
fn Placed.quote(self) -> Span {
  Span { start: max(@core.start - @lead, 0), end: @core.end + @trail }
}

spec fn Placed.is_clear_of(self, other: Placed) -> Bool {
  @core.end <= other.core.start - other.lead or @core.start >= other.core.end + other.trail
}

// Two requests conflict if they change the same place, or if one changes what the other quotes.
fn conflict(text: Str, a: Placed, b: Placed) -> Bool {
  claim if clash(a.core.start, a.core.end, b.core.start, b.core.end) { result }

  // Requests that keep clear of what each other quote don't hold each other up.
  claim if a.is_clear_of(b) and b.is_clear_of(a) and a.core != b.core { not result }

  a.core == b.core or a.core.overlaps(b.core) or a.disturbs(b, text) or b.disturbs(a, text)
}

// It's no disturbance to put back what the other quotes, after the printer has spoiled it.
fn Placed.disturbs(self, other: Placed, text: Str) -> Bool {
  if @core.of(text) == @request.new_core() or not @core.overlaps(other.quote()) { return false }
  if other.fits_alone(text) { return true }
  not if @core.end <= other.core.start {
    fit_together(text, self, other)
  } else {
    fit_together(text, other, self)
  }
}

fn Placed.fits_alone(self, text: Str) -> Bool { @stands_at(@applied_to(text), @core.start) }

fn fit_together(text: Str, first: Placed, second: Placed) -> Bool {
  both = first.applied_to(second.applied_to(text))
  second_start =
    first.core.start + first.request.new_core().size + second.core.start - first.core.end
  first.stands_at(both, first.core.start) and second.stands_at(both, second_start)
}

fn Placed.stands_at(self, text: Str, core_start: Size) -> Bool {
  @request.stands(text, Span { start: core_start, end: core_start + @request.new_core().size })
}

// ## Proofs

// Whether a text is the latest proof with every open correction made, and has all that this one
// quotes.
spec fn Entry.is_carried_out(self, own: Correction, text: Str) -> Bool {
  open = @corrections.filter(each => each.status.is_open)
  start = @collation.start_with_made(open, own.id)
  text == @collation.with_made(open)
    and @collation.has_own_passage(own, open)
    and own.request.is_set(text, start, start + own.request.new_core().size)
}

fn Entry.is_left_out_of(self, text: Str) -> Bool {
  @collation.is_left_out(text, made: @corrections.filter(each => each.status.is_open))
}

// The collation once it has a new proof, before anything closes.
spec fn Entry.reprinted(self, text: Str) -> Collation {
  var collation = copy @collation
  collation.reprint(text, @corrections)
  collation
}

// Whether it's a deletion, and a new proof still has what it was to take out.
spec fn Entry.is_left_in(self, own: Correction, text: Str) -> Bool {
  @reprinted(text).keeps_deleted(own, @corrections)
}

fn evidence_for(
  own: Correction,
  collation: Collation,
  all: [Correction],
  is_left_out: Bool,
) -> Evidence {
  if collation.keeps_deleted(own, all) { return :wording_left_in }
  if is_left_out { :entry_left_out } else { :place_alone }
}

// Checks each correction against the entry's text in a new proof.
pub fn Entry.take_proof(edit self, text: Str, round: Round) {
  claim @printed == text
  claim @corrections.size == (old @corrections).size

  // The printer can't change the clan's text, except by carrying out a correction.
  claim @agreed() == (old self).agreed() or @has_closed_one_since(old self)

  // Any other correction is done just when the proof has it exactly, in its own place. But a
  // proof that leaves the entry out closes none, and a deletion's wording has to be gone.
  claim every at, was in old @corrections {
    if was.status != :waiting {
      (@corrections[at].status == :done)
        == (was.request.is_set(text, @collation.start_of(was.id), @collation.end_of(was.id))
          and (was.status == :done or not (old self).is_left_out_of(text))
          and not (old self).is_left_in(was, text))
    }
  }

  // A deletion isn't done, or charged for, by a proof with an unwanted copy of its old wording.
  claim every at, was in old @corrections {
    if was.request.new_core().is_empty()
        and (old self).reprinted(text).has_spare(was.request.old_wording, was, old @corrections) {
      @corrections[at].status != :done and @corrections[at].worked_in == was.worked_in
    }
  }

  // That place is the right one, if the printer has made every open correction and no other change.
  claim every at, was in old @corrections {
    if was.status.is_open and text != old @printed and (old self).is_carried_out(was, text) {
      @corrections[at].status == :done or (old self).is_left_in(was, text)
    }
  }

  // No proof changes who pays for a correction, or wipes out what the printer owes.
  claim every at, was in old @corrections { @corrections[at].cause == was.cause }
  claim @collation.remembered() == (old @collation).remembered()
    or @has_closed_one_since(old self)
    or (old @corrections).any(each => each.status == :waiting)

  // No proof settles a conflict.
  claim every at, was in old @corrections {
    if was.status == :waiting { @corrections[at] == was }
  }

  // A correction that has closed reopens if the proof doesn't have its replacement.
  claim every at, was in old @corrections {
    if was.has_closed and not text.contains(was.request.replacement) {
      @corrections[at].is_reopened()
    }
  }

  spoiled = @spoiled_while_waiting(text)
  is_left_out = @is_left_out_of(text)
  already_noted = if text == @printed {
    @corrections.filter(each => each.status == :partly_done).map(each => each.id)
  } else {
    []
  }

  @collation.reprint(text, @corrections)
  were_done = done_ids(@corrections)
  @printed = text
  evidence = @corrections.map(each => {
    if each.status == :waiting { return Evidence.place_alone }
    evidence_for(each, @collation, @corrections, is_left_out)
  })

  // This, and the step on `has_spare` below, save the claim on deletions a long search.
  prove every at, each in @corrections {
    if each.status != :waiting
        and each.request.new_core().is_empty()
        and @collation.has_spare(each.request.old_wording, each, @corrections) {
      evidence[at] == :wording_left_in
    }
  }

  for at, edit each in @corrections {
    each.check(text, @collation.span_of(each.id), evidence[at], round)
  }

  spec checked = @collation
  prove every at, was in old @corrections {
    @corrections[at].id == was.id
      and if was.status != :waiting {
        (@corrections[at].status == :done)
          == (was.request.is_set(text, checked.start_of(was.id), checked.end_of(was.id))
            and evidence[at].allows_done(was.status == :done))
      }
  }

  prove every at, was in old @corrections {
    if was.request.new_core().is_empty()
        and checked.has_spare(was.request.old_wording, was, old @corrections) {
      @corrections[at].status != :done and @corrections[at].worked_in == was.worked_in
    }
  }

  just_closed = closed(@corrections, were_done)
  prove just_closed.is_empty() or any each in @corrections { is_newly_done(each, old @corrections) }

  for each in @corrections {
    is_spoiled = (each.status == :partly_done and not each.has_closed) or spoiled.has(each)
    if is_spoiled and not already_noted.has(each.id) { @collation.note_misprints(each) }
  }

  @collation.close(just_closed)
  @collation.remember(spoiled)
  prove every was in old @corrections {
    @collation.start_of(was.id) == checked.start_of(was.id)
      and @collation.end_of(was.id) == checked.end_of(was.id)
  } by {
    collation.same_places(@collation, checked, was.id)
  }
}

// How much of a correction's edits a new text has, and how much it lacks, in bytes.
data Attempt { correction: Correction, made: Int, left: Int }

// A tie goes by the wording, so that the order of the requests doesn't matter.
fn Attempt.rank(self) -> (Int, Int, Text, Text) {
  (-@made, @left, @correction.request.replacement, @correction.request.old_wording)
}

// A proof doesn't check a request that waits, but the printer may have had it before its rival
// came. Of rivals, it has worked on the one that the new text has the most of.
fn Entry.spoiled_while_waiting(self, text: Str) -> List<Correction> {
  claim result.is_empty() or @corrections.any(each => each.status == :waiting)

  waiting = @corrections.filter(each => each.status == :waiting and each.worked_in is none)
  if waiting.is_empty() or text.is_empty() or text == @printed { return [] }

  attempts = waiting.filter_map(each => {
    is_addition = each.request.old_core().is_empty()
    core = if is_addition { @collation.standing_of(each).core } else { @collation.span_of(each.id) }
    attempt_at(each, core, @printed, text)
  })

  var taken = @unfinished_work().map(each => each.id), spoiled = List<Correction>()
  for Attempt { correction, left, .. } in attempts.sorted_by(each => each.rank()) {
    if correction.rivals.any(id => taken.has(id)) { continue }
    taken.push(correction.id)
    if left > 0 { spoiled.push(correction) }
  }

  spoiled
}

// It's none unless the text has begun to change from the old wording to the replacement. An
// addition has no old wording, so it may also come in place of whatever was set there.
fn attempt_at(correction: Correction, core: Span, before: Str, text: Str) -> Attempt? {
  is_as_it_was = core.of(before) == correction.request.old_core()
  if not is_as_it_was and not correction.request.old_core().is_empty() { return none }

  wanted = core.replaced_in(before, correction.request.new_core())
  (asked, made) =
    (wording.edits_between(before, wanted), wording.edits_shared(before, wanted, text))

  // Any misprint loses some of the old characters, so that alone is work only on a deletion.
  is_deletion = is_as_it_was and asked == before.size - wanted.size
  lost = wording.edits_shared(before, core.replaced_in(before, ""), text)
  if made <= if is_deletion { 0 } else { lost } { return none }
  Attempt { correction, made, left: asked - made }
}

fn done_ids(corrections: [Correction]) -> List<Int> {
  claim every each in corrections {
    if each.status == :done { result.has(each.id) }
  }

  corrections.filter(each => each.status == :done).map(each => each.id)
}

fn closed(corrections: [Correction], were_done: [Int]) -> List<Correction> {
  corrections.filter(each => each.status == :done and not were_done.has(each.id))
}

// ## An editor's decisions
// Each returns the corrections that it sets aside, which the entry no longer follows. `round` is
// that of the latest proof.

// Whether this is the entry `before`, with just those corrections gone from it and from its
// conflicts.
spec fn Entry.follows(self, before: Entry, without: [Int]) -> Bool {
  kept = before.corrections.filter(each => not without.has(each.id))
  @printed == before.printed
    and (@agreed() == before.agreed() or @has_closed_one_since(before))
    and @corrections.size == kept.size
    and every at, was in kept { is_relieved(@corrections[at], was, without) }
}

// Only a correction that waited gets a new status, and only once it has no rival left.
spec fn is_relieved(now: Correction, was: Correction, gone: [Int]) -> Bool {
  now.id == was.id
    and now.request == was.request
    and now.cause == was.cause
    and now.rivals == was.rivals.filter(id => not gone.has(id))
    and if was.status == :waiting and now.rivals.is_empty() {
      now.status is :done | :pending
    } else {
      now.status == was.status
    }
}

// They keep what decides who pays for them.
spec fn are_set_aside(now: [Correction], all: [Correction], ids: [Int], status: Status) -> Bool {
  gone = all.filter(each => ids.has(each.id))
  now.size == gone.size
    and every at, was in gone { now[at].has_history_of(was) and now[at].status == status }
}

// Settles a conflict in favor of one correction.
pub fn Entry.uphold(edit self, id: Int, round: Round) -> List<Correction> {
  spec chosen = (old @corrections).first_where(each => each.id == id)
  claim succeeds == (chosen is some(found) and not found.rivals.is_empty())
  claim if fails { self == old self }
  claim if succeeds and chosen is some(found) {
    @follows(old self, without: found.rivals)
      and are_set_aside(result, old @corrections, found.rivals, :superseded)
  }

  upheld = @corrections.first_where(each => each.id == id) else fail Refusal.already_decided
  if upheld.rivals.is_empty() { fail Refusal.no_conflict }

  var rivals = @set_aside(copy upheld.rivals, round)
  for edit rival in rivals { rival.supersede() }
  rivals
}

pub fn Entry.reject(edit self, id: Int, round: Round) -> List<Correction> {
  spec chosen = (old @corrections).first_where(each => each.id == id)
  claim succeeds == (chosen is some(each) and each.status != :done)
  claim if fails { self == old self }
  claim if succeeds {
    @follows(old self, without: [id]) and are_set_aside(result, old @corrections, [id], :rejected)
  }

  found = @corrections.first_where(each => each.id == id) else fail Refusal.already_decided
  if found.status == :done { fail Refusal.already_done }

  var rejected = @set_aside([id], round)
  for edit each in rejected { each.reject() }
  rejected
}

fn Entry.unfinished_among(self, ids: [Int]) -> List<Correction> {
  claim every each in @corrections {
    if ids.has(each.id) and each.worked_in is not none and not each.has_closed { result.has(each) }
  }

  @unfinished_work().filter(each => ids.has(each.id))
}

fn Entry.set_aside(edit self, ids: [Int], round: Round) -> List<Correction> {
  claim @follows(old self, without: ids)
  claim result == (old @corrections).filter(each => ids.has(each.id))

  // What the printer has worked on stays in the intended text.
  spec unfinished = (old self).unfinished_among(ids)
  claim @has_closed_one_since(old self)
    or @collation.remembered()
      == if unfinished.is_empty() {
        (old @collation).remembered()
      } else {
        (old @collation).intended(unfinished).bytes
      }

  @collation.remember(@unfinished_among(ids))
  spec remembered = @collation.remembered()
  gone = @corrections.filter(each => ids.has(each.id))
  @corrections.retain(each => not ids.has(each.id))
  @collation.unmark(ids)
  were_done = done_ids(@corrections)
  unopposed = @corrections.filter(each => each.rivals.all(id => ids.has(id)))
  is_left_out = @collation.is_left_out(@printed, made: unopposed)
  spec kept = @corrections
  for at in 0..@corrections.size {
    invariant @agreed() == (old self).agreed() and @collation.remembered() == remembered
    invariant @corrections.size == kept.size and @corrections[at..] == kept[at..]
    invariant every other in 0..at { is_relieved(@corrections[other], kept[other], ids) }

    each = @corrections[at]
    is_freed = each.status == :waiting and each.rivals.all(id => ids.has(id))
    if is_freed { @collation.free(each, @corrections) }

    core = @collation.span_of(each.id)
    evidence: Evidence = if is_freed {
      evidence_for(each, @collation, @corrections, is_left_out)
    } else {
      :place_alone
    }

    @corrections[at].drop_rivals(ids, @printed, core, evidence, round)
  }

  prove every each in @corrections { not ids.has(each.id) }
  prove every was in old @corrections {
    if was.status == :done and not ids.has(was.id) { were_done.has(was.id) }
  }

  @collation.close(closed(@corrections, were_done))
  gone
}

// ## Unrequested changes

// What's in an open correction's passage is reported as that correction's status instead.
fn Entry.open_ids(self) -> List<Int> {
  @corrections.filter(each => each.status.is_open).map(each => each.id)
}

pub fn Entry.unrequested_changes(self) -> List<Change> {
  // Only an open correction can keep a difference from being listed.
  claim if result.is_empty() and not @corrections.any(each => each.status.is_open) {
    @printed == @agreed()
  }

  @collation.changes(except: @open_ids())
}

// An editor keeps a change that the printer made, which is from then on the clan's own wording.
pub fn Entry.accept(edit self, change: Change) {
  spec was = (old self).agreed()
  claim @printed == old @printed and @corrections == old @corrections

  // Any change that's listed can be accepted, and the agreed text then has just that made in it.
  claim succeeds == (old self).unrequested_changes().has(change)
  claim if succeeds {
    any at in 0..=was.size { change.makes(was, at, @agreed()) }
  } else {
    self == old self
  }

  if not @collation.accept(change, except: @open_ids()) { fail Refusal.no_such_change }
}
