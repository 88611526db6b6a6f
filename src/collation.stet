// One entry's two texts side by side: the one that the clan has agreed to, and the one in the
// latest proof. The agreed text is the manuscript, with each correction that has closed and each
// change that an editor has accepted. Wherever else they differ, that's the printer's doing.
//
// Both are cut into the same passages, so that a correction keeps its place from proof to proof,
// even through one that drops the whole entry.
//
// A third text, the intended one, also has each correction that the printer has worked on but not
// closed. It shows what the printer left out of those or left in, and only decides who pays.
part collation_marking, collation_waiting, collation_freeing
part collation_reprinting, collation_deletions, collation_closing
part collation_gaps, collation_lemmas, collation_rulings

import json { Json }
import ./adoption { Site }
import ./align { Part }
import ./clauses
import ./correction { Correction, Request }
import ./doubling
import ./misprints { Misprints }
import ./settlement { Settlement, Stretch }
import ./wording { Span }

// `marks` has the ids of the corrections that change this passage. A correction's passages are next
// to each other, and it has only one unless another's overlap it. There's an unmarked passage,
// which may be empty, on each side of a run of marked ones.
data Passage { agreed: Text, printed: Text, marks: List<Int> = [] }

// The printed text in which some corrections were marked. Rivals' passages draw characters from
// each other, so this is what says where one of them belongs once the others have gone.
data Origin {
  printed: Text,
  places: List<Place>,
  was_agreed: Bool = false,  // The agreed text was the same, when the first of them was marked.
}

// `agreed` is the part of the agreed text that the correction would have replaced then.
data Place {
  id: Int,
  span: Span,
  agreed: Text,
  // A ruling's new wording has the first until it closes, and then the agreed text that it got.
  to_settle: Settlement? = none,
  settled_as: Text? = none,
}

fn Origin.ids(self) -> List<Int> { @places.map(place => place.id) }

pub type Collation {
  passages: List<Passage>,
  // The agreed text with the unfinished corrections that were remembered, if that differs from it.
  owed: Text? = none,
  origins: List<Origin> = [],  // There's none for a correction that an earlier build marked.
  pub readonly misprints: Misprints = Misprints.new(),
  is_cut_by_clauses: Bool = false,  // An earlier build went by characters alone.
} where not passages.is_empty()

pub Collation is Json { is_saved = true }

pub fn Collation.new(manuscript: Str) -> Collation {
  claim result.agreed_text() == manuscript and result.printed_text() == manuscript

  Collation {
    passages: [Passage { agreed: manuscript, printed: manuscript }],
    is_cut_by_clauses: true,
  }
}

spec fn agreed_of(passages: [Passage]) -> [u8] { passages.flat_map(each => each.agreed.bytes) }

spec fn printed_of(passages: [Passage]) -> [u8] { passages.flat_map(each => each.printed.bytes) }

pub spec fn Collation.agreed_text(self) -> [u8] { agreed_of(@passages) }

pub spec fn Collation.printed_text(self) -> [u8] { printed_of(@passages) }

// Whether all three texts are the same, however they're cut.
pub spec fn Collation.reads_as(self, other: Collation) -> Bool {
  @agreed_text() == other.agreed_text()
    and @printed_text() == other.printed_text()
    and @owed == other.owed
}

// Whether the same proof is cut in the same places, for the same corrections.
pub spec fn Collation.is_cut_as(self, other: Collation) -> Bool {
  @passages.size == other.passages.size and every at in 0..@passages.size {
    @passages[at].printed == other.passages[at].printed
      and @passages[at].marks == other.passages[at].marks
  }
}

fn agreed_in(passages: [Passage]) -> Text {
  claim result == agreed_of(passages)

  var text = ""
  for passage in passages { text += passage.agreed }
  text
}

fn printed_in(passages: [Passage]) -> Text {
  claim result == printed_of(passages)

  var text = ""
  for passage in passages { text += passage.printed }
  text
}

pub fn Collation.agreed(self) -> Text {
  claim result == @agreed_text()

  agreed_in(@passages)
}

pub fn Collation.printed(self) -> Text {
  claim result == @printed_text()

  printed_in(@passages)
}

// Gives the passages from `start` on these pieces of a proof.
fn Collation.set_printed(edit self, start: Int, pieces: [Text]) {
  require 0 <= start <= @passages.size - pieces.size
  spec was = old @passages
  spec end = start + pieces.size
  claim @printed_text() == printed_of(was[..start]) + pieces.join("") + printed_of(was[end..])
  claim @agreed_text() == (old self).agreed_text() and @owed == old @owed
  claim @passages.size == was.size and every at in 0..was.size {
    @passages[at].marks == was[at].marks
      and @passages[at].agreed == was[at].agreed
      and @passages[at].printed
        == if start <= at < end { pieces[at - start] } else { was[at].printed }
  }

  for at, piece in pieces { @passages[start + at].printed = piece }

  proof splits_around(@passages, start, end)
  proof printed_as_pieces(@passages[start..end], pieces)
}

// Cuts the agreed text of a passage and its two neighbors in other places.
fn Collation.set_agreed(edit self, at: Int, before: Str, own: Str, after: Str) {
  require 1 <= at < @passages.size - 1
  proved require before.bytes + own.bytes + after.bytes == agreed_of(@passages[at - 1..at + 2])
  claim @reads_as(old self) and @is_cut_as(old self)

  @passages[at - 1].agreed = before
  @passages[at].agreed = own
  @passages[at + 1].agreed = after

  proof same_printed(@passages, old @passages)
  proof splits_around(old @passages, at - 1, at + 2)
  proof splits_around(@passages, at - 1, at + 2)
  proof same_agreed(@passages[..at - 1], (old @passages)[..at - 1])
  proof same_agreed(@passages[at + 2..], (old @passages)[at + 2..])
}

// Equal texts could otherwise be cut in different places, and seem to differ in two passages.
fn Collation.realign_if_equal(edit self) {
  claim @reads_as(old self) and @is_cut_as(old self)
  claim @agreed_text() == @printed_text() or @passages == old @passages

  if @agreed() == @printed() { @agree_to_all() }
}

fn Collation.agree_to_all(edit self) {
  claim @agreed_text() == (old self).printed_text() and @printed_text() == (old self).printed_text()
  claim @is_cut_as(old self) and @owed == old @owed

  for edit passage in @passages { passage.agreed = passage.printed }

  proof same_texts(@passages)
}

// Where each passage is in the printed text.
fn Collation.spans(self) -> List<Span> {
  claim result.size == @passages.size and every at in 0..result.size {
    result[at].start == printed_of(@passages[..at]).size
      and result[at].end == printed_of(@passages[..at + 1]).size
  }

  var spans = List<Span>(), start = 0
  for at, passage in @passages {
    invariant start == printed_of(@passages[..at]).size

    spans.push(Span { start, end: start + passage.printed.size })
    start += passage.printed.size
  }

  spans
}

pub spec fn Collation.has_mark(self, id: Int) -> Bool {
  any passage in @passages { passage.marks.has(id) }
}

// Claims search by these, and the code by `first_passage` and `last_passage`.
spec fn first_in(passages: [Passage], id: Int) -> Int? {
  passages.find_where(passage => passage.marks.has(id))
}

spec fn last_in(passages: [Passage], id: Int) -> Int? {
  passages.find_last_where(passage => passage.marks.has(id))
}

spec fn start_in(passages: [Passage], id: Int) -> Int {
  printed_of(passages[..first_in(passages, id) else 0]).size
}

spec fn end_in(passages: [Passage], id: Int) -> Int {
  last = last_in(passages, id) else return 0
  printed_of(passages[..last + 1]).size
}

pub spec fn Collation.start_of(self, id: Int) -> Int { start_in(@passages, id) }

pub spec fn Collation.end_of(self, id: Int) -> Int { end_in(@passages, id) }

fn Collation.first_passage(self, id: Int) -> Int {
  claim first_in(@passages, id) == some(result)

  @passages.find_where(passage => passage.marks.has(id)) else panic("it was never marked")
}

fn Collation.last_passage(self, id: Int) -> Int {
  claim last_in(@passages, id) == some(result)

  @passages.find_last_where(passage => passage.marks.has(id)) else panic("it was never marked")
}

// A correction whose rivals are unmarked has one passage, between two unmarked ones.
fn Collation.own_passage(self, id: Int) -> Int {
  @passages.find_where(passage => passage.marks == [id]) else panic("it still has a rival")
}

// Where the characters that a correction changes are in the printed text.
pub fn Collation.span_of(self, id: Int) -> Span {
  claim result.start == @start_of(id) and result.end == @end_of(id)

  spans = @spans()
  Span { start: spans[@first_passage(id)].start, end: spans[@last_passage(id)].end }
}

fn Collation.origin_of(self, id: Int) -> (read Origin, read Place)? {
  origin = try @origins.first_where(origin => origin.ids().has(id))
  (origin, try origin.places.first_where(place => place.id == id))
}

// The text in which a correction was requested, with it made, and the byte at which that is.
fn Collation.as_requested(self, own: Correction) -> (Text, Size)? {
  (origin, place) = try @origin_of(own.id)
  (place.span.replaced_in(origin.printed, own.request.new_core()), place.span.start)
}

// Where a correction is, if a proof is the text in which it was requested, with it made or not.
// The agreed text keeps its own cut.
fn Collation.core_by_origin(self, own: Correction, text: Str) -> Span? {
  (origin, place) = try @origin_of(own.id)
  if text == origin.printed and text != @agreed() { return place.span }

  (start, wanted) = (place.span.start, own.request.new_core())
  if text != place.span.replaced_in(origin.printed, wanted) { return none }
  Span { start, end: start + wanted.size }
}

fn Collation.is_in_one_passage(self, id: Int) -> Bool {
  @passages.count(passage => passage.marks.has(id)) == 1
}

pub fn Collation.share_a_passage(self, id: Int, other: Int) -> Bool {
  @passages.any(passage => passage.marks.has(id) and passage.marks.has(other))
}

fn Passage.owner(self, corrections: [Correction]) -> read Correction? {
  corrections.first_where(each => @marks.has(each.id))
}

fn Passage.as_wanted(self, open: [Correction], otherwise: Str) -> Text {
  if @owner(open) is some(owner) { owner.request.new_core() } else { otherwise }
}

// An earlier build could give a correction the wrong part of the agreed text, beside a slip. This
// finds that again for each one that the printer has yet to work on.
pub fn Collation.cut_by_clauses(edit self, marked: [Correction]) {
  claim @reads_as(old self)

  if replace(edit @is_cut_by_clauses, true) { return }

  for each in marked {
    if not each.status.is_open or each.worked_in is not none { continue }
    if @origin_of(each.id) is some((origin, _)) and origin.was_agreed { continue }

    at = @own_passage(each.id)
    agreed = agreed_in(@passages[at - 1..at + 2])
    site = Site(each.request, @passages[at - 1].printed, @passages[at + 1].printed)
    if @passages[at].printed != site.from or agreed == site.before + site.from + site.after {
      continue
    }

    own = site.part_of(agreed)
    @set_agreed(at, agreed[..own.start], own.of(agreed), agreed[own.end..])
    @change_place(each.id, place => place.agreed = own.of(agreed))
  }
}

// ## The intended text
// Each list of corrections here has ones that are marked, and that aren't each other's rivals.
// While `owed` is just what's printed, it already has whatever closes or is accepted. Repeated
// characters could otherwise have that made in it twice.

// The intended text, apart from the unfinished corrections that are still marked.
pub spec fn Collation.remembered(self) -> [u8] {
  if @owed is some(text) { text.bytes } else { @agreed_text() }
}

// Takes the corrections that the printer has worked on and not closed.
pub fn Collation.intended(self, unfinished: [Correction]) -> Text {
  claim if unfinished.is_empty() { result == @remembered() }

  @corrected(@owed else @agreed(), unfinished)
}

// Keeps unfinished corrections in the intended text, whatever becomes of them and their marks.
pub fn Collation.remember(edit self, unfinished: [Correction]) {
  claim if unfinished.is_empty() {
    self == old self
  } else {
    @remembered() == (old self).intended(unfinished)
  }

  claim @is_cut_as(old self)
    and @agreed_text() == (old self).agreed_text()
    and @printed_text() == (old self).printed_text()

  if not unfinished.is_empty() { @set_owed(@intended(unfinished)) }
}

// Does the same for corrections that only an earlier collation of the entry has marks for.
pub fn Collation.recall(edit self, unfinished: [Correction], earlier: Collation) {
  @set_owed(earlier.corrected(@owed else @agreed(), unfinished))
}

// Takes a correction that the latest proof spoils.
pub fn Collation.note_misprints(edit self, spoiled: Correction) {
  claim @reads_as(old self) and @is_cut_as(old self)

  (text, core) = (@printed(), @standing_of(spoiled).core)
  (wanted, at) =
    @as_requested(spoiled) else (core.replaced_in(text, spoiled.request.new_core()), core.start)
  @misprints.note(spoiled, wanted, at, text, core)
}

// Takes the wrong characters that only an earlier collation of the entry has noted.
pub fn Collation.recall_misprints(edit self, earlier: Collation, intended: Str) {
  claim @reads_as(old self)

  @misprints.recall(earlier.misprints, @printed(), intended)
}

// Returns the intended text once these have closed, or none if that's just the agreed text.
fn Collation.owed_after(self, closed: [Correction]) -> Text? {
  if @owed is some(text) and text == @printed() { return text }

  if @owed is none and not closed.any(each => @deletes_only_a_misprint(each)) { return none }
  @corrected(@owed else @agreed(), closed)
}

// The agreed characters that the misprint stood for go with it, but it was the printer who lost
// them.
fn Collation.deletes_only_a_misprint(self, closed: Correction) -> Bool {
  agreed = @passages[@own_passage(closed.id)].agreed
  closed.request.new_core().is_empty()
    and not agreed.is_empty()
    and wording.shared_span(agreed, closed.request.old_core()) is none
}

// Keeps up with an accepted change. That also settles what the printer left out or left in there,
// once no other change is left beside it.
fn Collation.follow_acceptance(edit self, accepted: Span, agreed_before: Str) {
  claim @passages == old @passages

  if @owed is none and @misprints.is_empty() { return }

  (printed, others) = (@printed(), @locate_changes([]).map(each => each.in_printed))
  @misprints.accept(accepted, others, printed)
  owed = @owed else return
  var text = if owed == printed {
    copy owed
  } else {
    wording.merged(agreed_before, owed, @agreed())
  }

  for _, run in reverse wording.differences(text, printed) {
    if run.after.touches(accepted) and not others.any(each => run.after.touches(each)) {
      text.replace_range(run.before.start, run.before.end, run.after.of(printed))
    }
  }

  @set_owed(text)
}

fn Collation.set_owed(edit self, take text: Text) {
  claim @remembered() == old text and @passages == old @passages

  @owed = if text == @agreed() { none } else { text }
}

// Makes the corrections in a version of the entry. What that has and the agreed text lacks is kept,
// unless a correction removes those very characters, so that an omission isn't forgotten.
fn Collation.corrected(self, text: Str, corrections: [Correction]) -> Text {
  claim if corrections.is_empty() { result == text }

  if corrections.is_empty() { return text }

  runs = @passages.chunks_by(passage => {
    if passage.owner(corrections) is some(owner) { [owner.id] } else { copy passage.marks }
  })

  var pieces = if text == @agreed() {
    runs.map(run => agreed_in(run))
  } else {
    align.cut(text, runs.map(run => @part_for(run, corrections)), :inside)
  }

  for at, edit piece in pieces {
    owner = runs[at][0].owner(corrections) else continue
    (from, to) = (owner.request.old_core(), owner.request.new_core())
    agreed = agreed_in(runs[at])
    made = @adopted(owner.id, from, @wording_to_agree(owner), agreed)
    piece = if owner.status == :done and @deletes_only_a_misprint(owner) {
      wording.merged(from, piece, to)
    } else if piece == agreed {
      made
    } else if agreed == from {
      wording.merged(from, piece, to)
    } else {
      // It replaces a misprint, and so also the agreed characters that the misprint stands for.
      wording.merged(agreed, wording.merged(from, piece, to), made)
    }
  }

  pieces.join("")
}

fn Collation.part_for(self, run: [Passage], corrections: [Correction]) -> Part {
  owner = run[0].owner(corrections) else {
    // What's printed in a rival addition's passage may be the correction's.
    is_its_place = corrections.any(each => @is_place_of(run[0], each.id))
    likeliest = if is_its_place { agreed_in(run) } else { printed_in(run) }
    return Part { readings: [likeliest, agreed_in(run)], is_target: false }
  }

  Part {
    readings: [owner.request.old_core(), owner.request.new_core(), agreed_in(run)],
    is_target: true,
  }
}

// ## Changes

// The proof has `printed` in place of `agreed`, after `at` characters of the entry.
pub data Change is Json { at: Size, agreed: Text, printed: Text }

// `in_agreed` is within the passage, and `in_printed` within the entry.
data Located { change: Change, passage: Size, in_agreed: Span, in_printed: Span }

spec fn Passage.is_changed(self, except: [Int]) -> Bool {
  @agreed != @printed and not @marks.any(id => except.has(id))
}

spec fn Collation.has_located(self, found: Located) -> Bool {
  found.passage < @passages.size
    and found.in_agreed.end <= @passages[found.passage].agreed.size
    and @passages[found.passage].agreed.bytes[found.in_agreed.start..found.in_agreed.end]
      == found.change.agreed
}

// Whether `after` is `before` with just this change made, at byte `at`.
pub spec fn Change.makes(self, before: [u8], at: Int, after: [u8]) -> Bool {
  0 <= at <= before.size - @agreed.size
    and before[at..at + @agreed.size] == @agreed
    and after == before[..at] + @printed.bytes + before[at + @agreed.size..]
}

fn Collation.locate_changes(self, except: [Int]) -> List<Located> {
  claim every each in result { @has_located(each) }

  // A passage has a change just when its texts differ, unless it's one of those corrections'.
  claim every index, passage in @passages {
    result.any(each => each.passage == index) == passage.is_changed(except)
  }

  var found = List<Located>(), chars_before = 0, bytes_before = 0
  for index, passage in @passages {
    if not passage.marks.any(id => except.has(id)) {
      var at = chars_before, counted = 0
      for runs_done, run in wording.differences(passage.agreed, passage.printed) {
        invariant every each in found {
          each.passage <= index and @passages[each.passage].is_changed(except)
        }

        invariant runs_done == 0 or found.any(each => each.passage == index)

        at += passage.printed[counted..run.after.start].char_count()
        counted = run.after.start
        change = Change {
          at,
          agreed: run.before.of(passage.agreed),
          printed: run.after.of(passage.printed),
        }

        in_printed = Span {
          start: bytes_before + run.after.start,
          end: bytes_before + run.after.end,
        }

        found.push(Located { change, passage: index, in_agreed: run.before, in_printed })
      }
    }

    chars_before += passage.printed.char_count()
    bytes_before += passage.printed.size
  }

  found
}

// Returns where the texts differ, apart from the passages that the given corrections mark.
pub fn Collation.changes(self, except: [Int]) -> List<Change> {
  claim if result.is_empty() and except.is_empty() { @agreed_text() == @printed_text() }

  found = @locate_changes(except)
  prove if found.is_empty() and except.is_empty() { @agreed_text() == @printed_text() } by {
    same_texts(@passages)
  }

  found.map(each => each.change)
}

// Makes one of those changes part of the agreed text. Returns false if it isn't one.
pub fn Collation.accept(edit self, change: Change, except: [Int]) -> Bool {
  spec was = (old self).agreed_text()
  claim @printed_text() == (old self).printed_text() and @is_cut_as(old self)
  claim result == (old self).changes(except).has(change)
  claim if result {
    any at in 0..=was.size { change.makes(was, at, @agreed_text()) }
  } else {
    self == old self
  }

  changes = @locate_changes(except)
  found = changes.first_where(each => each.change == change) else return false
  agreed_before = @agreed()
  @passages[found.passage].agreed.replace_range(
    found.in_agreed.start, found.in_agreed.end, change.printed,
  )
  proof one_agreed_changed(@passages, old @passages, found.passage)
  prove change.makes(
    was,
    agreed_of((old @passages)[..found.passage]).size + found.in_agreed.start,
    @agreed_text(),
  )
  @realign_if_equal()
  @follow_acceptance(found.in_printed, agreed_before)
  true
}
