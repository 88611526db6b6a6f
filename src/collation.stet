// One entry's two texts side by side: the one that the clan has agreed to, and the one in the
// latest proof. The agreed text is the manuscript, with each correction that has closed and each
// change that an editor has accepted. Wherever else they differ, that's the printer's doing.
//
// Both are cut into the same passages, so that a correction keeps its place from proof to proof,
// even through one that drops the whole entry.
//
// A third text, the intended one, also has each correction that the printer has worked on but not
// closed. It shows what the printer left out of those or left in, and only decides who pays.
//
// This file has the passages, and what all of its parts use to find a correction among them.
part collation_marking     // A correction is requested, or set aside.
part collation_gaps        // Two corrections add wording in one place.
part collation_waiting     // Where a request is while it waits.
part collation_freeing     // A request stops waiting.
part collation_reprinting  // A new proof comes.
part collation_deletions   // Whether that has made a deletion.
part collation_closing     // A correction joins the agreed text.
part collation_rulings     // An editor keeps corrections, or supersedes them.
part collation_changes     // The differences that nobody requested.
part collation_intended    // What the printer still owes.
part collation_repairs     // Old saved rows.
part collation_lemmas      // Steps that the proofs share.

import json { Json }
import ./adoption { Site }
import ./align { Part }
import ./clauses
import ./correction { Correction, Request }
import ./doubling
import ./misprints { Misprints }
import ./overhang
import ./settlement { Settlement, Stretch }
import ./wording { Span }

// `marks` has the ids of the corrections that change this passage. A correction's passages are next
// to each other, and it has only one unless another's overlap it. There's an unmarked passage,
// which may be empty, on each side of a run of marked ones.
data Passage { agreed: Text, printed: Text, marks: List<Int> = [] }

fn Passage.is_empty(self) -> Bool { @agreed.is_empty() and @printed.is_empty() }

fn Passage.owner(self, corrections: [Correction]) -> read Correction? {
  corrections.first_where(each => @marks.has(each.id))
}

fn Passage.as_wanted(self, open: [Correction], otherwise: Str) -> Text {
  if @owner(open) is some(owner) { owner.request.new_core() } else { otherwise }
}

// The printed text in which some corrections were marked. Rivals' passages draw characters from
// each other, so this is what says where one of them belongs once the others have gone.
data Origin {
  printed: Text,
  places: List<Place>,
  was_agreed: Bool = false,  // The agreed text was the same, when the first of them was marked.
}

// `agreed` is the part of the agreed text that the correction would have replaced then.
data Place {
  id: Int,
  span: Span,
  agreed: Text,
  // A ruling's new wording has the first until it closes, and then the agreed text that it got.
  to_settle: Settlement? = none,
  settled_as: Text? = none,
}

fn Origin.ids(self) -> List<Int> { @places.map(place => place.id) }

pub type Collation {
  passages: List<Passage>,
  // The agreed text with the unfinished corrections that were remembered, if that differs from it.
  owed: Text? = none,
  origins: List<Origin> = [],
  pub readonly misprints: Misprints = Misprints.new(),
  is_cut_by_clauses: Bool = false,  // It's false only in an old row (repairs.stet).
} where not passages.is_empty()

pub Collation is Json { is_saved = true }

pub fn Collation.new(manuscript: Str) -> Collation {
  claim result.agreed_text() == manuscript and result.printed_text() == manuscript

  Collation {
    passages: [Passage { agreed: manuscript, printed: manuscript }],
    is_cut_by_clauses: true,
  }
}

// ## The texts

spec fn agreed_of(passages: [Passage]) -> [u8] { passages.flat_map(each => each.agreed.bytes) }

spec fn printed_of(passages: [Passage]) -> [u8] { passages.flat_map(each => each.printed.bytes) }

pub spec fn Collation.agreed_text(self) -> [u8] { agreed_of(@passages) }

pub spec fn Collation.printed_text(self) -> [u8] { printed_of(@passages) }

// Whether all three texts are the same, however they're cut.
pub spec fn Collation.reads_as(self, other: Collation) -> Bool {
  @agreed_text() == other.agreed_text()
    and @printed_text() == other.printed_text()
    and @owed == other.owed
}

// Whether the same proof is cut in the same places, for the same corrections.
pub spec fn Collation.is_cut_as(self, other: Collation) -> Bool {
  @passages.size == other.passages.size and every at in 0..@passages.size {
    @passages[at].printed == other.passages[at].printed
      and @passages[at].marks == other.passages[at].marks
  }
}

fn agreed_in(passages: [Passage]) -> Text {
  claim result == agreed_of(passages)

  var text = ""
  for passage in passages { text += passage.agreed }
  text
}

fn printed_in(passages: [Passage]) -> Text {
  claim result == printed_of(passages)

  var text = ""
  for passage in passages { text += passage.printed }
  text
}

pub fn Collation.agreed(self) -> Text {
  claim result == @agreed_text()

  agreed_in(@passages)
}

pub fn Collation.printed(self) -> Text {
  claim result == @printed_text()

  printed_in(@passages)
}

// Where each passage is in the printed text.
fn Collation.spans(self) -> List<Span> {
  claim result.size == @passages.size and every at in 0..result.size {
    result[at].start == printed_of(@passages[..at]).size
      and result[at].end == printed_of(@passages[..at + 1]).size
  }

  var spans = List<Span>(), start = 0
  for at, passage in @passages {
    invariant start == printed_of(@passages[..at]).size

    spans.push(Span { start, end: start + passage.printed.size })
    start += passage.printed.size
  }

  spans
}

// ## Finding a correction

pub spec fn Collation.has_mark(self, id: Int) -> Bool {
  any passage in @passages { passage.marks.has(id) }
}

// Claims search by these, and the code by `first_passage` and `last_passage`.
spec fn first_in(passages: [Passage], id: Int) -> Int? {
  passages.find_where(passage => passage.marks.has(id))
}

spec fn last_in(passages: [Passage], id: Int) -> Int? {
  passages.find_last_where(passage => passage.marks.has(id))
}

spec fn start_in(passages: [Passage], id: Int) -> Int {
  printed_of(passages[..first_in(passages, id) else 0]).size
}

spec fn end_in(passages: [Passage], id: Int) -> Int {
  last = last_in(passages, id) else return 0
  printed_of(passages[..last + 1]).size
}

pub spec fn Collation.start_of(self, id: Int) -> Int { start_in(@passages, id) }

pub spec fn Collation.end_of(self, id: Int) -> Int { end_in(@passages, id) }

fn Collation.first_passage(self, id: Int) -> Int {
  claim first_in(@passages, id) == some(result)

  @passages.find_where(passage => passage.marks.has(id)) else panic("it was never marked")
}

fn Collation.last_passage(self, id: Int) -> Int {
  claim last_in(@passages, id) == some(result)

  @passages.find_last_where(passage => passage.marks.has(id)) else panic("it was never marked")
}

// A correction whose rivals are unmarked has one passage, between two unmarked ones.
fn Collation.own_passage(self, id: Int) -> Int {
  @passages.find_where(passage => passage.marks == [id]) else panic("it still has a rival")
}

// Where the characters that a correction changes are in the printed text.
pub fn Collation.span_of(self, id: Int) -> Span {
  claim result.start == @start_of(id) and result.end == @end_of(id)

  spans = @spans()
  Span { start: spans[@first_passage(id)].start, end: spans[@last_passage(id)].end }
}

fn Collation.is_in_one_passage(self, id: Int) -> Bool {
  @passages.count(passage => passage.marks.has(id)) == 1
}

pub fn Collation.share_a_passage(self, id: Int, other: Int) -> Bool {
  @passages.any(passage => passage.marks.has(id) and passage.marks.has(other))
}

// Every correction has one, except in an old row (repairs.stet).
fn Collation.origin_of(self, id: Int) -> (read Origin, read Place)? {
  origin = try @origins.first_where(origin => origin.ids().has(id))
  (origin, try origin.places.first_where(place => place.id == id))
}

// The text in which a correction was requested, with it made, and the byte at which that is.
fn Collation.as_requested(self, own: Correction) -> (Text, Size)? {
  (origin, place) = try @origin_of(own.id)
  (place.span.replaced_in(origin.printed, own.request.new_core()), place.span.start)
}

// Where a correction is, if a proof is the text in which it was requested, with it made or not.
// The agreed text keeps its own cut.
fn Collation.core_by_origin(self, own: Correction, text: Str) -> Span? {
  (origin, place) = try @origin_of(own.id)
  if text == origin.printed and text != @agreed() { return place.span }

  (start, wanted) = (place.span.start, own.request.new_core())
  if text != place.span.replaced_in(origin.printed, wanted) { return none }
  Span { start, end: start + wanted.size }
}

// ## Cutting the texts in other places

// Gives the passages from `start` on these pieces of a proof.
fn Collation.set_printed(edit self, start: Int, pieces: [Text]) {
  require 0 <= start <= @passages.size - pieces.size
  spec was = old @passages
  spec end = start + pieces.size
  claim @printed_text() == printed_of(was[..start]) + pieces.join("") + printed_of(was[end..])
  claim @agreed_text() == (old self).agreed_text() and @owed == old @owed
  claim @passages.size == was.size and every at in 0..was.size {
    @passages[at].marks == was[at].marks
      and @passages[at].agreed == was[at].agreed
      and @passages[at].printed
        == if start <= at < end { pieces[at - start] } else { was[at].printed }
  }

  for at, piece in pieces { @passages[start + at].printed = piece }

  proof splits_around(@passages, start, end)
  proof printed_as_pieces(@passages[start..end], pieces)
}

// Cuts the agreed text of a passage and its two neighbors in other places.
fn Collation.set_agreed(edit self, at: Int, before: Str, own: Str, after: Str) {
  require 1 <= at < @passages.size - 1
  proved require before.bytes + own.bytes + after.bytes == agreed_of(@passages[at - 1..at + 2])
  claim @reads_as(old self) and @is_cut_as(old self)

  @passages[at - 1].agreed = before
  @passages[at].agreed = own
  @passages[at + 1].agreed = after

  proof same_printed(@passages, old @passages)
  proof splits_around(old @passages, at - 1, at + 2)
  proof splits_around(@passages, at - 1, at + 2)
  proof same_agreed(@passages[..at - 1], (old @passages)[..at - 1])
  proof same_agreed(@passages[at + 2..], (old @passages)[at + 2..])
}

// Finds a correction's part of the agreed text again, by what's printed around it now. That's only
// for an open one that the printer has yet to work on, and only if `is_in_doubt` says so of its
// site and the agreed text there. Returns the part, if it was looked for.
fn Collation.find_agreed_again(
  edit self,
  own: Correction,
  is_in_doubt: fn(Site, Str) -> Bool,
) -> Text? {
  claim @reads_as(old self) and @is_cut_as(old self)

  if not own.status.is_open or own.worked_in is not none { return none }

  at = @own_passage(own.id)
  agreed = agreed_in(@passages[at - 1..at + 2])
  site = Site(own.request, @passages[at - 1].printed, @passages[at + 1].printed)
  if @passages[at].printed != site.from or not is_in_doubt(site, agreed) { return none }

  part = site.part_of(agreed)
  @set_agreed(at, agreed[..part.start], part.of(agreed), agreed[part.end..])
  copy part.of(agreed)
}

// Equal texts could otherwise be cut in different places, and seem to differ in two passages.
fn Collation.realign_if_equal(edit self) {
  claim @reads_as(old self) and @is_cut_as(old self)
  claim @agreed_text() == @printed_text() or @passages == old @passages

  if @agreed() == @printed() { @agree_to_all() }
}

fn Collation.agree_to_all(edit self) {
  claim @agreed_text() == (old self).printed_text() and @printed_text() == (old self).printed_text()
  claim @is_cut_as(old self) and @owed == old @owed

  for edit passage in @passages { passage.agreed = passage.printed }

  proof same_texts(@passages)
}
