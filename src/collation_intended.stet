// Keeping the intended text and the printer's wrong characters, by which cause.stet says who pays.
//
// Each list of corrections here has ones that are marked, and that aren't each other's rivals.
// While `owed` is just what's printed, it already has whatever closes or is accepted. Repeated
// characters could otherwise have that made in it twice.
part of collation

// The intended text, apart from the unfinished corrections that are still marked.
pub spec fn Collation.remembered(self) -> [u8] {
  if @owed is some(text) { text.bytes } else { @agreed_text() }
}

// Takes the corrections that the printer has worked on and not closed.
pub fn Collation.intended(self, unfinished: [Correction]) -> Text {
  claim if unfinished.is_empty() { result == @remembered() }

  @corrected(@owed else @agreed(), unfinished)
}

// Keeps unfinished corrections in the intended text, whatever becomes of them and their marks.
pub fn Collation.remember(edit self, unfinished: [Correction]) {
  claim if unfinished.is_empty() {
    self == old self
  } else {
    @remembered() == (old self).intended(unfinished)
  }

  claim @is_cut_as(old self)
    and @agreed_text() == (old self).agreed_text()
    and @printed_text() == (old self).printed_text()

  if not unfinished.is_empty() { @set_owed(@intended(unfinished)) }
}

// Takes a correction that the latest proof spoils.
pub fn Collation.note_misprints(edit self, spoiled: Correction) {
  claim @reads_as(old self) and @is_cut_as(old self)

  (text, core) = (@printed(), @standing_of(spoiled).core)
  (wanted, at) =
    @as_requested(spoiled) else (core.replaced_in(text, spoiled.request.new_core()), core.start)
  @misprints.note(spoiled, wanted, at, text, core)
}

// Returns the intended text once these have closed, or none if that's just the agreed text.
fn Collation.owed_after(self, closed: [Correction]) -> Text? {
  if @owed is some(text) and text == @printed() { return text }

  if @owed is none and not closed.any(each => @deletes_only_a_misprint(each)) { return none }
  @corrected(@owed else @agreed(), closed)
}

// The agreed characters that the misprint stood for go with it, but it was the printer who lost
// them.
fn Collation.deletes_only_a_misprint(self, closed: Correction) -> Bool {
  agreed = @passages[@own_passage(closed.id)].agreed
  closed.request.new_core().is_empty()
    and not agreed.is_empty()
    and wording.shared_span(agreed, closed.request.old_core()) is none
}

// Keeps up with an accepted change. That also settles what the printer left out or left in there,
// once no other change is left beside it.
fn Collation.follow_acceptance(edit self, accepted: Span, agreed_before: Str) {
  claim @passages == old @passages

  if @owed is none and @misprints.is_empty() { return }

  (printed, others) = (@printed(), @locate_changes([]).map(each => each.in_printed))
  @misprints.accept(accepted, others, printed)
  owed = @owed else return
  var text = if owed == printed {
    copy owed
  } else {
    wording.merged(agreed_before, owed, @agreed())
  }

  for _, run in reverse wording.differences(text, printed) {
    if run.after.touches(accepted) and not others.any(each => run.after.touches(each)) {
      text.replace_range(run.before.start, run.before.end, run.after.of(printed))
    }
  }

  @set_owed(text)
}

fn Collation.set_owed(edit self, take text: Text) {
  claim @remembered() == old text and @passages == old @passages

  @owed = if text == @agreed() { none } else { text }
}

// Makes the corrections in a version of the entry. What that has and the agreed text lacks is kept,
// unless a correction removes those very characters, so that an omission isn't forgotten.
fn Collation.corrected(self, text: Str, corrections: [Correction]) -> Text {
  claim if corrections.is_empty() { result == text }

  if corrections.is_empty() { return text }

  runs = @passages.chunks_by(passage => {
    if passage.owner(corrections) is some(owner) { [owner.id] } else { copy passage.marks }
  })

  var pieces = if text == @agreed() {
    runs.map(run => agreed_in(run))
  } else {
    align.cut(text, runs.map(run => @part_for(run, corrections)), :inside)
  }

  for at, edit piece in pieces {
    owner = runs[at][0].owner(corrections) else continue
    (from, to) = (owner.request.old_core(), owner.request.new_core())
    agreed = agreed_in(runs[at])
    made = @adopted(owner.id, from, @wording_to_agree(owner), agreed)
    piece = if owner.status == :done and @deletes_only_a_misprint(owner) {
      wording.merged(from, piece, to)
    } else if piece == agreed {
      made
    } else if agreed == from {
      wording.merged(from, piece, to)
    } else {
      // It replaces a misprint, and so also the agreed characters that the misprint stands for.
      wording.merged(agreed, wording.merged(from, piece, to), made)
    }
  }

  pieces.join("")
}

fn Collation.part_for(self, run: [Passage], corrections: [Correction]) -> Part {
  owner = run[0].owner(corrections) else {
    // What's printed in a rival addition's passage may be the correction's.
    is_its_place = corrections.any(each => @is_place_of(run[0], each.id))
    likeliest = if is_its_place { agreed_in(run) } else { printed_in(run) }
    return Part { readings: [likeliest, agreed_in(run)], is_target: false }
  }

  Part {
    readings: [owner.request.old_core(), owner.request.new_core(), agreed_in(run)],
    is_target: true,
  }
}
