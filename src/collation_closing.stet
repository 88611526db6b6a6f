// Making a correction part of the agreed text, once a proof has it exactly.
part of collation

// Takes the corrections that have just closed.
pub fn Collation.close(edit self, closed: [Correction]) {
  claim @printed_text() == (old self).printed_text() and @is_cut_as(old self)
  claim if closed.is_empty() {
    @agreed_text() == (old self).agreed_text() and @remembered() == (old self).remembered()
  }

  // Unless that makes the proof right, or one is a ruling's new wording, the agreed text changes
  // only in their own passages.
  claim @agreed_text() == @printed_text()
    or @is_agreed_as(old self, except: closed)
    or closed.any(each => (old self).has_places_to_settle(each.id))

  owed = @owed_after(closed)
  settling = closed.filter(each => @has_places_to_settle(each.id))
  if settling.is_empty() {
    @adopt_all(closed)
    if owed is some(text) { @set_owed(text) }
  } else {
    @close_with_rulings(closed, settling, owed)
  }

  for each in closed {
    if not @misprints.is_empty() { @misprints.close(each, @span_of(each.id), @printed()) }
  }
}

fn Collation.adopt_all(edit self, closed: [Correction]) {
  claim @printed_text() == (old self).printed_text() and @is_cut_as(old self)
  claim if closed.is_empty() { self == old self }
  claim @agreed_text() == @printed_text() or @is_agreed_as(old self, except: closed)

  if closed is [only] and @is_all_that_changed(only) { return @agree_to_all() }

  for each in closed {
    if @agreed() == @printed() { break }
    @adopt(each.id, each.request.old_core(), @wording_to_agree(each))
  }
}

// A correction's new core, as its place in the agreed text needs it.
fn Collation.wording_to_agree(self, own: Correction) -> Text {
  overhang.new_core_after(agreed_in(@passages[..@first_passage(own.id)]), own.request)
}

spec fn Collation.is_agreed_as(self, other: Collation, except: [Correction]) -> Bool {
  @passages.size == other.passages.size and every at, was in other.passages {
    @passages[at].agreed == was.agreed or any each in except { was.marks == [each.id] }
  }
}

// Whether the proof is an agreed text with just this correction made, of which an editor may have
// accepted some. Among repeated characters, what was accepted needn't be in the correction's place.
fn Collation.is_all_that_changed(self, closed: Correction) -> Bool {
  (origin, place) = @origin_of(closed.id) else return false
  (agreed, printed) = (@agreed(), @printed())
  origin.was_agreed
    and printed == place.span.replaced_in(origin.printed, closed.request.new_core())
    and wording.is_between(origin.printed, agreed, printed)
}

// Makes a correction part of the agreed text. It changes only the characters in which `from` and
// `to` differ, so an error of the printer's that it happened to quote is still an error.
fn Collation.adopt(edit self, id: Int, from: Str, to: Str) {
  require from != to
  claim @printed_text() == (old self).printed_text() and @is_cut_as(old self)
  claim @agreed_text() == @printed_text()
    or every at, was in old @passages { @passages[at].agreed == was.agreed or was.marks == [id] }

  // Where the agreed text has the old wording, it gets exactly the new.
  claim if (old @passages).find_where(each => each.marks == [id]) is some(at)
      and (old @passages)[at].agreed == from {
    @agreed_text()
      == agreed_of((old @passages)[..at]) + to.bytes + agreed_of((old @passages)[at + 1..])
  }

  at = @own_passage(id)
  @passages[at].agreed = @adopted(id, from, to, @passages[at].agreed)
  proof one_agreed_changed(@passages, old @passages, at)
  @realign_if_equal()
}

// If the correction was requested against the agreed text, it quotes no error. So whatever else is
// in its place was accepted since, and gives way to it.
fn Collation.adopted(self, id: Int, from: Str, to: Str, text: Str) -> Text {
  claim if text == from { result == to }

  if text == from { return to }
  if @origin_of(id) is some((_, place)) {
    if place.agreed == from { return to }

    // It has closed before, and mustn't be made twice.
    if place.settled_as is some(made) and text == made { return text }
    if text == adoption.carried_over(from, to, place.agreed) { return text }
  }

  adoption.carried_over(from, to, text)
}
