// Where a request that waits is in the latest proof. A proof can give its wording to a rival's
// passage, and which one depends on their order. So its place is worked out from all of theirs.
part of collation

// Where a correction's core is, and how many bytes it quotes on each side of that.
pub data Standing { core: Span, lead: Size, trail: Size }

// A waiting request that's printed exactly stands where it would if it were done. Any other has
// whatever the printer has set in its place.
pub fn Collation.standing_of(self, own: Correction) -> Standing {
  claim if own.status != :waiting {
    result.core.start == @start_of(own.id) and result.core.end == @end_of(own.id)
  }

  // It has at least its own passages, unless the proof shows it to be somewhere else.
  claim if own.request.cores_in(@printed()).is_empty()
      and @core_by_origin(own, @printed()) is none {
    result.core.start <= @start_of(own.id) and @end_of(own.id) <= result.core.end
  }

  request = own.request
  whole = Standing { core: @span_of(own.id), lead: request.lead(), trail: request.trail() }
  if own.status != :waiting { return whole }

  text = @printed()
  if @core_by_origin(own, text) is some(core) { return Standing { ..whole, core } }

  (first, last) = (@first_passage(own.id), @last_passage(own.id))
  before = @set_beside(own, @passages[..first].reversed(), is_before: true)
  after = @set_beside(own, @passages[last + 1..], is_before: false)
  core = Span {
    start: whole.core.start - printed_in(before).size,
    end: whole.core.end + printed_in(after).size,
  }

  // It's exact only if no extra characters are beside it.
  (replaced_before, replaced_after) = (@replaced_in(before), @replaced_in(after))
  room = "{replaced_before}{request.new_core()}{replaced_after}".char_count()
  for each in request.cores_in(text) {
    if each.touches(core) and each.joined(core).of(text).char_count() <= room {
      return Standing { ..whole, core: each }
    }
  }

  // A rival may have replaced some of what it quotes.
  Standing {
    core,
    lead: max(whole.lead - replaced_before.size, 0),
    trail: max(whole.trail - replaced_after.size, 0),
  }
}

// Takes the passages on one side of a request, nearest first. Returns those of its rivals in which
// the printer has set something right beside it since.
fn Collation.set_beside(self, own: Correction, side: [Passage], is_before: Bool) -> List<Passage> {
  end = side.find_where(passage => {
    if passage.is_empty() { return false }
    if not own.rivals.any(id => @is_place_of(passage, id)) { return true }

    Passage { agreed, printed, .. } = passage
    unchanged = if is_before {
      agreed.common_suffix(printed)
    } else {
      agreed.common_prefix(printed)
    }

    if not unchanged.is_empty() and not @is_addition(passage) { return true }

    (origin, place) = @origin_of(own.id) else return false
    was_there = if is_before {
      origin.printed[..place.span.start].ends_with(printed)
    } else {
      origin.printed[place.span.end..].starts_with(printed)
    }

    was_there and not printed.is_empty() and not @is_place_of(passage, own.id)
  })

  side[..end else side.size]
}

// Additions that were requested at one point have a passage each, and all of those are their place.
fn Collation.is_place_of(self, passage: Passage, id: Int) -> Bool {
  if passage.marks.has(id) { return true }

  (origin, place) = @origin_of(id) else return false
  origin.places.any(other => other.span == place.span and passage.marks.has(other.id))
}

// Whether a passage is the place of a request that only adds to the text.
fn Collation.is_addition(self, passage: Passage) -> Bool {
  passage.marks.any(id => @origin_of(id) is some((_, place)) and place.span.is_empty())
}

fn Collation.replaced_in(self, passages: [Passage]) -> Text {
  agreed_in(passages.filter(each => not each.agreed.is_empty() and not @is_addition(each)))
}
