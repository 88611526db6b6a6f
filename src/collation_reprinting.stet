// Cutting a new proof into the entry's passages.
part of collation

spec fn Passage.requested(self, open: [Correction]) -> [u8] {
  if open.first_where(each => @marks.has(each.id)) is some(owner) {
    owner.request.new_core().bytes
  } else {
    @printed.bytes
  }
}

spec fn requested_of(passages: [Passage], open: [Correction]) -> [u8] {
  passages.flat_map(each => each.requested(open))
}

// The latest proof with these corrections made, and nothing else.
pub spec fn Collation.with_made(self, open: [Correction]) -> [u8] { requested_of(@passages, open) }

// Where one of them starts in that.
pub spec fn Collation.start_with_made(self, open: [Correction], id: Int) -> Int {
  requested_of(@passages[..first_in(@passages, id) else 0], open).size
}

// Whether a correction has one passage, which it shares with none of the others.
pub spec fn Collation.has_own_passage(self, own: Correction, open: [Correction]) -> Bool {
  at = first_in(@passages, own.id) else return false
  last_in(@passages, own.id) == some(at)
    and open.first_where(each => @passages[at].marks.has(each.id)) == some(own)
}

// `marked` has all of the entry's corrections.
pub fn Collation.reprint(edit self, text: Str, marked: [Correction]) {
  spec was = old self
  spec open = marked.filter(each => each.status.is_open)
  claim @printed_text() == text
  claim @agreed_text() == was.agreed_text() and @owed == was.owed
  claim if text == was.printed_text() { self == was }
  claim every each in marked {
    if text != was.printed_text()
        and text == was.with_made(open)
        and was.has_own_passage(each, open) {
      @start_of(each.id) == was.start_with_made(open, each.id)
        and @end_of(each.id) == @start_of(each.id) + each.request.new_core().size
    }
  } by {
    placed_as_requested(self, was, open, each)
  }

  if text == @printed() { return }

  pieces = @pieces_of(text, marked)
  for each in marked { @take_own_copy(each) }
  @set_printed(0, pieces)
  @realign_if_equal()
}

// If the last proof doubled the wording around a correction, the copy that it alters is the clan's.
// This isn't only for old rows: the doubling may have come after the request, in any volume.
fn Collation.take_own_copy(edit self, own: Correction) {
  claim @reads_as(old self) and @is_cut_as(old self)

  _ = @find_agreed_again(own, (site, agreed) => doubling.undoubled(site, agreed) != site)
}

// A proof with every open correction made is cut just so, whether the printer's errors are all
// still there or all gone. Repeated characters could otherwise explain a correction away.
fn Collation.pieces_of(self, text: Str, marked: [Correction]) -> List<Text> {
  spec made = marked.filter(each => each.status.is_open)
  claim result.size == @passages.size and result.join("") == text
  claim if text == @with_made(made) {
    every at, passage in @passages { result[at] == passage.requested(made) }
  }

  open = marked.filter(each => each.status.is_open)
  requested = @passages.map(each => each.as_wanted(open, each.printed))
  proof requested_as_pieces(@passages, open, requested)
  if requested.join("") == text { return requested }

  right = @passages.map(each => each.as_wanted(open, each.agreed))
  if right.join("") == text and @all_stand(open, right) { return right }

  // If a proof goes back to the old wording of one of these, that could pass for its rival's.
  disputed = marked.filter(each => not each.rivals.is_empty() and @is_in_one_passage(each.id))
  was_left_out = @printed().is_empty()  // That proof says nothing of how this one will read.
  parts = @passages.map(passage => {
    var readings: List<Text> = if was_left_out { [] } else { [passage.printed] }
    if passage.owner(open) is some(owner) { readings.push(owner.request.new_core()) }
    readings.push(passage.agreed)
    if passage.owner(disputed) is some(owner) { readings.push(owner.request.old_core()) }
    Part { readings, is_target: not passage.marks.is_empty() }
  })

  var pieces = align.cut(text, parts, :inside)
  for each in marked {
    if each.status != :waiting { pieces = @with_wording_found(pieces, each, marked) }
  }

  pieces
}

// The fewest edits can mislead. This moves a correction to its own wording, where it's plain that
// the proof has that in another place.
fn Collation.with_wording_found(
  self,
  pieces: [Text],
  own: Correction,
  marked: [Correction],
) -> List<Text> {
  require pieces.size == @passages.size
  claim result.size == pieces.size and result.join("") == pieces.join("")

  if not @is_in_one_passage(own.id) { return pieces }

  at = @first_passage(own.id)
  core = @core_by_origin(own, pieces.join(""))
    else @core_left_in(own, at, pieces, marked)
    else return pieces
  if core.start == start_among(pieces, at) and core.end == start_among(pieces, at + 1) {
    return pieces
  }

  moved = with_piece_at(pieces, at, core)
  is_anothers = marked.any(each => {
    each.id != own.id
      and each.status == :done
      and @all_stand([each], pieces)
      and not @all_stand([each], moved)
  })

  if is_anothers { pieces } else { moved }
}

fn start_among(pieces: [Text], at: Int) -> Size { pieces[..at].sum(piece => piece.size) }

// Cuts the same text so that one piece has this span. The others give up only what they have to.
fn with_piece_at(pieces: [Text], own: Int, span: Span) -> List<Text> {
  require not pieces.is_empty()
  claim result.size == pieces.size and result.join("") == pieces.join("")

  text = pieces.join("")
  var moved = List<Text>(), start = 0, old_end = 0
  for at, piece in pieces[..pieces.size - 1] {
    invariant moved.size == at and 0 <= start <= text.size and moved.join("") == text.bytes[..start]

    old_end += piece.size
    end = if at == own - 1 {
      span.start
    } else if at == own {
      span.end
    } else if at < own {
      min(old_end, span.start)
    } else {
      max(old_end, span.end)
    }

    moved.push(text[start..end])
    start = end
  }

  moved.push(text[start..])
  moved
}

// Whether each correction would have what it quotes around it, if the passages had these pieces.
fn Collation.all_stand(self, corrections: [Correction], pieces: [Text]) -> Bool {
  text = pieces.join("")
  var start = 0
  for at, piece in pieces {
    core = Span { start, end: start + piece.size }
    if @passages[at].owner(corrections) is some(owner) and not owner.request.stands(text, core) {
      return false
    }

    start = core.end
  }

  true
}
