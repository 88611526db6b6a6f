// The wrong characters that the printer set in spoiling corrections. Comparing texts can't always
// show them, since a wrong character may be one that the place had before, or that was asked for
// there earlier. Changing one is the first of the tests in cause.stet.
import json { Json }
import ./correction { Correction, Request }
import ./wording { Difference, Span }

// `wrong` has a span for each character.
data SpoiledPlace { id: Int, span: Span, wrong: List<Span> }

// The places are in `text`, which is the last proof that changed them. So they outlast a later one
// that leaves them out.
pub type Misprints { text: Text = "", places: List<SpoiledPlace> = [] }

pub Misprints is Json

pub fn Misprints.new() -> Misprints { Misprints {} }

pub fn Misprints.is_empty(self) -> Bool { @places.is_empty() }

// Notes what a proof has in place of a correction's replacement, where its core is `core`. `wanted`
// is the entry with that replacement made, and its core at byte `at`.
pub fn Misprints.note(
  edit self,
  spoiled: Correction,
  wanted: Str,
  at: Size,
  text: Str,
  core: Span,
) {
  request = spoiled.request
  own = Span { start: at, end: at + request.new_core().size }
  quote = Span { start: max(at - request.lead(), 0), end: own.end + request.trail() }

  // Where nothing is quoted, what's beside the core may be wording that the printer has put back.
  reach = Span {
    start: if request.lead() > 0 { 0 } else { core.start },
    end: if request.trail() > 0 { text.size } else { core.end },
  }

  var place = SpoiledPlace { id: spoiled.id, span: core, wrong: [] }
  for run in wording.differences(wanted, text) {
    if not run.before.overlaps(quote) and not run.before.touches(own) { continue }

    // What stands for characters beyond the quotation isn't this correction's.
    (lost, chars) = (chars_in(run.before, wanted), chars_in(run.after, text))
    ahead = lost.count(char => char.end <= quote.start)
    beyond = lost.count(char => char.start >= quote.end)
    for index in ahead..chars.size - beyond {
      if not chars[index].overlaps(reach) { continue }
      place.wrong.push(chars[index])
      place.span = place.span.joined(chars[index])
    }
  }

  if not place.wrong.is_empty() { @add(place, text) }
}

fn Misprints.add(edit self, take place: SpoiledPlace, text: Str) {
  @follow(text)
  if edit @places.first_where(each => each.id == place.id) is some(earlier) {
    earlier.span = earlier.span.joined(place.span)
    earlier.wrong = Set.of(earlier.wrong + place.wrong).keys()
  } else {
    @places.push(place)
  }
}

// Takes those of another record that a proof still has, where it's still not as it was intended.
// Only the repair of an old row needs this (repairs.stet).
pub fn Misprints.recall(edit self, take earlier: Misprints, text: Str, intended: Str) {
  earlier.follow(text)
  runs = wording.differences(text, intended)
  for place in earlier.places {
    if runs.any(run => run.before.touches(place.span)) { @add(place, text) }
  }
}

// Whether a request that turns `printed` into `corrected` replaces or removes any of them. If it
// takes out one of two like characters side by side, that counts.
pub fn Misprints.are_changed_by(self, printed: Str, corrected: Str) -> Bool {
  claim if @is_empty() { not result }

  if @is_empty() { return false }

  var now = copy self
  now.follow(printed)
  wrong = Set.of(now.places.flat_map(place => copy place.wrong))
  right = chars_in(Span { start: 0, end: printed.size }, printed)
    .filter(char => not wrong.has(char))
    .map(char => char.of(printed))
    .join("")
  wording.in_common(printed, corrected) - wording.in_common(right, corrected) < wrong.size
}

// Takes a correction that has closed with its core in this span. A character that it adds there is
// wanted, and the twin of one that it removes is the right one.
pub fn Misprints.close(edit self, closed: Correction, core: Span, text: Str) {
  @follow(text)
  Request { old_wording, replacement } = closed.request
  @forget((place, char) => {
    is_changed = old_wording.count(char.of(text)) != replacement.count(char.of(text))
    place.id == closed.id or (char.touches(core) and is_changed)
  })
}

// Takes an accepted change. That settles a whole place, once none of the `others` is left in it.
pub fn Misprints.accept(edit self, accepted: Span, others: [Span], text: Str) {
  @follow(text)
  @forget((place, char) => {
    char.overlaps(accepted)
      or (place.span.touches(accepted) and not others.any(other => other.touches(place.span)))
  })
}

fn Misprints.forget(edit self, is_settled: fn(SpoiledPlace, Span) -> Bool) {
  for edit place in @places {
    place.wrong = place.wrong.filter(char => not is_settled(place, char))
  }

  @places.retain(place => not place.wrong.is_empty())
  if @places.is_empty() { @text = "" }
}

// Finds the places in another proof, with the wrong characters that it still has.
fn Misprints.follow(edit self, text: Str) {
  if text == @text { return }

  runs = if @is_empty() { [] } else { wording.differences(@text, text) }
  for edit place in @places {
    place.span = wording.carried(place.span, runs)
    place.wrong = place.wrong.filter_map(char => kept(char, runs))
  }

  @places.retain(place => not place.wrong.is_empty())
  @text = text
}

// Where a character is after these changes, unless they remove it.
fn kept(char: Span, runs: [Difference]) -> Span? {
  passed = runs.partition_point(run => run.before.end <= char.start)
  if runs.get(passed) is some(next) and next.before.overlaps(char) { return none }
  char.shifted(wording.growth(runs[..passed]))
}

fn chars_in(span: Span, text: Str) -> List<Span> {
  var spans = List<Span>(), start = span.start
  for char in span.of(text).chars {
    spans.push(Span { start, end: start + char.utf8_size() })
    start += char.utf8_size()
  }

  spans
}
