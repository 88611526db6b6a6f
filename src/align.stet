// Finds the passages of one text in another version of it.
import ./wording

// A passage, with the ways in which it's likely to read, most likely first. A target is a passage
// that a correction changes.
pub data Part { readings: List<Text>, is_target: Bool }

// Which side gets an extra character that stands at the edge of a target. With `outside`, a changed
// character also counts as nearly two edits, so that the cut keeps the most characters in common.
pub type Strays = inside | outside

// The fewest edits always win. Among those, `lean` favors the cut whose edits are in targets, and
// after that the one with the likeliest readings wins. A target is expected to change, so all the
// targets together take another reading more readily than any other part does.
const one_edit = 100_000_000_000
const lean = 2_000_000
const unlikely_in_target = 1
const unlikely_elsewhere = 500

// A run of changes could otherwise tie with a cut that has more characters in common.
const not_in_common = 2

data Costs { change: Int, missing: Int, extra: Int, unlikely: Int }

fn costs_of(part: Part, strays: Strays) -> Costs {
  (bias, unlikely) = if part.is_target {
    (lean, unlikely_in_target)
  } else {
    (0, unlikely_elsewhere)
  }

  missing = one_edit - bias
  (change, extra) = match strays {
    :inside => (missing + not_in_common, missing)
    :outside => (2 * one_edit - 3 * lean - bias, one_edit + bias)
  }

  Costs { change, missing, extra, unlikely }
}

// The cheapest way found for a part to end at some character, and where that has it start.
data Way { cost: Int, start: Size }

fn Way.plus(self, cost: Int) -> Way { Way { cost: @cost + cost, start: @start } }

fn cheaper(a: Way, b: Way) -> Way {
  if b.cost < a.cost { b } else { a }
}

// Nearly every proof is within this many edits of what's expected, and a search that gives up on
// dearer ways takes time in proportion to the text's size, and not to its square.
const usual_cost = 50 * one_edit

// Cuts the text into one piece for each part, so that the pieces are as few edits as possible away
// from the parts' readings.
pub fn cut(text: Str, parts: [Part], strays: Strays) -> List<Text> {
  require not parts.is_empty(), every part in parts { not part.readings.is_empty() }
  claim result.size == parts.size and result.join("") == text

  if parts.size == 1 { return [text] }

  groups = List.filled_by(parts.size, at => {
    is_after = at > 0 and parts[at - 1].is_target
    is_before = at + 1 < parts.size and parts[at + 1].is_target
    parts[at].with_edges_apart(is_after, is_before)
  })

  (chars, finer) = (text.char_list(), groups.flat_map(group => copy group))
  sizes = cut_within(usual_cost, chars, finer, strays)
    else cut_within(Int.max_value(), chars, finer, strays)
    else panic("some cut has a cost")

  var pieces = List<Text>(), start = 0, next = 0
  for done, group in groups[..groups.size - 1] {
    invariant pieces.size == done
      and 0 <= start <= text.size
      and pieces.join("") == text.bytes[..start]

    end = start + sizes[next..next + group.size].sum()
    pieces.push(text[start..end])
    (start, next) = (end, next + group.size)
  }

  pieces.push(text[start..])
  pieces
}

// Where two readings differ right beside a target, that becomes a part of its own. The text can
// then have it either way, whichever way it has the rest, and the target isn't blamed for it.
fn Part.with_edges_apart(self, is_after_target: Bool, is_before_target: Bool) -> List<Part> {
  [a, b] = @readings else return [self]
  if @is_target or a == b { return [self] }

  (a_start, b_start) = if is_after_target {
    head = wording.difference_at_start(a, b)
    (head.before.end, head.after.end)
  } else {
    (0, 0)
  }

  (a_end, b_end) = if is_before_target {
    tail = wording.difference_at_end(a[a_start..], b[b_start..])
    (a_start + tail.before.start, b_start + tail.after.start)
  } else {
    (a.size, b.size)
  }

  [(a[..a_start], b[..b_start]), (a[a_start..a_end], b[b_start..b_end]), (a[a_end..], b[b_end..])]
    .filter(((first, second)) => not (first.is_empty() and second.is_empty()))
    .map(((first, second)) => Part { readings: [first, second], is_target: false })
}

// Returns each piece's size in bytes, or none if the best cut costs more than `limit`.
fn cut_within(limit: Int, chars: [Char], parts: [Part], strays: Strays) -> List<Int>? {
  var ways = List<List<Way>>()
  for part in parts {
    ways.push(ways_through(part, strays, chars, ways.last(), limit))
  }

  var sizes = List<Int>(), end = chars.size
  for _, ending_at in reverse ways {
    if ending_at[end].cost > limit { return none }
    start = ending_at[end].start
    sizes.push(chars[start..end].sum(char => char.utf8_size()))
    end = start
  }

  sizes.reversed()
}

// Returns the cheapest way for this part to end at each character, given those of the part before.
// A cost that's over the limit may not be exact.
fn ways_through(
  part: Part,
  strays: Strays,
  chars: [Char],
  before: [Way]?,
  limit: Int,
) -> List<Way> {
  costs = costs_of(part, strays)
  var best = List<Way>()
  for rank, reading in part.readings {
    if part.readings[..rank].has(reading) { continue }

    var row = ways_in(before, chars.size, rank * costs.unlikely, costs)
    var first = 0, end = row.size  // The ways outside these are over the limit.
    for expected in reading.chars {
      while first < end and row[first].cost > limit { first += 1 }
      while first < end and row[end - 1].cost > limit { end -= 1 }
      if first == end { break }

      end = first + advance(edit row[first..], expected, chars[first..], costs, end - first, limit)
    }

    if rank == 0 {
      best = row
    } else {
      for at, way in row { best[at] = cheaper(best[at], way) }
    }
  }

  best
}

// A part starts wherever the one before it ends, and the first starts with the text.
fn ways_in(before: [Way]?, size: Size, entry_cost: Int, costs: Costs) -> List<Way> {
  cost_so_far = if before is some(ended) { ended[0].cost } else { 0 }
  var row: List<Way> = [Way { cost: cost_so_far + entry_cost, start: 0 }]
  for at in 1..=size {
    var way = row[at - 1].plus(costs.extra)
    if before is some(ended) {
      way = cheaper(Way { cost: ended[at].cost + entry_cost, start: at }, way)
    }

    row.push(way)
  }

  row
}

// Takes one more character of a reading into account, as in the usual table of edit distances. Only
// the first `live` ways are within the limit. Returns how many may be now.
fn advance(
  edit row: [Way],
  expected: Char,
  chars: [Char],
  costs: Costs,
  live: Int,
  limit: Int,
) -> Int {
  var diagonal = row[0], left = row[0].plus(costs.missing)
  row[0] = left
  for at, found in chars {
    if at >= live and left.cost > limit { return at + 1 }

    set = diagonal.plus(if found == expected { 0 } else { costs.change })
    diagonal = row[at + 1]
    left = cheaper(cheaper(set, diagonal.plus(costs.missing)), left.plus(costs.extra))
    row[at + 1] = left
  }

  row.size
}
