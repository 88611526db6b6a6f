// The texts, requests and slips that several rules' tests draw at random.
import random
import ../correction { Correction, Request, Round }
import ../entry { Entry, ask_in }
import ../wording

// ## Texts that are hard to align
// These have only a few different characters, so nearly every place looks like another.

pub fn any_text(edit rng: random.Rng, most: Int) -> Text {
  var text = ""
  for _ in 0..rng.below(most + 1) { text += ["一", "二", "十", "a"][rng.below(4)] }
  text
}

pub data Edit { start: Int, end: Int, text: Text }

pub fn Edit.made_in(self, text: Str) -> Text { "{text[..@start]}{@text}{text[@end..]}" }

// Asks for the edit, with a character or two quoted on each side.
pub fn Edit.request_in(self, text: Str, edit rng: random.Rng) -> Request {
  before = Text.from_chars(text[..@start].char_list().last_items(rng.below(3)))
  after = text[@end..].first_chars(rng.below(3))
  Request {
    old_wording: "{before}{text[@start..@end]}{after}",
    replacement: "{before}{@text}{after}",
  }
}

pub fn any_edit(edit rng: random.Rng, text: Str) -> Edit {
  size = text.char_count()
  start = rng.below(size + 1)
  end = start + rng.below(min(size - start, 2) + 1)
  Edit {
    start: text.first_chars(start).size,
    end: text.first_chars(end).size,
    text: any_text(edit rng, 2),
  }
}

pub fn misprinted(entry: Entry, edit rng: random.Rng) -> Text {
  any_edit(edit rng, entry.printed).made_in(entry.printed)
}

// Requests some edit. It may be refused.
pub fn ask_anything(edit entry: Entry, edit rng: random.Rng, id: Int) {
  request = any_edit(edit rng, entry.printed).request_in(entry.printed, edit rng)
  _ = entry.request(id, request) catch _ {}
}

pub fn with_worked_in(printed: Str, corrections: [Correction]) -> Text {
  edits = corrections.filter(each => each.status != :done).map(each => {
    start = wording.places(printed, each.request.old_wording)[0] + each.request.lead()
    Edit { start, end: start + each.request.old_core().size, text: each.request.new_core() }
  })

  var text = copy printed
  for each in edits.sorted_by(each => (-each.start, -each.end)) { text = each.made_in(text) }
  text
}

// ## Disputes

// An entry in which request 0 waits, among rivals that came before it or after it.
pub data Dispute {
  entry: Entry,
  alone: Entry,  // The same entry, if that had been its only request.
  right: Text,   // What it asks for.
}

pub fn any_dispute(edit rng: random.Rng, is_after_misprint: Bool) -> Dispute {
  loop {
    var entry = Entry(any_text(edit rng, 8))
    if is_after_misprint { entry.take_proof(misprinted(entry, edit rng), 1) }

    change = any_edit(edit rng, entry.printed)
    request = change.request_in(entry.printed, edit rng)
    var alone = copy entry
    _ = alone.request(0, request) catch _ { continue }

    var ids = List.filled_by(2 + rng.below(4), id => id)
    rng.shuffle(edit ids)
    for id in ids {
      if id == 0 { _ = entry.request(0, request) } else { ask_anything(edit entry, edit rng, id) }
    }

    if entry.corrections.any(each => each.id == 0 and each.status == :waiting)
        and entry.corrections.all(each => each.id == 0 or each.rivals.has(0)) {
      return Dispute { right: change.made_in(entry.printed), entry, alone }
    }
  }
}

pub fn disputed(entry: Entry) -> Correction {
  entry.corrections.first_where(each => each.id == 0) else panic("it's never set aside")
}

// Upholds request 0, or rejects its rivals one by one.
pub fn free_disputed(edit entry: Entry, edit rng: random.Rng, round: Round) {
  while rng.choice(disputed(entry).rivals) is some(rival) {
    expect disputed(entry).status == :waiting
    _ = if rng.below(2) == 0 { entry.uphold(0, round) } else { entry.reject(rival, round) }
  }
}

// ## Clauses that look alike

pub const like_clauses: List<Text> = [
  "字子厚，", "号子厚，", "字东山，", "葬东山，", "配李氏，", "继配李氏，", "配王氏，",
  "子一：文富，", "子二：文贵，", "女一：淑英，", "生于光绪三年，", "卒于光绪二十三年，", "早卒，",
]

// A name, and then from two to five different clauses.
pub fn any_clauses(edit rng: random.Rng) -> List<Text> {
  var clauses = copy like_clauses
  rng.shuffle(edit clauses)
  ["德明，"] + clauses[..2 + rng.below(4)]
}

pub fn with_clause(clauses: [Text], at: Int, clause: Str) -> Text {
  clauses[..at].join("") + clause + clauses[at + 1..].join("")
}

// Asks to have `to` in place of the clauses from `start` to `end`, with any quotation that's
// enough.
pub fn ask_among(
  edit entry: Entry,
  edit rng: random.Rng,
  clauses: [Text],
  start: Int,
  end: Int,
  to: Str,
) -> Int {
  (head, tail) = (clauses[..start].join(""), clauses[end..].join(""))
  loop {
    before = Text.from_chars(head.char_list().last_items(rng.below(3) * rng.below(6)))
    after = tail.first_chars(rng.below(3) * rng.below(6))
    old_wording = "{before}{clauses[start..end].join("")}{after}"
    return ask_in(edit entry, old_wording, "{before}{to}{after}") catch :wording_ambiguous
        | :already_printed {
      continue
    }
  }
}

// ## Families with a slip
// Each entry is a list of names or clauses, with their marks, and no two are the same.

pub fn any_family(edit rng: random.Rng) -> List<Text> {
  if rng.below(2) == 0 {
    var sons: List<Text> = ["文富、", "文贵、", "文华、", "文昌、", "文盛、"]
    rng.shuffle(edit sons)
    return ["生子："] + sons[..3 + rng.below(3)] + ["文兴。"]
  }

  var clauses: List<Text> = [
    "字子厚，", "号东山，", "配李氏，", "继配王氏，", "生于光绪三年，", "卒于民国五年，", "早卒，",
  ]
  rng.shuffle(edit clauses)
  clauses[..4 + rng.below(3)] + ["葬东山。"]
}

// Some that the family doesn't have. They may begin as its own do.
pub fn newcomers(family: [Text], edit rng: random.Rng) -> List<Text> {
  var new: List<Text> = if family[0] == "生子：" {
    ["文荣、", "文容、", "文达、", "永康、"]
  } else {
    ["继配张氏，", "配陈氏，", "生于同治九年，", "无出，"]
  }

  rng.shuffle(edit new)
  new
}

pub type Slip = doubled | stray | swapped | misprinted | shortened | dropped

// Returns a name or a clause as the printer sets it. No slip touches its mark but the last.
pub fn Slip.made_in(self, clause: Str, stray: Str, edit rng: random.Rng) -> Text {
  var chars = clause.char_list()
  match self {
    :doubled => return clause + clause
    :stray => return if rng.below(2) == 0 { stray + clause } else { clause + stray }
    :swapped => {
      at = rng.below(chars.size - 2)
      chars.swap(at, at + 1)
    }
    :misprinted => chars[rng.below(chars.size - 1)] = '某'
    :shortened => _ = chars.remove(rng.below(chars.size - 1))
    :dropped => return ""
  }

  Text.from_chars(chars)
}

// Returns the family with one of these slips in a neighbor of the clause at `own`.
pub fn slipped_beside(family: [Text], own: Int, slips: [Slip], edit rng: random.Rng) -> List<Text> {
  var printed = copy family
  at = if own == 0 or rng.below(2) == 0 { own + 1 } else { own - 1 }
  slip = rng.choice(slips) else panic("there's one")
  printed[at] = slip.made_in(family[at], newcomers(family, edit rng)[0], edit rng)
  printed
}

// The printer has made one slip at `own` and another beside it, and the first is to be mended.
pub data Mend { family: List<Text>, faulty: List<Text>, own: Int }

pub fn any_mend(slips: [Slip], edit rng: random.Rng) -> Mend {
  family = any_family(edit rng)
  own = 1 + rng.below(family.size - 2)
  var faulty = slipped_beside(family, own, [:doubled, :stray, :swapped, :misprinted], edit rng)
  faulty[own] = (rng.choice(slips) else panic("there's one")).made_in(family[own], "", edit rng)
  Mend { family, faulty, own }
}
