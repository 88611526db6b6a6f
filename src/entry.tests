// The helpers for trying one entry in memory, and the tests that mix every kind of step. Each
// rule's own tests are in tests/.
import json
import random
import ./charges
import ./correction { request_of }
import ./model { Four, Model, Seen, Step, Subject, Three }
import ./tests/drawn {
  any_clauses, any_edit, any_family, any_text, ask_among, ask_anything, misprinted, newcomers,
  with_clause, with_worked_in,
}

// Its corrections are numbered from 1.
pub fn ask_in(edit entry: Entry, old_wording: Str, replacement: Str) -> Int {
  id = (entry.corrections.last()?.id else 0) + 1
  entry.request(id, Request { old_wording, replacement })
}

pub fn ask_for(edit entry: Entry, written: Str) -> Int {
  Request { old_wording, replacement } = request_of(written)
  ask_in(edit entry, old_wording, replacement)
}

pub fn entry_with(manuscript: Str, requests: [Str]) -> Entry {
  var entry = Entry(manuscript)
  for request in requests { _ = ask_for(edit entry, request) }
  entry
}

// Makes the requests in either order, each with its position as its id.
pub fn in_either_order(manuscript: Str, requests: [Str]) -> Entry {
  var entry = Entry(manuscript), ids = List.filled_by(requests.size, id => id)
  if each(false, true) { ids.reverse() }
  for id in ids { _ = entry.request(id, request_of(requests[id])) }
  entry.corrections.sort_by(each => each.id)
  entry
}

pub fn after_proof(edit entry: Entry, proof_text: Str) -> Text {
  entry.take_proof(proof_text, 1)
  statuses_in(entry)
}

// Requests a correction, which the printer then gets right.
pub fn carry_out(edit entry: Entry, old_wording: Str, replacement: Str) -> cause.Cause {
  why = cause_of(edit entry, old_wording, replacement)
  added = entry.corrections.last() else panic("one was just added")
  if added.status == :waiting { _ = entry.uphold(added.id, 1) }
  entry.take_proof(entry.printed.replace(old_wording, replacement), 1)
  why
}

pub fn settle_conflicts(edit entry: Entry) {
  while entry.corrections.find_where(each => each.status == :waiting) is some(at) {
    _ = entry.uphold(entry.corrections[at].id, 1)
  }
}

pub fn accept_all(edit entry: Entry) {
  while entry.unrequested_changes().first() is some(change) { entry.accept(change) }
}

// The new correction's id is one more than the last one's.
pub fn rule_in(edit entry: Entry, ids: [Int], request: Str) -> Correction {
  id = (entry.corrections.last()?.id else 0) + 1
  _ = entry.reword(ids, id, request_of(request), 1)
  entry.corrections.last() else panic("one was just added")
}

// Has the printer carry out the last correction, and nothing else. Returns the changes that are
// left.
pub fn changes_once_printed(edit entry: Entry) -> Text {
  last = copy (entry.corrections.last() else panic("there's one"))
  entry.take_proof(entry.printed.replace(last.request.old_wording, last.request.replacement), 1)
  expect done_in(entry).has(last.id)
  changes_in(entry)
}

// ## What an entry shows

pub fn statuses_in(entry: Entry) -> Text {
  entry.corrections.map(each => each.status.name).join(" ")
}

fn done_in(entry: Entry) -> List<Int> { done_ids(entry.corrections) }

pub fn changes_in(entry: Entry) -> Text {
  entry.unrequested_changes().map(each => "{each.at}:{each.agreed}>{each.printed}").join(" ")
}

pub fn cause_of(edit entry: Entry, old_wording: Str, replacement: Str) -> cause.Cause {
  id = ask_in(edit entry, old_wording, replacement)
  (entry.corrections.first_where(each => each.id == id) else panic("it was added")).cause
}

pub fn rivals_of(entry: Entry, id: Int) -> List<Int> {
  (entry.corrections.first_where(each => each.id == id) else panic("it's followed")).rivals.sorted()
}

// It fails as the request would be refused, if that has no place in the text.
pub fn applied(text: Str, request: Request) -> Text { place(text, request).applied_to(text) }

// What the claims take for granted, or say only of a new proof.
fn expect_places_are_kept(entry: Entry) {
  for each in entry.corrections {
    core = entry.collation.span_of(each.id)
    if each.status == :done { expect each.request.stands(entry.printed, core) }
    for other in entry.corrections {
      expect each.rivals.has(other.id) == other.rivals.has(each.id)
    }

    expect each.rivals.all(id => id != each.id and entry.corrections.any(other => other.id == id))
  }
}

// ## Disputes that several rules are tried on

// The daughter's request is the first or the second, and the result has its id.
pub fn disputed_daughter(edit entry: Entry) -> Int {
  is_first = each(true, false)
  if not is_first { _ = ask_in(edit entry, "李氏。", "李氏。葬东山。") }
  id = ask_in(edit entry, "李氏。", "李氏。女一：淑英，适张门。")
  if is_first { _ = ask_in(edit entry, "李氏。", "李氏。葬东山。") }
  id
}

// Two clauses wait for one place, and the proof is this.
pub fn two_clauses(printed: Str) -> Entry {
  var entry =
    in_either_order("德明，配李氏。", ["李氏。>李氏。女一：淑英。", "李氏。>李氏。葬东山。"])
  entry.take_proof(printed, 1)
  entry
}

// ## Requests

test "a request has to name one place in the latest proof, and change it" {
  var entry = Entry("王明德，子王明，女一一一")
  expect ask_in(edit entry, "李", "季") fails :wording_not_found
  expect ask_in(edit entry, "王明", "王鸣") fails :wording_ambiguous
  expect ask_in(edit entry, "一一", "二") fails :wording_ambiguous
  expect ask_in(edit entry, "", "清") fails :wording_ambiguous
  expect ask_in(edit entry, "德", "德") fails :no_change
  expect ask_in(edit entry, "德，", "明德，") fails :already_printed
  expect ask_in(edit entry, "子王明", "子王鸣") == 1
}

test "an entry has room for only so much" {
  var entry = entry_with("甲乙", ["甲>{"丙".repeat(max_chars - 2)}"])
  expect ask_in(edit entry, "乙", "丁丁丁") fails :entry_too_long
  expect ask_in(edit entry, "乙", "丁丁") == 2

  var disputed = Entry("甲")
  for n in 0..max_corrections { _ = ask_in(edit disputed, "甲", "{n}") }
  expect ask_in(edit disputed, "甲", "乙") fails :too_many_corrections
}

test "a request for the same result is the same correction, however it's quoted" {
  var entry = entry_with("王明生于光绪", ["王明>王鸣"])
  expect ask_in(edit entry, "明生", "鸣生") == 1
  expect after_proof(edit entry, "王鸡生于光绪") == "partly_done"
  expect ask_in(edit entry, "鸡", "鸣") == 1
}

// ## Proofs

test "each of an entry's corrections gets its own status" {
  var entry = entry_with("王明生于光绪三年二月", ["明>鸣", "光绪>同治", "二月>六月"])
  expect statuses_in(entry) == "pending pending pending"
  expect after_proof(edit entry, "王鸣生于同绪三年二月") == "done partly_done missed"
  expect after_proof(edit entry, "王明生于同治三年六月") == "missed done done"
  expect entry.corrections.map(each => each.is_reopened()) == [true, false, false]
}

test "the old wording may be part of the replacement, or hold it" {
  var entry = entry_with("王明，配李氏女", ["王明>王明德", "李氏女>李氏"])
  expect after_proof(edit entry, "王明，配李氏女") == "missed missed"
  expect after_proof(edit entry, "王明德德，配李氏妇") == "partly_done partly_done"
  expect after_proof(edit entry, "王明德，配李氏") == "done done"
  expect after_proof(edit entry, "王明，配李氏女") == "missed missed"
}

test "the replacement doesn't count in another place" {
  var entry = entry_with("生于三年，卒于九年", ["三年>五年"])
  expect after_proof(edit entry, "生于三年，卒于五年") == "missed"
}

test "an exact mend is done, though the printer could have undone its own error instead" {
  var entry = Entry("二二a")
  entry.take_proof("a", 1)
  _ = ask_in(edit entry, "a", each("二a", "二二a"))
  expect after_proof(edit entry, entry.corrections[0].request.replacement) == "done"
  expect entry.collation.agreed() == "二二a"
}

test "one of two corrections is done, though the proof could nearly be read as having both" {
  var entry = Entry("一十a一十一一")
  entry.take_proof("一十a一一一", 1)
  for request in ["a一一一>一一", "一十>一"] { _ = ask_for(edit entry, request) }
  expect after_proof(edit entry, "一十一一") == "done missed"
}

test "a shorter wording doesn't draw in the next field's label" {
  var entry = entry_with("子一，女。", ["一>三四五"])
  for text in ["子三四五，女。", "子二，女淑英。"] { entry.take_proof(text, 1) }
  expect changes_in(entry) == "4:>淑英"
}

test "an error beside a correction isn't counted against it when another is mended, or isn't" {
  var extra = Entry("德明，配李氏。")
  extra.take_proof("得明，配某李氏。", 1)
  _ = ask_in(edit extra, "李", "季")
  expect after_proof(edit extra, "德明，配某季氏。") == "done" and changes_in(extra) == "4:>某"

  var dropped = Entry("德明，配李氏。")
  dropped.take_proof("得明，李氏。", 1)
  _ = ask_in(edit dropped, "李", "季")
  expect after_proof(edit dropped, "得明，配季氏。") == "done" and changes_in(dropped) == "0:德>得"
}

// ## Against the model

// An entry, with what the server would keep beside it.
data Kept {
  entry: Entry,
  round: Int = 0,
  next_id: Int = 0,
  set_aside: List<Correction> = [],
  charged: Set<Int> = Set(),
  proofed: Set<Text> = Set(),  // Of this entry and the other in its volume.
}

Kept is Subject {
  fn request(edit self, request: Request) -> Int {
    @next_id += 1
    @entry.request(@next_id, request) catch refusal { panic("{refusal}") }
  }

  fn take_proof(edit self, text: Str, round: Int, is_partial: Bool) {
    @round = round
    @proofed.add("this")
    if not is_partial { @proofed.add("other") }
    @entry.take_proof(text, round)
  }

  fn take_proof_of_another(edit self, round: Int) {
    @round = round
    @proofed.add("other")
  }

  fn uphold(edit self, id: Int) {
    @set_aside += @entry.uphold(id, @round) catch refusal { panic("{refusal}") }
  }

  fn reject(edit self, id: Int) {
    @set_aside += @entry.reject(id, @round) catch refusal { panic("{refusal}") }
  }

  fn keep(edit self, ids: [Int]) -> Text {
    @entry.keep(ids, @round) catch refusal { return "{refusal}" }
    ""
  }

  fn reword(edit self, ids: [Int], request: Request) -> Int {
    @next_id += 1
    @set_aside += @entry.reword(ids, @next_id, request, @round) catch refusal { panic("{refusal}") }
    @next_id
  }

  fn accept(edit self, change: Change) {
    @entry.accept(change) catch refusal { panic("{refusal}") }
  }

  fn bill(edit self, round: Int, ids: [Int]) -> List<cause.Payer> {
    by_id = Map.of(@entry.corrections + @set_aside, each => (each.id, copy each))
    payers = charges.assess(ids.map(id => copy by_id[id]), round, @charged).map(each => each.payer)
    for at, id in ids {
      if payers[at] == :clan { @charged.add(id) }
    }

    payers
  }

  fn corrections(self) -> List<Seen> {
    @entry.corrections.map(each => Seen {
      id: each.id,
      status: each.status,
      is_reopened: each.is_reopened(),
      payer: each.cause.payer,
    })
  }

  fn changes(self) -> List<Change> { @entry.unrequested_changes() }

  fn agreed(self) -> Text { @entry.collation.agreed() }

  fn is_ready(self) -> Bool {
    @proofed.size == 2
      and @changes().is_empty()
      and @entry.corrections.all(each => each.status == :done)
  }
}

fn compare_with_model(steps: [Step]) {
  var model = Model.new()
  var kept = Kept { entry: Entry(model.printed()) }
  model.compare(edit kept, steps)
}

test "an entry agrees with the model" (steps: List<Step>) { compare_with_model(steps) }

test "freeing a request lists no change in accepted wording nearby" {
  compare_with_model([
    :print_one(3, 1),
    :accept(3),
    :ask(0, 1),
    :ask(3, 0),
    :print_one(3, 0),
    :ask(3, 2),
    :ask(0, 2),
    :ask(3, 1),
    :print(0, 0, 1, 2),
    :reject(3, 2),
    :accept(3),
    :reject(0, 0),
  ])
}

// Disputes get deep only if the steps keep to one field.
test "a long dispute agrees with the model" (field: Four, moves: List<(Four, Three)>) {
  compare_with_model(moves.map(((kind, n)) => match kind {
    0 => Step.ask(field, n)
    1 => :print_one(field, n)
    2 => if n == 2 { :accept(field) } else { :uphold(field, n) }
    else => if n == 2 { :bill(0) } else { :reject(field, n) }
  }))
}

test "a long dispute with rulings agrees with the model" (field: Four, moves: List<(Four, Three)>) {
  compare_with_model(moves.map(((kind, n)) => match kind {
    0 => Step.ask(field, n)
    1 => :print_one(field, n)
    2 => :reword(field, n)
    else => [Step.keep(field), :accept(field), :bill(0)][n]
  }))
}

// ## Texts that are hard to align
// These have only a few different characters, so nearly every place looks like another.

test "a printer who does all that's asked is never faulted" (seed: Int) {
  var rng = random.new(seed)
  for _ in 0..20 {
    var entry = Entry(any_text(edit rng, 16))
    for round in 1..=3 {
      for n in 0..3 { ask_anything(edit entry, edit rng, round * 3 + n) }
      settle_conflicts(edit entry)
      expect entry.corrections.all(each => each.cause == :alteration)

      text = with_worked_in(entry.printed, entry.corrections)
      entry.take_proof(text, round)
      expect entry.corrections.all(each => each.status == :done)
      expect entry.collation.agreed() == text
    }
  }
}

test "a request is done by a proof that has just that, whatever errors came before" (seed: Int) {
  var rng = random.new(seed)
  for _ in 0..20 {
    var entry = Entry(any_text(edit rng, 12))
    for _ in 0..=rng.below(3) { entry.take_proof(misprinted(entry, edit rng), 1) }
    for id in 0..3 { ask_anything(edit entry, edit rng, id) }
    settle_conflicts(edit entry)
    open = entry.corrections.filter(each => each.status.is_open)
    chosen = rng.choice(open) else continue
    alone = with_worked_in(entry.printed, [chosen])
    entry.take_proof(alone, 2)
    done = done_in(entry)

    // By chance it can also be the agreed text with all of them made.
    is_all_right = done.size == open.size and entry.collation.agreed() == alone
    expect done == [chosen.id] or is_all_right
  }
}

// What has to hold after any step but an acceptance. Only a test's own body can try a claim, so
// each walk has its own for `has_own_passage`.
fn expect_sound_step_from(entry: Entry, before: Entry) {
  just_closed = closed(entry.corrections, done_ids(before.corrections))
  expect not just_closed.is_empty() or entry.collation.agreed() == before.collation.agreed()

  expect_places_are_kept(entry)

  var saved = json.decode<Collation>(json.encode(entry.collation))
  saved.cut_by_clauses(entry.corrections)
  expect Entry.restore(saved, entry.corrections) == entry
}

// With nothing open, the reported changes are the whole difference between the texts.
fn expect_every_difference_is_listed(take entry: Entry) {
  for each in copy entry.corrections {
    _ = entry.reject(each.id, 1) catch _ {}
  }

  accept_all(edit entry)
  expect entry.collation.agreed() == entry.printed
}

test "no difference goes unreported, and only a closing correction changes the agreed text" (
  seed: Int,
) {
  var rng = random.new(seed)
  var entry = Entry(any_text(edit rng, 12))
  for id in 0..60 {
    before = copy entry
    match rng.below(5) {
      0 | 1 => ask_anything(edit entry, edit rng, id)
      2 => entry.take_proof(any_edit(edit rng, entry.printed).made_in(entry.printed), 1)
      3 => entry.take_proof(
        rng.choice([entry.collation.agreed(), any_text(edit rng, 12)]) else "",
        1,
      )
      else => if rng.choice(entry.corrections.map(each => each.id)) is some(chosen) {
        _ = (if rng.below(2) == 0 {
          entry.uphold(chosen, 1)
        } else {
          entry.reject(chosen, 1)
        }) catch _ {}
      }
    }

    // The agreed text gains no more of any character than the closing corrections have.
    just_closed = closed(entry.corrections, done_ids(before.corrections))
    (was, now) = (before.collation.agreed(), entry.collation.agreed())
    for char in ["一", "二", "十", "a"] {
      gained = now.count(char) - was.count(char)
      expect gained <= just_closed.sum(each => each.request.new_core().count(char))
    }

    expect_sound_step_from(entry, before)
    open = entry.corrections.filter(each => each.status.is_open)
    claim every each in open { entry.collation.has_own_passage(each, open) }
    claim not entry.collation.has_mark(id + 1)
  }

  expect_every_difference_is_listed(entry)
}

// ## A correction that's lost, and printed again

test "closing a second time doesn't hide what the printer dropped" {
  var entry = Entry("德明，字子厚，配李氏，葬东山。")
  entry.take_proof("德明，字子厚氏，葬东山。", 1)
  _ = ask_in(edit entry, "子厚氏，葬东山", "子和氏")
  for _ in 0..2 {
    expect after_proof(edit entry, "德明，字子和氏。") == "done"
      and changes_in(entry) == "6:，配李>"
    expect after_proof(edit entry, "德明，字子厚氏，葬东山。") == "missed"
  }
}

test "the proof that closed a correction closes it again, after one without the entry" {
  var entry = Entry("德明，字子厚，配李氏，葬东山。")
  entry.take_proof("德明，葬东山。", 1)
  _ = ask_in(edit entry, "德明", "德鸣")
  for text in ["德鸣，葬东山。", ""] { entry.take_proof(text, 1) }
  expect after_proof(edit entry, "德鸣，葬东山。") == "done"
}

// Drops, doubles or replaces a few characters.
fn slip_in(text: Str, edit rng: random.Rng) -> Text {
  chars = text.char_list()
  start = rng.below(chars.size + 1)
  end = min(start + rng.below(6), chars.size)
  (head, middle, tail) = (
    Text.from_chars(chars[..start]),
    Text.from_chars(chars[start..end]),
    Text.from_chars(chars[end..]),
  )
  head + (rng.choice(["", middle + middle, "某"]) else "") + tail
}

test "whatever comes between, the same proof gives a correction the same status and agreed text" (
  seed: Int,
) {
  var rng = random.new(seed)
  for _ in 0..20 {
    var entry = Entry(any_clauses(edit rng).join(""))
    faulty = slip_in(entry.printed, edit rng)
    entry.take_proof(faulty, 1)
    made = slip_in(slip_in(faulty, edit rng), edit rng)
    _ = ask_in(edit entry, faulty, made) catch _ { continue }
    expect after_proof(edit entry, made) == "done"

    agreed = entry.collation.agreed()
    for _ in 0..2 {
      entry.take_proof(rng.choice(["", faulty, slip_in(made, edit rng)]) else "", 1)
      if entry.printed == faulty { expect entry.corrections[0].is_reopened() }
    }

    expect after_proof(edit entry, made) == "done" and entry.collation.agreed() == agreed
  }
}

// ## A ruling that keeps corrections

fn wordings_in(entry: Entry) -> Text {
  entry.corrections.map(each => "{each.request.old_wording}>{each.request.replacement}").join(" ")
}

test "a kept correction's quotation stops just short of the nearest other change on each side" {
  var entry = in_either_order("生于光绪三年二月", [
    "生于光绪三年二月>卒于光绪三年二月", "于光绪三年二月>于光绪廿八年二月", "年二月>年六月",
  ])
  entry.keep([0, 1, 2], 1)
  expect wordings_in(entry) == "生于光绪>卒于光绪 于光绪三年>于光绪廿八年 年二月>年六月"
  expect statuses_in(entry) == "pending pending pending"
  expect after_proof(edit entry, "卒于光绪廿八年六月") == "done done done"
    and changes_in(entry) == ""
}

test "corrections to the same place or characters can't both be kept, whatever is printed" {
  var entry = Entry("德明，配李氏。")
  _ = ask_for(edit entry, each("李氏。>李氏。女一。", "配李氏。>配李氏，女一。"))
  if each(false, true) { entry.take_proof("得明，配李氏。", 1) }
  _ = ask_for(
    edit entry,
    if wordings_in(entry).starts_with("李") { "。>。葬东山。" } else { "李氏。>李氏，早卒。" },
  )
  entry.take_proof(
    each("德明，配李氏。", "德明，配李氏。女一。", "德明，配李氏。女一。葬东山。"),
    1,
  )
  expect entry.keep([1, 2], 1) fails :same_place

  var overlapping = in_either_order("光绪三年", ["光绪>同治", each("绪三>武五", "光绪>光某绪")])
  expect overlapping.keep([0, 1], 1) fails :same_place
}

test "a kept correction has to be at its own place, exactly" {
  var entry = in_either_order("生于三年，配李氏，卒于九年", ["三年，配李>五年，配李", "李>季"])
  entry.take_proof(
    each(
      "生于四年，配李氏，卒于九年",
      "生于三年，妃李氏，卒于九年",
      "生于三年，李氏，卒于九年",
      "生于三年，配黎氏，卒于李年",
      "生于三年，配某季氏，卒于九年",
      "",
    ),
    1,
  )
  expect entry.keep([0, 1], 1) fails :wording_not_found
}

test "a cut wording may occur twice once the correction is printed" {
  var entry = in_either_order("生于三年，卒于三年", ["生于三年>生于五年", "生于>诞于"])
  expect entry.keep([0, 1], 1) fails :wording_ambiguous
  entry.take_proof("生于五年，卒于三年", 1)
  entry.keep([0, 1], 1)
  expect statuses_in(entry) == "done pending" and changes_in(entry) == ""
}

test "an extra character beside a kept correction's old wording doesn't keep it open" {
  var entry = in_either_order("三年，配李氏。", ["三年，配李>五年，配李", "李氏>季氏"])
  entry.take_proof("三年，配某李氏。", 1)
  entry.keep([0, 1], 1)
  expect changes_in(entry) == "4:>某"
  expect after_proof(edit entry, each("五年，配某季氏。", "五年，配季氏。")) == "done done"
}

test "a kept addition that the printer has begun is still there to be finished" {
  var entry = in_either_order("配李氏。", ["李氏。>李氏。女一：淑英。", "李>季"])
  entry.take_proof("配李氏。女一：英。", 1)
  entry.keep([0, 1], 1)
  expect changes_in(entry) == "" and ask_in(edit entry, "：英", "：淑英") == 0
  expect after_proof(edit entry, "配季氏。女一：英。") == "partly_done done"
}

test "a kept correction doesn't quote a character whose form another changes" {
  var entry = in_either_order("三年，配李氏", ["三年，配李氏>五年，配李氏", "李氏>李\u{E0100}氏"])
  entry.keep([0, 1], 1)
  expect entry.corrections[0].request.replacement == "五年，配"
  expect after_proof(edit entry, "五年，配李\u{E0100}氏") == "done done"

  var one = in_either_order("配李氏", ["李>季", "李氏>李\u{E0100}氏"])
  expect one.keep([0, 1], 1) fails :same_place
}

// A text cut into pieces, in which a request changes each odd one to what's `wanted` there.
data Line { pieces: List<Text>, wanted: List<Text>, leads: List<Int>, trails: List<Int> }

// If it's plain, no character occurs twice.
fn any_line(edit rng: random.Rng, is_plain: Bool) -> Line {
  var unused = List.filled_by(60, at => Char.of(u32(0x4E00 + at)) else panic("it's a character"))
  var line = Line { pieces: [], wanted: [], leads: [], trails: [] }
  for at in 0..5 + 2 * rng.below(3) {
    var texts = List<Text>()
    for _ in 0..2 {
      plain = Text.from_chars(unused.split_off(unused.size - rng.below(4)))
      texts.push(if is_plain { plain } else { any_text(edit rng, 3) })
    }

    line.pieces.push(texts[0])
    line.wanted.push(texts[at % 2])
    line.leads.push(rng.below(9))
    line.trails.push(rng.below(9))
  }

  line
}

fn Line.with_made(self, made: [Int]) -> Text {
  List
    .filled_by(@pieces.size, at => {
      if made.has(at) { copy @wanted[at] } else { copy @pieces[at] }
    })
    .join("")
}

// The request for one piece, which quotes only the pieces from `start` to `end`.
fn Line.request(self, at: Int, start: Int, end: Int) -> Request {
  before = Text.from_chars(@pieces[start..at].join("").char_list().last_items(@leads[at]))
  after = Text.from_chars(@pieces[at + 1..end].join("").char_list().first_items(@trails[at]))
  Request { old_wording: before + @pieces[at] + after, replacement: before + @wanted[at] + after }
}

// Requests each change in any order, with its position as its id. It's none unless each has a
// rival among them, and no two change the same place.
fn Line.disputed(self, edit entry: Entry, edit rng: random.Rng) -> List<Int>? {
  ids = List.filled_by(@pieces.size / 2, at => 2 * at + 1)
  var order = copy ids
  rng.shuffle(edit order)
  for id in order {
    request = @request(id, 0, @pieces.size)
    if (request.old_core(), request.new_core()) != (@pieces[id][..], @wanted[id][..]) {
      return none
    }

    if (entry.request(id, request) catch _ { return none }) != id { return none }
    if entry.collation.span_of(id).start != @pieces[..id].join("").size { return none }
  }

  if ids.any(id => not rivals_of(entry, id).any(other => ids.has(other))) { return none }
  if ids[1..].any(id => @pieces[id - 2..id + 1].join("").is_empty()) { return none }
  ids
}

// Whether two requests add wording that would give the same text if it were added at one point.
fn Line.adds_twice_at_one_point(self, ids: [Int]) -> Bool {
  text = @with_made([])
  made = ids.map(id => @request(id, id, id + 1).additions().map(run => {
    at = @pieces[..id].join("").size + run.before.start
    "{text[..at]}{run.after.of(@wanted[id])}{text[at..]}"
  }))

  List.filled_by(text.size + 1, at => at).any(at => {
    text.is_boundary(at)
      and made.count(
        texts => texts.any(each => each.starts_with(text[..at]) and each.ends_with(text[at..]))
      ) > 1
  })
}

// The manuscript may differ from the line, which is then a faulty first proof.
fn Line.first_proof(self, edit rng: random.Rng) -> Entry {
  text = @with_made([])
  var entry = Entry(if rng.below(2) == 0 { any_edit(edit rng, text).made_in(text) } else { text })
  entry.take_proof(text, 1)
  entry
}

// Sends up to two proofs, each with any of the changes made. Returns those that the last has.
fn Line.print_some(self, edit entry: Entry, ids: [Int], edit rng: random.Rng) -> List<Int> {
  var made = List<Int>()
  for _ in 0..rng.below(3) {
    made = ids.filter(_ => rng.below(2) == 0)
    entry.take_proof(@with_made(made), 2)
  }

  made
}

test "kept corrections are cut short of each other, and are done if they're printed" (seed: Int) {
  var rng = random.new(seed)
  for _ in 0..10 {
    line = any_line(edit rng, is_plain: true)
    var entry = line.first_proof(edit rng)
    ids = line.disputed(edit entry, edit rng) else continue
    made = line.print_some(edit entry, ids, edit rng)
    before = copy entry

    // A proof without the entry closes no deletion, unless they delete all of the agreed text.
    is_faulty = entry.collation.agreed() != line.with_made([])
    if is_faulty and [made, ids].any(some_ids => line.with_made(some_ids).is_empty()) { continue }

    quotes_nothing =
      ids.any(id => not made.has(id) and line.request(id, id - 1, id + 2).old_wording.is_empty())
    if quotes_nothing and not entry.printed.is_empty() {
      expect entry.keep(ids, 2) fails :wording_ambiguous
      expect entry == before
      continue
    }

    entry.keep(ids, 2)
    for at, each in entry.corrections {
      expect each.request == line.request(each.id, each.id - 1, each.id + 2)
      expect each.cause == before.corrections[at].cause
      expect (each.status, each.worked_in)
        == if made.has(each.id) { (Status.done, some(2)) } else { (Status.pending, none) }
    }

    if made.is_empty() { expect entry.collation.agreed() == before.collation.agreed() }
    entry.take_proof(line.with_made(ids), 3)
    expect done_in(entry).sorted() == ids
    if before.collation.agreed() == line.with_made([]) { expect changes_in(entry) == "" }
  }
}

test "a proof with all the kept changes closes them all, among any characters" (seed: Int) {
  var rng = random.new(seed)
  for _ in 0..40 {
    line = any_line(edit rng, is_plain: false)
    var entry = line.first_proof(edit rng)
    is_faulty = changes_in(entry) != ""
    ids = line.disputed(edit entry, edit rng) else continue
    _ = line.print_some(edit entry, ids, edit rng)
    if line.adds_twice_at_one_point(ids) {
      expect entry.keep(ids, 2) fails :same_place
      continue
    }

    entry.keep(ids, 2) catch :wording_ambiguous { continue }
    expect_places_are_kept(entry)
    entry.take_proof(line.with_made(ids), 3)
    expect done_in(entry).sorted() == ids
    if not is_faulty { expect changes_in(entry) == "" }
  }
}

test "two changes that cancel out aren't kept, since no proof could show them" {
  var entry = in_either_order("配李氏。", ["配李氏>配氏", "李氏。>李李氏。"])
  expect entry.keep([0, 1], 1) fails :wording_ambiguous
}

// ## A ruling in new wording

test "new wording may replace one correction that had no rival, and conflicts as any request does" {
  var entry = entry_with("光绪三年", ["三>五", "光>同"])
  expect rule_in(edit entry, [1], "三>五").status == :pending
  expect rule_in(edit entry, [3], "光绪三>光绪六").rivals == [2]
}

test "new wording settles only as much of a place as it quotes" {
  var entry = two_clauses("德明，配李氏。女一：淑英。")
  (request, left) = each(("淑英。>淑英。葬东山。", "7:>女一："), ("德明>德鸣", "7:>女一：淑英。"))
  _ = rule_in(edit entry, [0, 1], request)
  expect changes_once_printed(edit entry) == left
}

test "a misprint that new wording quotes stays listed, even right beside the place or inside its change" {
  (printed, left) = each(
    ("德明，配李氏，女一：淑英。", "6:。>，"),
    ("德明，配李氏女一：淑英。", "6:。>"),
    ("德明，配李民。女一：淑英。", "5:氏>民"),
    ("德明配李氏。女一：淑英。", "2:，>"),
  )

  var entry = two_clauses(printed)
  _ = rule_in(edit entry, [0, 1], "{printed}>{printed.replace("德", each("德", "得"))}葬东山。")
  expect changes_once_printed(edit entry) == left
}

test "a misprint right beside a place stays listed, though the place has become shorter" {
  var entry = in_either_order("生于光绪廿八年，", ["廿八>五", "廿八>六"])
  (printed, left) = each(("生于光诸五年，", "3:绪>诸"), ("生于光绪五牛，", "5:年>牛"))
  entry.take_proof(printed, 1)
  _ = rule_in(edit entry, [0, 1], "{printed}>{printed}卒。")
  expect changes_once_printed(edit entry) == left
}

test "new wording leaves alone what has been agreed beside it since the ruling" {
  compare_with_model(
    each(
      [Step.print_one(1, 2), :ask(1, 1), :ask(1, 0), :ask(2, 1), :reword(2, 1), :print_one(2, 1)],
      [Step.ask(1, 1), :ask(2, 1), :reword(2, 1), :print_one(1, 1), :print(0, 2, 1, 0)],
      [Step.ask(1, 1), :reword(1, 2), :print_one(0, 2), :accept(0), :print(1, 2, 0, 0)],
    )
  )
}

test "an addition isn't kept with a correction in whose empty place it was requested" {
  var entry = Entry("德明，女淑英。")
  _ = ask_in(edit entry, "女淑英。", "女贞。")
  entry.take_proof("德明，女。", 1)
  _ = ask_in(edit entry, "女。", "女秀。")
  entry.take_proof(each("德明，女。", "德明，女贞。", "德明，女秀。"), 1)
  expect entry.keep([1, 2], 1) fails :same_place
}

test "corrections side by side are kept, though they were requested in different proofs" {
  var requests: List<Str> = ["绪三年>绪五年", each("光绪>光武", "光绪>光绪帝")]
  if each(false, true) { requests.reverse() }
  var entry = entry_with("德明，光绪三年", requests[..1])
  entry.take_proof("得明，光绪三年", 1)
  _ = ask_for(edit entry, requests[1])
  reign = if requests.has("光绪>光武") { "光武" } else { "光绪帝" }
  entry.take_proof("德明，{each("光绪", reign)}{each("三", "五")}年", 1)
  entry.keep([1, 2], 1)
  expect after_proof(edit entry, "德明，{reign}五年") == "done done" and changes_in(entry) == ""
}

test "new wording settles a deletion that the printer had made" {
  var entry = entry_with("德明，字子厚，配李氏。", ["字子厚，>", "字子厚，>号东山，"])
  entry.take_proof("德明，配李氏。", 1)
  _ = rule_in(edit entry, [1, 2], each("明，配李>明，配季", "德明，>德明，早卒，"))
  expect changes_once_printed(edit entry) == ""
}

test "new wording that never closes settles nothing, unless a later ruling takes it over" {
  var entry = two_clauses("德明，配李氏。女一：淑英。")
  first = rule_in(edit entry, [0, 1], "氏。女一：淑英。>氏。女一：淑英。葬东山。")
  entry.take_proof(each("德明，配李氏。女一：淑英。", "德明，配李氏。女一：淑英。葬山。"), 1)
  wanted = "氏。女一：淑英。葬西山。"
  request = "{entry.printed.trim_prefix("德明，配李")}>{wanted}"

  var rejected = copy entry
  _ = rejected.reject(first.id, 1)
  _ = ask_for(edit rejected, request)
  expect changes_once_printed(edit rejected).contains("女一：淑英")

  _ = rule_in(edit entry, [first.id], request)
  expect changes_once_printed(edit entry) == ""
}

test "new wording that waited settles its places once it's freed, as far as it still quotes them" {
  var entry = two_clauses("德明，配李氏。女一：淑英。")
  made = rule_in(edit entry, [0, 1], "李氏。女一：淑英。>李氏。女一：淑英。葬东山。")
  rival = ask_in(edit entry, "李", "季")
  is_kept = each(true, false)
  expect after_proof(
    edit entry,
    "德明，配{if is_kept { "季" } else { "李" }}氏。女一：淑英。葬东山。",
  ) == "waiting waiting"
  if is_kept { entry.keep([made.id, rival], 1) } else { _ = entry.uphold(made.id, 1) }
  expect entry.collation.agreed() == entry.printed
}

test "new wording that's lost and printed again isn't made twice" {
  var entry = two_clauses("德明，配李民。女一：淑英。")
  right = "德明，字子厚，配李民。女一：淑英。葬东山。"
  _ = rule_in(edit entry, [0, 1], "{entry.printed}>{right}")
  for text in [right, each("德明，配李民。女一：淑英。", "德明，配李氏。", ""), right] {
    entry.take_proof(text, 1)
    expect entry.collation.agreed() == "德明，字子厚，配李氏。女一：淑英。葬东山。"
  }

  expect statuses_in(entry) == "done"
}

// No character occurs twice in these.
fn any_words(edit rng: random.Rng, count: Int) -> List<Text> {
  List.filled_by(count, word => {
    Text.from_chars(List.filled_by(1 + rng.below(4), at => {
      Char.of(u32(0x4E00 + 4 * word + at)) else panic("it's a Chinese character")
    }))
  })
}

test "whatever was set in a place, new wording makes it its own, and hides no misprint elsewhere" (
  seed: Int,
) {
  var rng = random.new(seed)
  for _ in 0..20 {
    [tail, was, a, b, new, front, back] = any_words(edit rng, 7) else panic("there are seven")
    (right, faulty) = ("甲乙丙丁", rng.choice(["甲乙丙丁", "甲某丙丁"]) else "")
    from = rng.choice([was, ""]) else ""
    var entry = Entry(right + from + tail)
    var asked: List<Text> = [a, if from.is_empty() or rng.below(2) == 0 { copy b } else { "" }]
    rng.shuffle(edit asked)
    for to in asked.first_items(1 + rng.below(2)) {
      _ = ask_in(edit entry, entry.printed, right + to + tail)
    }

    whole = rng.choice([copy from, a, b, a + b, a + "误"]) else ""
    set = Text.from_chars(whole.char_list().filter(_ => rng.below(6) > 0))
    if after_proof(edit entry, faulty + set + tail) == "done" { continue }

    to = rng.choice([set + new, new + set, a + b, a, new, set]) else ""
    (start, end) = (rng.choice([front, ""]) else "", rng.choice([tail + back, tail]) else "")
    wanted = start + faulty + to + end
    if wanted == entry.printed { continue }

    _ = rule_in(edit entry, entry.corrections.map(each => each.id), "{entry.printed}>{wanted}")
    expect entry.collation.agreed() == right + from + tail
    changes = entry.unrequested_changes().filter(change => change.at >= 4)
    if rng.below(2) == 0 and rng.choice(changes) is some(change) { entry.accept(change) }

    expect after_proof(edit entry, wanted) == "done"
    expect entry.collation.agreed() == start + right + to + end
  }
}

fn rule_anything(edit entry: Entry, edit rng: random.Rng, id: Int) {
  first = rng.choice(entry.corrections) else return
  ids = [first.id] + first.rivals.filter(_ => rng.below(3) > 0)
  if rng.below(2) == 0 { return entry.keep(ids, 1) }

  change = any_edit(edit rng, entry.printed)
  whole = Request { old_wording: entry.printed, replacement: change.made_in(entry.printed) }
  request = if rng.below(2) == 0 { whole } else { change.request_in(entry.printed, edit rng) }
  _ = entry.reword(ids, id, request, 1)
}

test "rulings among any other steps lose no difference, and no record of work" (seed: Int) {
  var rng = random.new(seed)
  var entry = Entry(any_text(edit rng, 12))
  for id in 0..60 {
    before = copy entry
    match rng.below(8) {
      0 | 1 | 2 => ask_anything(edit entry, edit rng, id)
      3 => entry.take_proof(misprinted(entry, edit rng), 1)
      4 => if rng.choice(entry.corrections) is some(each) {
        core = entry.collation.span_of(each.id)
        entry.take_proof(core.replaced_in(entry.printed, each.request.new_core()), 1)
      }
      5 => if rng.choice(entry.unrequested_changes()) is some(change) {
        entry.accept(change)
        continue
      }
      else => rule_anything(edit entry, edit rng, id) catch _ { expect entry == before }
    }

    for was in before.corrections {
      now = entry.corrections.first_where(each => each.id == was.id) else continue
      expect now.cause == was.cause and (was.worked_in is none or now.worked_in == was.worked_in)
    }

    expect_sound_step_from(entry, before)
    open = entry.corrections.filter(each => each.status.is_open)
    claim every each in open { entry.collation.has_own_passage(each, open) }
  }

  expect_every_difference_is_listed(entry)
}

// ## A slip beside a correction
// Each entry is a list of names or clauses, with their marks, and no two are the same.

// Requests 1 and 2 add these at one place, each with any quotation.
fn ask_for_both(edit entry: Entry, edit rng: random.Rng, family: [Text], at: Int, new: [Text]) {
  for each in new[..2] { _ = ask_among(edit entry, edit rng, family, at, at, each) }
}

test "new wording for a disputed name changes no other, however much of it is quoted" (seed: Int) {
  var rng = random.new(seed)
  for _ in 0..20 {
    family = any_family(edit rng)
    (at, new) = (1 + rng.below(family.size - 1), newcomers(family, edit rng))
    var entry = Entry(family.join(""))
    ask_for_both(edit entry, edit rng, family, at, new)
    set = new[rng.below(2)]
    printed = family[..at] + [set] + family[at..]
    entry.take_proof(printed.join(""), 1)

    // It may quote the name without its mark.
    var to = rng.choice([new[2], set + new[2], new[2] + set]) else ""
    right = with_clause(printed, at, to)
    var from = copy set
    if rng.below(2) == 0 { _ = (from.pop(), to.pop()) }
    lead = rng.choice(["", family[at - 1]]) else ""
    _ = rule_in(edit entry, [1, 2], "{lead}{from}>{lead}{to}")
    expect after_proof(edit entry, right) == "done" and entry.collation.agreed() == right
  }
}
