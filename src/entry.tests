// The helpers for trying one entry in memory, and the tests that mix every kind of step. Each
// rule's own tests are in tests/.
import json
import random
import ./charges
import ./correction { request_of }
import ./model { Four, Model, Seen, Step, Subject, Three }
import ./tests/drawn { any_edit, any_text, ask_anything, misprinted }

// Its corrections are numbered from 1.
pub fn ask_in(edit entry: Entry, old_wording: Str, replacement: Str) -> Int {
  id = (entry.corrections.last()?.id else 0) + 1
  entry.request(id, Request { old_wording, replacement })
}

pub fn ask_for(edit entry: Entry, written: Str) -> Int {
  Request { old_wording, replacement } = request_of(written)
  ask_in(edit entry, old_wording, replacement)
}

pub fn entry_with(manuscript: Str, requests: [Str]) -> Entry {
  var entry = Entry(manuscript)
  for request in requests { _ = ask_for(edit entry, request) }
  entry
}

// Makes the requests in either order, each with its position as its id.
pub fn in_either_order(manuscript: Str, requests: [Str]) -> Entry {
  var entry = Entry(manuscript), ids = List.filled_by(requests.size, id => id)
  if each(false, true) { ids.reverse() }
  for id in ids { _ = entry.request(id, request_of(requests[id])) }
  entry.corrections.sort_by(each => each.id)
  entry
}

pub fn after_proof(edit entry: Entry, proof_text: Str) -> Text {
  entry.take_proof(proof_text, 1)
  statuses_in(entry)
}

// Requests a correction, which the printer then gets right.
pub fn carry_out(edit entry: Entry, old_wording: Str, replacement: Str) -> cause.Cause {
  why = cause_of(edit entry, old_wording, replacement)
  added = entry.corrections.last() else panic("one was just added")
  if added.status == :waiting { _ = entry.uphold(added.id, 1) }
  entry.take_proof(entry.printed.replace(old_wording, replacement), 1)
  why
}

pub fn settle_conflicts(edit entry: Entry) {
  while entry.corrections.find_where(each => each.status == :waiting) is some(at) {
    _ = entry.uphold(entry.corrections[at].id, 1)
  }
}

pub fn accept_all(edit entry: Entry) {
  while entry.unrequested_changes().first() is some(change) { entry.accept(change) }
}

// The new correction's id is one more than the last one's.
pub fn rule_in(edit entry: Entry, ids: [Int], request: Str) -> Correction {
  id = (entry.corrections.last()?.id else 0) + 1
  _ = entry.reword(ids, id, request_of(request), 1)
  entry.corrections.last() else panic("one was just added")
}

// Has the printer carry out the last correction, and nothing else. Returns the changes that are
// left.
pub fn changes_once_printed(edit entry: Entry) -> Text {
  last = copy (entry.corrections.last() else panic("there's one"))
  entry.take_proof(entry.printed.replace(last.request.old_wording, last.request.replacement), 1)
  expect done_in(entry).has(last.id)
  changes_in(entry)
}

// ## What an entry shows

pub fn statuses_in(entry: Entry) -> Text {
  entry.corrections.map(each => each.status.name).join(" ")
}

pub fn done_in(entry: Entry) -> List<Int> { done_ids(entry.corrections) }

pub fn changes_in(entry: Entry) -> Text {
  entry.unrequested_changes().map(each => "{each.at}:{each.agreed}>{each.printed}").join(" ")
}

pub fn cause_of(edit entry: Entry, old_wording: Str, replacement: Str) -> cause.Cause {
  id = ask_in(edit entry, old_wording, replacement)
  (entry.corrections.first_where(each => each.id == id) else panic("it was added")).cause
}

pub fn rivals_of(entry: Entry, id: Int) -> List<Int> {
  (entry.corrections.first_where(each => each.id == id) else panic("it's followed")).rivals.sorted()
}

// It fails as the request would be refused, if that has no place in the text.
pub fn applied(text: Str, request: Request) -> Text { place(text, request).applied_to(text) }

// What the claims take for granted, or say only of a new proof.
pub fn expect_places_are_kept(entry: Entry) {
  for each in entry.corrections {
    core = entry.collation.span_of(each.id)
    if each.status == :done { expect each.request.stands(entry.printed, core) }
    for other in entry.corrections {
      expect each.rivals.has(other.id) == other.rivals.has(each.id)
    }

    expect each.rivals.all(id => id != each.id and entry.corrections.any(other => other.id == id))
  }
}

// ## Disputes that several rules are tried on

// The daughter's request is the first or the second, and the result has its id.
pub fn disputed_daughter(edit entry: Entry) -> Int {
  is_first = each(true, false)
  if not is_first { _ = ask_in(edit entry, "李氏。", "李氏。葬东山。") }
  id = ask_in(edit entry, "李氏。", "李氏。女一：淑英，适张门。")
  if is_first { _ = ask_in(edit entry, "李氏。", "李氏。葬东山。") }
  id
}

// Two clauses wait for one place, and the proof is this.
pub fn two_clauses(printed: Str) -> Entry {
  var entry =
    in_either_order("德明，配李氏。", ["李氏。>李氏。女一：淑英。", "李氏。>李氏。葬东山。"])
  entry.take_proof(printed, 1)
  entry
}

// ## Against the model

// An entry, with what the server would keep beside it.
data Kept {
  entry: Entry,
  round: Int = 0,
  next_id: Int = 0,
  set_aside: List<Correction> = [],
  charged: Set<Int> = Set(),
  proofed: Set<Text> = Set(),  // Of this entry and the other in its volume.
}

Kept is Subject {
  fn request(edit self, request: Request) -> Int {
    @next_id += 1
    @entry.request(@next_id, request) catch refusal { panic("{refusal}") }
  }

  fn take_proof(edit self, text: Str, round: Int, is_partial: Bool) {
    @round = round
    @proofed.add("this")
    if not is_partial { @proofed.add("other") }
    @entry.take_proof(text, round)
  }

  fn take_proof_of_another(edit self, round: Int) {
    @round = round
    @proofed.add("other")
  }

  fn uphold(edit self, id: Int) {
    @set_aside += @entry.uphold(id, @round) catch refusal { panic("{refusal}") }
  }

  fn reject(edit self, id: Int) {
    @set_aside += @entry.reject(id, @round) catch refusal { panic("{refusal}") }
  }

  fn keep(edit self, ids: [Int]) -> Text {
    @entry.keep(ids, @round) catch refusal { return "{refusal}" }
    ""
  }

  fn reword(edit self, ids: [Int], request: Request) -> Int {
    @next_id += 1
    @set_aside += @entry.reword(ids, @next_id, request, @round) catch refusal { panic("{refusal}") }
    @next_id
  }

  fn accept(edit self, change: Change) {
    @entry.accept(change) catch refusal { panic("{refusal}") }
  }

  fn bill(edit self, round: Int, ids: [Int]) -> List<cause.Payer> {
    by_id = Map.of(@entry.corrections + @set_aside, each => (each.id, copy each))
    payers = charges.assess(ids.map(id => copy by_id[id]), round, @charged).map(each => each.payer)
    for at, id in ids {
      if payers[at] == :clan { @charged.add(id) }
    }

    payers
  }

  fn corrections(self) -> List<Seen> {
    @entry.corrections.map(each => Seen {
      id: each.id,
      status: each.status,
      is_reopened: each.is_reopened(),
      payer: each.cause.payer,
    })
  }

  fn changes(self) -> List<Change> { @entry.unrequested_changes() }

  fn agreed(self) -> Text { @entry.collation.agreed() }

  fn is_ready(self) -> Bool {
    @proofed.size == 2
      and @changes().is_empty()
      and @entry.corrections.all(each => each.status == :done)
  }
}

fn compare_with_model(steps: [Step]) {
  var model = Model.new()
  var kept = Kept { entry: Entry(model.printed()) }
  model.compare(edit kept, steps)
}

test "an entry agrees with the model" (steps: List<Step>) { compare_with_model(steps) }

test "freeing a request lists no change in accepted wording nearby" {
  compare_with_model([
    :print_one(3, 1),
    :accept(3),
    :ask(0, 1),
    :ask(3, 0),
    :print_one(3, 0),
    :ask(3, 2),
    :ask(0, 2),
    :ask(3, 1),
    :print(0, 0, 1, 2),
    :reject(3, 2),
    :accept(3),
    :reject(0, 0),
  ])
}

// Disputes get deep only if the steps keep to one field.
test "a long dispute agrees with the model" (field: Four, moves: List<(Four, Three)>) {
  compare_with_model(moves.map(((kind, n)) => match kind {
    0 => Step.ask(field, n)
    1 => :print_one(field, n)
    2 => if n == 2 { :accept(field) } else { :uphold(field, n) }
    else => if n == 2 { :bill(0) } else { :reject(field, n) }
  }))
}

test "a long dispute with rulings agrees with the model" (field: Four, moves: List<(Four, Three)>) {
  compare_with_model(moves.map(((kind, n)) => match kind {
    0 => Step.ask(field, n)
    1 => :print_one(field, n)
    2 => :reword(field, n)
    else => [Step.keep(field), :accept(field), :bill(0)][n]
  }))
}

test "new wording leaves alone what has been agreed beside it since the ruling" {
  compare_with_model(
    each(
      [Step.print_one(1, 2), :ask(1, 1), :ask(1, 0), :ask(2, 1), :reword(2, 1), :print_one(2, 1)],
      [Step.ask(1, 1), :ask(2, 1), :reword(2, 1), :print_one(1, 1), :print(0, 2, 1, 0)],
      [Step.ask(1, 1), :reword(1, 2), :print_one(0, 2), :accept(0), :print(1, 2, 0, 0)],
    )
  )
}

// ## Random walks

// What has to hold after any step but an acceptance. Only a test's own body can try a claim, so
// each walk has its own for `has_own_passage`.
fn expect_sound_step_from(entry: Entry, before: Entry) {
  just_closed = closed(entry.corrections, done_ids(before.corrections))
  expect not just_closed.is_empty() or entry.collation.agreed() == before.collation.agreed()

  expect_places_are_kept(entry)

  var saved = json.decode<Collation>(json.encode(entry.collation))
  saved.cut_by_clauses(entry.corrections)
  expect Entry.restore(saved, entry.corrections) == entry
}

// With nothing open, the reported changes are the whole difference between the texts.
fn expect_every_difference_is_listed(take entry: Entry) {
  for each in copy entry.corrections {
    _ = entry.reject(each.id, 1) catch _ {}
  }

  accept_all(edit entry)
  expect entry.collation.agreed() == entry.printed
}

test "no difference goes unreported, and only a closing correction changes the agreed text" (
  seed: Int,
) {
  var rng = random.new(seed)
  var entry = Entry(any_text(edit rng, 12))
  for id in 0..60 {
    before = copy entry
    match rng.below(5) {
      0 | 1 => ask_anything(edit entry, edit rng, id)
      2 => entry.take_proof(any_edit(edit rng, entry.printed).made_in(entry.printed), 1)
      3 => entry.take_proof(
        rng.choice([entry.collation.agreed(), any_text(edit rng, 12)]) else "",
        1,
      )
      else => if rng.choice(entry.corrections.map(each => each.id)) is some(chosen) {
        _ = (if rng.below(2) == 0 {
          entry.uphold(chosen, 1)
        } else {
          entry.reject(chosen, 1)
        }) catch _ {}
      }
    }

    // The agreed text gains no more of any character than the closing corrections have.
    just_closed = closed(entry.corrections, done_ids(before.corrections))
    (was, now) = (before.collation.agreed(), entry.collation.agreed())
    for char in ["一", "二", "十", "a"] {
      gained = now.count(char) - was.count(char)
      expect gained <= just_closed.sum(each => each.request.new_core().count(char))
    }

    expect_sound_step_from(entry, before)
    open = entry.corrections.filter(each => each.status.is_open)
    claim every each in open { entry.collation.has_own_passage(each, open) }
    claim not entry.collation.has_mark(id + 1)
  }

  expect_every_difference_is_listed(entry)
}

fn rule_anything(edit entry: Entry, edit rng: random.Rng, id: Int) {
  first = rng.choice(entry.corrections) else return
  ids = [first.id] + first.rivals.filter(_ => rng.below(3) > 0)
  if rng.below(2) == 0 { return entry.keep(ids, 1) }

  change = any_edit(edit rng, entry.printed)
  whole = Request { old_wording: entry.printed, replacement: change.made_in(entry.printed) }
  request = if rng.below(2) == 0 { whole } else { change.request_in(entry.printed, edit rng) }
  _ = entry.reword(ids, id, request, 1)
}

test "rulings among any other steps lose no difference, and no record of work" (seed: Int) {
  var rng = random.new(seed)
  var entry = Entry(any_text(edit rng, 12))
  for id in 0..60 {
    before = copy entry
    match rng.below(8) {
      0 | 1 | 2 => ask_anything(edit entry, edit rng, id)
      3 => entry.take_proof(misprinted(entry, edit rng), 1)
      4 => if rng.choice(entry.corrections) is some(each) {
        core = entry.collation.span_of(each.id)
        entry.take_proof(core.replaced_in(entry.printed, each.request.new_core()), 1)
      }
      5 => if rng.choice(entry.unrequested_changes()) is some(change) {
        entry.accept(change)
        continue
      }
      else => rule_anything(edit entry, edit rng, id) catch _ { expect entry == before }
    }

    for was in before.corrections {
      now = entry.corrections.first_where(each => each.id == was.id) else continue
      expect now.cause == was.cause and (was.worked_in is none or now.worked_in == was.worked_in)
    }

    expect_sound_step_from(entry, before)
    open = entry.corrections.filter(each => each.status.is_open)
    claim every each in open { entry.collation.has_own_passage(each, open) }
  }

  expect_every_difference_is_listed(entry)
}
