// A plain model of one entry, which entry.tests compares with the rules and main.tests with the
// whole server. The entry is a row of fields, each with characters of its own and a label that
// never changes, so it has nothing to align. It's written from the spec, and calls none of the
// code.
import ./cause { Payer }
import ./collation { Change }
import ./correction { Request, Status }

// What can be seen of a correction that's still followed.
pub data Seen { id: Int, status: Status, is_reopened: Bool, payer: Payer }

pub trait Subject {
  request(edit self, request: Request) -> Int
  take_proof(edit self, text: Str, round: Int, is_partial: Bool)
  take_proof_of_another(edit self, round: Int)  // A partial one, which doesn't list the entry.
  uphold(edit self, id: Int)
  reject(edit self, id: Int)
  keep(edit self, ids: [Int]) -> Text  // It returns the refusal's code.
  reword(edit self, ids: [Int], request: Request) -> Int
  accept(edit self, change: Change)
  bill(edit self, round: Int, ids: [Int]) -> List<Payer>
  corrections(self) -> List<Seen>
  changes(self) -> List<Change>
  agreed(self) -> Text
  is_ready(self) -> Bool
}

data Field {
  label: Text,
  values: List<Text>,
  agreed: Text,
  printed: Text,
  intended: Set<Char>,  // What it would have, if the printer had finished all that it worked on.
  // Wording that came over other wording, or that other wording came over.
  covered: Set<Char> = Set(),
  is_spoiled: Bool = false,  // The printer set what's printed in spoiling a correction.
}

fn chars_of(text: Str) -> Set<Char> { Set.of(text.char_list()) }

// The printer pays to remove what shouldn't be there, and to make good an omission. It's none only
// where README.md says that one "can last" after it's made good, since other wording came over it.
fn Field.payer_for(self, to: Str) -> Payer? {
  if @is_spoiled and not @printed.is_empty() { return :printer }

  unwanted = chars_of(@printed).difference(@intended)
  left_in = unwanted.difference(@covered)
  left_out = @intended.difference(chars_of(@printed))
  if @printed != @agreed or not left_in.is_empty() or @could_make_good(left_out, to) {
    return :printer
  }

  if @could_make_good(@covered, to) or not unwanted.is_empty() { none } else { :clan }
}

fn Field.could_make_good(self, omitted: Set<Char>, to: Str) -> Bool {
  is_longer = to.char_count() > @printed.char_count()
  omitted.has_any(chars_of(to)) or (is_longer and not omitted.is_empty())
}

data Asked {
  id: Int,
  field: Int,
  from: Text,
  to: Text,
  payer: Payer,
  replaces: Text = "",  // In the agreed text.
  status: Status = :pending,
  has_closed: Bool = false,
  worked_in: Int? = none,
  is_charged: Bool = false,
}

fn Asked.is_open(self) -> Bool { @status is :pending | :missed | :partly_done }

fn Asked.is_followed(self) -> Bool { @status is not :rejected | :superseded }

pub type Model {
  fields: List<Field>,
  asked: List<Asked> = [],
  round: Int = 0,
  is_in_type: Bool = false,
  is_other_in_type: Bool = false,  // The volume has one other entry.
}

// The last field starts empty, so its corrections are additions and deletions.
pub fn Model.new() -> Model {
  rows = [
    ("名", "明/鸣/铭𠮷"),
    ("，生", "光绪/同治/宣"),
    ("，子", "一/二/三四五"),
    ("，女", "/淑英/贞"),
  ]
  Model {
    fields: rows.map(((label, words)) => {
      values = words.split('/').map(word => copy word)
      first = copy values[0]
      Field { label, agreed: first, printed: first, intended: chars_of(first), values }
    }),
  }
}

pub fn Model.printed(self) -> Text {
  @fields.map(each => each.label + each.printed).join("") + "。"
}

fn Model.agreed(self) -> Text {
  @fields.map(each => each.label + each.agreed).join("") + "。"
}

fn Model.followed_in(self, field: Int) -> List<Int> {
  List
    .filled_by(@asked.size, at => at)
    .filter(at => @asked[at].field == field and @asked[at].is_followed())
}

fn Model.is_covered(self, field: Int) -> Bool {
  @followed_in(field).any(at => @asked[at].is_open())
}

// Gives a field's corrections their statuses, after a proof or after anything else.
fn Model.judge(edit self, at: Int, is_new_proof: Bool) {
  followed = @followed_in(at)
  edit field = @fields[at]
  for index in followed {
    edit asked = @asked[index]
    is_printed = field.printed == asked.to
    if followed.size > 1 {
      if not (asked.status == :done and is_printed) { asked.status = :waiting }
    } else if is_printed {
      if asked.status != :done { field.work_on(asked) }
      if asked.to.is_empty() and asked.from != field.agreed {
        field.covered.add_all(chars_of(field.agreed))
      }

      (asked.status, asked.has_closed) = (:done, true)
      (field.agreed, field.is_spoiled) = (asked.to, false)
    } else if is_new_proof {
      asked.status = if field.printed == asked.from { :missed } else { :partly_done }
      if asked.status == :partly_done and asked.worked_in is none { field.work_on(asked) }
      if asked.status == :partly_done and not asked.has_closed { field.is_spoiled = true }
    } else if asked.status == :waiting {
      asked.status = :pending
    }

    if asked.status is :done | :partly_done and asked.worked_in is none { asked.worked_in = @round }
  }
}

fn Field.work_on(edit self, asked: Asked) {
  is_spoiled_again = @printed != asked.to and @intended != chars_of(@agreed)
  @intended = @intended.difference(chars_of(asked.from + @agreed)).union(chars_of(asked.to))
  if is_spoiled_again or @intended != chars_of(asked.to) or not @covered.is_empty() {
    @covered.add_all(@intended)
  }
}

// Those of the listed changes that are in one field.
fn Model.changes_in(self, at: Int, changes: [Change]) -> List<Change> {
  start = @fields[..at].sum(each => each.label.char_count() + each.printed.char_count())
    + @fields[at].label.char_count()
  changes.filter(change => start <= change.at <= start + @fields[at].printed.char_count())
}

// ## Steps

pub type Three = Int where 0 <= it < 3
pub type Four = Int where 0 <= it < 4

pub type Step =
  | ask(Four, Three)
  | print(Three, Three, Three, Three)
  | print_one(Four, Three)
  | revise(Four, Three)  // The same, in a partial proof.
  | revise_another
  | uphold(Four, Three)
  | reject(Four, Three)
  | keep(Four)
  | reword(Four, Three)  // For all of a field's corrections.
  | accept(Four)
  | bill(Three)  // For the proof so many rounds ago.

// A field has one value at a time, but an addition can also go beside other wording: a longer loss,
// or what's printed while it or a deletion waits. Then it's open whether a request repeats another.
fn Model.would_stand_beside(self, at: Int, to: Str) -> Bool {
  Field { agreed, printed, .. } = @fields[at]
  if printed.is_empty() { return agreed.char_count() > to.char_count() }
  followed = @followed_in(at).map(index => copy @asked[index])
  followed.any(each => each.to == to)
    and followed.any(
      each => each.status == :waiting and (each.from.is_empty() or each.to.is_empty())
    )
}

fn Model.ask(edit self, edit subject: any Subject, at: Int, to: Str) {
  field = copy @fields[at]
  if to == field.printed or @would_stand_beside(at, to) { return }

  id = subject.request(@request_for(at, to))
  if @followed_in(at).first_where(index => @asked[index].to == to) is some(same) {
    expect id == @asked[same].id
    return
  }

  @add(edit subject, id, at, to)
}

fn Model.request_for(self, at: Int, to: Str) -> Request {
  Field { label, printed, .. } = @fields[at]
  next = if at == @fields.size - 1 { "。" } else { "" }
  Request { old_wording: "{label}{printed}{next}", replacement: "{label}{to}{next}" }
}

// The corrections are superseded, and the wording is then a request like any other.
fn Model.reword(edit self, edit subject: any Subject, at: Int, to: Str) {
  named = @followed_in(at)
  if named.is_empty() or named.any(index => @asked[index].status == :done) { return }
  if to == @fields[at].printed or @would_stand_beside(at, to) { return }

  id = subject.reword(named.map(index => @asked[index].id), @request_for(at, to))
  for index in named { @asked[index].status = :superseded }
  @add(edit subject, id, at, to)
}

fn Model.add(edit self, edit subject: any Subject, id: Int, at: Int, to: Str) {
  field = copy @fields[at]
  expect @asked.all(each => each.id != id)
  payer = field.payer_for(to) else (subject.corrections().last() else panic("one was added")).payer
  @asked.push(Asked { id, field: at, from: field.printed, to, payer })
  @judge(at, false)
  if @followed_in(at).size == 1 { @accept_losses(edit subject, at, to) }
  @asked[@asked.size - 1].replaces = @fields[at].agreed
}

// If the printer shortened a field, and a request doesn't make up for that, the rest is still
// missing.
fn Model.accept_losses(edit self, edit subject: any Subject, at: Int, to: Str) {
  printed = @fields[at].printed.char_count()
  is_made_up = @fields[at].agreed.char_count() <= to.char_count()
  while not is_made_up and @fields[at].agreed.char_count() > printed {
    loss = @changes_in(at, subject.changes()).first() else panic("the loss isn't reported")
    expect loss.printed == "" and @fields[at].agreed.contains(loss.agreed)
    subject.accept(loss)
    edit field = @fields[at]
    field.agreed = field.agreed.replace(loss.agreed, "")
    field.intended = field.intended.difference(chars_of(loss.agreed))
  }
}

fn Model.print(edit self, edit subject: any Subject, values: [Text], is_partial: Bool = false) {
  @round += 1
  @is_in_type = true
  if not is_partial { @is_other_in_type = true }
  for at, value in values {
    if value != @fields[at].printed { @fields[at].is_spoiled = false }
    @fields[at].printed = value
    @judge(at, true)
  }

  subject.take_proof(@printed(), @round, is_partial)
}

// An editor keeps all that's printed in one field.
fn Model.accept(edit self, edit subject: any Subject, at: Int) {
  if @is_covered(at) or @fields[at].printed == @fields[at].agreed { return }

  // Wording that only adds to what a waiting request replaces would stand beside that, too.
  (waiting, printed) = (@followed_in(at).map(index => copy @asked[index]), copy @fields[at].printed)
  if waiting.any(
    each => (each.from.is_empty() or printed.contains(each.replaces)) and each.to != printed
  ) {
    return
  }

  while @changes_in(at, subject.changes()).first() is some(change) { subject.accept(change) }
  edit field = @fields[at]

  // If some of the field was agreed already, an omission can last on the far side of that.
  is_whole = not chars_of(field.agreed).has_any(chars_of(printed))
  field.covered = if is_whole { Set() } else { field.covered.union(field.intended) }
  (field.agreed, field.intended, field.is_spoiled) = (printed, chars_of(printed), false)

  // That doesn't settle a spoiled correction that could still be upheld.
  for each in waiting {
    if each.worked_in is not none and not each.has_closed { field.work_on(each) }
  }
}

// The printer bills every correction there has ever been, twice over.
fn Model.bill(edit self, edit subject: any Subject, round: Int) {
  if round < 1 or @asked.is_empty() { return }

  var payers = List<Payer>()
  for _ in 0..2 {
    for edit asked in @asked {
      is_due = asked.payer == :clan and asked.worked_in == round and not asked.is_charged
      if is_due { asked.is_charged = true }
      payers.push(if is_due { :clan } else { :printer })
    }
  }

  ids = @asked.map(each => each.id)
  expect subject.bill(round, ids + ids) == payers
}

fn Model.take_step(edit self, edit subject: any Subject, step: Step) {
  match step {
    :ask(at, value) => @ask(edit subject, at, copy @fields[at].values[value])
    :print(a, b, c, d) => {
      values = [a, b, c, d]
      @print(edit subject, List.filled_by(4, at => copy @fields[at].values[values[at]]))
    }
    :print_one(at, value) | :revise(at, value) => {
      var values = @fields.map(field => copy field.printed)
      values[at] = @fields[at].values[value]
      @print(edit subject, values, is_partial: step is :revise(_, _))
    }
    :revise_another => {
      @round += 1
      @is_other_in_type = true
      subject.take_proof_of_another(@round)
    }
    :uphold(at, which) => {
      followed = @followed_in(at)
      upheld = followed.get(which) else return
      if followed.size == 1 { return }

      subject.uphold(@asked[upheld].id)
      for other in followed {
        if other != upheld { @asked[other].status = :superseded }
      }

      @judge(at, false)
    }
    :reject(at, which) => {
      rejected = @followed_in(at).get(which) else return
      if @asked[rejected].status == :done { return }

      subject.reject(@asked[rejected].id)
      @asked[rejected].status = :rejected
      @judge(at, false)
    }
    :keep(at) => {
      // A field is one place, so its corrections can't all be kept. But once it has been empty,
      // what the printer sets there could be beside an addition or a deletion, and not in its
      // place.
      named = @followed_in(at).map(index => copy @asked[index])
      may_be_beside = named.any(each => each.from.is_empty() or each.to.is_empty())
        and named.any(each => each.from != named[0].from)
      if named.is_empty() or may_be_beside { return }

      ids = named.map(each => each.id)
      expect subject.keep(ids) == if ids.size == 1 { "no_conflict" } else { "same_place" }
    }
    :reword(at, value) => @reword(edit subject, at, copy @fields[at].values[value])
    :accept(at) => @accept(edit subject, at)
    :bill(ago) => @bill(edit subject, @round - ago)
  }
}

// Takes each step in both, and compares all that can be seen after it.
pub fn Model.compare(edit self, edit subject: any Subject, steps: [Step]) {
  for step in steps {
    @take_step(edit subject, step)
    followed = @asked.filter(each => each.is_followed())
    expect subject.corrections() == followed.map(each => Seen {
      id: each.id,
      status: each.status,
      is_reopened: each.has_closed and each.status != :done,
      payer: each.payer,
    })

    expect subject.agreed() == @agreed()
    changes = subject.changes()
    for at, field in @fields {
      if not @is_covered(at) {
        expect @changes_in(at, changes).is_empty() == (field.printed == field.agreed)
      }
    }

    is_settled = followed.all(each => each.status == :done) and @printed() == @agreed()
    expect subject.is_ready() == (@is_in_type and @is_other_in_type and is_settled)
  }
}
