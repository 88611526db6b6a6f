// Conflicting requests for one passage wait for an editor.
import keys
import random
import tasks
import server/scenarios { Reply }
import ../correction { Request }
import ../entry {
  Entry, after_proof, applied, ask_for, ask_in, changes_in, disputed_daughter, entry_with,
  in_either_order, rivals_of, statuses_in,
}
import ../main {
  add_account, ask, burial, couple, daughter, editor, is_ready, is_refused, read_list, request,
  reword, rule, send_entry, status_of, statuses, test_keys, two_sons, upheld, with_rivals,
  with_two_sides, with_volume, wives,
}
import ./drawn { Dispute, Edit, any_dispute, any_edit, any_family, ask_among, newcomers }

with scenarios
with Keys, keys.KeyChecks = test_keys()

// ## Which requests conflict

fn statuses_of(requests: [Str]) -> Text { statuses_in(entry_with("王明生于光绪三年", requests)) }

expect statuses_of(["王明>王鸣", "明生>铭生", "三>五"]) == "waiting waiting pending"
expect statuses_of(["王明>王明德", "生于>义生于"]) == "waiting waiting"
expect statuses_of(["光绪>同治", "绪三>绪五"]) == "waiting waiting"
expect statuses_of(["光绪三>同治五", "光绪>光某绪"]) == "waiting waiting"
expect statuses_of(["明生于>鸣生于", "生于光绪>生于同治"]) == "pending pending"
expect statuses_of(["光>同", "绪>治"]) == "pending pending"

// The other 十 would take the deleted one's place, but only until something came between them.
expect statuses_in(entry_with("二十十日", ["十日>十一日", "十十日>十日"])) == "waiting waiting"

test "no proof settles a conflict" {
  var entry = entry_with("王明生", ["明>鸣", "明>铭"])
  expect after_proof(edit entry, each("王鸣生", "王铭生", "王明生", "")) == "waiting waiting"
  expect entry.collation.agreed() == "王明生"
}

test "a request to undo a correction waits, and so does that one once it's lost" {
  var entry = entry_with("王明生于光绪", ["王明>王鸣"])
  expect after_proof(edit entry, "王鸣生于光绪") == "done"
  _ = ask_in(edit entry, "王鸣生于光绪", "王鸣生于同治")  // This leaves it alone.
  expect statuses_in(entry) == "done pending"
  expect after_proof(edit entry, "王鸣生于同治") == "done done"

  _ = ask_in(edit entry, "鸣", "明")
  expect after_proof(edit entry, "王鸣生于同治") == "done done waiting"
  expect after_proof(edit entry, "王明生于同治") == "waiting waiting waiting"
}

test "mending a character that another request quotes isn't a conflict" {
  var entry = entry_with("生于光绪三年", ["光绪三年>光绪五年"])
  expect after_proof(edit entry, "生于光诸五年") == "partly_done"
  _ = ask_in(edit entry, "诸", "绪")
  expect after_proof(edit entry, "生于光绪五年") == "done done"
}

test "conflicting requests that come at once both wait, out of the printer's list" {
  with_volume(["1=王明"], (east, press) => {
    (branches, names) = ([east, add_account("west", "branch")], ["鸣", "铭"])
    expect tasks.map_index(2, at => ask(branches[at], "1", "明", names[at]).status()) == [201, 201]
    expect statuses() == "waiting waiting"
    expect east.get("/corrections/1").json_at("conflicts_with") == "[2]"
    expect press.get("/volumes/1/corrections?open=true").int_at("items.size") == 0
    expect east.get("/volumes/1/corrections?status=waiting&entry=1").int_at("items.size") == 2
  })
}

// ## Two additions for one place

test "two additions between the same two clauses wait, and can't be kept, whatever is printed" (
  seed: Int,
) {
  var rng = random.new(seed)
  for _ in 0..20 {
    family = any_family(edit rng)
    (at, new) = (1 + rng.below(family.size - 1), newcomers(family, edit rng))
    var entry = Entry(family.join(""))
    _ = ask_among(edit entry, edit rng, family, at, at, new[0])

    // The second may be requested in a later proof.
    printed = family + [rng.choice(["", "某"]) else ""]
    entry.take_proof(printed.join(""), 1)
    _ = ask_among(edit entry, edit rng, printed, at, at, new[1])
    expect statuses_in(entry) == "waiting waiting"

    set = rng.choice(["", new[0], new[1], new[0] + new[1]]) else ""
    entry.take_proof(family[..at].join("") + set + family[at..].join(""), 2)
    expect entry.keep([1, 2], 2) fails :same_place
  }
}

test "additions with a clause between them don't wait, if each quotes its far neighbor" (
  seed: Int,
) {
  var rng = random.new(seed)
  for _ in 0..20 {
    family = any_family(edit rng)
    (at, new) = (1 + rng.below(family.size - 2), newcomers(family, edit rng))
    var entry = Entry(family.join(""))
    _ = ask_in(edit entry, family[at - 1], family[at - 1] + new[0])
    _ = ask_in(edit entry, family[at + 1], new[1] + family[at + 1])
    expect statuses_in(entry) == "pending pending"
  }
}

test "a request that respells one son and adds another waits for an addition on either side" {
  (other, expected) = each(
    ("文华>文容、文华", "waiting waiting"),
    ("三：>三：文容、", "waiting waiting"),
    ("文华。>文华、文昌。", "pending pending"),
  )
  var entry = in_either_order("生子三：文富、文华。", ["文富>文福、文荣", other])
  expect statuses_in(entry) == expected
  if expected == "waiting waiting" { expect entry.keep([0, 1], 1) fails :same_place }
}

test "an addition waits for another that comes with a second change, or across a stray name" {
  var counted =
    in_either_order("生子二：文富、文华。", ["二：文富、>三：文富、文荣、", "文华>文容、文华"])
  expect statuses_in(counted) == "waiting waiting"
  expect counted.keep([0, 1], 1) fails :same_place

  var entry = Entry("生子三：文富、文华。")
  entry.take_proof("生子三：文富、文贵、文华。", 1)
  for request in ["文富、>文富、文荣、", "文华>文容、文华"] { _ = ask_for(edit entry, request) }
  expect statuses_in(entry) == "waiting waiting"
  expect entry.keep([1, 2], 1) fails :same_place
}

test "two spellings of a son wait, whichever brother they quote, and can't both be kept" {
  other = each("文华。>文容、文华。", "文富、文华>文富、文容、文华")
  with_two_sides(two_sons, two_sons, "文富、>文富、文荣、", other, (_, a, b) => {
    expect statuses() == "waiting waiting"
    expect is_refused(rule(editor(), [a, b]), 409, "same_place")
    expect upheld(a) == "pending" and status_of(b) == "superseded"
    send_entry(2, "生子三：文富、文荣、文华。")
    expect is_ready()
  })
}

test "a son and a note on his brother wait for one place, and new wording can have both" {
  with_two_sides(two_sons, two_sons, "文富、>文富、文荣、", "文富>文富早卒", (_, a, b) => {
    expect statuses() == "waiting waiting"
    expect is_refused(rule(editor(), [a, b]), 409, "same_place")
    made = reword(editor(), [a, b], "文富、>文富早卒、文荣、").int_at("new_correction")
    expect statuses() == "superseded superseded pending"
    send_entry(2, "生子三：文富早卒、文荣、文华。")
    expect status_of(made) == "done" and is_ready()
  })
}

test "two spellings of a son wait whether a space or an ASCII comma parts the names" {
  mark = each(" ", "\u{3000}", ",")
  manuscript = "生子三：文富{mark}文华。"
  (rong, other_rong) = ("文富{mark}>文富{mark}文荣{mark}", "文华。>文容{mark}文华。")
  with_two_sides(manuscript, manuscript, rong, other_rong, (_, a, b) => {
    expect statuses() == "waiting waiting"
    expect is_refused(rule(editor(), [a, b]), 409, "same_place")
  })
}

test "two wives for one place wait too, but sons for different places don't" {
  (manuscript, a, b, expected) = each(
    (wives, "配李氏，>配李氏，继配张氏，", "继配王氏>继配章氏，继配王氏", "waiting waiting"),
    (two_sons, "文富、>文富、文荣、", "文华。>文华、文昌。", "pending pending"),
  )
  with_two_sides(manuscript, manuscript, a, b, (_, _, _) => { expect statuses() == expected })
}

// ## A request that comes after a dispute is printed

test "a request to change what's printed of one that waits is its rival, in either order" {
  var entry = Entry("德明，配李氏。")
  daughter_id = disputed_daughter(edit entry)
  (printed, request) =
    each(("女一：淑英，适张门。", "女一>女二"), ("女一：英，适门。", "：英>：淑英"))
  entry.take_proof("德明，配李氏。{printed}", 1)
  _ = ask_for(edit entry, request)
  expect entry.corrections[2].rivals.has(daughter_id)
  entry.take_proof("德明，配李氏。女一：淑英，适张门。", 1)
  _ = entry.uphold(daughter_id, 1)
  expect statuses_in(entry) == "done" and changes_in(entry) == ""
}

test "a request to change what a waiting one quotes is its rival, though another is printed there" {
  var entry = Entry("德明，配李氏。")
  daughter_id = disputed_daughter(edit entry)
  entry.take_proof("德明，配李氏。葬东山。", 1)
  _ = ask_in(edit entry, "李", "季")
  expect entry.corrections[2].rivals.has(daughter_id)
}

test "mending an error that was there before a dispute is no conflict, even right beside it" {
  var entry = Entry("生于三年")
  entry.take_proof("生十三年", 1)
  for request in ["三>二十", "三>五", "十>于"] { _ = ask_for(edit entry, request) }
  expect statuses_in(entry) == "waiting waiting pending"
}

// Makes the requests in any order, each with its position as its id.
fn in_any_order(manuscript: Str, requests: [Request], edit rng: random.Rng) -> Entry {
  var entry = Entry(manuscript), ids = List.filled_by(requests.size, id => id)
  rng.shuffle(edit ids)
  for id in ids { _ = entry.request(id, requests[id]) }
  entry
}

// Replaces, adds or removes a character or two, and quotes enough to say where.
fn any_later_request(text: Str, edit rng: random.Rng) -> Request {
  loop {
    change = Edit { ..any_edit(edit rng, text), text: "某".repeat(rng.below(2)) }
    whole = Request { old_wording: text, replacement: change.made_in(text) }
    for request in [change.request_in(text, edit rng), whole] {
      _ = applied(text, request) catch _ { continue }
      return request
    }
  }
}

// It's none if the request repeats the entry's only correction.
fn would_conflict(entry: Entry, later: Request) -> Bool? {
  var tried = copy entry
  if tried.request(9, later) != 9 { return none }
  not rivals_of(tried, 9).is_empty()
}

test "a printed rival counts as done, and each other as replacing what's there" (seed: Int) {
  var rng = random.new(seed)
  for _ in 0..20 {
    (head, tail, middle) = ("甲乙丙丁", "戊己庚辛", "壬癸".first_chars(rng.below(2) * rng.below(3)))
    wordings = ["子", "丑寅", "卯辰巳"].first_items(2 + rng.below(2))
    quotes = wordings.map(_ => {
      lead = Text.from_chars(head.char_list().last_items(rng.below(4)))
      (lead, copy tail.first_chars(rng.below(3) + if lead.is_empty() { 1 } else { 0 }))
    })

    requests = List.filled_by(wordings.size, at => {
      (lead, trail) = quotes[at]
      Request { old_wording: lead + middle + trail, replacement: lead + wordings[at] + trail }
    })

    set = rng.choice(wordings.map(each => copy each) + ["午未"]) else ""
    (text, printed) = (head + set + tail, wordings.find(set))
    var entry = in_any_order(head + middle + tail, requests, edit rng)
    entry.take_proof(text, 1)

    // Each is compared with an entry in which it's the only correction.
    later = any_later_request(text, edit rng)
    id = entry.request(9, later) catch _ { continue }
    for at, (lead, trail) in quotes {
      var alone = Entry(if at == printed { head + middle + tail } else { text })
      _ = ask_in(
        edit alone,
        lead + (if at == printed { middle } else { set }) + trail,
        requests[at].replacement,
      )
      if at == printed { expect after_proof(edit alone, text) == "done" }
      expect id != 9 or rivals_of(entry, 9).has(at) == would_conflict(alone, later)
    }

    // If it survives the uphold of the one that's printed, the printer can carry it out.
    upheld = printed else continue
    if id != 9 or rivals_of(entry, 9).has(upheld) { continue }
    _ = entry.uphold(upheld, 1)
    expect statuses_in(entry) == "done pending"
    right = applied(text, later)
    expect after_proof(edit entry, right) == "done done" and entry.collation.agreed() == right
  }
}

test "a printed rival is found beside its passage, and another's quotation is followed past it" {
  var sons =
    entry_with("德明，子二：文贵。", ["子二>子一：文富，子二", "明，子二>明，配李氏，子二"])
  sons.take_proof("得明，子一：文富，子二：文贵。", 1)
  renamed = ask_in(edit sons, "文富", "文福")
  expect rivals_of(sons, renamed) == [1, 2]

  var year = entry_with("生于光绪三年，配李氏。", ["三>廿八", "三年>十三年"])
  year.take_proof(each("生于光绪廿八年，配李氏。", "生十光绪廿八年，配李氏。"), 1)
  (request, rivals) = each(("年>载", "[2]"), ("，>。", "[]"), ("八年，配>八年，娶", "[2]"))
  later = ask_for(edit year, request)
  expect "{rivals_of(year, later)}" == rivals
}

test "a request conflicts with the waiting ones whose quoted characters it changes, whichever is printed" (
  seed: Int,
) {
  var rng = random.new(seed)
  for _ in 0..20 {
    (head, tail) = ("甲乙丙丁".char_list(), "戊己庚辛".char_list())
    var entry = Entry(Text.from_chars(head + tail))
    var additions: List<Text> = ["子", "丑寅", "卯辰巳"]
    rng.shuffle(edit additions)
    for addition in additions {
      lead = rng.below(4)
      before = Text.from_chars(head.last_items(lead))
      after = Text.from_chars(tail.first_items(rng.below(3) + if lead == 0 { 1 } else { 0 }))
      _ = ask_in(edit entry, before + after, before + addition + after)
    }

    printed = rng.choice(additions) else ""
    entry.take_proof(Text.from_chars(head) + printed + Text.from_chars(tail), 1)
    changed = "{(head + tail)[rng.below(8)]}"
    quoting = entry.corrections.filter(each => each.request.old_wording.contains(changed))
    _ = ask_in(edit entry, changed, "某")
    expect entry.corrections[3].rivals == quoting.map(each => each.id)
  }
}

// Who pays for a later request, and what it conflicts with.
fn outcome_of(take entry: Entry, later: Request) -> Text {
  id = entry.request(9, later) catch refusal { return "{refusal}" }
  if id != 9 { return "a repeat" }

  added = entry.corrections.last() else panic("one was just added")
  "{added.cause} {rivals_of(entry, 9)}"
}

test "the order of rivals makes no difference to a later request" (seed: Int) {
  var rng = random.new(seed)
  for _ in 0..20 {
    Dispute { entry: waiting, right, .. } = any_dispute(edit rng, is_after_misprint: false)
    requests = waiting.corrections.map(each => copy each.request)
    var proofs = List<Text>()
    for _ in 0..=rng.below(2) {
      proofs.push(if rng.below(2) == 0 { right } else { any_edit(edit rng, right).made_in(right) })
    }

    later = any_later_request(proofs[proofs.size - 1], edit rng)
    var outcomes = Set<Text>()
    for _ in 0..3 {
      var entry = in_any_order(waiting.printed, requests, edit rng)
      for text in proofs { entry.take_proof(text, 1) }
      outcomes.add(outcome_of(entry, later))
    }

    expect outcomes.size == 1
  }
}

fn conflicts_of(added: Reply) -> List<Int> { read_list<Int>(added, "conflicts_with").sorted() }

test "a marriage that's added after a disputed daughter survives when she's upheld" {
  with_rivals("12-3={couple}", [daughter, burial], (_, ids) => {
    send_entry(2, "德明，配李氏。女一：淑英。")
    marriage = request("淑英。", "淑英。适王。")
    expect conflicts_of(marriage) == [ids[1]]
    expect upheld(ids[0]) == "done" and status_of(ids[1]) == "superseded"
    expect status_of(marriage.int_at("id")) == "pending"

    send_entry(3, "德明，配李氏。女一：淑英。适王。")
    expect status_of(ids[0]) == "done" and status_of(marriage.int_at("id")) == "done" and is_ready()
  })
}

test "a rival that's printed counts as done, and the other as replacing it" {
  (old_wording, replacement, first_rival) = each(
    ("李氏。", "李氏。早卒。", 0),
    ("明，配李氏。女一", "鸣，配李氏。女一", 1),
    ("德明", "德鸣", 2),
  )
  with_rivals("12-3={couple}", [daughter, burial], (_, ids) => {
    send_entry(2, "德明，配李氏。女一：淑英。")
    expect conflicts_of(request(old_wording, replacement)) == ids[first_rival..].sorted()
  })
}
