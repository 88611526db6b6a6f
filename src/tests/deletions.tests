// A deletion is done only while its wording is gone, and is no work until then.
import keys
import random
import server/scenarios
import ../entry {
  Entry, accept_all, after_proof, ask_in, changes_in, entry_with, settle_conflicts, statuses_in,
}
import ../main {
  agreed_text, ask, billed, column, editor, is_ready, request, send_entry, send_proof, shown, sons,
  statuses, test_keys, two_sons, with_first_proof, with_volume, wives,
}
import ./drawn {
  Slip, any_clauses, any_family, ask_among, like_clauses, slipped_beside, with_clause,
}

with scenarios
with Keys, keys.KeyChecks = test_keys()

// ## Wording that comes back, or is left in

test "a deletion is lost when its wording comes back, even if a rival asks for that" {
  var entry = entry_with("德明，字子厚，配李氏。", ["字子厚，>"])
  entry.take_proof("德明，配李氏。", 1)
  _ = ask_in(edit entry, "明，", "明，字子厚，")
  expect after_proof(edit entry, "德明，字子厚，配李氏。") == "waiting waiting"
  _ = entry.uphold(2, 1)
  expect statuses_in(entry) == "done" and changes_in(entry) == ""
}

test "a deletion is missed if the printer takes out the clause beside it instead" {
  var entry = entry_with("德明，子一：文富，子二：文贵，配李氏。", [
    each("子一：文富，>", "明，子一：文富，>明，"),
  ])
  expect after_proof(edit entry, "德明，子一：文富，配李氏。") == "missed"
    and changes_in(entry) == "9:子二：文贵，>"
  expect entry.corrections[0].worked_in is none

  // It reopens for the same slip.
  expect after_proof(edit entry, "德明，子二：文贵，配李氏。") == "done"
  expect after_proof(edit entry, "德明，子一：文富，配李氏。") == "missed"
}

test "deleting one of two like clauses is missed while both are there" {
  var entry = entry_with("德明，配李氏，配李氏，葬东山。", ["明，配李氏，>明，"])
  expect after_proof(edit entry, "德明，配李氏，配李氏。") == "missed"
  expect after_proof(edit entry, "得明，配李氏，葬东山。") == "done"
}

test "a deletion is done only while its own clause is the one that's gone" (seed: Int) {
  var rng = random.new(seed)
  for _ in 0..20 {
    clauses = any_clauses(edit rng)
    own = 1 + rng.below(clauses.size - 1)
    var entry = Entry(clauses.join(""))
    _ = ask_among(edit entry, edit rng, clauses, own, own + 1, "")
    old_wording = copy entry.corrections[0].request.old_wording
    if rng.below(2) == 0 {
      _ = ask_among(edit entry, edit rng, clauses, own, own + 1, "某某，")
    }

    for round in 1..=3 {
      gone = 1 + rng.below(clauses.size - 1)
      entry.take_proof(with_clause(clauses, gone, ""), round)
      settle_conflicts(edit entry)
      is_done = statuses_in(entry) == "done"
      if gone == own { expect is_done }
      if entry.printed.count(old_wording) > with_clause(clauses, own, "").count(old_wording) {
        expect not is_done
      }
    }
  }
}

test "no deletion is done or charged while its clause is printed, whichever others are gone" (
  seed: Int,
) {
  var rng = random.new(seed)
  for _ in 0..20 {
    // No clause here is part of another.
    var clauses = like_clauses.filter(clause => clause != "继配李氏，")
    rng.shuffle(edit clauses)
    clauses = ["德明，"] + clauses[..4 + rng.below(4)]
    var entry = Entry(clauses.join("")), deleted = Map<Int, Text>()
    for at in 1..clauses.size {
      if rng.below(2) == 0 { continue }
      deleted[ask_among(edit entry, edit rng, clauses, at, at + 1, "")] = clauses[at]
    }

    for round in 1..=2 {
      printed = clauses.filter(clause => clause == "德明，" or rng.below(2) == 0)
      before = copy entry
      entry.take_proof(printed.join(""), round)
      settle_conflicts(edit entry)
      for each in entry.corrections {
        if not printed.has(deleted[each.id]) { continue }
        expect each.status is :missed | :pending
        expect before.corrections.any(was => was.id == each.id and was.worked_in == each.worked_in)
      }
    }
  }
}

test "a deletion isn't done while the printer has its wording elsewhere, unless that's wanted" {
  var moved = entry_with("德明，字子厚，生于光绪三年，配李氏。", ["字子厚，>"])
  if each(false, true) {
    expect after_proof(edit moved, "德明，生于光绪三年，配李氏。") == "done"
  }

  text = "德明，生于光绪三年，配李氏。字子厚，"
  expect after_proof(edit moved, text) == "missed" and changes_in(moved) == "14:>字子厚，"
  accept_all(edit moved)
  expect after_proof(edit moved, text) == "done" and changes_in(moved) == ""

  var asked = entry_with("德明，字子厚，生于光绪三年，配李氏。", ["字子厚，>", "氏。>氏。字子厚，"])
  is_disputed = each(false, true)
  if is_disputed { _ = ask_in(edit asked, "氏。", "氏。葬东山。") }
  expect after_proof(edit asked, text)
    == if is_disputed { "done waiting waiting" } else { "done done" }
}

test "a deletion goes by its own place if what it quotes tells the copies apart" {
  var entry = entry_with("德明，字子厚，生于光绪三年，配李氏。", ["明，字子厚，生>明，生"])
  expect after_proof(edit entry, "德明，字子厚生于光绪三年，配李氏。") == "partly_done"
  expect after_proof(edit entry, "德明，生于光绪三年，配李氏。字子厚，") == "done"
}

test "a freed deletion keeps its own wording, though the clause beside it has gone" {
  var entry = entry_with("德明，号子厚，早卒，字东山，字子厚，", [
    "号子厚，早卒>早卒", "号子厚，早卒，字东山，>号子厚，字东山，", "字东山，>", "字子厚，>",
  ])
  entry.take_proof("德明，早卒，字东山，", 1)
  _ = entry.uphold(1, 1)
  expect statuses_in(entry) == "done pending done" and changes_in(entry) == ""
}

test "deletions are missed, and not charged, if the printer takes out other clauses instead" {
  manuscript = "德明，卒于光绪二十三年，早卒，字子厚，生于光绪三年，配李氏。"
  with_volume(["12-3={manuscript}"], (_, _) => {
    send_entry(1, manuscript)
    for old_wording in ["卒于光绪二十三年，", "字子厚，"] { _ = request(old_wording, "") }
    send_entry(2, "德明，卒于光绪二十三年，字子厚，配李氏。")
    expect statuses() == "missed missed"
    expect billed(2, [1, 2]) == "not_worked_in not_worked_in 0.00 10.00"
    expect column(editor().get("/volumes/1/changes"), "items.0.changes", "agreed")
      == "早卒， 生于光绪三年，"

    send_entry(3, "德明，早卒，生于光绪三年，配李氏。")
    expect statuses() == "done done" and is_ready()
    expect billed(3, [1, 2]) == "alteration alteration 10.00 0.00"
  })
}

// ## Beside a slip

test "no slip beside the clan's own wording makes a difference to deleting it" (seed: Int) {
  var rng = random.new(seed)
  for _ in 0..20 {
    family = any_family(edit rng)
    own = rng.below(family.size - 2) + (if family[0] == "生子：" { 1 } else { 0 })
    slips: List<Slip> = [:doubled, :stray, :swapped]
    faulty = slipped_beside(family, own, slips, edit rng)
    var entry = Entry(family.join(""))
    entry.take_proof(faulty.join(""), 1)
    _ = ask_among(edit entry, edit rng, faulty, own, own + 1, "")
    quotes_the_slip = not family.join("").contains(entry.corrections[0].request.old_wording)

    for round in 2..=4 {
      before = copy entry.corrections[0]
      printed = rng.choice([faulty, family, slipped_beside(family, own, slips, edit rng)]) else []
      if rng.below(2) == 0 {
        entry.take_proof(printed.join(""), round)
        expect statuses_in(entry) == "missed" and entry.corrections[0].worked_in == before.worked_in
      } else {
        is_as_requested = printed == faulty and before.status == :pending
        entry.take_proof(with_clause(printed, own, ""), round)
        if is_as_requested or (printed == family and not quotes_the_slip) {
          expect statuses_in(entry) == "done"
        }
      }

      expect entry.collation.agreed()
        == if entry.corrections[0].has_closed {
          with_clause(family, own, "")
        } else {
          family.join("")
        }
    }
  }
}

test "a deletion beside a doubling, a swap or a stray name is done only while its wording is gone" {
  (manuscript, faulty, deleted, right) = each(
    (sons, "生子三：文富、文富、文贵、文华。", "文贵、", two_sons),
    (wives, "配李氏，配继王氏，葬东山。", "配李氏，", "继配王氏，葬东山。"),
    (sons, "生子三：文富、文贵、文荣、文华。", "文贵、", two_sons),
  )
  with_first_proof(manuscript, faulty, () => {
    _ = request(deleted, "")
    send_entry(2, manuscript)
    expect statuses() == "missed" and not is_ready()
    expect billed(2, [1]).ends_with(" 0.00 5.00")

    send_entry(3, right)
    expect statuses() == "done" and agreed_text() == right and is_ready()
    send_entry(4, manuscript)
    expect statuses() == "missed" and shown(1, "reopened") == "true" and not is_ready()
  })
}

test "deleting a clause beside a doubled one leaves none of it in the agreed text" {
  with_first_proof(wives, "配李氏，继配王氏，继配王氏，葬东山。", () => {
    _ = request("配李氏，", "")
    send_entry(2, "继配王氏，葬东山。")
    expect statuses() == "done" and agreed_text() == "继配王氏，葬东山。" and is_ready()
  })
}

// ## An entry that's left out

test "a whole entry can be added, dropped by mistake, and deleted" {
  var entry = entry_with("", [">王明"])
  expect after_proof(edit entry, "王明") == "done"
  expect after_proof(edit entry, "") == "missed"
  expect after_proof(edit entry, "王明") == "done"

  var doubled = entry_with("王明", ["王明>"])
  expect after_proof(edit doubled, "王明") == "missed" and after_proof(edit doubled, "") == "done"
}

test "leaving an entry out is no work on any correction, unless that was asked for" (seed: Int) {
  var rng = random.new(seed)
  for _ in 0..20 {
    clauses = any_clauses(edit rng)
    var entry = Entry(clauses.join(""))
    if rng.below(2) == 0 { entry.take_proof(clauses.join("") + "某", 1) }
    for _ in 0..=rng.below(3) {
      start = 1 + rng.below(clauses.size - 1)
      _ = ask_among(
        edit entry,
        edit rng,
        clauses,
        start,
        start + 1,
        rng.choice(["", "某某，"]) else "",
      )
    }

    for round in 2..=3 {
      entry.take_proof("", round)
      settle_conflicts(edit entry)
      expect entry.corrections.all(each => each.status.is_open and each.worked_in is none)
      expect entry.collation.agreed() == clauses.join("")
    }
  }
}

test "an entry is deleted by requests that cover all of it, as it's agreed or as it's printed" {
  var entry = Entry("德明，配李氏。")
  (printed, first) =
    each(("德明，配李氏。", "德明，"), ("明，配李氏。", "明，"), ("某德明，配李氏。", "德明，"))
  entry.take_proof(printed, 1)
  for old_wording in [first, "配李氏。"] { _ = ask_in(edit entry, old_wording, "") }
  for _ in 0..2 { expect after_proof(edit entry, "") == "done done" }
}

test "the clan isn't charged for a deletion in a proof that leaves its entry out" {
  with_volume(["1=德明，字子厚，配李氏。", "2=文富"], (east, press) => {
    _ = ask(east, "1", "字子厚，", "")
    _ = send_proof(press, 1, ["2=文富"])
    expect statuses() == "missed" and billed(1, [1]) == "not_worked_in 0.00 5.00"
    _ = send_proof(press, 2, ["1=德明，配李氏。", "2=文富"])
    expect is_ready() and billed(2, [1]) == "alteration 5.00 0.00"
  })
}
