// A correction is done only while a proof has exactly its characters, and reopens if they're lost.
import keys
import random
import tasks
import server/scenarios { wait }
import ../entry {
  Entry, after_proof, ask_for, ask_in, changes_in, done_in, entry_with, settle_conflicts,
  statuses_in,
}
import ../main {
  ask, column, editor, is_ready, is_refused, request, send_entry, send_proof, statuses, test_keys,
  totals, with_first_proof, with_volume,
}
import ./drawn { any_clauses, any_text, ask_anything, misprinted, with_worked_in }

with scenarios
with Keys, keys.KeyChecks = test_keys()

// ## Done, partly done and missed

test "each of an entry's corrections gets its own status" {
  var entry = entry_with("王明生于光绪三年二月", ["明>鸣", "光绪>同治", "二月>六月"])
  expect statuses_in(entry) == "pending pending pending"
  expect after_proof(edit entry, "王鸣生于同绪三年二月") == "done partly_done missed"
  expect after_proof(edit entry, "王明生于同治三年六月") == "missed done done"
  expect entry.corrections.map(each => each.is_reopened()) == [true, false, false]
}

test "the old wording may be part of the replacement, or hold it" {
  var entry = entry_with("王明，配李氏女", ["王明>王明德", "李氏女>李氏"])
  expect after_proof(edit entry, "王明，配李氏女") == "missed missed"
  expect after_proof(edit entry, "王明德德，配李氏妇") == "partly_done partly_done"
  expect after_proof(edit entry, "王明德，配李氏") == "done done"
  expect after_proof(edit entry, "王明，配李氏女") == "missed missed"
}

test "the replacement doesn't count in another place" {
  var entry = entry_with("生于三年，卒于九年", ["三年>五年"])
  expect after_proof(edit entry, "生于三年，卒于五年") == "missed"
}

test "an exact mend is done, though the printer could have undone its own error instead" {
  var entry = Entry("二二a")
  entry.take_proof("a", 1)
  _ = ask_in(edit entry, "a", each("二a", "二二a"))
  expect after_proof(edit entry, entry.corrections[0].request.replacement) == "done"
  expect entry.collation.agreed() == "二二a"
}

test "one of two corrections is done, though the proof could nearly be read as having both" {
  var entry = Entry("一十a一十一一")
  entry.take_proof("一十a一一一", 1)
  for request in ["a一一一>一一", "一十>一"] { _ = ask_for(edit entry, request) }
  expect after_proof(edit entry, "一十一一") == "done missed"
}

test "a shorter wording doesn't draw in the next field's label" {
  var entry = entry_with("子一，女。", ["一>三四五"])
  for text in ["子三四五，女。", "子二，女淑英。"] { entry.take_proof(text, 1) }
  expect changes_in(entry) == "4:>淑英"
}

test "an error beside a correction isn't counted against it when another is mended, or isn't" {
  var extra = Entry("德明，配李氏。")
  extra.take_proof("得明，配某李氏。", 1)
  _ = ask_in(edit extra, "李", "季")
  expect after_proof(edit extra, "德明，配某季氏。") == "done" and changes_in(extra) == "4:>某"

  var dropped = Entry("德明，配李氏。")
  dropped.take_proof("得明，李氏。", 1)
  _ = ask_in(edit dropped, "李", "季")
  expect after_proof(edit dropped, "得明，配季氏。") == "done" and changes_in(dropped) == "0:德>得"
}

test "a printer who does all that's asked is never faulted" (seed: Int) {
  var rng = random.new(seed)
  for _ in 0..20 {
    var entry = Entry(any_text(edit rng, 16))
    for round in 1..=3 {
      for n in 0..3 { ask_anything(edit entry, edit rng, round * 3 + n) }
      settle_conflicts(edit entry)
      expect entry.corrections.all(each => each.cause == :alteration)

      text = with_worked_in(entry.printed, entry.corrections)
      entry.take_proof(text, round)
      expect entry.corrections.all(each => each.status == :done)
      expect entry.collation.agreed() == text
    }
  }
}

test "a request is done by a proof that has just that, whatever errors came before" (seed: Int) {
  var rng = random.new(seed)
  for _ in 0..20 {
    var entry = Entry(any_text(edit rng, 12))
    for _ in 0..=rng.below(3) { entry.take_proof(misprinted(entry, edit rng), 1) }
    for id in 0..3 { ask_anything(edit entry, edit rng, id) }
    settle_conflicts(edit entry)
    open = entry.corrections.filter(each => each.status.is_open)
    chosen = rng.choice(open) else continue
    alone = with_worked_in(entry.printed, [chosen])
    entry.take_proof(alone, 2)
    done = done_in(entry)

    // By chance it can also be the agreed text with all of them made.
    is_all_right = done.size == open.size and entry.collation.agreed() == alone
    expect done == [chosen.id] or is_all_right
  }
}

test "a compatibility form isn't the character that was requested" {
  with_first_proof("配王氏。", "配王氏。", () => {
    _ = request("王氏", "李氏")
    send_entry(2, "配\u{F9E1}氏。")
    expect statuses() == "partly_done" and not is_ready()
    send_entry(3, "配李氏。")
    expect statuses() == "done" and is_ready()
  })
}

// ## A correction that's lost, and printed again

test "closing a second time doesn't hide what the printer dropped" {
  var entry = Entry("德明，字子厚，配李氏，葬东山。")
  entry.take_proof("德明，字子厚氏，葬东山。", 1)
  _ = ask_in(edit entry, "子厚氏，葬东山", "子和氏")
  for _ in 0..2 {
    expect after_proof(edit entry, "德明，字子和氏。") == "done"
      and changes_in(entry) == "6:，配李>"
    expect after_proof(edit entry, "德明，字子厚氏，葬东山。") == "missed"
  }
}

test "the proof that closed a correction closes it again, after one without the entry" {
  var entry = Entry("德明，字子厚，配李氏，葬东山。")
  entry.take_proof("德明，葬东山。", 1)
  _ = ask_in(edit entry, "德明", "德鸣")
  for text in ["德鸣，葬东山。", ""] { entry.take_proof(text, 1) }
  expect after_proof(edit entry, "德鸣，葬东山。") == "done"
}

// Drops, doubles or replaces a few characters.
fn slip_in(text: Str, edit rng: random.Rng) -> Text {
  chars = text.char_list()
  start = rng.below(chars.size + 1)
  end = min(start + rng.below(6), chars.size)
  (head, middle, tail) = (
    Text.from_chars(chars[..start]),
    Text.from_chars(chars[start..end]),
    Text.from_chars(chars[end..]),
  )
  head + (rng.choice(["", middle + middle, "某"]) else "") + tail
}

test "whatever comes between, the same proof gives a correction the same status and agreed text" (
  seed: Int,
) {
  var rng = random.new(seed)
  for _ in 0..20 {
    var entry = Entry(any_clauses(edit rng).join(""))
    faulty = slip_in(entry.printed, edit rng)
    entry.take_proof(faulty, 1)
    made = slip_in(slip_in(faulty, edit rng), edit rng)
    _ = ask_in(edit entry, faulty, made) catch _ { continue }
    expect after_proof(edit entry, made) == "done"

    agreed = entry.collation.agreed()
    for _ in 0..2 {
      entry.take_proof(rng.choice(["", faulty, slip_in(made, edit rng)]) else "", 1)
      if entry.printed == faulty { expect entry.corrections[0].is_reopened() }
    }

    expect after_proof(edit entry, made) == "done" and entry.collation.agreed() == agreed
  }
}

// ## Sending proofs

test "each proof is checked against the corrections, and its findings are kept" {
  with_volume(["1=王明", "2=光绪三年二月", "3=配李氏", "4=子二", "5=女一"], (east, press) => {
    _ = ask(east, "1", "王明", "王鸣")
    _ = ask(east, "2", "三年二月", "五年六月")
    _ = ask(east, "3", "李", "季")
    first = send_proof(press, 1, ["1=王鸣", "2=光绪五年二月", "3=配李氏", "5=女一", "6=王某"])
    expect first.status() == 201 and totals(first) == [1, 1, 1, 0, 2]
    expect statuses() == "done partly_done missed"

    second = send_proof(press, 2, ["1=王明", "2=光绪五年六月", "3=配季氏", "4=子二", "5=女一"])
    expect totals(second) == [2, 0, 1, 1, 0]
    expect statuses() == "missed done done"
    expect east.get("/corrections/1").json_at("reopened") == "true"
    expect east.get("/volumes/1/proofs").json_at("items.0") == first.body

    findings = east.get("/volumes/1/proofs/1/findings")
    expect column(findings, "items", "entry") == "1 2 3 4 6"
    expect findings.text_at("items.1.before") == "光绪三年二月"
    expect findings.text_at("items.1.corrections.0.status") == "partly_done"
    expect findings.json_at("items.3.unrequested_changes")
      == `[{"at":0,"agreed":"子二","printed":""}]`
    expect east.get("/volumes/1/proofs/3/findings").status() == 404
  })
}

test "proofs come in order, and not from a branch" {
  with_volume(["1=王明"], (east, press) => {
    expect send_proof(east, 1, ["1=王明"]).status() == 403
    expect is_refused(send_proof(press, 2, ["1=王明"]), 409, "wrong_round")
    senders = [press, editor()]
    expect tasks.map_index(2, at => send_proof(senders[at], 1, ["1=王明"]).status()).sorted()
      == [201, 409]
  })
}

test "a correction that comes with a proof is checked by it or against it" {
  with_volume(["1=王明"], (east, press) => {
    replies = tasks.map_index(2, at => {
      if at == 0 { ask(east, "1", "明", "鸣") } else { send_proof(press, 1, ["1=清王明"]) }
    })

    expect replies.all(reply => reply.status() == 201)
    expect statuses() == if replies[1].int_at("missed") == 1 { "missed" } else { "pending" }
    expect totals(send_proof(press, 2, ["1=清王鸣"])) == [1, 0, 0, 0, 1]
  })
}

test "a proof is saved whole or not at all, whatever fails" {
  set_time_limit(5m)
  with_volume(["1=王明", "2=王德"], (east, press) => {
    _ = ask(east, "1", "明", "鸣")
    _ = simulate(() => send_proof(press, 1, ["1=王鸣", "2=王得"]))
    wait(10s)  // A write goes on after its client is cut off, and could commit between these reads.
    proofs_saved = east.get("/volumes/1/proofs").int_at("items.size")
    printed = column(east.get("/volumes/1/entries"), "items", "printed")
    expect (statuses(), printed)
      == if proofs_saved == 1 { ("done", "王鸣 王得") } else { ("pending", "王明 王德") }
  })
}
