// The clan pays for its own alterations, and never to fix the printer's errors.
import keys
import random
import server/scenarios { TestClient }
import ../cause
import ../collation { Change }
import ../correction { Request }
import ../entry {
  Entry, accept_all, after_proof, ask_for, ask_in, carry_out, cause_of, changes_in,
  changes_once_printed, disputed_daughter, entry_with, rivals_of, rule_in, statuses_in, two_clauses,
}
import ../main {
  add_account, agreed_text, ask, ask_as, billed, column, couple, editor, is_ready, is_refused,
  request, reword, send_entry, send_proof, shown, sons, status_of, statuses, test_keys, the_clans,
  the_printers, whose, with_first_proof, with_volume, wives,
}
import ./drawn { Mend, any_edit, any_mend, any_text, ask_anything, with_clause, with_worked_in }

with scenarios
with Keys, keys.KeyChecks = test_keys()

// ## The printer's own slips

test "a printer's error stays the printer's, however many proofs it survives" {
  var entry = entry_with("王明生于光绪三年", ["三>五"])
  for text in ["玉明生于光绪三年", "玉明生于光绪五年", "玉明生于光绪五年"] {
    entry.take_proof(text, 1)
  }

  expect cause_of(edit entry, "玉", "王") == :printer_error
  expect cause_of(edit entry, "五", "三") == :alteration  // The clan changes its mind.
}

test "an error that a closed correction quoted is still the printer's" {
  var entry = Entry("光绪三年二月")
  entry.take_proof("光绪三牛二月", 1)
  expect cause_of(edit entry, "光绪三牛二月", "同治三牛五月") == :alteration
  entry.take_proof("同治三牛五月", 1)
  expect cause_of(edit entry, "牛", "年") == :printer_error
}

test "a change that an editor accepted is the clan's to undo" {
  var entry = Entry("生于")
  entry.take_proof("生於", 1)
  entry.accept(Change { at: 1, agreed: "于", printed: "於" })
  expect cause_of(edit entry, "於", "于") == :alteration
}

test "deleting a misprint doesn't make it the clan's to put back the right character" {
  var entry = Entry("王明德，配李氏。")
  entry.take_proof("王朋德，配李氏。", 1)
  expect carry_out(edit entry, "朋", "") == :printer_error and changes_in(entry) == ""
  expect cause_of(edit entry, "李", "季") == :alteration
  expect cause_of(edit entry, "王德", "王明德") == :printer_error
}

test "the printer pays for both halves of moving a clause back" {
  var entry = Entry("德明，生于光绪三年，配李氏，葬东山。")
  entry.take_proof("德明，配李氏，生于光绪三年，葬东山。", 1)
  expect carry_out(edit entry, "生于光绪三年，", "") == :printer_error
  expect carry_out(edit entry, "德明，", "德明，生于光绪三年，") == :printer_error
}

// It's none if an unfinished correction already asks for this text.
fn payer_for(entry: Entry, text: Str) -> cause.Payer? {
  var tried = copy entry
  id = tried.request(-1, Request { old_wording: entry.printed, replacement: text }) catch refusal {
    panic("{refusal}")
  }

  if id != -1 { return none }
  (try tried.corrections.last()).cause.payer
}

test "the printer pays to put back what it dropped, whatever other slip is beside it" (seed: Int) {
  var rng = random.new(seed)
  for _ in 0..20 {
    Mend { family, faulty, own } = any_mend([:shortened, :dropped], edit rng)
    var entry = Entry(family.join("") + "行二。")
    entry.take_proof(faulty.join("") + "行二。", 1)
    mended = with_clause(faulty, own, family[own])
    expect payer_for(entry, "{mended}行二。") == :printer
    expect payer_for(entry, "{mended}行三。") == :printer
    expect payer_for(entry, faulty.join("") + "行三。") == :clan
  }
}

test "one of several like characters or clauses can be put back, but not added again" {
  (repeated, copies) = (each("九", "配李氏，"), each(3, 4, 30))
  var entry = Entry("始{repeated.repeat(copies)}终")
  entry.take_proof("始{repeated.repeat(copies - 1)}终", 1)
  (old_wording, replacement) =
    each(("始{repeated}", "始{repeated}{repeated}"), ("{repeated}终", "{repeated}{repeated}终"))
  expect cause_of(edit entry, old_wording, replacement) == :printer_error
  expect after_proof(edit entry, "始{repeated.repeat(copies)}终") == "done"
    and changes_in(entry) == ""
  expect ask_in(edit entry, old_wording, replacement) fails :already_printed
}

test "the clan pays to add a character that the printer dropped somewhere else" {
  var entry = Entry("配李氏，继配王，葬东山。")
  entry.take_proof("配李，继配王，葬东山。", 1)
  expect cause_of(edit entry, "王，", "王氏，") == :alteration
}

test "an error in the first proof is the printer's, and one in the manuscript the clan's" {
  with_volume(["1=王明生于"], (east, press) => {
    _ = send_proof(press, 1, ["1=玉明生于"])
    expect ask(east, "1", "玉", "王").text_at("payer") == "printer"
    expect ask(east, "1", "明", "鸣").text_at("payer") == "clan"
    expect column(east.get("/volumes/1/corrections"), "items", "cause")
      == "printer_error alteration"
  })
}

test "the printer pays to put back a character beside a doubled clause, and the clan for the rest" {
  with_first_proof(wives, "配李，继配王氏，继配王氏，葬东山。", () => {
    for written in ["配李，>配李氏，", "继配王氏，继配王氏，>继配王氏，", "东山>西山"] {
      _ = ask_as(editor(), written)
    }

    send_entry(2, "配李氏，继配王氏，葬西山。")
    expect statuses() == "done done done" and is_ready()
    expect agreed_text() == "配李氏，继配王氏，葬西山。"
    expect billed(2, [1, 2, 3]) == "printer_error printer_error alteration 5.00 10.00"
  })
}

test "putting back a character like the one before it is taken, and is the printer's" {
  (manuscript, faulty, old_wording, replacement) = each(
    (sons, "生子三：文富、文富、贵、文华。", "贵、", "文贵、"),
    ("生于一九九九年。", "生于一九九年。", "九年", "九九年"),
  )
  with_first_proof(manuscript, faulty, () => {
    added = request(old_wording, replacement)
    expect added.status() == 201 and whose(added) == the_printers
    send_entry(2, manuscript)
    expect is_ready()
    expect is_refused(request(old_wording, replacement), 409, "already_printed")
  })
}

// ## What the printer left out of a correction, or left in

// The printer has set `text` in place of an added daughter, and an editor has rejected that
// request.
fn spoiled_addition(text: Str) -> Entry {
  var entry = entry_with("德明，配李氏。", ["李氏。>李氏。女一：淑英，适张门。"])
  entry.take_proof("德明，配李氏。{text}", 1)
  _ = entry.reject(1, 1)
  entry
}

test "altering what the printer got right in an unclosed correction is the printer's, and stays so" {
  var entry = spoiled_addition("女一：英，适门。")
  expect cause_of(edit entry, "女一", "女二") == :printer_error
  accept_all(edit entry)
  expect after_proof(edit entry, "德明，配李氏。女二：英，适门。") == "done"
  expect entry.corrections[0].cause == :printer_error
}

test "an omission outlasts other corrections, and a proof without the entry" {
  var entry = spoiled_addition("女一：淑英，")
  expect carry_out(edit entry, "德明", "德鸣，字子厚") == :alteration
  _ = carry_out(edit entry, "淑英，", "淑英，生于二〇〇三年，")
  for text in ["", copy entry.printed] { entry.take_proof(text, 1) }
  expect cause_of(edit entry, "年，", "年，适张门。") == :printer_error
  expect cause_of(edit entry, "英，", "英，适张门。") == :printer_error
}

test "removing what the printer left in doesn't excuse what it left out there" {
  var entry = entry_with("生于光绪年间", ["光绪>同治"])
  entry.take_proof("生于光治年间", 1)
  expect carry_out(edit entry, "光", "") == :printer_error
  expect cause_of(edit entry, "于治", "于同治") == :printer_error
}

test "removing what the printer left in is the printer's, in a place that had an omission too" {
  var entry = entry_with("名明，生", ["明>铭𠮷"])
  for text in ["名朋，生", "名明，生"] { entry.take_proof(text, 1) }
  _ = entry.reject(1, 1)
  _ = carry_out(edit entry, "明", "鸣")
  entry.take_proof("名明，生", 1)
  _ = entry.uphold(ask_in(edit entry, "明", "铭𠮷"), 1)
  expect after_proof(edit entry, "名鸣，生") == "partly_done"
  expect cause_of(edit entry, "鸣", "明") == :printer_error
}

test "putting back part of a correction that was lost is the printer's, beside any old wording" {
  var entry = entry_with("生于光绪年间", ["光绪>同治"])
  for text in ["生于同治年间", "生于光绪年间"] { entry.take_proof(text, 1) }
  expect cause_of(edit entry, "绪年", "绪同年") == :printer_error
}

test "the clan doesn't pay again for an addition that was worked on and then taken out" {
  var entry = spoiled_addition("女一：英，适门。")
  entry.take_proof("德明，配李氏。", 1)
  expect cause_of(edit entry, "德明", "德明，字子厚") == :alteration
  expect cause_of(edit entry, "氏。", "氏。女一：淑英，适张门。") == :printer_error
}

test "an omission that was made good is the clan's to ask for again" {
  var entry = spoiled_addition("女一：英，适门。")
  expect carry_out(edit entry, "：英", "：淑英") == :printer_error
  _ = carry_out(edit entry, "：淑英", "：英")
  expect carry_out(edit entry, "：英", "：淑英") == :alteration
  expect carry_out(edit entry, "适门", "适张门") == :printer_error
}

test "a spoiled correction that an editor accepts is the clan's to change" {
  var added = spoiled_addition(each("女一：英，适张门。", "女一：淑英，", "淑英，适张门。"))
  accept_all(edit added)
  expect payer_for(added, "德明，配李氏。女一：淑英，适张门。") == :clan

  var deleted = entry_with("德明，字子厚，号东山，配李氏。", ["字子厚，号东山，>"])
  deleted.take_proof("德明，厚，山，配李氏。", 1)
  _ = deleted.reject(1, 1)
  accept_all(edit deleted)
  expect cause_of(edit deleted, "厚，", "") == :alteration
}

test "accepting one change excuses no omission elsewhere" {
  var entry = spoiled_addition("女一：英，适门。")
  _ = carry_out(edit entry, "：英", "：淑英")
  entry.take_proof("得明，配李氏。女一：淑英，适门。", 1)
  for _ in 0..2 { entry.accept(entry.unrequested_changes()[0]) }
  expect changes_in(entry) == "11:>英，适门"
  expect cause_of(edit entry, "得", "德") == :alteration
  expect cause_of(edit entry, "适门", "适张门") == :printer_error
}

// No character occurs twice in these entries, so it's plain which were left out or left in.
data Slot { char: Text, is_wanted: Bool, is_printed: Bool, is_in_correction: Bool }

// An addition, a deletion or a replacement, with or without the rest of an entry around it.
fn any_correction(edit rng: random.Rng) -> List<Slot> {
  (margin, removed) = (3 * rng.below(2), rng.below(2) * rng.below(7))
  added = if removed < 2 { 2 + rng.below(7) } else { rng.below(2) * rng.below(7) }
  var slots = List<Slot>()
  for (count, is_printed, is_wanted) in [
    (margin, true, true),
    (removed, true, false),
    (added, false, true),
    (margin, true, true),
  ] {
    for _ in 0..count {
      char = Char.of(u32(0x4E00 + slots.size)) else panic("it's a Chinese character")
      slots.push(Slot {
        char: "{char}",
        is_wanted,
        is_printed,
        is_in_correction: is_wanted != is_printed,
      })
    }
  }

  slots
}

fn text_of(slots: [Slot], has: fn(Slot) -> Bool) -> Text {
  slots.filter(has).map(slot => slot.char).join("")
}

fn set_carelessly(edit slots: List<Slot>, edit rng: random.Rng) -> Text {
  for edit slot in slots {
    if slot.is_in_correction { slot.is_printed = rng.below(2) == 0 }
  }

  text_of(slots, slot => slot.is_printed)
}

// For each character that's left out or left in, the entry with just that one put right.
fn mends_of(slots: [Slot]) -> List<Text> {
  slots.filter(slot => slot.is_printed != slot.is_wanted).map(wrong => {
    text_of(slots, slot => if slot == wrong { slot.is_wanted } else { slot.is_printed })
  })
}

test "the printer pays to make good its work, whatever follows, and the clan for the rest" (
  seed: Int,
) {
  var rng = random.new(seed)
  for _ in 0..10 {
    var slots = any_correction(edit rng)
    var entry = Entry(text_of(slots, slot => slot.is_printed))
    _ = ask_in(edit entry, entry.printed, text_of(slots, slot => slot.is_wanted))
    while entry.corrections[0].worked_in is none {
      for text in mends_of(slots) {
        if not entry.printed.is_empty() { expect payer_for(entry, text) != :printer }
      }

      entry.take_proof(set_carelessly(edit slots, edit rng), 1)
    }

    for id in 2..10 {
      for text in mends_of(slots) {
        expect payer_for(entry, text) != :clan
        expect payer_for(entry, "某{text}") == :printer
      }

      if not slots[0].is_in_correction {
        expect payer_for(entry, "某{entry.printed}") == :clan
        expect payer_for(entry, entry.printed.replace(slots[0].char, "某")) == :clan
      }

      chosen = rng.choice(entry.corrections.map(each => each.id)) else 0
      match rng.below(4) {
        0 => entry.take_proof(set_carelessly(edit slots, edit rng), id)
        1 => if rng.choice(mends_of(slots)) is some(text) {
          _ = entry.request(id, Request { old_wording: entry.printed, replacement: text })
        }
        2 => _ = entry.uphold(chosen, id) catch _ {}
        else => _ = entry.reject(chosen, id) catch _ {}
      }
    }
  }
}

test "that holds for a request that waited while the printer set it" (seed: Int) {
  var rng = random.new(seed)
  for _ in 0..10 {
    var slots = any_correction(edit rng)
    manuscript = text_of(slots, slot => slot.is_printed)
    var entry = Entry(manuscript)
    _ = ask_in(edit entry, manuscript, text_of(slots, slot => slot.is_wanted))
    _ = ask_in(edit entry, manuscript, "某".repeat(30))
    text = set_carelessly(edit slots, edit rng)
    added = slots.filter(slot => slot.is_in_correction and slot.is_wanted)
    is_begun = if added.is_empty() {
      text != manuscript
    } else {
      added.any(slot => slot.is_printed)
    }

    if not is_begun or text.is_empty() { continue }

    expect after_proof(edit entry, text) == "waiting waiting"
    for id in 1..=3 {
      for mend in mends_of(slots) { expect payer_for(entry, mend) != :clan }
      _ = entry.reject(id, 1) catch :already_decided {}
    }
  }
}

test "the printer pays to put a spoiled correction right, and then owes nothing" (seed: Int) {
  var rng = random.new(seed)
  for _ in 0..20 {
    var entry = Entry(any_text(edit rng, 16))
    ask_anything(edit entry, edit rng, 1)
    right = with_worked_in(entry.printed, entry.corrections)
    entry.take_proof(any_edit(edit rng, right).made_in(right), 1)
    if statuses_in(entry) != "partly_done" { continue }

    if rng.below(2) == 0 {
      _ = entry.reject(1, 1)
      if entry.printed == right { continue }
      expect cause_of(edit entry, entry.printed, right) == :printer_error
    }

    expect after_proof(edit entry, right) == "done"
    accept_all(edit entry)
    expect payer_for(entry, "{right}某") == :clan and payer_for(entry, "某{right}") == :clan
  }
}

// After round 1, correction 1 adds a daughter.
fn with_daughter(scene: fn(TestClient, TestClient)) {
  with_volume(["12-3={couple}"], (east, press) => {
    _ = send_proof(press, 1, ["12-3={couple}"])
    expect whose(ask(east, "12-3", "李氏。", "李氏。女一：淑英，适张门。")) == the_clans
    scene(east, press)
  })
}

test "the printer pays for the characters that it dropped from an addition" {
  with_daughter((east, press) => {
    _ = send_proof(press, 2, ["12-3={couple}女一：英，适门。"])
    expect billed(2, [1]) == "alteration 5.00 0.00"
    expect whose(ask(east, "12-3", "：英", "：淑英")) == the_printers
    expect whose(ask(east, "12-3", "适门", "适张门")) == the_printers
    expect statuses() == "waiting waiting waiting"

    _ = editor().post("/corrections/2/uphold", "")
    _ = send_proof(press, 3, ["12-3={couple}女一：淑英，适张门。"])
    expect statuses() == "superseded done done"
    expect billed(3, [2, 3]) == "printer_error printer_error 0.00 10.00"
  })
}

test "what's dropped from an addition is the printer's after that's superseded" {
  with_daughter((east, press) => {
    _ = send_proof(press, 2, ["12-3={couple}女一：英，适门。"])
    _ = ask(east, "12-3", "：英", "：淑英")
    _ = editor().post("/corrections/2/uphold", "")
    _ = send_proof(press, 3, ["12-3={couple}女一：淑英，适门。"])
    expect statuses() == "superseded done"
    expect whose(ask(east, "12-3", "适门", "适张门")) == the_printers
    _ = send_proof(press, 4, ["12-3={couple}女一：淑英，适张门。"])
    expect billed(4, [3]) == "printer_error 0.00 5.00"
  })
}

test "what's dropped from an addition is the printer's after that's rejected" {
  with_daughter((east, press) => {
    _ = send_proof(press, 2, ["12-3={couple}女一：英，适张门。"])
    expect billed(2, [1]) == "alteration 5.00 0.00"
    _ = editor().post("/corrections/1/reject", "")
    expect whose(ask(east, "12-3", "：英", "：淑英")) == the_printers
    _ = send_proof(press, 3, ["12-3={couple}女一：淑英，适张门。"])
    expect billed(3, [2]) == "printer_error 0.00 5.00"
  })
}

test "what's dropped from a new entry is the printer's" {
  with_volume(["12-3={couple}"], (east, press) => {
    _ = send_proof(press, 1, ["12-3={couple}"])
    _ = ask(east, "12-4", "", "文富，生于二〇〇三年，配陈氏。")
    _ = send_proof(press, 2, ["12-3={couple}", "12-4=文，生于二〇三年，配陈氏。"])
    expect whose(ask(east, "12-4", "文，", "文富，")) == the_printers
    expect whose(ask(east, "12-4", "二〇三", "二〇〇三")) == the_printers
  })
}

test "what's left over from a deletion is the printer's" {
  with_volume(["12-3=德明，字子厚，号东山，配李氏。"], (east, press) => {
    _ = send_proof(press, 1, ["12-3=德明，字子厚，号东山，配李氏。"])
    expect whose(ask(east, "12-3", "字子厚，号东山，", "")) == the_clans
    _ = send_proof(press, 2, ["12-3=德明，厚，山，配李氏。"])
    expect whose(ask(east, "12-3", "厚，", "")) == the_printers
  })
}

test "new wording beside a spoiled addition is the clan's" {
  with_daughter((east, press) => {
    _ = send_proof(press, 2, ["12-3={couple}女一：英，适门。"])
    expect whose(ask(east, "12-3", "德明", "德鸣")) == the_clans
    expect whose(ask(east, "12-3", "门。", "门。生子一。")) == the_clans
  })
}

test "a rival to an addition that the printer hasn't worked on is the clan's" {
  with_daughter((_, _) => {
    expect whose(ask(add_account("west", "branch"), "12-3", "李氏。", "李氏。女一：淑英。"))
      == the_clans
    expect statuses() == "waiting waiting"
  })
}

test "the clan pays for an addition that was missed, rejected and requested again" {
  with_daughter((east, press) => {
    _ = send_proof(press, 2, ["12-3={couple}"])
    expect statuses() == "missed"
    _ = editor().post("/corrections/1/reject", "")
    expect whose(ask(east, "12-3", "李氏。", "李氏。女一：淑英，适张门。")) == the_clans
    _ = send_proof(press, 3, ["12-3={couple}女一：淑英，适张门。"])
    expect billed(3, [2]) == "alteration 5.00 0.00"
  })
}

// ## Work on a request that waits

fn disputed_addition(text: Str) -> Entry {
  var entry =
    entry_with("德明，配李氏。", ["李氏。>李氏。女一：淑英，适张门。", "李氏。>李氏。女一：淑英。"])
  expect after_proof(edit entry, "德明，配李氏。{text}") == "waiting waiting"
  entry
}

test "the printer pays for what it left out of a request that it set while that waited" {
  var entry = disputed_addition("女一：英，适门。")
  expect carry_out(edit entry, "：英", "：淑英") == :printer_error
  expect cause_of(edit entry, "适门", "适张门") == :printer_error
}

test "a misprint isn't work on a request that waits" {
  var entry = entry_with("王明生", ["明>鸣", "明>铭"])
  for text in ["王朋生", "王明生"] { entry.take_proof(text, 1) }
  for id in [1, 2] { _ = entry.reject(id, 1) }
  expect cause_of(edit entry, "明", each("鸣", "铭")) == :alteration
}

test "setting one rival isn't work on another" {
  var entry = disputed_addition("女一：淑英。")
  _ = entry.uphold(2, 1)
  expect cause_of(edit entry, "英。", "英，适张门。") == :alteration
}

test "the printer's work on a rival addition counts in either order, after it has set the other" {
  var entry = Entry("德明，配李氏。")
  _ = disputed_daughter(edit entry)
  for text in ["葬东山。", "女一：英，适门。"] { entry.take_proof("德明，配李氏。{text}", 1) }
  expect cause_of(edit entry, "适门", "适张门") == :printer_error
}

test "mending all of an addition that waits is a request of the printer's, in either order" {
  var entry = Entry("德明，配李氏。")
  _ = disputed_daughter(edit entry)
  entry.take_proof("德明，配李氏。女一：英，适张门。", 1)
  expect cause_of(edit entry, "：英", "：淑英") == :printer_error and rivals_of(entry, 3) == [1, 2]
}

// ## Wrong characters in a spoiled correction

const names: List<Text> = ["明", "名", "鸣", "铭", "永明", "永铭", "明远", "铭𠮷", "甲乙丙", ""]

fn named(name: Str) -> Text { "德{name}，生于光绪三年，配李氏。" }

test "the printer pays to take out its wrong characters, however many wordings came before" (
  seed: Int,
) {
  var rng = random.new(seed)
  for _ in 0..10 {
    var entry = Entry(named("明")), name = "明"
    for id in 1..=6 {
      (wanted, set) = (rng.choice(names) else "", rng.choice(names) else "")
      if wanted == name or set == name { continue }

      request = Request { old_wording: "德{name}，", replacement: "德{wanted}，" }
      if entry.request(id, request) != id { continue }
      _ = entry.uphold(id, id) catch :no_conflict {}
      entry.take_proof(named(set), id)
      name = set
      is_spoiled = entry.corrections.any(each => each.id == id and each.status == :partly_done)
      if not is_spoiled { continue }

      if rng.below(2) == 0 { _ = entry.reject(id, id) }
      if rng.below(4) == 0 {
        for text in [rng.choice(["", "德。"]) else "", named(set)] { entry.take_proof(text, id) }
      }

      for wrong in set.char_list().filter(char => not wanted.contains("{char}")) {
        for other in ["", "某", "名", "铭", "明"].filter(other => other != "{wrong}") {
          expect payer_for(entry, named(set.replace("{wrong}", other))) != :clan
        }
      }

      expect payer_for(entry, entry.printed.replace("李", "王")) == :clan
      expect payer_for(entry, entry.printed.replace("光", "")) == :clan
    }
  }
}

// The printer has set 德永明 for correction 0's 德永铭, and the manuscript has 德明.
fn spoiled_name() -> Entry {
  var entry = Entry("德明，配李氏。")
  entry.take_proof("德铭，配李氏。", 1)
  _ = entry.request(0, Request { old_wording: "德铭", replacement: "德永铭" })
  entry.take_proof("德永明，配李氏。", 1)
  entry
}

test "a wrong character stays the printer's while other corrections close around it" {
  var entry = spoiled_name()
  _ = entry.reject(0, 1)
  (old_wording, replacement) = each(("德", "王德"), ("明，", "明远，"), ("李", "王"))
  expect carry_out(edit entry, old_wording, replacement) == :alteration
  expect cause_of(edit entry, "明", "铭") == :printer_error
}

test "a character is the clan's again once it's accepted, or asked for and set" {
  var accepted = spoiled_name()
  _ = accepted.reject(0, 1)
  accept_all(edit accepted)
  expect cause_of(edit accepted, "明", "铭") == :alteration

  var asked = spoiled_name()
  asked.take_proof("德永铭，配李氏。", 1)
  accept_all(edit asked)
  _ = carry_out(edit asked, "永铭", "永明")
  expect cause_of(edit asked, "明", "铭") == :alteration
}

test "mending a doubled character leaves the other one the clan's" {
  var entry = Entry("德明，配李氏。")
  _ = entry.request(0, Request { old_wording: "德明", replacement: "德名" })
  entry.take_proof("德名名，配李氏。", 1)
  if each(false, true) {
    _ = entry.reject(0, 1)
    _ = ask_for(edit entry, each("德名>德", "名，>，"))
  }

  entry.take_proof("德名，配李氏。", 1)
  accept_all(edit entry)
  expect cause_of(edit entry, "名", "鸣") == :alteration
}

// Each request is printed wrongly, and then rejected.
fn spoil(steps: [(Str, Str, Str)]) {
  send_entry(1, "德明，配李氏。")
  for at, (old_wording, replacement, name) in steps {
    id = request(old_wording, replacement).int_at("id")
    send_entry(at + 2, "{name}，配李氏。")
    expect editor().post("/corrections/{id}/reject", "").status() == 200
  }
}

test "the printer pays when a name that it spoiled is asked for again, and the clan for the rest" {
  with_volume(["12-3={couple}"], (_, _) => {
    spoil([("德明", "德名", "德鸣"), ("德鸣", "德明", "德铭"), ("德铭", "德永铭", "德永明")])
    expect whose(request("德永明", "德永铭")) == the_printers
    expect whose(request("李氏", "王氏")) == the_clans
    send_entry(5, "德永铭，配王氏。")
    expect statuses() == "rejected rejected rejected done done"
    expect billed(5, [4, 5]) == "printer_error alteration 5.00 5.00"
  })
}

test "the printer pays to replace its misprint, though that happens to be the manuscript's name" {
  with_volume(["12-3={couple}"], (_, _) => {
    spoil([("明", "铭𠮷", "德鸣"), ("鸣", "明", "德铭𠮷"), ("铭𠮷", "甲乙丙", "德明")])
    expect whose(request("明", "鸣")) == the_printers
  })
}

// ## After a ruling in new wording

test "the clan doesn't pay again for work that the printer spoiled or lost, in any new wording" {
  var entry = entry_with("德明，配李氏。", ["李氏。>李氏。女一：淑英。"])
  for text in [each("女一：英。", "女一：淑贞。", "女一：淑英。"), each("", "女一：英。")] {
    entry.take_proof("德明，配李氏。{text}", 1)
  }

  wanted = "德明，配李氏。女一：淑英。{each("", "葬东山。")}"
  expect rule_in(edit entry, [1], "{entry.printed}>{wanted}").cause == :printer_error
}

test "a ruling doesn't excuse what the printer left out, and the rest of its wording is the clan's" {
  var entry = entry_with("德明，配李氏。", ["李氏。>李氏。女一：淑英，适张门。"])
  entry.take_proof("德明，配李氏。女一：英，适门。", 1)
  _ = rule_in(edit entry, [1], "女一：英，适门。>女一：淑英，适门。")
  expect changes_once_printed(edit entry) == ""
  expect payer_for(entry, "德明，配李氏。女一：淑英，适张门。") == :printer
  expect payer_for(entry, "德明，配李氏。女二：淑英，适门。") == :clan
}

test "wording that a ruling took in is the clan's, though the printer owes something elsewhere" {
  var entry = two_clauses("德明，配李氏。女一：淑英。")
  _ = ask_in(edit entry, "德明", "德明，字子厚")
  entry.take_proof("德明，字厚，配李氏。女一：淑英。", 1)
  _ = entry.reject(2, 1)
  _ = rule_in(edit entry, [0, 1], "氏。女一：淑英。>氏。女一：淑英。葬东山。")
  expect changes_once_printed(edit entry) == "3:>字厚，"
  expect cause_of(edit entry, "淑英", "淑贞") == :alteration
  expect cause_of(edit entry, "字厚", "字子厚") == :printer_error
}

test "ruling a misprint out doesn't make it the clan's to put back the right character" {
  var entry = entry_with("王明德，配李氏。", ["明>鸣", "明>铭"])
  entry.take_proof("王朋德，配李氏。", 1)
  expect rule_in(edit entry, [1, 2], "王朋德>王德").cause == :printer_error
  expect changes_once_printed(edit entry) == ""
  expect cause_of(edit entry, "王德", "王明德") == :printer_error
}

test "the printer pays to make good its work, through any rulings that mend some of it" (
  seed: Int,
) {
  var rng = random.new(seed)
  for _ in 0..10 {
    var slots = any_correction(edit rng)
    var entry = Entry(text_of(slots, slot => slot.is_printed))
    _ = ask_in(edit entry, entry.printed, text_of(slots, slot => slot.is_wanted))
    if after_proof(edit entry, set_carelessly(edit slots, edit rng)) != "partly_done" { continue }

    for id in 2..5 {
      wrong = List
        .filled_by(slots.size, at => at)
        .filter(at => slots[at].is_printed != slots[at].is_wanted)
      at = rng.choice(wrong) else break
      slots[at].is_printed = slots[at].is_wanted
      text = text_of(slots, slot => slot.is_printed)
      request = Request { old_wording: entry.printed, replacement: text }
      open = entry.corrections.filter(each => each.status.is_open).map(each => each.id)
      if open.is_empty() {
        _ = entry.request(id, request)
      } else {
        _ = entry.reword(open, id, request, 1)
      }

      expect entry.corrections.last()?.cause == :printer_error

      entry.take_proof(text, id)
      for mend in mends_of(slots) { expect payer_for(entry, mend) != :clan }
    }
  }
}

test "new wording for a spoiled addition is the printer's, and leaves a misprint elsewhere listed" {
  with_daughter((east, _) => {
    spoiled = "德鸣，配李氏。女一：英，适门。"
    right = "德鸣，配李氏。女一：淑英，适张门。"
    send_entry(2, spoiled)
    b = ask_as(add_account("west", "branch"), "：英>：淑英")
    made = reword(editor(), [1, b], "{spoiled}>{right}").int_at("new_correction")
    expect shown(made, "payer") == `"printer"`

    send_entry(3, right)
    expect status_of(made) == "done"
    expect east.get("/volumes/1/entries").text_at("items.0.agreed")
      == "德明，配李氏。女一：淑英，适张门。"
    expect east.get("/volumes/1/changes").json_at("items.0.changes")
      == `[{"at":1,"agreed":"明","printed":"鸣"}]`
    expect whose(ask(east, "12-3", "淑英", "淑贞")) == the_clans
  })
}
