// Closing a correction makes just its change in the agreed text.
import keys
import random
import server/scenarios
import ../collation { Change }
import ../correction { Request, request_of }
import ../entry {
  Entry, accept_all, after_proof, ask_in, carry_out, changes_in, disputed_daughter, entry_with,
  statuses_in,
}
import ../main {
  accept_first, agreed_text, couple, editor, full_entry, is_ready, read_list, request, send_entry,
  send_proof, sons, statuses, test_keys, the_printers, two_sons, upheld, whose, with_first_proof,
  with_rivals, with_volume, wives,
}
import ./drawn {
  Dispute, Mend, Slip, any_clauses, any_dispute, any_family, any_mend, ask_among, disputed,
  free_disputed, newcomers, slipped_beside, with_clause,
}

with scenarios
with Keys, keys.KeyChecks = test_keys()

// ## Beside a slip

// No character occurs twice in these texts, and they keep to one order. This draws afresh which of
// a few neighbors are there.
fn redrawn(text: Str, edit rng: random.Rng, start: Int, size: Int) -> Text {
  var drawn = ""
  for at, char in "甲乙丙丁戊己庚辛壬癸子丑".char_list() {
    is_there = if start <= at < start + size { rng.below(2) == 0 } else { text.contains("{char}") }
    if is_there { drawn.push_char(char) }
  }

  drawn
}

fn chars_in(text: Str) -> Set<Char> { Set.of(text.char_list()) }

test "a closing correction changes the agreed text just where it says, whatever errors are there" (
  seed: Int,
) {
  var rng = random.new(seed)
  for _ in 0..20 {
    manuscript = redrawn("", edit rng, 0, 12)
    faulty = redrawn(manuscript, edit rng, rng.below(12), 4)
    wanted = redrawn(faulty, edit rng, rng.below(12), 4)
    var entry = Entry(manuscript)
    entry.take_proof(faulty, 1)
    _ = entry.request(1, Request { old_wording: faulty, replacement: wanted }) catch _ { continue }
    expect after_proof(edit entry, wanted) == "done"

    agreed = entry.collation.agreed()
    (was, now) = (chars_in(manuscript), chars_in(agreed))
    added = chars_in(wanted).difference(chars_in(faulty))
    removed = chars_in(faulty).difference(chars_in(wanted))

    // New wording that shares less than half with what was dropped isn't putting that back.
    dropped = was.difference(chars_in(faulty))
    is_by_chance = 2 * added.intersection(dropped).size < min(added.size, dropped.size)
    doubled = agreed.char_count() - now.size
    expect doubled == 0 or (is_by_chance and doubled <= added.intersection(dropped).size)
    expect now.difference(was) == added.difference(was) and not now.has_any(removed)

    // It loses only characters that weren't printed, and no more than it writes over.
    lost = was.difference(now).difference(removed)
    expect not lost.has_any(chars_in(wanted))
    expect lost.size <= max(added.size, removed.size)
  }
}

// Returns the agreed text once the printer has carried out one request after a faulty proof.
fn agreed_after(manuscript: Str, faulty: Str, request: Str) -> Text {
  var entry = Entry(manuscript)
  entry.take_proof(faulty, 1)
  Request { old_wording, replacement } = request_of(request)
  _ = carry_out(edit entry, old_wording, replacement)
  expect statuses_in(entry) == "done"
  entry.collation.agreed()
}

test agreed_after {
  // Characters that are put back aren't doubled, even beside a misprint or among new ones.
  "王明德", "王朋德", "王>王明"             => "王明德"
  "王明德", "王明得", "得>得德"             => "王明德"
  "生于三年", "生于年", "于>于光绪三十"     => "生于光绪三十年"
  "女一：淑英。", "女。", "女>女一英"       => "女一：淑英。"
  "配李氏。葬东山", "配李氏。", "氏。>氏山" => "配李氏葬东山"

  // What was dropped is written over only if the correction has a character for each.
  "名淑英。", "名。", "名。>名秀贞。"       => "名秀贞。"
  "生于光绪", "生于宣", "宣>同治"           => "生于同治"
  "王明生于光绪", "王明", "明>明德"         => "王明德生于光绪"
  "女一，适张门。", "女一", "一>一早卒。"   => "女一早卒。，适张门。"
  "王明生于光绪", "光绪", "光>清光"         => "王明生于清光绪"

  // An addition also has to quote both sides of it.
  "名淑英。", "名。", "名>名秀贞"           => "名秀贞淑英。"
  "名淑英。", "名。", "。>秀贞。"           => "名淑英秀贞。"

  // An error beside a deletion doesn't keep the deleted character.
  "王明德", "王某某明德", "某某明>某"       => "王德"
}

// Puts new wording in a clause, in place of any of its characters but the comma, or between two.
fn reworded(clause: Str, edit rng: random.Rng, new: Str) -> Text {
  size = clause.char_count() - 1
  start = rng.below(size + 1)
  end = max(start + rng.below(size - start + 1), 1)
  "{clause.first_chars(start)}{new}{clause[clause.first_chars(end).size..]}"
}

test "closing a correction makes just its change, whatever slip is beside it" (seed: Int) {
  var rng = random.new(seed)
  for _ in 0..20 {
    var family = any_family(edit rng)
    own = 1 + rng.below(family.size - 2)
    var to = reworded(family[own], edit rng, "鼎")
    if rng.below(2) == 0 {
      to = newcomers(family, edit rng)[0]
      family.insert(own, "")
    }

    // An addition in a gap is the next test's.
    slips = Slip.all.filter(slip => not family[own].is_empty() or slip is not :shortened | :dropped)
    faulty = slipped_beside(family, own, slips, edit rng)
    var entry = Entry(family.join(""))
    entry.take_proof(faulty.join(""), 1)
    id = ask_among(edit entry, edit rng, faulty, own, own + 1, to)
    if rng.below(3) == 0 {
      _ = ask_in(edit entry, entry.printed, "")
      _ = entry.uphold(id, 1)
    }

    right = with_clause(family, own, to)
    expect after_proof(edit entry, with_clause(faulty, own, to)) == "done"
    expect entry.collation.agreed() == right and changes_in(entry) != ""
    entry.take_proof(right, 1)
    expect entry.collation.agreed() == right
  }
}

test "a new name that quotes one side of a gap goes on that side, and replaces nothing" (
  seed: Int,
) {
  var rng = random.new(seed)
  for _ in 0..20 {
    family = any_family(edit rng)
    (lost, new) = (1 + rng.below(family.size - 2), newcomers(family, edit rng)[0])
    (head, tail) = (family[..lost].join(""), family[lost + 1..].join(""))
    var entry = Entry(family.join(""))
    entry.take_proof(head + tail, 1)
    right = if rng.below(2) == 0 {
      quoted = rng.choice([head, family[lost - 1]]) else ""
      _ = ask_in(edit entry, quoted, quoted + new)
      head + new + family[lost] + tail
    } else {
      quoted = rng.choice([tail, family[lost + 1]]) else ""
      _ = ask_in(edit entry, quoted, new + quoted)
      head + family[lost] + new + tail
    }

    if rng.below(2) == 0 {
      expect after_proof(edit entry, head + new + tail) == "done"
        and entry.collation.agreed() == right
    }

    expect after_proof(edit entry, right) == "done" and changes_in(entry) == ""
  }
}

test "mending one slip leaves the agreed text as it is, whatever other slip is beside it" (
  seed: Int,
) {
  var rng = random.new(seed)
  for _ in 0..20 {
    Mend { family, faulty, own } =
      any_mend([:doubled, :swapped, :misprinted, :shortened, :dropped], edit rng)
    var entry = Entry(family.join(""))
    entry.take_proof(faulty.join(""), 1)
    mended = with_clause(faulty, own, family[own])
    _ = ask_in(edit entry, entry.printed, mended)
    expect after_proof(edit entry, mended) == "done" and entry.collation.agreed() == family.join("")
  }
}

test "an addition beside a swap or a loss makes just its change, and the slip stays listed" {
  (manuscript, faulty, added_to, added, listed) = each(
    (wives, "配李氏，配继王氏，葬东山。", "配李氏，", "早卒，", 2),
    ("明明，葬东山。", "明明葬，东山。", "明明", "早卒", 2),
    (sons, two_sons, "文富、", "文荣、", 1),
    ("德明，字子厚，生于光绪三年。", "德明，字子厚，于光绪三年。", "字子厚，", "行二，", 1),
  )
  (right, is_mended_later) = (manuscript.replace(added_to, added_to + added), each(true, false))
  with_first_proof(manuscript, faulty, () => {
    _ = request(added_to, added_to + added)
    if is_mended_later {
      send_entry(2, faulty.replace(added_to, added_to + added))
      expect statuses() == "done" and agreed_text() == right and not is_ready()
      expect editor().get("/volumes/1").int_at("unrequested_changes") == listed
    }

    send_entry(if is_mended_later { 3 } else { 2 }, right)
    expect statuses() == "done" and is_ready()
  })
}

test "an addition that quotes both sides of a gap replaces what was dropped there" {
  with_first_proof("德明，字子厚，生于光绪三年。", "德明，字子厚，生于光绪年。", () => {
    _ = request("光绪年", "光绪五年")
    send_entry(2, "德明，字子厚，生于光绪五年。")
    expect statuses() == "done" and is_ready()
  })
}

// ## Wording that the printer doubled

// Five clauses, which have only their commas in common.
fn plain_clauses(edit rng: random.Rng) -> List<Text> {
  ["甲乙丙丁", "戊己庚辛", "壬癸子丑", "寅卯辰巳", "午未申酉"].map(
    clause => clause.first_chars(2 + rng.below(3)) + "，"
  )
}

test "whichever copy is corrected, the agreed text gains just that change" (seed: Int) {
  var rng = random.new(seed)
  for _ in 0..20 {
    var right = plain_clauses(edit rng)
    var entry = Entry(right.join("")), printed = copy right
    (doubled, copies) = (1 + rng.below(3), 2 + rng.below(5) / 4)
    for _ in 1..copies { printed.insert(doubled, copy right[doubled]) }
    if rng.below(2) == 0 { printed[0] = "某{printed[0]}" }
    entry.take_proof(printed.join(""), 1)

    // The copy may be corrected twice, and a correction may wait, or go on into the last clause.
    own = doubled + rng.below(copies)
    for new in ["王", "张陈"].first_items(1 + rng.below(2)) {
      var wanted = copy printed
      wanted[own] = reworded(printed[own], edit rng, new)
      if printed[own].contains("王") and not wanted[own].contains("王") { break }
      end = if rng.below(4) == 0 { printed.size } else { own + 1 }
      if end == printed.size {
        right[4] = "{new}{right[4]}"
        wanted[end - 1] = right[4]
      }

      if rng.below(3) == 0 {
        _ = ask_among(
          edit entry,
          edit rng,
          printed,
          own,
          own + 1,
          reworded(printed[own], edit rng, "李"),
        )
      }

      id = ask_among(edit entry, edit rng, printed, own, end, wanted[own..end].join(""))
      _ = entry.uphold(id, 1) catch :no_conflict {}
      (right[doubled], printed) = (wanted[own], wanted)
      entry.take_proof(printed.join(""), 2)
      expect entry.corrections.any(each => each.id == id and each.status == :done)
      expect entry.collation.agreed() == right.join("")
    }
  }
}

test "the agreed text gains just the change, whatever the copies have in common with their neighbors" {
  doubled = "子一：文富，子一：文富，子二：文贵，"
  manuscript = "德明，子一：文富，子二：文贵，"
  (request, clause) = each(
    ("，子一：文富，子二>，女一：文富，子二", "女一：文富，"),
    ("明，子>明，女", "女一：文富，"),
    ("富，子一>富，继子一", "继子一：文富，"),
    ("富，子一>富。子一", "子一：文富。"),
    ("富，子一>富公，子一", "子一：文富公，"),
    ("明，子一：文富，>明，子一：文富，早卒，", "子一：文富，早卒，"),
  )
  expect agreed_after(manuscript, "德明，{doubled}", request) == "德明，{clause}子二：文贵，"
}

test "a second copy that stands for what the printer dropped is no spare" {
  manuscript = "德明，配李氏，早卒，葬东山。"
  expect agreed_after(manuscript, "德明，配李氏，配李氏，葬东山。", "配李氏，葬>早卒，葬")
    == manuscript
}

const altered: Str = "德明，生于光绪三年，配王氏，葬东山。"
const second_altered: Str = "德明，生于光绪三年，配李氏，配王氏，葬东山。"

fn with_doubled_wife(scene: fn()) {
  with_first_proof(full_entry, "德明，生于光绪三年，配李氏，配李氏，葬东山。", scene)
}

test "the copy that a correction changes is the clan's, and the other is an unrequested change" {
  (old_wording, replacement, printed) = each(
    ("配李氏，葬", "配王氏，葬", second_altered),
    ("年，配李氏", "年，配王氏", "德明，生于光绪三年，配王氏，配李氏，葬东山。"),
  )
  with_doubled_wife(() => {
    _ = request(old_wording, replacement)
    send_entry(2, printed)
    expect statuses() == "done" and agreed_text() == altered
    [change] = read_list<Change>(editor().get("/volumes/1/changes"), "items.0.changes")
      else panic("just one change is listed")
    expect change.agreed == "" and change.printed.char_count() == 4

    send_entry(3, altered)
    expect statuses() == "done" and is_ready()
  })
}

test "an editor can accept the other copy" {
  with_doubled_wife(() => {
    _ = request("配李氏，葬", "配王氏，葬")
    send_entry(2, second_altered)
    _ = accept_first(editor())
    expect agreed_text() == second_altered and is_ready()
  })
}

test "one copy is changed and the other taken out, in one round or two" {
  is_in_two_rounds = each(false, true)
  with_doubled_wife(() => {
    expect whose(request("李氏，葬", "王氏，葬")) == the_printers
    if is_in_two_rounds { send_entry(2, second_altered) }
    expect whose(request("年，配李氏，", "年，")) == the_printers
    send_entry(if is_in_two_rounds { 3 } else { 2 }, altered)
    expect statuses() == "done done" and is_ready()
  })
}

test "a correction that keeps nothing of one copy leaves the other as the clan's" {
  with_volume(["12-3={couple}"], (_, _) => {
    send_entry(1, "德明明，配李氏。")
    _ = request("明明", "明亮")
    send_entry(2, "德明亮，配李氏。")
    expect statuses() == "done" and is_ready()
  })
}

// ## Wording that the printer moved

test "putting two swapped clauses back leaves the agreed text as it was" {
  manuscript = "德明，子一：文富，子二：文贵，配李氏。"
  var entry = Entry(manuscript)
  entry.take_proof("德明，子二：文贵，子一：文富，配李氏。", 1)
  _ = carry_out(edit entry, "德明，", "德明，子一：文富，")
  _ = carry_out(edit entry, "子一：文富，配", "配")
  expect entry.printed == manuscript and entry.collation.agreed() == manuscript
}

test "asking for the manuscript back costs the clan nothing, and never changes its text" (
  seed: Int,
) {
  var rng = random.new(seed)
  for _ in 0..20 {
    right = any_clauses(edit rng)
    (from, to) = (1 + rng.below(right.size - 1), 1 + rng.below(right.size - 1))
    if from == to { continue }

    var printed = copy right
    moved = printed.remove(from)
    printed.insert(to, moved)
    var entry = Entry(right.join(""))
    entry.take_proof(printed.join(""), 1)

    // To swap these two is also to move just one character, which is a limit in README.md.
    is_in_doubt = right.has("配李氏，") and right.has("继配李氏，")
    var stray = to, home = if from < to { from } else { from + 1 }
    for is_deletion in if rng.below(2) == 0 { [true, false] } else { [false, true] } {
      if is_deletion {
        _ = ask_among(edit entry, edit rng, printed, stray, stray + 1, "")
        _ = printed.remove(stray)
        home = from
      } else {
        _ = ask_among(edit entry, edit rng, printed, home, home, moved)
        printed.insert(home, moved)
        if home <= stray { stray += 1 }
      }

      added = entry.corrections.last() else panic("one was just added")
      expect added.cause == :printer_error
      if added.status == :waiting { _ = entry.uphold(added.id, 1) }
      entry.take_proof(printed.join(""), 2)
      expect entry.collation.agreed() == right.join("") or is_in_doubt
    }

    expect printed == right and (changes_in(entry) == "" or is_in_doubt)
  }
}

// ## Wording that was accepted while a request waited

test "wording that an editor accepted while it waited isn't added again when it's upheld" {
  var entry = Entry("德明，配李氏。")
  daughter_id = disputed_daughter(edit entry)
  entry.take_proof("得明，配李氏。女一：淑英，适张门。", 1)
  entry.accept(entry.unrequested_changes()[1])
  _ = entry.uphold(daughter_id, 1)
  expect statuses_in(entry) == "done" and changes_in(entry) == "0:德>得"
}

test "accepting part of a request that waits doesn't put that part in the agreed text twice" {
  var requests: List<Str> = [
    "三年>廿八年",
    each("三年>十三年", "三年>三十年", "三年>年", "绪三>绪五"),
  ]
  if each(false, true) { requests.reverse() }
  var entry = entry_with("德明，生于光绪三年，配李氏。", requests)
  right = "德明，生于光绪廿八年，配李氏。"
  entry.take_proof(each(right, "{right}某"), 1)
  changes = entry.unrequested_changes().filter(change => change.printed != "某")
  entry.accept(changes[each(0..changes.size)])
  if each(false, true) { entry.take_proof("德明，生于光绪三年，配李氏。", 1) }
  _ = entry.uphold(if requests[0] == "三年>廿八年" { 1 } else { 2 }, 1)
  expect after_proof(edit entry, right) == "done"
  expect entry.collation.agreed() == right and changes_in(entry) == ""
}

test "whatever an editor accepted of a request that waited, closing it gives what it asked for" (
  seed: Int,
) {
  var rng = random.new(seed)
  for _ in 0..20 {
    Dispute { entry: waiting, right, .. } = any_dispute(edit rng, is_after_misprint: false)
    var entry = copy waiting
    entry.take_proof(right, 2)
    for _ in 0..=rng.below(2) {
      changes = entry.unrequested_changes()
      entry.accept(rng.choice(changes) else break)
    }

    free_disputed(edit entry, edit rng, 2)
    expect disputed(entry).status == :done
    expect entry.collation.agreed() == right and changes_in(entry) == ""
  }
}

test "accepting the loss of another copy of a character doesn't take it out twice" {
  var entry = entry_with("二十二", ["十二>", "二十>三十"])
  entry.take_proof("二", 1)
  entry.accept(Change { at: 0, agreed: "二", printed: "" })
  _ = entry.uphold(1, 1)
  expect entry.collation.agreed() == "二"
}

test "a rival's addition that an editor accepted stays, beside the one that's upheld" {
  var entry = Entry("德明，配李氏。")
  daughter_id = disputed_daughter(edit entry)
  entry.take_proof("德明，配李氏。葬东山。", 1)
  accept_all(edit entry)
  _ = entry.uphold(daughter_id, 1)
  expect after_proof(edit entry, "德明，配李氏。女一：淑英，适张门。葬东山。") == "done"
  expect changes_in(entry) == ""
}

test "an upheld request replaces all of a rival's replacement that an editor accepted" {
  var entry = entry_with("光绪三年", ["三>五", "三>廿八"])
  entry.take_proof("光绪廿八年", 1)
  accept_all(edit entry)
  _ = entry.uphold(1, 1)
  expect after_proof(edit entry, "光绪五年") == "done" and changes_in(entry) == ""
}

test "a deletion closes again after an editor accepted its undoing" {
  var entry = entry_with("德明，字子厚，配李氏。", ["明，字子厚，配>明，配"])
  entry.take_proof("德明，配李氏。", 1)
  _ = ask_in(edit entry, "明，", "明，字子厚，")
  entry.take_proof("德明，字子厚，配李氏。", 1)
  accept_all(edit entry)
  _ = entry.uphold(1, 1)
  expect after_proof(edit entry, "德明，配李氏。") == "done" and changes_in(entry) == ""
}

test "a volume is ready once a replacement is upheld, though part of it was accepted first" {
  rivals = [("12-3", "三年", "廿八年"), ("12-3", "三年", "十三年")]
  with_rivals("12-3=德明，生于光绪三年，配李氏。", rivals, (press, ids) => {
    _ = send_proof(press, 2, ["12-3=德明，生于光绪廿八年，配李氏。"])
    expect accept_first(editor()).status() == 200
    expect upheld(ids[0]) == "done" and is_ready()
    expect press.get("/volumes/1/entries").text_at("items.0.agreed")
      == "德明，生于光绪廿八年，配李氏。"
  })
}
