// A ruling's new wording supersedes corrections, and settles their places when it closes.
import keys
import random
import server/scenarios { TestClient }
import ../entry {
  Entry, after_proof, ask_for, ask_in, changes_once_printed, entry_with, in_either_order, rule_in,
  statuses_in, two_clauses,
}
import ../main {
  agreed_text, ask, billed, changed_entries, column, couple, editor, is_ready, is_refused, reword,
  rule, send_entry, shown, status_of, statuses, test_keys, the_clans, two_sons, whose,
  with_two_sides,
}
import ./drawn { any_family, ask_among, newcomers, with_clause }

with scenarios
with Keys, keys.KeyChecks = test_keys()

// ## In one entry

test "new wording may replace one correction that had no rival, and conflicts as any request does" {
  var entry = entry_with("光绪三年", ["三>五", "光>同"])
  expect rule_in(edit entry, [1], "三>五").status == :pending
  expect rule_in(edit entry, [3], "光绪三>光绪六").rivals == [2]
}

test "new wording settles only as much of a place as it quotes" {
  var entry = two_clauses("德明，配李氏。女一：淑英。")
  (request, left) = each(("淑英。>淑英。葬东山。", "7:>女一："), ("德明>德鸣", "7:>女一：淑英。"))
  _ = rule_in(edit entry, [0, 1], request)
  expect changes_once_printed(edit entry) == left
}

test "a misprint that new wording quotes stays listed, even right beside the place or inside its change" {
  (printed, left) = each(
    ("德明，配李氏，女一：淑英。", "6:。>，"),
    ("德明，配李氏女一：淑英。", "6:。>"),
    ("德明，配李民。女一：淑英。", "5:氏>民"),
    ("德明配李氏。女一：淑英。", "2:，>"),
  )

  var entry = two_clauses(printed)
  _ = rule_in(edit entry, [0, 1], "{printed}>{printed.replace("德", each("德", "得"))}葬东山。")
  expect changes_once_printed(edit entry) == left
}

test "a misprint right beside a place stays listed, though the place has become shorter" {
  var entry = in_either_order("生于光绪廿八年，", ["廿八>五", "廿八>六"])
  (printed, left) = each(("生于光诸五年，", "3:绪>诸"), ("生于光绪五牛，", "5:年>牛"))
  entry.take_proof(printed, 1)
  _ = rule_in(edit entry, [0, 1], "{printed}>{printed}卒。")
  expect changes_once_printed(edit entry) == left
}

test "new wording settles a deletion that the printer had made" {
  var entry = entry_with("德明，字子厚，配李氏。", ["字子厚，>", "字子厚，>号东山，"])
  entry.take_proof("德明，配李氏。", 1)
  _ = rule_in(edit entry, [1, 2], each("明，配李>明，配季", "德明，>德明，早卒，"))
  expect changes_once_printed(edit entry) == ""
}

test "new wording that never closes settles nothing, unless a later ruling takes it over" {
  var entry = two_clauses("德明，配李氏。女一：淑英。")
  first = rule_in(edit entry, [0, 1], "氏。女一：淑英。>氏。女一：淑英。葬东山。")
  entry.take_proof(each("德明，配李氏。女一：淑英。", "德明，配李氏。女一：淑英。葬山。"), 1)
  wanted = "氏。女一：淑英。葬西山。"
  request = "{entry.printed.trim_prefix("德明，配李")}>{wanted}"

  var rejected = copy entry
  _ = rejected.reject(first.id, 1)
  _ = ask_for(edit rejected, request)
  expect changes_once_printed(edit rejected).contains("女一：淑英")

  _ = rule_in(edit entry, [first.id], request)
  expect changes_once_printed(edit entry) == ""
}

test "new wording that waited settles its places once it's freed, as far as it still quotes them" {
  var entry = two_clauses("德明，配李氏。女一：淑英。")
  made = rule_in(edit entry, [0, 1], "李氏。女一：淑英。>李氏。女一：淑英。葬东山。")
  rival = ask_in(edit entry, "李", "季")
  is_kept = each(true, false)
  expect after_proof(
    edit entry,
    "德明，配{if is_kept { "季" } else { "李" }}氏。女一：淑英。葬东山。",
  ) == "waiting waiting"
  if is_kept { entry.keep([made.id, rival], 1) } else { _ = entry.uphold(made.id, 1) }
  expect entry.collation.agreed() == entry.printed
}

test "new wording that's lost and printed again isn't made twice" {
  var entry = two_clauses("德明，配李民。女一：淑英。")
  right = "德明，字子厚，配李民。女一：淑英。葬东山。"
  _ = rule_in(edit entry, [0, 1], "{entry.printed}>{right}")
  for text in [right, each("德明，配李民。女一：淑英。", "德明，配李氏。", ""), right] {
    entry.take_proof(text, 1)
    expect entry.collation.agreed() == "德明，字子厚，配李氏。女一：淑英。葬东山。"
  }

  expect statuses_in(entry) == "done"
}

// No character occurs twice in these.
fn any_words(edit rng: random.Rng, count: Int) -> List<Text> {
  List.filled_by(count, word => {
    Text.from_chars(List.filled_by(1 + rng.below(4), at => {
      Char.of(u32(0x4E00 + 4 * word + at)) else panic("it's a Chinese character")
    }))
  })
}

test "whatever was set in a place, new wording makes it its own, and hides no misprint elsewhere" (
  seed: Int,
) {
  var rng = random.new(seed)
  for _ in 0..20 {
    [tail, was, a, b, new, front, back] = any_words(edit rng, 7) else panic("there are seven")
    (right, faulty) = ("甲乙丙丁", rng.choice(["甲乙丙丁", "甲某丙丁"]) else "")
    from = rng.choice([was, ""]) else ""
    var entry = Entry(right + from + tail)
    var asked: List<Text> = [a, if from.is_empty() or rng.below(2) == 0 { copy b } else { "" }]
    rng.shuffle(edit asked)
    for to in asked.first_items(1 + rng.below(2)) {
      _ = ask_in(edit entry, entry.printed, right + to + tail)
    }

    whole = rng.choice([copy from, a, b, a + b, a + "误"]) else ""
    set = Text.from_chars(whole.char_list().filter(_ => rng.below(6) > 0))
    if after_proof(edit entry, faulty + set + tail) == "done" { continue }

    to = rng.choice([set + new, new + set, a + b, a, new, set]) else ""
    (start, end) = (rng.choice([front, ""]) else "", rng.choice([tail + back, tail]) else "")
    wanted = start + faulty + to + end
    if wanted == entry.printed { continue }

    _ = rule_in(edit entry, entry.corrections.map(each => each.id), "{entry.printed}>{wanted}")
    expect entry.collation.agreed() == right + from + tail
    changes = entry.unrequested_changes().filter(change => change.at >= 4)
    if rng.below(2) == 0 and rng.choice(changes) is some(change) { entry.accept(change) }

    expect after_proof(edit entry, wanted) == "done"
    expect entry.collation.agreed() == start + right + to + end
  }
}

// Requests 1 and 2 add these at one place, each with any quotation.
fn ask_for_both(edit entry: Entry, edit rng: random.Rng, family: [Text], at: Int, new: [Text]) {
  for each in new[..2] { _ = ask_among(edit entry, edit rng, family, at, at, each) }
}

test "new wording for a disputed name changes no other, however much of it is quoted" (seed: Int) {
  var rng = random.new(seed)
  for _ in 0..20 {
    family = any_family(edit rng)
    (at, new) = (1 + rng.below(family.size - 1), newcomers(family, edit rng))
    var entry = Entry(family.join(""))
    ask_for_both(edit entry, edit rng, family, at, new)
    set = new[rng.below(2)]
    printed = family[..at] + [set] + family[at..]
    entry.take_proof(printed.join(""), 1)

    // It may quote the name without its mark.
    var to = rng.choice([new[2], set + new[2], new[2] + set]) else ""
    right = with_clause(printed, at, to)
    var from = copy set
    if rng.below(2) == 0 { _ = (from.pop(), to.pop()) }
    lead = rng.choice(["", family[at - 1]]) else ""
    _ = rule_in(edit entry, [1, 2], "{lead}{from}>{lead}{to}")
    expect after_proof(edit entry, right) == "done" and entry.collation.agreed() == right
  }
}

// ## Through the server

fn with_two_clauses(scene: fn(TestClient, Int, Int)) {
  with_two_sides(couple, couple, "李氏。>李氏。女一：淑英。", "李氏。>李氏。葬东山。", scene)
}

test "two clauses for one place give way to the editor's wording, which the clan pays for once" {
  with_two_clauses((_, a, b) => {
    expect is_refused(rule(editor(), [a, b]), 409, "same_place")
    ruling = reword(editor(), [a, b], "李氏。>李氏。葬东山。女一：淑英。")
    expect ruling.status() == 201
      and column(ruling, "corrections", "old_wording") == "李氏。 李氏。"
    made = ruling.int_at("new_correction")
    expect statuses() == "superseded superseded pending"
    expect shown(made, "requested_by") == "1" and shown(made, "payer") == `"clan"`
    expect [a, b, made].all(id => shown(id, "rulings") == "[{ruling.int_at("id")}]")

    send_entry(2, "德明，配李氏。葬东山。女一：淑英。")
    expect is_ready()
    expect billed(2, [a, b, made]) == "not_worked_in not_worked_in alteration 5.00 10.00"
    expect is_refused(reword(editor(), [made], "淑英>淑贞"), 409, "already_done")
    expect is_refused(reword(editor(), [made, a], "淑英>淑贞"), 409, "already_decided")
  })
}

test "new wording takes in a clause that the printer had set, but only when it closes" {
  with_two_clauses((east, a, b) => {
    send_entry(2, "德明，配李氏。女一：淑英。")
    ruling = reword(editor(), [a, b], "李氏。女一：淑英。>李氏。女一：淑英。葬东山。")
    made = ruling.int_at("new_correction")
    expect east.get("/volumes/1/entries").text_at("items.0.agreed") == couple

    send_entry(3, "德明，配李氏。女一：淑英。葬东山。")
    expect status_of(made) == "done" and shown(made, "payer") == `"clan"`
    expect is_ready() and changed_entries() == ""
    expect whose(ask(east, "12-3", "淑英", "淑贞")) == the_clans
  })
}

test "new wording for one side frees the other, which is done if it's printed" {
  with_two_clauses((_, a, b) => {
    send_entry(2, "德明，配李氏。女一：淑英。")

    // Not even that happens if the wording is refused.
    expect is_refused(reword(editor(), [b], "淑贞。>淑贞。葬东山。"), 409, "wording_not_found")
    expect statuses() == "waiting waiting"

    made = reword(editor(), [b], "淑英。>淑英。葬东山。").int_at("new_correction")
    expect (status_of(a), status_of(made)) == ("done", "pending")
    send_entry(3, "德明，配李氏。女一：淑英。葬东山。")
    expect is_ready()
  })
}

test "new wording for a disputed son leaves the next name whole" {
  (wording, right) = each(
    ("文荣、>文容、", "生子三：文富、文容、文华。"),
    ("文荣>文容", "生子三：文富、文容、文华。"),
    ("文荣、>文荣、文容、", "生子三：文富、文荣、文容、文华。"),
  )
  (rong, other_rong) = ("文富、文华>文富、文荣、文华", "文富、文华>文富、文容、文华")
  with_two_sides(two_sons, two_sons, rong, other_rong, (_, a, b) => {
    expect statuses() == "waiting waiting"
    send_entry(2, "生子三：文富、文荣、文华。")
    made = reword(editor(), [a, b], wording).int_at("new_correction")
    send_entry(3, right)
    expect status_of(made) == "done" and agreed_text() == right and is_ready()
  })
}
