// A ruling that keeps corrections cuts back their quotations, so that they no longer conflict.
import json
import keys
import random
import server/scenarios
import ../correction { Request, Status }
import ../entry {
  Entry, after_proof, ask_for, ask_in, changes_in, done_in, entry_with, expect_places_are_kept,
  in_either_order, rivals_of, statuses_in,
}
import ../main {
  add_account, ask_as, bill, billed, editor, full_entry, is_ready, rule, send_entry, shown,
  status_of, statuses, test_keys, with_two_sides, with_volume, with_whole_lines, with_wife,
  with_year,
}
import ./drawn { any_edit, any_text }

with scenarios
with Keys, keys.KeyChecks = test_keys()

// ## In one entry

fn wordings_in(entry: Entry) -> Text {
  entry.corrections.map(each => "{each.request.old_wording}>{each.request.replacement}").join(" ")
}

test "a kept correction's quotation stops just short of the nearest other change on each side" {
  var entry = in_either_order("生于光绪三年二月", [
    "生于光绪三年二月>卒于光绪三年二月", "于光绪三年二月>于光绪廿八年二月", "年二月>年六月",
  ])
  entry.keep([0, 1, 2], 1)
  expect wordings_in(entry) == "生于光绪>卒于光绪 于光绪三年>于光绪廿八年 年二月>年六月"
  expect statuses_in(entry) == "pending pending pending"
  expect after_proof(edit entry, "卒于光绪廿八年六月") == "done done done"
    and changes_in(entry) == ""
}

test "corrections to the same place or characters can't both be kept, whatever is printed" {
  var entry = Entry("德明，配李氏。")
  _ = ask_for(edit entry, each("李氏。>李氏。女一。", "配李氏。>配李氏，女一。"))
  if each(false, true) { entry.take_proof("得明，配李氏。", 1) }
  _ = ask_for(
    edit entry,
    if wordings_in(entry).starts_with("李") { "。>。葬东山。" } else { "李氏。>李氏，早卒。" },
  )
  entry.take_proof(
    each("德明，配李氏。", "德明，配李氏。女一。", "德明，配李氏。女一。葬东山。"),
    1,
  )
  expect entry.keep([1, 2], 1) fails :same_place

  var overlapping = in_either_order("光绪三年", ["光绪>同治", each("绪三>武五", "光绪>光某绪")])
  expect overlapping.keep([0, 1], 1) fails :same_place
}

test "a kept correction has to be at its own place, exactly" {
  var entry = in_either_order("生于三年，配李氏，卒于九年", ["三年，配李>五年，配李", "李>季"])
  entry.take_proof(
    each(
      "生于四年，配李氏，卒于九年",
      "生于三年，妃李氏，卒于九年",
      "生于三年，李氏，卒于九年",
      "生于三年，配黎氏，卒于李年",
      "生于三年，配某季氏，卒于九年",
      "",
    ),
    1,
  )
  expect entry.keep([0, 1], 1) fails :wording_not_found
}

test "a cut wording may occur twice once the correction is printed" {
  var entry = in_either_order("生于三年，卒于三年", ["生于三年>生于五年", "生于>诞于"])
  expect entry.keep([0, 1], 1) fails :wording_ambiguous
  entry.take_proof("生于五年，卒于三年", 1)
  entry.keep([0, 1], 1)
  expect statuses_in(entry) == "done pending" and changes_in(entry) == ""
}

test "an extra character beside a kept correction's old wording doesn't keep it open" {
  var entry = in_either_order("三年，配李氏。", ["三年，配李>五年，配李", "李氏>季氏"])
  entry.take_proof("三年，配某李氏。", 1)
  entry.keep([0, 1], 1)
  expect changes_in(entry) == "4:>某"
  expect after_proof(edit entry, each("五年，配某季氏。", "五年，配季氏。")) == "done done"
}

test "a kept addition that the printer has begun is still there to be finished" {
  var entry = in_either_order("配李氏。", ["李氏。>李氏。女一：淑英。", "李>季"])
  entry.take_proof("配李氏。女一：英。", 1)
  entry.keep([0, 1], 1)
  expect changes_in(entry) == "" and ask_in(edit entry, "：英", "：淑英") == 0
  expect after_proof(edit entry, "配季氏。女一：英。") == "partly_done done"
}

test "a kept correction doesn't quote a character whose form another changes" {
  var entry = in_either_order("三年，配李氏", ["三年，配李氏>五年，配李氏", "李氏>李\u{E0100}氏"])
  entry.keep([0, 1], 1)
  expect entry.corrections[0].request.replacement == "五年，配"
  expect after_proof(edit entry, "五年，配李\u{E0100}氏") == "done done"

  var one = in_either_order("配李氏", ["李>季", "李氏>李\u{E0100}氏"])
  expect one.keep([0, 1], 1) fails :same_place
}

test "an addition isn't kept with a correction in whose empty place it was requested" {
  var entry = Entry("德明，女淑英。")
  _ = ask_in(edit entry, "女淑英。", "女贞。")
  entry.take_proof("德明，女。", 1)
  _ = ask_in(edit entry, "女。", "女秀。")
  entry.take_proof(each("德明，女。", "德明，女贞。", "德明，女秀。"), 1)
  expect entry.keep([1, 2], 1) fails :same_place
}

test "corrections side by side are kept, though they were requested in different proofs" {
  var requests: List<Str> = ["绪三年>绪五年", each("光绪>光武", "光绪>光绪帝")]
  if each(false, true) { requests.reverse() }
  var entry = entry_with("德明，光绪三年", requests[..1])
  entry.take_proof("得明，光绪三年", 1)
  _ = ask_for(edit entry, requests[1])
  reign = if requests.has("光绪>光武") { "光武" } else { "光绪帝" }
  entry.take_proof("德明，{each("光绪", reign)}{each("三", "五")}年", 1)
  entry.keep([1, 2], 1)
  expect after_proof(edit entry, "德明，{reign}五年") == "done done" and changes_in(entry) == ""
}

test "two changes that cancel out aren't kept, since no proof could show them" {
  var entry = in_either_order("配李氏。", ["配李氏>配氏", "李氏。>李李氏。"])
  expect entry.keep([0, 1], 1) fails :wording_ambiguous
}

// ## With drawn changes and quotations

// A text cut into pieces, in which a request changes each odd one to what's `wanted` there.
data Line { pieces: List<Text>, wanted: List<Text>, leads: List<Int>, trails: List<Int> }

fn Line.with_made(self, made: [Int]) -> Text {
  List
    .filled_by(@pieces.size, at => {
      if made.has(at) { copy @wanted[at] } else { copy @pieces[at] }
    })
    .join("")
}

// The request for one piece, which quotes only the pieces from `start` to `end`.
fn Line.request(self, at: Int, start: Int, end: Int) -> Request {
  before = Text.from_chars(@pieces[start..at].join("").char_list().last_items(@leads[at]))
  after = Text.from_chars(@pieces[at + 1..end].join("").char_list().first_items(@trails[at]))
  Request { old_wording: before + @pieces[at] + after, replacement: before + @wanted[at] + after }
}

// Requests each change in any order, with its position as its id. It's none unless each has a
// rival among them, and no two change the same place.
fn Line.disputed(self, edit entry: Entry, edit rng: random.Rng) -> List<Int>? {
  ids = List.filled_by(@pieces.size / 2, at => 2 * at + 1)
  var order = copy ids
  rng.shuffle(edit order)
  for id in order {
    request = @request(id, 0, @pieces.size)
    if (request.old_core(), request.new_core()) != (@pieces[id][..], @wanted[id][..]) {
      return none
    }

    if (entry.request(id, request) catch _ { return none }) != id { return none }
    if entry.collation.span_of(id).start != @pieces[..id].join("").size { return none }
  }

  if ids.any(id => not rivals_of(entry, id).any(other => ids.has(other))) { return none }
  if ids[1..].any(id => @pieces[id - 2..id + 1].join("").is_empty()) { return none }
  ids
}

// Whether two requests add wording that would give the same text if it were added at one point.
fn Line.adds_twice_at_one_point(self, ids: [Int]) -> Bool {
  text = @with_made([])
  made = ids.map(id => @request(id, id, id + 1).additions().map(run => {
    at = @pieces[..id].join("").size + run.before.start
    "{text[..at]}{run.after.of(@wanted[id])}{text[at..]}"
  }))

  List.filled_by(text.size + 1, at => at).any(at => {
    text.is_boundary(at)
      and made.count(
        texts => texts.any(each => each.starts_with(text[..at]) and each.ends_with(text[at..]))
      ) > 1
  })
}

// The manuscript may differ from the line, which is then a faulty first proof.
fn Line.first_proof(self, edit rng: random.Rng) -> Entry {
  text = @with_made([])
  var entry = Entry(if rng.below(2) == 0 { any_edit(edit rng, text).made_in(text) } else { text })
  entry.take_proof(text, 1)
  entry
}

// Sends up to two proofs, each with any of the changes made. Returns those that the last has.
fn Line.print_some(self, edit entry: Entry, ids: [Int], edit rng: random.Rng) -> List<Int> {
  var made = List<Int>()
  for _ in 0..rng.below(3) {
    made = ids.filter(_ => rng.below(2) == 0)
    entry.take_proof(@with_made(made), 2)
  }

  made
}

// If it's plain, no character occurs twice.
fn any_line(edit rng: random.Rng, is_plain: Bool) -> Line {
  var unused = List.filled_by(60, at => Char.of(u32(0x4E00 + at)) else panic("it's a character"))
  var line = Line { pieces: [], wanted: [], leads: [], trails: [] }
  for at in 0..5 + 2 * rng.below(3) {
    var texts = List<Text>()
    for _ in 0..2 {
      plain = Text.from_chars(unused.split_off(unused.size - rng.below(4)))
      texts.push(if is_plain { plain } else { any_text(edit rng, 3) })
    }

    line.pieces.push(texts[0])
    line.wanted.push(texts[at % 2])
    line.leads.push(rng.below(9))
    line.trails.push(rng.below(9))
  }

  line
}

test "kept corrections are cut short of each other, and are done if they're printed" (seed: Int) {
  var rng = random.new(seed)
  for _ in 0..10 {
    line = any_line(edit rng, is_plain: true)
    var entry = line.first_proof(edit rng)
    ids = line.disputed(edit entry, edit rng) else continue
    made = line.print_some(edit entry, ids, edit rng)
    before = copy entry

    // A proof without the entry closes no deletion, unless they delete all of the agreed text.
    is_faulty = entry.collation.agreed() != line.with_made([])
    if is_faulty and [made, ids].any(some_ids => line.with_made(some_ids).is_empty()) { continue }

    quotes_nothing =
      ids.any(id => not made.has(id) and line.request(id, id - 1, id + 2).old_wording.is_empty())
    if quotes_nothing and not entry.printed.is_empty() {
      expect entry.keep(ids, 2) fails :wording_ambiguous
      expect entry == before
      continue
    }

    entry.keep(ids, 2)
    for at, each in entry.corrections {
      expect each.request == line.request(each.id, each.id - 1, each.id + 2)
      expect each.cause == before.corrections[at].cause
      expect (each.status, each.worked_in)
        == if made.has(each.id) { (Status.done, some(2)) } else { (Status.pending, none) }
    }

    if made.is_empty() { expect entry.collation.agreed() == before.collation.agreed() }
    entry.take_proof(line.with_made(ids), 3)
    expect done_in(entry).sorted() == ids
    if before.collation.agreed() == line.with_made([]) { expect changes_in(entry) == "" }
  }
}

test "a proof with all the kept changes closes them all, among any characters" (seed: Int) {
  var rng = random.new(seed)
  for _ in 0..40 {
    line = any_line(edit rng, is_plain: false)
    var entry = line.first_proof(edit rng)
    is_faulty = changes_in(entry) != ""
    ids = line.disputed(edit entry, edit rng) else continue
    _ = line.print_some(edit entry, ids, edit rng)
    if line.adds_twice_at_one_point(ids) {
      expect entry.keep(ids, 2) fails :same_place
      continue
    }

    entry.keep(ids, 2) catch :wording_ambiguous { continue }
    expect_places_are_kept(entry)
    entry.take_proof(line.with_made(ids), 3)
    expect done_in(entry).sorted() == ids
    if not is_faulty { expect changes_in(entry) == "" }
  }
}

// ## Through the server

fn wordings_of(id: Int) -> Text {
  found = editor().get("/corrections/{id}")
  "{found.text_at("old_wording")}>{found.text_at("replacement")}"
}

const with_both: Str = "德明，生于光绪五年，配季氏，葬东山。"
const year_cut: Str = "德明，生于光绪三年，配>德明，生于光绪五年，配"
const wife_cut: Str = "年，配李氏，葬东山。>年，配季氏，葬东山。"

test "two requests that quote a whole line are both kept, and go their own ways" {
  with_whole_lines((east, a, b) => {
    ruling = rule(editor(), [a, b])
    named = [(a, with_year), (b, with_wife)].sorted_by(each => each.0).map(((id, replacement)) => {
      json.object()
        .put("id", id)
        .put("old_wording", full_entry)
        .put("replacement", replacement)
        .finish()
    })

    expect ruling.status() == 201
    expect ruling.body
      == `{"id":1,"volume_id":1,"entry":"12-3","round":1,"ruled_by":1,"note":"两房都对",`
        + `"new_correction":null,"corrections":[`
        + "{named.join(",")}]}"
    expect east.get("/volumes/1/rulings").json_at("items.0") == ruling.body
    expect (wordings_of(a), wordings_of(b)) == (year_cut, wife_cut)
    expect statuses() == "pending pending"
    expect [a, b].map(id => shown(id, "requested_by")) == ["2", "4"]
    expect [a, b].map(id => shown(id, "rulings")) == ["[1]", "[1]"]

    send_entry(2, with_year)
    expect (status_of(a), status_of(b)) == ("done", "missed")
    send_entry(3, with_both)
    expect is_ready() and billed(3, [a, b]) == "rework alteration 5.00 5.00"
  })
}

test "kept corrections still wait for a rival that isn't named" {
  with_whole_lines((east, a, b) => {
    third = ask_as(east, "李氏>黎氏")
    expect rule(editor(), [a, b]).status() == 201
    expect (wordings_of(a), wordings_of(b)) == (year_cut, wife_cut)
    expect statuses() == "waiting waiting waiting" and shown(third, "rulings") == "[]"
    expect [a, b].all(id => shown(id, "conflicts_with") == "[{third}]")

    _ = editor().post("/corrections/{third}/reject", "")
    send_entry(2, with_both)
    expect is_ready()
  })
}

test "kept corrections that the proof has are done at once" {
  with_whole_lines((_, a, b) => {
    send_entry(2, with_both)
    expect rule(editor(), [a, b]).int_at("round") == 2
    expect statuses() == "done done" and is_ready()
    expect billed(2, [a, b]) == "alteration alteration 10.00 0.00"
  })
}

test "a kept correction that's done stays done, and isn't charged again" {
  with_volume(["12-3={full_entry}"], (east, press) => {
    send_entry(1, full_entry)
    a = ask_as(east, "{full_entry}>{with_year}")
    send_entry(2, with_year)
    expect billed(2, [a]) == "alteration 5.00 0.00"
    b = ask_as(add_account("west", "branch"), "李氏>季氏")
    expect statuses() == "done waiting"

    expect rule(editor(), [b, a]).status() == 201
    expect statuses() == "done pending"
    expect (wordings_of(a), wordings_of(b)) == (year_cut, "李氏>季氏")
    expect bill(press, "again", 2, [a], "5").text_at("lines.0.reason") == "already_charged"
    send_entry(3, with_both)
    expect is_ready()
    send_entry(4, with_wife)
    expect statuses() == "missed done" and shown(a, "reopened") == "true"
  })
}

test "an alteration and the mend of a misprint that it quotes are kept, with their own payers" {
  misprinted = "德明，生于光诸三年，配李氏，葬东山。"
  with_two_sides(full_entry, misprinted, "光诸三年>光诸五年", "光诸>光绪", (_, a, b) => {
    expect rule(editor(), [a, b]).status() == 201
    expect (wordings_of(a), wordings_of(b)) == ("三年>五年", "光诸>光绪")
    send_entry(2, with_year)
    expect statuses() == "done done" and is_ready()
    expect billed(2, [a, b]) == "alteration printer_error 5.00 5.00"
  })
}
