// An editor upholds or rejects a request, and one that this frees is done if it's printed.
import keys
import random
import tasks
import server/scenarios
import ../correction { Correction }
import ../entry { Entry, after_proof, ask_for, ask_in, changes_in, entry_with, statuses_in }
import ../main {
  add_account, ask, billed, burial, changed_entries, couple, daughter, editor, is_ready, is_refused,
  send_proof, status_of, statuses, test_keys, totals, upheld, with_rivals, with_volume,
}
import ./drawn { Dispute, any_dispute, any_edit, ask_anything, disputed, free_disputed, misprinted }

with scenarios
with Keys, keys.KeyChecks = test_keys()

// ## Upholding and rejecting

fn ids_and_statuses(corrections: [Correction]) -> Text {
  corrections.map(each => "{each.id} {each.status}").join(", ")
}

test "upholding one request supersedes its rivals, and frees those that only waited for them" {
  var entry = entry_with("生于光绪三年", ["光>同", "光绪三>宣统元", "三>五"])
  expect ids_and_statuses(entry.uphold(1, 0)) == "2 superseded"
  expect ids_and_statuses(entry.corrections) == "1 pending, 3 pending"
  expect entry.uphold(1, 0) fails :no_conflict
  expect entry.uphold(2, 0) fails :already_decided
  expect after_proof(edit entry, "生于同绪五年") == "done done" and changes_in(entry) == ""
}

test "rejecting one of three rivals leaves two waiting" {
  var entry = entry_with("王明", ["明>鸣", "明>铭", "明>名"])
  expect ids_and_statuses(entry.reject(1, 0)) == "1 rejected"
    and statuses_in(entry) == "waiting waiting"
  _ = entry.reject(2, 0)
  expect statuses_in(entry) == "pending"
}

test "a request that the proof already has is done once it's upheld" {
  var entry = entry_with("王明生", ["明>鸣", "明>铭"])
  entry.take_proof("王鸣生", 1)
  _ = entry.uphold(1, 1)
  expect statuses_in(entry) == "done" and changes_in(entry) == ""
  expect entry.reject(1, 1) fails :already_done
}

test "what a superseded correction did is still the clan's wording" {
  var entry = entry_with("光绪三年", ["光绪三年>光绪五年"])
  entry.take_proof("光绪五年", 1)
  _ = ask_in(edit entry, "光绪", "同治")
  expect ids_and_statuses(entry.uphold(2, 1)) == "1 superseded"
  expect after_proof(edit entry, "同治三年") == "done" and changes_in(entry) == "2:五>三"
}

test "an upheld request takes all of the place that it shared with a rival" {
  var lost = entry_with("子一", ["一>三四五"])
  for text in ["子三四五", "子一"] { lost.take_proof(text, 1) }
  _ = lost.uphold(ask_in(edit lost, "一", "二"), 1)
  expect after_proof(edit lost, "子二") == "done" and changes_in(lost) == ""

  var disputed = entry_with("名铭德，", ["铭德>鸣", "铭德>明"])
  for text in ["名明，", "名铭德，"] { disputed.take_proof(text, 1) }
  _ = disputed.uphold(2, 1)
  expect after_proof(edit disputed, "名铭德，") == "missed"
}

test "a request to put back a dropped entry leaves nothing over" {
  var entry = entry_with("王明生于光绪", ["明>鸣"])
  for text in ["王鸣生于光绪", ""] { entry.take_proof(text, 1) }
  _ = entry.uphold(ask_in(edit entry, "", "王鸣生于光绪"), 1)
  expect after_proof(edit entry, "王鸣生于光绪") == "done" and changes_in(entry) == ""
}

test "only an editor settles a conflict" {
  with_volume(["1=王明"], (east, press) => {
    for name in ["鸣", "铭", "名"] { _ = ask(east, "1", "明", name) }
    expect send_proof(press, 1, ["1=王铭"]).int_at("waiting") == 3
    for client in [east, press] {
      expect client.post("/corrections/1/{each("uphold", "reject")}", "").status() == 403
    }

    expect editor().post("/corrections/3/reject", "").text_at("status") == "rejected"
    expect editor().post("/corrections/1/uphold", "").text_at("status") == "pending"
    expect is_refused(editor().post("/corrections/2/uphold", ""), 409, "already_decided")
    expect totals(send_proof(press, 2, ["1=王鸣"])) == [1, 0, 0, 0, 0]
    expect statuses() == "done superseded rejected"
  })
}

test "when two editors uphold rivals at once, only one does" {
  with_volume(["1=王明"], (east, _) => {
    for name in ["鸣", "铭"] { _ = ask(east, "1", "明", name) }
    editors = [editor(), add_account("wen", "editor")]
    replies =
      tasks.map_index(2, at => editors[at].post("/corrections/{at + 1}/uphold", "").status())
    expect replies.sorted() == [200, 409]
    expect statuses() == if replies[0] == 200 { "pending superseded" } else { "superseded pending" }
  })
}

// ## A request that's freed from waiting

test "a freed request is done if the proof is just what it asked for, whatever came before" (
  seed: Int,
) {
  var rng = random.new(seed)
  for _ in 0..20 {
    is_after_misprint = rng.below(2) == 0
    Dispute { entry: waiting, right, .. } = any_dispute(edit rng, is_after_misprint)
    var entry = copy waiting
    for _ in 0..rng.below(3) {
      entry.take_proof(if rng.below(4) == 0 { "" } else { misprinted(entry, edit rng) }, 2)
    }

    entry.take_proof(right, 3)
    free_disputed(edit entry, edit rng, 3)
    expect disputed(entry).status == :done and disputed(entry).worked_in == 3
    if not is_after_misprint {
      expect entry.collation.agreed() == right and changes_in(entry) == ""
    }

    expect after_proof(edit entry, right) == "done"
  }
}

// After an earlier misprint, a wrong proof can often be read in two ways that are just as good. So
// the next test tries those on plain wording.
test "a freed request is judged as if it had never had a rival" (seed: Int) {
  var rng = random.new(seed)
  for _ in 0..20 {
    Dispute { entry: waiting, alone: unopposed, right } =
      any_dispute(edit rng, is_after_misprint: false)
    var entry = copy waiting, alone = copy unopposed
    text = if rng.below(2) == 0 {
      misprinted(entry, edit rng)
    } else {
      any_edit(edit rng, right).made_in(right)
    }

    entry.take_proof(text, 2)
    free_disputed(edit entry, edit rng, 2)
    expect statuses_in(entry)
      == if after_proof(edit alone, text) == "done" { "done" } else { "pending" }
    expect after_proof(edit entry, text) == statuses_in(alone)
  }
}

test "extra characters beside a freed request count against it, unless they were there first" {
  var requests: List<Str> = [
    "李氏。>李氏。女一。",
    each("李氏。>李氏。葬东山。", "。>，", "李氏。>季"),
  ]
  if each(false, true) { requests.reverse() }
  var entry = Entry("德明，配李氏。")
  is_there_first = each(false, true)
  if is_there_first { entry.take_proof("德明，配李氏。某某", 1) }
  ids = requests.map(written => ask_for(edit entry, written))

  // Another correction closes in the meantime.
  _ = ask_in(edit entry, "德明", "德明，字子厚")
  entry.take_proof("德明，字子厚，配李氏。女一。某某", 1)
  _ = entry.uphold(ids[requests.find("李氏。>李氏。女一。") else panic("it's there")], 1)
  expect (statuses_in(entry), changes_in(entry))
    == if is_there_first { ("done done", "14:>某某") } else { ("pending done", "") }
}

test "a freed request gets its characters back from the correction beside it" {
  var requests: List<Str> = ["三>廿八", "三>九", "绪>绪皇帝"]
  if each(false, true) { requests.reverse() }
  var entry = entry_with("光绪三年", requests)
  (text, beside) = each(("光绪廿八年", "missed"), ("光绪皇帝廿八年", "done"))
  entry.take_proof(text, 1)
  year = if requests[0] == "三>廿八" { 1 } else { 3 }
  _ = entry.uphold(year, 1)
  expect entry.corrections.any(each => each.id == year and each.status == :done)
  entry.take_proof(text, 1)
  expect entry.corrections.map(each => each.status.name).sorted() == ["done", beside]
}

// If one of those closes, repeated characters have made the text its own just as much.
test "a freed request is done if the proof has it, whatever else is requested" (seed: Int) {
  var rng = random.new(seed)
  for _ in 0..20 {
    Dispute { entry: waiting, right, .. } = any_dispute(edit rng, is_after_misprint: false)
    var entry = copy waiting
    for id in 10..13 { ask_anything(edit entry, edit rng, id) }
    entry.take_proof(right, 2)
    free_disputed(edit entry, edit rng, 2)
    expect disputed(entry).status == :done or entry.corrections.any(each => each.status == :done)
  }
}

test "no request that comes after the proof keeps a freed one open" (seed: Int) {
  var rng = random.new(seed)
  for _ in 0..20 {
    Dispute { entry: waiting, right, .. } = any_dispute(edit rng, is_after_misprint: false)
    var entry = copy waiting
    entry.take_proof(right, 2)
    if disputed(entry).rivals.size > 1 and rng.below(2) == 0 {
      _ = entry.reject(disputed(entry).rivals[0], 2)
    }

    for id in 10..12 { ask_anything(edit entry, edit rng, id) }
    free_disputed(edit entry, edit rng, 2)
    expect disputed(entry).status == :done
  }
}

test "a correction that was lost while it had a rival is done again, from its first round" {
  var entry = entry_with("德明，配李氏。", ["李氏。>李氏。女一：淑英。"])
  entry.take_proof("德明，配李氏。女一：淑英。", 1)
  _ = ask_for(edit entry, each("李氏。>李氏。葬东山。", "淑英>淑贞", "。女一：淑英。>，"))
  entry.take_proof(each("德明，配李氏。", "德明，配李氏。女一：英。", ""), 2)
  entry.take_proof("德明，配李氏。女一：淑英。", 3)
  expect statuses_in(entry) == "waiting waiting"
  _ = entry.reject(2, 3)
  expect statuses_in(entry) == "done" and changes_in(entry) == ""
  expect entry.corrections[0].worked_in == 1
}

// Another error stays in the entry, so the texts aren't just equal once the mend is printed.
test "a freed mend gives the clan its own text back, whatever its rival took" {
  var requests: List<Str> = [
    each("：。>：淑英。", "：>：淑英", "。葬>淑英。葬"),
    each("：>：淑", "：>：英", "：>：淑贞", "：>：某某某", "：。>，"),
  ]
  if each(false, true) { requests.reverse() }
  var entry = Entry("德明，女一：淑英。葬东山")
  entry.take_proof("得明，女一：。葬东山", 1)
  ids = requests.map(written => ask_for(edit entry, written))
  mend = ids[requests.find_where(written => written.contains("淑英")) else panic("one is")]
  if each(false, true) { entry.take_proof("得明，女一：淑英。葬东山", 1) }
  _ = entry.uphold(mend, 1)
  expect after_proof(edit entry, "得明，女一：淑英。葬东山") == "done"
  expect entry.collation.agreed() == "德明，女一：淑英。葬东山" and changes_in(entry) == "0:德>得"
}

test "an upheld addition that the proof has is done, and reopens only if it's lost" {
  with_rivals("12-3={couple}", [daughter, burial], (press, ids) => {
    _ = send_proof(press, 2, ["12-3={couple}女一：淑英。"])
    expect statuses() == "waiting waiting"
    expect press.get("/volumes/1/changes").json_at("items.0.changes")
      == `[{"at":7,"agreed":"","printed":"女一：淑英。"}]`

    expect upheld(ids[0]) == "done" and status_of(ids[1]) == "superseded"
    expect press.get("/volumes/1/entries").text_at("items.0.agreed") == "德明，配李氏。女一：淑英。"
    expect changed_entries() == "" and is_ready()
    expect billed(2, [ids[0]]) == "alteration 5.00 0.00"

    _ = send_proof(press, 3, ["12-3={couple}女一：淑英。"])
    expect status_of(ids[0]) == "done"
    _ = send_proof(press, 4, ["12-3={couple}"])
    expect status_of(ids[0]) == "missed"
    expect press.get("/corrections/{ids[0]}").json_at("reopened") == "true"
  })
}

test "an addition that the proof has is done once its last rival is rejected" {
  with_rivals(
    "12-3={couple}",
    [daughter, burial, ("12-3", "李氏。", "李氏。继配王氏。")],
    (press, ids) => {
      _ = send_proof(press, 2, ["12-3={couple}葬东山。"])
      _ = editor().post("/corrections/{ids[0]}/reject", "")
      expect ids.map(id => status_of(id)) == ["rejected", "waiting", "waiting"]
      _ = editor().post("/corrections/{ids[2]}/reject", "")
      expect status_of(ids[1]) == "done" and is_ready()
    },
  )
}

test "an upheld new entry that the proof has is done" {
  with_rivals(
    "12-3={couple}",
    [("12-4", "", "文富，配陈氏。"), ("12-4", "", "文贵，早卒。")],
    (press, ids) => {
      _ = send_proof(press, 2, ["12-3={couple}", "12-4=文富，配陈氏。"])
      expect upheld(ids[0]) == "done" and is_ready()
    },
  )
}

test "an upheld replacement that the proof has is done, though its rival was an addition" {
  rivals = [("12-3", "三年", "廿八年"), ("12-3", "三年", "十三年")]
  with_rivals("12-3=德明，生于光绪三年，配李氏。", rivals, (press, ids) => {
    _ = send_proof(press, 2, ["12-3=德明，生于光绪廿八年，配李氏。"])
    expect upheld(ids[0]) == "done" and changed_entries() == "" and is_ready()
  })
}

test "an upheld addition that's spoiled, or has its rival beside it, is checked like any other" {
  printed = each("12-3={couple}女一：英。", "12-3={couple}女一：淑英。葬东山。")
  with_rivals("12-3={couple}", [daughter, burial], (press, ids) => {
    _ = send_proof(press, 2, [printed])
    expect upheld(ids[0]) == "pending" and not is_ready()
    _ = send_proof(press, 3, [printed])
    expect status_of(ids[0]) == "partly_done"
    _ = send_proof(press, 4, ["12-3={couple}女一：淑英。"])
    expect status_of(ids[0]) == "done" and is_ready()
  })
}

test "an upheld addition is pending if the proof has its rival" {
  with_rivals("12-3={couple}", [daughter, burial], (press, ids) => {
    _ = send_proof(press, 2, ["12-3={couple}女一：淑英。"])
    expect upheld(ids[1]) == "pending" and not is_ready()
    _ = send_proof(press, 3, ["12-3={couple}葬东山。"])
    expect status_of(ids[1]) == "done" and is_ready()
  })
}
