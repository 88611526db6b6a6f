// Its corrections are numbered from 1.
fn Entry.ask(edit self, old_wording: Str, replacement: Str) -> Int {
  id = (@corrections.last()?.id else 0) + 1
  @request(id, Request { old_wording, replacement })
}

fn Entry.statuses(self) -> Text { @corrections.map(each => each.status.name).join(" ") }

fn Entry.after(edit self, proof_text: Str) -> Text {
  @take_proof(proof_text, 1)
  @statuses()
}

// Each request is written "old>new".
fn entry_with(manuscript: Str, requests: [Str]) -> Entry {
  var entry = Entry(manuscript)
  for request in requests {
    (old_wording, replacement) = request.cut('>')
    _ = entry.ask(old_wording, replacement else panic("a request has a >"))
  }

  entry
}

// ## Requests

test "a request has to name one place in the latest proof, and change it" {
  var entry = Entry("王明德，子王明，女一一一")
  expect entry.ask("李", "季") fails :wording_not_found
  expect entry.ask("王明", "王鸣") fails :wording_ambiguous
  expect entry.ask("一一", "二") fails :wording_ambiguous
  expect entry.ask("", "清") fails :wording_ambiguous
  expect entry.ask("德", "德") fails :no_change
  expect entry.ask("德，", "明德，") fails :already_printed
  expect entry.ask("子王明", "子王鸣") == 1
}

test "an entry has room for only so much" {
  var entry = entry_with("甲乙", ["甲>{"丙".repeat(max_chars - 2)}"])
  expect entry.ask("乙", "丁丁丁") fails :entry_too_long
  expect entry.ask("乙", "丁丁") == 2

  var disputed = Entry("甲")
  for n in 0..max_corrections { _ = disputed.ask("甲", "{n}") }
  expect disputed.ask("甲", "乙") fails :too_many_corrections
}

test "a request for the same result is the same correction, however it's quoted" {
  var entry = entry_with("王明生于光绪", ["王明>王鸣"])
  expect entry.ask("明生", "鸣生") == 1
  expect entry.after("王鸡生于光绪") == "partly_done"
  expect entry.ask("鸡", "鸣") == 1
}

// ## Proofs

test "each of an entry's corrections gets its own status" {
  var entry = entry_with("王明生于光绪三年二月", ["明>鸣", "光绪>同治", "二月>六月"])
  expect entry.statuses() == "pending pending pending"
  expect entry.after("王鸣生于同绪三年二月") == "done partly_done missed"
  expect entry.after("王明生于同治三年六月") == "missed done done"
  expect entry.corrections.map(each => each.is_reopened()) == [true, false, false]
}

test "the old wording may be part of the replacement, or hold it" {
  var entry = entry_with("王明，配李氏女", ["王明>王明德", "李氏女>李氏"])
  expect entry.after("王明，配李氏女") == "missed missed"
  expect entry.after("王明德德，配李氏妇") == "partly_done partly_done"
  expect entry.after("王明德，配李氏") == "done done"
  expect entry.after("王明，配李氏女") == "missed missed"
}

test "the replacement doesn't count in another place" {
  var entry = entry_with("生于三年，卒于九年", ["三年>五年"])
  expect entry.after("生于三年，卒于五年") == "missed"
}

test "a whole entry can be added, dropped by mistake, and deleted" {
  var entry = entry_with("", [">王明"])
  expect entry.after("王明") == "done"
  expect entry.after("") == "missed"
  expect entry.after("王明") == "done"

  var doubled = entry_with("王明", ["王明>"])
  expect doubled.after("王明") == "missed" and doubled.after("") == "done"
}

// ## Conflicts

fn statuses_of(requests: [Str]) -> Text { entry_with("王明生于光绪三年", requests).statuses() }

expect statuses_of(["王明>王鸣", "明生>铭生", "三>五"]) == "waiting waiting pending"
expect statuses_of(["王明>王明德", "生于>义生于"]) == "waiting waiting"
expect statuses_of(["光绪>同治", "绪三>绪五"]) == "waiting waiting"
expect statuses_of(["光绪三>同治五", "光绪>光某绪"]) == "waiting waiting"
expect statuses_of(["明生于>鸣生于", "生于光绪>生于同治"]) == "pending pending"
expect statuses_of(["光>同", "绪>治"]) == "pending pending"

test "no proof settles a conflict" {
  var entry = entry_with("王明生", ["明>鸣", "明>铭"])
  expect entry.after(each("王鸣生", "王铭生", "王明生", "")) == "waiting waiting"
  expect entry.collation.agreed() == "王明生"
}

test "a request to undo a correction waits, and so does that one once it's lost" {
  var entry = entry_with("王明生于光绪", ["王明>王鸣"])
  expect entry.after("王鸣生于光绪") == "done"
  _ = entry.ask("王鸣生于光绪", "王鸣生于同治")  // This leaves it alone.
  expect entry.statuses() == "done pending"
  expect entry.after("王鸣生于同治") == "done done"

  _ = entry.ask("鸣", "明")
  expect entry.after("王鸣生于同治") == "done done waiting"
  expect entry.after("王明生于同治") == "waiting waiting waiting"
}

test "mending a character that another request quotes isn't a conflict" {
  var entry = entry_with("生于光绪三年", ["光绪三年>光绪五年"])
  expect entry.after("生于光诸五年") == "partly_done"
  _ = entry.ask("诸", "绪")
  expect entry.after("生于光绪五年") == "done done"
}

// ## An editor's decisions

fn shown(corrections: [Correction]) -> Text {
  corrections.map(each => "{each.id} {each.status}").join(", ")
}

test "upholding one request supersedes its rivals, and frees those that only waited for them" {
  var entry = entry_with("生于光绪三年", ["光>同", "光绪三>宣统元", "三>五"])
  expect shown(entry.uphold(1, 0)) == "2 superseded"
  expect shown(entry.corrections) == "1 pending, 3 pending"
  expect entry.uphold(1, 0) fails :no_conflict
  expect entry.uphold(2, 0) fails :already_decided
  expect entry.after("生于同绪五年") == "done done" and entry.changes() == ""
}

test "rejecting one of three rivals leaves two waiting" {
  var entry = entry_with("王明", ["明>鸣", "明>铭", "明>名"])
  expect shown(entry.reject(1, 0)) == "1 rejected" and entry.statuses() == "waiting waiting"
  _ = entry.reject(2, 0)
  expect entry.statuses() == "pending"
}

test "a request that the proof already has is done once it's upheld" {
  var entry = entry_with("王明生", ["明>鸣", "明>铭"])
  _ = entry.after("王鸣生")
  _ = entry.uphold(1, 1)
  expect entry.statuses() == "done" and entry.changes() == ""
  expect entry.reject(1, 1) fails :already_done
}

test "what a superseded correction did is still the clan's wording" {
  var entry = entry_with("光绪三年", ["光绪三年>光绪五年"])
  _ = entry.after("光绪五年")
  _ = entry.ask("光绪", "同治")
  expect shown(entry.uphold(2, 1)) == "1 superseded"
  expect entry.after("同治三年") == "done" and entry.changes() == "2:五>三"
}

test "a request to put back a dropped entry leaves nothing over" {
  var entry = entry_with("王明生于光绪", ["明>鸣"])
  for text in ["王鸣生于光绪", ""] { _ = entry.after(text) }
  _ = entry.uphold(entry.ask("", "王鸣生于光绪"), 1)
  expect entry.after("王鸣生于光绪") == "done" and entry.changes() == ""
}

// ## Unrequested changes

fn Entry.changes(self) -> Text {
  @unrequested_changes().map(each => "{each.at}:{each.agreed}>{each.printed}").join(" ")
}

test "an unrequested change is reported in every proof until it's undone" {
  var entry = entry_with("王明生于光绪三年", ["三>五"])
  expect entry.after("玉明生于光绪五年卒") == "done" and entry.changes() == "0:王>玉 8:>卒"
  expect entry.after("玉明生于光绪四年") == "partly_done" and entry.changes() == "0:王>玉"
  expect entry.after("王明生于光绪五年") == "done" and entry.changes() == ""
}

test "a change isn't reported twice once its mend is requested" {
  var entry = Entry("王明德")
  _ = entry.after("王明")
  expect entry.changes() == "2:德>"
  _ = entry.ask("王明", "王明德")
  expect entry.changes() == ""
  expect entry.after("王明德") == "done" and entry.changes() == ""
}

test "quoting a printer's error doesn't make it the clan's wording" {
  var entry = Entry("光绪三年二月")
  _ = entry.after("光绪三牛二月")
  _ = entry.ask("光绪三牛二月", "同治三牛五月")
  expect entry.after("同治三牛五月") == "done" and entry.changes() == "3:年>牛"
}

test "working in a request that waits is an unrequested change" {
  var entry = entry_with("王明生", ["明>鸣", "明>铭"])
  _ = entry.after("王鸣生")
  expect entry.changes() == "1:明>鸣"
}

test "an editor accepts one change, and then undoing it is a change" {
  var entry = Entry("王明生于光绪")
  _ = entry.after("玉明生於光绪")
  expect entry.accept(Change { at: 3, agreed: "于", printed: "与" }) fails :no_such_change
  entry.accept(Change { at: 3, agreed: "于", printed: "於" })
  expect entry.changes() == "0:王>玉"
  _ = entry.after("王明生于光绪")
  expect entry.changes() == "3:於>于"
}

// ## Causes

fn Entry.cause_of(edit self, old_wording: Str, replacement: Str) -> cause.Cause {
  id = @ask(old_wording, replacement)
  (@corrections.first_where(each => each.id == id) else panic("it was added")).cause
}

test "a printer's error stays the printer's, however many proofs it survives" {
  var entry = entry_with("王明生于光绪三年", ["三>五"])
  for text in ["玉明生于光绪三年", "玉明生于光绪五年", "玉明生于光绪五年"] { _ = entry.after(text) }
  expect entry.cause_of("玉", "王") == :printer_error
  expect entry.cause_of("五", "三") == :alteration  // The clan changes its mind.
}

test "an error that a closed correction quoted is still the printer's" {
  var entry = Entry("光绪三年二月")
  _ = entry.after("光绪三牛二月")
  expect entry.cause_of("光绪三牛二月", "同治三牛五月") == :alteration
  _ = entry.after("同治三牛五月")
  expect entry.cause_of("牛", "年") == :printer_error
}

test "a change that an editor accepted is the clan's to undo" {
  var entry = Entry("生于")
  _ = entry.after("生於")
  entry.accept(Change { at: 1, agreed: "于", printed: "於" })
  expect entry.cause_of("於", "于") == :alteration
}
