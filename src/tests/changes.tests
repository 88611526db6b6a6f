// A change that nobody requested is listed until it's undone, corrected or accepted.
import keys
import server/scenarios
import ../collation { Change }
import ../entry { Entry, after_proof, ask_in, changes_in, entry_with, statuses_in }
import ../main {
  accept_first, ask, changed_entries, column, editor, is_refused, send_proof, test_keys,
  with_volume,
}

with scenarios
with Keys, keys.KeyChecks = test_keys()

// ## In one entry

test "an unrequested change is reported in every proof until it's undone" {
  var entry = entry_with("王明生于光绪三年", ["三>五"])
  expect after_proof(edit entry, "玉明生于光绪五年卒") == "done"
    and changes_in(entry) == "0:王>玉 8:>卒"
  expect after_proof(edit entry, "玉明生于光绪四年") == "partly_done"
    and changes_in(entry) == "0:王>玉"
  expect after_proof(edit entry, "王明生于光绪五年") == "done" and changes_in(entry) == ""
}

test "a change isn't reported twice once its mend is requested" {
  var entry = Entry("王明德")
  entry.take_proof("王明", 1)
  expect changes_in(entry) == "2:德>"
  _ = ask_in(edit entry, "王明", "王明德")
  expect changes_in(entry) == ""
  expect after_proof(edit entry, "王明德") == "done" and changes_in(entry) == ""
}

test "quoting a printer's error doesn't make it the clan's wording" {
  var entry = Entry("光绪三年二月")
  entry.take_proof("光绪三牛二月", 1)
  _ = ask_in(edit entry, "光绪三牛二月", "同治三牛五月")
  expect after_proof(edit entry, "同治三牛五月") == "done" and changes_in(entry) == "3:年>牛"
}

test "a request doesn't hide what the printer dropped beside it" {
  var entry = Entry("王明生于光绪")
  entry.take_proof("王朋", 1)
  _ = ask_in(edit entry, "朋", each("明", "鸣"))
  entry.take_proof("王{entry.corrections[0].request.replacement}", 1)
  expect statuses_in(entry) == "done" and entry.collation.agreed().char_count() == 6
}

test "working in a request that waits is an unrequested change" {
  var entry = entry_with("王明生", ["明>鸣", "明>铭"])
  entry.take_proof("王鸣生", 1)
  expect changes_in(entry) == "1:明>鸣"
}

test "an editor accepts one change, and then undoing it is a change" {
  var entry = Entry("王明生于光绪")
  entry.take_proof("玉明生於光绪", 1)
  expect entry.accept(Change { at: 3, agreed: "于", printed: "与" }) fails :no_such_change
  entry.accept(Change { at: 3, agreed: "于", printed: "於" })
  expect changes_in(entry) == "0:王>玉"
  entry.take_proof("王明生于光绪", 1)
  expect changes_in(entry) == "3:於>于"
}

// ## Through the server

test "a change is listed until it's undone, accepted or covered by a correction" {
  with_volume(["1=生于", "2=王明", "3=王德", "4=王义"], (east, press) => {
    _ = send_proof(press, 1, ["1=生於", "2=玉明", "3=王得", "4=王义"])
    expect changed_entries() == "1 2 3"
    expect press.get("/volumes/1/changes").text_at("items.0.payer") == "printer"
    expect accept_first(east).status() == 403 and accept_first(press).status() == 403
    expect accept_first(editor()).int_at("changes.size") == 0
    _ = ask(east, "2", "玉", "王")
    expect changed_entries() == "3"
    _ = editor().post("/corrections/1/reject", "")
    expect changed_entries() == "2 3"

    _ = send_proof(press, 2, ["1=生於", "2=玉明", "3=王德", "4=王义"])
    expect changed_entries() == "2"
    gone = `{"entry":"3","change":{"at":1,"agreed":"德","printed":"得"}}`
    expect is_refused(editor().post("/volumes/1/changes/accept", gone), 409, "no_such_change")
  })
}

test "the list of changes comes in pages, which skip the entries that have none" {
  with_volume(["1=配李氏。", "2=配李氏。", "3=配李氏。", "4=配李氏。"], (east, press) => {
    _ = send_proof(press, 1, ["1=配季氏。", "2=配李氏。", "3=配季氏。", "4=配季氏。"])
    first = east.get("/volumes/1/changes?limit=2")
    expect column(first, "items", "entry") == "1 3"
    last = east.get("/volumes/1/changes?limit=2&after={first.text_at("next")}")
    expect column(last, "items", "entry") == "4" and not last.contains(`"next"`)
  })
}
