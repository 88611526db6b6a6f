// A request has to name one place in the latest proof, and isn't taken twice.
import keys
import server/scenarios
import ../entry { Entry, after_proof, ask_in, entry_with, max_chars, max_corrections }
import ../main {
  ask, ask_as, column, editor, full_entry, is_refused, send_entry, statuses, test_keys,
  with_first_proof, with_volume,
}

with scenarios
with Keys, keys.KeyChecks = test_keys()

// ## In one entry

test "a request has to name one place in the latest proof, and change it" {
  var entry = Entry("王明德，子王明，女一一一")
  expect ask_in(edit entry, "李", "季") fails :wording_not_found
  expect ask_in(edit entry, "王明", "王鸣") fails :wording_ambiguous
  expect ask_in(edit entry, "一一", "二") fails :wording_ambiguous
  expect ask_in(edit entry, "", "清") fails :wording_ambiguous
  expect ask_in(edit entry, "德", "德") fails :no_change
  expect ask_in(edit entry, "德，", "明德，") fails :already_printed
  expect ask_in(edit entry, "子王明", "子王鸣") == 1
}

test "an entry has room for only so much" {
  var entry = entry_with("甲乙", ["甲>{"丙".repeat(max_chars - 2)}"])
  expect ask_in(edit entry, "乙", "丁丁丁") fails :entry_too_long
  expect ask_in(edit entry, "乙", "丁丁") == 2

  var disputed = Entry("甲")
  for n in 0..max_corrections { _ = ask_in(edit disputed, "甲", "{n}") }
  expect ask_in(edit disputed, "甲", "乙") fails :too_many_corrections
}

test "a request for the same result is the same correction, however it's quoted" {
  var entry = entry_with("王明生于光绪", ["王明>王鸣"])
  expect ask_in(edit entry, "明生", "鸣生") == 1
  expect after_proof(edit entry, "王鸡生于光绪") == "partly_done"
  expect ask_in(edit entry, "鸡", "鸣") == 1
}

// ## Through the server

test "a branch requests a correction, and the printer can only read it" {
  with_volume(["1=王明，子王明德"], (east, press) => {
    expect ask(press, "1", "德", "得").status() == 403
    added = ask(east, "1", "德", "得")
    expect added.status() == 201 and added.int_at("requested_by") == 2
    expect press.get("/corrections/{added.int_at("id")}").body == added.body
    expect press.get("/volumes/1/corrections?open=true").text_at("items.0.replacement") == "得"

    repeat = ask(editor(), "1", "明德", "明得")
    expect repeat.status() == 200 and repeat.body == added.body

    expect is_refused(ask(east, "1", "王明", "王鸣"), 409, "wording_ambiguous")
    expect is_refused(ask(east, "2", "王明", "王鸣"), 409, "wording_not_found")
    expect is_refused(ask(east, "1", "子", "子"), 400, "no_change")
    expect ask(east, "2", "", "王新").status() == 201
    expect statuses() == "pending pending"
  })
}

test "the list of corrections can have just the open ones, or just the others" {
  with_first_proof(full_entry, full_entry, () => {
    for written in ["德明>德鸣", "三年>五年", "李氏>季氏", "李氏>黎氏"] {
      _ = ask_as(editor(), written)
    }

    send_entry(2, "德鸣，生于光绪三年，配李氏，葬东山。")
    listed = ["open=true", "open=false", "open=true&status=waiting"].map(
      query => column(editor().get("/volumes/1/corrections?{query}"), "items", "replacement")
    )
    expect listed == ["五年", "德鸣 季氏 黎氏", ""]
  })
}
