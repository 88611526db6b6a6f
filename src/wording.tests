expect places("王明生子王明德", "王明") == [0, 12]
expect places("一一一", "一一") == [0, 3]
expect places("", "") == [0]
expect places("王", "") == [0, 3]

test "another form of a character isn't that character" {
  expect places("李\u{FA19}", "李\u{795E}").is_empty()  // Normalizing would make these the same.
  expect places("王邊\u{E0101}", "王邊").is_empty()
  expect places("王邊\u{FE00}", "王邊").is_empty()
  expect places("王邊\u{E0101}", "王邊\u{E0101}") == [0]
}

fn shown(before: Str, after: Str) -> List<Text> {
  differences(before, after).map(run => "{run.before.of(before)}>{run.after.of(after)}")
}

expect shown("王明生于光绪三年", "王鸣生于光绪年卒") == ["明>鸣", "三>", ">卒"]
expect shown("𠮷田", "吉田") == ["𠮷>吉"]
expect shown("王明", "") == ["王明>"]

test "the differences turn one text into the other" (before: Text, after: Text) {
  var rebuilt = "", done = 0
  for run in differences(before, after) {
    rebuilt += "{before[done..run.before.start]}{run.after.of(after)}"
    done = run.before.end
  }

  expect "{rebuilt}{before[done..]}" == after
}

test merged {
  "王明生于", "王鸣生于", "王明生" => "王鸣生"
  "字子厚", "", "字厚"             => ""
  "英", "淑英", "淑英女"           => "淑英女"
  "", "女淑英", "女英"             => "女淑英"
  "", "适张门", "生子"             => "适张门生子适张门"
}

fn edges(before: Str, after: Str) -> Text {
  [difference_at_start(before, after), difference_at_end(before, after)]
    .map(run => "{run.before.of(before)}>{run.after.of(after)}")
    .join(" ")
}

test edges {
  "王明生于", "玉明生"   => "王>玉 于>"
  "王明生于", "王鸣生于" => "> >"
  "〇〇", "〇"           => "〇> 〇>"
}

expect shared_span("女一：淑英。", "一英") == Span { start: 3, end: 15 }
expect shared_span("女一", "子二") is none
expect shared_span("二二", "二") is some(span) and span.of("二二") == "二"
