// Tests write a request as "old>new".
pub fn request_of(written: Str) -> Request {
  (old_wording, replacement) = written.cut('>')
  Request { old_wording, replacement: replacement else panic("a request has a >") }
}

fn cores(old_wording: Str, replacement: Str) -> Text {
  request = Request { old_wording, replacement }
  "{request.old_core()}>{request.new_core()}"
}

expect cores("光绪三年", "光绪五年") == "三>五"
expect cores("王明", "王明德") == ">德"
expect cores("生生于", "生于") == "生>"
expect cores("丁", "七") == "丁>七"  // These begin with the same bytes.

// The core is between the bars.
fn Correction.read(edit self, proof_text: Str, round: Round) -> Status {
  parts = proof_text.split('|').list()
  core = Span { start: parts[0].size, end: parts[0].size + parts[1].size }
  @check(parts.join(""), core, :place_alone, round)
  @status
}

fn year() -> Correction {
  Correction(1, Request { old_wording: "三年二月", replacement: "五年六月" }, :alteration)
}

test "a correction is done only with exactly the requested characters" {
  var correction = year()
  expect correction.read("光绪|五年六|月", 1) == :done
  expect correction.read("光绪|三年二|月", 1) == :missed
  expect correction.read("光绪|五年二|月", 1) == :partly_done
  expect correction.read("光绪|五年六六|月", 1) == :partly_done
  expect correction.read("光绪|五年六|日", 1) == :partly_done
  expect correction.read("光绪|五年六|月\u{E0100}", 1) == :partly_done
  expect correction.read("光绪|三年二|月，卒于五年六月", 1) == :missed
  expect correction.read("||", 1) == :missed
}

test "a correction reopens, and remembers when it was first worked on" {
  var correction = year()
  expect correction.read("|三年二|月", 1) == :missed and correction.worked_in is none
  expect correction.read("|五年二|月", 2) == :partly_done and not correction.is_reopened()
  expect correction.read("|五年六|月", 3) == :done and not correction.is_reopened()
  expect correction.read("|三年二|月", 4) == :missed and correction.is_reopened()
  expect correction.worked_in == 2
}
