fn Collation.shown(self) -> Text {
  @passages
    .map(passage => {
      text = if passage.agreed == passage.printed {
        passage.agreed
      } else {
        "{passage.agreed}/{passage.printed}"
      }

      if passage.marks.is_empty() { text } else { "{passage.marks}{text}" }
    })
    .join(" ")
}

fn printed_as(manuscript: Str, text: Str) -> Collation {
  var collation = Collation(manuscript)
  collation.reprint(text, [])
  collation
}

// Each of the tests' characters takes three bytes.
fn chars(start: Size, end: Size) -> Span { Span { start: 3 * start, end: 3 * end } }

fn Collation.replace(edit self, id: Int, span: Span, replacement: Str) -> Correction {
  request = Request { old_wording: span.of(@printed()), replacement }
  @mark(id, span, request)
  Correction(id, request, :alteration)
}

test "a mark keeps its place while the text around it changes" {
  var collation = Collation("生于光绪三年")
  marked = collation.replace(1, chars(4, 5), "五")
  collation.reprint("王明生于光绪五年", [marked])
  expect collation.shown() == "生于光绪/王明生于光绪 [1]三/五 年"
  expect collation.span_of(1) == chars(6, 7)
}

test "a mark is found again after its entry was dropped" {
  var collation = Collation("生于光绪三年")
  marked = collation.replace(1, chars(4, 5), "五")
  for text in ["", "生于光绪五年"] { collation.reprint(text, [marked]) }
  expect collation.shown() == "生于光绪 [1]三/五 年"
}

test "marks may overlap" {
  var collation = Collation("生于光绪三年")
  _ = collation.replace(1, chars(2, 4), "同治")
  _ = collation.replace(2, chars(3, 5), "宗元")
  expect collation.span_of(1) == chars(2, 4) and collation.span_of(2) == chars(3, 5)
  expect collation.agreed() == "生于光绪三年" and collation.printed() == "生于光绪三年"
}

test "either copy of a phrase that the printer doubled can be the one to go" {
  var collation = printed_as("王明生于光绪", "王明生于生于光绪")
  start = each(2, 4)
  marked = collation.replace(1, chars(start, start + 2), "")
  collation.reprint("王明生于光绪", [marked])
  collation.adopt(1, "生于", "")
  expect collation.agreed() == "王明生于光绪"
}

test "adopting a correction doesn't adopt the printer's errors in it or beside it" {
  var collation = printed_as("清光绪三年二月", "光绪三牛二月")
  marked = collation.replace(1, chars(0, 5), "同治三牛五")
  collation.reprint("同治三牛五月", [marked])
  collation.adopt(1, "光绪三牛二", "同治三牛五")
  expect collation.agreed() == "清同治三年五月"
}
