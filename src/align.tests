// Parts are separated by "|", and a target's readings by ">".
fn cut_by(pattern: Str, text: Str, strays: Strays = :inside) -> Text {
  parts = pattern.split('|').map(part => {
    Part { readings: part.split('>').map(reading => copy reading), is_target: part.contains(">") }
  })

  cut(text, parts, strays).join("|")
}

test "a target is found whether or not it changed" {
  expect cut_by("光绪|三>五|年", "光绪五年") == "光绪|五|年"
  expect cut_by("光绪|三>五|年", "光绪三年") == "光绪|三|年"
  expect cut_by("光绪|三>五|年", "清光诸四年卒") == "清光诸|四|年卒"
  expect cut_by("光绪|三>五|年", "") == "||"
}

test "a repeated character doesn't draw a target away" {
  expect cut_by("子|一>|一女", "子一一女") == "子|一|一女"
  expect cut_by("子|一>|一女", "子一女") == "子||一女"
  expect cut_by("|甲>乙||乙>丙|", "乙丙") == "|乙||丙|"
}

test "deleting the wrong neighbor leaves the target as it was" {
  expect cut_by("王明|德>|生于", "王德生于") == "王|德|生于"
}

test "an extra character at a target's edge goes to the side that's asked for" {
  expect cut_by("光绪|三>五|年", "光绪三五年") == "光绪|三五|年"
  expect cut_by("王|明>鸣|生", "王明德生", :outside) == "王|明|德生"
  expect cut_by("王|明>鸣|生于", "王鸣生某某某某某某某于") == "王|鸣|生某某某某某某某于"
}

test "the pieces make up the text" (text: Text, a: Text, b: Text, c: Text, strays: Strays) {
  parts = [Part { readings: [a], is_target: false }, Part { readings: [b, c], is_target: true }]
  pieces = cut(text, parts, strays)
  expect pieces.size == 2 and pieces.join("") == text
  expect cut("{a}{c}", parts, strays) == [a, c]
}
