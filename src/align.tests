// Parts are separated by "|", and a target's readings by ">".
fn cut_by(pattern: Str, text: Str, strays: Strays = :inside) -> Text {
  parts = pattern.split('|').map(part => {
    Part { readings: part.split('>').map(reading => copy reading), is_target: part.contains(">") }
  })

  cut(text, parts, strays).join("|")
}

test "a target is found whether or not it changed" {
  expect cut_by("光绪|三>五|年", "光绪五年") == "光绪|五|年"
  expect cut_by("光绪|三>五|年", "光绪三年") == "光绪|三|年"
  expect cut_by("光绪|三>五|年", "清光诸四年卒") == "清光诸|四|年卒"
  expect cut_by("光绪|三>五|年", "") == "||"
}

test "a repeated character doesn't draw a target away" {
  expect cut_by("子|一>|一女", "子一一女") == "子|一|一女"
  expect cut_by("子|一>|一女", "子一女") == "子||一女"
  expect cut_by("|甲>乙||乙>丙|", "乙丙") == "|乙||丙|"
}

test "deleting the wrong neighbor leaves the target as it was" {
  expect cut_by("王明|德>|生于", "王德生于") == "王|德|生于"
}

test "an extra character at a target's edge goes to the side that's asked for" {
  expect cut_by("光绪|三>五|年", "光绪三五年") == "光绪|三五|年"
  expect cut_by("王|明>鸣|生", "王明德生", :outside) == "王|明|德生"
  expect cut_by("王|明>鸣|生于", "王鸣生某某某某某某某于") == "王|鸣|生某某某某某某某于"
}

test "the pieces make up the text" (text: Text, a: Text, b: Text, c: Text, strays: Strays) {
  parts = [Part { readings: [a], is_target: false }, Part { readings: [b, c], is_target: true }]
  pieces = cut(text, parts, strays)
  expect pieces.size == 2 and pieces.join("") == text
  expect cut("{a}{c}", parts, strays) == [a, c]
}

type Letter = a | b | c

fn spelled(letters: [Letter]) -> Text { letters.map(letter => letter.name).join("") }

type Few = Int where 0 <= it <= 5

test "a limit doesn't change the cut that's found" (
  text: List<Letter>,
  readings: List<(List<Letter>, List<Letter>, Bool)>,
  edits: Few,
) {
  var parts: List<Part> = [Part { readings: [""], is_target: false }]
  for (likely, other, is_target) in readings {
    parts.push(Part { readings: [spelled(likely), spelled(other)], is_target })
  }

  chars = spelled(text).char_list()
  found = cut_within(edits * one_edit, chars, parts, :inside) else return
  expect found == cut_within(Int.max_value(), chars, parts, :inside)
}

test "a text that's far from what's expected is still cut" {
  extra = "某".repeat(200)
  expect cut_by("光绪|三>五|年", "{extra}光绪五年{extra}") == "{extra}光绪|五|年{extra}"
}
