import ./wording { Span }

// A request to change 明 to 鸣, after a proof with each of these in its place.
fn after_proofs(id: Int, why: cause.Cause, texts: [Str]) -> Correction {
  var followed = Correction(id, correction.Request { old_wording: "明", replacement: "鸣" }, why)
  for at, text in texts {
    followed.check(text, Span { start: 0, end: text.size }, :place_alone, at + 1)
  }

  followed
}

fn by_round(why: cause.Cause, texts: [Str]) -> Text {
  billed = after_proofs(1, why, texts)
  List.filled_by(texts.size, at => assess([copy billed], at + 1, Set())[0].name).join(" ")
}

expect by_round(:alteration, ["明", "鸣"]) == "not_worked_in alteration"
expect by_round(:alteration, ["鸡", "鸣"]) == "alteration rework"
expect by_round(:alteration, ["鸣", "明", "鸣"]) == "alteration rework rework"
expect by_round(:alteration, ["明", ""]) == "not_worked_in not_worked_in"
expect by_round(:printer_error, ["明", "鸣"]) == "printer_error printer_error"

test "a correction is charged once, in one bill or across several" {
  billed = [1, 2, 1].map(id => after_proofs(id, :alteration, ["鸣"]))
  expect assess(billed, 1, Set.of([2])) == [:alteration, :already_charged, :already_charged]
}
