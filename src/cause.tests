fn cause(agreed: Str, printed: Str, corrected: Str) -> Cause {
  by_distance(agreed.char_list(), agreed.char_list(), printed.char_list(), corrected.char_list())
}

test "mending a printer's error is the printer's, whatever else comes with it" {
  expect cause("王明德", "王明得", "王明德") == :printer_error
  expect cause("王明德", "王明得", "王明义") == :printer_error
  expect cause("王明德生于", "王生于", "王明生于") == :printer_error
  expect cause("王明德生于光绪", "玉明德生于光绪", "王鸣得生于同治") == :printer_error
  expect cause("李婷婷", "李婷", "李婷婷女") == :printer_error
}

test "an alteration is the clan's, even beside a printer's error" {
  expect cause("王明德", "王明德", "王鸣德") == :alteration
  expect cause("王明德", "王明得", "王鸣得") == :alteration
  expect cause("王明德生于", "王德生于", "王德生于光绪") == :alteration
  expect cause("", "", "王明") == :alteration
}

// The entry is agreed without an addition that the printer has worked on.
fn cause_in_addition(printed: Str, corrected: Str) -> Cause {
  by_distance([], "女一：淑英，适张门。".char_list(), printed.char_list(), corrected.char_list())
}

test "whatever goes in the very place of an omission is the printer's" {
  expect cause_in_addition("女一：英，适门。", "女一：淑英，适门。") == :printer_error
  expect cause_in_addition("女一：英，适门。", "女一：淑英，适门。生子一。") == :printer_error
  expect cause_in_addition("女一：英，适门。", "女一：秀英，适门。") == :printer_error
}

test "a new clause a character away from a long omission is the clan's" {
  expect cause_in_addition("女一：门。", "女一：门。生子一名文富。") == :alteration
  expect cause_in_addition("女一：门。", "女一长女某某：门。") == :alteration
}

test "a new clause that could be the omission, a little out of place, is the printer's" {
  expect cause_in_addition("女一：门。", "女一：门。生子一，名文富。") == :printer_error
}
