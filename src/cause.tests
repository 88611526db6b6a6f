fn cause(agreed: Str, printed: Str, corrected: Str) -> Cause {
  of(agreed.char_list(), printed.char_list(), corrected.char_list())
}

test "mending a printer's error is the printer's, whatever else comes with it" {
  expect cause("王明德", "王明得", "王明德") == :printer_error
  expect cause("王明德", "王明得", "王明义") == :printer_error
  expect cause("王明德生于", "王生于", "王明生于") == :printer_error
  expect cause("王明德生于光绪", "玉明德生于光绪", "王鸣得生于同治") == :printer_error
  expect cause("李婷婷", "李婷", "李婷婷女") == :printer_error
}

test "an alteration is the clan's, even beside a printer's error" {
  expect cause("王明德", "王明德", "王鸣德") == :alteration
  expect cause("王明德", "王明得", "王鸣得") == :alteration
  expect cause("王明德生于", "王德生于", "王德生于光绪") == :alteration
  expect cause("", "", "王明") == :alteration
}
