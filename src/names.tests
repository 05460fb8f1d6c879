// Saved keys are made into keys again when they're read.
fn keeps_its_key(cell: Str) -> Bool {
  name = unicode.trim(cell)
  key = name_key(name)
  name_key(key) == key and name_key(unicode.name_key(name)) == key
}

test "a key that was saved, now or by an earlier version, still stands for its name" (name: Text) {
  expect keeps_its_key(name)
}

test "no letter changes its key by being saved" {
  set_time_limit(120s)
  for code in 0..0x20000 {  // Nothing above this has a case.
    letter = Char.of(u32(code)) else continue
    expect keeps_its_key("{letter}") and keeps_its_key("a{letter}\u{301}b")
  }
}
