test "any UTF-8 is read as it is, even after a byte that isn't" (text: Text) {
  expect decode(text.bytes) == text
  expect decode(concat([[0xff], text])) == "ÿ{text}"
}
