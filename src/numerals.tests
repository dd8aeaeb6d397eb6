fn written(number: Size, base: Base) -> Text {
  var out = ""
  put_numeral(edit out, number, base)
  out
}

test "digits are ordinary decimal" (number: Size) { expect written(number, :digits) == "{number}" }

test "letters count from a" {
  expect [0, 1, 25, 26, 27, 675, 676].map(number => written(number, :letters))
    == ["a", "b", "z", "ba", "bb", "zz", "baa"]
}
