fn written(number: Size, base: Base) -> Text {
  var out = ""
  put_numeral(edit out, number, base)
  out
}

test "digits are ordinary decimal" (number: Size) { expect written(number, :digits) == "{number}" }

test "letters count from a" {
  expect [0, 1, 25, 26, 27, 675, 676].map(number => written(number, :letters))
    == ["a", "b", "z", "ba", "bb", "zz", "baa"]
}

test "a number reads back, and stops at the next byte" (number: Size, base: Base) {
  numeral = written(number, base)
  expect first_numeral(numeral + "_", base) == (number, numeral.size)
}

test "a missing, padded or huge number isn't read" {
  expect first_numeral(each("", "a", "07", "9".repeat(30)), :digits) is none
  expect first_numeral(each("", "7", "ab", "z".repeat(30)), :letters) is none
}
