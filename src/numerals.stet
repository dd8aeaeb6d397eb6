// The numbers in a symbol, with the most significant digit first.

// Letters and digits don't overlap, so a number's first byte says what it is.
pub table Base | radix: Int | zero: Ascii {
  digits       | 10         | '0'
  letters      | 26         | 'a'
}

pub fn put_numeral(edit out: Text, number: Size, base: Base) {
  var digits = List<Ascii>(), left = number
  loop {
    digits.push(Ascii(base.zero + left % base.radix))
    left /= base.radix
    if left == 0 { break }
  }

  for digit in reverse digits { out.push(digit) }
}
