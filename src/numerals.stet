// The numbers in a symbol, with the most significant digit first.

// Letters and digits don't overlap, so a number's first byte says what it is.
pub table Base | radix: Int | zero: Ascii {
  digits       | 10         | '0'
  letters      | 26         | 'a'
}

pub fn put_numeral(edit out: Text, number: Size, base: Base) {
  var digits = List<Ascii>(), left = number
  loop {
    digits.push(Ascii(base.zero + left % base.radix))
    left /= base.radix
    if left == 0 { break }
  }

  for digit in reverse digits { out.push(digit) }
}

pub fn Base.has_digit(self, byte: u8) -> Bool { @zero <= byte < @zero + @radix }

// Returns the number that `bytes` begins with, and how many digits it has. Returns none if there's
// no number, or it has a leading zero, or it's too large to be a size.
pub fn first_numeral(bytes: [u8], base: Base) -> (Size, Size)? {
  var number: Size = 0, count: Size = 0
  while count < bytes.size and base.has_digit(bytes[count]) {
    if count > 0 and number == 0 { return none }
    number = try Size.of(number * base.radix + Int(bytes[count] - base.zero))
    count += 1
  }

  if count == 0 { none } else { (number, count) }
}
