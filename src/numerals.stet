// The numbers in a symbol, with the most significant digit first.

// Letters and digits don't overlap, so a number's first byte says what it is.
pub table Base | radix: Int | zero: Ascii {
  digits       | 10         | '0'
  letters      | 26         | 'a'
}

pub spec fn numeral(number: Int, base: Base) -> [u8] {
  require number >= 0
  claim result.size > 0 and every byte in result { base.has_digit(byte) }
  decreases number

  last = u8(base.zero + number % base.radix)
  if number < base.radix { [last] } else { numeral(number / base.radix, base) + [last] }
}

// Whether `bytes` begins with this number, and no more digits follow it.
pub spec fn starts_with_numeral(bytes: [u8], number: Size, base: Base) -> Bool {
  digits = numeral(number, base)
  bytes.starts_with(digits)
    and (bytes.size == digits.size or not base.has_digit(bytes[digits.size]))
}

pub fn put_numeral(edit out: Text, number: Size, base: Base) {
  claim out.bytes == old out.bytes + numeral(number, base)

  var digits = List<Ascii>(), left = number
  loop {
    invariant left >= 0 and numeral(number, base) == numeral(left, base) + digits.reversed()

    digits.push(Ascii(base.zero + left % base.radix))
    left /= base.radix
    if left == 0 { break }
  }

  for digit in reverse digits { out.push(digit) }
}

pub fn Base.has_digit(self, byte: u8) -> Bool { @zero <= byte < @zero + @radix }

// Returns the number that `bytes` begins with, and how many digits it has. Returns none if there's
// no number, or it has a leading zero, or it's too large to be a size.
pub fn first_numeral(bytes: [u8], base: Base) -> (Size, Size)? {
  claim if result is some((number, size)) {
    starts_with_numeral(bytes, number, base) and size == numeral(number, base).size
  }

  claim every number: Size {
    if starts_with_numeral(bytes, number, base) { result is some((found, _)) and found == number }
  }

  prove every wanted: Size {
    if starts_with_numeral(bytes, wanted, base) {
      reads_as(bytes, numeral(wanted, base).size, wanted, base)
    }
  } by {
    numeral_reads_back(bytes, wanted, base)
  }

  var number: Size = 0, count: Size = 0
  while count < bytes.size and base.has_digit(bytes[count]) {
    invariant count <= bytes.size and number == value(bytes, count, base)
    invariant every at in 0..count { base.has_digit(bytes[at]) }
    invariant if count > 0 { bytes[..count] == numeral(number, base) }

    if count > 0 and number == 0 { return none }
    number = try Size.of(number * base.radix + Int(bytes[count] - base.zero))
    count += 1
  }

  if count == 0 { none } else { (number, count) }
}

// The number that the first `count` bytes stand for.
spec fn value(bytes: [u8], count: Int, base: Base) -> Int {
  decreases max(count, 0)

  if not 0 < count <= bytes.size { return 0 }
  value(bytes, count - 1, base) * base.radix + bytes[count - 1] - base.zero
}

// Whether reading `size` digits gives `number`, with no leading zero or larger number on the way.
spec fn reads_as(bytes: [u8], size: Int, number: Int, base: Base) -> Bool {
  value(bytes, size, base) == number
    and every count in 1..size { 0 < value(bytes, count, base) <= number }
}

proof fn numeral_reads_back(bytes: [u8], number: Int, base: Base) {
  require number >= 0, bytes.starts_with(numeral(number, base))
  claim reads_as(bytes, numeral(number, base).size, number, base)
  decreases number

  if number >= base.radix { numeral_reads_back(bytes, number / base.radix, base) }
}
