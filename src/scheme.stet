// The private scheme for symbols, which README.md describes.
//
// A symbol lists a signature's parts in order, so a part always comes after its operands. Most
// operands are simply the newest part that nothing has used yet, and those take no bytes at all.
// Any other is written as a back reference.

import ./numerals { Base, first_numeral, put_numeral }
import ./parts { Binary, Id, Part, Parts, Signature, Unary }
import ./problem { Problem }

const prefix = "_K"
const end_mark = 'E'

table unary_letter(form: Unary) -> Ascii {
  :pointer       => 'P'
  :reference     => 'R'
  :constant      => 'K'
  :mutable       => 'M'
  :volatile      => 'V'
  :slice         => 'S'
  :no_parameters => 'F'
}

table binary_letter(form: Binary) -> Ascii {
  :member     => 'N'
  :arguments  => 'G'
  :parameters => 'C'
  :returning  => 'T'
  :array      => 'A'
  :list       => 'L'
}

// A size is followed by `_` if the name's first byte could otherwise be taken for a digit of the
// size, or for that `_`.
fn needs_separator(name: [u8]) -> Bool { name.first() is some('0'..='9' | '_') }

// ## Writing

pub fn write_symbol(signature: Signature) -> Text {
  var out: Text = prefix, unused = List<Id>()
  for id, part in signature.parts.list {
    put_part(edit out, edit unused, part)
    unused.push(id)
  }

  out.push(end_mark)
  out
}

fn put_part(edit out: Text, edit unused: List<Id>, part: Part) {
  match part {
    :name(name) => put_name(edit out, name)
    :unary(form, operand) => {
      put_operand(edit out, edit unused, operand, "")
      out.push(unary_letter(form))
    }
    :binary(form, first, second) => {
      // The second operand is the newer one, so it has to come off `unused` first.
      put_operand(edit out, edit unused, second, "")
      put_operand(edit out, edit unused, first, "_")
      out.push(binary_letter(form))
    }
  }
}

fn put_name(edit out: Text, name: Str) {
  put_numeral(edit out, name.size, :digits)
  if needs_separator(name) { out.push('_') }
  out.add(name)
}

fn put_operand(edit out: Text, edit unused: List<Id>, id: Id, tag: Str) {
  if unused.last() == id {
    _ = unused.pop()
    return
  }

  out.add(tag)
  put_numeral(edit out, id, :letters)
}

// ## Reading
// A part can be written in only one way. Any other spelling is damage, and is refused, since it
// would put a wrong name in a crash listing.

type Reader { size: Size, rest: [u8] } where rest.size <= size

fn Reader.at(self) -> Size { @size - @rest.size }

fn Reader.eat(edit self, byte: u8) -> Bool {
  if @rest.first() != byte { return false }
  @rest = @rest[1..]
  true
}

fn Reader.is_at_numeral(self, base: Base) -> Bool {
  @rest.first() is some(byte) and base.has_digit(byte)
}

fn Reader.numeral(edit self, base: Base) -> Size? {
  (number, size) = try first_numeral(@rest, base)
  @rest = @rest[size..]
  number
}

// Reads a symbol into parts. Nothing is expanded, so the work is in proportion to the symbol's
// size.
pub fn read_symbol(symbol: [u8]) -> Signature fails Problem {
  rest = symbol.strip_prefix(prefix) else fail :not_a_symbol
  var input = Reader { size: symbol.size, rest }, parts = Parts(), unused = List<Id>()
  while input.rest != [end_mark] {
    start = input.at()
    part = read_part(edit input, edit unused, parts.list.size)
    unused.push(parts.add(part) else fail :bad_symbol(start))
  }

  Signature.of(parts) else fail :bad_symbol(input.at())
}

// `complete` is how many parts have been read.
fn read_part(edit input: Reader, edit unused: List<Id>, complete: Size) -> Part fails Problem {
  if input.is_at_numeral(:digits) { return :name(read_name(edit input)) }

  last = if input.is_at_numeral(:letters) {
    read_reference(edit input, unused, complete)
  } else {
    unused.pop() else fail :bad_symbol(input.at())
  }

  if Unary.all.first_where(form => input.rest.first() == unary_letter(form)) is some(form) {
    input.rest = input.rest[1..]
    return :unary(form, last)
  }

  first = if input.eat('_') {
    read_reference(edit input, unused, complete)
  } else {
    unused.pop() else fail :bad_symbol(input.at())
  }

  form = Binary.all.first_where(form => input.rest.first() == binary_letter(form))
    else fail :bad_symbol(input.at())
  input.rest = input.rest[1..]
  :binary(form, first, last)
}

fn read_name(edit input: Reader) -> Text fails Problem {
  start = input.at()
  size = input.numeral(:digits) else fail :bad_symbol(start)
  has_separator = input.eat('_')
  name = input.rest.slice(0, size)?.utf8() else fail :bad_symbol(start)
  if has_separator != needs_separator(name) { fail :bad_symbol(start) }
  input.rest = input.rest[size..]
  name
}

fn read_reference(edit input: Reader, unused: [Id], complete: Size) -> Id fails Problem {
  start = input.at()
  id = input.numeral(:letters) else fail :bad_symbol(start)
  if id >= complete { fail :bad_reference(start) }
  if unused.last() == id { fail :bad_symbol(start) }
  id
}
