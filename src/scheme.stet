// The private scheme for symbols, which README.md describes.
//
// A symbol lists a signature's parts in order, so a part always comes after its operands. Most
// operands are simply the newest part that nothing has used yet, and those take no bytes at all.
// Any other is written as a back reference.

part proofs/scheme

import ./numerals { Base, first_numeral, numeral, put_numeral, starts_with_numeral }
import ./parts { Binary, Id, Part, Parts, Signature, Unary, can_follow, refers_only_below }
import ./problem { Problem }
import ./rules/grammar { is_reserved }

const prefix = "_K"
const end_mark = 'E'

table unary_letter(form: Unary) -> Ascii {
  :pointer       => 'P'
  :reference     => 'R'
  :constant      => 'K'
  :mutable       => 'M'
  :volatile      => 'V'
  :slice         => 'S'
  :no_parameters => 'F'
}

table binary_letter(form: Binary) -> Ascii {
  :member     => 'N'
  :arguments  => 'G'
  :parameters => 'C'
  :returning  => 'T'
  :array      => 'A'
  :list       => 'L'
}

// A size is followed by `_` if the name's first byte could otherwise be taken for a digit of the
// size, or for that `_`.
fn needs_separator(name: [u8]) -> Bool { name.first() is some('0'..='9' | '_') }

// ## The bytes of a symbol, for the claims

pub spec fn is_symbol_of(symbol: [u8], signature: Signature) -> Bool {
  symbol == symbol_bytes(signature.parts.list)
}

spec fn symbol_bytes(parts: [Part]) -> [u8] { prefix.bytes + body_bytes(parts) + [end_mark] }

spec fn body_bytes(parts: [Part]) -> [u8] {
  last = parts.last() else return []
  earlier = parts[..parts.size - 1]
  body_bytes(earlier) + part_bytes(last, unused_after(earlier))
}

spec fn unused_after(parts: [Part]) -> [Int] {
  last = parts.last() else return []
  without_operands(unused_after(parts[..parts.size - 1]), last) + [parts.size - 1]
}

spec fn without_operands(unused: [Int], part: Part) -> [Int] {
  match part {
    :name(_) => unused
    :unary(_, operand) => without_newest(unused, operand)
    :binary(_, first, second) => without_newest(without_newest(unused, second), first)
  }
}

spec fn is_newest(unused: [Int], id: Int) -> Bool {
  unused.size > 0 and unused[unused.size - 1] == id
}

spec fn without_newest(unused: [Int], id: Int) -> [Int] {
  if is_newest(unused, id) { unused[..unused.size - 1] } else { unused }
}

spec fn part_bytes(part: Part, unused: [Int]) -> [u8] {
  match part {
    :name(name) => name_record(name)
    :unary(form, operand) => operand_bytes(operand, unused, []) + [unary_letter(form)]
    :binary(form, first, second) => operand_bytes(second, unused, [])
      + operand_bytes(first, without_newest(unused, second), ['_'])
      + [binary_letter(form)]
  }
}

spec fn name_record(name: Str) -> [u8] {
  numeral(name.size, :digits) + (if needs_separator(name) { ['_'] } else { [] }) + name.bytes
}

spec fn operand_bytes(id: Id, unused: [Int], tag: [u8]) -> [u8] {
  if is_newest(unused, id) { [] } else { tag + numeral(id, :letters) }
}

pub spec fn has_only_identifier_bytes(bytes: [u8]) -> Bool {
  every byte in bytes { byte is 'a'..='z' | 'A'..='Z' | '0'..='9' | '_' }
}

// ## Writing

pub fn write_symbol(signature: Signature) -> Text {
  claim is_symbol_of(result, signature)
  claim has_only_identifier_bytes(result)

  var out: Text = prefix, unused = List<Id>()
  for id, part in signature.parts.list {
    invariant out.bytes == prefix.bytes + body_bytes(signature.parts.list[..id])
    invariant unused == unused_after(signature.parts.list[..id])

    put_part(edit out, edit unused, part)
    unused.push(id)
  }

  out.push(end_mark)
  out
}

fn put_part(edit out: Text, edit unused: List<Id>, part: Part) {
  claim out.bytes == old out.bytes + part_bytes(part, old unused)
  claim unused == without_operands(old unused, part)
  claim if has_only_identifier_bytes(old out)
      and (if part is :name(name) { has_only_identifier_bytes(name) } else { true }) {
    has_only_identifier_bytes(out)
  }

  match part {
    :name(name) => put_name(edit out, name)
    :unary(form, operand) => {
      put_operand(edit out, edit unused, operand, "")
      out.push(unary_letter(form))
    }
    :binary(form, first, second) => {
      // The second operand is the newer one, so it has to come off `unused` first.
      put_operand(edit out, edit unused, second, "")
      put_operand(edit out, edit unused, first, "_")
      out.push(binary_letter(form))
    }
  }
}

fn put_name(edit out: Text, name: Str) {
  claim out.bytes == old out.bytes + name_record(name)

  put_numeral(edit out, name.size, :digits)
  if needs_separator(name) { out.push('_') }
  out.add(name)
}

fn put_operand(edit out: Text, edit unused: List<Id>, id: Id, tag: Str) {
  claim out.bytes == old out.bytes + operand_bytes(id, old unused, tag)
  claim unused == without_newest(old unused, id)

  if unused.last() == id {
    _ = unused.pop()
    return
  }

  out.add(tag)
  put_numeral(edit out, id, :letters)
}

// ## Reading
// A list of parts can be written in only one way. Any other spelling is damage, and is refused,
// since it would put a wrong name in a crash listing. The list needn't be one that `parse` makes.

// Whether a word is to be read as a packed symbol, and so refused if it's a damaged one. The first
// part of every symbol is a name, which begins with its size. A small letter in that place is a
// reference to a part that isn't complete, unless the word doesn't end as a symbol does either.
pub fn looks_packed(word: [u8]) -> Bool {
  claim result == is_reserved(word)

  match word.strip_prefix(prefix)?.first() {
    some('0'..='9') => true
    some('a'..='z') => word.last() == end_mark
    else => false
  }
}

type Reader { size: Size, rest: [u8] } where rest.size <= size

fn Reader.at(self) -> Size { @size - @rest.size }

fn Reader.eat(edit self, byte: u8) -> Bool {
  if @rest.first() != byte { return false }
  @rest = @rest[1..]
  true
}

fn Reader.is_at_numeral(self, base: Base) -> Bool {
  @rest.first() is some(byte) and base.has_digit(byte)
}

fn Reader.numeral(edit self, base: Base) -> Size? {
  claim if result is some(number) { old @rest == numeral(number, base) + @rest }
  claim every number: Size {
    if starts_with_numeral(old @rest, number, base) { result == number }
  }

  (number, size) = try first_numeral(@rest, base)
  @rest = @rest[size..]
  number
}

// Reads a symbol into parts. Nothing is expanded, so the work is in proportion to the symbol's
// size.
pub fn read_symbol(symbol: [u8]) -> Signature fails Problem {
  claim if succeeds { is_symbol_of(symbol, result) }
  claim every signature: Signature {
    if is_symbol_of(symbol, signature) { succeeds and result.parts.list == signature.parts.list }
  }

  rest = symbol.strip_prefix(prefix) else fail :not_a_symbol
  var input = Reader { size: symbol.size, rest }, parts = Parts(), unused = List<Id>()
  while input.rest != [end_mark] {
    invariant symbol == prefix.bytes + body_bytes(parts.list) + input.rest
    invariant unused == unused_after(parts.list)
    invariant every signature: Signature {
      if is_symbol_of(symbol, signature) { parts.list.is_prefix_of(signature.parts.list) }
    }

    prove every signature: Signature {
      if is_symbol_of(symbol, signature) {
        parts.list.size < signature.parts.list.size
          and input.rest.starts_with(part_bytes(signature.parts.list[parts.list.size], unused))
      }
    } by {
      what_follows(signature.parts.list, parts.list, input.rest)
    }

    start = input.at()
    part = read_part(edit input, edit unused, parts.list.size)
    unused.push(parts.add(part) else fail :bad_symbol(start))
  }

  prove every signature: Signature {
    if is_symbol_of(symbol, signature) { parts.list == signature.parts.list }
  } by {
    what_follows(signature.parts.list, parts.list, input.rest)
  }

  Signature.of(parts) else fail :bad_symbol(input.at())
}

// Returns none for a word that isn't a symbol, whatever the reason.
pub fn signature_of(word: [u8]) -> Signature? {
  claim if result is some(found) { is_symbol_of(word, found) }
  claim every signature: Signature {
    if is_symbol_of(word, signature) {
      result is some(found) and found.parts.list == signature.parts.list
    }
  }

  read_symbol(word) catch _ { return none }
}

spec fn is_readable(part: Part, complete: Int) -> Bool {
  refers_only_below(part, complete) and if part is :name(name) { name.size > 0 } else { true }
}

// `complete` is how many parts have been read.
fn read_part(edit input: Reader, edit unused: List<Id>, complete: Size) -> Part fails Problem {
  claim if succeeds {
    old input.rest == part_bytes(result, old unused) + input.rest
  }

  claim if succeeds { unused == without_operands(old unused, result) }
  claim every part: Part {
    if is_readable(part, complete) and (old input.rest).starts_with(part_bytes(part, old unused)) {
      succeeds and result == part
    }
  }

  if input.is_at_numeral(:digits) { return :name(read_name(edit input)) }

  last = if input.is_at_numeral(:letters) {
    read_reference(edit input, unused, complete)
  } else {
    unused.pop() else fail :bad_symbol(input.at())
  }

  if Unary.all.first_where(form => input.rest.first() == unary_letter(form)) is some(form) {
    input.rest = input.rest[1..]
    return :unary(form, last)
  }

  first = if input.eat('_') {
    read_reference(edit input, unused, complete)
  } else {
    unused.pop() else fail :bad_symbol(input.at())
  }

  form = Binary.all.first_where(form => input.rest.first() == binary_letter(form))
    else fail :bad_symbol(input.at())
  input.rest = input.rest[1..]
  :binary(form, first, last)
}

fn read_name(edit input: Reader) -> Text fails Problem {
  claim if succeeds { old input.rest == name_record(result) + input.rest }
  claim every name: Text {
    if name.size > 0 and (old input.rest).starts_with(name_record(name)) {
      succeeds and result == name
    }
  }

  start = input.at()
  size = input.numeral(:digits) else fail :bad_symbol(start)
  has_separator = input.eat('_')
  name = input.rest.slice(0, size)?.utf8() else fail :bad_symbol(start)
  if has_separator != needs_separator(name) { fail :bad_symbol(start) }
  input.rest = input.rest[size..]
  name
}

fn read_reference(edit input: Reader, unused: [Id], complete: Size) -> Id fails Problem {
  claim if succeeds { old input.rest == numeral(result, :letters) + input.rest }
  claim if succeeds { result < complete and not is_newest(unused, result) }
  claim every id: Id {
    if id < complete
        and not is_newest(unused, id)
        and starts_with_numeral(old input.rest, id, :letters) {
      succeeds and result == id
    }
  }

  start = input.at()
  id = input.numeral(:letters) else fail :bad_symbol(start)
  if id >= complete { fail :bad_reference(start) }
  if unused.last() == id { fail :bad_symbol(start) }
  id
}
