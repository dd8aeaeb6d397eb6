// The private scheme for symbols, which README.md describes.
//
// A symbol lists a signature's parts in order, so a part always comes after its operands. Most
// operands are simply the newest part that nothing has used yet, and those take no bytes at all.
// Any other is written as a back reference.

import ./numerals { put_numeral }
import ./parts { Binary, Id, Part, Signature, Unary }

const prefix = "_K"
const end_mark = 'E'

table unary_letter(form: Unary) -> Ascii {
  :pointer       => 'P'
  :reference     => 'R'
  :constant      => 'K'
  :mutable       => 'M'
  :volatile      => 'V'
  :slice         => 'S'
  :no_parameters => 'F'
}

table binary_letter(form: Binary) -> Ascii {
  :member     => 'N'
  :arguments  => 'G'
  :parameters => 'C'
  :returning  => 'T'
  :array      => 'A'
  :list       => 'L'
}

pub fn write_symbol(signature: Signature) -> Text {
  var out: Text = prefix, unused = List<Id>()
  for id, part in signature.parts.list {
    put_part(edit out, edit unused, part)
    unused.push(id)
  }

  out.push(end_mark)
  out
}

fn put_part(edit out: Text, edit unused: List<Id>, part: Part) {
  match part {
    :name(name) => put_name(edit out, name)
    :unary(form, operand) => {
      put_operand(edit out, edit unused, operand, "")
      out.push(unary_letter(form))
    }
    :binary(form, first, second) => {
      // The second operand is the newer one, so it has to come off `unused` first.
      put_operand(edit out, edit unused, second, "")
      put_operand(edit out, edit unused, first, "_")
      out.push(binary_letter(form))
    }
  }
}

fn put_name(edit out: Text, name: Str) {
  put_numeral(edit out, name.size, :digits)

  // Without this, a name's leading digit would be read as part of its size.
  if name[0].is_digit() or name[0] == '_' { out.push('_') }
  out.add(name)
}

fn put_operand(edit out: Text, edit unused: List<Id>, id: Id, tag: Str) {
  if unused.last() == id {
    _ = unused.pop()
    return
  }

  out.add(tag)
  put_numeral(edit out, id, :letters)
}
