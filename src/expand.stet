// Writes a part out in full, following its back references.

import ./parts { Id, Part, Parts }

// A short list of parts can stand for more text than any number could count, so sizes stop at this,
// which is more than any limit.
pub const too_large = 1 << 32

pub type CappedSize = Int where 0 <= it <= too_large

// Returns the size of each part's text, without expanding any of them.
pub fn full_sizes(parts: Parts) -> List<CappedSize> {
  var sizes = List<CappedSize>()
  for part in parts.list {
    size = match part {
      :name(name) => name.size
      :unary(form, operand) => form.before.size + sizes[operand] + form.after.size
      :binary(form, first, second) =>
        form.before.size + sizes[first] + form.between.size + sizes[second] + form.after.size
    }

    sizes.push(min(size, too_large))
  }

  sizes
}

type Piece = text(Str) | part(Id)

// Returns the text of the part `root`, or none if that's longer than `limit`.
pub fn expand(parts: Parts, root: Id, limit: u32) -> Text? {
  require root < parts.list.size

  if full_sizes(parts)[root] > limit { return none }

  // The input decides how deep parts nest, so this keeps its own stack. The next piece is last.
  var out = "", pending: List<Piece> = [:part(root)]
  while pending.pop() is some(piece) {
    match piece {
      :text(text) => out.add(text)
      :part(id) => match parts.list[id] {
        :name(name) => out.add(name)
        :unary(form, operand) => {
          out.add(form.before)
          pending.extend([:text(form.after), :part(operand)])
        }
        :binary(form, first, second) => {
          out.add(form.before)
          pending.extend([:text(form.after), :part(second), :text(form.between), :part(first)])
        }
      }
    }
  }

  out
}
