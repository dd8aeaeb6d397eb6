// Writes a part out in full, following its back references.

import ./parts { Id, Part, Parts, expanded_count, spelling }

// A short list of parts can stand for more text than any number could count, so sizes stop at this,
// which is more than any limit.
pub const too_large = 1 << 32

pub type CappedSize = Int where 0 <= it <= too_large

// Returns the size of each part's text, without expanding any of them.
pub fn full_sizes(parts: Parts) -> List<CappedSize> {
  claim result.size == parts.list.size
  claim every id, size in result { size == min(spelling(parts.list, id).size, too_large) }

  var sizes = List<CappedSize>()
  for id, part in parts.list {
    invariant sizes.size == id

    size = match part {
      :name(name) => name.size
      :unary(form, operand) => form.before.size + sizes[operand] + form.after.size
      :binary(form, first, second) =>
        form.before.size + sizes[first] + form.between.size + sizes[second] + form.after.size
    }

    sizes.push(min(size, too_large))
  }

  sizes
}

type Piece = text(Str) | part(Id)

// The text that a stack of pieces has yet to write.
spec fn pending_text(parts: [Part], pending: [Piece]) -> [u8] {
  next = pending.last() else return []
  text = match next {
    :text(text) => text.bytes
    :part(id) => spelling(parts, id)
  }

  text + pending_text(parts, pending[..pending.size - 1])
}

// An upper bound on the passes that a stack of pieces takes to write. A part takes one for
// itself, and one for each of the two texts that it may push, so three apart from its operands.
spec fn passes_left(parts: [Part], pending: [Piece]) -> Int {
  pending.sum(piece => if piece is :part(id) { 3 * expanded_count(parts, id) } else { 1 })
}

// Returns the text of the part `root`, or none if that's longer than `limit`.
pub fn expand(parts: Parts, root: Id, limit: u32) -> Text? {
  require root < parts.list.size
  claim (result is none) == (spelling(parts.list, root).size > limit)
  claim if result is some(text) { text.bytes == spelling(parts.list, root) }

  if full_sizes(parts)[root] > limit { return none }

  // The input decides how deep parts nest, so this keeps its own stack. The next piece is last.
  var out = "", pending: List<Piece> = [:part(root)]
  while pending.pop() is some(piece) {
    invariant every waiting in pending {
      if waiting is :part(id) { id < parts.list.size }
    }

    invariant out.bytes + pending_text(parts.list, pending) == spelling(parts.list, root)
    decreases passes_left(parts.list, pending)

    match piece {
      :text(text) => out.add(text)
      :part(id) => match parts.list[id] {
        :name(name) => out.add(name)
        :unary(form, operand) => {
          out.add(form.before)
          pending.extend([:text(form.after), :part(operand)])
        }
        :binary(form, first, second) => {
          out.add(form.before)
          pending.extend([:text(form.after), :part(second), :text(form.between), :part(first)])
        }
      }
    }
  }

  out
}
