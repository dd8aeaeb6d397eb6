// What a stack of pieces will come to, in size and in text.

part of fold

// The size of a part's text, with this many levels of its details shown.
spec fn folded_size(parts: [Part], id: Int, levels: Int) -> Int {
  claim min(spelling(parts, id).size, mark.size) <= result <= spelling(parts, id).size
  decreases max(id, 0)

  if not 0 <= id < parts.size or not refers_only_below(parts[id], id) { return 0 }
  match parts[id] {
    :name(name) => name.size
    :unary(form, operand) =>
      form.before.size + folded_size(parts, operand, levels) + form.after.size
    :binary(form, first, second) => {
      second_size = if not has_detail(form) {
        folded_size(parts, second, levels)
      } else if levels > 0 {
        folded_size(parts, second, levels - 1)
      } else {
        min(spelling(parts, second).size, mark.size)
      }

      form.before.size
        + folded_size(parts, first, levels)
        + form.between.size
        + second_size
        + form.after.size
    }
  }
}

spec fn piece_size(parts: [Part], piece: Piece, depth: Int) -> Int {
  claim result >= 0

  match piece {
    :text(text) => text.size
    :part(id, level) => folded_size(parts, id, max(depth - level, 0))
    :detail(id, level) if level <= depth => folded_size(parts, id, depth - level)
    :detail(id, _) => min(spelling(parts, id).size, mark.size)
  }
}

spec fn pending_size(parts: [Part], pending: [Piece], depth: Int) -> Int {
  pending.sum(piece => piece_size(parts, piece, depth))
}

spec fn piece_text(parts: [Part], piece: Piece) -> [u8] {
  match piece {
    :text(text) => text.bytes
    :part(id, _) | :detail(id, _) => spelling(parts, id)
  }
}

spec fn pending_text(parts: [Part], pending: [Piece]) -> [u8] {
  next = pending.last() else return []
  piece_text(parts, next) + pending_text(parts, pending[..pending.size - 1])
}

// Each level down is at an earlier part, so a level can't overflow.
spec fn is_in(parts: [Part], piece: Piece) -> Bool {
  match piece {
    :text(_) => true
    :part(id, level) | :detail(id, level) => id + level < parts.size
  }
}

// An upper bound on the passes that a stack of pieces takes to draw.
spec fn passes_left(parts: [Part], pending: [Piece]) -> Int {
  pending.sum(piece => match piece {
    :text(_) => 1
    :part(id, _) => 6 * expanded_count(parts, id)
    :detail(id, _) => 6 * expanded_count(parts, id) + 1
  })
}
