// The terms and steps for the claims about folding by levels: what a level adds to a line, and what
// a stack of pieces will come to, in size and in text.

part of fold

spec fn piece_size(parts: [Part], piece: Piece, depth: Int) -> Int {
  claim result >= 0

  match piece {
    :text(text) => text.size
    :part(id, level) => folded_size(parts, id, max(depth - level, 0))
    :detail(id, level) if level <= depth => folded_size(parts, id, depth - level)
    :detail(id, _) => min(spelling(parts, id).size, mark.size)
  }
}

spec fn pending_size(parts: [Part], pending: [Piece], depth: Int) -> Int {
  pending.sum(piece => piece_size(parts, piece, depth))
}

// How much longer these parts are with some levels of their details shown than with none.
spec fn growth(parts: [Part], ids: [Id], levels: Int) -> Int {
  ids.sum(id => folded_size(parts, id, levels) - folded_size(parts, id, 0))
}

// How much longer these details are than their marks, with some levels of their own shown.
spec fn hidden_size(parts: [Part], details: [Id], levels: Int) -> Int {
  details.sum(id => folded_size(parts, id, levels) - mark.size)
}

spec fn piece_text(parts: [Part], piece: Piece) -> [u8] {
  match piece {
    :text(text) => text.bytes
    :part(id, _) | :detail(id, _) => spelling(parts, id)
  }
}

spec fn pending_text(parts: [Part], pending: [Piece]) -> [u8] {
  next = pending.last() else return []
  piece_text(parts, next) + pending_text(parts, pending[..pending.size - 1])
}

// What `draw` makes of a piece, if it has this much room to spare when it gets there.
spec fn piece_line(parts: [Part], piece: Piece, depth: Int, room: Int) -> [u8] {
  match piece {
    :text(text) => text.bytes
    :part(id, level) | :detail(id, level) if level <= depth =>
      folded_text(parts, id, depth - level, room)
    :part(id, _) => folded_text(parts, id, 0, 0)
    :detail(id, level) => unfolded(parts, id, if level == depth + 1 { room } else { 0 })
  }
}

spec fn room_after(parts: [Part], piece: Piece, depth: Int, room: Int) -> Int {
  used = match piece {
    :part(id, level) | :detail(id, level) if level <= depth =>
      next_level_size(parts, id, depth - level)
    :detail(id, level) if level == depth + 1 =>
      folded_size(parts, id, 0) - min(spelling(parts, id).size, mark.size)
    else => 0
  }

  max(room - used, 0)
}

// A part with two operands comes to what its pieces do.
proof fn binary_line(parts: [Part], rest: [Piece], id: Id, level: Size, depth: Size, room: Size) {
  require is_in(parts, :part(id, level)), refers_only_below(parts[id], id)
  require parts.size <= 1 << 48  // No list in memory is longer.
  claim if parts[id] is :binary(form, first, second) {
    pending_line(parts, rest + [:part(id, level)], depth, room) == pending_line(
      parts,
      rest + [
        :text(form.after),
        second_piece(form, second, level),
        :text(form.between),
        :part(first, level),
        :text(form.before),
      ],
      depth,
      room,
    )
  }

  :binary(form, first, second) = parts[id] else return
  spec last = second_piece(form, second, level)
  spec left = room_after(parts, :part(first, level), depth, room)
  prove room_after(parts, last, depth, left) == room_after(parts, :part(id, level), depth, room)
  prove piece_line(parts, :part(id, level), depth, room)
    == form.before.bytes
      + piece_line(parts, :part(first, level), depth, room)
      + form.between.bytes
      + piece_line(parts, last, depth, left)
      + form.after.bytes
}

spec fn pending_line(parts: [Part], pending: [Piece], depth: Int, room: Int) -> [u8] {
  next = pending.last() else return []
  piece_line(parts, next, depth, room)
    + pending_line(parts, pending[..pending.size - 1], depth, room_after(parts, next, depth, room))
}

// Each level down is at an earlier part, so a level can't overflow.
spec fn is_in(parts: [Part], piece: Piece) -> Bool {
  match piece {
    :text(_) => true
    :part(id, level) | :detail(id, level) => id + level < parts.size
  }
}

// The most passes of `draw` that a part takes, apart from its operands: one for itself, one for
// each of its three texts, and one to turn its detail into a part.
const passes_per_part = 5

// An upper bound on the passes that a stack of pieces takes to draw.
spec fn passes_left(parts: [Part], pending: [Piece]) -> Int {
  pending.sum(piece => match piece {
    :text(_) => 1
    :part(id, _) => passes_per_part * expanded_count(parts, id)
    :detail(id, _) => passes_per_part * expanded_count(parts, id) + 1
  })
}

// How much shorter a part's outline is than its text.
spec fn saved(parts: [Part], id: Int) -> Int {
  spelling(parts, id).size - folded_size(parts, id, 0)
}

// Whether `line` is `text`, or else some of its start and a mark, and then `rest`.
spec fn is_whole_or_cut(line: [u8], text: [u8], rest: [u8]) -> Bool {
  line == text + rest
    or any kept in 0..text.size - mark.size { line == cut_text(text, kept) + rest }
}

spec fn cut_text(text: [u8], kept: Int) -> [u8] { text.first_items(kept) + mark.bytes }

proof fn cut_at(text: [u8], kept: Int, rest: [u8]) {
  require 0 <= kept < text.size - mark.size
  claim is_whole_or_cut(text[..kept] + mark.bytes + rest, text, rest)
}

proof fn cut_abridges(parts: Parts, id: Int, before: [u8], line: [u8], rest: [u8], whole: [u8]) {
  spec text = spelling(parts.list, id)

  require 0 <= id < parts.list.size
  require abridges(before + text + rest, whole), is_whole_or_cut(line, text, rest)

  claim abridges(before + line, whole)

  spelling_has_no_dot(parts, id)
  prove every kept in 0..text.size - mark.size {
    abridges(before + cut_text(text, kept) + rest, whole)
  } by {
    folding_more(before + text[..kept], text[kept..], rest, whole)
  }
}
