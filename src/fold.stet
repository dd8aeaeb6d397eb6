// Fits a signature into a width, by folding its deepest details into a mark.
//
// A detail is a list of arguments or parameters, or a result. The function's own details are at
// level 1, the details inside those are at level 2, and so on. This works on the parts, and never
// expands more than the width, so it can show a signature of any size.
//
// If the line is too wide with every level folded, name_only.stet takes over. rules/fitted.stet
// says what the line should be.

part name_only, proofs/fold, proofs/name_only

import ./expand { CappedSize, expand, full_sizes, too_large }
import ./mark { mark }
import ./parts {
  Binary, Id, Part, Parts, Signature, expanded_count, is_name, refers_only_below, spelling,
  spelling_has_no_dot,
}
import ./proofs/abridging { abridged_in_turn, folding_more, mark_hides, whole_is_kept }
import ./proofs/levels { deeper_is_longer }
import ./rules/abridged { abridges }
import ./rules/fitted {
  after_name, fills, fitted, folded_size, folded_text, inner_text, leading_items, name_line,
  next_level_size, scope_of, short_or_mark, unfolded, up_to_name,
}

fn has_detail(form: Binary) -> Bool { form is :arguments | :parameters | :returning }

type Layout {
  parts: read Parts,
  full_sizes: List<CappedSize>,
  outline_sizes: List<CappedSize>,  // A part's outline is its text with all of its details folded.
}
  claim @full_sizes.size == @parts.list.size and @outline_sizes.size == @parts.list.size
  claim every id, size in @full_sizes { size == min(spelling(@parts.list, id).size, too_large) }
  claim every id, size in @outline_sizes { size == min(folded_size(@parts.list, id, 0), too_large) }

fn Layout.new(parts: read Parts) -> Layout {
  claim result.parts.list == parts.list

  full = full_sizes(parts)
  var outlines = List<CappedSize>()
  for id, part in parts.list {
    invariant outlines.size == id

    size = match part {
      :name(name) => name.size
      :unary(form, operand) => form.before.size + outlines[operand] + form.after.size
      :binary(form, first, second) => {
        second_size = if has_detail(form) { min(full[second], mark.size) } else { outlines[second] }
        form.before.size + outlines[first] + form.between.size + second_size + form.after.size
      }
    }

    outlines.push(min(size, too_large))
  }

  Layout { parts, full_sizes: full, outline_sizes: outlines }
}

// Returns the most detailed line that fits in `width`. Returns none if that line is longer than
// `limit`, without building the rest of it.
pub fn fold(signature: Signature, width: u32, limit: u32) -> Text? {
  require width >= mark.size
  claim if result is some(line) {
    line.bytes == fitted(signature, width)
  } else {
    fitted(signature, width).size > limit
  }

  claim if limit >= width { result is not none }

  // These don't rest on `fitted`, so they would catch a slip that it shared with this code.
  claim if result is some(line) {
    line.size <= min(width, limit)
      and abridges(line, signature.text())
      and fills(line, signature, width)
      and if signature.text().size <= width { line.bytes == signature.text() } else { true }
  }

  root = signature.root
  if expand(signature.parts, root, min(width, limit)) is some(whole) { return whole }

  proof deeper_is_longer(signature.parts, root)
  layout = Layout(signature.parts)
  if layout.full_sizes[root] <= width { return none }
  if layout.outline_sizes[root] > width {
    line = try layout.name_only(root, width, limit)
    return if line.size <= limit { line } else { none }
  }

  (depth, size) = try layout.deepest_level(root, width, limit)
  layout.draw(:part(root, 0), limit, depth, spare: width - size)
}

// Returns the deepest level that can be shown in `width`, and the size of that line, or none if
// that's over `limit`. Each level is measured before it's entered, so the work follows the line's
// size, however much wider `width` is.
fn Layout.deepest_level(self, root: Id, width: u32, limit: u32) -> (Size, Size)? {
  proved require root < @parts.list.size and @outline_sizes[root] <= width < @full_sizes[root]
  claim if result is some((depth, size)) {
    mark.size <= size <= min(width, limit)
      and size == folded_size(@parts.list, root, depth)
      and folded_size(@parts.list, root, depth + 1) > width
  } else {
    any levels: Size { limit < folded_size(@parts.list, root, levels) <= width }
  }

  proof deeper_is_longer(@parts, root)
  var depth: Size = 0, size: Size = @outline_sizes[root], shown: List<Id> = [root]
  while size <= limit {
    invariant mark.size <= size <= width and size == folded_size(@parts.list, root, depth)
    invariant every levels: Size {
      if levels > depth {
        folded_size(@parts.list, root, levels) == size + growth(@parts.list, shown, levels - depth)
      }
    }

    decreases @parts.list.size - depth

    folded = @folded_details(shown)
    prove folded_size(@parts.list, root, depth + 1) == size + hidden_size(@parts.list, folded, 0)
    var deeper_size = size
    for at, detail in folded {
      invariant deeper_size == size + hidden_size(@parts.list, folded[..at], 0)
      invariant size <= deeper_size <= width

      deeper_size += @outline_sizes[detail] - mark.size
      if deeper_size > width { return (depth, size) }
    }

    (depth, size, shown) = (depth + 1, deeper_size, folded)
  }

  none
}

// Returns the detail behind each mark in these parts' outlines, in no particular order.
fn Layout.folded_details(self, take shown: List<Id>) -> List<Id> {
  proved require every id in shown { id < @parts.list.size }
  claim every id in result { id < @parts.list.size and @full_sizes[id] > mark.size }
  claim every levels: Int {
    if levels > 0 {
      growth(@parts.list, old shown, levels) == hidden_size(@parts.list, result, levels - 1)
    }
  }

  var folded = List<Id>(), pending = shown
  while pending.pop() is some(id) {
    invariant every waiting in pending { waiting < @parts.list.size }
    invariant every detail in folded {
      detail < @parts.list.size and @full_sizes[detail] > mark.size
    }

    invariant every levels: Int {
      if levels > 0 {
        growth(@parts.list, old shown, levels)
          == growth(@parts.list, pending, levels) + hidden_size(@parts.list, folded, levels - 1)
      }
    }

    decreases pending.sum(waiting => expanded_count(@parts.list, waiting))

    match @parts.list[id] {
      :name(_) => {}
      :unary(_, operand) => pending.push(operand)
      :binary(form, first, second) => {
        pending.push(first)
        if not has_detail(form) {
          pending.push(second)
        } else if @full_sizes[second] > mark.size {
          folded.push(second)
        }
      }
    }
  }

  folded
}

// The number beside a part is its level.
type Piece = text(Str) | part(Id, Size) | detail(Id, Size)

fn second_piece(form: Binary, second: Id, level: Size) -> Piece {
  proved require level < Size.largest()  // The next level has to be a Size too.

  if has_detail(form) { :detail(second, level + 1) } else { :part(second, level) }
}

// Writes out the levels down to `depth`, and then as much of the next one, from the left, as makes
// the line at most `spare` bytes longer. Returns none as soon as the line is longer than
// `max_size`, which only refuses a line and never changes it.
fn Layout.draw(self, start: Piece, max_size: Size, depth: Size = 0, spare: Size = 0) -> Text? {
  proved require is_in(@parts.list, start) and spare < too_large - mark.size
  spec least = piece_size(@parts.list, start, depth)
  spec whole = piece_text(@parts.list, start)
  claim if result is some(line) { least <= line.size <= min(max_size, least + spare) }
  claim if least + spare <= max_size { result is not none }
  claim if result is some(line) { abridges(line, whole) }
  spec drawn = piece_line(@parts.list, start, depth, spare)
  claim if result is some(line) { line.bytes == drawn } else { drawn.size > max_size }

  proof whole_is_kept(whole)
  var out = "", pending: List<Piece> = [start], room = spare
  while pending.pop() is some(piece) {
    invariant out.size <= max_size
      and room <= spare
      and every waiting in pending { is_in(@parts.list, waiting) }
    invariant out.size + pending_size(@parts.list, pending, depth) + room <= least + spare
    invariant out.size + pending_size(@parts.list, pending, depth) >= least
    invariant abridges(out.bytes + pending_text(@parts.list, pending), whole)
    invariant out.bytes + pending_line(@parts.list, pending, depth, room) == drawn
    decreases passes_left(@parts.list, pending)

    spec rest = pending_text(@parts.list, pending)
    match piece {
      :text(text) => {
        if out.size + text.size > max_size { return none }
        out.add(text)
      }
      :part(id, level) => @push_pieces(edit pending, id, level)
      // Folding a detail that's no longer than the mark would gain nothing.
      :detail(id, level) if level <= depth or @full_sizes[id] <= mark.size =>
        pending.push(:part(id, level))
      :detail(id, level) if level == depth + 1 and room > 0 => {
        room = @unfold(edit pending, id, level, room)
        proof cut_abridges(@parts, id, out, pending_text(@parts.list, pending), rest, whole)
      }
      :detail(id, _) => {
        pending.push(:text(mark))
        proof spelling_has_no_dot(@parts, id)
        proof folding_more(out, spelling(@parts.list, id), rest, whole)
      }
    }
  }

  out
}

// Pushes what a part is made of, so that its leftmost piece is last.
fn Layout.push_pieces(self, edit pending: List<Piece>, id: Id, level: Size) {
  from self

  proved require is_in(@parts.list, :part(id, level))

  // Without these, the proof of `draw` takes several times as long.
  claim passes_left(@parts.list, pending)
    < passes_left(@parts.list, old pending) + passes_per_part * expanded_count(@parts.list, id)
  claim pending_text(@parts.list, pending)
    == spelling(@parts.list, id) + pending_text(@parts.list, old pending)
  claim every depth: Size {
    pending_size(@parts.list, pending, depth)
      == pending_size(@parts.list, old pending, depth)
        + piece_size(@parts.list, :part(id, level), depth)
  }

  claim every depth: Size {
    every room: Size {
      pending_line(@parts.list, pending, depth, room)
        == pending_line(@parts.list, old pending + [:part(id, level)], depth, room)
    }
  } by {
    binary_line(@parts.list, old pending, id, level, depth, room)
  }

  match @parts.list[id] {
    :name(name) => pending.push(:text(name))
    :unary(form, operand) =>
      pending.extend([:text(form.after), :part(operand, level), :text(form.before)])
    :binary(form, first, second) => pending.extend([
      :text(form.after),
      second_piece(form, second, level),
      :text(form.between),
      :part(first, level),
      :text(form.before),
    ])
  }
}

// Pushes as many of a detail's items as there's room for, and returns the room that's left. Once an
// item has been left out there's none, so a later one is never shown in its place.
fn Layout.unfold(self, edit pending: List<Piece>, detail: Id, level: Size, room: Size) -> Size {
  proved require is_in(@parts.list, :detail(detail, level))
    and level > 0
    and @full_sizes[detail] > mark.size
    and room < too_large - mark.size
  proved require every waiting in pending { is_in(@parts.list, waiting) }
  claim result <= room and every waiting in pending { is_in(@parts.list, waiting) }
  claim pending_size(@parts.list, pending, level - 1) + result
    <= pending_size(@parts.list, old pending, level - 1) + mark.size + room
  claim pending_size(@parts.list, pending, level - 1)
    >= pending_size(@parts.list, old pending, level - 1) + mark.size
  claim passes_left(@parts.list, pending)
    <= passes_left(@parts.list, old pending) + passes_per_part * expanded_count(@parts.list, detail)
  claim is_whole_or_cut(
    pending_text(@parts.list, pending),
    spelling(@parts.list, detail),
    pending_text(@parts.list, old pending),
  )
  claim if room > 0 {
    pending_line(@parts.list, pending, level - 1, result)
      == pending_line(@parts.list, old pending + [:detail(detail, level)], level - 1, room)
  }

  growth = @outline_sizes[detail] - mark.size
  if growth <= room {
    pending.push(:part(detail, level))
    return room - growth
  }

  // A list's first operand is the same list without its last item.
  pending.push(:text(mark))
  proof cut_at(spelling(@parts.list, detail), 0, pending_text(@parts.list, old pending))
  var items = detail
  while @parts.list[items] is :binary(:list, leading, last) {
    invariant expanded_count(@parts.list, items) <= expanded_count(@parts.list, detail)
    invariant spelling(@parts.list, detail).starts_with(spelling(@parts.list, items))
    invariant saved(@parts.list, items) <= saved(@parts.list, detail)
    invariant leading_items(@parts.list, items, room) == leading_items(@parts.list, detail, room)

    proof spelling_has_no_dot(@parts, last)
    items = leading
    if @outline_sizes[items] + Binary.list.between.size <= room {
      pending.extend([:text(Binary.list.between), :part(items, level)])
      proof cut_at(
        spelling(@parts.list, detail),
        spelling(@parts.list, items).size + 2,
        pending_text(@parts.list, old pending),
      )
      break
    }
  }

  0
}
