// Fits a signature into a width, by folding its deepest details into a mark.
//
// A detail is a list of arguments or parameters, or a result. The function's own details are at
// level 1, the details inside those are at level 2, and so on. This works on the parts, and never
// expands more than the width, so it can show a signature of any size.

import ./expand { CappedSize, expand, full_sizes, too_large }
import ./parts { Binary, Id, Parts, Signature }

// No signature has a dot, so this can't be taken for part of one.
pub const mark = "..."

fn has_detail(form: Binary) -> Bool { form is :arguments | :parameters | :returning }

type Layout {
  parts: read Parts,
  full_sizes: List<CappedSize>,
  outline_sizes: List<CappedSize>,  // A part's outline is its text with all of its details folded.
}

fn Layout.new(parts: read Parts) -> Layout {
  full = full_sizes(parts)
  var outlines = List<CappedSize>()
  for part in parts.list {
    size = match part {
      :name(name) => name.size
      :unary(form, operand) => form.before.size + outlines[operand] + form.after.size
      :binary(form, first, second) => {
        second_size = if has_detail(form) { min(full[second], mark.size) } else { outlines[second] }
        form.before.size + outlines[first] + form.between.size + second_size + form.after.size
      }
    }

    outlines.push(min(size, too_large))
  }

  Layout { parts, full_sizes: full, outline_sizes: outlines }
}

// Returns the most detailed line that fits.
pub fn fold(signature: Signature, width: u32) -> Text {
  require width >= mark.size

  if expand(signature.parts, signature.root, width) is some(whole) { return whole }

  // Each level makes the line longer, so a binary search finds the deepest that fits.
  layout = Layout(signature.parts)
  root: Piece = :part(signature.root, 0)
  var line = layout.draw(root, width) else return layout.name_only(signature.root, width)
  var depth: Size = 0, too_deep = signature.parts.list.size
  while depth + 1 < too_deep {
    middle = (depth + too_deep) / 2
    if layout.draw(root, width, middle) is some(deeper) {
      (line, depth) = (deeper, middle)
    } else {
      too_deep = middle
    }
  }

  layout.draw(root, width, depth, spare: width - line.size)
    else panic("a detail is only unfolded if there's room for it")
}

// The number beside a part is its level.
type Piece = text(Str) | part(Id, Size) | detail(Id, Size)

fn second_piece(form: Binary, second: Id, level: Size) -> Piece {
  if has_detail(form) { :detail(second, level + 1) } else { :part(second, level) }
}

// Writes out the levels down to `depth`, and then as much of the next one, from the left, as makes
// the line at most `spare` bytes longer. Returns none as soon as the line is wider than `width`.
fn Layout.draw(self, start: Piece, width: Size, depth: Size = 0, spare: Size = 0) -> Text? {
  var out = "", pending: List<Piece> = [start], room = spare
  while pending.pop() is some(piece) {
    match piece {
      :text(text) => {
        if out.size + text.size > width { return none }
        out.add(text)
      }
      :part(id, level) => @push_pieces(edit pending, id, level)
      // Folding a detail that's no longer than the mark would gain nothing.
      :detail(id, level) if level <= depth or @full_sizes[id] <= mark.size =>
        pending.push(:part(id, level))
      :detail(id, level) if level == depth + 1 and room > 0 =>
        room = @unfold(edit pending, id, level, room)
      :detail(_, _) => pending.push(:text(mark))
    }
  }

  out
}

// Pushes what a part is made of, so that its leftmost piece is last.
fn Layout.push_pieces(self, edit pending: List<Piece>, id: Id, level: Size) {
  from self

  match @parts.list[id] {
    :name(name) => pending.push(:text(name))
    :unary(form, operand) =>
      pending.extend([:text(form.after), :part(operand, level), :text(form.before)])
    :binary(form, first, second) => pending.extend([
      :text(form.after),
      second_piece(form, second, level),
      :text(form.between),
      :part(first, level),
      :text(form.before),
    ])
  }
}

// Pushes as many of a detail's items as there's room for, and returns the room that's left. Once an
// item has been left out there's none, so a later one is never shown in its place.
fn Layout.unfold(self, edit pending: List<Piece>, detail: Id, level: Size, room: Size) -> Size {
  growth = @outline_sizes[detail] - mark.size
  if growth <= room {
    pending.push(:part(detail, level))
    return room - growth
  }

  // A list's first operand is the same list without its last item.
  pending.push(:text(mark))
  var items = detail
  while @parts.list[items] is :binary(:list, leading, _) {
    items = leading
    if @outline_sizes[items] + Binary.list.between.size <= room {
      pending.extend([:text(Binary.list.between), :part(items, level)])
      break
    }
  }

  0
}

// ## When even the outline is too wide

const scope_mark = "...::"

// Folds all that follows the function's name, then its scopes from the outside in, and then the end
// of the name.
fn Layout.name_only(self, function: Id, width: Size) -> Text {
  require width >= mark.size

  (scope, name) = @scope_and_name(function)
  room = width - mark.size
  outer = scope else return name[..min(name.size, room)] + mark

  ending = "::" + name
  if ending.size <= room and @draw(:part(outer, 0), room - ending.size) is some(scopes) {
    return scopes + ending + mark
  }

  if room <= scope_mark.size { return mark }
  if scope_mark.size + name.size > room {
    return scope_mark + name[..room - scope_mark.size] + mark
  }

  mark + @inner_scopes(outer, room - mark.size - ending.size) + ending + mark
}

fn Layout.scope_and_name(self, function: Id) -> (Id?, Str) {
  var scope: Id? = none, id = function
  loop {
    match @parts.list[id] {
      :name(name) => return (scope, name)
      :binary(:member, outer, name) => (scope, id) = (outer, name)
      :unary(_, first) | :binary(_, first, _) => id = first
    }
  }
}

// Returns the outlines of the innermost scopes that fit in `width`, each with `::` before it.
fn Layout.inner_scopes(self, scope: Id, width: Size) -> Text {
  var endings = List<Text>(), kept: Size = 0, room = width, id = scope
  while @ending(id, room) is some((first, ending)) {
    room -= ending.size
    endings.push(ending)
    if @parts.list[id] is :binary(:member, _, _) { kept = endings.size }
    id = first
  }

  endings[..kept].reversed().join("")
}

// Returns a part's first operand and the outline of what follows that, if it fits in `width`.
fn Layout.ending(self, id: Id, width: Size) -> (Id, Text)? {
  (first, text) = match @parts.list[id] {
    :name(_) => return none
    :unary(form, operand) => (operand, copy form.after)
    :binary(form, first, second) =>
      (first, form.between + (try @draw(second_piece(form, second, 0), width)) + form.after)
  }

  if text.size <= width { (first, text) } else { none }
}
