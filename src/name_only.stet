// Shortens a function's name and its scopes, when even its outline is too wide to fold by levels.

part of fold

// Folds all that follows the function's name, then its scopes from the outside in, and then the end
// of the name. Here too, what's no longer than the mark isn't folded by itself. Scopes can be far
// longer than the symbol, so this gives up and returns none if those are over `limit`.
fn Layout.name_only(self, function: Id, width: u32, limit: u32) -> Text? {
  require width >= mark.size and function < @parts.list.size
  proved require @parts.list[function].is_function()
    and spelling(@parts.list, function).size > width
  spec whole = spelling(@parts.list, function)
  claim if limit >= width { result is not none }
  claim if result is some(line) { line.size <= width and abridges(line, whole) }
  spec drawn = name_line(@parts.list, function, width)
  claim if result is some(line) { line.bytes == drawn } else { drawn.size > limit }

  (scope, name) = @scope_and_name(function)
  room = width - mark.size
  outer = scope else {
    proof rest_is_folded([], [], name[..min(name.size, room)], whole)
    return name[..min(name.size, room)] + mark
  }

  spec scope_text = spelling(@parts.list, outer)
  spec ending_text = "::".bytes + name.bytes + after_name(@parts.list, function)
  rest = @rest_or_mark(function)
  ending = "::" + name + rest
  proof ends_are_kept("::".bytes + name.bytes, rest, after_name(@parts.list, function), [])
  if @outline_sizes[outer] + ending.size <= width {
    scopes = try @draw(:part(outer, 0), limit)
    proof abridged_in_turn(scopes, scope_text, ending, ending_text)
    return scopes + ending
  }

  if ending.size <= room {
    inner = try @inner_scopes(outer, room - ending.size, limit)
    proof abridged_in_turn(mark.bytes + inner.bytes, scope_text, ending, ending_text)
    return mark + inner + ending
  }

  lead = expand(@parts, outer, u32(mark.size)) else mark
  kept = room - lead.size - "::".size
  if kept <= 0 {
    proof mark_hides([], [], whole)
    return mark
  }

  proof whole_is_kept(scope_text)
  prove if scope_text.size > mark.size { abridges(mark, scope_text) } by {
    mark_hides([], [], scope_text)
  }

  proof rest_is_folded(lead, scope_text, "::".bytes + name.bytes[..kept], whole)
  lead + "::" + name[..kept] + mark
}

// Returns all that follows the function's name if that's as short as `()` or `(T)`, or else a mark.
fn Layout.rest_or_mark(self, function: Id) -> Text {
  proved require function < @parts.list.size and @parts.list[function].is_function()
  spec rest = after_name(@parts.list, function)
  claim result.bytes == short_or_mark(rest) and abridges(result, rest)

  if @parts.list[function].rank() is :call
      and @ending(function, mark.size) is some((path, parameters))
      and @parts.list[path].ranks_within(:qualified_name) {
    return parameters
  }

  proof mark_hides([], [], rest)
  mark
}

fn Layout.scope_and_name(self, function: Id) -> (Id?, Str) {
  require function < @parts.list.size
  proved require @parts.list[function].is_function()
  spec whole = spelling(@parts.list, function)
  claim result.0 == scope_of(@parts.list, function)
  claim is_name(result.1)
    and if result.0 is some(scope) { is_scope(@parts.list, scope) } else { true }
  claim whole
    == qualifier(@parts.list, result.0) + result.1.bytes + after_name(@parts.list, function)

  var scope: Id? = none, id = function
  loop {
    invariant scope_of(@parts.list, function)
      == if scope is none { scope_of(@parts.list, id) } else { scope }
    invariant if scope is some(outer) {
      is_scope(@parts.list, outer) and @parts.list[id] is :name(_)
    } else {
      id == function or is_scope(@parts.list, id)
    }

    invariant whole
      == qualifier(@parts.list, scope)
        + up_to_name(@parts.list, id)
        + after_name(@parts.list, function)

    match @parts.list[id] {
      :name(name) => return (scope, name)
      :binary(:member, outer, name) => (scope, id) = (outer, name)
      :unary(_, first) | :binary(_, first, _) => id = first
    }
  }
}

// Returns the outlines of the innermost scopes that fit in `width`, each with `::` before it, or
// none if they're longer than `limit`.
fn Layout.inner_scopes(self, scope: Id, width: Size, limit: Size) -> Text? {
  proved require is_scope(@parts.list, scope)
  proved require folded_size(@parts.list, scope, 0) > mark.size + width
  spec whole = spelling(@parts.list, scope)
  claim if limit >= width { result is not none }
  claim if result is some(text) {
    text.size <= width and abridges(mark.bytes + text.bytes, whole)
  }

  spec drawn = inner_text(@parts.list, scope, width)
  claim if result is some(text) { text.bytes == drawn } else { drawn.size > limit }

  proof mark_hides([], [], whole)
  spec var passed: [u8] = []
  var endings = List<Text>(), kept: Size = 0, room = width, id = scope
  while @ending(id, room) is some((first, ending)) {
    invariant room >= 0 and endings.sum(each => each.size) + room == width
    invariant is_scope(@parts.list, id) and whole == spelling(@parts.list, id) + passed
    invariant folded_size(@parts.list, id, 0) > mark.size + room
    invariant abridges(last_first(endings), passed)
    invariant kept <= endings.size and abridges(mark.bytes + last_first(endings[..kept]), whole)
    invariant last_first(endings).size + room == width

    spec further = inner_text(@parts.list, id, room)

    invariant drawn
      == if further.is_empty() {
        last_first(endings[..kept])
      } else {
        further + last_first(endings)
      }

    spec hidden = spelling(@parts.list, first)
    spec ending_text = spelling(@parts.list, id)[hidden.size..]
    spec passed = ending_text + passed
    proof abridged_in_turn(mark, hidden, ending.bytes + last_first(endings), passed)

    room -= ending.size
    endings.push(ending)
    if @parts.list[id] is :binary(:member, _, _) {
      if width - room > limit { return none }
      kept = endings.size
    }

    id = first
  }

  var out = ""
  for at in reverse 0..kept {
    invariant out.size + endings[..at].sum(each => each.size) <= width
    invariant out.bytes + last_first(endings[..at]) == last_first(endings[..kept])

    out.add(endings[at])
  }

  out
}

// Returns a part's first operand and the outline of what follows that, if it fits in `width`.
fn Layout.ending(self, id: Id, width: Size) -> (Id, Text)? {
  proved require is_scope(@parts.list, id)
  claim if result is some((first, text)) {
    first < id
      and text.size <= width
      and folded_size(@parts.list, first, 0) + text.size == folded_size(@parts.list, id, 0)
      and text.bytes == folded_text(@parts.list, id, 0, 0).last_items(text.size)
      and is_scope(@parts.list, first)
      and spelling(@parts.list, id).starts_with(spelling(@parts.list, first))
      and abridges(text, spelling(@parts.list, id)[spelling(@parts.list, first).size..])
  }

  claim if @parts.list[id] is :unary(_, first) | :binary(_, first, _) {
    if result is some((found, _)) {
      found == first
    } else {
      folded_size(@parts.list, id, 0) > folded_size(@parts.list, first, 0) + width
    }
  }

  (first, text) = match @parts.list[id] {
    :name(_) => return none
    :unary(form, operand) => (operand, copy form.after)
    :binary(form, first, second) => {
      inside = try @draw(second_piece(form, second, 0), width)
      proof ends_are_kept(form.between, inside, spelling(@parts.list, second), form.after)
      (first, form.between + inside + form.after)
    }
  }

  if text.size <= width { (first, text) } else { none }
}
