// What a folded line should be. This is only for claims. It shares the parts, their spelling and
// the mark with the code that it judges, but none of the folding.

import ../mark { mark }
import ../parts { Id, Part, Signature, refers_only_below, spelling }
import ../proofs/levels { next_level_is_longer }

// The very line for a signature and a width. It knows of no limit, so it also says that `fit` and
// `filter` show a signature in the same way.
pub spec fn fitted(signature: Signature, width: Int) -> [u8] {
  opaque

  require width >= mark.size

  parts = signature.parts.list
  root = signature.root
  if signature.text().size <= width { return signature.text() }
  if folded_size(parts, root, 0) > width { return name_line(parts, root, width) }
  depth = deepest_within(parts, root, width, parts.size)
  folded_text(parts, root, depth, width - folded_size(parts, root, depth))
}

// Whether a line is as long as the signature would be, shown down to any level that fits.
// `fitted` implies this, but it's long, and could share a slip with the code. This is a short,
// separate check on the length alone. `abridges` would allow a bare mark at any width, and this
// doesn't.
pub spec fn fills(line: [u8], signature: Signature, width: Int) -> Bool {
  every levels: Size {
    size = folded_size(signature.parts.list, signature.root, levels)
    size > width or size <= line.size
  }
}

// ## Folding by levels

// The size of a part's text, with this many levels of its details shown. This doesn't call the
// code's `has_detail`, so that the claims judge that too.
pub spec fn folded_size(parts: [Part], id: Int, levels: Int) -> Int {
  claim min(spelling(parts, id).size, mark.size) <= result <= spelling(parts, id).size
  decreases max(id, 0)

  if not 0 <= id < parts.size or not refers_only_below(parts[id], id) { return 0 }
  match parts[id] {
    :name(name) => name.size
    :unary(form, operand) =>
      form.before.size + folded_size(parts, operand, levels) + form.after.size
    :binary(form, first, second) => {
      second_size = if form is :member | :array | :list {
        folded_size(parts, second, levels)
      } else if levels > 0 {
        folded_size(parts, second, levels - 1)
      } else {
        min(spelling(parts, second).size, mark.size)
      }

      form.before.size
        + folded_size(parts, first, levels)
        + form.between.size
        + second_size
        + form.after.size
    }
  }
}

// The most levels, up to `most`, that can be shown in `width`.
spec fn deepest_within(parts: [Part], id: Int, width: Int, most: Int) -> Int {
  claim 0 <= result <= max(most, 0)
  claim result == 0 or folded_size(parts, id, result) <= width
  claim every levels in result + 1..most + 1 { folded_size(parts, id, levels) > width }
  decreases max(most, 0)

  if most <= 0 { return 0 }
  if folded_size(parts, id, most) <= width {
    most
  } else {
    deepest_within(parts, id, width, most - 1)
  }
}

// The text of a part with this many levels of its details shown, and as much of the next level,
// from the left, as adds at most `spare` bytes.
pub spec fn folded_text(parts: [Part], id: Int, levels: Int, spare: Int) -> [u8] {
  claim if levels >= 0 { result.size >= folded_size(parts, id, levels) }
  decreases (max(id, 0), 0)

  if not 0 <= id < parts.size or not refers_only_below(parts[id], id) { return [] }
  match parts[id] {
    :name(name) => name.bytes
    :unary(form, operand) =>
      form.before.bytes + folded_text(parts, operand, levels, spare) + form.after.bytes
    :binary(form, first, second) => {
      left = max(spare - next_level_size(parts, first, levels), 0)
      second_text = if form is :member | :array | :list {
        folded_text(parts, second, levels, left)
      } else if levels > 0 {
        folded_text(parts, second, levels - 1, left)
      } else {
        unfolded(parts, second, left)
      }

      form.before.bytes
        + folded_text(parts, first, levels, spare)
        + form.between.bytes
        + second_text
        + form.after.bytes
    }
  }
}

// How many bytes the level after these adds to a part.
pub spec fn next_level_size(parts: [Part], id: Int, levels: Int) -> Int {
  claim result >= 0 by { next_level_is_longer(parts, id, levels) }

  folded_size(parts, id, levels + 1) - folded_size(parts, id, levels)
}

// As many of a detail's items as are at most `spare` bytes longer than a mark.
pub spec fn unfolded(parts: [Part], detail: Int, spare: Int) -> [u8] {
  claim result.size >= min(spelling(parts, detail).size, mark.size)
  decreases (max(detail, 0), 2)

  if spelling(parts, detail).size <= mark.size
      or (spare > 0 and folded_size(parts, detail, 0) - mark.size <= spare) {
    return folded_text(parts, detail, 0, 0)
  }

  if spare > 0 { leading_items(parts, detail, spare) + mark.bytes } else { mark.bytes }
}

// As many of a list's items as fit in `width`, short of all, each with a comma after it.
pub spec fn leading_items(parts: [Part], id: Int, width: Int) -> [u8] {
  decreases (max(id, 0), 1)

  if not 0 <= id < parts.size or not refers_only_below(parts[id], id) { return [] }
  :binary(:list, leading, _) = parts[id] else return []
  if folded_size(parts, leading, 0) + ", ".size > width {
    return leading_items(parts, leading, width)
  }

  folded_text(parts, leading, 0, 0) + ", ".bytes
}

// ## When even the outline is too wide

// The line for a function whose outline is too wide.
pub spec fn name_line(parts: [Part], function: Int, width: Int) -> [u8] {
  require width >= mark.size

  room = width - mark.size
  named = up_to_name(parts, function)
  outer = scope_of(parts, function) else return named.first_items(room) + mark.bytes

  name = named[spelling(parts, outer).size..]
  ending = name + short_or_mark(after_name(parts, function))
  if folded_size(parts, outer, 0) + ending.size <= width {
    return folded_text(parts, outer, 0, 0) + ending
  }

  if ending.size <= room {
    return mark.bytes + inner_text(parts, outer, room - ending.size) + ending
  }

  lead = short_or_mark(spelling(parts, outer))
  if room - lead.size <= "::".size { return mark.bytes }
  lead + name.first_items(room - lead.size) + mark.bytes
}

// The text of a function or a path, as far as the end of its own name.
pub spec fn up_to_name(parts: [Part], id: Int) -> [u8] {
  claim spelling(parts, id).starts_with(result)
  decreases max(id, 0)

  if not 0 <= id < parts.size or not refers_only_below(parts[id], id) { return [] }
  match parts[id] {
    :unary(:no_parameters, first) => up_to_name(parts, first)
    :binary(:arguments | :parameters | :returning, first, _) => up_to_name(parts, first)
    else => spelling(parts, id)
  }
}

pub spec fn after_name(parts: [Part], id: Int) -> [u8] {
  spelling(parts, id)[up_to_name(parts, id).size..]
}

pub spec fn short_or_mark(text: [u8]) -> [u8] {
  if text.size <= mark.size { text } else { mark.bytes }
}

// The scope that a function's name is in.
pub spec fn scope_of(parts: [Part], id: Int) -> Id? {
  claim if result is some(outer) { spelling(parts, outer).size <= up_to_name(parts, id).size }
  decreases max(id, 0)

  if not 0 <= id < parts.size or not refers_only_below(parts[id], id) { return none }
  match parts[id] {
    :binary(:member, outer, _) => outer
    :unary(:no_parameters, first) => scope_of(parts, first)
    :binary(:arguments | :parameters | :returning, first, _) => scope_of(parts, first)
    else => none
  }
}

// The longest end of a scope's outline that fits in `width` and begins with a scope's `::`.
pub spec fn inner_text(parts: [Part], id: Int, width: Int) -> [u8] {
  decreases max(id, 0)

  if not 0 <= id < parts.size or not refers_only_below(parts[id], id) { return [] }
  first = match parts[id] {
    :name(_) => return []
    :unary(_, first) | :binary(_, first, _) => first
  }

  size = folded_size(parts, id, 0) - folded_size(parts, first, 0)
  if size > width { return [] }
  further = inner_text(parts, first, width - size)
  if further.is_empty() and parts[id] is not :binary(:member, _, _) { return [] }
  further + folded_text(parts, id, 0, 0).last_items(size)
}
