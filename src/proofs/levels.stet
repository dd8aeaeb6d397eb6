// How the size of a folded text grows with the levels that are shown.

import ../parts { Part, Parts, refers_only_below, spelling }
import ../rules/fitted { folded_size }

// Showing more levels never shortens a text, and it has no more levels than there are parts.
pub proof fn deeper_is_longer(parts: Parts, id: Int) {
  require 0 <= id < parts.list.size
  claim folded_size(parts.list, id, parts.list.size) == spelling(parts.list, id).size
  claim every fewer: Size {
    every more: Size {
      if fewer <= more {
        folded_size(parts.list, id, fewer) <= folded_size(parts.list, id, more)
      }
    }
  }

  all_levels_are_whole(parts.list, id, parts.list.size)
}

proof fn all_levels_are_whole(parts: [Part], id: Int, levels: Int) {
  require levels >= id
  claim folded_size(parts, id, levels) == spelling(parts, id).size
  decreases max(id, 0)

  if not 0 <= id < parts.size or not refers_only_below(parts[id], id) { return }
  match parts[id] {
    :name(_) => {}
    :unary(_, operand) => all_levels_are_whole(parts, operand, levels)
    :binary(_, first, second) => {
      all_levels_are_whole(parts, first, levels)
      all_levels_are_whole(parts, second, levels)
      all_levels_are_whole(parts, second, levels - 1)
    }
  }
}

pub proof fn next_level_is_longer(parts: [Part], id: Int, levels: Int) {
  claim folded_size(parts, id, levels) <= folded_size(parts, id, levels + 1)
  decreases max(id, 0)

  if not 0 <= id < parts.size or not refers_only_below(parts[id], id) { return }
  match parts[id] {
    :name(_) => {}
    :unary(_, operand) => next_level_is_longer(parts, operand, levels)
    :binary(_, first, second) => {
      next_level_is_longer(parts, first, levels)
      next_level_is_longer(parts, second, levels)
      next_level_is_longer(parts, second, levels - 1)
    }
  }
}
