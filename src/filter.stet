// Finds the symbols in any text, and puts their signatures in their place.

import ./fold { fold }
import ./mark { mark }
import ./parts { name_bytes }
import ./problem { Problem }
import ./rules/filtered { clone_suffix_size, filtered_text, first_token_size }
import ./scheme { signature_of }

const colour_start = "\u{1b}["
const colour_settings = ascii_set("0123456789;")

// Returns the size of the colour code, the word or else the single byte that `rest` begins with.
fn token_size(rest: [u8]) -> Size {
  require not rest.is_empty()
  claim result == first_token_size(rest)

  if rest.starts_with(colour_start) {
    end = rest.skip(colour_start.size, colour_settings)
    if rest.get(end) is some(letter) and letter.is_letter() { return end + 1 }
  }

  max(rest.skip(0, name_bytes), 1)
}

// Returns the size of the clone suffix that `rest` begins with, which is words that each follow a
// dot. `size_without_clone_suffix` in hosts/c/words.c has the same rule, so change the two
// together.
fn suffix_size(rest: [u8]) -> Size {
  claim result == clone_suffix_size(rest)

  var size: Size = 0
  while size + 1 < rest.size and rest[size] == '.' and name_bytes.has(rest[size + 1]) {
    invariant size <= rest.size
      and size + clone_suffix_size(rest[size..]) == clone_suffix_size(rest)

    size = rest.skip(size + 1, name_bytes)
  }

  size
}

type Answer { bytes: List<u8> = [], limit: u32 } where bytes.size <= limit

fn Answer.room(self) -> u32 { @limit - u32(@bytes.size) }

fn Answer.add(edit self, more: [u8]) fails Problem {
  if more.size > @room() { fail :too_long }
  @bytes.extend(more)
}

fn Answer.add_between(edit self, before: Str, inside: [u8], after: Str) fails Problem {
  @add(before)
  @add(inside)
  @add(after)
}

pub fn replace_symbols(text: [u8], width: u32, limit: u32, keep_symbols: Bool) -> List<u8>
    fails Problem {
  require width >= mark.size
  spec whole = filtered_text(text, width, keep_symbols)
  claim if whole.size <= limit { succeeds and result == whole } else { fails :too_long }

  var answer = Answer { limit }, rest = text
  while not rest.is_empty() {
    invariant answer.limit == limit
      and answer.bytes + filtered_text(rest, width, keep_symbols) == whole

    size = token_size(rest)

    // A damaged symbol can't be told from a word such as `_KERNEL_END`, so it stays with no note.
    signature = signature_of(rest[..size]) else {
      answer.add(rest[..size])
      rest = rest[size..]
      continue
    }

    end = size + suffix_size(rest[size..])
    answer.add(fold(signature, width, answer.room()) else fail :too_long)
    if end > size { answer.add_between(" [clone ", rest[size..end], "]") }
    if keep_symbols { answer.add_between(" \{", rest[..end], "}") }
    rest = rest[end..]
  }

  answer.bytes
}
