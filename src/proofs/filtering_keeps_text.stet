// What follows from the rules for filtering, for proved.stet.

import ../rules/filtered { clone_suffix_size, filtered_text, first_token_size, is_break }
import ../rules/grammar { word_size }
import ../scheme { signature_of }

pub proof fn break_stays(before: [u8], byte: u8, after: [u8], width: Int, keep: Bool) {
  spec text = before + [byte] + after

  require is_break(byte), width >= 3, text.size <= 1 << 48

  claim filtered_text(text, width, keep)
    == filtered_text(before, width, keep) + [byte] + filtered_text(after, width, keep)

  decreases before.size

  if before.is_empty() {
    symbol_has_prefix(text[..1])
    return
  }

  token_ends_by_break(before, byte, after)
  spec size = first_token_size(before)
  prove text[..size] == before[..size]
  if signature_of(before[..size]) is none {
    break_stays(before[size..], byte, after, width, keep)
    return
  }

  suffix_ends_by_break(before[size..], byte, after)
  spec end = size + clone_suffix_size(before[size..])
  prove text[..end] == before[..end] and text[size..end] == before[size..end]
  break_stays(before[end..], byte, after, width, keep)
}

proof fn token_ends_by_break(before: [u8], byte: u8, after: [u8]) {
  require is_break(byte), not before.is_empty()
  claim first_token_size(before + [byte] + after) == first_token_size(before)
}

proof fn suffix_ends_by_break(before: [u8], byte: u8, after: [u8]) {
  require is_break(byte)
  claim clone_suffix_size(before + [byte] + after) == clone_suffix_size(before)
  decreases before.size

  if before.size < 2 { return }
  suffix_ends_by_break(before[1 + word_size(before[1..])..], byte, after)
}

pub proof fn other_text_stays(text: [u8], width: Int, keep: Bool) {
  require width >= 3, text.size <= 1 << 48
  require every at in 0..text.size - 1 { text[at] != '_' or text[at + 1] != 'K' }
  claim filtered_text(text, width, keep) == text
  decreases text.size

  if text.is_empty() { return }
  spec size = first_token_size(text)
  other_text_stays(text[size..], width, keep)
}

proof fn symbol_has_prefix(word: [u8]) {
  require word.size <= 1 << 48
  claim if signature_of(word) is not none { word.starts_with("_K") }
}
