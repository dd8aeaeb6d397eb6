// What a filtered text is, by README.md's rules. This is only for claims. It shares just the
// reading of a symbol with the code that it judges, and that has claims of its own.

import ../scheme { signature_of }
import ./fitted { fitted }
import ./grammar { is_word_byte, word_size }

pub spec fn filtered_text(text: [u8], width: Int, keep_symbols: Bool) -> [u8] {
  require width >= 3
  require text.size <= 1 << 48  // No text in memory is longer.
  decreases text.size

  if text.is_empty() { return [] }
  size = first_token_size(text)
  signature = signature_of(text[..size])
    else return text[..size] + filtered_text(text[size..], width, keep_symbols)

  end = size + clone_suffix_size(text[size..])
  fitted(signature, width)
    + (if end > size { " [clone ".bytes + text[size..end] + "]".bytes } else { [] })
    + (if keep_symbols { " \{".bytes + text[..end] + "}".bytes } else { [] })
    + filtered_text(text[end..], width, keep_symbols)
}

// A token is a colour code, a word or any other single byte. Only a word can be a symbol.
pub spec fn first_token_size(text: [u8]) -> Int {
  claim 1 <= result <= max(text.size, 1)

  colour_code_size(text) else max(word_size(text), 1)
}

spec fn colour_code_size(text: [u8]) -> Int? {
  if text.size < 2 or text[0] != 0x1b or text[1] != '[' { return none }
  settings = try text[2..].find_where(byte => byte is not '0'..='9' | ';')
  if text[2 + settings] is 'a'..='z' | 'A'..='Z' { settings + 3 } else { none }
}

pub spec fn clone_suffix_size(text: [u8]) -> Int {
  claim 0 <= result <= text.size
  decreases text.size

  if text.size < 2 or text[0] != '.' or not is_word_byte(text[1]) { return 0 }
  size = 1 + word_size(text[1..])
  size + clone_suffix_size(text[size..])
}

// Whether a byte can be no part of a word, a suffix or a colour code, as a space or an LF can't.
pub spec fn is_break(byte: u8) -> Bool {
  not is_word_byte(byte) and byte is not '.' | ';' | '[' | 0x1b
}
