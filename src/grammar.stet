// The notation for signatures, as README.md gives it. This is only for claims, and shares nothing
// with the code that it judges.

// Splits a text into words, `::`, `->` and single bytes. Spaces only separate those, so two texts
// differ in nothing but spacing just when they have the same tokens.
pub spec fn tokens_of(text: [u8]) -> [[u8]] {
  decreases text.size

  first = text.first() else return []
  if first.is_space() { return tokens_of(text[1..]) }
  size = if text.starts_with("::") or text.starts_with("->") { 2 } else { max(word_size(text), 1) }
  [text[..size]] + tokens_of(text[size..])
}

pub spec fn word_size(text: [u8]) -> Int {
  claim 0 <= result <= text.size

  text.find_where(byte => not is_word_byte(byte)) else text.size
}

pub spec fn is_word_byte(byte: u8) -> Bool { byte is 'a'..='z' | 'A'..='Z' | '0'..='9' | '_' }

pub spec fn is_keyword(token: [u8]) -> Bool {
  token == "const" or token == "mut" or token == "volatile"
}

pub spec fn is_name_token(token: [u8]) -> Bool {
  token.size > 0 and not is_keyword(token) and every byte in token { is_word_byte(byte) }
}
