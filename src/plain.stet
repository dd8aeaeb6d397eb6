// A plain name, such as `memcpy`, is its own symbol.

import ./marks { mark }
import ./parts { is_name }
import ./scheme { looks_packed }

// Returns none unless all of `word` is a name that can be its own symbol. No identifier begins with
// a digit, and a name that looks packed could be some signature's symbol.
pub fn plain_name(word: [u8]) -> Str? {
  if looks_packed(word) or not is_name(word) or word[0].is_digit() { return none }
  word.utf8()
}

pub fn shorten(name: Str, width: u32) -> Text {
  require width >= mark.size

  if name.size <= width { name } else { name.first_bytes(width - mark.size) + mark }
}
