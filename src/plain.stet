// A plain name, such as `memcpy`, is its own symbol.

import ./mark { mark }
import ./parts { is_name }
import ./rules/abridged { abridges }
import ./rules/grammar { is_plain_name }
import ./scheme { looks_packed }

// Returns none unless all of `word` is a name that can be its own symbol. No identifier begins with
// a digit, and a name that looks packed could be some signature's symbol.
pub fn plain_name(word: [u8]) -> Str? {
  claim (result is not none) == is_plain_name(word)
  claim if result is some(name) { name.bytes == word }

  if looks_packed(word) or not is_name(word) or word[0].is_digit() { return none }
  word.utf8()
}

pub fn shorten(name: Str, width: u32) -> Text {
  require width >= mark.size
  proved require is_plain_name(name)
  claim result.bytes
    == if name.size <= width { name.bytes } else { name.bytes[..width - 3] + "...".bytes }
  claim abridges(result, name)

  if name.size <= width { name } else { name[..width - mark.size] + mark }
}
