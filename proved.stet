// The rules that take more than one call to state. Each function makes the real calls, and returns
// whether its rule held. None of this is in the built library.

import ./src/proofs/filtering_keeps_text { break_stays, other_text_stays }
import ./src/rules/filtered { is_break }
import ./src/rules/grammar { is_plain_name, tokens_of }
import ./src/scheme { signature_of, symbols_are_reserved, write_symbol }
import ./src/tokens { in_standard_spacing }
import ./symbols { decode, encode, filter, fit }

// Decoding restores the exact signature or plain name, token for token, unless it's longer than the
// limit.
pub fn decoding_restores(signature: [u8], limit: u32) -> ProofOnly<Bool> {
  claim result

  spec standard = in_standard_spacing(signature)
  symbol = encode(signature) catch _ { return proof_only(true) }
  decoded = decode(symbol, limit) catch problem {
    return proof_only(problem is :too_long and standard.size > limit)
  }

  proof_only(decoded.bytes == standard and tokens_of(decoded) == tokens_of(signature))
}

// Two signatures or plain names share a symbol only if they have the same tokens. So
// `f(unsigned long)` can't share one with `f(unsignedlong)`, nor `a: :f()` with `a::f()`.
pub fn symbols_are_distinct(one: [u8], other: [u8]) -> ProofOnly<Bool> {
  claim result

  symbol = encode(one) catch _ { return proof_only(true) }
  other_symbol = encode(other) catch _ { return proof_only(true) }

  // Reading a symbol gives back the parts of any signature that has it, so there's only one.
  _ = signature_of(symbol)
  proof symbols_are_reserved(symbol)
  proof_only(symbol != other_symbol or tokens_of(one) == tokens_of(other))
}

// A text with no `_K` in it comes out as it went in, or is refused just if it's over the limit.
pub fn other_text_is_untouched(text: [u8], width: u32, limit: u32, keep: Bool) -> ProofOnly<Bool> {
  claim result

  if width < 3 or text.contains("_K") { return proof_only(true) }
  proof other_text_stays(text, width, keep)
  shown = filter(text, width, limit, keep) catch _ { return proof_only(text.size > limit) }
  proof_only(shown == text)
}

// So does a plain name, even one that has `_K` in it.
pub fn plain_names_are_untouched(
  name: [u8],
  width: u32,
  limit: u32,
  keep: Bool,
) -> ProofOnly<Bool> {
  proved require is_plain_name(name)
  claim result

  if width < 3 { return proof_only(true) }
  proof symbols_are_reserved(name)
  shown = filter(name, width, limit, keep) catch _ { return proof_only(name.size > limit) }
  proof_only(shown == name)
}

// A packed symbol by itself is filtered to the line that fitting gives.
pub fn filtering_shows_what_fitting_does(symbol: [u8], width: u32, limit: u32) -> ProofOnly<Bool> {
  proved require not is_plain_name(symbol)
  claim result

  line = fit(symbol, width) catch _ { return proof_only(true) }

  // Writing the symbol again shows that all of it is one word.
  signature = signature_of(symbol) else return proof_only(false)
  _ = write_symbol(signature)
  shown = filter(symbol, width, limit, false) catch _ { return proof_only(line.size > limit) }
  proof_only(shown == line.bytes)
}

// A space, a line's ending or any other break stays in its place, and what's on one side of it has
// no effect on the other. So a text can be filtered a line at a time.
pub fn breaks_are_kept(
  text: [u8],
  at: Size,
  width: u32,
  limit: u32,
  keep: Bool,
) -> ProofOnly<Bool> {
  require at < text.size
  proved require is_break(text[at])
  claim result

  shown = filter(text, width, limit, keep) catch _ { return proof_only(true) }
  proof break_stays(text[..at], text[at], text[at + 1..], width, keep)
  before = filter(text[..at], width, limit, keep) catch _ { return proof_only(false) }
  after = filter(text[at + 1..], width, limit, keep) catch _ { return proof_only(false) }
  proof_only(shown == before + [text[at]] + after)
}
