// The rules that take more than one call to state. Each function makes the real calls, and returns
// whether its rule held. None of this is in the built library.

import ./src/grammar { tokens_of }
import ./src/scheme { read_symbol }
import ./src/tokens { in_standard_spacing }
import ./symbols { decode, encode }

// Decoding restores the exact signature, token for token, unless it's longer than the limit.
pub fn decoding_restores(signature: [u8], limit: u32) -> ProofOnly<Bool> {
  claim result

  spec standard = in_standard_spacing(signature)
  symbol = encode(signature) catch _ { return proof_only(true) }
  decoded = decode(symbol, limit) catch problem {
    return proof_only(problem is :too_long and standard.size > limit)
  }

  proof_only(decoded.bytes == standard and tokens_of(decoded) == tokens_of(signature))
}

// Two signatures share a symbol only if they have the same tokens. So `f(unsigned long)` can't
// share one with `f(unsignedlong)`, nor `a: :f()` with `a::f()`.
pub fn symbols_are_distinct(one: [u8], other: [u8]) -> ProofOnly<Bool> {
  claim result

  symbol = encode(one) catch _ { return proof_only(true) }
  other_symbol = encode(other) catch _ { return proof_only(true) }

  // Reading a symbol gives back the parts of any signature that has it, so there's only one.
  _ = read_symbol(symbol) catch _ { return proof_only(false) }
  proof_only(symbol != other_symbol or tokens_of(one) == tokens_of(other))
}
