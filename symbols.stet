// Packs function signatures into linker symbols, and unpacks them for crash listings and other
// texts.
//
// Input is taken as bytes, so a signature or a symbol that isn't UTF-8 is refused like any other
// mistake, and the filter takes any text.

// The caller may be reading a damaged file, and a panic would end it.
must not panic
must terminate

import ./src/expand { expand }
import ./src/filter { replace_symbols }
import ./src/fold { fold }
import ./src/mark { mark }
import ./src/parse { parse }
import ./src/parts { Signature, has_no_repeats, spelling_has_no_dot }
import ./src/plain { plain_name, shorten }
import ./src/problem { Problem }
import ./src/proofs/abridging { whole_or_marked }
import ./src/proofs/spelling_is_grammatical { is_grammatical }
import ./src/rules/abridged { abridges }
import ./src/rules/filtered { filtered_text }
import ./src/rules/fitted { fills, fitted }
import ./src/rules/grammar { is_plain_name, is_signature, tokens_of }
import ./src/scheme {
  has_only_identifier_bytes, is_symbol_of, read_symbol, symbols_are_reserved, write_symbol,
}
import ./src/tokens { in_standard_spacing, name_stands_alone }

// Returns the linker symbol for a signature such as `mm::alloc(usize) -> *mut u8`. A plain name
// such as `memcpy` is its own symbol.
export fn encode(signature: [u8]) -> Text fails Problem {
  spec trimmed = signature.trim()
  claim succeeds == (is_signature(signature) or is_plain_name(trimmed))

  // A linker takes any identifier.
  claim if succeeds {
    has_only_identifier_bytes(result) and result.size > 0 and not result[0].is_digit()
  }

  claim if is_plain_name(trimmed) {
    succeeds and result.bytes == trimmed and tokens_of(signature) == [trimmed]
  }

  claim if is_signature(signature) {
    succeeds and result.starts_with("_K") and any parsed: Signature {
      is_symbol_of(result, parsed)
        and parsed.text() == in_standard_spacing(signature)
        and tokens_of(parsed.text()) == tokens_of(signature)
        and has_no_repeats(parsed.parts.list)
    }
  }

  if plain_name(signature.trim()) is some(name) {
    proof name_stands_alone(signature)
    return name
  }

  parsed = parse(signature)
  proof is_grammatical(parsed)
  write_symbol(parsed)
}

// Returns the whole signature that a symbol stands for, in standard spacing. A short symbol can
// stand for a huge one, so this fails with `too_long`, before it expands anything, if that has more
// than `limit` bytes. A plain name stands for itself.
export fn decode(symbol: [u8], limit: u32) -> Text fails Problem {
  claim if succeeds {
    result.size <= limit
      and (is_plain_name(symbol) or any stored: Signature { is_symbol_of(symbol, stored) })
  }

  // Even a damaged symbol can't put anything but a signature in a listing.
  claim if succeeds and not is_plain_name(symbol) { is_signature(result) }

  // So a dot in a fitted line always belongs to a mark.
  claim if succeeds { not result.has('.') }
  claim every stored: Signature {
    if is_symbol_of(symbol, stored) {
      if stored.text().size <= limit {
        succeeds and result.bytes == stored.text()
      } else {
        fails :too_long
      }
    }
  }

  claim if is_plain_name(symbol) {
    if symbol.size <= limit { succeeds and result.bytes == symbol } else { fails :too_long }
  }

  proof symbols_are_reserved(symbol)
  if plain_name(symbol) is some(name) {
    if name.size > limit { fail :too_long }
    return name
  }

  signature = read_symbol(symbol)
  proof is_grammatical(signature)
  proof spelling_has_no_dot(signature.parts, signature.root)
  expand(signature.parts, signature.root, limit) else fail :too_long
}

// Returns a symbol's signature in at most `width` bytes, which are also its columns. The deepest
// details are folded first, and `...` stands wherever something is left out. A plain name is cut at
// its end.
export fn fit(symbol: [u8], width: u32) -> Text fails Problem {
  claim if succeeds {
    result.size <= width
      and (is_plain_name(symbol) or any stored: Signature { is_symbol_of(symbol, stored) })
  }

  // A narrower line would leave something out with no room to mark it.
  claim if width < 3 { fails :too_narrow }

  // `fitted` gives the very line. The rest would catch a slip that it shared with the code:
  // `abridges` one that shows wrong text, and `fills` one that folds a level too many.
  claim every stored: Signature {
    if is_symbol_of(symbol, stored) and width >= 3 {
      succeeds
        and result.bytes == fitted(stored, width)
        and abridges(result, stored.text())
        and fills(result, stored, width)
        and if stored.text().size <= width {
          result.bytes == stored.text()
        } else {
          result.contains("...")
        }
    }
  }

  claim if is_plain_name(symbol) and width >= 3 {
    succeeds
      and abridges(result, symbol)
      and result.bytes
        == if symbol.size <= width { symbol } else { symbol[..width - 3] + "...".bytes }
  }

  proof symbols_are_reserved(symbol)
  if width < mark.size { fail :too_narrow }
  if plain_name(symbol) is some(name) { shorten(name, width) } else { fit_packed(symbol, width) }
}

// Fits only a packed symbol, and says why any other name isn't one.
export fn fit_packed(symbol: [u8], width: u32) -> Text fails Problem {
  claim if succeeds {
    any stored: Signature { is_symbol_of(symbol, stored) }
  }

  claim if width < 3 { fails :too_narrow }
  claim every stored: Signature {
    if is_symbol_of(symbol, stored) and width >= 3 {
      succeeds and result.bytes == fitted(stored, width)
    }
  }

  if width < mark.size { fail :too_narrow }
  signature = read_symbol(symbol)
  line = fold(signature, width, limit: width) else panic("no line is longer than its width")
  proof whole_or_marked(line, signature.text())
  line
}

// Returns any text with its symbols replaced by their signatures, each fitted to `width`. With
// `keep_symbols`, each symbol follows in braces. Fails with `too_long`, without building the rest,
// as soon as the answer has more than `limit` bytes.
export fn filter(text: [u8], width: u32, limit: u32, keep_symbols: Bool) -> List<u8> fails Problem {
  claim if succeeds { result.size <= limit }
  claim if width < 3 {
    fails :too_narrow
  } else {
    whole = filtered_text(text, width, keep_symbols)
    if whole.size <= limit { succeeds and result == whole } else { fails :too_long }
  }

  if width < mark.size { fail :too_narrow }
  replace_symbols(text, width, limit, keep_symbols)
}

// Returns a line that explains a problem to a person.
export fn explain(problem: Problem) -> Text { "{problem}" }
