import ./src/samples { Function }

// These were worked out by hand from README.md. Symbols stay in built kernels, so they mustn't
// change.
const known: List<(Text, Text)> = [
  ("kmain()", "_K5kmainFE"),
  ("mm::alloc(usize) -> *mut u8", "_K2mm5allocN5usizeC2u8MPTE"),
  ("swap(Vec<T>, Vec<T>)", "_K4swap3Vec1TG_dLCE"),
  ("f(a, b, a)", "_K1f1a1bLbLCE"),
  ("f(&[const a], [volatile b; 16])", "_K1f1aKSR1bV2_16ALCE"),
  ("_x::_x()", "_K2__x_aNFE"),
]

test "known signatures get their known symbols" {
  (signature, symbol) = each(known)
  expect encode(signature) == symbol
}

test "a symbol is a plain identifier" (function: Function) {
  symbol = encode(function.written())
  expect symbol.starts_with("_K")
  expect symbol.bytes.all(byte => byte.is_letter() or byte.is_digit() or byte == '_')
}

test "repeating a long type costs two bytes" {
  long = "collections::Map<fs::Inode, *mut fs::Page>"
  expect encode("f({long}, u8, {long})").size == encode("f({long}, u8)").size + 2
}
