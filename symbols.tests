import ./src/samples { Function, samples }

const no_limit = u32.max_value()

// These were worked out by hand from README.md. Symbols stay in built kernels, so they mustn't
// change.
const known: List<(Text, Text)> = [
  ("kmain()", "_K5kmainFE"),
  ("mm::alloc(usize) -> *mut u8", "_K2mm5allocN5usizeC2u8MPTE"),
  ("swap(Vec<T>, Vec<T>)", "_K4swap3Vec1TG_dLCE"),
  ("f(a, b, a)", "_K1f1a1bLbLCE"),
  ("f(&[const a], [volatile b; 16])", "_K1f1aKSR1bV2_16ALCE"),
  ("_x::_x()", "_K2__x_aNFE"),
]

test "known signatures get their known symbols" {
  (signature, symbol) = each(known)
  expect encode(signature) == symbol
  expect decode(symbol, no_limit) == signature
}

test "a name's size is followed by _ only if the name begins with a digit or _" {
  first = Char(u8(each(0..128)))
  name = "{first}{"x".repeat(each(0, 8, 9, 99))}"
  if first is 'a'..='z' | 'A'..='Z' {
    expect encode("{name}()") == "_K{name.size}{name}FE"
  } else if first is '0'..='9' | '_' {
    expect encode("{name}()") == "_K{name.size}_{name}FE"
  } else {
    expect decode("_K{name.size}{each("", "_")}{name}FE", no_limit) fails :bad_symbol(_)
  }
}

test "a symbol is a plain identifier" (function: Function) {
  symbol = encode(function.written())
  expect symbol.starts_with("_K")
  expect symbol.bytes.all(byte => byte.is_letter() or byte.is_digit() or byte == '_')
}

test "spaces between tokens don't change the symbol" (function: Function) {
  signature = function.written()
  tight = signature.replace(", ", ",").replace("; ", ";").replace(" -> ", "->")
  expect encode(tight) == encode(signature)

  var loose = " {signature.replace(" ", "\t")}\r\n"
  for sign in ["::", ",", ";", "*", "&", "<", "(", ")", "[", "]"] {
    loose = loose.replace(sign, " {sign}  ")
  }

  expect encode(loose) == encode(signature)
}

test "a space inside a name or a sign is refused, and never dropped" {
  (split, at) = each(("f(unsigned long)", 11), ("a: :f()", 1), ("f() - > a", 4), ("f(con st a)", 6))
  expect encode(split) fails :bad_signature(found) and found == at
  expect encode(split.replace(" ", "")) succeeds
}

test "repeating a long type costs two bytes" {
  long = "collections::Map<fs::Inode, *mut fs::Page>"
  expect encode("f({long}, u8, {long})").size == encode("f({long}, u8)").size + 2
}

test "any signature is restored, if the limit allows" (function: Function) {
  signature = function.written()
  expect decode(encode(signature), u32(signature.size)) == signature
  expect decode(encode(signature), u32(signature.size - 1)) fails :too_long
}

test "references of several letters are restored" {
  names = List.filled_by(800, i => "T{i}").join(", ")
  signature = "f({names}, g<{names}>, {names.replace("T", "*T")})"
  expect decode(encode(signature), no_limit) == signature
}

test "a reference to its own part, or to a later one, is refused" {
  expect decode("_K1f1a_bLCE", no_limit) == "f(a, a)"
  expect decode("_K1f1a_cLCE", no_limit) fails :bad_reference(7)
  expect decode("_K1f1a_dLCE", no_limit) fails :bad_reference(7)
  expect decode("_K1fbCE", no_limit) fails :bad_reference(4)
  expect decode("_KaFE", no_limit) fails :bad_reference(2)
}

test "other people's names are told apart from damage" {
  expect decode(each("", "mem-cpy", "größe", "16"), no_limit) fails :not_a_symbol
}

test "damage is refused where it's found" {
  (symbol, at) = each(
    ("_K1fE", 4),     // It isn't a function.
    ("_K1g1fFE", 7),  // `g` is left over.
    ("_K1fFEE", 5),
    ("_K1fCE", 4),   // An operand is missing.
    ("_K1fPFE", 5),  // A pointer can't be called.
    ("_K1faFE", 4),  // This operand needs no reference.
    ("_K01fFE", 2),
    ("_K1_fFE", 2),
    ("_K0FE", 2),
    ("_K9fFE", 2),
    ("_K99999999999999999999fFE", 2),
    ("_K3a.bFE", 2),
    ("_K3mutFE", 2),
  )

  expect decode(symbol, no_limit) fails :bad_symbol(found) and found == at
}

fn expect_cuts_are_refused(signature: Str) {
  symbol = encode(signature)
  for size in 3..symbol.size { expect decode(symbol[..size], no_limit) fails :bad_symbol(_) }
}

test "a symbol that's cut short is never taken for another" {
  expect_cuts_are_refused(each(samples))

  // These have names that end as a symbol does.
  expect_cuts_are_refused(each("f()::E()", "f() -> FE", "f()::_K1fFE()"))
}

test "any symbol that's cut short is refused" (function: Function) {
  expect_cuts_are_refused(function.written())
}

test "a symbol is read even if it repeats a part, or has its parts in another order" {
  (symbol, signature) = each(("_K1f1a1aLCE", "f(a, a)"), ("_K1a1faCE", "f(a)"))
  expect decode(symbol, no_limit) == signature
  expect encode(signature) != symbol
}

test "what a damaged symbol decodes to is still a signature" {
  symbol = encode(each(samples))
  for at in 0..symbol.size {
    for byte in "PRKMVSFNGCTALE_abcz019 ".bytes {
      var damaged = copy symbol.bytes
      damaged[at] = byte
      signature = decode(damaged, no_limit) catch _ { continue }
      expect decode(encode(signature), no_limit) == signature
    }
  }
}

test "a line fits, and is either whole or marked" {
  signature = each(samples)
  symbol = encode(signature)
  for width in 3..=signature.size + 1 {
    line = fit(symbol, u32(width))
    expect line.size <= width
    expect if width >= signature.size { line == signature } else { line.contains("...") }
  }
}

test "a width with no room for the mark is refused, and so is a bad symbol" {
  expect fit("_K1fFE", u32(each(0..3))) fails :too_narrow
  expect fit("_K1fbCE", 80) fails :bad_reference(4)
}

test "fit_packed fits a packed symbol as fit does, and says why any other name isn't one" {
  symbol = encode(each(samples))
  for width in 3..100 {
    expect fit_packed(symbol, u32(width)) == fit(symbol, u32(width))
  }

  expect fit_packed(symbol, 2) fails :too_narrow
  expect fit_packed(each("", "_", "memcpy", "_ZN2mm5allocEm"), 80) fails :not_a_symbol
  expect fit_packed(each("_K", "_KE", "_KERNEL_END"), 80) fails :bad_symbol(2)
}
