import ../symbols { decode, encode, filter, fit }
import ./samples { Function, Name, samples }

const no_limit = u32.max_value()

fn expect_plain(name: Str) {
  expect encode(name) == name
  expect encode(" \r\n{name}\t ") == name
  expect decode(name, u32(name.size)) == name
  expect decode(name, u32(name.size - 1)) fails :too_long
  expect fit(name, u32(max(name.size, 3))) == name
  for width in 3..name.size { expect fit(name, u32(width)) == "{name[..width - 3]}..." }
  expect fit(name, 2) fails :too_narrow
  expect filter(name, 3, no_limit, true) == name
}

fn expect_refused(text: [u8]) {
  expect encode(text) fails :bad_signature(_)
  expect decode(text, no_limit) fails
  expect fit(text, 80) fails
}

test "a plain name is its own symbol" {
  expect_plain(each("memcpy", "_start", "isr_14", "kmain", "f", "_", "mutex", "_ZN2mm5allocEm"))
  expect encode(" memcpy\t") == "memcpy"
  expect encode("kmain()") == "_K5kmainFE"
}

test "any name is its own symbol, unless it begins with a digit" (name: Name) {
  word = name.word()
  if word[0].is_digit() { expect_refused(word) } else { expect_plain(word) }
}

test "a plain name is cut at its end" {
  expect fit("isr_common", 10) == "isr_common"
  expect fit("isr_common", 9) == "isr_co..."
  expect fit("isr_common", 3) == "..."
  expect fit("isr_common", 2) fails :too_narrow
}

test "a plain name is one name by itself" {
  expect_refused(each("mm::init", "Vec<T>", "*u8", "unsigned long", "memcpy.part.0", "mem-cpy"))
}

test "a keyword, a number and an empty text aren't plain names" {
  expect_refused(each("const", "mut", "volatile", " mut ", "16", "2nd_stage", "", " "))
}

test "a plain name has only letters, digits and _" {
  for byte in 0..256 {
    name: List<u8> = ['a', u8(byte), 'z']
    if byte is 'a'..='z' | 'A'..='Z' | '0'..='9' | '_' {
      expect encode(name).bytes == name
    } else {
      expect_refused(name)
    }
  }
}

test "a plain name's symbol can't have spaces around it" {
  symbol = each("memcpy ", " memcpy", "memcpy\n")
  expect decode(symbol, no_limit) fails :not_a_symbol
  expect fit(symbol, 80) fails :not_a_symbol
}

test "a name may begin with _K" {
  expect_plain(each("_K", "_KE", "_KERNEL_END", "_KERNEL_BASE", "_Kernel_start", "_K_1fFE"))
}

test "a name that would be read as a damaged symbol is refused" {
  expect_refused(each("_K5kmainF", "_K1fbCE", "_KaFE", "_K8_init"))
}

test "a name that would be read as a signature is refused" {
  expect encode(each("_K5kmainFE", " _K5kmainFE ", "_K1f1a1aLCE")) fails :bad_signature(_)
}

test "no name can take a signature's symbol" (function: Function) {
  expect encode(encode(function.written())) fails :bad_signature(_)
}
