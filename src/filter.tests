import ../symbols { encode, filter, fit, fit_packed }
import ./numerals { put_numeral }
import ./samples { Function }

const no_limit = u32.max_value()
const escape = "\u{1b}"

fn filtered(text: [u8], width: u32 = 60, keep_symbols: Bool = false) -> List<u8> {
  filter(text, width, no_limit, keep_symbols)
}

test "a symbol is replaced, and each gets the whole width" {
  expect filtered("undefined reference to '_K4swap3Vec1TG_dLCE'")
    == "undefined reference to 'swap(Vec<T>, Vec<T>)'"
  expect filtered("<_K5sched4idleNFE+0x8> calls _K2mm3oomN5usizeCE@plt", 12)
    == "<...::idle()+0x8> calls mm::oom(...)@plt"
}

test "the words that follow a symbol, each after a dot, are its suffix" {
  (text, shown) = each(
    (
      "(.text._K5kmainFE.isra.0+0x10) in _K5kmainFE.",
      "(.text.kmain() [clone .isra.0]+0x10) in kmain().",
    ),
    ("_K1fFE._K1gFE", "f() [clone ._K1gFE]"),
    ("_K1fFE.cold.._K1gFE", "f() [clone .cold]..g()"),
    ("_K1fzCE._K1gFE", "_K1fzCE.g()"),
  )

  expect filtered(text) == shown
}

test "a symbol that's kept follows in braces, with its suffix" {
  expect filtered("at _K5kmainFE.cold, _K4swap3Vec1TG_dLCE", 18, keep_symbols: true)
    == "at kmain() [clone .cold] \{_K5kmainFE.cold}, swap(Vec<T>, ...) \{_K4swap3Vec1TG_dLCE}"
}

test "a word stays unless all of it is a symbol" {
  text = "_KERNEL_END _K5kmainF x_K5kmainFE _K5kmainFEE _K1fzCE.cold"
  expect filtered(text, keep_symbols: each(false, true)) == text
}

test "a plain name stays, even if symbols are kept" {
  expect filtered("isr_common in boot.o calls _K1fFE", 5, keep_symbols: true)
    == "isr_common in boot.o calls f() \{_K1fFE}"
}

test "what was put in isn't searched again" { expect filtered("_K6__K1fFEFE") == "_K1fFE()" }

test "a colour code is no part of a word" {
  (text, shown) = each(
    ("^[01m^[K_K5kmainFE^[m.cold", "^[01m^[Kkmain()^[m.cold"),
    ("^[1_K5kmainFE", "^[1_K5kmainFE"),
    ("^[1mm_K5kmainFE", "^[1mm_K5kmainFE"),
    ("^[1;_K5kmainFE", "^[1;kmain()"),
    ("x^[01;31m_K5kmainFE.^[mcold^[1", "x^[01;31mkmain().^[mcold^[1"),
  )

  expect filtered(text.replace("^", escape)) == shown.replace("^", escape)
}

test "a text needn't be UTF-8, and the limit is exact" {
  text = concat([[0xff], "_K1fFE\0\r\n_K1fFE"])
  expect filter(text, 60, 10, false) == concat([[0xff], "f()\0\r\nf()"])
  expect filter(text, 60, 9, false) fails :too_long
  expect filter("abc", 60, 2, false) fails :too_long
  expect filter("", 60, 0, false) == ""
}

test "a width under 3 is refused, whatever the text and the limit" {
  expect filter(
    each("", "abc", "_K1fFE"),
    u32(each(0..3)),
    each(2, no_limit),
    false,
  ) fails :too_narrow
}

test "ten thousand bombs are all replaced, or refused if the width lets them grow" {
  // Each level doubles the signature, as in f(P<P<a, a>, P<a, a>>).
  var bomb = "_K1f1P1a_cLG"
  for level in 1..40 {
    bomb.push('_')
    put_numeral(edit bomb, 2 + 2 * level, :letters)
    bomb.add("L_bG")
  }

  bomb.add("CE")
  text = List.filled(10_000, bomb).join(" ")
  expect filter(text, 60, 1_000_000, false) == List.filled(10_000, fit(bomb, 60)).join(" ")
  expect filter(text, 100_000, 1_000_000, false) fails :too_long
}

// A slow model, from README.md's rules. It marks the colour codes first, then cuts the text into
// words and single bytes, and only then looks for symbols.
data Cut { bytes: List<u8>, is_word: Bool }

fn model_cuts(text: [u8]) -> List<Cut> {
  var in_word = text.map(byte => byte.is_letter() or byte.is_digit() or byte == '_')
  for start in 0..text.size {
    for end in start + 2..text.size {
      if text[start] == 0x1b
          and text[start + 1] == '['
          and text[start + 2..end].all(byte => byte.is_digit() or byte == ';')
          and text[end].is_letter() {
        for at in start..=end { in_word[at] = false }
      }
    }
  }

  var cuts = List<Cut>()
  for at, byte in text {
    if at > 0 and in_word[at - 1] and in_word[at] {
      cuts[cuts.size - 1].bytes.push(byte)
    } else {
      cuts.push(Cut { bytes: [byte], is_word: in_word[at] })
    }
  }

  cuts
}

fn model(text: [u8], width: u32, keep_symbols: Bool) -> List<u8> {
  cuts = model_cuts(text)
  var out = List<u8>(), at = 0
  while cuts.get(at) is some(cut) {
    at += 1
    signature = fit_packed(cut.bytes, width) catch _ {
      out.extend(cut.bytes)
      continue
    }

    var suffix = List<u8>()
    while at + 1 < cuts.size and cuts[at].bytes == "." and cuts[at + 1].is_word {
      suffix.extend(concat([".", cuts[at + 1].bytes]))
      at += 2
    }

    out.extend(signature)
    if not suffix.is_empty() { out.extend(concat([" [clone ", suffix, "]"])) }
    if keep_symbols { out.extend(concat([" \{", cut.bytes, suffix, "}"])) }
  }

  out
}

fn expect_as_model(text: [u8], width: u32, keep_symbols: Bool) {
  expected = model(text, width, keep_symbols)
  expect filtered(text, width, keep_symbols) == expected
  expect filter(text, width, u32(expected.size), keep_symbols) == expected
  if not expected.is_empty() {
    expect filter(text, width, u32(expected.size - 1), keep_symbols) fails :too_long
  }
}

test "every short text of the pieces that the rules name is filtered as the model does it" {
  pieces: List<Text> = ["", "_K1fFE", ".", "m", "1", ";", "[", escape, "{escape}["]
  for a in pieces {
    for b in pieces {
      for c in pieces {
        for d in pieces {
          expect_as_model(a + b + c + d + "_K1gFE", 60, false)
          expect_as_model("_K1gFE" + a + b + c + d, 60, true)
        }
      }
    }
  }
}

test "any byte is filtered as the model does it, wherever it stands" {
  for byte in 0..256 {
    for text in [
      "#_K1fFE#", "_K1fFE.#a", "_K1fFE#a", "#[m_K1fFE", "^#m_K1fFE", "^[#_K1fFE", "^[#m_K1fFE",
    ] {
      expect_as_model(text.replace("^", escape).bytes.replace("#", [u8(byte)]), 60, true)
    }
  }
}

type Fragment = symbol(Function) | short_symbol | dot | space | colour | colour_start | byte(u8)
type Fragments = List<Fragment> where it.size <= 12
type Width = u8 where it >= 3

fn Fragment.bytes(self) -> List<u8> {
  match self {
    :symbol(function) => encode(function.written()).into_bytes()
    :short_symbol => concat(["_K1fFE"])
    :dot => ['.']
    :space => [' ']
    :colour => concat([escape, "[01;31m"])
    :colour_start => concat([escape, "["])
    :byte(byte) => [byte]
  }
}

test "any text is filtered as the model does it" (text: Fragments, width: Width, keep: Bool) {
  expect_as_model(text.flat_map(fragment => fragment.bytes()), width, keep)
}
