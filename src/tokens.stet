// Splits a signature's text into names and signs, and drops the spaces between them.

part proofs/tokens

import ./parts { is_name, name_bytes }
import ./problem { Problem }
import ./rules/grammar {
  is_keyword, is_name_token, is_signature, is_word_byte, tokens_of, word_size,
}

// `typed` is what is looked for, and `standard` is how a decoded signature spaces it.
pub table Sign | typed: Str | standard: Str {
  scope        | "::"       | "::"
  comma        | ","        | ", "
  semicolon    | ";"        | "; "
  arrow        | "->"       | " -> "
  star         | "*"        | "*"
  ampersand    | "&"        | "&"
  open_angle   | "<"        | "<"
  close_angle  | ">"        | ">"
  open_round   | "("        | "("
  close_round  | ")"        | ")"
  open_square  | "["        | "["
  close_square | "]"        | "]"
  constant     | "const"    | "const "
  mutable      | "mut"      | "mut "
  volatile     | "volatile" | "volatile "
}

pub type Lexeme = name(Text) | sign(Sign)

pub data Token { lexeme: Lexeme, at: Size }

// The text with standard spacing: a space after each keyword, comma and semicolon, one on each side
// of an arrow, and no others. This would run two names together, so it can't say whether two texts
// are the same signature. `tokens_of` does that.
pub spec fn in_standard_spacing(text: [u8]) -> [u8] {
  decreases text.size

  first = text.first() else return []
  word = text[..word_size(text)]
  if word.size > 0 {
    return word
      + (if is_keyword(word) { [' '] } else { [] })
      + in_standard_spacing(text[word.size..])
  }

  if text.starts_with("->") { return " -> ".bytes + in_standard_spacing(text[2..]) }
  spaced = if first.is_space() { [] } else if first is ',' | ';' { [first, ' '] } else { [first] }
  spaced + in_standard_spacing(text[1..])
}

pub spec fn Lexeme.text(self) -> [u8] {
  match self {
    :name(name) => name.bytes
    :sign(sign) => sign.standard.bytes
  }
}

pub spec fn tokens_text(tokens: [Token]) -> [u8] { tokens.flat_map(token => token.lexeme.text()) }

pub spec fn Lexeme.typed(self) -> [u8] {
  match self {
    :name(name) => name.bytes
    :sign(sign) => sign.typed.bytes
  }
}

pub spec fn Lexeme.is_valid(self) -> Bool {
  if self is :name(name) { is_name_token(name) } else { true }
}

pub spec fn as_typed(tokens: [Token]) -> [[u8]] { tokens.map(token => token.lexeme.typed()) }

pub spec fn is_token(token: [u8]) -> Bool {
  is_name_token(token) or any sign in Sign.all { token == sign.typed }
}

// Returns what `rest` starts with, and how many bytes that takes.
fn first_lexeme(rest: [u8]) -> (Lexeme, Size)? {
  claim if result is some((lexeme, size)) {
    0 < size <= rest.size
      and in_standard_spacing(rest) == lexeme.text() + in_standard_spacing(rest[size..])
      and tokens_of(rest) == [lexeme.typed()] + tokens_of(rest[size..])
      and lexeme.is_valid()
  }

  claim if rest.size > 0 and not rest[0].is_space() and is_token(tokens_of(rest)[0]) {
    result is not none
  }

  word = rest[..rest.skip(0, name_bytes)]
  prove word.size == word_size(rest)
  if is_name(word) { return (:name(try word.utf8()), word.size) }

  for sign in Sign.all {
    if rest.starts_with(sign.typed) { return (:sign(sign), sign.typed.size) }
  }

  none
}

pub fn tokenize(text: [u8]) -> List<Token> fails Problem {
  claim if succeeds { tokens_text(result) == in_standard_spacing(text) }
  claim if succeeds {
    as_typed(result) == tokens_of(text) and every token in result { token.lexeme.is_valid() }
  }

  claim if every token in tokens_of(text) { is_token(token) } { succeeds }

  var tokens = List<Token>(), at: Size = 0
  while at < text.size {
    invariant at <= text.size
    invariant tokens_text(tokens) + in_standard_spacing(text[at..]) == in_standard_spacing(text)
    invariant as_typed(tokens) + tokens_of(text[at..]) == tokens_of(text)

    if text[at].is_space() {
      at += 1
      continue
    }

    (lexeme, size) = first_lexeme(text[at..]) else fail :bad_signature(at)
    tokens.push(Token { lexeme, at })
    at += size
  }

  tokens
}
