// Splits a signature's text into names and signs, and drops the spaces between them.

import ./parts { is_name, name_bytes }
import ./problem { Problem }

// `typed` is what is looked for, and `standard` is how a decoded signature spaces it.
pub table Sign | typed: Str | standard: Str {
  scope        | "::"       | "::"
  comma        | ","        | ", "
  semicolon    | ";"        | "; "
  arrow        | "->"       | " -> "
  star         | "*"        | "*"
  ampersand    | "&"        | "&"
  open_angle   | "<"        | "<"
  close_angle  | ">"        | ">"
  open_round   | "("        | "("
  close_round  | ")"        | ")"
  open_square  | "["        | "["
  close_square | "]"        | "]"
  constant     | "const"    | "const "
  mutable      | "mut"      | "mut "
  volatile     | "volatile" | "volatile "
}

pub type Lexeme = name(Text) | sign(Sign)

pub data Token { lexeme: Lexeme, at: Size }

// Returns what `rest` starts with, and how many bytes that takes.
fn first_lexeme(rest: [u8]) -> (Lexeme, Size)? {
  word = rest[..rest.skip(0, name_bytes)]
  if is_name(word) { return (:name(try word.utf8()), word.size) }

  for sign in Sign.all {
    if rest.starts_with(sign.typed) { return (:sign(sign), sign.typed.size) }
  }

  none
}

pub fn tokenize(text: [u8]) -> List<Token> fails Problem {
  var tokens = List<Token>(), at: Size = 0
  while at < text.size {
    if text[at].is_space() {
      at += 1
      continue
    }

    (lexeme, size) = first_lexeme(text[at..]) else fail :bad_signature(at)
    tokens.push(Token { lexeme, at })
    at += size
  }

  tokens
}
