// Standard spacing keeps tokens apart, so text that's written in it has the tokens that it was
// written from.

part of tokens

pub spec fn starts_with_word(text: [u8]) -> Bool { text.size > 0 and is_word_byte(text[0]) }

pub proof fn name_reads_back(name: [u8], rest: [u8]) {
  require is_name_token(name), not starts_with_word(rest)
  claim tokens_of(name + rest) == [name] + tokens_of(rest)
}

pub proof fn sign_reads_back(sign: Sign, rest: [u8]) {
  claim tokens_of(sign.standard.bytes + rest) == [sign.typed.bytes] + tokens_of(rest) by {
    cases sign
  }
}

// Whether no word comes straight after a name. Nothing would keep those two apart.
pub spec fn keeps_words_apart(tokens: [Token]) -> Bool {
  every at in 1..tokens.size {
    not (tokens[at - 1].lexeme is :name(_) and tokens[at].lexeme.is_word())
  }
}

pub spec fn Lexeme.is_word(self) -> Bool {
  self is :name(_) | :sign(:constant | :mutable | :volatile)
}

pub proof fn tokens_read_back(tokens: [Token]) {
  require keeps_words_apart(tokens), every token in tokens { token.lexeme.is_valid() }
  claim tokens_of(tokens_text(tokens)) == as_typed(tokens)
  claim if starts_with_word(tokens_text(tokens)) { tokens.size > 0 and tokens[0].lexeme.is_word() }
  decreases tokens.size

  first = tokens.first() else return
  spec rest = tokens[1..]
  tokens_read_back(rest)
  prove tokens == [first] + rest
  prove tokens_text(tokens) == first.lexeme.text() + tokens_text(rest)
  match first.lexeme {
    :name(name) => name_reads_back(name, tokens_text(rest))
    :sign(sign) => sign_reads_back(sign, tokens_text(rest))
  }
}

// Spaces around a name add no tokens, and nothing to its standard spacing.
pub proof fn name_stands_alone(text: [u8]) {
  require is_name_token(text.trim())
  claim tokens_of(text) == [text.trim()] and in_standard_spacing(text) == text.trim()
  claim not is_signature(text)

  spec name = text.trim()
  spec start = text.find_where(byte => not byte.is_space()) else text.size
  spec after = text[start + name.size..]
  prove text[start..] == name + after and every byte in after { byte.is_space() }
  spaces_add_nothing(text, start)
  spaces_add_nothing(after, after.size)
  name_reads_back(name, after)
}

proof fn spaces_add_nothing(text: [u8], count: Int) {
  require 0 <= count <= text.size, every byte in text[..count] { byte.is_space() }
  claim tokens_of(text) == tokens_of(text[count..])
  claim in_standard_spacing(text) == in_standard_spacing(text[count..])
  decreases count

  if count > 0 { spaces_add_nothing(text[1..], count - 1) }
}
