// The notation for signatures, as README.md gives it. This is only for claims, and shares nothing
// with the code that it judges.

// Splits a text into words, `::`, `->` and single bytes. Spaces only separate those, so two texts
// differ in nothing but spacing just when they have the same tokens.
pub spec fn tokens_of(text: [u8]) -> [[u8]] {
  decreases text.size

  first = text.first() else return []
  if first.is_space() { return tokens_of(text[1..]) }
  size = if text.starts_with("::") or text.starts_with("->") { 2 } else { max(word_size(text), 1) }
  [text[..size]] + tokens_of(text[size..])
}

pub spec fn word_size(text: [u8]) -> Int {
  claim 0 <= result <= text.size

  text.find_where(byte => not is_word_byte(byte)) else text.size
}

pub spec fn is_word_byte(byte: u8) -> Bool { byte is 'a'..='z' | 'A'..='Z' | '0'..='9' | '_' }

pub spec fn is_keyword(token: [u8]) -> Bool {
  token == "const" or token == "mut" or token == "volatile"
}

pub spec fn is_name_token(token: [u8]) -> Bool {
  token.size > 0 and not is_keyword(token) and every byte in token { is_word_byte(byte) }
}

// Whether a name has to be its own symbol. README.md gives the exceptions under "Plain names".
pub spec fn is_plain_name(text: [u8]) -> Bool {
  is_name_token(text) and text[0] is not '0'..='9' and not is_reserved(text)
}

pub spec fn is_reserved(name: [u8]) -> Bool {
  name.size > 2
    and name[0] == '_'
    and name[1] == 'K'
    and (name[2] is '0'..='9' or (name[2] is 'a'..='z' and name[name.size - 1] == 'E'))
}

// The rules of README.md's grammar. A `scoped_name` is a path without its last arguments, and a
// `call` is a function without its result.
pub type Rule = scoped_name | path | call | function | any_type | types

// Whether `encode` has to pack this text.
pub spec fn is_signature(text: [u8]) -> Bool { matches(:function, tokens_of(text)) }

pub spec fn matches(rule: Rule, tokens: [[u8]]) -> Bool {
  decreases (tokens.size, Int(rule))

  last = tokens.last() else return false
  end = tokens.size - 1
  match rule {
    // [(path | call) "::"] name
    :scoped_name => is_name_token(last)
      and (end == 0
        or (tokens[end - 1] == "::"
          and (matches(:path, tokens[..end - 1]) or matches(:call, tokens[..end - 1]))))
    // scoped_name ["<" types ">"]
    :path => matches(:scoped_name, tokens)
      or (last == ">" and any at in 0..end {
        tokens[at] == "<"
          and matches(:scoped_name, tokens[..at])
          and matches(:types, tokens[at + 1..end])
      })
    // path "(" [types] ")"
    :call => last == ")" and any at in 0..end {
      tokens[at] == "("
        and matches(:path, tokens[..at])
        and (at + 1 == end or matches(:types, tokens[at + 1..end]))
    }
    // call ["->" type]
    :function => matches(:call, tokens) or any at in 0..end {
      tokens[at] == "->" and matches(:call, tokens[..at]) and matches(:any_type, tokens[at + 1..])
    }
    // path | function | prefix type | "[" type "]" | "[" type ";" type "]"
    :any_type => matches(:path, tokens)
      or matches(:function, tokens)
      or (is_prefix(tokens[0]) and matches(:any_type, tokens[1..]))
      or (end > 0
        and tokens[0] == "["
        and last == "]"
        and (matches(:any_type, tokens[1..end]) or any at in 1..end {
          tokens[at] == ";"
            and matches(:any_type, tokens[1..at])
            and matches(:any_type, tokens[at + 1..end])
        }))
    // [types ","] type
    :types => matches(:any_type, tokens) or any at in 0..end {
      tokens[at] == "," and matches(:types, tokens[..at]) and matches(:any_type, tokens[at + 1..])
    }
  }
}

pub spec fn is_prefix(token: [u8]) -> Bool { token == "*" or token == "&" or is_keyword(token) }
