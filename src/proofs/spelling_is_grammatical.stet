// Proves that whatever parts can spell is in the grammar. So the ranks in parts.stet allow nothing
// that README.md doesn't.

import ../parts {
  Binary, Part, Parts, Rank, Signature, Unary, can_follow, refers_only_below, spelling,
}
import ../rules/grammar { Rule, is_signature, matches, tokens_of }
import ../tokens { name_reads_back, sign_reads_back, starts_with_word }

pub proof fn is_grammatical(signature: Signature) {
  claim is_signature(signature.text())

  spelling_reads_back(signature.parts, signature.root, [])
  part_matches(signature.parts, signature.root)
}

spec fn part_tokens(parts: [Part], id: Int) -> [[u8]] {
  decreases max(id, 0)

  if not 0 <= id < parts.size or not refers_only_below(parts[id], id) { return [] }
  match parts[id] {
    :name(name) => [name.bytes]
    :unary(form, operand) => unary_tokens(form, part_tokens(parts, operand))
    :binary(form, first, second) =>
      binary_tokens(form, part_tokens(parts, first), part_tokens(parts, second))
  }
}

spec fn unary_tokens(form: Unary, operand: [[u8]]) -> [[u8]] {
  match form {
    :pointer => ["*".bytes] + operand
    :reference => ["&".bytes] + operand
    :constant => ["const".bytes] + operand
    :mutable => ["mut".bytes] + operand
    :volatile => ["volatile".bytes] + operand
    :slice => ["[".bytes] + operand + ["]".bytes]
    :no_parameters => operand + ["(".bytes, ")".bytes]
  }
}

spec fn binary_tokens(form: Binary, first: [[u8]], second: [[u8]]) -> [[u8]] {
  match form {
    :member => first + ["::".bytes] + second
    :arguments => first + ["<".bytes] + second + [">".bytes]
    :parameters => first + ["(".bytes] + second + [")".bytes]
    :returning => first + ["->".bytes] + second
    :array => ["[".bytes] + first + [";".bytes] + second + ["]".bytes]
    :list => first + [",".bytes] + second
  }
}

proof fn spelling_reads_back(parts: Parts, id: Int, rest: [u8]) {
  require 0 <= id < parts.list.size, not starts_with_word(rest)
  claim tokens_of(spelling(parts.list, id) + rest) == part_tokens(parts.list, id) + tokens_of(rest)
  decreases id

  match parts.list[id] {
    :name(name) => name_reads_back(name, rest)
    :unary(form, operand) => {
      spelling_reads_back(parts, operand, form.after.bytes + rest)
      unary_reads_back(form, spelling(parts.list, operand), part_tokens(parts.list, operand), rest)
    }
    :binary(form, first, second) => {
      spec second_text = spelling(parts.list, second)
      spelling_reads_back(parts, second, form.after.bytes + rest)
      spelling_reads_back(parts, first, form.between.bytes + second_text + form.after.bytes + rest)
      binary_reads_back(
        form,
        spelling(parts.list, first),
        part_tokens(parts.list, first),
        second_text,
        part_tokens(parts.list, second),
        rest,
      )
    }
  }
}

proof fn unary_reads_back(form: Unary, text: [u8], tokens: [[u8]], rest: [u8]) {
  spec after = form.after.bytes + rest

  require tokens_of(text + after) == tokens + tokens_of(after)

  claim tokens_of(form.before.bytes + text + after) == unary_tokens(form, tokens) + tokens_of(rest)

  match form {
    :pointer => sign_reads_back(:star, text + after)
    :reference => sign_reads_back(:ampersand, text + after)
    :constant => sign_reads_back(:constant, text + after)
    :mutable => sign_reads_back(:mutable, text + after)
    :volatile => sign_reads_back(:volatile, text + after)
    :slice => {
      sign_reads_back(:open_square, text + after)
      sign_reads_back(:close_square, rest)
    }
    :no_parameters => sign_reads_back(:close_round, rest)
  }
}

proof fn binary_reads_back(
  form: Binary,
  first: [u8],
  first_tokens: [[u8]],
  second: [u8],
  second_tokens: [[u8]],
  rest: [u8],
) {
  spec after = form.after.bytes + rest
  spec between = form.between.bytes + second + after

  require tokens_of(second + after) == second_tokens + tokens_of(after)
  require tokens_of(first + between) == first_tokens + tokens_of(between)

  claim tokens_of(form.before.bytes + first + between)
    == binary_tokens(form, first_tokens, second_tokens) + tokens_of(rest)

  match form {
    :member => sign_reads_back(:scope, second + after)
    :arguments => {
      sign_reads_back(:open_angle, second + after)
      sign_reads_back(:close_angle, rest)
    }
    :parameters => {
      sign_reads_back(:open_round, second + after)
      sign_reads_back(:close_round, rest)
    }
    :returning => sign_reads_back(:arrow, second + after)
    :array => {
      sign_reads_back(:open_square, first + between)
      sign_reads_back(:semicolon, second + after)
      sign_reads_back(:close_square, rest)
    }
    :list => sign_reads_back(:comma, second + after)
  }
}

// Whether the tokens can stand wherever a part of this rank can.
spec fn has_rank(tokens: [[u8]], rank: Rank) -> Bool {
  match rank {
    :simple_name => tokens.size == 1 and matches(:scoped_name, tokens)
    :qualified_name => matches(:scoped_name, tokens)
    :generic => matches(:path, tokens)
    :call => matches(:call, tokens)
    :any_type => matches(:any_type, tokens)
    :list => matches(:types, tokens)
  }
}

proof fn ranks_nest(tokens: [[u8]]) {
  claim if matches(:scoped_name, tokens) { matches(:path, tokens) }
  claim if matches(:call, tokens) { matches(:function, tokens) }
  claim if matches(:path, tokens) or matches(:function, tokens) { matches(:any_type, tokens) }
  claim if matches(:any_type, tokens) { matches(:types, tokens) }
}

proof fn part_matches(parts: Parts, id: Int) {
  require 0 <= id < parts.list.size

  spec tokens = part_tokens(parts.list, id)
  claim has_rank(tokens, parts.list[id].rank())
  claim if parts.list[id].is_function() { matches(:function, tokens) }

  decreases id

  match parts.list[id] {
    :name(_) => {}
    :unary(form, operand) => part_matches(parts, operand)
    :binary(form, first, second) => {
      part_matches(parts, first)
      part_matches(parts, second)
      binary_matches(
        form,
        part_tokens(parts.list, first),
        parts.list[first].rank(),
        part_tokens(parts.list, second),
        parts.list[second].rank(),
      )
    }
  }
}

proof fn binary_matches(
  form: Binary,
  first: [[u8]],
  first_rank: Rank,
  second: [[u8]],
  second_rank: Rank,
) {
  require has_rank(first, first_rank), Int(first_rank) <= Int(form.first)
  require has_rank(second, second_rank), Int(second_rank) <= Int(form.second)
  require if form is :returning { first_rank is :call }

  spec tokens = binary_tokens(form, first, second)
  claim has_rank(tokens, form.rank)
  claim if form is :returning { matches(:function, tokens) }

  ranks_nest(first)
  ranks_nest(second)

  // The sign between the operands is where the rule splits the tokens.
  spec start = if form is :array { 1 } else { 0 }
  spec at = start + first.size
  match form {
    :member => prove tokens[at] == "::"
    :arguments => prove tokens[at] == "<"
    :parameters => prove tokens[at] == "("
    :returning => prove tokens[at] == "->"
    :array => prove tokens[at] == ";"
    :list => prove tokens[at] == ","
  }
}
