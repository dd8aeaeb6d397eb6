// The parser's state with its parts left out, for the proof that it refuses no signature.
// shapes_take_grammar.stet shows that these steps take all of the grammar, and src/parse.stet
// claims to succeed wherever they do.

part shapes_take_grammar

import ../parts { Binary, Rank, Unary }
import ../rules/grammar { Rule, is_name_token, is_prefix, matches }
import ../tokens { is_token }

// What kind of part something is.
pub type Form = name | unary(Unary) | binary(Binary)

pub spec data Shape { open: [Form], current: Form? }

pub spec fn Form.rank(self) -> Rank {
  match self {
    :name => :simple_name
    :unary(form) => form.rank
    :binary(form) => form.rank
  }
}

spec fn Form.ranks_within(self, highest: Rank) -> Bool { Int(@rank()) <= Int(highest) }

spec fn Form.can_end_with(self, last: Form) -> Bool {
  match self {
    :name => false
    :unary(form) => last.ranks_within(form.operand)
    :binary(form) => last.ranks_within(form.second)
  }
}

spec fn Form.after(self) -> [u8] {
  match self {
    :name => []
    :unary(form) => form.after.bytes
    :binary(form) => form.after.bytes
  }
}

spec fn Form.is_function(self) -> Bool { @rank() is :call or self is :binary(:returning) }

// Whether these tokens can all be taken, and then make up a function.
pub spec fn Shape.can_finish_with(self, tokens: [[u8]]) -> Bool {
  @run(tokens) is some(last) and last.can_finish()
}

pub spec fn Shape.can_finish(self) -> Bool {
  @close_unbracketed() is some(last)
    and last.open.is_empty()
    and last.current is some(root)
    and root.is_function()
}

pub spec fn Shape.run(self, tokens: [[u8]]) -> Shape? {
  decreases tokens.size

  first = tokens.first() else return self
  (try @step(first)).run(tokens[1..])
}

pub spec fn Shape.step(self, token: [u8]) -> Shape? {
  if is_name_token(token) {
    @name()
  } else if @current is none {
    @leading(token)
  } else {
    @trailing(token)
  }
}

pub spec fn Shape.name(self) -> Shape? {
  if @current is not none { return none }
  named = Shape { open: @open, current: :name }
  if @open.last() is some(:binary(:member)) { named.close_innermost() } else { named }
}

pub spec fn Shape.leading(self, token: [u8]) -> Shape? {
  if @open.last() is some(:binary(:member)) { return none }
  if token == "*" { return @push(:unary(:pointer)) }
  if token == "&" { return @push(:unary(:reference)) }
  if token == "const" { return @push(:unary(:constant)) }
  if token == "mut" { return @push(:unary(:mutable)) }
  if token == "volatile" { return @push(:unary(:volatile)) }
  if token == "[" { return @push(:unary(:slice)) }
  if token == ")" and @open.last() is some(:binary(:parameters)) {
    return Shape { open: @outer(), current: :unary(:no_parameters) }
  }

  none
}

pub spec fn Shape.trailing(self, token: [u8]) -> Shape? {
  if token == "::" { return @begin(:member) }
  if token == "<" { return @begin(:arguments) }
  if token == "(" { return @begin(:parameters) }
  if token == "->" { return @begin(:returning) }

  closed = try @close_unbracketed()
  bracket = try closed.open.last()
  if token == "," and bracket is :binary(:arguments | :parameters) { return closed.begin(:list) }
  if token == ";" and bracket is :unary(:slice) {
    return Shape { open: closed.outer(), current: closed.current }.begin(:array)
  }

  if (token == ">" or token == ")" or token == "]") and token == bracket.after() {
    closed.close_innermost()
  } else {
    none
  }
}

pub spec fn Shape.begin(self, form: Binary) -> Shape? {
  first = try @current
  can_start = if form is :returning {
    first.rank() is :call
  } else {
    first.ranks_within(form.first)
  }

  if can_start { @push(:binary(form)) } else { none }
}

pub spec fn Shape.close_unbracketed(self) -> Shape? {
  decreases @open.size

  if @open.last() is some(form) and form.after().is_empty() {
    (try @close_innermost()).close_unbracketed()
  } else {
    self
  }
}

pub spec fn Shape.close_innermost(self) -> Shape? {
  claim if result is some(closed) { closed.open.size < @open.size }

  form = try @open.last()
  if form.can_end_with(try @current) { Shape { open: @outer(), current: form } } else { none }
}

spec fn Shape.push(self, form: Form) -> Shape { Shape { open: @open + [form], current: none } }

spec fn Shape.outer(self) -> [Form] { @open[..max(@open.size - 1, 0)] }
