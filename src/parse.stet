// Reads a signature's text into parts, and stores each distinct part once.
//
// The input decides how deep a signature nests, so this keeps its own stack and never recurses.

part proofs/parse

import ./parts {
  Binary, Id, Part, Parts, Signature, Unary, can_follow, has_no_repeats, is_name, is_one_function,
  is_used, refers_to, spelling,
}
import ./problem { Problem }
import ./proofs/parser_shapes { Form, Shape, takes_every_function, takes_only_tokens }
import ./rules/grammar { is_signature, tokens_of }
import ./tokens {
  as_typed, Lexeme, Sign, in_standard_spacing, keeps_words_apart, tokenize, tokens_read_back,
  tokens_text,
}

// A part that has begun, and is waiting for its last operand.
type Open = unary(Unary) | binary(Binary, Id)

fn Open.after(self) -> Str {
  match self {
    :unary(form) => form.after
    :binary(form, _) => form.after
  }
}

fn Open.with_operand(self, operand: Id) -> Part {
  match self {
    :unary(form) => :unary(form, operand)
    :binary(form, first) => :binary(form, first, operand)
  }
}

// The token that's being read can't stand where it does.
type Unexpected {}

type Parser {
  parts: Parts = Parts(),
  ids: Map<Part, Id> = Map(),
  open: List<Open> = [],  // The innermost is last.
  current: Id? = none,    // The part that has just ended, or none if one has to come next.
}

pub fn parse(text: [u8]) -> Signature fails Problem {
  claim if succeeds { result.text() == in_standard_spacing(text) }
  claim if succeeds { tokens_of(result.text()) == tokens_of(text) }
  claim if succeeds { has_no_repeats(result.parts.list) }
  claim if is_signature(text) { succeeds }

  prove if is_signature(text) {
    Shape { open: [], current: none }.can_finish_with(tokens_of(text))
  } by {
    takes_every_function(tokens_of(text))
  }

  proof takes_only_tokens(Shape { open: [], current: none }, tokens_of(text))
  var parser = Parser {}
  tokens = tokenize(text)
  for at, token in tokens {
    invariant parser.is_sound() and parser.text() == tokens_text(tokens[..at])

    // A word can't follow a name, so the standard spacing never runs two of them together.
    invariant keeps_words_apart(tokens[..at])
    invariant if at > 0 and tokens[at - 1].lexeme is :name(_) { parser.current is not none }
    invariant if is_signature(text) { parser.shape().can_finish_with(as_typed(tokens)[at..]) }

    parser.accept(token.lexeme) catch _ { fail :bad_signature(token.at) }
  }

  proof tokens_read_back(tokens)
  parser.finish() catch _ { fail :bad_signature(text.size) }
  Signature.of(parser.parts) else panic("each part that was read is inside the function")
}

fn Parser.accept(edit self, lexeme: Lexeme) fails Unexpected {
  proved require @is_sound() and lexeme.is_valid()
  claim if succeeds { @is_sound() and @text() == (old self).text() + lexeme.text() }
  claim if succeeds and lexeme.is_word() { old @current is none }
  claim if succeeds and lexeme is :name(_) { @current is not none }
  claim if (old self).shape().step(lexeme.typed()) is some(next) { succeeds and @shape() == next }

  match lexeme {
    :name(name) => @accept_name(name)
    :sign(sign) => if @current is none { @accept_leading(sign) } else { @accept_trailing(sign) }
  }
}

fn Parser.accept_name(edit self, name: Str) fails Unexpected {
  proved require @is_sound() and is_name(name)
  claim if succeeds { @is_sound() and @text() == (old self).text() + name.bytes }
  claim if (old self).shape().name() is some(next) { succeeds and @shape() == next }

  if @current is not none { fail Unexpected {} }
  @complete(:name(name))

  // In `a::b<c>`, the arguments belong to `a::b`, and not to `b`.
  if @open.last() is some(:binary(:member, _)) { @close_innermost() }
}

// Takes a sign that stands where a part has to begin.
fn Parser.accept_leading(edit self, sign: Sign) fails Unexpected {
  proved require @is_sound() and @current is none
  claim if succeeds {
    @is_sound() and @text() == (old self).text() + sign.standard.bytes
  }

  claim if (old self).shape().leading(sign.typed) is some(next) { succeeds and @shape() == next }

  if @open.last() is some(:binary(:member, _)) { fail Unexpected {} }

  match sign {
    :star => @open.push(:unary(:pointer))
    :ampersand => @open.push(:unary(:reference))
    :constant => @open.push(:unary(:constant))
    :mutable => @open.push(:unary(:mutable))
    :volatile => @open.push(:unary(:volatile))
    :open_square => @open.push(:unary(:slice))
    :close_round => {
      some(:binary(:parameters, function)) = @open.pop() else fail Unexpected {}
      @complete(:unary(:no_parameters, function))
    }
    else => fail Unexpected {}
  }
}

// Takes a sign that follows a complete part.
fn Parser.accept_trailing(edit self, sign: Sign) fails Unexpected {
  proved require @is_sound()
  claim if succeeds {
    @is_sound() and @text() == (old self).text() + sign.standard.bytes
  }

  claim if (old self).shape().trailing(sign.typed) is some(next) { succeeds and @shape() == next }

  match sign {
    :scope => @begin(:member)
    :open_angle => @begin(:arguments)
    :open_round => @begin(:parameters)
    :arrow => @begin(:returning)
    :comma => {
      @close_unbracketed()
      if @open.last() is not some(:binary(:arguments | :parameters, _)) { fail Unexpected {} }
      @begin(:list)
    }
    :semicolon => {
      @close_unbracketed()
      if @open.pop() is not some(:unary(:slice)) { fail Unexpected {} }
      @begin(:array)
    }
    :close_angle | :close_round | :close_square => {
      @close_unbracketed()
      if @open.last()?.after() != sign.standard { fail Unexpected {} }
      @close_innermost()
    }
    else => fail Unexpected {}
  }
}

// Checks that the tokens made up a function, once there are no more.
fn Parser.finish(edit self) fails Unexpected {
  proved require @is_sound()
  claim if (old self).shape().can_finish() { succeeds }
  claim if succeeds { is_one_function(@parts.list) and has_no_repeats(@parts.list) }
  claim if succeeds {
    spelling(@parts.list, @parts.list.size - 1) == (old self).text()
  }

  @close_unbracketed()
  root = @current else fail Unexpected {}
  if not @open.is_empty() or not @parts.list[root].is_function() { fail Unexpected {} }

  // Nothing can refer to the last part, so that's the function.
  prove not is_used(@parts.list, @parts.list.size - 1)
}

// Makes the current part the first operand of a new one.
fn Parser.begin(edit self, form: Binary) fails Unexpected {
  proved require @is_sound()
  claim if succeeds {
    @is_sound()
      and @text()
        == open_text(old @parts.list, old @open)
          + form.before.bytes
          + (old self).current_text()
          + form.between.bytes
  }

  claim if (old self).shape().begin(form) is some(next) { succeeds and @shape() == next }

  first = @current else fail Unexpected {}
  if not form.can_start_with(@parts.list[first]) { fail Unexpected {} }
  @open.push(:binary(form, first))
  @current = none
}

// Ends the parts that have no closing bracket of their own, such as pointers and lists.
fn Parser.close_unbracketed(edit self) fails Unexpected {
  proved require @is_sound()
  claim if succeeds { @is_sound() and @text() == (old self).text() }
  claim if (old self).shape().close_unbracketed() is some(next) { succeeds and @shape() == next }

  while @open.last() is some(open) and open.after().is_empty() {
    invariant if (old self).shape().close_unbracketed() is some(closed) {
      @shape().close_unbracketed() == closed
    }

    @close_innermost()
  }
}

fn Parser.close_innermost(edit self) fails Unexpected {
  proved require @is_sound()
  claim if succeeds {
    @is_sound()
      and old @open.last() is some(open)
      and @text() == (old self).text() + open.after().bytes
  }

  claim if (old self).shape().close_innermost() is some(next) { succeeds and @shape() == next }

  operand = @current else fail Unexpected {}
  open = @open.pop() else fail Unexpected {}
  @complete(open.with_operand(operand))
}

// Makes `part` the current one, and stores it unless it has been seen before.
fn Parser.complete(edit self, part: Part) fails Unexpected {
  proved require @has_valid_ids()
  proved require every id in 0..@parts.list.size { @holds(id) or refers_to(part, id) }
  claim if succeeds {
    @is_sound()
      and @text() == open_text(old @parts.list, old @open) + part_text(old @parts.list, part)
  }

  claim if can_follow(old @parts.list, part) { succeeds }
  claim if succeeds {
    @open == old @open and @current is some(id) and @parts.list[id] == part
  }

  if @ids.get(part) is some(id) {
    @current = id
    return
  }

  id = @parts.add(part) else fail Unexpected {}
  proof spellings_stay(old @parts.list, part)
  proof open_text_stays(old @parts.list, part, @open)
  @ids[part] = id
  @current = id
}
