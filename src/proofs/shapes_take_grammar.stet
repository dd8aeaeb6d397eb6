// Each rule of the grammar is taken, whatever is open around it.

part of parser_shapes

pub proof fn takes_every_function(tokens: [[u8]]) {
  require matches(:function, tokens)
  claim Shape { open: [], current: none }.can_finish_with(tokens)

  takes_rule(:function, tokens, [])
}

spec fn inside(open: [Form]) -> Shape { Shape { open, current: none } }

// Whether the tokens are taken, and leave a part that fits the rule. A type stays open until the
// next token, so this says what closing it would do.
spec fn takes(rule: Rule, tokens: [[u8]], open: [Form]) -> Bool {
  after = inside(open).run(tokens) else return false
  current = after.current else return false
  match rule {
    :scoped_name => after.open == open and current.ranks_within(:qualified_name)
    :path => after.open == open and current.ranks_within(:generic)
    :call => after.open == open and current.rank() is :call
    :function => any form: Form { form.is_function() and closes_as(after, open, form) }
    :any_type => any form: Form {
      form.ranks_within(:any_type) and closes_as(after, open, form)
    }
    :types => any form: Form { closes_as(after, open, form) }
  }
}

spec fn closes_as(shape: Shape, open: [Form], form: Form) -> Bool {
  shape.close_unbracketed() == Shape { open, current: form }.close_unbracketed()
}

spec fn can_hold(open: [Form], rule: Rule) -> Bool {
  if rule is :types {
    open.last() is some(:binary(:arguments | :parameters))
  } else {
    open.last() is not some(:binary(:member))
  }
}

// Running up to a token, and then on from it, is running them all.
proof fn runs_past(shape: Shape, tokens: [[u8]], at: Int) {
  require 0 <= at < tokens.size
  claim if shape.run(tokens[..at]) is some(before) and before.step(tokens[at]) is some(after) {
    shape.run(tokens) == after.run(tokens[at + 1..])
  }
}

proof fn takes_rule(rule: Rule, tokens: [[u8]], open: [Form]) {
  require matches(rule, tokens), can_hold(open, rule)
  claim takes(rule, tokens, open)
  decreases (tokens.size, Int(rule))

  spec end = tokens.size - 1
  match rule {
    :scoped_name => {
      if end > 0 {
        takes_rule(
          if matches(:path, tokens[..end - 1]) { :path } else { :call },
          tokens[..end - 1],
          open,
        )
      }

      takes_scoped_name(tokens, open)
    }
    :path => if matches(:scoped_name, tokens) {
      takes_rule(:scoped_name, tokens, open)
    } else {
      prove every at in 0..end {
        if tokens[at] == "<"
            and matches(:scoped_name, tokens[..at])
            and matches(:types, tokens[at + 1..end]) {
          takes(rule, tokens, open)
        }
      } by {
        takes_rule(:scoped_name, tokens[..at], open)
        takes_rule(:types, tokens[at + 1..end], open + [:binary(:arguments)])
        takes_arguments(tokens, at, open)
      }
    }
    :call => prove every at in 0..end {
      if tokens[at] == "("
          and matches(:path, tokens[..at])
          and (at + 1 == end or matches(:types, tokens[at + 1..end])) {
        takes(rule, tokens, open)
      }
    } by {
      takes_rule(:path, tokens[..at], open)
      if at + 1 < end {
        takes_rule(:types, tokens[at + 1..end], open + [:binary(:parameters)])
      }

      takes_parameters(tokens, at, open)
    }
    :function => if matches(:call, tokens) {
      takes_rule(:call, tokens, open)
      rules_nest(tokens, open)
    } else {
      prove every at in 0..end {
        if tokens[at] == "->"
            and matches(:call, tokens[..at])
            and matches(:any_type, tokens[at + 1..]) {
          takes(rule, tokens, open)
        }
      } by {
        takes_rule(:call, tokens[..at], open)
        takes_rule(:any_type, tokens[at + 1..], open + [:binary(:returning)])
        takes_result(tokens, at, open)
      }
    }
    :any_type => if matches(:path, tokens) or matches(:function, tokens) {
      takes_rule(if matches(:path, tokens) { :path } else { :function }, tokens, open)
      rules_nest(tokens, open)
    } else if tokens[0] != "[" {
      takes_rule(:any_type, tokens[1..], open + [prefix_form(tokens[0])])
      takes_prefixed(tokens, open)
    } else if matches(:any_type, tokens[1..end]) {
      takes_rule(:any_type, tokens[1..end], open + [:unary(:slice)])
      takes_slice(tokens, open)
    } else {
      prove every at in 1..end {
        if tokens[at] == ";"
            and matches(:any_type, tokens[1..at])
            and matches(:any_type, tokens[at + 1..end]) {
          takes(rule, tokens, open)
        }
      } by {
        takes_rule(:any_type, tokens[1..at], open + [:unary(:slice)])
        takes_rule(:any_type, tokens[at + 1..end], open + [:binary(:array)])
        takes_array(tokens, at, open)
      }
    }
    :types => if matches(:any_type, tokens) {
      takes_rule(:any_type, tokens, open)
    } else {
      prove every at in 0..end {
        if tokens[at] == ","
            and matches(:types, tokens[..at])
            and matches(:any_type, tokens[at + 1..]) {
          takes(rule, tokens, open)
        }
      } by {
        takes_rule(:types, tokens[..at], open)
        takes_rule(:any_type, tokens[at + 1..], open + [:binary(:list)])
        takes_list(tokens, at, open)
      }
    }
  }
}

proof fn rules_nest(tokens: [[u8]], open: [Form]) {
  claim if takes(:call, tokens, open) { takes(:function, tokens, open) }
  claim if takes(:path, tokens, open) or takes(:function, tokens, open) {
    takes(:any_type, tokens, open)
  }
}

proof fn takes_scoped_name(tokens: [[u8]], open: [Form]) {
  spec end = tokens.size - 1

  require end >= 0, is_name_token(tokens[end]), can_hold(open, :scoped_name)
  require end == 0
    or (tokens[end - 1] == "::"
      and (takes(:path, tokens[..end - 1], open) or takes(:call, tokens[..end - 1], open)))

  claim takes(:scoped_name, tokens, open)

  if end > 0 { runs_past(inside(open), tokens, end - 1) }
}

// The last token closes the bracket that's open around the others.
proof fn takes_closing(tokens: [[u8]], open: [Form], bracket: Form) {
  spec end = tokens.size - 1

  require end >= 0, tokens[end] == bracket.after()
  require (bracket is :binary(:arguments | :parameters)
      and takes(:types, tokens[..end], open + [bracket]))
    or (bracket is :unary(:slice) | :binary(:array)
      and takes(:any_type, tokens[..end], open + [bracket]))

  claim inside(open + [bracket]).run(tokens) == Shape { open, current: bracket }

  runs_past(inside(open + [bracket]), tokens, end)
}

proof fn takes_arguments(tokens: [[u8]], at: Int, open: [Form]) {
  spec end = tokens.size - 1

  require 0 <= at < end, tokens[at] == "<", tokens[end] == ">"
  require takes(:scoped_name, tokens[..at], open)
  require takes(:types, tokens[at + 1..end], open + [:binary(:arguments)])

  claim takes(:path, tokens, open)

  runs_past(inside(open), tokens, at)
  takes_closing(tokens[at + 1..], open, :binary(:arguments))
}

proof fn takes_parameters(tokens: [[u8]], at: Int, open: [Form]) {
  spec end = tokens.size - 1

  require 0 <= at < end, tokens[at] == "(", tokens[end] == ")"
  require takes(:path, tokens[..at], open)
  require at + 1 == end or takes(:types, tokens[at + 1..end], open + [:binary(:parameters)])

  claim takes(:call, tokens, open)

  runs_past(inside(open), tokens, at)
  if at + 1 < end { takes_closing(tokens[at + 1..], open, :binary(:parameters)) }
}

// A type closes along with the prefix, arrow or comma before it.
proof fn takes_operand(tokens: [[u8]], open: [Form], form: Form) {
  require takes(:any_type, tokens, open + [form]),
    form.after().is_empty(),
    form is not :name | :binary(:member)
  claim inside(open + [form]).run(tokens) is some(after)
    and after.current is not none
    and closes_as(after, open, form)
}

proof fn takes_result(tokens: [[u8]], at: Int, open: [Form]) {
  require 0 <= at < tokens.size, tokens[at] == "->", takes(:call, tokens[..at], open)
  require takes(:any_type, tokens[at + 1..], open + [:binary(:returning)])
  claim takes(:function, tokens, open)

  runs_past(inside(open), tokens, at)
  takes_operand(tokens[at + 1..], open, :binary(:returning))
}

spec fn prefix_form(token: [u8]) -> Form {
  if token == "*" { return :unary(:pointer) }
  if token == "&" { return :unary(:reference) }
  if token == "const" { return :unary(:constant) }
  if token == "mut" { :unary(:mutable) } else { :unary(:volatile) }
}

proof fn takes_prefixed(tokens: [[u8]], open: [Form]) {
  require tokens.size > 0, is_prefix(tokens[0]), can_hold(open, :any_type)
  require takes(:any_type, tokens[1..], open + [prefix_form(tokens[0])])
  claim takes(:any_type, tokens, open)

  takes_operand(tokens[1..], open, prefix_form(tokens[0]))
}

proof fn takes_slice(tokens: [[u8]], open: [Form]) {
  spec end = tokens.size - 1

  require end > 0, tokens[0] == "[", tokens[end] == "]", can_hold(open, :any_type)
  require takes(:any_type, tokens[1..end], open + [:unary(:slice)])

  claim takes(:any_type, tokens, open)

  takes_closing(tokens[1..], open, :unary(:slice))
}

proof fn takes_array(tokens: [[u8]], at: Int, open: [Form]) {
  spec end = tokens.size - 1

  require 0 < at < end,
    tokens[0] == "[",
    tokens[at] == ";",
    tokens[end] == "]",
    can_hold(open, :any_type)
  require takes(:any_type, tokens[1..at], open + [:unary(:slice)])
  require takes(:any_type, tokens[at + 1..end], open + [:binary(:array)])

  claim takes(:any_type, tokens, open)

  runs_past(inside(open + [:unary(:slice)]), tokens[1..], at - 1)
  takes_closing(tokens[at + 1..], open, :binary(:array))
  prove inside(open).run(tokens) is some(after) and closes_as(after, open, :binary(:array))
}

proof fn takes_list(tokens: [[u8]], at: Int, open: [Form]) {
  require 0 <= at < tokens.size, tokens[at] == ",", can_hold(open, :types)
  require takes(:types, tokens[..at], open)
  require takes(:any_type, tokens[at + 1..], open + [:binary(:list)])
  claim takes(:types, tokens, open)

  runs_past(inside(open), tokens, at)
  takes_operand(tokens[at + 1..], open, :binary(:list))
}

pub proof fn takes_only_tokens(shape: Shape, tokens: [[u8]]) {
  claim if shape.run(tokens) is not none {
    every token in tokens { is_token(token) }
  }

  decreases tokens.size

  if tokens.size > 0 and shape.step(tokens[0]) is some(next) {
    takes_only_tokens(next, tokens[1..])
  }
}
