// Nothing is lost or invented: the parser's state always spells the tokens that it has taken.

part of parse

// Every part is inside a later one, or is waiting to be.
spec fn Parser.is_sound(self) -> Bool {
  @has_valid_ids() and every id in 0..@parts.list.size { @holds(id) or @current == id }
}

spec fn Parser.holds(self, id: Int) -> Bool {
  is_used(@parts.list, id) or any open in @open { open is :binary(_, first) and first == id }
}

spec fn Parser.has_valid_ids(self) -> Bool {
  (every part, id in @ids { id < @parts.list.size and @parts.list[id] == part })
    and (every id, part in @parts.list { @ids.get(part) == id })
    and refer_below(@open, @parts.list.size)
    and (every open in @open {
      if open is :binary(form, first) { form.can_start_with(@parts.list[first]) }
    })
    and if @current is some(id) { id < @parts.list.size } else { true }
}

spec fn refer_below(opens: [Open], limit: Int) -> Bool {
  every open in opens {
    if open is :binary(_, first) { first < limit }
  }
}

// The text that has been read so far.
spec fn Parser.text(self) -> [u8] { open_text(@parts.list, @open) + @current_text() }

spec fn Parser.current_text(self) -> [u8] {
  if @current is some(id) { spelling(@parts.list, id) } else { [] }
}

spec fn open_text(parts: [Part], opens: [Open]) -> [u8] {
  last = opens.last() else return []
  open_text(parts, opens[..opens.size - 1]) + match last {
    :unary(form) => form.before.bytes
    :binary(form, first) => form.before.bytes + spelling(parts, first) + form.between.bytes
  }
}

spec fn part_text(parts: [Part], part: Part) -> [u8] {
  match part {
    :name(name) => name.bytes
    :unary(form, operand) => form.before.bytes + spelling(parts, operand) + form.after.bytes
    :binary(form, first, second) => form.before.bytes
      + spelling(parts, first)
      + form.between.bytes
      + spelling(parts, second)
      + form.after.bytes
  }
}

proof fn spellings_stay(parts: [Part], added: Part) {
  claim every id in 0..parts.size { spelling(parts + [added], id) == spelling(parts, id) }
}

proof fn open_text_stays(parts: [Part], added: Part, opens: [Open]) {
  require refer_below(opens, parts.size)
  claim open_text(parts + [added], opens) == open_text(parts, opens)

  spellings_stay(parts, added)
  if opens.size > 0 { open_text_stays(parts, added, opens[..opens.size - 1]) }
}

spec fn Parser.shape(self) -> Shape {
  current: Form? = if @current is some(id) and id < @parts.list.size {
    form_of(@parts.list[id])
  } else {
    none
  }

  Shape { open: @open.map(open => open.form()), current }
}

spec fn Open.form(self) -> Form {
  match self {
    :unary(form) => :unary(form)
    :binary(form, _) => :binary(form)
  }
}

spec fn form_of(part: Part) -> Form {
  match part {
    :name(_) => :name
    :unary(form, _) => :unary(form)
    :binary(form, _, _) => :binary(form)
  }
}
