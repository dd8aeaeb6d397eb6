// The terms and steps for the claims about a name and its scopes.

part of fold

// Whether a part is a path or a call, which is what `::` can follow.
spec fn is_scope(parts: [Part], id: Int) -> Bool {
  0 <= id < parts.size and parts[id].ranks_within(:call)
}

spec fn qualifier(parts: [Part], scope: Id?) -> [u8] {
  if scope is some(id) { spelling(parts, id) + "::".bytes } else { [] }
}

spec fn last_first(texts: [Text]) -> [u8] {
  last = texts.last() else return []
  last.bytes + last_first(texts[..texts.size - 1])
}

proof fn rest_is_folded(line: [u8], text: [u8], kept: [u8], whole: [u8]) {
  require abridges(line, text), whole.starts_with(text + kept)
  require whole.size - (text + kept).size > mark.size
  claim abridges(line + kept + mark.bytes, whole)

  abridged_in_turn(line, text, kept, kept)
}

proof fn ends_are_kept(before: [u8], line: [u8], text: [u8], after: [u8]) {
  require abridges(line, text)
  claim abridges(before + line + after, before + text + after)

  whole_is_kept(after)
  abridged_in_turn(before, before, line, text)
}
