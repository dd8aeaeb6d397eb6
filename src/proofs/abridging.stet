// The steps that keep a line an abridgement of its text.

import ../mark { mark }
import ../rules/abridged { abridges }

pub proof fn whole_is_kept(text: [u8]) {
  claim abridges(text, text)

  if text.size > 0 { whole_is_kept(text[..text.size - 1]) }
}

pub proof fn mark_hides(line: [u8], text: [u8], hidden: [u8]) {
  require abridges(line, text), hidden.size > mark.size
  claim abridges(line + mark.bytes, text + hidden)
}

pub proof fn abridged_in_turn(line: [u8], text: [u8], next_line: [u8], next_text: [u8]) {
  require abridges(line, text), abridges(next_line, next_text)
  claim abridges(line + next_line, text + next_text)
  decreases next_line.size

  if next_line.is_empty() { return }
  if next_line.last() == next_text.last()
      and abridges(next_line[..next_line.size - 1], next_text[..next_text.size - 1]) {
    abridged_in_turn(line, text, next_line[..next_line.size - 1], next_text[..next_text.size - 1])
  } else {
    spec shorter = next_line[..next_line.size - mark.size]
    prove every cut in 0..next_text.size - mark.size {
      if abridges(shorter, next_text[..cut]) { abridges(line + next_line, text + next_text) }
    } by {
      abridged_in_turn(line, text, shorter, next_text[..cut])
    }
  }
}

// Any stretch that a line still shows can be folded too.
pub proof fn folding_more(before: [u8], hidden: [u8], after: [u8], text: [u8]) {
  require abridges(before + hidden + after, text), hidden.size > mark.size, not hidden.has('.')
  claim abridges(before + mark.bytes + after, text)
  decreases after.size

  spec line = before + hidden + after
  if after.is_empty() {
    end_is_kept(before, hidden, text)
  } else if line.last() == text.last() and abridges(line[..line.size - 1], text[..text.size - 1]) {
    folding_more(before, hidden, after[..after.size - 1], text[..text.size - 1])
  } else {
    spec shorter = after[..after.size - mark.size]
    prove every cut in 0..text.size - mark.size {
      if abridges(before + hidden + shorter, text[..cut]) {
        abridges(before + mark.bytes + after, text)
      }
    } by {
      folding_more(before, hidden, shorter, text[..cut])
    }
  }
}

proof fn end_is_kept(line: [u8], end: [u8], text: [u8]) {
  require abridges(line + end, text), not end.has('.')
  claim end.size <= text.size and abridges(line, text[..text.size - end.size])
  decreases end.size

  if end.size > 0 {
    end_is_kept(line, end[..end.size - 1], text[..text.size - 1])
  }
}

pub proof fn whole_or_marked(line: [u8], text: [u8]) {
  require abridges(line, text)
  claim line == text or line.contains(mark)
  decreases line.size

  if line.size > 0 and not line.ends_with(mark) {
    whole_or_marked(line[..line.size - 1], text[..text.size - 1])
  }
}
