// What it means for a line to show a text with some of it folded away. This is only for claims, and
// doesn't say which stretches are folded.

import ../mark { mark }

// Whether `line` is `text`, with any number of its stretches each replaced by a mark. All else is
// kept, in order, and each mark stands for more than its own size.
pub spec fn abridges(line: [u8], text: [u8]) -> Bool {
  opaque

  decreases line.size

  if line.is_empty() { return text.is_empty() }
  (line.last() == text.last() and abridges(line[..line.size - 1], text[..text.size - 1]))
    or (line.ends_with(mark) and any cut in 0..text.size - mark.size {
      abridges(line[..line.size - mark.size], text[..cut])
    })
}
