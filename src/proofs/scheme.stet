part of scheme

proof fn what_follows(all: [Part], done: [Part], rest: [u8]) {
  require done.is_prefix_of(all), symbol_bytes(all) == prefix.bytes + body_bytes(done) + rest
  claim (rest == [end_mark]) == (done == all)
  claim if done.size < all.size {
    rest.starts_with(part_bytes(all[done.size], unused_after(done)))
  }

  if done.size < all.size { body_only_grows(all, done.size + 1) }
}

proof fn body_only_grows(parts: [Part], count: Int) {
  require 0 <= count <= parts.size
  claim body_bytes(parts).starts_with(body_bytes(parts[..count]))

  if count < parts.size { body_only_grows(parts[..parts.size - 1], count) }
}

// So no signature's symbol can be taken for a plain name.
pub proof fn symbols_are_reserved(symbol: [u8]) {
  claim every signature: Signature {
    if is_symbol_of(symbol, signature) { is_reserved(symbol) }
  } by {
    // The first part has nothing to be built from, so it's a name, and begins with its size.
    body_only_grows(signature.parts.list, 1)
  }
}
