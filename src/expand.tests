// Part 0 is `T` and part 2 is `T<T, T>`. Each level adds two parts, and doubles the text.
fn doubling(levels: Size) -> Parts {
  var parts = Parts()
  _ = parts.add(:name("T"))
  for level in 0..levels {
    _ = parts.add(:binary(:list, 2 * level, 2 * level))
    _ = parts.add(:binary(:arguments, 0, 2 * level + 1))
  }

  parts
}

test "a part is written out wherever it's used" {
  expect expand(doubling(2), 4, 100) == "T<T<T, T>, T<T, T>>"
}

test "the limit is exact" {
  expect expand(doubling(1), 2, 7) == "T<T, T>"
  expect expand(doubling(1), 2, 6) is none
}

test "a text that's too long to count is refused at once" {
  expect expand(doubling(200), 400, u32.max_value()) is none
}
