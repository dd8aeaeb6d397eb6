fn with_names(names: [Str]) -> Parts {
  var parts = Parts()
  for name in names { expect parts.add(:name(name)) is not none }
  parts
}

test "a part can refer only to parts that are already there" {
  var parts = with_names(["a"])
  expect parts.add(:unary(:pointer, 1)) is none
  expect parts.add(:binary(:list, 0, 1)) is none
  expect parts.add(:binary(:list, 2, 0)) is none
  expect parts.add(:binary(:list, 0, 0)) == 1
}

test "a name is a word that isn't a keyword" {
  var parts = with_names(["x", "_start", "0x1000", "constant"])
  expect parts.add(:name(each("", "a b", "a.b", "é", "const", "mut", "volatile"))) is none
}

test "a pointer has no members, and only a call has a result" {
  var parts = with_names(["a"])
  expect parts.add(:unary(:pointer, 0)) == 1
  expect parts.add(:binary(:member, 1, 0)) is none
  expect parts.add(:binary(:member, 0, 1)) is none
  expect parts.add(:binary(:returning, 0, 1)) is none
  expect parts.add(:unary(:no_parameters, 0)) == 2
  expect parts.add(:binary(:returning, 2, 1)) == 3
}

test "a signature is one function, with nothing left over" {
  expect Signature.of(Parts()) is none
  var parts = with_names(["f", "g"])
  expect Signature.of(parts) is none

  var leftover = parts
  _ = leftover.add(:unary(:no_parameters, 1))
  expect Signature.of(leftover) is none

  _ = parts.add(:binary(:parameters, 0, 1))
  expect Signature.of(parts)?.root == 2
}
