// A signature is a list of parts. Each part is a name, or is built from one or two earlier parts,
// so something that's repeated only has to be stored once.

// A part's position in its list.
pub type Id = Size

// What a part is, as far as the grammar cares. Each rank is allowed where a later one is, except
// that only a call can have a result.
pub type Rank = simple_name | qualified_name | generic | call | any_type | list

// The ways to build a part from one other, whose rank can be up to `operand`.
pub table Unary | before: Str | after: Str | rank: Rank | operand: Rank {
  pointer       | "*"         | ""         | :any_type  | :any_type
  reference     | "&"         | ""         | :any_type  | :any_type
  constant      | "const "    | ""         | :any_type  | :any_type
  mutable       | "mut "      | ""         | :any_type  | :any_type
  volatile      | "volatile " | ""         | :any_type  | :any_type
  slice         | "["         | "]"        | :any_type  | :any_type
  no_parameters | ""          | "()"       | :call      | :generic
}

// The ways to build a part from two others, whose ranks can be up to `first` and `second`.
pub table Binary | before: Str | between: Str | after: Str | rank: Rank | first: Rank
    | second: Rank {
  member     | ""  | "::"   | ""  | :qualified_name | :call           | :simple_name
  arguments  | ""  | "<"    | ">" | :generic        | :qualified_name | :list
  parameters | ""  | "("    | ")" | :call           | :generic        | :list
  returning  | ""  | " -> " | ""  | :any_type       | :call           | :any_type
  array      | "[" | "; "   | "]" | :any_type       | :any_type       | :any_type
  list       | ""  | ", "   | ""  | :list           | :list           | :any_type
}

pub type Part = name(Text) | unary(Unary, Id) | binary(Binary, Id, Id)

pub const name_bytes = ascii_set_where(c => c is 'a'..='z' | 'A'..='Z' | '0'..='9' | '_')

// A number, such as an array's length, counts as a name.
pub fn is_name(word: [u8]) -> Bool {
  not word.is_empty()
    and word.all(byte => name_bytes.has(byte))
    and word != "const"
    and word != "mut"
    and word != "volatile"
}

pub fn Part.rank(self) -> Rank {
  match self {
    :name(_) => :simple_name
    :unary(form, _) => form.rank
    :binary(form, _, _) => form.rank
  }
}

pub fn Part.ranks_within(self, highest: Rank) -> Bool { Int(@rank()) <= Int(highest) }

pub fn Binary.can_start_with(self, first: Part) -> Bool {
  if self is :returning { first.rank() is :call } else { first.ranks_within(@first) }
}

// Whether `part` may come next after `earlier`. Without the ranks, two different parts could read
// the same, as a pointer to `a::b` and a member of `*a` would.
pub fn can_follow(earlier: [Part], part: Part) -> Bool {
  match part {
    :name(name) => is_name(name)
    :unary(form, operand) => operand < earlier.size and earlier[operand].ranks_within(form.operand)
    :binary(form, first, second) => first < earlier.size
      and second < earlier.size
      and form.can_start_with(earlier[first])
      and earlier[second].ranks_within(form.second)
  }
}

// Parts that each keep to the grammar, and refer only to earlier ones.
pub type Parts { pub readonly list: List<Part> }
  claim every id, part in @list { can_follow(@list[..id], part) }
  // A back reference points only to a part that's already complete.
  claim every id, part in @list { refers_only_below(part, id) }

pub spec fn refers_only_below(part: Part, limit: Int) -> Bool {
  match part {
    :name(_) => true
    :unary(_, operand) => operand < limit
    :binary(_, first, second) => first < limit and second < limit
  }
}

// The text that a part stands for.
pub spec fn spelling(parts: [Part], id: Int) -> [u8] {
  decreases max(id, 0)

  if not 0 <= id < parts.size or not refers_only_below(parts[id], id) { return [] }
  match parts[id] {
    :name(name) => name.bytes
    :unary(form, operand) => form.before.bytes + spelling(parts, operand) + form.after.bytes
    :binary(form, first, second) => form.before.bytes
      + spelling(parts, first)
      + form.between.bytes
      + spelling(parts, second)
      + form.after.bytes
  }
}

// So a mark can't be taken for part of a signature, and always stands for something.
pub proof fn spelling_has_no_dot(parts: Parts, id: Int) {
  require 0 <= id < parts.list.size
  claim spelling(parts.list, id).size > 0 and not spelling(parts.list, id).has('.')
  decreases id

  match parts.list[id] {
    :name(_) => {}
    :unary(_, operand) => spelling_has_no_dot(parts, operand)
    :binary(_, first, second) => {
      spelling_has_no_dot(parts, first)
      spelling_has_no_dot(parts, second)
    }
  }
}

// How many parts this one expands to, counting each repeat.
pub spec fn expanded_count(parts: [Part], id: Int) -> Int {
  claim result >= 1
  decreases max(id, 0)

  if not 0 <= id < parts.size or not refers_only_below(parts[id], id) { return 1 }
  match parts[id] {
    :name(_) => 1
    :unary(_, operand) => 1 + expanded_count(parts, operand)
    :binary(_, first, second) => 1 + expanded_count(parts, first) + expanded_count(parts, second)
  }
}

pub fn Parts.new() -> Parts { Parts { list: [] } }

// Returns none, and adds nothing, if the part can't follow those that are there.
pub fn Parts.add(edit self, take part: Part) -> Id? {
  claim (result is not none) == can_follow(old @list, old part)
  claim if result is some(id) {
    id == old @list.size and @list == old @list + [old part]
  } else {
    @list == old @list
  }

  if not can_follow(@list, part) { return none }
  @list.push(part)
  @list.size - 1
}

pub fn Part.is_function(self) -> Bool { @rank() is :call or self is :binary(:returning, _, _) }

// The last part is the function, and every other part is inside it.
pub type Signature { pub readonly parts: Parts, pub readonly root: Id }
  claim @root == @parts.list.size - 1 and is_one_function(@parts.list)

pub spec fn is_one_function(parts: [Part]) -> Bool {
  parts.last() is some(last)
    and last.is_function()
    and every id in 0..parts.size - 1 { is_used(parts, id) }
}

pub spec fn is_used(parts: [Part], id: Int) -> Bool {
  any part in parts { refers_to(part, id) }
}

pub spec fn refers_to(part: Part, id: Int) -> Bool {
  match part {
    :name(_) => false
    :unary(_, operand) => id == operand
    :binary(_, first, second) => id == first or id == second
  }
}

pub spec fn has_no_repeats(parts: [Part]) -> Bool {
  every id in 0..parts.size { not parts[..id].has(parts[id]) }
}

pub spec fn Signature.text(self) -> [u8] { spelling(@parts.list, @root) }

// Returns none unless the parts make up exactly one function.
pub fn Signature.of(take parts: Parts) -> Signature? {
  claim (result is not none) == is_one_function(old parts.list)
  claim if result is some(signature) { signature.parts.list == old parts.list }

  last = try parts.list.last()
  if not last.is_function() or has_leftovers(parts) { return none }
  root = parts.list.size - 1
  Signature { parts, root }
}

// Whether some part before the last is never used.
fn has_leftovers(parts: Parts) -> Bool {
  require not parts.list.is_empty()
  claim result == not every id in 0..parts.list.size - 1 { is_used(parts.list, id) }

  var marks = List.filled(parts.list.size, false)
  for at, part in parts.list {
    invariant every id in 0..marks.size { marks[id] == is_used(parts.list[..at], id) }

    match part {
      :name(_) => {}
      :unary(_, operand) => marks[operand] = true
      :binary(_, first, second) => {
        marks[first] = true
        marks[second] = true
      }
    }
  }

  marks[..marks.size - 1].has(false)
}
