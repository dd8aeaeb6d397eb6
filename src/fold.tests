import ./parse { parse }
import ./samples { Function, Path, Segment, Type, listed, samples }

fn folded(signature: Str, width: u32) -> Text? { fold(parse(signature), width, width) }

test "the deepest details go first, and the rightmost of those" {
  signature = "get(Map<Text, List<Page>>, Option<Inode>) -> Result<Page>"
  (width, line) = each(
    (57, signature),
    (56, "get(Map<Text, List<...>>, Option<Inode>) -> Result<Page>"),
    (55, "get(Map<Text, List<...>>, Option<Inode>) -> Result<...>"),
    (54, "get(Map<Text, List<...>>, Option<...>) -> Result<...>"),
    (52, "get(Map<Text, ...>, Option<...>) -> Result<...>"),
    (46, "get(Map<...>, Option<...>) -> Result<...>"),
    (40, "get(Map<...>, Option<...>) -> ..."),
    (32, "get(Map<...>, ...) -> ..."),
    (24, "get(...) -> ..."),
    (15, "get(...) -> ..."),
  )

  expect folded(signature, u32(width)) == line
}

test "a detail that's no longer than the mark stays" {
  expect folded("Ring<u8>::put(u32, Frame) -> u64", 25) == "Ring<u8>::put(...) -> u64"
}

test "then the scopes go, from the outside in, and the name goes last" {
  signature = "kernel::run(Config)::Queue<u8>::push<Task>(Task) -> bool"
  (width, line) = each(
    (50, "kernel::run(...)::Queue<u8>::push<...>(...) -> ..."),
    (49, "kernel::run(...)::Queue<u8>::push..."),
    (35, "...::run(...)::Queue<u8>::push..."),
    (32, "...::Queue<u8>::push..."),
    (22, "...::push..."),
    (11, "...::pus..."),
    (9, "...::p..."),
    (8, "..."),
    (3, "..."),
  )

  expect folded(signature, u32(width)) == line
}

test "a name with no scope is cut short" {
  expect folded("schedule(Task)", 12) == "schedule..."
  expect folded("schedule(Task)", 7) == "sche..."
}

test "a name isn't cut to make room for a mark that saves nothing" {
  (signature, width, line) = each(
    ("paging::flush_tlb()", 16, "...::flush_tlb()"),
    ("paging::flush_tlb(T)", 17, "...::flush_tlb(T)"),
    ("mm::alloc(usize)", 11, "mm::allo..."),
  )

  expect folded(signature, u32(width)) == line
}

test "an array's length is at the array's level, and its own details are folded" {
  signature = "f([Box<Page>; size_of<Frame>(Arch)])"
  (width, line) = each(
    (35, "f([Box<Page>; size_of<Frame>(...)])"),
    (34, "f([Box<Page>; size_of<...>(...)])"),
    (32, "f([Box<...>; size_of<...>(...)])"),
    (31, "f(...)"),
  )

  expect folded(signature, u32(width)) == line
}

test "a long scope goes whole, and a long name is cut" {
  signature = "architecture_specific::mm::invalidate_translation_cache(Range)"
  (width, line) = each(
    (59, "architecture_specific::mm::invalidate_translation_cache..."),
    (57, "...::mm::invalidate_translation_cache..."),
    (39, "...::invalidate_translation_cache..."),
    (35, "...::invalidate_translation_cach..."),
  )

  expect folded(signature, u32(width)) == line
}

test "a limit refuses a line or leaves it alone, and never changes it" {
  text = each(samples)
  signature = parse(text)
  for width in 3..=text.size + 1 {
    line = fold(signature, u32(width), u32.max_value()) else panic("the limit is ample")
    for limit in 0..=width {
      limited = fold(signature, u32(width), u32(limit))
      expect if limit < line.size { limited is none } else { limited == line }
    }
  }
}

// A slow model, which writes a line for each amount of detail. It shows all of the levels down to
// `depth`, and `items` items of the next.
type Model { depth: Int, items: Int }

fn Model.detail(edit self, types: [Type], level: Int) -> Text {
  if listed(types).size <= 3 { return listed(types) }

  var shown = List<Text>()
  for item in types {
    if level > @depth + 1 or (level == @depth + 1 and @items == 0) {
      shown.push("...")
      break
    }

    if level == @depth + 1 { @items -= 1 }
    shown.push(@item(item, level))
  }

  shown.join(", ")
}

fn Model.arguments(edit self, types: [Type], level: Int) -> Text {
  if types.is_empty() { "" } else { "<{@detail(types, level + 1)}>" }
}

fn Model.path(edit self, path: Path, level: Int) -> Text {
  var out = ""
  for scope in path.scopes {
    out.add(scope.name.word() + @arguments(scope.arguments, level))
    if scope.parameters is some(parameters) { out.add("({@detail(parameters, level + 1)})") }
    out.add("::")
  }

  out + path.name.word() + @arguments(path.arguments, level)
}

fn Model.function(edit self, function: Function, level: Int) -> Text {
  var out = @path(function.path, level)
  out.add("({@detail(function.parameters, level + 1)})")
  if function.result is some(result) { out.add(" -> {@detail([result], level + 1)}") }
  out
}

fn Model.item(edit self, item: Type, level: Int) -> Text {
  match item {
    :path(path) => @path(path, level)
    :function(function) => @function(function, level)
    :prefixed(prefix, inner) => prefix.word + @item(inner, level)
    :slice(inner) => "[{@item(inner, level)}]"
    :array(inner, length) => "[{@item(inner, level)}; {@item(length, level)}]"
  }
}

fn shorter(text: Str) -> Text {
  if text.size <= 3 { text } else { "..." }
}

// Returns the ways to show only a function's name, from the least detail to the most.
fn model_names(function: Function) -> List<Text> {
  path = function.path
  name = path.name.word()
  qualified = Path { ..path, arguments: [] }.written()
  scopes = qualified.trim_suffix(name).trim_suffix("::")
  lead = if scopes.is_empty() { "" } else { "{shorter(scopes)}::" }
  rest = shorter(function.written()[qualified.size..])
  var lines: List<Text> = ["..."]
  for size in 1..name.size { lines.push("{lead}{name[..size]}...") }
  lines.push("{lead}{name}{rest}")
  for hidden in reverse 0..path.scopes.size {
    var model = Model { depth: 0, items: 0 }
    shown = model.path(Path { scopes: path.scopes[hidden..], name: path.name, arguments: [] }, 0)
    lines.push("{if hidden > 0 { "...::" } else { "" }}{shown}{rest}")
  }

  lines
}

// Returns every way to show the function, from the least detail to the most.
fn model_lines(function: Function) -> List<Text> {
  var lines = model_names(function), depth = 0, items = 0
  while lines.last() != function.written() {
    var model = Model { depth, items }
    lines.push(model.function(function, 0))
    (depth, items) = if model.items > 0 { (depth + 1, 0) } else { (depth, items + 1) }
  }

  lines
}

fn expect_most_detailed(function: Function) {
  lines = model_lines(function)
  signature = parse(function.written())
  for line in lines {
    for width in [max(line.size - 1, 3), line.size] {
      best = lines.last_where(other => other.size <= width) else panic("the mark always fits")
      expect fold(signature, u32(width), u32(width)) == best
      expect fold(signature, u32(width), u32(best.size)) == best
      expect fold(signature, u32(width), u32(best.size - 1)) is none
    }
  }
}

test "the line is the most detailed one that fits" (function: Function) {
  expect_most_detailed(function)
}

// A drawn function is seldom more than a few levels deep, so these tests build one level by level.
type Nesting = argument | first_argument | last_parameter | scope_parameter | result | length

fn nested(inner: Type, nesting: Nesting) -> Type {
  plain = Path { scopes: [], name: :common(:mutex), arguments: [] }
  match nesting {
    :argument => :path(Path { ..plain, arguments: [inner] })
    :first_argument => :path(Path { ..plain, arguments: [inner, :path(plain)] })
    :last_parameter =>
      :function(Function { path: plain, parameters: [:path(plain), inner], result: none })
    :scope_parameter => :path(Path {
      ..plain,
      scopes: [Segment { name: plain.name, arguments: [], parameters: [inner] }],
    })
    :result => :function(Function { path: plain, parameters: [], result: inner })
    :length => :array(:path(plain), inner)
  }
}

fn deep_function(nestings: [Nesting]) -> Function {
  path = Path { scopes: [], name: :common(:mutex), arguments: [] }
  var parameter: Type = :path(path)
  for nesting in nestings { parameter = nested(parameter, nesting) }
  Function { path, parameters: [parameter], result: none }
}

type Nestings = List<Nesting> where it.size <= 24

test "a deep line is the most detailed one that fits" (nestings: Nestings) {
  expect_most_detailed(deep_function(nestings))
}

test "a line is the most detailed one that fits, forty levels down" {
  expect_most_detailed(deep_function(List.filled(40, each(Nesting.all))))
}
