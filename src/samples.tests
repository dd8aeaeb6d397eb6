// Signatures for the tests, in standard spacing. None of this calls the library.

pub const samples: List<Text> = [
  "kmain()",
  "mm::alloc(usize) -> *mut u8",
  "sched::Queue<Task>::push(*sched::Queue<Task>, Task) -> bool",
  "sched::run(u32)::Guard::drop(&mut sched::run(u32)::Guard)",
  "irq::install(u8, *fn(&Frame) -> fn() -> u8) -> Option<*fn(&Frame) -> fn() -> u8>",
  "uart::write(*volatile u32, &[const u8], [[u8; 16]; 0x10], Ring<u8, 256>)",
  "_start::__init::0(_, _1, a_name_that_is_quite_long)",
]

// There are few of these, so that parts often repeat.
pub table CommonName | word: Str {
  t                  | "T"
  vec                | "Vec"
  under              | "_x"
  number             | "16"
  mutex              | "mutex"
}

// Any other name is a stretch of this, so it can begin with any kind of byte, and its size can have
// three digits. A name that's cut in the wrong place reads differently.
const alphabet = "abcdefghijklmnopqrstuvwxyz_0123456789ABCDEFGHIJKLMNOPQRSTUVWXYZ"

pub type NameSize = Int where 1 <= it <= 120
pub type Name = common(CommonName) | other(u8, NameSize)

pub fn Name.word(self) -> Text {
  match self {
    :common(name) => name.word
    :other(start, size) => alphabet.repeat(6)[start..start + size]
  }
}

pub table Prefix | word: Str {
  pointer        | "*"
  reference      | "&"
  constant       | "const "
  mutable        | "mut "
  volatile       | "volatile "
}

pub type Type =
  | path(Path)
  | function(Function)
  | prefixed(Prefix, Type)
  | slice(Type)
  | array(Type, Type)

pub data Segment { name: Name, arguments: List<Type>, parameters: List<Type>? }
pub data Path { scopes: List<Segment>, name: Name, arguments: List<Type> }
pub data Function { path: Path, parameters: List<Type>, result: Type? }

pub fn listed(types: [Type]) -> Text { types.map(item => item.written()).join(", ") }

fn generic(name: Name, arguments: [Type]) -> Text {
  if arguments.is_empty() { name.word() } else { "{name.word()}<{listed(arguments)}>" }
}

pub fn Path.written(self) -> Text {
  var out = ""
  for scope in @scopes {
    out.add(generic(scope.name, scope.arguments))
    if scope.parameters is some(parameters) { out.add("({listed(parameters)})") }
    out.add("::")
  }

  out + generic(@name, @arguments)
}

pub fn Function.written(self) -> Text {
  call = "{@path.written()}({listed(@parameters)})"
  if @result is some(result) { "{call} -> {result.written()}" } else { call }
}

fn Type.written(self) -> Text {
  match self {
    :path(path) => path.written()
    :function(function) => function.written()
    :prefixed(prefix, inner) => "{prefix.word}{inner.written()}"
    :slice(inner) => "[{inner.written()}]"
    :array(inner, length) => "[{inner.written()}; {length.written()}]"
  }
}
