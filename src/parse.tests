import ./expand { expand }
import ./samples { Function, samples }

fn reread(text: Str) -> Text? {
  signature = parse(text)
  expand(signature.parts, signature.root, u32.max_value())
}

test "the samples read back" {
  sample = each(samples)
  expect reread(sample) == sample
}

test "any signature reads back" (function: Function) {
  expect reread(function.written()) == function.written()
}

test "spacing is made standard" {
  expect reread(" a :: f < T > ( * const  u8,[T;4] )->T\n") == "a::f<T>(*const u8, [T; 4]) -> T"
}

test "a repeated part is stored once" {
  expect parse("f(Vec<T>, Vec<T>)").parts.list == [
    :name("f"),
    :name("Vec"),
    :name("T"),
    :binary(:arguments, 1, 2),
    :binary(:list, 3, 3),
    :binary(:parameters, 0, 4),
  ]
}

test "a mistake is refused where it stands" {
  // The ^ marks the place, and isn't part of the text.
  marked = each(
    "^",
    "f^",
    "a::f<T>^",
    "*f()^",
    "f(^",
    "f(a^",
    "f() -> ^",
    "f(a ^b)",
    "f(a,^)",
    "f(^,a)",
    "f(a^>",
    "f<^>()",
    "f<^)",
    "f()^)",
    "f()^()",
    "f<a>^<b>()",
    "f()^<a>",
    "f ^-> a",
    "f()^, g()",
    "a::^*b()",
    "a::^(b)",
    "^::f()",
    "f([a^, b])",
    "f([^])",
    "f(a^; 4)",
    "f([a; 4^; 4])",
    "f([a]^::b)",
    "f(const^)",
    "f(a ^const)",
    "f() -> a ^-> b",
    "f(^(a))",
  )

  (before, after) = marked.cut('^')
  expect parse(before + (after else "")) fails :bad_signature(at) and at == before.size
}
