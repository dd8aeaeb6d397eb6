fn lexemes(text: Str) -> List<Lexeme> { tokenize(text).map(token => token.lexeme) }

test "spaces only separate tokens" {
  expect lexemes(" a ::\tb\r\n") == [:name("a"), :sign(:scope), :name("b")]
  expect tokenize(" a  ->").map(token => token.at) == [1, 4]
}

test "each sign is read back from its standard spelling" {
  sign = each(Sign.all)
  expect lexemes(sign.standard) == [:sign(sign)]
}

test "a name may begin with a keyword" {
  expect lexemes("mut mutex") == [:sign(:mutable), :name("mutex")]
}

test "a stray byte is refused where it stands" {
  expect tokenize("ab" + each(":c", "- >", "...", "é", "\0")) fails :bad_signature(2)
}
