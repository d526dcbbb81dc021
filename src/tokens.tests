// Shows each word in angle brackets.
fn words_in(text: Str) -> Text {
  var shown = "", rest = text
  while not rest.is_empty() {
    token = first_without_doubtful_signs(Signs.new(), rest)
    shown.add(if token.kind is :word { "<{rest[..token.size]}>" } else { rest[..token.size] })
    rest = rest[token.size..]
  }

  shown
}

expect words_in("“Ama, ŋe\u{301}!”\r\n") == "“<Ama>, <ŋe\u{301}>!”\r\n"
expect words_in("gaga-gaga—ama") == "<gaga>-<gaga>—<ama>"
expect words_in("12 K20 3.50 ¹²ama") == "12 <K20> 3.50 ¹²<ama>"
expect words_in("'ma'a' ma’a ma''a") == "'<ma'a>' <ma’a> <ma>''<a>"
expect words_in("\u{feff}an\u{ad}ga\u{ad} ") == "\u{feff}<an\u{ad}ga>\u{ad} "
expect words_in("a\u{f20a}a \u{f20a}") == "<a\u{f20a}a> <\u{f20a}>"

test "every kind of accent and apostrophe stays inside its word" {
  inside = each("\u{331}", "\u{93e}", "\u{20dd}", "'", "’", "‘", "`", "´", "ʼ", "\u{200d}")
  expect words_in("an{inside}ga") == "<an{inside}ga>"
}
