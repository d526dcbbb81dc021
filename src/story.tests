import ./helpers { book_with }

fn converted(lines: Str, story: Str) -> Text { write(read(book_with(lines), story)) }

test "converts the words, and leaves all between them" {
  expect converted("rule c -> k", "\u{feff}“Caca,”\t 12…\r\n\r\n(ca-ca)")
    == "\u{feff}“Kaka,”\t 12…\r\n\r\n(ka-ka)"
  expect converted("rule c -> k", "") == ""
}

test "marks a doubtful word, and converts none of it" {
  expect converted("rule c -> k", "ca Caza, C20 ca'a.") == "ka [?Caza?], [?C20?] [?ca'a?]."
}

test "with no rules, a story only gains marks" (story: Text) {
  bare = story.replace("?", "")
  expect converted("", bare).replace("[?", "").replace("?]", "") == bare
}
