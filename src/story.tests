import ./helpers { book_with }

fn converted(lines: Str, story: Str) -> Text { write(read(book_with(lines), story)) }

test "converts the words, and leaves all between them" {
  expect converted("rule c -> k", "\u{feff}“Caca,”\t 12…\r\n\r\n(ca-ca)")
    == "\u{feff}“Kaka,”\t 12…\r\n\r\n(ka-ka)"
  expect converted("rule c -> k", "") == ""
}

test "marks a doubtful word, and converts none of it" {
  expect converted("rule c -> k", "ca Caza, C20 ca'a.") == "ka [?Caza?], [?C20?] [?ca'a?]."
}

test "with no rules, a story only gains marks" (story: Text) {
  bare = story.replace("?", "")
  expect converted("", bare).replace("[?", "").replace("?]", "") == bare
}

test "a name is kept as it's listed, or in capitals, but not as a common word" {
  lines = "rule c -> k\nname Cora\nname McCoz\nname de Cruz"
  expect converted(lines, "Cora, CORA, cora") == "Cora, CORA, kora"
  expect converted(lines, "“McCoz” MCCOZ. De Cruz") == "“McCoz” MCCOZ. De Cruz"
}

test "a name of several words is kept across a line break, and however its accents were typed" {
  lines = "rule c -> k\nname St. Cécile\nname Cape Coco"
  story = "St. Ce\u{301}cile, Cape \r\n  Coco"
  expect converted(lines, story + " ca") == story + " ka"
}

test "names that overlap are both kept" {
  lines = "rule c -> k\nname Cape Coco\nname Coco Clinic\nname Cape"
  expect converted(lines, "Cape Coco Clinic ca") == "Cape Coco Clinic ka"
}

test "a borrowed word is kept with any capitals, but only as a whole word" {
  lines = "rule c -> k\nborrowed coco\nborrowed ice cream"
  expect converted(lines, "coco Coco CoCo cocoa ice cream ice")
    == "coco Coco CoCo kokoa ice cream ike"
}
