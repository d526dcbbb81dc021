// The model's own capitals and accents, for the few characters that its language has.

pub fn composed(text: Str) -> Text { text.replace("a\u{301}", "á").replace("A\u{301}", "Á") }
pub fn lower(text: Str) -> Text { composed(text).lower_ascii().replace("Á", "á") }
pub fn upper(text: Str) -> Text { composed(text).upper_ascii().replace("á", "Á") }

pub fn capitalized(text: Str) -> Text {
  var start = ""
  for c in text.chars {
    start.push_char(c)
    if upper(start) != lower(start) { break }
  }

  upper(start) + text[start.size..]
}

pub fn is_letter(c: Char) -> Bool { c is 'a'..='z' | 'A'..='Z' | 'á' | 'Á' }
pub fn is_word_char(c: Char) -> Bool { is_letter(c) or c is '0'..='9' | '\u{301}' }

pub fn from_chars(chars: [Char]) -> Text { chars.map(c => "{c}").join("") }
