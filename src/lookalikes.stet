// A story may have a phrase that looks just like the one in the rules, and is typed another way.

import unicode
import ./chars
import ./signs { Signs, apostrophes }
import ./tokens

// Returns the phrase, and its forms with no invisible characters and with other apostrophes.
pub fn of(signs: Signs, phrase: Str) -> Set<Text> {
  shown = unicode.split_where(phrase, chars.is_invisible).join("")
  visible = unicode.nfc(unicode.words(shown).join(" "))
  var forms = Set.of([copy phrase, visible])
  for at_start in apostrophes.chars {
    for elsewhere in apostrophes.chars {
      form = with_apostrophes(visible, at_start, elsewhere)
      if not has_quotation_mark(signs, form) { forms.add(form) }
    }
  }

  forms
}

fn with_apostrophes(phrase: Str, at_start: Char, elsewhere: Char) -> Text {
  var form = "", is_in_word = false
  for c in phrase.chars {
    other = if is_in_word { elsewhere } else { at_start }
    form.push_char(if apostrophes.chars.has(c) { other } else { c })
    is_in_word = chars.is_word_char(c)
  }

  form
}

// Returns true if an apostrophe is no part of a word. Such a form would protect any quoted word
// that's spelled like the rest of it.
fn has_quotation_mark(signs: Signs, form: Str) -> Bool {
  var rest = form
  while not rest.is_empty() {
    size = tokens.first(signs, rest).size
    if apostrophes.contains(rest[..size]) { return true }
    rest = rest[size..]
  }

  false
}
