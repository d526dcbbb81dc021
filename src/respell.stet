// Decides the new spelling of one word, or why a speaker has to.

import unicode
import ./capitals
import ./exceptions
import ./names
import ./readings
import ./rulebook { Rulebook }
import ./rules { Choices }
import ./signs { Cut }
import ./stems
import ./words { Word }

pub type Outcome = spelled(Text) | doubtful(Doubt)

pub type Doubt =
  | unknown_letter(Text)
  | overlapping_letters(Text)
  | mixed_capitals
  | nothing_left
  | holds_exception(Text)
  | in_phrase
  | broken
  | sign_at_edge(Text)
  | two_words(Choices)
  | two_sounds(List<Text>)
  | several_prefixes(List<Text>)

// What a word comes to if each of its signs is a letter.
type Answer = listed(Choices) | unlisted(Outcome)

// A word is spelled with its signs as letters, and then that answer is checked: a listed one
// mustn't lose a name, and any other has to hold with a doubtful sign as punctuation too.
pub fn word(book: Rulebook, written: Str) -> Outcome {
  spec lost_name = names.lost_to_common_word(book, written)

  // A word is never guessed: it has one listed spelling, a stem decides it, or the rules leave no
  // choice. An unlisted word with a stand-in has its own claim below.
  claim if result is :spelled(_) {
    match book.word_list.find(written) {
      some(_) if lost_name is not none =>
        is_by_capital_stem(book, written) and is_by_stem(book, written, result)
      some(choices) => choices.size == 1
      none => has_stand_in(book, written)
        or is_by_stem(book, written, result)
        or (is_no_form(book, written) and leaves_no_choice(book, written))
    }
  }

  // A listed word gets the spelling that a speaker gave, and no rule converts that again.
  claim if book.word_list.find(written) is some([listed]) and lost_name is none {
    result == :spelled(as_typed(written, listed))
  }

  // An answer for a common word never takes a name off the start of a word that has a capital.
  claim if book.word_list.find(written) is some([listed])
      and result is :spelled(_)
      and not names.has_capital_word_line(book, written)
      and not is_by_capital_stem(book, written) {
    every name: Text {
      if names.begins_with(book, written, name) { capitals.plain(listed).starts_with(name) }
    }
  }

  // With no listed word or stem, its letters are replaced once, or it stays as it was typed.
  claim if book.word_list.find(written) is none
      and not has_stand_in(book, written)
      and is_no_form(book, written)
      and result is :spelled(spelling) {
    is_replaced_once(book, written, spelling)
      or (spelling == written and is_replaced_once(book, written, unicode.nfc(written)))
  }

  // The rules don't change a name that has an ending, or a protected word with a prefix or endings.
  claim if book.word_list.find(written) is none
      and not has_stand_in(book, written)
      and is_no_form(book, written)
      and result is :spelled(_) {
    spares_names(book, written)
  }

  // An unlisted word with a doubtful sign is spelled only as it is with that sign as punctuation.
  claim if book.word_list.find(written) is none and result is :spelled(spelling) {
    every edge in book.signs.doubtful_edges(written) {
      word(book, without_sign(edge)) is :spelled(rest)
        and spelling == as_typed(written, with_sign(edge, rest))
    }
  }

  // That covers each word with a stand-in. So it's spelled as a shorter word is, and by these same
  // claims that one is never guessed, is replaced once and spares names.
  claim if book.word_list.find(written) is none
      and book.signs.stand_in_at_edge(written) is some(stand_in)
      and result is :spelled(spelling) {
    any edge in book.signs.doubtful_edges(written) {
      edge.is_outermost_beside(stand_in)
        and word(book, without_sign(edge)) is :spelled(rest)
        and spelling == as_typed(written, with_sign(edge, rest))
    }
  }

  // A word isn't marked without cause.
  claim if result is :doubtful(doubt) {
    match book.word_list.find(written) {
      some(_) if lost_name is some(name) => doubt == :holds_exception(name)
      some(choices) => choices.size > 1
      none => has_cause(book, written, doubt)
    }
  }

  outcome: Outcome = match with_signs_as_letters(book, written) {
    :listed(choices) => match names.lost_to_common_word(book, written) {
      none if choices is [spelling] => :spelled(spelling)
      none => :doubtful(:two_words(choices))
      some(name) => match by_name_stem(book, written, choices) {
        some(spelling) if disputed_sign(book, written, spelling) is none => :spelled(spelling)
        else => :doubtful(:holds_exception(name))
      }
    }
    :unlisted(:spelled(spelling)) if disputed_sign(book, written, spelling) is some(sign) =>
      :doubtful(:sign_at_edge("{sign}"))
    :unlisted(other) => other
  }

  // A word that doesn't change keeps even the way that its accents were typed.
  if outcome == :spelled(unicode.nfc(written)) { :spelled(written) } else { outcome }
}

// The first of these that applies gives the answer: the word list, the declared apostrophes that a
// stand-in may be, a listed stem, and the rules.
fn with_signs_as_letters(book: Rulebook, written: Str) -> Answer {
  claim match result {
    :listed(choices) => book.word_list.find(written) == choices
    :unlisted(outcome) => book.word_list.find(written) is none
      and (is_justified(book, written, outcome)
        or (outcome is :spelled(_) and has_stand_in(book, written)))
  }

  if book.word_list.find(written) is some(choices) { return :listed(choices) }
  if book.signs.stand_in_at_edge(written) is some(cut) { return :unlisted(as_meant(book, cut)) }

  :unlisted(match stems.decide(book, written) {
    :spelled(spelling, _) => :spelled(spelling)
    :no_form => by_rules(book, written)

    // If the rules have a doubt of their own, that tells a speaker more.
    :in_doubt(stem) => :doubtful(
      if by_rules(book, written) is :doubtful(doubt) { doubt } else { :holds_exception(stem) }
    )
  })
}

// A word with a stand-in has to come out the same, whichever declared apostrophe was meant.
fn as_meant(book: Rulebook, cut: Cut) -> Outcome {
  claim result is :spelled(_) | :doubtful(:sign_at_edge(_))

  in_doubt = Outcome.doubtful(:sign_at_edge("{cut.sign}"))
  var spellings = List<Text>()
  for meant in book.signs.meant_by(cut) {
    match with_signs_as_letters(book, "{cut.before}{meant}{cut.after}") {
      :listed([spelling]) | :unlisted(:spelled(spelling)) =>
        spellings.push_unique(cut.put_back(meant, spelling))
      else => return in_doubt
    }
  }

  if spellings is [only] { :spelled(only) } else { in_doubt }
}

// The listed spellings are only for the common word, so just a stem with a capital can decide.
fn by_name_stem(book: Rulebook, written: Str, listed: Choices) -> Text? {
  :spelled(spelling, true) = stems.decide(book, written) else return none

  // Only a `word` line can say that a stand-in is a letter, so the stem has to agree with it.
  if book.signs.stand_in_at_edge(written) is not none and listed != [spelling] { return none }
  spelling
}

// Returns a doubtful sign at the word's edge, if taking it for punctuation gives another spelling.
fn disputed_sign(book: Rulebook, written: Str, spelling: Str) -> Char? {
  claim if result is none {
    every edge in book.signs.doubtful_edges(written) {
      word(book, without_sign(edge)) is :spelled(rest) and spelling == with_sign(edge, rest)
    }
  }

  claim if result is not none { not book.signs.doubtful_edges(written).is_empty() }

  for edge in book.signs.doubtful_edges(written) {
    if with_sign_as_punctuation(book, edge) != spelling { return edge.sign }
  }

  none
}

// Spells the rest of the word by itself, and leaves the sign beside it.
fn with_sign_as_punctuation(book: Rulebook, edge: Cut) -> Text? {
  if edge.before == "" {
    :spelled(rest) = word(book, edge.after) else return none
    unicode.nfc("{edge.sign}{rest}")
  } else {
    :spelled(rest) = word(book, edge.before) else return none
    unicode.nfc("{rest}{edge.sign}")
  }
}

fn by_rules(book: Rulebook, written: Str) -> Outcome {
  claim if result is :spelled(_) {
    leaves_no_choice(book, written) and spares_names(book, written)
  }

  claim if result is :spelled(spelling) { is_replaced_once(book, written, spelling) }
  claim if result is :doubtful(doubt) { has_cause(book, written, doubt) }

  cut_word = Word.of(book.alphabet, written) else return :doubtful(:mixed_capitals)
  if cut_word.letters.first_where(letter => not book.alphabet.has(letter)) is some(part) {
    is_one_char = part.char_count() == 1
    return :doubtful(if is_one_char { :unknown_letter(part) } else { :overlapping_letters(part) })
  }

  drafts = readings.drafts(book, cut_word.letters)
  outcome = agreed(drafts)
  :spelled(spelling) = outcome else return outcome

  for draft in drafts {
    if exceptions.overruled(book, cut_word, draft) is some(part) {
      return :doubtful(:holds_exception(part))
    }
  }

  :spelled(cut_word.style.put_on(spelling))
}

// Takes the choices for each letter, in each reading of a word.
fn agreed(drafts: [List<Choices>]) -> Outcome {
  require not drafts.is_empty()

  // A word is spelled only if no letter has two choices, and every reading gives that spelling.
  claim if result is :spelled(spelling) {
    every draft in drafts {
      (every choices in draft { choices.size == 1 }) and shown(draft) == spelling
    }
  }

  // And then it is spelled, unless nothing is left of it.
  claim if result is :doubtful(_) {
    shown(drafts[0]) == "" or any draft in drafts {
      (any choices in draft { choices.size > 1 }) or shown(draft) != shown(drafts[0])
    }
  }

  spellings = drafts.map(draft => shown(draft))
  if drafts.any(draft => draft.any(choices => choices.size > 1)) {
    return :doubtful(:two_sounds(Set.of(spellings).keys()))
  }

  if spellings.any(other => other != spellings[0]) {
    return :doubtful(:several_prefixes(Set.of(spellings).keys()))
  }

  if spellings[0].is_empty() { :doubtful(:nothing_left) } else { :spelled(spellings[0]) }
}

// Joins the new letters, and shows any choices as in "a(g|gh)a".
fn shown(draft: [Choices]) -> Text {
  claim if every choices in draft { choices.size == 1 } {
    result.bytes == draft.flat_map(choices => choices[0].bytes)
  }

  var text = ""
  for choices in draft {
    if choices is [only] { text.add(only) } else { text.add("({choices.join("|")})") }
  }

  text
}

spec fn without_sign(edge: Cut) -> Str {
  if edge.before == "" { edge.after } else { edge.before }
}

// Only claims use this. It can't be a spec function, as the text that those join has no limit.
fn with_sign(edge: Cut, rest: Str) -> Text {
  unicode.nfc(if edge.before == "" { "{edge.sign}{rest}" } else { "{rest}{edge.sign}" })
}

spec fn as_typed(written: Str, spelling: Str) -> Str {
  if spelling == unicode.nfc(written) { written } else { spelling }
}

spec fn is_justified(book: Rulebook, written: Str, outcome: Outcome) -> Bool {
  match outcome {
    :doubtful(doubt) => has_cause(book, written, doubt)
    :spelled(spelling) if is_no_form(book, written) => leaves_no_choice(book, written)
      and spares_names(book, written)
      and is_replaced_once(book, written, spelling)
    :spelled(spelling) =>
      stems.decide(book, written) is :spelled(decided, _) and spelling == decided
  }
}

spec fn has_stand_in(book: Rulebook, written: Str) -> Bool {
  book.signs.stand_in_at_edge(written) is not none
}

spec fn is_no_form(book: Rulebook, written: Str) -> Bool { stems.decide(book, written) is :no_form }

spec fn is_by_capital_stem(book: Rulebook, written: Str) -> Bool {
  stems.decide(book, written) is :spelled(_, true)
}

// No rule converts what a stem decided.
spec fn is_by_stem(book: Rulebook, written: Str, outcome: Outcome) -> Bool {
  stems.decide(book, written) is :spelled(decided, _)
    and outcome == :spelled(as_typed(written, decided))
}

// Every letter is known, and the rules give it one spelling, whichever prefix the word has.
spec fn leaves_no_choice(book: Rulebook, written: Str) -> Bool {
  letters = book.alphabet.cut(capitals.plain(written))
  (every letter in letters { book.alphabet.has(letter) })
    and every reading in readings.of(book, letters) {
      every choices in rules.apply(book.rules, reading) { choices.size == 1 }
    }
}

// The spelling is the replacements of the old letters, joined and given the word's capitals.
spec fn is_replaced_once(book: Rulebook, written: Str, spelling: Str) -> Bool {
  letters = book.alphabet.cut(capitals.plain(written))
  capitals.of(written) is some(style) and every reading in readings.of(book, letters) {
    spelling == style.put_on(shown(rules.apply(book.rules, reading)))
  }
}

spec fn spares_names(book: Rulebook, written: Str) -> Bool {
  Word.of(book.alphabet, written) is some(cut_word)
    and every reading in readings.of(book, cut_word.letters) {
      exceptions.are_spared(book, cut_word, rules.apply(book.rules, reading))
    }
}

// What an unlisted word has to have, to be marked for each reason.
spec fn has_cause(book: Rulebook, written: Str, doubt: Doubt) -> Bool {
  letters = book.alphabet.cut(capitals.plain(written))
  match doubt {
    :unknown_letter(part) | :overlapping_letters(part) =>
      letters.has(part) and not book.alphabet.has(part)
    :mixed_capitals => capitals.of(written) is none
    :nothing_left => any reading in readings.of(book, letters) {
      shown(rules.apply(book.rules, reading)) == ""
    }
    :holds_exception(part) => exceptions.is_exception(book, part)
    :sign_at_edge(_) => not book.signs.doubtful_edges(written).is_empty()
    :two_words(_) | :in_phrase | :broken => false
    :two_sounds(_) => not leaves_no_choice(book, written)
    :several_prefixes(_) => readings.of(book, letters).size > 1
  }
}
