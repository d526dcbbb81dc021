// Decides a word that's a form of a listed stem, if every way of reading it agrees.

import unicode
import ./capitals { Capitals }
import ./chars
import ./entries { Entry }
import ./exceptions { Held }
import ./forms
import ./names
import ./readings { begins_with_accent, spelling_of }
import ./rulebook { Rulebook }
import ./rules { Choices }
import ./words { Place, Word }

// `has_capital` if the word is a form of a stem that's listed with one.
pub type Verdict = no_form | spelled(spelling: Text, has_capital: Bool) | in_doubt(stem: Text)

type Stem = Entry<Text>
data Form { stem: Stem, place: Place }

pub fn decide(book: Rulebook, written: Str) -> Verdict {
  claim if book.stems.is_empty() { result is :no_form }
  claim if result is :in_doubt(stem) { book.stems.has(stem) }

  // No form of a listed stem is overlooked.
  claim (result is not :no_form)
    == (Word.of(book.alphabet, written) is some(word) and any form: Form { form.is_in(book, word) })

  // A word is decided only if it has that spelling as a form of each listed stem and exception.
  claim if result is :spelled(spelling, _) and Word.of(book.alphabet, written) is some(word) {
    every form: Form {
      if form.is_in(book, word) { form.is_spelled(book, word, spelling) }
    }
  }

  claim if result is :spelled(_, _) and Word.of(book.alphabet, written) is some(word) {
    any form: Form { form.is_in(book, word) and form.has_no_rival(book, word) }
  }

  claim if result is :spelled(_, has_capital) and Word.of(book.alphabet, written) is some(word) {
    has_capital == any form: Form { form.is_in(book, word) and form.stem.has_capital() }
  }

  if book.stems.is_empty() { return :no_form }

  word = Word.of(book.alphabet, written) else return :no_form
  listed = listed_forms(book, word)
  prove every form: Form {
    if form.is_in(book, word) { listed.has(form) }
  }

  first = listed.first() else return :no_form
  in_doubt = Verdict.in_doubt(first.stem.text)
  spelling = first.spelling(book, word) else return in_doubt
  for index, other in listed {
    invariant every form in listed[..index] { form.is_spelled(book, word, spelling) }

    if other != first and other.spelling(book, word) != spelling { return in_doubt }
  }

  if not first.agrees_with_exceptions(book, word) { return in_doubt }
  :spelled(spelling, listed.any(form => form.stem.has_capital()))
}

spec fn Form.is_in(self, book: Rulebook, word: Word) -> Bool {
  forms.can_have_stem_at(book, word, @place) and stems_at(book, word, @place).has(@stem)
}

// The stem's spelling goes through no rule, and each letter around it is replaced once.
spec fn Form.is_spelled(self, book: Rulebook, word: Word, spelling: Str) -> Bool {
  @new_letters(book, word) is some(new)
    and spelling == with_capitals(
      spelling_of(new[..@place.start]),
      @stem,
      spelling_of(new[@place.end..]),
      word.style,
    )
}

spec fn Form.has_no_rival(self, book: Rulebook, word: Word) -> Bool {
  @new_letters(book, word) is some(new)
    and every held in exceptions.held_in(book, word.plain, word.style) {
      place = word.place_around(held.start, held.end)
      if held.kind is not :stem(_)
          and forms.can_have_stem_at(book, word, place)
          and word.part(place).size == held.end - held.start {
        as_form_of(book, word, held, place) == in_lower_case(spliced(new, @place, @stem.spelling))
      }
    }
}

fn listed_forms(book: Rulebook, word: Word) -> List<Form> {
  claim every form in result { book.stems.has(form.stem.text) }
  claim every form in result { form.is_in(book, word) }
  claim every place in forms.stem_places(book, word) {
    every stem in stems_at(book, word, place) { result.has(Form { stem, place }) }
  }

  var found = List<Form>()
  places = forms.stem_places(book, word)
  for index, place in places {
    invariant every done in places[..index] {
      every stem in stems_at(book, word, done) { found.has(Form { stem, place: done }) }
    }

    found += stems_at(book, word, place).map(stem => Form { stem, place })
  }

  found
}

// An entry with a capital takes no prefix.
fn stems_at(book: Rulebook, word: Word, place: Place) -> List<Stem> {
  book.stems.covering_part(word.part(place), if place.start == 0 { word.style } else { :lower })
}

fn Form.new_letters(self, book: Rulebook, word: Word) -> List<Choices>? {
  forms.new_letters(book, word, @place, book.is_protected(@stem.text))
}

fn Form.spelling(self, book: Rulebook, word: Word) -> Text? {
  claim if result is some(spelling) { @is_spelled(book, word, spelling) }

  new = try @new_letters(book, word)
  with_capitals(spelling_of(new[..@place.start]), @stem, spelling_of(new[@place.end..]), word.style)
}

// An entry that has the word's own capitals is spelled just as it's listed.
fn with_capitals(prefix: Str, stem: Stem, endings: Str, style: Capitals) -> Text {
  if capitals.of(stem.text) != style { return style.put_on(prefix + stem.spelling + endings) }
  unicode.nfc(
    prefix + stem.spelling + if style is :upper { style.put_on(endings) } else { endings }
  )
}

// The spelling stands for the first letter at the place, and nothing for the others.
fn spliced(take new: List<Choices>, place: Place, spelling: Str) -> List<Choices> {
  for at in place.start..place.end {
    new[at] = [if at == place.start { spelling } else { "" }]
  }

  new
}

fn in_lower_case(new: [Choices]) -> Text { capitals.plain(spelling_of(new)) }

fn Form.agrees_with_exceptions(self, book: Rulebook, word: Word) -> Bool {
  claim if result { @has_no_rival(book, word) }

  by_rules = @new_letters(book, word) else return false
  new = spliced(by_rules, @place, @stem.spelling)
  spelling = in_lower_case(new)
  stem_places = Set.of(forms.stem_places(book, word))
  exceptions.held_in(book, word.plain, word.style).all(held => {
    place = word.place_around(held.start, held.end)
    if is_form_of(word, stem_places, held) {
      // The forms of stems have been compared already, with their capitals.
      held.kind is :stem(_) or as_form_of(book, word, held, place) == spelling
    } else {
      @spares(word, new, held, place)
    }
  })
}

fn is_form_of(word: Word, stem_places: Set<Place>, held: Held) -> Bool {
  place = word.place_around(held.start, held.end)
  stem_places.has(place) and word.part(place).size == held.end - held.start
}

// Returns the word's spelling in lower case, if an exception is taken as its stem.
fn as_form_of(book: Rulebook, word: Word, held: Held, place: Place) -> Text? {
  is_protected = held.kind is :protected or book.is_protected(held.entry)
  new = try forms.new_letters(book, word, place, is_protected)
  if is_protected and begins_with_accent(new[place.end..]) { return none }
  in_lower_case(spliced(new, place, held.spelling()))
}

// Returns true if the form leaves alone an exception that the word holds, but isn't a form of. That
// may be a name with an unknown ending, or any exception across a pair.
fn Form.spares(self, word: Word, new: [Choices], held: Held, around: Place) -> Bool {
  is_in_stem = @place.start <= around.start and around.end <= @place.end
  if is_in_stem and held.kind is not :protected { return true }

  wanted = held.in_whole_letters(word)

  // Nothing says where a gap inside the stem is in its spelling, so it may be anywhere.
  begins_inside = @place.has_inside(around.start)
  text = in_lower_case(new[(if begins_inside { @place.start } else { around.start })..around.end])
  for at in 0..(if begins_inside { text.size } else { 1 }) {
    rest = text.slice(at, text.size)?.strip_prefix(wanted) else continue
    ends_there = match chars.char_at(rest, 0) {
      some(next) => @place.has_inside(around.end) and not chars.is_accent(next)
      none => not begins_with_accent(new[around.end..])
    }

    if ends_there { return true }
  }

  false
}

// Returns the spelling that gives a stem at this place its best chance to decide the word. That's
// the one that agrees with the word's exceptions, or else the old one, which changes no name.
pub fn safest_answer(book: Rulebook, word: Word, entry: Str, place: Place) -> Text? {
  new = try forms.new_letters(book, word, place, book.is_protected(entry))
  if book.word_list.find(entry) is some([listed])
      and names.lost_to_common_word(book, entry) is none {
    return listed
  }

  stem_places = Set.of(forms.stem_places(book, word))
  all_held = exceptions.held_in(book, word.plain, word.style)
  held = all_held.first_where(
    each => each.kind is not :stem(_) and is_form_of(word, stem_places, each)
  ) else return entry

  // Accents are taken apart, since an ending may put one on the stem.
  whole = unicode.nfd(try as_form_of(book, word, held, word.place_around(held.start, held.end)))
  unprefixed = try whole.strip_prefix(unicode.nfd(spelling_of(new[..place.start])))
  spelling = try unprefixed.strip_suffix(unicode.nfd(spelling_of(new[place.end..])))
  (try capitals.of(entry)).put_on(spelling)
}
