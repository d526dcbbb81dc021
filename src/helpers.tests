import ./rulebook { Rulebook, Source }
import ./story

pub const letters = "vowels a e i o u é\nconsonants b c g h k l m n p r s t w ŋ ng\n"

// Returns a rulebook with the letters above and these lines.
pub fn book_with(lines: Str) -> Rulebook {
  rulebook.read([Source { name: "rules", text: letters + lines }])
}

pub const rules_with_endings = """
  vowels a e i o u
  consonants b c d g j k m n ng p r t
  prefixes na
  suffixes ne ka ca ga
  rule c -> k
  rule j -> y
  rule ng -> ŋ
  rule b -> p / _ #
  rule t -> r / na+ _
  rule g -> g | gh
  name Cora
  borrowed jip
  borrowed jin
  borrowed job
  borrowed coffee
  borrowed jam bun

  """

pub fn book_with_endings(lines: Str) -> Rulebook {
  rulebook.read([Source { name: "rules", text: rules_with_endings + lines }])
}

pub fn converted(lines: Str, text: Str) -> Text {
  story.write(story.read(book_with_endings(lines), text))
}

pub const rules_with_glottal = """
  vowels a e i o u
  consonants b c g l m n ng r t w y '
  prefixes na
  suffixes ne ca
  rule c -> k
  rule ng -> ŋ
  rule ' -> q
  rule w -> v
  rule y -> w
  rule g -> k / _ #
  rule g -> g | gh

  """

pub fn book_with_glottal(lines: Str) -> Rulebook {
  rulebook.read([Source { name: "rules", text: rules_with_glottal + lines }])
}

pub fn converted_with_glottal(lines: Str, text: Str) -> Text {
  story.write(story.read(book_with_glottal(lines), text))
}
