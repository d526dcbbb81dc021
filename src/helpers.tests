// Each test names the rules that it runs on. None of these sets has a name or a listed word.
import ./rulebook { Rulebook, Source }
import ./story

pub const letters_only = "vowels a e i o u é\nconsonants b c g h k l m n p r s t w ŋ ng\n"

pub const ending_rules = """
  vowels a e i o u
  consonants b c d g j k m n ng p r t
  prefixes na
  suffixes ne ka ca ga
  rule c -> k
  rule j -> y
  rule ng -> ŋ
  rule b -> p / _ #
  rule t -> r / na+ _
  rule g -> g | gh

  """

pub const glottal_rules = """
  vowels a e i o u
  consonants b c g l m n ng r t w y '
  prefixes na
  suffixes ne ca
  rule c -> k
  rule ng -> ŋ
  rule ' -> q
  rule w -> v
  rule y -> w
  rule g -> k / _ #
  rule g -> g | gh

  """

pub fn book_of(rules: Str) -> Rulebook { rulebook.read([Source { name: "rules", text: rules }]) }

pub fn converted(rules: Str, text: Str) -> Text { story.write(story.read(book_of(rules), text)) }
