# Rules for an invented language, to copy and change.

# The letters of the old spelling. A pair such as ng is one sound.
vowels a e i o u ai
consonants b c d g h k l m n p r s t w y mb ng '
class Front = e i
onsets br tr
prefixes na ma
suffixes ne ca

rule ng -> ŋ
rule ' -> q

# The first rule that fits a letter is the one that's used.
rule c -> s / _ Front
rule c -> k

# These two trade places.
rule w -> v
rule y -> w

# At the end of a syllable, b is said as p.
rule b -> p / _ .

# After the prefix na, t is said as r.
rule t -> r / na+ _

# At the end of a word, g is always k. Elsewhere it stands for two sounds.
rule g -> k / _ #
rule g -> g | gh

name Cecilia
name Mount Hagen
borrowed coffee
passage { }
