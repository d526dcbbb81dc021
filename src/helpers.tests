import ./rulebook { Rulebook, Source }

pub const letters = "vowels a e i o u é\nconsonants b c g h k l m n p r s t w ŋ ng\n"

// Returns a rulebook with the letters above and these lines.
pub fn book_with(lines: Str) -> Rulebook {
  rulebook.read([Source { name: "rules", text: letters + lines }])
}
