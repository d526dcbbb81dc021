expect of("nga") == :lower and of("Nga") == :first and of("NGA") == :upper
expect of("Ŋ") == :first and of("E\u{301}A") == :upper and of("J\u{30c}a") == :first
expect of("McKay") is none and of("NGa") is none

// A glottal stop has no capital, so the next letter takes it.
expect of("'Ama") == :first and Capitals.first.put_on("'ama") == "'Ama"

expect plain("ŊE\u{301}") == "ŋé"
expect Capitals.first.put_on("Madang") == "Madang"
