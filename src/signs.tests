import unicode

// The claims about cuts share with `makes_letter` its limit on how far to look beside a sign.
test "a letter is found beside its sign, in any capital or accent that Unicode has" {
  for code in 0x41..0x3_0000 {
    c = Char.of(u32(code)) else continue
    if not chars.is_letter(c) { continue }

    decomposed = unicode.nfd("{c}")
    if decomposed == "{c}" and unicode.lower_char(c) == c { continue }

    for typed in ["{c}", decomposed] {
      var signs = Signs.new()
      signs.add(Use { before: capitals.plain(typed), sign: ':', after: capitals.plain(typed) })
      expect signs.makes_letter("--{typed}", ':', "{typed}--")
      expect not signs.makes_letter("{typed}-", ':', typed)
      expect not signs.makes_letter(typed, ':', "-{typed}")
    }
  }
}
