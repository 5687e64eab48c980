import unicode

expect name_key(" Оюу  ТОЛГОЙ_Өмнө__2010") == "оюу_толгой_өмнө_2010"
expect name_key("Grid 1 2") != name_key("Grid 12")

test "every letter that has two cases has one key" {
  for code in 0..0x20000 {
    letter = Char.of(u32(code)) else continue
    name = "a{letter}"
    for recased in [unicode.upper(name), unicode.lower(name)] {
      if recased != name { expect name_key(recased) == name_key(name) }
    }
  }
}
