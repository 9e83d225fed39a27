expect spell("1O5.l0") == "one, capital Oscar, five, point, small Lima, zero"
expect spell("£|Zz") == "pound sign, vertical bar, capital Zulu, small Zulu"
expect spell("\u{41e}") == "Cyrillic look-alike of capital Oscar"
expect spell("é\u{200b}") == "letter é with code 233, symbol with code 8203"

expect difference("1O5", "105") == "character 2, capital letter O as in Oscar, becomes digit zero"

expect difference("l8", "13")
  == "character 1, small letter L as in Lima, becomes digit one; "
    + "character 2, digit eight, becomes digit three"

expect difference("4500", "45.00") == "point goes in at character 3"
expect difference("£45. 00", "£45.00") == "space comes out at character 5"

expect difference("arnount", "amount")
  == "from character 2, small Romeo, small November becomes small Mike"

expect difference("11", "111") == "one goes in at character 3"

test "no two characters have the same name, even to someone who can't hear capitals" {
  characters = List.filled_by(0x2200, code => code).filter_map(code => Char.of(u32(code)))
  expect Set.of(characters.map(c => unicode.lower(name(c)))).size == characters.size
  expect Set.of(characters.map(c => unicode.lower(full_name(c)))).size == characters.size
}

test "a spelling has one name for each character" (text: Text) {
  if text.is_empty() { return }
  expect spell(text).split_text(", ").size == text.char_count()
}

test "any two texts have a difference that can be said" (from: Text, to: Text) {
  expect not difference(from, to).is_empty()
}
