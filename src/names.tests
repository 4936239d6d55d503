fn kept(typed: Str) -> Text {
  var names = Names()
  names.give(:poet, typed)
  names.of(:poet) else panic("it was just given")
}

test kept {
  "Sam"                => "Sam"
  "  aunt  JO "        => "aunt  JO"
  "\u{3000}美咲\u{a0}" => "美咲"
  " Åsa Sjöström "     => "Åsa Sjöström"
  "<b>&'\"="           => "<b>&'\"="
  "the poet"           => "the poet"
  "علی\u{200c}رضا"     => "علی\u{200c}رضا"
}

test "a name has 1 to 12 code points, however many bytes or glyphs that is" {
  expect kept(each("", "   ")) fails :empty
  expect kept("😴".repeat(12)).char_count() == 12
  expect kept(each("Bartholomew X", "e\u{301}".repeat(7))) fails :too_long
}

test "a name has no control character, even at an end" {
  c = each('\u{0}', '\t', '\n', '\u{7f}', '\u{85}', '\u{2028}', '\u{202e}', '\u{2069}', '\u{ffff}')
  expect kept(each("Sa{c}m", "Sam{c}", "{c}Sam")) fails :not_text
}

test "a name isn't any role, in any case" {
  role = each(Guest.all).name
  expect kept(each("{role}", " {role.upper_ascii()} ")) fails :a_role
}

test "two guests' names differ by more than the case of A to Z" {
  var names = Names()
  names.give(:poet, "Zoë")
  expect names.give(:baker, " zOë ") fails :taken
  expect names.of(:baker) is none

  names.give(:baker, "ZOË")
  expect names.of(:poet) == "Zoë" and names.of(:baker) == "ZOË"
}
