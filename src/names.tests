fn kept(typed: Str) -> Text {
  var names = Names()
  names.give(:poet, typed)
  names.of(:poet) else panic("it was just given")
}

test kept {
  "Sam"                => "Sam"
  "  aunt  JO "        => "aunt  JO"
  "\u{3000}美咲\u{a0}" => "美咲"
  " Åsa Sjöström "     => "Åsa Sjöström"
  "<b>&'\"="           => "<b>&'\"="
  "the poet"           => "the poet"
  "علی\u{200c}رضا"     => "علی\u{200c}رضا"
}

test "a name has 1 to 12 code points, however many bytes or glyphs that is" {
  expect kept(each("", "   ")) fails :empty
  expect kept("😴".repeat(12)).char_count() == 12
  expect kept(each("Bartholomew X", "e\u{301}".repeat(7))) fails :too_long
}

test "a name has no control character, even at an end" {
  c = each('\u{0}', '\t', '\n', '\u{7f}', '\u{85}', '\u{2028}', '\u{202e}', '\u{2069}', '\u{ffff}')
  expect kept(each("Sa{c}m", "Sam{c}", "{c}Sam")) fails :not_text
}

test "a name isn't any role, in any case" {
  role = each(Guest.all).name
  expect kept(each("{role}", " {role.upper_ascii()} ")) fails :a_role
}

test "two guests' names differ by more than case" {
  var names = Names()
  names.give(:poet, "Zoë")
  expect names.give(:baker, each(" zOë ", "ZOË")) fails :taken
  expect names.of(:baker) is none

  names.give(:baker, "ZOE")
  expect names.of(:poet) == "Zoë" and names.of(:baker) == "ZOE"
}

fn beside(earlier: Str, typed: Str) -> Text {
  var names = Names()
  names.give(:poet, earlier)
  names.give(:baker, typed)
  names.of(:baker) else panic("it was just given")
}

fn characters_where(is_wanted: fn(Char) -> Bool) -> List<Char> {
  List.filled_by(0x110000, code => Char.of(u32(code))).filter_map(c => c).filter(is_wanted)
}

test "no invisible character makes a new name, wherever it's put" {
  set_time_limit(120s)
  for c in characters_where(c => unicode.is_default_ignorable(c)) {
    expect kept("{c} {c}\u{3000}{c}") fails :empty
    if c.is_unsafe_to_print() {
      expect kept("Zo{c}ë") fails :not_text
      continue
    }

    expect kept("{c} PO{c}ET {c}") fails :a_role
    expect beside("Zoë", "{c} Zoe{c}\u{308} {c}") fails :taken
    expect beside("Z{c}oë", "Zoë") fails :taken
    expect kept("{c} Zo{c}ë") == "{c} Zo{c}ë"
    expect kept("Zoë{"{c}".repeat(10)}") fails :too_long
  }
}

test "nor does the case of any letter, or the way that its accents are typed" {
  set_time_limit(120s)
  for c in characters_where(c => unicode.is_letter(c)) {
    // The capital of a dotless ı is I, which Unicode pairs with i.
    if c == 'ı' { continue }
    for other in [unicode.upper("{c}"), unicode.lower("{c}"), unicode.nfd("{c}")] {
      if other != "{c}" { expect beside("{c}", other) fails :taken }
    }
  }
}

test "accents count, and so does any other difference, even between look-alikes" {
  (earlier, typed) = each(("Zoë", "Zoe"), ("Ann", "\u{410}nn"), ("Jo", "Ｊｏ"), ("Jo Jo", "JoJo"))
  expect beside(earlier, typed) == typed
}

test "a name that would be drawn blank is empty, though a blank may be part of one" {
  c = each(
    '\u{2800}',
    '\u{fff9}',
    '\u{fffa}',
    '\u{fffb}',
    '\u{fffc}',
    '\u{1d159}',
    '\u{13441}',
    '\u{13442}',
  )
  expect kept(each("{c}", "{c} \u{200b}\u{a0}{c}")) fails :empty
  expect beside("⠁⠃", "⠁{c}⠃") == "⠁{c}⠃"
}
