// The names that guests are given. A night is found without them, so they can't change it.
import unicode
import ./cast { Guest }

const max_characters = 12

pub table Problem | message: LogLine {
  empty           | "is empty"
  too_long        | "has more than 12 characters"
  not_text        | "has a control character, or something else that isn't text"
  a_role          | "is a role"
  taken           | "is another guest's name"
}

pub type Names { given: Map<Guest, Text> }

pub fn Names.new() -> Names { Names { given: Map() } }

pub fn Names.of(self, guest: Guest) -> Str? { try @given.get(guest) }

pub fn Names.give(edit self, guest: Guest, typed: Str) {
  // Giving a name changes nobody else's, and never gives two guests the same one.
  claim every other: Guest {
    other == guest or @given.get(other) == (old @given).get(other)
  }

  claim if succeeds {
    @given.get(guest) is some(name)
      and 1 <= name.char_count() <= 12
      and not looks_empty(name)
      and every _, other in old @given { key(other) != key(name) }
  }

  // Two names differ by more than the case of A to Z.
  claim if succeeds {
    @given.get(guest) is some(name)
      and every _, other in old @given { not other.equals_no_case_ascii(name) }
  }

  name = trim_spaces(typed)
  if name.is_empty() or looks_empty(name) { fail Problem.empty }
  if name.char_list().any(c => not is_text(c)) { fail Problem.not_text }
  if name.char_count() > max_characters { fail Problem.too_long }
  if Guest.from_name(key(name)) is not none { fail Problem.a_role }
  if @given.any((_, other) => key(other) == key(name)) { fail Problem.taken }
  @given[guest] = name
}

// What names and roles are compared by. It leaves out invisible characters, the spaces at the ends,
// case, and how an accent was typed. `name_key` would fold A to Z too, but doesn't claim to, so
// lowering them first is what proves the last claim on `give`.
pub fn key(name: Str) -> Text { unicode.name_key(visible(name.lower_ascii())) }

// What a reader sees of a name.
pub fn visible(name: Str) -> Text {
  trim_spaces(Text.from_chars(name.char_list().filter(c => not unicode.is_default_ignorable(c))))
}

fn looks_empty(name: Str) -> Bool { visible(name).char_list().all(c => draws_nothing(c)) }

// Besides spaces, there are the blanks of Braille, music and hieroglyphs, and the stand-ins for a
// note or an object. Unicode doesn't call them ignorable.
fn draws_nothing(c: Char) -> Bool {
  unicode.category(c) is :space_separator
    or c is '\u{2800}' | '\u{1d159}' | '\u{13441}' | '\u{13442}' | '\u{fff9}'..='\u{fffc}'
}

fn trim_spaces(text: Str) -> Str {
  unicode.trim_where(text, c => unicode.category(c) is :space_separator)
}

// Besides the plain control characters, this rules out those that break a line or turn the words
// after them round, bytes that aren't UTF-8, and the two code points that no XML file can hold.
fn is_text(c: Char) -> Bool {
  not c.is_unsafe_to_print() and c is not '\u{fffe}' | '\u{ffff}'
}
