// Puts the guests' names into a caption, which the commentator wrote with their roles. Only the
// commentator's words are searched, so a name is never taken for part of a line.
import ./cast { Cast, Guest }
import ./names { Names, key, visible }

pub type Piece = words(Text) | name(Text)

pub fn Piece.shown(self) -> Str {
  match self {
    :words(text) | :name(text) => text
  }
}

pub fn pieces(line: Str, guests: Cast, names: Names) -> List<Piece> {
  var found = List<Piece>(), rest = line
  while first_mention(rest, guests, names) is some((at, guest, name)) {
    found.push(:words(rest[..at]))
    found.push(:name(if is_mistakable(name, guests, names) { "“{name}”" } else { name }))
    rest = rest[at + mention(guest).size..]
    if has_closing_mark(name) { rest = rest.trim_prefix(".") }
  }

  found.push(:words(rest))
  found
}

// The only words that a name replaces. They may start with a capital.
fn mention(guest: Guest) -> Text { "the {guest.name}" }

fn has_closing_mark(name: Str) -> Bool {
  visible(name).char_list().last() is some('.' | '!' | '?' | '…')
}

// Where the words first mention a sleeper who has a name, who that is, and the name.
fn first_mention(words: Str, guests: Cast, names: Names) -> (Int, Guest, Text)? {
  lower = words.lower_ascii()
  guests
    .filter_map(guest => (try lower.find_bytes(mention(guest)), guest, "{try names.of(guest)}"))
    .min_by(found => found.0)
}

// A baker can be named "the poet". Beside an unnamed poet, the line would credit the wrong sleeper.
fn is_mistakable(name: Str, guests: Cast, names: Names) -> Bool {
  guests.any(guest => names.of(guest) is none and key(name) == key(mention(guest)))
}
