import ./commentary { Caption }
import ./form_guide { form }
import ./reader { expect_time_to_read, words_in }
import ./samples { Kind, final_of }

const six: Cast = [:tinker, :magistrate, :poet, :friar, :astronomer, :baker]

fn named(given: [(Guest, Text)]) -> Names {
  var all = Names()
  for (guest, name) in given { all.give(guest, name) }
  all
}

fn spoken(line: Str, guests: Cast, given: Names) -> Text {
  pieces(line, guests, given).map(piece => "{piece.shown()}").join("")
}

fn with_names(line: Str, given: [(Guest, Text)]) -> Text { spoken(line, six, named(given)) }

test "a name stands wherever the role would, exactly as typed" {
  expect with_names("Over goes the magistrate.", [(:magistrate, "Aunt Jo")]) == "Over goes Aunt Jo."
  expect with_names("There. The tinker’s ankle.", [(:tinker, "sam")]) == "There. sam’s ankle."
  expect with_names("The poet finds the friar’s ribs.", [(:friar, "Zoë")])
    == "The poet finds Zoë’s ribs."
}

test "a name is never itself reworded" {
  expect with_names("The poet finds the friar.", [(:poet, "the friar"), (:friar, "The poet")])
    == "the friar finds The poet."

  expect with_names("The tinker pays.", [(:tinker, "has told him")]) == "has told him pays."
}

test "a name that reads as an unnamed sleeper's role is put in quotes" {
  expect with_names("The baker finds the poet.", [(:baker, "The Poet")])
    == "“The Poet” finds the poet."

  expect with_names("The baker pays.", [(:baker, "the widow")]) == "the widow pays."
}

test "so is one that only differs from that role in ways that can't be seen" {
  name = each("the poet\u{200b}", "\u{2060} THE POET", "the po\u{ad}et")
  expect with_names("The baker finds the poet.", [(:baker, name)]) == "“{name}” finds the poet."
}

test "an unnamed sleeper's lines stay as they are" {
  line = form(:tinker).enduring[0]
  expect with_names(line, [(:poet, "Sam")]) == line
  expect with_names(form(:tinker, is_named: true).enduring[0], [(:tinker, "Sam")])
    == "Sam has slept in ditches, and is remembering them fondly."
}

// Between them, these seeds have every line that has a second wording.
test "naming one sleeper rewords no caption about anyone else" {
  (seed, who) = (each(1, 11), each(0..6))
  (show, plain) = final_of(seed)
  (_, captions) = final_of(seed, names: named([(show.night.guests[who], "Sam")]))
  expect captions.filter(caption => caption.subject != who)
    == plain.filter(caption => caption.subject != who)
}

const gendered: List<Text> = [
  "he", "him", "his", "himself", "she", "her", "hers", "herself",
  "man", "woman", "sir", "madam", "lady", "gentleman", "mr", "mrs",
]

fn has_role_or_gender(words: Str) -> Bool {
  words_in(words).any(word => gendered.has(word) or Guest.from_name(word) is not none)
}

test "none of a named sleeper's own lines has their role, or calls them he or she" {
  guest = each(Guest.all)
  notes = form(guest, is_named: true)
  for words in [notes.habit, notes.rolling, notes.enduring[0], notes.enduring[1]] {
    expect not has_role_or_gender(spoken(words, List.filled(6, guest), named([(guest, "Sam")])))
  }
}

// The longest names, which each say whom they stand for.
fn tag(guest: Guest) -> Text { "#{Int(guest)}".pad_end(12, '#') }

fn all_tagged() -> Names { named(Guest.all.map(guest => (guest, tag(guest)))) }

// All that's said differently of a named sleeper, besides the name.
const rewordings: List<(Text, Text)> = [
  (". He is remembering", ", and is remembering"),
  ("finds for himself", "awards full costs"),
  ("rotates on his axis", "completes a rotation"),
  ("has told him", "has said a word"),
]

test "with all six named, each caption names whom it did, and is still short enough to read" {
  set_time_limit(120s)
  (kind, tagged) = (each(Kind.all), all_tagged())
  for seed in 0..100 {
    (_, plain) = final_of(seed, kind)
    (show, captions) = final_of(seed, kind, tagged)
    guests = show.night.guests
    expect captions.size == plain.size
    expect_time_to_read(show, captions, caption => spoken(caption.words, guests, tagged))
    for at, caption in captions {
      expect Caption { ..caption, words: plain[at].words } == plain[at]

      words = spoken(caption.words, guests, tagged)
      expect not has_role_or_gender(words)

      var restored = words
      for guest in guests { restored = restored.replace(tag(guest), "the {guest.name}") }
      for (phrase, neutral) in rewordings { restored = restored.replace(neutral, phrase) }
      expect restored.lower_ascii() == plain[at].words.lower_ascii()
    }
  }
}

// Some have an invisible character after the mark, which a reader doesn't see.
const closing_marks: List<Text> = [".", "!", "?", "…", "...", "!\u{fe0f}", ". \u{200b}"]

test "in any caption, a name's closing mark takes the place of a period and of nothing else" {
  set_time_limit(120s)
  (kind, tagged) = (each(Kind.all), all_tagged())
  for seed in 0..20 {
    (show, captions) = final_of(seed, kind, tagged)
    guests = show.night.guests
    for ending in closing_marks + ["", ".x", "'", ",", "\u{200d}"] {
      given = named(guests.map(guest => (guest, ending_in(ending, guest))))
      for caption in captions {
        var expected = spoken(caption.words, guests, tagged)
        for guest in guests {
          if closing_marks.has(ending) { expected = expected.replace("{tag(guest)}.", tag(guest)) }
          expected = expected.replace(tag(guest), ending_in(ending, guest))
        }

        expect spoken(caption.words, guests, given) == expected
      }
    }
  }
}

fn ending_in(ending: Str, guest: Guest) -> Text {
  "{Int(guest)}{["Sam", "דני", "美咲", "علي"][Int(guest) % 4]}{ending}"
}
