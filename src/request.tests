test "a champion needs no --guest, and may have one" {
  expect parse([], "widow").booking.others == [:widow]
  expect parse(["widow"], "widow") == parse([], "widow")
}

test "a role is one of the twelve, in lower case" {
  word = each("plumber", "Poet", " poet", "")
  expect parse([word]) fails :unknown_role(_)
  expect parse([], word) fails :unknown_role(_)
  expect parse([], hardy_role: word) fails :unknown_role(_)
}

test "nobody is booked twice" {
  expect parse(["poet", "widow", "poet"]) fails :booked_twice(:poet)
  expect parse(["tinker=Sam", "tinker"]) fails :booked_twice(:tinker)
}

test "a name starts after the first =, and a champion takes none" {
  expect parse(["friar==a=b"]).names.of(:friar) == "=a=b"
  expect parse(["friar="]) fails :bad_name(:friar, :empty)
  expect parse([], "friar=Sam") fails :unknown_role(_)
}

test "names make no difference to the booking that the night is found from" {
  expect parse(["poet=Sam", "tinker=Jo"], "widow").booking == parse(["poet"], "widow").booking
}

test "--hardy books any role as --guest would, and changes no booking that has them already" {
  guest = each(Guest.all)
  word = "{guest.name}"
  expect parse([], hardy_role: word) == Request { ..parse([word]), hardy: guest }
  expect parse(["{word}=Sam"], hardy_role: word)
    == Request { ..parse(["{word}=Sam"]), hardy: guest }
  expect parse([], word, word) == Request { ..parse([], word), hardy: guest }
}

test "in a full bed, only one of its six can be hardy" {
  three: List<Text> = ["widow", "friar", "sailor"]
  expect parse(three, "poet", "drover") fails :no_room
  expect parse(three, "poet", each("tinker", "magistrate", "widow", "poet")).booking
    == parse(three, "poet").booking
}

test "however a bed is overfilled, the refusal counts everyone who may have taken a place" {
  (champion, hardy) = (each<Text?>(none, "widow", "drover"), each<Text?>(none, "widow", "baker"))
  var entries: List<Text> = ["widow", "friar", "sailor", "poet"]
  if champion != "drover" and hardy != "baker" { entries.push("duchess") }

  var said = ""
  _ = parse(entries, champion, hardy) catch e { said = "{e.message()}" }
  expect said
    == "there's only room for four besides the tinker and the magistrate, counting any champion and hardy guest"
}
