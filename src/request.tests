test "a champion needs no --guest, and may have one" {
  expect parse([], "widow").others == [:widow]
  expect parse(["widow"], "widow") == parse([], "widow")
}

test "a role is one of the twelve, in lower case" {
  word = each("plumber", "Poet", " poet", "")
  expect parse([word]) fails :unknown_role(_)
  expect parse([], word) fails :unknown_role(_)
}

test "nobody is booked twice" {
  expect parse(["poet", "widow", "poet"]) fails :booked_twice(:poet)
  expect parse(["tinker", "tinker"]) fails :booked_twice(:tinker)
}
