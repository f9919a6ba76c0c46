fn line(from: Str, to: Str, km: Length) -> Line { Line { from, to, km } }

test "an empty run takes the shortest route, in either direction" {
  network = Network("B", [line("A", "B", 100), line("B", "C", 50), line("A", "C", 400)])
  expect network.find("B") == workshop
  expect network.find("D") is none
  a = network.find("A") else panic("A is on a line")
  c = network.find("C") else panic("C is on a line")
  expect network.distance(a, c) == 150 and network.distance(c, a) == 150
  expect network.distance(a, a) == 0
}

test "the workshop alone is a network" { expect Network("B", []).distance(workshop, workshop) == 0 }

test "every station needs a route to the workshop" {
  expect Network("B", [line("A", "C", 1)]) fails :none_between("B", "A")
  expect Network("A", [line("A", "B", 1_000_000_000), line("B", "C", 1)]) fails :too_long("A", "C")
}
