// The stations, and how far a train has to run empty to get from one to another.
import graph

part proofs/network

// The bound is far above any real distance, and keeps a plan's sums from overflowing.
pub type Km = Int where 0 <= it <= 1_000_000_000
pub type Length = Int where 1 <= it <= 1_000_000_000

// A position in `Network.names`.
pub type Station = Size

// A stretch of railway that empty trains may use in either direction.
pub data Line { from: Text, to: Text, km: Length }

pub type RouteError = none_between(Text, Text) | too_long(Text, Text)

pub type Network {
  pub readonly names: List<Text>,
  pub readonly lines: ProofOnly<List<Line>>,
  distances: List<List<Km>>,
}
  claim @distances.size == @names.size
  claim every from, row in @distances { are_shortest(@lines, @names, from, row) }

// `Network.new` numbers the workshop's station first.
pub const workshop: Station = 0

// Fails unless the lines join every station to every other.
pub fn Network.new(workshop_name: Str, lines: [Line]) -> Network {
  claim if succeeds {
    result.lines == lines and result.names.get(workshop) == workshop_name
  }

  (names, edges) = number_stations(workshop_name, lines)
  railway = graph.Network.undirected(names.size, edges) else panic("every station has a number")
  lengths = lines.map(line => u32(line.km))
  var distances = List<List<Km>>()
  for start, from in names {
    invariant distances.size == start

    routes = railway.shortest_paths([start], lengths)
    var row = List<Km>()
    for end, to in names {
      invariant row.size == end
        and every n, km in row { km == routes.cost_spec(n) and routes.has_path(n) }

      km = routes.cost(end) else fail RouteError.none_between(from, to)
      row.push(Km.of(km) else fail RouteError.too_long(from, to))
    }

    // The library's claims about edges, restated for the lines.
    prove every e, line in lines { is_relaxed(row, edges[e], line) }

    prove every end in 0..row.size {
      if end != start { has_last_line(lines, edges, row, end) }
    } by {
      prove railway.has_valid_last_edge(routes, end, lengths)
    }

    proof settled_is_shortest(lines, names, edges, start, row)
    distances.push(row)
  }

  Network { names, lines: proof_only(lines), distances }
}

pub fn Network.find(self, name: Str) -> Station? { @names.find_where(known => known == name) }

// The length of the shortest route.
pub fn Network.distance(self, from: Station, to: Station) -> Km {
  claim result == @route_km(from, to)
  claim if max(from, to) < @names.size { is_shortest(@lines, @names[from], @names[to], result) }

  if from == to { 0 } else { @distances[from][to] }
}

pub spec fn Network.route_km(self, from: Station, to: Station) -> Int {
  if from == to { return 0 }
  row = @distances.get(from) else return 0
  row.get(to) else 0
}

// Whether a train can get from one station to another in exactly `km`, a line at a time.
pub spec fn has_route(lines: [Line], from: Text, to: Text, km: Int) -> Bool {
  decreases km

  if km <= 0 { return km == 0 and from == to }
  any last in lines {
    last.km <= km
      and ((last.to == to and has_route(lines, from, last.from, km - last.km))
        or (last.from == to and has_route(lines, from, last.to, km - last.km)))
  }
}

pub spec fn is_shortest(lines: [Line], from: Text, to: Text, km: Int) -> Bool {
  opaque

  has_route(lines, from, to, km) and every less in 0..km { not has_route(lines, from, to, less) }
}

spec fn are_shortest(lines: [Line], names: [Text], from: Int, row: [Km]) -> Bool {
  opaque

  0 <= from < names.size
    and row.size == names.size
    and row[from] == 0
    and every to, km in row { is_shortest(lines, names[from], names[to], km) }
}

// Returns the stations' names, and the numbers of the two that each line joins.
fn number_stations(workshop_name: Str, lines: [Line]) -> (List<Text>, List<(Int, Int)>) {
  claim result.0.get(workshop) == workshop_name and is_numbering(lines, result.0, result.1)

  var numbers = Map<Text, Int>(), edges = List<(Int, Int)>()
  numbers[workshop_name] = workshop
  for at, line in lines {
    invariant numbers.size > 0 and numbers.entry_list()[0].key == workshop_name
    invariant every n, entry in numbers.entry_list() { entry.value == n }
    invariant edges.size == at and every e, edge in edges {
      0 <= edge.0 < numbers.size
        and 0 <= edge.1 < numbers.size
        and numbers.entry_list()[edge.0].key == lines[e].from
        and numbers.entry_list()[edge.1].key == lines[e].to
    }

    edges.push((number_of(edit numbers, line.from), number_of(edit numbers, line.to)))
  }

  (numbers.keys(), edges)
}

fn number_of(edit numbers: Map<Text, Int>, name: Str) -> Int {
  next = numbers.size
  numbers.get_or_insert(name, next)
}
