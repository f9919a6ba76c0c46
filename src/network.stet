// The stations, and how far a train has to run empty to get from one to another.
import graph

// The bound is far above any real distance, and keeps a plan's sums from overflowing.
pub type Km = Int where 0 <= it <= 1_000_000_000
pub type Length = Int where 1 <= it <= 1_000_000_000

// A position in `Network.names`.
pub type Station = Size

// A stretch of railway that empty trains may use in either direction.
pub data Line { from: Text, to: Text, km: Length }

pub type RouteError = none_between(Text, Text) | too_long(Text, Text)

pub type Network { pub readonly names: List<Text>, distances: List<List<Km>> }

// `Network.new` numbers the workshop's station first.
pub const workshop: Station = 0

// Fails unless the lines join every station to every other.
pub fn Network.new(workshop_name: Str, lines: [Line]) -> Network {
  var numbers = Map<Text, Int>(), edges = List<(Int, Int)>()
  numbers[workshop_name] = workshop
  for line in lines {
    edges.push((number_of(edit numbers, line.from), number_of(edit numbers, line.to)))
  }

  names = numbers.keys()
  railway = graph.Network.undirected(names.size, edges) else panic("every station has a number")
  lengths = lines.map(line => u32(line.km))
  var distances = List<List<Km>>()
  for start, from in names {
    routes = railway.shortest_paths([start], lengths)
    var row = List<Km>()
    for end, to in names {
      km = routes.cost(end) else fail RouteError.none_between(from, to)
      row.push(Km.of(km) else fail RouteError.too_long(from, to))
    }

    distances.push(row)
  }

  Network { names, distances }
}

pub fn Network.find(self, name: Str) -> Station? { @names.find_where(known => known == name) }

// The length of the shortest route.
pub fn Network.distance(self, from: Station, to: Station) -> Km {
  claim result == @route_km(from, to)

  if from == to { 0 } else { @distances[from][to] }
}

pub spec fn Network.route_km(self, from: Station, to: Station) -> Int {
  if from == to { return 0 }
  row = @distances.get(from) else return 0
  row.get(to) else 0
}

fn number_of(edit numbers: Map<Text, Int>, name: Str) -> Int {
  next = numbers.size
  numbers.get_or_insert(name, next)
}
