// Why the distances from one station are the shortest: no line gives a shorter way to any station,
// and each other station has a line that gives exactly its distance.
part of network

spec fn is_numbering(lines: [Line], names: [Text], edges: [(Int, Int)]) -> Bool {
  edges.size == lines.size
    and (every a, name in names {
      every b, other in names {
        if name == other { a == b }
      }
    })
    and every e, edge in edges {
      0 <= edge.0 < names.size
        and 0 <= edge.1 < names.size
        and names[edge.0] == lines[e].from
        and names[edge.1] == lines[e].to
    }
}

// How much farther the second end of an edge is than the first.
spec fn rise(row: [Km], edge: (Int, Int)) -> Int {
  (row.get(edge.1) else 0) - (row.get(edge.0) else 0)
}

spec fn is_relaxed(row: [Km], edge: (Int, Int), line: Line) -> Bool {
  -line.km <= rise(row, edge) <= line.km
}

spec fn is_last_line(row: [Km], edge: (Int, Int), line: Line, end: Int) -> Bool {
  (edge.1 == end and rise(row, edge) == line.km) or (edge.0 == end and rise(row, edge) == -line.km)
}

spec fn has_last_line(lines: [Line], edges: [(Int, Int)], row: [Km], end: Int) -> Bool {
  any e, line in lines { e < edges.size and is_last_line(row, edges[e], line, end) }
}

spec fn is_settled(
  lines: [Line],
  names: [Text],
  edges: [(Int, Int)],
  start: Size,
  row: [Km],
) -> Bool {
  is_numbering(lines, names, edges)
    and start < row.size
    and row.size == names.size
    and row[start] == 0
    and (every e, line in lines { is_relaxed(row, edges[e], line) })
    and every end in 0..row.size {
      if end != start { has_last_line(lines, edges, row, end) }
    }
}

proof fn settled_is_shortest(
  lines: [Line],
  names: [Text],
  edges: [(Int, Int)],
  start: Size,
  row: [Km],
) {
  require is_settled(lines, names, edges, start, row)
  claim are_shortest(lines, names, start, row)

  prove every end, km in row { is_shortest(lines, names[start], names[end], km) } by {
    route_exists(lines, names, edges, start, row, end)
    prove every less in 0..km { not has_route(lines, names[start], names[end], less) } by {
      none_is_shorter(lines, names, edges, start, row, end, less)
    }
  }
}

proof fn route_exists(
  lines: [Line],
  names: [Text],
  edges: [(Int, Int)],
  start: Size,
  row: [Km],
  end: Int,
) {
  require is_settled(lines, names, edges, start, row), 0 <= end < row.size
  decreases row[end]
  claim has_route(lines, names[start], names[end], row[end])

  if end == start { return }
  prove every e, line in lines {
    if is_last_line(row, edges[e], line, end) {
      has_route(lines, names[start], names[end], row[end])
    }
  } by {
    route_exists(
      lines,
      names,
      edges,
      start,
      row,
      if edges[e].1 == end { edges[e].0 } else { edges[e].1 },
    )
  }
}

proof fn none_is_shorter(
  lines: [Line],
  names: [Text],
  edges: [(Int, Int)],
  start: Size,
  row: [Km],
  end: Int,
  km: Int,
) {
  require is_settled(lines, names, edges, start, row), 0 <= end < row.size, km >= 0
  decreases km
  claim if km < row[end] { not has_route(lines, names[start], names[end], km) }

  prove every e, line in lines {
    if line.km <= km and km < row[end] {
      not (line.to == names[end] and has_route(lines, names[start], line.from, km - line.km))
        and not (line.from == names[end] and has_route(lines, names[start], line.to, km - line.km))
    }
  } by {
    none_is_shorter(lines, names, edges, start, row, edges[e].0, km - line.km)
    none_is_shorter(lines, names, edges, start, row, edges[e].1, km - line.km)
  }
}
