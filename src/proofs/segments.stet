// Why the search finds the best labeling. `history` has the routes as they were before each row.
part of segments

// The score of the route `from`, once it has gone on to the contender `to` in this row.
spec fn step_score(
  contenders: [Contender],
  row: Int,
  edge: Edge?,
  routes: [Route],
  from: Int,
  to: Int,
) -> Int {
  cost = if from != to and edge is some(crossed) { crossed.cost } else { 0 }
  paid = (if contenders.get(from)?.label == :plain { 0 } else { cost })
    + if contenders.get(to)?.label == :plain { 0 } else { cost }
  (routes.get(from)?.score else 0) - paid + (contenders.get(to)?.points.get(row) else 0)
}

// The way to `to` through `from` has this score, and no other way has more.
spec fn is_best_step(
  contenders: [Contender],
  row: Int,
  edge: Edge?,
  routes: [Route],
  to: Int,
  from: Int,
  score: Int,
) -> Bool {
  0 <= from < contenders.size
    and (from == to or edge is not none)
    and score == step_score(contenders, row, edge, routes, from, to)
    and every other in 0..contenders.size {
      (other != to and edge is none)
        or step_score(contenders, row, edge, routes, other, to) <= score
    }
}

spec fn origin(came_from: [u8], count: Int, row: Int, at: Int) -> Int {
  came_from.get(row * count + at) else 0
}

spec fn is_searched(
  contenders: [Contender],
  edges: [Edge?],
  history: [[Route]],
  came_from: [u8],
) -> Bool {
  1 <= history.size <= edges.size + 1
    and (every routes in history { routes.size == contenders.size })
    and every row in 0..history.size - 1 {
      every at in 0..contenders.size {
        is_best_step(
          contenders,
          row,
          edges[row],
          history[row],
          at,
          origin(came_from, contenders.size, row, at),
          history[row + 1][at].score,
        )
      }
    }
}

// The contenders are plain text and the markups, and every route starts with no points.
spec fn is_field(markups: [Contender], contenders: [Contender], history: [[Route]]) -> Bool {
  are_distinct(markups)
    and contenders.size == markups.size + 1
    and contenders[1..] == markups
    and contenders[0].label == :plain
    and (every points in contenders[0].points { points == 0 })
    and history.size > 0
    and every route in history[0] { route.score == 0 }
}

proof fn gain_of_step(
  markups: [Contender],
  contenders: [Contender],
  edges: [Edge?],
  history: [[Route]],
  row: Int,
  from: Int,
  to: Int,
) {
  require is_field(markups, contenders, history), 0 <= row < edges.size, row < history.size
  require 0 <= from < contenders.size,
    0 <= to < contenders.size,
    history[row].size == contenders.size
  require row > 0 or from == to
  claim (contenders[from].label == contenders[to].label) == (from == to)
  claim step_score(contenders, row, edges[row], history[row], from, to)
    == history[row][from].score
      + gain(markups, edges, row, contenders[from].label, contenders[to].label)
}

spec fn position(contenders: [Contender], label: Label) -> Int {
  contenders.find_where(contender => contender.label == label) else 0
}

// No labeling of the first rows beats the route to its last label.
proof fn routes_are_bounds(
  markups: [Contender],
  contenders: [Contender],
  edges: [Edge?],
  history: [[Route]],
  came_from: [u8],
  labels: [Label],
) {
  require is_field(markups, contenders, history), is_searched(contenders, edges, history, came_from)
  require 0 < labels.size < history.size, is_allowed(markups, edges, labels)
  claim total_points(markups, edges, labels)
    <= history[labels.size][position(contenders, labels[labels.size - 1])].score
  decreases labels.size

  row = labels.size - 1
  from = position(contenders, labels[max(row - 1, 0)])
  to = position(contenders, labels[row])
  if row > 0 {
    routes_are_bounds(markups, contenders, edges, history, came_from, labels[..row])
  }

  gain_of_step(markups, contenders, edges, history, row, from, to)
}

// `path` has the contender of each row, after the one that it started from.
spec fn is_traced(contenders: [Contender], came_from: [u8], path: [Int], labels: [Label]) -> Bool {
  path.size == labels.size + 1
    and (every at in path { 0 <= at < contenders.size })
    and every row in 0..labels.size {
      labels[row] == contenders[path[row + 1]].label
        and path[row] == origin(came_from, contenders.size, row, path[row + 1])
    }
}

// The labels that were traced back score at least what their route did.
proof fn path_meets_route(
  markups: [Contender],
  contenders: [Contender],
  edges: [Edge?],
  history: [[Route]],
  came_from: [u8],
  path: [Int],
  labels: [Label],
  end: Int,
) {
  require is_field(markups, contenders, history), is_searched(contenders, edges, history, came_from)
  require is_traced(contenders, came_from, path, labels), 0 <= end <= labels.size < history.size
  claim total_points(markups, edges, labels[..end]) >= history[end][path[end]].score
  claim every row in 1..end {
    labels[row] == labels[row - 1] or cost_at(edges, row) is not none
  }

  decreases end

  if end > 0 {
    row = end - 1
    path_meets_route(markups, contenders, edges, history, came_from, path, labels, row)
  }
}

proof fn traced_path_is_best(
  markups: [Contender],
  contenders: [Contender],
  edges: [Edge?],
  history: [[Route]],
  came_from: [u8],
  path: [Int],
  labels: [Label],
) {
  require is_searched(contenders, edges, history, came_from),
    is_traced(contenders, came_from, path, labels)
  require history.size == labels.size + 1
  require every route in history[labels.size] {
    route.score <= history[labels.size][path[labels.size]].score
  }

  claim if is_field(markups, contenders, history) { is_best(markups, edges, labels) }

  if is_field(markups, contenders, history) {
    path_meets_route(markups, contenders, edges, history, came_from, path, labels, labels.size)
    prove every other: [Label] {
      if other.size == labels.size > 0 and is_allowed(markups, edges, other) {
        total_points(markups, edges, other) <= total_points(markups, edges, labels)
      }
    } by {
      routes_are_bounds(markups, contenders, edges, history, came_from, other)
    }
  }
}
