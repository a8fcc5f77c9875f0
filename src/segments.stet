// Chooses a label for every row, so that the whole file scores as high as it can (Viterbi).
part proofs/segments

import ./marks { Label }

// A markup that may be chosen, and its points in each row. Plain text always scores 0.
pub data Contender { label: Label, points: List<Int> }

// A place where the label may change. `cost` is paid to start a markup there, and again to end one.
pub data Edge { cost: Size, is_heading: Bool = false }

// The best way found to reach a row. Of two that score the same, the one with fewer changes wins.
// A change at a heading counts half, so a heading that two markups share goes with the text below.
data Route { score: Int, changes: Int }

fn Route.beats(self, other: Route) -> Bool {
  @score > other.score or (@score == other.score and @changes < other.changes)
}

fn toll(label: Label, edge_cost: Int) -> Int {
  if label == :plain { 0 } else { edge_cost }
}

pub spec fn are_distinct(markups: [Contender]) -> Bool {
  every later in 0..markups.size {
    markups[later].label != :plain
      and every earlier in 0..later { markups[earlier].label != markups[later].label }
  }
}

// Each row has plain text or one of the markups, and the label only changes at an edge.
pub spec fn is_allowed(markups: [Contender], edges: [Edge?], labels: [Label]) -> Bool {
  (every label in labels {
    label == :plain or any markup in markups { markup.label == label }
  })
    and every row in 1..labels.size {
      labels[row] == labels[row - 1] or cost_at(edges, row) is not none
    }
}

spec fn cost_at(edges: [Edge?], row: Int) -> Int? {
  if 0 <= row < edges.size and edges[row] is some(edge) { edge.cost } else { none }
}

// The points of each row's label, less the cost of each change.
pub spec fn total_points(markups: [Contender], edges: [Edge?], labels: [Label]) -> Int {
  if labels.size == 0 { return 0 }
  row = labels.size - 1
  total_points(markups, edges, labels[..row])
    + gain(markups, edges, row, labels[max(row - 1, 0)], labels[row])
}

spec fn gain(markups: [Contender], edges: [Edge?], row: Int, above: Label, label: Label) -> Int {
  cost = if row == 0 or above == label { 0 } else { cost_at(edges, row) else 0 }
  points_of(markups, label, row)
    - (if above == :plain { 0 } else { cost })
    - if label == :plain { 0 } else { cost }
}

spec fn points_of(markups: [Contender], label: Label, row: Int) -> Int {
  markups.first_where(markup => markup.label == label)?.points.get(row) else 0
}

// No labeling that's allowed has more points than this one.
pub spec fn is_best(markups: [Contender], edges: [Edge?], labels: [Label]) -> Bool {
  is_allowed(markups, edges, labels) and every other: [Label] {
    other.size != labels.size
      or not is_allowed(markups, edges, other)
      or total_points(markups, edges, other) <= total_points(markups, edges, labels)
  }
}

// `edges` has the edge above each row, or none where the label mustn't change.
pub fn best_labels(markups: [Contender], edges: [Edge?]) -> List<Label> {
  claim result.size == edges.size
  claim every label in result {
    label == :plain or any markup in markups { markup.label == label }
  }

  // No other labeling scores higher.
  claim if are_distinct(markups) { is_best(markups, edges, result) }

  row_count = edges.size
  var contenders: List<Contender> = [Contender { label: :plain, points: List.filled(row_count, 0) }]
  contenders.extend(markups)

  // For each row and contender, the contender that its best route had in the row before.
  var came_from = List<u8>()
  var routes = List.filled(contenders.size, Route { score: 0, changes: 0 })
  spec var history: [[Route]] = [routes]
  for row, edge in edges {
    invariant routes.size == contenders.size and came_from.size == row * contenders.size
    invariant history.size == row + 1
      and history[row] == routes
      and every route in history[0] { route.score == 0 }
    invariant is_searched(contenders, edges, history, came_from)

    advance(contenders, row, edge, edit routes, edit came_from)
    spec history = history + [routes]
  }

  var labels = List.filled(row_count, Label.plain), current = best_to_leave(contenders, routes, 0).0
  spec last = current
  spec var path: [Int] = [current]
  for row in reverse 0..row_count {
    invariant labels.size == row_count
      and path.size == row_count - row + 1
      and path[0] == current
      and path[path.size - 1] == last
    invariant every at in path { 0 <= at < contenders.size }
    invariant every done in row..row_count {
      labels[done] == contenders[path[done - row + 1]].label
        and path[done - row] == origin(came_from, contenders.size, done, path[done - row + 1])
    }

    labels[row] = contenders[current].label
    current = came_from[row * contenders.size + current]
    spec path = [current] + path
  }

  proof traced_path_is_best(markups, contenders, edges, history, came_from, path, labels)
  labels
}

// Extends each contender's best route by one row.
fn advance(
  contenders: [Contender],
  row: Int,
  edge: Edge?,
  edit routes: List<Route>,
  edit came_from: List<u8>,
) {
  proved require routes.size == contenders.size and contenders.first()?.label == :plain
  claim routes.size == contenders.size and came_from.size == old came_from.size + contenders.size
  claim (old came_from).is_prefix_of(came_from)
  claim every at in 0..contenders.size {
    is_best_step(
      contenders,
      row,
      edge,
      old routes,
      at,
      came_from[old came_from.size + at],
      routes[at].score,
    )
  }

  (leader, leaving) = best_to_leave(contenders, routes, edge?.cost else 0)
  for at, contender in contenders {
    var previous = at
    if edge is some(Edge { cost, is_heading }) {
      score = leaving.score - toll(contender.label, cost)
      changed = Route { score, changes: leaving.changes + if is_heading { 1 } else { 2 } }

      // On a tie, change as late as possible, so that neutral rows stay with the text above.
      if not routes[at].beats(changed) {
        routes[at] = changed
        previous = leader
      }
    }

    routes[at].score += contender.points[row]
    came_from.push(u8(previous))
  }
}

// Returns the first contender whose route is best once it has paid to end, and that route.
fn best_to_leave(contenders: [Contender], routes: [Route], edge_cost: Int) -> (Int, Route) {
  proved require routes.size == contenders.size and contenders.first()?.label == :plain
  claim 0 <= result.0 < routes.size
  claim result.1.score == routes[result.0].score - toll(contenders[result.0].label, edge_cost)
  claim every at, route in routes {
    route.score - toll(contenders[at].label, edge_cost) <= result.1.score
  }

  var leader = 0, best = routes[0]
  for at in 1..routes.size {
    left = Route { ..routes[at], score: routes[at].score - toll(contenders[at].label, edge_cost) }
    if left.beats(best) {
      leader = at
      best = left
    }
  }

  (leader, best)
}
