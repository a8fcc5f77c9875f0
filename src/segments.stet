// Chooses a label for every row, so that the whole file scores as high as it can (Viterbi).
import ./marks { Label }

// A markup that may be chosen, and its points in each row. Plain text always scores 0.
pub data Contender { label: Label, points: List<Int> }

// A place where the label may change. `cost` is paid to start a markup there, and again to end one.
pub data Edge { cost: Int, is_heading: Bool = false }

// The best way found to reach a row. Of two that score the same, the one with fewer changes wins.
// A change at a heading counts half, so a heading that two markups share goes with the text below.
data Route { score: Int, changes: Int }

fn Route.beats(self, other: Route) -> Bool {
  @score > other.score or (@score == other.score and @changes < other.changes)
}

fn toll(label: Label, edge_cost: Int) -> Int {
  if label == :plain { 0 } else { edge_cost }
}

// `edges` has the edge above each row, or none where the label mustn't change.
pub fn best_labels(markups: [Contender], edges: [Edge?]) -> List<Label> {
  claim result.size == edges.size
  claim every label in result {
    label == :plain or any markup in markups { markup.label == label }
  }

  row_count = edges.size
  var contenders: List<Contender> = [Contender { label: :plain, points: List.filled(row_count, 0) }]
  contenders.extend(markups)

  // For each row and contender, the contender that its best route had in the row before.
  var came_from = List<u8>()
  var routes = List.filled(contenders.size, Route { score: 0, changes: 0 })
  for row, edge in edges {
    (leader, leaving) = best_to_leave(contenders, routes, edge?.cost else 0)
    for at, contender in contenders {
      var previous = at
      if edge is some(Edge { cost, is_heading }) {
        score = leaving.score - toll(contender.label, cost)
        changed = Route { score, changes: leaving.changes + if is_heading { 1 } else { 2 } }

        // On a tie, change as late as possible, so that neutral rows stay with the text above.
        if not routes[at].beats(changed) {
          routes[at] = changed
          previous = leader
        }
      }

      routes[at].score += contender.points[row]
      came_from.push(u8(previous))
    }
  }

  var labels = List.filled(row_count, Label.plain), current = best_to_leave(contenders, routes, 0).0
  for row in reverse 0..row_count {
    labels[row] = contenders[current].label
    current = came_from[row * contenders.size + current]
  }

  labels
}

// Returns the first contender whose route is best once it has paid to end, and that route.
fn best_to_leave(contenders: [Contender], routes: [Route], edge_cost: Int) -> (Int, Route) {
  var leader = 0, best = routes[0]
  for at in 1..routes.size {
    left = Route { ..routes[at], score: routes[at].score - toll(contenders[at].label, edge_cost) }
    if left.beats(best) {
      leader = at
      best = left
    }
  }

  (leader, best)
}
