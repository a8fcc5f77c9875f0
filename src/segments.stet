// Chooses a label for every row, so that the whole file scores as high as it can (Viterbi).
import ./marks { Label }

// A markup that may be chosen, and its points in each row. Plain text always scores 0.
pub data Contender { label: Label, points: List<Int> }

// The best way found to reach a row. Of two that score the same, the one with fewer changes wins.
data Route { score: Int, changes: Int }

fn Route.beats(self, other: Route) -> Bool {
  @score > other.score or (@score == other.score and @changes < other.changes)
}

fn toll(label: Label, edge_cost: Int) -> Int {
  if label == :plain { 0 } else { edge_cost }
}

// `edge_costs` has what it costs to start a markup at each row, and the same again to end one just
// before it. It's none where the label mustn't change.
pub fn best_labels(markups: [Contender], edge_costs: [Int?]) -> List<Label> {
  row_count = edge_costs.size
  var contenders: List<Contender> = [Contender { label: :plain, points: List.filled(row_count, 0) }]
  contenders.extend(markups)

  // For each row and contender, the contender that its best route had in the row before.
  var came_from = List<u8>()
  var routes = List.filled(contenders.size, Route { score: 0, changes: 0 })
  for row, edge_cost in edge_costs {
    (leader, leaving) = best_to_leave(contenders, routes, edge_cost else 0)
    for at, contender in contenders {
      var previous = at
      if edge_cost is some(cost) {
        score = leaving.score - toll(contender.label, cost)
        changed = Route { score, changes: leaving.changes + 1 }

        // On a tie, change as late as possible, so that neutral rows stay with the text above.
        if not routes[at].beats(changed) {
          routes[at] = changed
          previous = leader
        }
      }

      routes[at].score += contender.points[row]
      came_from.push(u8(previous))
    }
  }

  var labels = List.filled(row_count, Label.plain), current = best_to_leave(contenders, routes, 0).0
  for row in reverse 0..row_count {
    labels[row] = contenders[current].label
    current = came_from[row * contenders.size + current]
  }

  labels
}

// Returns the first contender whose route is best once it has paid to end, and that route.
fn best_to_leave(contenders: [Contender], routes: [Route], edge_cost: Int) -> (Int, Route) {
  var leader = 0, best = routes[0]
  for at in 1..routes.size {
    left = Route { ..routes[at], score: routes[at].score - toll(contenders[at].label, edge_cost) }
    if left.beats(best) {
      leader = at
      best = left
    }
  }

  (leader, best)
}
