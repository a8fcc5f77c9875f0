type Points = Int where -9 <= it <= 9
type Cost = Int where 0 <= it <= 5
data Step { html: Points, roff: Points, edge_cost: Cost?, is_heading: Bool = false }

fn choose(steps: [Step]) -> List<Label> {
  html = Contender { label: :html, points: steps.map(step => Int(step.html)) }
  roff = Contender { label: :roff, points: steps.map(step => Int(step.roff)) }
  best_labels([html, roff], steps.map(step => step.edge_cost.map(cost => Edge {
    cost,
    is_heading: step.is_heading,
  })))
}

// Returns none if a label changes where it mustn't.
fn total(steps: [Step], labels: [Label]) -> Int? {
  var sum = 0
  for at, step in steps {
    if labels[at] == :html { sum += step.html }
    if labels[at] == :roff { sum += step.roff }
    if at > 0 and labels[at] != labels[at - 1] {
      cost = try step.edge_cost
      sum -= cost * labels[at - 1..at + 1].count(label => label != :plain)
    }
  }

  sum
}

test "no labeling scores higher than the one that's chosen" (all_steps: List<Step>) {
  steps = all_steps.first_items(6)
  choices: List<Label> = [:plain, :html, :roff]
  totals = List.filled_by(3.pow(steps.size), number => {
    total(steps, List.filled_by(steps.size, at => choices[number / 3.pow(at) % 3]))
  })

  expect total(steps, choose(steps)) == totals.filter_map(sum => sum).max()
}

fn step(html: Points, roff: Points) -> Step { Step { html, roff, edge_cost: 2 } }

test "ties go to plain text, then to fewer changes, then to the later change" {
  expect choose([step(0, 0)]) == [:plain]
  expect choose([step(1, 1)]) == [:html]
  expect choose([step(9, 0), step(0, 8), step(9, 0)]) == [:html, :html, :html]
  expect choose([step(9, 0), step(0, 9), step(9, 0)]) == [:html, :roff, :html]
  expect choose([step(9, 0), step(0, 0), step(0, 9)]) == [:html, :html, :roff]
}

test "a neutral heading goes with the text below it" {
  heading = Step { ..step(1, 1), is_heading: true }
  expect choose([step(9, 0), heading, step(0, 9)]) == [:html, :roff, :roff]
}
