// How many points a markup needs, and what --min-points changes. sorting.tests tries it in a sort.
import server/scenarios { CommandResult, run_command, write_file }
import ./fences/helpers as fence_helpers { Pair, fenced }
import ./helpers {
  analyze_text, drawn_lines, embedded, line_count, marks_in, outline, sample, with_files,
  with_indent,
}
import ./judging { Candidate, Verdict }
import ./marks { Label }

test "a markup's points are counted in the whole file, and not in each stretch" {
  text = "# Bees\n\n## Ants\n\n{sample(:html)}\n## Wasps\n\n## Drones\n"
  expect outline(text, 64) == "1-4 markdown, 5-12 html, 13-15 markdown"
  expect outline(text, 65) == "1-4 plain, 5-12 html, 13-15 plain"
}

test "an example needs as many points as a file, and only those inside it count" {
  text = "{sample(:markdown)}\n{fenced(each(Pair.all), "# Ants\n")}"
  expect embedded(text, 16) == "9-11 markdown"
  expect embedded(text, 17) == "9-11 plain"
}

test "so does a fenced example in a block that isn't reported" {
  prose = "Read on.\n".repeat(9)
  text = "Like so:\n\n{with_indent("{prose}{fenced(:pre, "# Ants\n")}{prose}")}"
  expect embedded(text, 16) == "12-14 markdown"
  expect embedded(text, 17) == "12-14 plain"
}

test "in plain text, an indented block is only reported if its markup has the points" {
  text = "He wrote:\n\n    [b]Buzz[/b]\n"
  expect (embedded(text, 24), embedded(text, 25)) == ("3-3 bbcode", "")
}

test "a fence is only ignored as foreign among a markup that has the points" {
  text = "# Bees\n\n<pre>x</pre>\n"
  expect (outline(text, 16), embedded(text, 16)) == ("1-3 markdown", "3-3 plain")
  expect (outline(text, 17), embedded(text, 17)) == ("1-3 html", "3-3 plain")
  expect (outline(text, 21), embedded(text, 21)) == ("1-3 plain", "3-3 plain")
}

test "hints name no markup, in a file or in an example, however few points are needed" {
  hints = each("It was *very* cold, *very* wet.\n", "- One\n- Two\n", "Use <p> here.\n", "% Note\n")
  min_points = each(1..=9)
  verdict = analyze_text(hints, min_points).stretches[0].verdict
  expect verdict.chosen.label == :plain and verdict.runner_up?.qualifies == false
  expect embedded(fenced(:backticks, hints), min_points) == "1-{line_count(hints) + 2} plain"
}

// A markup's points by README.md's words, for a text that has no fences.
fn points_in(text: Str, label: Label) -> Int? {
  kinds = marks_in(text).filter(mark => mark.label == label).map(mark => mark.kind)
  if not kinds.any(kind => kind.grade == :structure) { return none }
  hints = kinds.filter(kind => kind.grade == :hint).sum(kind => kind.points)
  kinds.sum(kind => kind.points) - max(hints - 8, 0)
}

test "a markup is only chosen with its points, and qualifies says who has them" (
  picks: List<u8>,
  pick: u8,
) {
  text = drawn_lines(picks)
  min_points = 1 + Int(pick % 64)
  verdicts = analyze_text(text, min_points).stretches.map(stretch => stretch.verdict)
    + analyze_text(fenced(:backticks, text), min_points).examples.map(example => example.verdict)
  for Verdict { chosen, runner_up } in verdicts {
    expect chosen.qualifies
    for Candidate { label, qualifies, .. } in [chosen, runner_up else chosen] {
      has_points = points_in(text, label) is some(points) and points >= min_points
      expect qualifies == (label == :plain or has_points)
    }
  }
}

test "--min-points sets how many points a markup needs, and exactly that is enough" with scenarios {
  (min_points, heading, tag, underlined) = each(
    (1, "markdown", "html", "markdown"),
    (16, "markdown", "plain", "plain"),
    (17, "plain", "plain", "plain"),
  )
  with_files([], () => {
    write_file("box/heading", "# Bees\n\nThey were moved in spring.\n")
    write_file("box/letter", "Dear Ann,\n\nThe bees were moved in spring.\n")
    write_file("box/tag", "<b>Honey</b> for sale.\n")
    write_file("box/underlined", "Bees\n====\n\nThey were moved in spring.\n")
    expect run_command("--brief --min-points {min_points} box") == CommandResult {
      stdout: "box/heading: {heading}\nbox/letter: plain\nbox/tag: {tag}\n"
        + "box/underlined: {underlined}\n",
    }
  })
}

test "an example is judged by the same --min-points, on the points inside it" with scenarios {
  notes = "# Hive notes\n\nThe bees are *busy*. See [the log][log].\n\n"
    + "<table>\n<tr><td>May</td><td>12 kg</td></tr>\n</table>\n\n"
    + "## Posting to the forum\n\n```\n[b]Honey[/b] for sale\n```\n\n[log]: /hive/log\n"
  with_files([], () => {
    write_file("notes", notes)
    expect run_command("--min-points 40 notes") == CommandResult {
      stdout: """
        notes: markdown, html
          lines 1-4: markdown, score 36
              +16  1 x heading (line 1)
              +16  1 x resolved reference (line 3)
               +4  1 x paired emphasis (line 3)
            runner-up: rst, score 3, too little structure to qualify
               +4  1 x paired emphasis (line 3)
               -1  1 x line outside its marks (line 1)
          lines 5-8: html, score 96
              +96  8 x block tag with its partner (lines 5, 6, 7)
            runner-up: plain, score 0
          lines 9-15: markdown, score 38
              +20  1 x fenced example (line 11)
              +16  1 x heading (line 9)
               +2  1 x definition of a reference (line 15)
            runner-up: plain, score 0
            embedded at lines 11-13 (```): plain, score 0
              runner-up: bbcode, score 24, too little structure to qualify
                +24  2 x forum tag with its partner (line 12)

        """,
    }
  })
}

test "in JSON, qualifies follows --min-points" with scenarios {
  expected = [
    `{"file":"-","labels":["plain"],"line_count":3,"stretches":[{"first_line":1,"last_line":3,`,
    `"verdict":{"chosen":{"label":"plain","score":0,"qualifies":true,"evidence":[]},`,
    `"runner_up":{"label":"markdown","score":32,"qualifies":false,"evidence":[`,
    `{"what":"heading","count":2,"points":32,"lines":[1,3],"last_line":3}]}}}],"embedded":[]}`,
  ].join("")
  dash = each("", "-")
  with_files([], () => {
    expect run_command("--json --min-points 33 {dash}", input: "# Bees\n\n## Honey\n")
      == CommandResult { stdout: "{expected}\n" }
  })
}

test "without --min-points, 20 are enough and 18 aren't" with scenarios {
  option = each("", "--min-points 20")
  with_files([], () => {
    write_file("20", "# Bees\n\nIt was *very* cold.\n")
    write_file("18", "# Bees\n\nType `buzz`.\n")
    expect run_command("--brief {option} 20 18").stdout == "20: markdown\n18: plain\n"
  })
}
