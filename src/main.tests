// These tests run the real main on a simulated machine.
import server/scenarios { CommandResult, main_host, run_command, start_command, write_file }
import ./helpers { with_files }

const post = "[quote=Ann]Is it [b]on[/b]?[/quote]\nYes.\n\nBob [sic]\n"

const post_report = """
  post: bbcode
    lines 1-4: bbcode, score 47
        +48  4 x forum tag with its partner (line 1)
          0  1 x stray bracket (line 4)
         -1  1 x line outside its marks (line 4)
      runner-up: plain, score 0

  """

test "a report has each stretch's evidence and runner-up" with scenarios {
  with_files([("post", post)], () => {
    expect run_command("post") == CommandResult { stdout: post_report }
  })
}

test "an example is reported under its stretch, with the file's line numbers" with scenarios {
  with_files([], () => {
    expect run_command("", input: "# Tags\n\n```html\n<p>Hi</p>\n```\n").stdout == """
      -: markdown
        lines 1-5: markdown, score 36
            +20  1 x fenced example (line 3)
            +16  1 x heading (line 1)
          runner-up: plain, score 0
          embedded at lines 3-5 (```, said to be html): html, score 24
              +24  2 x block tag with its partner (line 4)
            runner-up: plain, score 0

      """
  })
}

test "a brief report has the labels, starting with the one that has most lines" with scenarios {
  with_files([("post", post)], () => {
    write_file("mixed", "Ann,\n\nHere:\n\n<html>\n<p>a\n<p>b\n<p>c\n</html>\n")
    expect run_command("-b post mixed").stdout == "post: bbcode\nmixed: html, plain\n"
  })
}

test "a JSON report is one line for each file" with scenarios {
  plain = `{"label":"plain","score":0,"qualifies":true,"evidence":[]}`
  evidence = `{"what":"fenced example","count":1,"points":20,"lines":[1],"last_line":1}`
  expected = [
    `{"file":"-","labels":["markdown"],"line_count":2,"stretches":[{"first_line":1,"last_line":2,`,
    `"verdict":{"chosen":{"label":"markdown","score":20,"qualifies":true,"evidence":[`,
    evidence,
    `]},"runner_up":`,
    plain,
    `}}],"embedded":[{"first_line":1,"last_line":2,"marker":"~~~","language":"sh",`,
    `"verdict":{"chosen":`,
    plain,
    `,"runner_up":null}}]}`,
  ].join("")
  with_files([], () => {
    expect run_command("--json", input: "~~~sh\n~~~\n").stdout == "{expected}\n"
  })
}

test "standard input is read if no file is named, or for a dash" with scenarios {
  arguments = each("", "-")
  with_files([], () => {
    expect run_command(arguments, input: "Hello\n").stdout
      == "-: plain\n  line 1: plain, score 0\n    runner-up: none, there are no marks\n"
    expect run_command(arguments, input: "") == CommandResult { stdout: "-: plain\n" }
  })
}

test "a file that can't be judged doesn't stop the rest" with scenarios {
  with_files([("post", post)], () => {
    write_file("binary", "\u{0}\u{1}\u{2}")
    expect run_command("gone binary post") == CommandResult {
      exit_code: 1,
      stdout: post_report,
      stderr: "whichmarkup: gone: no such file or folder\nwhichmarkup: binary: not a text file\n",
    }
  })
}

test "nor does a file or a folder that can't be looked up or listed" with scenarios {
  names: List<Str> = ["box/a", "box/b/c", "box/d", "box/e", "box/f/g", "shut/f"]
  with_files(names.map(name => (name, ""[..])), () => {
    main_host().edit_disk(disk => disk.denied = ["box/b", "box/d", "shut"])
    main_host().run_function(() => file_details.chmod("box/f", 0))
    expect run_command("shut shut/f box") == CommandResult {
      exit_code: 1,
      stdout: "box/a: plain\nbox/e: plain\n",
      stderr: ["shut", "shut/f", "box/b", "box/d", "box/f"]
        .map(name => "whichmarkup: {name}: access is denied\n")
        .join(""),
    }
  })
}

test "a folder stands for the files below it, in order" with scenarios {
  folder = each("box", "box/")
  with_files([("box/b", ""), ("box/a/deep", ""), ("box/c\n", "")], () => {
    expect run_command(folder)
      == CommandResult { stdout: "box/a/deep: plain\nbox/b: plain\nbox/c\u{FFFD}: plain\n" }
  })
}

test "the command line is checked" with scenarios {
  with_files([], () => {
    expect run_command("--help").stdout.contains("usage")
    expect run_command("--help").stdout.lines().any(line => {
      line.contains("--min-points N") and line.contains("20 by default")
    })

    expect run_command("--nonsense").exit_code == 2
    expect run_command("--brief --json").exit_code == 2
  })
}

test "a reader that goes away ends the tool with 141" with scenarios {
  with_files([("post", post)], () => {
    process = start_command("post")
    process.close_output()
    expect process.wait_for_exit(1m) == 141
  })
}
