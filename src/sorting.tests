// These tests run the real main with --sort-into, on a simulated machine.
import file_details
import io
import json { Json }
import tasks
import server/scenarios {
  CommandResult, main_host, read_file, read_file_bytes, run_command, start_command, write_file,
}
import ./helpers { in_units, sample, with_files }
import ./judging { Stretch }
import ./marks { Label }

const letter = "Dear Ann,\n\nThe bees were moved in spring.\n"

const notes_top = "# Hive notes\n\nThe bees are *busy*. See [the log][log].\n\n"

const notes_table = "<table>\n<tr><td>May</td><td>12 kg</td></tr>\n</table>\n\n"

const notes_end = "## Posting to the forum\n\n```\n[b]Honey[/b] for sale\n```\n\n[log]: /hive/log\n"

const notes = "{notes_top}{notes_table}{notes_end}"

const image = "\u{1}\u{0}\u{2}\u{3}".repeat(6)

// Everything below a folder, with the folders in it, in order of name.
fn entries(folder: Path) -> List<Text> {
  main_host().run_function(() => io.walk(folder, _ => true).map(entry => entry.name))
}

test "each stretch is copied to its pile, and the pieces can be judged again" with scenarios {
  manual = ".TH BEES 7\n.SH NAME\nbees \\- insects\n.SH HONEY\n.PP\nIt is taken in August.\n"
  greeting =
    in_units("Dear Ann,\r\n\r\nHere is the page that you asked for.\r\n\r\n", :utf16_little)
  page = in_units(
    "<html><body>\r\n<h1>Bees</h1>\r\n<p>They were moved in spring.</p>\r\n</body></html>\r\n",
    :utf16_little,
  )
  with_files([("box/letter", letter), ("box/notes", notes), ("box/old/manual", manual)], () => {
    write_file("box/wide", greeting + page)
    expect run_command("--sort-into piles box") == CommandResult {
      stdout: """
        box/letter: plain/000001.txt
        box/notes: markdown/000002.1-4.md, html/000002.5-8.html, markdown/000002.9-15.md
        box/old/manual: roff/000003.roff
        box/wide: plain/000004.1-4.txt, html/000004.5-8.html
        2 in html
        2 in markdown
        2 in plain
        1 in roff

        """,
    }

    expect read_file("piles/plain/000001.txt") == letter
    expect read_file("piles/markdown/000002.1-4.md") == notes_top
    expect read_file("piles/html/000002.5-8.html") == notes_table
    expect read_file("piles/markdown/000002.9-15.md") == notes_end
    expect read_file("piles/roff/000003.roff") == manual
    expect read_file_bytes("piles/plain/000004.1-4.txt") == greeting
    expect read_file_bytes("piles/html/000004.5-8.html") == page
    expect run_command("--brief piles/html piles/markdown piles/plain piles/roff")
      == CommandResult {
        stdout: """
          piles/html/000002.5-8.html: html
          piles/html/000004.5-8.html: html
          piles/markdown/000002.1-4.md: markdown
          piles/markdown/000002.9-15.md: markdown
          piles/plain/000001.txt: plain
          piles/plain/000004.1-4.txt: plain
          piles/roff/000003.roff: roff

          """,
      }
  })
}

test "close calls get piles of their own, in a folder whose parent is made too" with scenarios {
  linked =
    "Bees\n====\n\nSee [the log](http://a.example/log).\nIt says ``one``.\nIt says ``two``.\n"
  files: List<(Text, Text)> = [
    (
      "box/a-tie",
      "Bees\n====\n\nThey were moved in spring.\n\nHoney\n=====\n\nIt was taken in August.\n",
    ),
    ("box/b-leads-by-4", "{linked}It says ``six``.\n\nHoney\n=====\n"),
    ("box/c-leads-by-8", "{linked}\nHoney\n=====\n"),
    ("box/d-rival-16", "# Bees\n\nThey were moved in spring.\n"),
    ("box/e-rival-12", "It was *very* cold, *very* wet and *very* dark.\n"),
    ("box/f-rival-10", "Bees\n====\n\nThey were moved in spring.\n"),
  ]
  with_files(files.map(x => (x.0[..], x.1[..])), () => {
    expect run_command("--sort-into out/piles box") == CommandResult {
      stdout: """
        box/a-tie: unsure/markdown/000001.md
        box/b-leads-by-4: unsure/markdown/000002.md
        box/c-leads-by-8: markdown/000003.md
        box/d-rival-16: unsure/plain/000004.txt
        box/e-rival-12: unsure/plain/000005.txt
        box/f-rival-10: plain/000006.txt
        1 in markdown
        1 in plain
        2 in unsure/markdown
        2 in unsure/plain

        """,
    }

    expect entries("out/piles").filter(name => not name.has('.'))
      == ["markdown", "plain", "unsure", "unsure/markdown", "unsure/plain"]
  })
}

test "a file that isn't text is copied whole, and one that's missing gets no number"
    with scenarios {
  paper = "\\documentclass\{article}\n\\begin\{document}\n\\section\{Bees}\nThey were moved.\n"
    + "\\end\{document}\n"
  with_files([("empty", ""), ("image", image), ("paper", paper)], () => {
    expect run_command("--sort-into piles empty missing image paper") == CommandResult {
      exit_code: 1,
      stdout: "empty: plain/000001.txt\nimage: other/000002.bin\npaper: latex/000003.tex\n"
        + "1 in latex\n1 in other\n1 in plain\n",
      stderr: "whichmarkup: missing: no such file or folder\nwhichmarkup: image: not a text file\n",
    }

    expect read_file("piles/plain/000001.txt") == ""
    expect read_file("piles/other/000002.bin") == image
    expect run_command("--sort-into more image").exit_code == 1
  })
}

test "what can't be read is reported just as it is without a sort" with scenarios {
  files: List<(Str, Str)> = [("box/a", image), ("box/b/c", ""), ("box/d", ""), ("box/e\n", "")]
  with_files(files, () => {
    main_host().edit_disk(disk => disk.denied = ["box/b"])
    main_host().run_function(() => file_details.chmod("box/d", 0))
    expect run_command("--sort-into piles box gone box/a/b") == CommandResult {
      exit_code: 1,
      stdout: "box/a: other/000001.bin\nbox/e\u{FFFD}: plain/000002.txt\n1 in other\n1 in plain\n",
      stderr: run_command("box gone box/a/b").stderr,
    }
  })
}

test "standard input is sorted if no file is named, or for a dash" with scenarios {
  dash = each("", "-")
  text = "Dear Ann,\r\rHere is the record.\r\r<hive><queen>Mab</queen><frames>9</frames></hive>"
  with_files([], () => {
    expect run_command("--sort-into piles {dash}", input: text) == CommandResult {
      stdout: "-: plain/000001.1-4.txt, xml/000001.5-5.xml\n1 in plain\n1 in xml\n",
    }

    expect read_file("piles/plain/000001.1-4.txt") == "Dear Ann,\r\rHere is the record.\r\r"
  })
}

test "the folder may be inside one that's being sorted" with scenarios {
  post = "[b]Honey[/b] for sale, [i]cheap[/i].\n"
  page = "== Bees ==\nSee [[Queen|the queen]].\n\n== Honey ==\nIt is taken in August.\n"
  with_files([("post", post), ("box/page", page)], () => {
    expect run_command("--sort-into box/piles post box") == CommandResult {
      stdout: "post: bbcode/000001.bbcode\nbox/page: mediawiki/000002.wiki\n"
        + "1 in bbcode\n1 in mediawiki\n",
    }
  })
}

test "nothing in the folder is judged, however it's named" with scenarios {
  name = each("out", "out/piles", "out/piles/plain", "./out/piles/plain/000001.txt", "link")
  with_files([("letter", letter)], () => {
    main_host().run_function(() => file_details.make_symlink("out/piles/plain", "link"))
    expect run_command("--sort-into out/piles letter {name}") == CommandResult {
      exit_code: 1,
      stdout: "letter: plain/000001.txt\n1 in plain\n",
      stderr: "whichmarkup: {name}: no such file or folder\n",
    }
  })
}

test "nothing is written if anything has the folder's name" with scenarios {
  name =
    each("piles", "piles/", "empty", "letter", "link", "dangling", "dangling/", ".", "empty/..")
  with_files([("letter", letter), ("piles/plain/000001.txt", "Mine")], () => {
    main_host().run_function(() => {
      io.make_folders("empty")
      file_details.make_symlink("empty", "link")
      file_details.make_symlink("nowhere", "dangling")
    })

    before = entries(".")
    expect run_command("--sort-into {name} letter gone") == CommandResult {
      exit_code: 2,
      stderr: "whichmarkup: {name}: already exists, and --sort-into needs a new folder\n",
    }

    expect entries(".") == before
    expect read_file("piles/plain/000001.txt") == "Mine" and read_file("letter") == letter
  })
}

test "a sort can't be brief or JSON, and a report writes no file" with scenarios {
  option = each("--brief", "--json")
  with_files([("letter", "Dear Ann,\n")], () => {
    before = entries(".")
    refused = run_command("--sort-into piles {option} letter")
    expect refused.exit_code == 2 and refused.stdout == "" and refused.stderr.contains(option)
    expect run_command("{option} letter").exit_code == 0
    expect entries(".") == before
  })
}

test "a sort follows --min-points, and a close call keeps its 12 and its 8" with scenarios {
  files: List<(Str, Str)> = [
    ("box/a-24", "# Bees\n\nIt was *very* cold, *very* wet and *very* dark.\n"),
    ("box/b-32", "# Bees\n\nThey were moved.\n\n## Honey\n\nIt was taken.\n"),
    ("box/c-pasted-24", "Dear Ann,\n\nHere is my post.\n\n[b]Honey[/b] for sale\n"),
  ]
  with_files(files, () => {
    expect run_command("--sort-into piles --min-points 25 box") == CommandResult {
      stdout: """
        box/a-24: unsure/plain/000001.txt
        box/b-32: markdown/000002.md
        box/c-pasted-24: unsure/plain/000003.txt
        1 in markdown
        2 in unsure/plain

        """,
    }
  })
}

test "--min-points takes a whole number up to 10000, and anything else writes nothing"
    with scenarios {
  wrong = each("0", "10001", "-1", "1.5", "20.0", "1e3", "0x10", "2,000", "ten", "''", "' 5'", "")
  with_files([("letter", "Dear Ann,\n")], () => {
    before = entries(".")
    for others in ["letter", "--brief letter", "--json letter", "--sort-into piles letter"] {
      for line in ["--min-points {wrong} {others}", "{others} --min-points {wrong}"] {
        refused = run_command(line)
        expect refused.exit_code == 2 and refused.stdout == ""
        expect refused.stderr.lines()[0].contains("--min-points")
      }
    }

    expect entries(".") == before
    expect run_command("--sort-into piles --min-points 10000 letter")
      == CommandResult { stdout: "letter: plain/000001.txt\n1 in plain\n" }
  })
}

test "a folder that can't be made ends the sort with 3" with scenarios {
  with_files([("letter", letter)], () => {
    expect run_command("--sort-into letter/piles letter") == CommandResult {
      exit_code: 3,
      stderr: "whichmarkup: the sort is incomplete: letter/piles: it isn't a folder\n",
    }
  })
}

test "a reader that goes away ends the sort with 3" with scenarios {
  with_files([("letter", letter), ("notes", notes)], () => {
    process = start_command("--sort-into piles letter notes")
    process.close_output()
    expect process.wait_for_exit(1m) == 3
    expect process.stderr().contains("the sort is incomplete")
    expect read_file("piles/markdown/000002.1-4.md") is none
  })
}

test "the index has each file's JSON report, and its pieces" with scenarios {
  with_files([("notes", notes), ("image", image), ("empty\n", "")], () => {
    operands = "notes gone image 'empty\n'"
    reports = run_command("--json {operands}").stdout.lines().map(line => "{line.trim_suffix("}")}")
    expect run_command("--sort-into piles {operands}").exit_code == 1
    expect read_file("piles/index.jsonl")
      == [
        reports[0],
        `,"pieces":["markdown/000001.1-4.md","html/000001.5-8.html","markdown/000001.9-15.md"]}`,
        "\n",
        `{"file":"image","pieces":["other/000002.bin"]}`,
        "\n",
        reports[1],
        `,"pieces":["plain/000003.txt"]}`,
        "\n",
      ].join("")
  })
}

test "a sort of nothing makes only an empty index" with scenarios {
  with_files([], () => {
    main_host().run_function(() => io.make_folders("box"))
    expect run_command("--sort-into piles box") == CommandResult {}
    expect entries("piles") == ["index.jsonl"] and read_file("piles/index.jsonl") == ""
  })
}

data Listed is Json { file: Text, pieces: List<Text> }

// Returns the files that the index lists, after checking that their pieces give them back. A last
// line that has no end lists nothing.
fn checked_index(folder: Str) -> List<Listed> {
  index = read_file_bytes("{folder}/index.jsonl") else []
  whole = index[..index.find_last('\n').map(at => at + 1) else 0].utf8_lossy()
  listed = whole.lines().map(line => json.decode<Listed>(line))
  for entry in listed {
    parts = entry.pieces.filter_map(piece => read_file_bytes("{folder}/{piece}"))
    expect parts.size == entry.pieces.size and read_file_bytes(entry.file) == parts.join([])
  }

  listed
}

data Reported is Json { stretches: List<Stretch> }

test "with the same --min-points, a sort cuts and labels a file just as its report does" (
  labels: List<Label>,
  pick: u8,
) with scenarios {
  text = "{notes}{labels.first_items(4).map(label => "\n{sample(label)}").join("")}"
  arguments = "--min-points {1 + pick % 128} {each("mixed", "-")}"

  // checked_index compares the pieces of standard input with the file called "-".
  with_files([("mixed", text), ("-", text)], () => {
    report = run_command("--json {arguments}", input: text).stdout
    expect run_command("--sort-into piles {arguments}", input: text).exit_code == 0
    expect read_file("piles/index.jsonl")?.starts_with(report.trim_suffix("}\n")) == true
    stretches = json.decode<Reported>(report).stretches
    paths = checked_index("piles")[0].pieces
    expect paths.size == stretches.size
    for at, Stretch { first_line, last_line, verdict } in stretches {
      expect paths[at].trim_prefix("unsure/").cut('/').0 == verdict.chosen.label.name
      expect read_file("piles/{paths[at]}")?.lines().size == last_line - first_line + 1
    }
  })
}

fn printed(listed: [Listed]) -> Text {
  listed.map(entry => "{entry.file}: {entry.pieces.join(", ")}\n").join("")
}

test "whatever fails, the index lists only whole files, and all that were printed" with scenarios {
  with_files([("box/letter", letter), ("box/notes", notes)], () => {
    outcome = simulate(() => run_command("--sort-into box/piles box"))
    listed = checked_index("box/piles")
    file_lines = outcome.stdout.lines().filter(line => line.has(':')).map(line => "{line}\n")
    expect printed(listed).starts_with(file_lines.join(""))
    if outcome.exit_code == 0 { expect listed.size == 2 }
    expect read_file("box/letter") == letter and read_file("box/notes") == notes
  })
}

test "a disk that fills up ends the sort with 3, and leaves whole lines and pieces" with scenarios {
  room = 100 * each(0..20)
  with_files([("letter", letter), ("notes", notes)], () => {
    main_host().edit_disk(disk => disk.free_bytes = room)
    outcome = run_command("--sort-into piles letter notes")
    expect outcome.exit_code == 3 and outcome.stderr.contains("the sort is incomplete: piles/")
    listed = checked_index("piles")
    expect outcome.stdout == printed(listed)
    expect read_file("piles/index.jsonl")?.lines().size == listed.size
    for name in entries("piles").filter(name => name.has('.') and name != "index.jsonl") {
      piece = read_file("piles/{name}")
      expect [letter, notes_top, notes_table, notes_end].any(text => piece == text)
    }
  })
}

test "of two sorts into one folder at once, one does it all and the other is refused"
    with scenarios {
  folder = each("piles", "out/piles")
  names: List<Text> = ["letter", "notes"]
  with_files([("letter", letter), ("notes", notes)], () => {
    codes = simulate(only: [], () => {
      tasks.map(names, name => run_command("--sort-into {folder} {name}").exit_code)
    })

    expect codes.sorted() == [0, 2]
    listed = checked_index(folder)
    expect listed.map(entry => entry.file) == [names[if codes[0] == 0 { 0 } else { 1 }]]
    expect entries(if folder == "piles" { "piles" } else { "out/piles" })
        .count(name => name.has('.'))
      == listed[0].pieces.size + 1
  })
}
