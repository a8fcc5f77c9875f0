import server/scenarios { CommandResult, run_command, write_file }
import ../helpers { with_files }

test "a step numbered 1) holds an example as 1. does, but its list is no hint" with scenarios {
  with_files([], () => {
    write_file("dots", "## Steps\n\n1. Open it.\n2. Type:\n\n       [b]Hi[/b]\n")
    write_file("round", "## Steps\n\n1) Open it.\n2) Type:\n\n       [b]Hi[/b]\n")
    expect run_command("dots round") == CommandResult {
      stdout: """
        dots: markdown
          lines 1-6: markdown, score 20
              +16  1 x heading (line 1)
               +4  1 x list (line 3)
            runner-up: rst, score 3, too little structure to qualify
               +4  1 x list (line 3)
               -1  1 x line outside its marks (line 1)
            embedded at line 6 (indented): bbcode, score 24
                +24  2 x forum tag with its partner (line 6)
              runner-up: plain, score 0
        round: plain
          lines 1-6: plain, score 0
            runner-up: markdown, score 16, too little structure to qualify
              +16  1 x heading (line 1)
            embedded at line 6 (indented): bbcode, score 24
                +24  2 x forum tag with its partner (line 6)
              runner-up: plain, score 0

        """,
    }
  })
}
