import server/scenarios { CommandResult, run_command, write_file }
import ../helpers { with_files }

test "marks that only look like a fence's hide nothing" with scenarios {
  with_files([], () => {
    write_file("conduct", "[code of conduct]\n\n<div>\n<p>a</p>\n</div>\n\n[/code]\n")
    write_file(
      "ragged",
      ".Dt A 1\n.Sh NAME\n.Bd -ragged\n<div>\n<p>a</p>\n<p>b</p>\n</div>\n.Ed\n.Sh MORE\n",
    )
    write_file("star", "\\begin\{verbatim*}\n<div>\n<p>a</p>\n</div>\n\\end\{verbatim}\n")
    write_file(
      "video",
      "<video>\n<source src=a.ogg>\n\n[b]a[/b] [i]b[/i] [u]c[/u]\n\n</source>\n</video>\n",
    )
    write_file("words", "Type <code>[b]a[/b] [i]b[/i]</code> there.\n")
    expect run_command("--brief conduct ragged star video words") == CommandResult {
      stdout: "conduct: html\nragged: roff, html\nstar: html\nvideo: html, bbcode\nwords: plain\n",
    }
  })
}
