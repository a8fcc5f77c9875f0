import server/scenarios { CommandResult, run_command, write_file }
import ../helpers as text_helpers {
  expect_parts, line_labels, long_letter, outline, report_on, sample, with_files,
}
import ./helpers

fn kinds(text: Str) -> List<Kind> { helpers.kinds(recognize, text) }

test "a request is a known name after a dot that starts a line" {
  expect kinds(".TH BEE 1\n.SH NAME\n.B bee\n.\\\" A comment\n.Zq")
    == [:declaration, :section, :request, :request, :unknown_request]
  expect kinds(each(".NET is big", "...", ".profile", " .B bee", ".5 inch", "..", ".")).is_empty()
}

test "blocks pair up" {
  expect kinds(".RS 4\n.br\n.RE") == [:paired_request, :request, :paired_request]
  expect kinds(".RE\n.RS") == [:unknown_request, :unknown_request]
}

test "a macro counts if the file defines it" {
  expect kinds(".de HIVE\n..\n.HIVE\n.NEST")
    == [:paired_request, :paired_request, :resolved_reference]
}

test "a change of font counts if it's undone" {
  expect kinds(`a \fBbee\fR`) == [:font_change]
  expect kinds(`C:\fIles`).is_empty()
}

test "prose after a manual page belongs to it only if the page has such paragraphs" {
  expect outline("{sample(:roff)}\nYours,\nBob\n") == "1-6 roff, 7-8 plain"
  expect outline(".TH BEES 7\n.SH NAME\n\nBees\n.SH NOTES\n\nThey are\nbusy.\n") == "1-8 roff"
}

// Lines that start with a dot, and are no structure for roff. The last three are hints.
const dotted_lines: List<Text> = ["...and love to Bob.", "..", ".", ". So", ".profile", ".5 inch"]
  + [".NET is big", ".c files", ".Zq", ".RE"]

test "no dotted line gives a letter to the manual page above it or below it" {
  dotted = each(dotted_lines)
  above = each(0..=12)
  line = "Dear Ann, a line of a letter.\n"
  gap = each("", "\n")
  letter = "Dear Ann,\n{line.repeat(above)}{dotted}\n{gap}{line.repeat(12 - above)}Bob\n"
  expect_parts([(letter, :plain), (sample(:roff), :roff), (letter, :plain)])
}

test "nor do several, or the dots of reStructuredText" (picks: List<u8>) {
  dotted = picks.map(pick => "{dotted_lines[pick % dotted_lines.size]}\n{long_letter}").join("")
  letter = each("", "{long_letter}\n") + dotted + long_letter
  labels = line_labels("{sample(:roff)}\n{letter}\n{sample(:rst)}\n.. A comment\n")
  expect labels[7..][..letter.count("\n") - 1].all(label => label == :plain)
}

test "a structure does lengthen a page, and the limit: so does a paragraph with no request" {
  end = each(".PP\n", ".RS\n.RE\n", ".de HIVE\n..\n", ".HIVE\n", sample(:roff))
  expect_parts([(".de HIVE\n..\n{sample(:roff)}\n{long_letter}{end}", :roff)])
  expect_parts([(".TH BEES 7\n.SH NAME\n\nBees\n.SH NOTES\n\n{long_letter}", :roff)])
}

test "between a page's structures, an unknown request holds its paragraph" {
  expect_parts([(".TL\nBees\n\n.Zq\n{long_letter}\n.PP\nThey are busy.\n", :roff)])
}

test "dotted lines don't give a letter to the manual page above it" with scenarios {
  text = ".TH A 1\n.SH NAME\na\n\n{long_letter}...and love to Bob.\n..\n.profile is enclosed.\n"
  with_files([], () => {
    expect report_on(text) == """
      -: plain, roff
        lines 1-4: roff, score 40
            +24  1 x start of a document (line 1)
            +16  1 x start of a section (line 2)
          runner-up: plain, score 0
        lines 5-19: plain, score 0
          runner-up: none, there are no marks

      """
  })
}

test "outside a page, an unknown request covers only its own line" with scenarios {
  with_files([], () => {
    write_file("manual", ".TH A 1\n.SH NAME\na\n\nDear Ann,\n.c files are enclosed.\n{long_letter}")
    expect run_command("manual") == CommandResult {
      stdout: """
        manual: plain, roff
          lines 1-4: roff, score 40
              +24  1 x start of a document (line 1)
              +16  1 x start of a section (line 2)
            runner-up: plain, score 0
          lines 5-18: plain, score 0
            runner-up: roff, score -63
               +2  1 x unknown request (line 6)
              -65  13 x line outside its marks (lines 5, 7, 8 ... 18)

        """,
    }
  })
}
