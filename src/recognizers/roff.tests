import ./helpers

fn kinds(text: Str) -> List<Kind> { helpers.kinds(recognize, text) }

test "a request is a known name after a dot that starts a line" {
  expect kinds(".TH BEE 1\n.SH NAME\n.B bee\n.\\\" A comment\n.Zq")
    == [:declaration, :section, :request, :request, :unknown_request]
  expect kinds(each(".NET is big", "...", ".profile", " .B bee", ".5 inch", "..", ".")).is_empty()
}

test "blocks pair up" {
  expect kinds(".RS 4\n.br\n.RE") == [:paired_request, :request, :paired_request]
  expect kinds(".RE\n.RS") == [:unknown_request, :unknown_request]
}

test "a macro counts if the file defines it" {
  expect kinds(".de HIVE\n..\n.HIVE\n.NEST")
    == [:paired_request, :paired_request, :resolved_reference]
}

test "a change of font counts if it's undone" {
  expect kinds(`a \fBbee\fR`) == [:font_change]
  expect kinds(`C:\fIles`).is_empty()
}
