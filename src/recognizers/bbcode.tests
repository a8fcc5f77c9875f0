import ../marks { Kind }
import ./helpers

fn kinds(text: Str) -> List<Kind> { helpers.kinds(recognize, text) }

test "tags pair up, in any case and across lines" {
  text = each(
    "[b]x[/B]",
    "[url=http://a.example]x[/url]",
    "[quote author=Ann]\nx\n\ny[/quote]",
    "[b:1x2]x[/b:1x2]",
  )
  expect kinds(text) == [:paired_forum_tag, :paired_forum_tag]
}

test "brackets that form no pair are strays" {
  expect kinds(each("a[i]", "[sic]", "[b", "[i think so]")) == [:stray_bracket]
  expect kinds("[foo]x[/foo]") == [:stray_bracket, :stray_bracket]
  expect kinds("[/b] [b]") == [:unpaired_tag, :stray_bracket]
}
