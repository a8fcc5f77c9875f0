// A fence is evidence for its own markup. tildes.tests and comments.tests have fences that aren't.
import ../helpers { outline, sample }

test "a fence is evidence for its own markup" {
  expect outline("# Bees\n\n```\n{sample(:html)}```\n") == "1-11 markdown"
  expect outline("Like so:\n\n```\n{sample(:html)}```\n") == "1-11 markdown"
}

test "a post with only a [code] fence is still a forum post" {
  expect outline("Like so:\n[code]<p>a</p>\n<p>b</p>[/code]\n") == "1-3 bbcode"
}
