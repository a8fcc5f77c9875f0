# Notes

## Open questions
- **Which markups?** SPEC.md names four families and no members. We take web tags to be HTML and XML,
  forum brackets to be BBCode, typesetter requests to be roff and LaTeX, and lightweight headings to
  be Markdown, reStructuredText and MediaWiki. Any other markup comes out as plain, or as the nearest
  of these.
- **Is a fence that never closes a fence?** We say no, so that one stray mark can't hide the rest of
  a file. An example that was cut off with its file is then read as pasted text.
- **Who is runner-up when there are no marks at all?** Nobody. We say so, and don't pick one at random.

## Rules that must always hold
1. Every line of my file is in exactly one stretch, and the stretches come in order.
2. What's inside a fenced example never changes a label outside it, and the example is reported.
3. Stray asterisks and brackets never turn my plain text into markup.
4. A markup is never named without a real structure to show for it.
5. Every decision shows evidence that adds up to its score, and the best of the other labels.
6. No file, however damaged, stops the others from being judged, and none of my files is changed.
