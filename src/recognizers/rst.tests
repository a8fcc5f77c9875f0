import ./helpers

fn kinds(text: Str) -> List<Kind> { helpers.kinds(recognize, text) }

test "an underline reaches the end of its title" {
  expect kinds(each("Bees\n====", "Bées\n~~~~", "Bees\n^^^^^")) == [:underlined_heading]
  expect kinds("======\n Bees\n======") == [:overlined_heading]
  expect kinds(each("Busy bees\n===", "Bees\n--------------------")).is_empty()
}

test "a directive has two dots before it and two colons after" {
  expect kinds(each(".. note:: Mind", "  .. py:class:: Bee", ".. |bee| image:: b.png"))
    == [:directive]
  expect kinds(each(".. and so on", "... note::", ".. ::")).is_empty()
}

test "roles, links and literals are in backticks" {
  expect kinds("See :py:func:`buzz`.") == [:role, :inline_code]
  expect kinds(each("See `bees <b.html>`_.", "`bees <b.html>`__")) == [:link, :inline_code]
  expect kinds("Call ``buzz``.") == [:inline_literal]
  expect kinds("Note:`buzz`") == [:inline_code]
}

test "a reference counts if it has a target" {
  expect kinds(each("Bees_.\n\n.. _bees: /b", "[1]_\n\n.. [1] Mostly"))
    == [:resolved_reference, :target]
  expect kinds("`a b`_\n\n.. _a b:") == [:resolved_reference, :inline_code, :target]
  expect kinds("Bees\n====\n\nSee Bees_") == [:underlined_heading, :resolved_reference]
  expect kinds("[#]_\n\n.. [#]\n   Mostly") == [:resolved_reference]
  expect kinds("wasps_") == [:unresolved_reference]
  expect kinds("snake_case").is_empty()
}
