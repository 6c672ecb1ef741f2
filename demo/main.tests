test "the notification fits, and shows what failed and where" {
  text = shorten(sample_log(), notification_bytes)
  expect notification_bytes - 25 < text.size <= notification_bytes
  expect text.contains("== Test ==\n[11,872 lines omitted]\ntest 41873 passed\n")
  expect text.contains("running refund_rounds_down\nerror: expected 1999, got 2000\n  at billing")
  expect text.contains("warning: unused variable 'rate'\n")
  expect text.ends_with("Build failed: 1 test of 19,996\n")
}

test "a smaller notification has the error and not the warning" {
  expect shorten(sample_log(), 150) == """
    [30,000 lines omitted]
    == Test ==
    [11,876 lines omitted]
    error: expected 1999, got 2000
    [8,121 lines omitted]
    Build failed: 1 test of 19,996

    """
}

test "a cut doesn't split a character" {
  expect cut_short("größer", 7) == "gr…\n"
  expect cut_short("größer", 8) == "grö…\n"
}

test "an error that's too long is cut to the room that's left" {
  budget = each(140..160)
  text = shorten(linker_log(), budget)
  expect budget - 3 < text.size <= budget
  expect text.starts_with(
    "[49,990 lines omitted]\n== Link ==\nerror: undefined symbols: ‘größe_0’, "
  )
  expect text.ends_with("…\n[7 lines omitted]\nBuild failed\n")
}

test "with more room, a long error leaves it to the lines around it" {
  budget = each(400..420)
  text = shorten(linker_log(), budget)
  expect budget - 3 < text.size <= budget
  expect text.contains("compiled unit_49989.c\n== Link ==\nerror: undefined symbols: ‘größe_0’, ")
  expect text.contains("…\ncompiled unit_49992.c\n")
  expect text.ends_with("compiled unit_49998.c\nBuild failed\n")

  // It only takes more than its ample size if that's too little for another line.
  error = text.lines().first_where(line => line.starts_with("error")) else panic("it's there")
  expect ample_line_bytes - 3 < error.size + 1 < ample_line_bytes + "compiled unit_49986.c\n".size
}
