test "a full backlog keeps alarms, and counts the other lines that it leaves out" {
  var backlog = Backlog {}
  for _ in 0..max_waiting_lines + 2 { backlog.add("chatter", :routine) }
  backlog.add("ALARM", :alarm)
  expect backlog.take_for_stdout()
    == "chatter\n".repeat(max_waiting_lines)
      + "ALARM\n(2 more left out, because the output was read too slowly)\n"

  backlog.add("next", :routine)
  expect backlog.take_for_stdout() == "next\n"

  // The next count starts afresh.
  for _ in 0..max_waiting_lines + 1 { backlog.add("chatter", :routine) }
  expect backlog.take_for_stdout().contains("chatter\n(1 more left out")
}

test "a full backlog keeps a trouble's line, for both streams" {
  var backlog = Backlog {}
  for _ in 0..max_waiting_lines { backlog.add("chatter", :routine) }
  backlog.add("TROUBLE", :trouble)
  expect backlog.take_for_stdout().ends_with("chatter\nTROUBLE\n")
  expect backlog.take_for_stderr() == "TROUBLE\n"
}

test "a full backlog keeps the main's line for standard output alone, and remembers what it left out" {
  var backlog = Backlog {}
  for _ in 0..max_waiting_lines { backlog.add("chatter", :routine) }
  backlog.add("CLOSED", :main_closed)
  expect not backlog.has_left_out_any() and not backlog.has_for_stderr()

  backlog.add("chatter", :routine)
  expect backlog.take_for_stdout().contains("chatter\nCLOSED\n(1 more left out")
  expect backlog.has_left_out_any()
}
