test "a player who falls far behind is told how much they missed" {
  var state = State.new(), session = Session { address: "", news_sent: 0 }
  for i in 0..1_002 { state.say("ann", "{i}") }

  lines = session.catch_up(state)
  expect lines.size == 1_001
  expect lines[0] == "* You fell behind, and missed 2 lines."
  expect lines[1] == "* ann says: 2" and lines[1_000] == "* ann says: 1001"
  expect not session.is_behind(state)
}
