test "a player who falls far behind is told how much they missed, and what's smoking" {
  var state = State.new(), session = Session { address: "", news_sent: 0 }
  expect session.catch_up(state) == []

  state.handle_lens("ann", :k, :mount(rig.Pose { tower: 2, height: 28, tilt: 43 }))
  for _ in 0..4 { state.advance() }
  for i in 0..1_002 { state.say("ann", "{i}") }

  lines = session.catch_up(state)
  expect lines.size == 1_002
  expect lines[0] == "* You fell behind, and missed 4 lines."
  expect lines[1] == "* ann says: 2" and lines[1_000] == "* ann says: 1001"
  expect lines[1_001].starts_with("* WARNING: the Moss roof is smoking")
  expect not session.is_behind(state)
}

test "a long list of neighbors is cut short, but includes the player" {
  var state = State.new()
  for i in 10..40 { state.join("n{i}", [0; 32]) }

  list = Session { address: "", name: "n11", news_sent: 0 }.neighbor_list(state)
  expect list.lines().size == 23 and list.starts_with("Population: 30\n")
  expect list.lines()[22].words().list() == ["n11", "Ivy", "0"]
}

// The proofs in promises/secrecy.stet leave out the order of ties.
test "neighbors with equal thanks are listed by name, whatever their keys" (
  keys: [state.KeyHash; 24],
) {
  var town = State.new()
  for i, key in keys { town.join("n{10 + i * 7 % 24}", key) }
  expect town.most_thanked(20) == List.filled_by(20, i => "n{33 - i}")
}
