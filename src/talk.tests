import ./state { State }
import ./names

// The listener lets in as many connections as fit at that size, and doesn't hold them to it.
test "all the news that a player can be owed fits in a connection's memory, whatever was said" {
  var state = State.new()
  line = concat(["say ", List.filled(max_line_size - 4, u8(each(0..256)))]).utf8_lossy()
  :say(words) = (protocol.parse(line) catch _ { return }) else panic("it's a remark")
  for _ in 0..2_000 { state.say("a".repeat(names.max_name_size), words) }

  // A fifth is left for buffers.
  owed = state.news_from(0).sum(text => text.size)
  expect owed <= options.memory_per_connection * 4 / 5
}
