// What a connection may send, what it hears, and how it ends.
import server/scenarios { checkpoint, run_command, send_sigterm, wait, write_bytes }
import ./helpers { ann_and_bo, receive, send, set_up, with_server }

with scenarios

// ## Commands and remarks

test "a misused command is explained, and quit closes the connection" {
  with_server(() => {
    expect send("ann", "login ann") == "! Type it like this: login NAME KEY"
    expect send("ann", "help").starts_with("join NAME")
    reply = write_bytes("ann", "quit\n", 1s)
    expect reply.bytes() == "Goodbye.\n" and reply.is_closed()
  })
}

test "a typo closes the connection only if it's the first line" {
  with_server(() => {
    reply = write_bytes("stranger", "EHLO there\njoin ann\n", 1s)
    expect reply.bytes().utf8_lossy().ends_with("Goodbye.\n") and reply.is_closed()

    expect send("ann", "join a*n") == "! A name is 1 to 12 letters and digits."
    expect send("ann", "jion ann").starts_with("! That isn't a command.")
    expect send("ann", "join ann").contains("Welcome, ann.")
  })
}

test "everyone hears what a neighbor says, and a guest can only listen" {
  with_server(() => {
    set_up(["ann"])
    expect send("guest", "say hello") == "! First join NAME, or login NAME KEY."
    expect send("ann", " SAY  Good morning!") == "* ann says: Good morning!"
    expect receive("guest") == "* ann says: Good morning!"

    expect send("ann", "say hi\r* bo says: no") == "! That has a character that can't be shown."
    expect send("late", "news")
      == "Lately:\n  ann has moved in at Holly.\n  ann says: Good morning!"
  })
}

test "news gives the last twenty items" {
  with_server(() => {
    set_up(ann_and_bo)
    for i in 1..=25 { _ = send("ann", "say {i}") }
    remarks = List.filled_by(20, i => "  ann says: {6 + i}")
    expect send("ann", "news") == "Lately:\n{remarks.join("\n")}"
  })
}

test "a watcher sees each tick until they stop" {
  with_server(() => {
    expect send("guest", "watch").starts_with("Day 1, 08:00.")
    wait(2m)
    headings =
      receive("guest").lines().filter(line => line.starts_with("Day")).map(line => copy line[..12])
    expect headings == ["Day 1, 08:10", "Day 1, 08:20"]

    expect send("guest", "watch") == "You stop watching."
    wait(2m)
    expect receive("guest") == ""
  })
}

// ## Byte order marks and Telnet's options

const mark: List<u8> = [0xef, 0xbb, 0xbf]
const telnet_options: List<u8> = [0xff, 0xfb, 0x1f, 0xff, 0xfd, 0x03]
const not_a_command = "! That isn't a command. Goodbye.\n"

// What a new connection is sent after the greeting, and whether it's then closed.
fn open_with(connection: Str, bytes: [u8]) -> (Text, Bool) {
  reply = write_bytes(connection, bytes, 1s)
  (reply.bytes().utf8_lossy().cut_text("or help.\n").1 else panic("no greeting"), reply.is_closed())
}

test "a client can begin with a byte order mark or Telnet's options, but not with another protocol" {
  with_server(() => {
    expect open_with("cy", concat([mark, "join cy\r\n"])).0.contains("\nWelcome, cy.")
    expect open_with("di", concat([telnet_options, "join di\r\n"])).0.contains("\nWelcome, di.")
    expect open_with("browser", concat([mark, "GET / HTTP/1.1\r\n"])) == (not_a_command, true)
  })
}

// What a client may send before its first command.
type OptionVerb = u8 where 0xfb <= it <= 0xfe
type OptionCode = u8 where it != '\n'
type Opening = mark | option(OptionVerb, OptionCode) | space | line_end
type Openings = List<Opening> where it.size <= 12

fn bytes_of(part: Opening) -> List<u8> {
  match part {
    :mark => mark
    :option(verb, code) => [0xff, verb, code]
    :space => [' ']
    :line_end => ['\r', '\n']
  }
}

test "whatever marks and options come first, a client is answered as if they hadn't" (
  openings: Openings,
) {
  with_server(() => {
    before = openings.flat_map(part => bytes_of(part))
    for i, lines in ["", "trace a\n", "join a*n\nhello\n", "hello\ntrace a\n", "quit\n"] {
      expect open_with("client-{i}", concat([before, lines])) == open_with("plain-{i}", lines)
    }
  })
}

test "an option may end in any byte that doesn't end the line" {
  with_server(() => {
    for code in 0..256 {
      reply = open_with("client-{code}", concat([[0xff, 0xfe, u8(code)], "quit\n"]))
      expect reply == (if code == '\n' { not_a_command } else { "Goodbye.\n" }, true)
    }
  })
}

test "bytes that are only like a mark or an option still close the connection" {
  others: List<List<u8>> = [
    [0xef, 0xbb],
    [0xef, 0xbb, 0xbe],
    [0xff],
    [0xff, 0xfa, 0x1f],
    [0xff, 0xff, 0x1f],
    [0xfe, 0xfb, 0x1f],
    [0xff, 0xfb, '\r', '\n'],
    ['q', 0xff, 0xfb, 0x1f],
  ]
  with_server(() => {
    for i, bytes in others {
      expect open_with("client-{i}", concat([mark, bytes, "quit\n"])) == (not_a_command, true)
    }
  })
}

test "marks and options count toward the line's length, and are skipped only before a first command" {
  with_server(() => {
    longest = concat([mark, telnet_options, "trace a".pad_end(503)])
    expect open_with("long", longest + [' ', '\n']) == ("! That line is too long. Goodbye.\n", true)
    expect open_with("ann", longest + ['\n']) == ("Lens A is on the heap.\n", false)
    for before in [mark, telnet_options] {
      expect write_bytes("ann", concat([before, "quit\n"]), 1s).bytes()
        == "! That isn't a command. Type help for the list.\n"
    }
  })
}

// ## How a connection ends

test "a line that's too long closes the connection" {
  with_server(() => {
    expect send("ann", "join {"a".repeat(600)}") == "! That line is too long. Goodbye."
  })
}

test "a guest is disconnected after ten minutes without typing, even while watching, and a neighbor isn't" {
  with_server(() => {
    set_up(["ann"])
    _ = send("guest", "watch")
    wait(9m + 50s)
    expect not write_bytes("guest", "", 1s).is_closed()
    wait(20s)
    reply = write_bytes("guest", "", 1s)
    expect reply.bytes().ends_with("! You've been quiet for a long time. Goodbye.\n")
      and reply.is_closed()
    expect send("ann", "say still here") == "* ann says: still here"
  })
}

test "a line that's left half sent for five minutes ends even a neighbor's connection" {
  with_server(() => {
    set_up(["ann"])
    _ = write_bytes("ann", "loo", 1s)
    wait(4m + 50s)
    expect not write_bytes("ann", "", 1s).is_closed()
    wait(20s)
    reply = write_bytes("ann", "", 1s)
    expect reply.bytes() == "! You've been quiet for a long time. Goodbye.\n" and reply.is_closed()
  })
}

test "a shutdown doesn't wait for an idle player" {
  with_server(() => {
    _ = send("ann", "join ann")
    since = checkpoint()
    send_sigterm()
    expect since.exit_codes() == [0]
    expect checkpoint().at - since.at < 1000
  })
}

test "a second server or a bad option doesn't disturb the first, which says goodbye as it stops" {
  with_server(() => {
    set_up(ann_and_bo)
    expect run_command("--listen 127.0.0.1:8091").exit_code == 3
    hasty = run_command("--listen 127.0.0.1:8091 --tick 0ms")
    expect hasty.exit_code == 2 and hasty.stderr.contains("--tick has to be at least 1ms")
    expect send("ann", "say still here") == "* ann says: still here"

    since = checkpoint()
    send_sigterm()
    expect write_bytes("ann", "", 1s).bytes() == "! The server is stopping. Goodbye.\n"
    expect since.exit_codes() == [0]
  })
}
