// Handles one connection: it reads each line, and sends replies and news.
import error
import net
import server/listener
import ./protocol
import ./refusal { Refusal }
import ./session { Session }
import ./state { database }

const max_line_size = 512
const lines_per_send = 16

pub const options: listener.Options = listener.Options {
  idle_timeout: 10m,
  request_read_timeout: 5m,
  shutdown_timeout: 4s,
  files_per_connection: 0,
  memory_per_connection: 2 << 20,  // for one copy of all the news
}

const greeting = """
  THE GIANT'S SPECTACLES
  All winter the ridge keeps the sun off the valley floor. But a giant has left a
  heap of spectacles up there, and the towers are tall enough to catch the light.
  Type look to see the valley, join NAME to move in, or help.

  """

// If `is_last` is set, the connection closes after this reply.
data Reply { text: Text, is_last: Bool = false }

pub fn handle_connection(edit connection: listener.Connection) {
  var session = Session("{connection.source()}"), is_first_line = true
  connection.send(greeting)
  loop {
    send_updates(edit connection, edit session)
    bytes = next_line(edit connection, session) else continue
    line = (if is_first_line { protocol.skip_preamble(bytes) } else { bytes }).utf8_lossy()
    if line.is_blank() { continue }

    // `send` holds its text back if more lines have arrived, and this one may wait for the disk.
    connection.flush()
    reply = reply_to(edit session, connection.socket, line, is_first_line)
    is_first_line = false
    send_updates(edit connection, edit session)
    if not reply.text.is_empty() { connection.send("{reply.text}\n") }
    if reply.is_last { return }

    // A neighbor may only listen. TCP keepalive drops one who has gone.
    if session.name is not none { connection.idle_timeout = forever }
  }
}

fn send_updates(edit connection: listener.Connection, edit session: Session) {
  // A send may wait long for a slow reader, so only a few lines are copied for each.
  lines = session.catch_up(database.state())
  for batch in lines.chunks(lines_per_send) { connection.send("{batch.join("\n")}\n") }
}

// Waits for a line from the player, or returns none if there's something to send first.
fn next_line(edit connection: listener.Connection, session: Session) -> List<u8>? {
  update = database.watch(state => session.is_behind(state)) catch e {
    Log.line("can't follow the news: {e}")
    fail listener.EndReason.aborted
  }

  connection.mark_idle()  // A shutdown doesn't wait for a connection that is between requests.
  connection.read_line_or(max_line_size, update.key, () => update.is_due())
}

fn reply_to(edit session: Session, socket: net.Conn, line: Str, is_first_line: Bool) -> Reply {
  {
    request = protocol.parse(line)
    Reply { text: session.respond(socket, request), is_last: request is :quit }
  } catch e {
    match e {
      // A player's later typos are forgiven, but this client may speak some other protocol.
      Refusal(:unknown_command) if is_first_line => farewell("That isn't a command.")
      Refusal(:wrong_key) => farewell(Refusal.wrong_key.message())
      Refusal(refusal) => Reply { text: "! {refusal.message()}" }
      error.Error(failure) => Reply { text: explain_failed_save(failure) }
    }
  }
}

fn farewell(reason: Str) -> Reply { Reply { text: "! {reason} Goodbye.", is_last: true } }

fn explain_failed_save(failure: error.Error) -> Text {
  Log.line("can't save a change: {failure}")
  if failure.had_no_effect() { return "! That couldn't be saved, so it didn't happen." }
  "! That may not have been saved. Check before you try it again."
}

// The listener calls this whenever a connection ends, unless handle_connection returned normally.
pub fn send_goodbye(socket: net.Conn, reason: listener.EndReason) {
  goodbye = match reason {
    :full => "The valley is too crowded just now."
    :idle => "You've been quiet for a long time."
    :too_long => "That line is too long."
    :draining => "The server is stopping."
    :stopped(_) | :closed | :aborted => return
  }

  _ = Net.write(socket, "! {goodbye} Goodbye.\n")
}
