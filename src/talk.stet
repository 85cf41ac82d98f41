// Handles one connection. A command that changes the town gets its reply once that's on disk.
import codec
import error
import net
import sha256
import server/listener
import server/rate
import server/rules
import ./names { Name }
import ./protocol { Request }
import ./refusal { Refusal }
import ./state { database }

const max_line_size = 512
const joins_per_address = rate.Rate { name: "joins", n: 60, per: 1h, burst: 200 }

pub const options: listener.Options = listener.Options {
  idle_timeout: 10m,
  request_read_timeout: 5m,
  shutdown_timeout: 4s,
  files_per_connection: 0,
}

type Session { address: Text, name: Name? = none }

pub fn handle_connection(edit connection: listener.Connection) {
  var session = Session { address: "{connection.source()}" }, is_first_line = true
  loop {
    connection.mark_idle()  // A shutdown doesn't wait for a connection that is between requests.
    line = connection.read_line(max_line_size).utf8_lossy()
    if line.is_blank() { continue }

    reply = session.respond(protocol.parse(line)) catch e {
      match e {
        // A player's later typos are forgiven, but this client may speak some other protocol.
        Refusal(:unknown_command) if is_first_line => {
          return connection.send("! That isn't a command. Goodbye.\n")
        }
        Refusal(refusal) => "! {refusal.message()}"
        error.Error(failure) => explain_failed_save(failure)
      }
    }

    is_first_line = false
    connection.send("{reply}\n")
  }
}

fn explain_failed_save(failure: error.Error) -> Text {
  Log.line("can't save a change: {failure}")
  if failure.had_no_effect() { return "! That couldn't be saved, so it didn't happen." }
  "! That may not have been saved. Check before you try it again."
}

fn Session.respond(edit self, request: Request) -> Text {
  match request {
    :join(name) => @join(name)
  }
}

fn Session.join(edit self, name: Name) -> Text {
  if @name is not none { fail Refusal.already_signed_in }
  if not rate.spend(joins_per_address, @address, 1) { fail Refusal.too_fast }

  key = codec.hex(Random.bytes(16))
  key_hash = sha256.sha256(key)
  database.change(rules.no_caller(), (state, _) => state.join(name, key_hash))
  @name = name
  "Welcome, {name}. Keep this line, and type it when you come back:\n  login {name} {key}"
}

// The listener calls this whenever a connection ends, unless handle_connection returned normally.
pub fn send_goodbye(socket: net.Conn, reason: listener.EndReason) {
  goodbye = match reason {
    :full => "The valley is too crowded just now."
    :idle => "You've been quiet for a long time."
    :too_long => "That line is too long."
    :draining => "The server is stopping."
    :stopped(_) | :closed | :aborted => return
  }

  _ = Net.write(socket, "! {goodbye} Goodbye.\n")
}
