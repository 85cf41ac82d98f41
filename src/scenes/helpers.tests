// What the scenes in this folder share. A scene runs the real main on a simulated network, disk and
// clock. Each connection has a name, and a neighbor's has their own.
import tasks
import server/scenarios {
  becomes_true, close, kill, power_loss, start, wait, write_bytes, write_bytes_until,
}
import ../main

pub const ann_and_bo: List<Str> = ["ann", "bo"]
pub const ann_bo_and_cy: List<Str> = ["ann", "bo", "cy"]

// ## Lines that players type

pub const mount_a = "mount A 1 30 66"
pub const burn_moss = "mount k 2 28 43"
pub const feed_the_town = "mount G 1 34 28\nmount E 2 27 37\nmount F 4 33 49\nmount D 1 24 73"

// ## Lines that they're sent

pub const moss_warning = "* WARNING: the Moss roof is smoking, and may scorch in"
pub const tied_for_six = "is hooded, and tied for 6 more ticks."
pub const nothing_to_undo = "! You have nothing to undo."
pub const no_smoke_today = "No roof would smoke for the rest of today."
pub const too_much = "! That's too much at once. Wait a little, and try again."

// ## Talking to the server

// A tick takes a minute, so that the few seconds which a test's commands take don't move the sun.
pub fn with_server(tick: Duration = 1m, scenario: fn()) {
  scenarios.run(main.main, settings: ["--listen", "127.0.0.1:8090", "--tick", "{tick}"], scenario)
}

// Sends a line on the named connection, which stays open, and returns what comes back.
pub fn send(connection: Str, line: Str) -> Text {
  text = write_bytes(connection, "{line}\n", 1s).bytes().utf8_lossy()
  (text.cut_text("or help.\n").1 else text).trim_end()  // without the greeting
}

pub fn receive(connection: Str) -> Text { send(connection, "") }

// The last line that comes back, which follows any news.
pub fn answer(connection: Str, line: Str) -> Text {
  send(connection, line).lines().last() else panic("no answer to: {line}")
}

// Each connection sends its line at once. The scene is run in many orders of the server's tasks.
pub fn race(connections: [Str], lines: [Str]) -> List<Text> {
  simulate(only: [], () => tasks.map_index(connections.size, i => send(connections[i], lines[i])))
}

// ## Setting up a town, and crashing it

// These neighbors join in this order, the first of them makes these moves, and all of them read the
// news. Returns the lines that sign them in again.
pub fn set_up(names: [Str], moves: [Str] = []) -> ignorable List<Text> {
  logins = names.map(name => join(name))
  for move in moves { _ = send(names[0], move) }
  for name in names { _ = receive(name) }
  logins
}

// Joins on a connection of the same name, and returns the line that signs that player in again.
pub fn join(name: Str) -> Text {
  "login {send(name, "join {name}").cut_text("\n  login ").1 else panic("no key")}"
}

// Signs in on a new connection of the player's own name, and returns what they're told.
pub fn sign_in(login: Str) -> Text {
  name = login.words().get(1) else panic("no name")
  close(name)
  send(name, login)
}

pub type Crash = kill | power_loss

// Crashes the server, starts it again, and signs in with each of these lines.
pub fn restart(crash: Crash, logins: [Text] = []) {
  match crash {
    :kill => kill()
    :power_loss => power_loss()
  }

  start([])
  for login in logins { expect sign_in(login).contains("Welcome back, ") }
}

// ## Time

// Such as "Day 2, 08:10" or "Day 2, night". It's asked for on a connection that nothing else uses.
pub fn date_now() -> Text {
  reply = send("clock", "light")
  close("clock")
  line = reply.lines().first_where(it => it.contains(". Light entered")) else panic("no date")
  line.cut('.').0
}

// Counts the ticks from the first sunrise to a date in the daytime. A day has 52, and begins at 8.
fn ticks_to(date: Str) -> Int {
  [day, hour, minute] = date.split_in(ascii_set(" ,:")).filter_map(word => word.to_int())
    else panic("not in the daytime: {date}")
  (day - 1) * 52 + (hour - 8) * 6 + minute / 10
}

// One long wait would move the clock in jumps of more than a tick, which the sun doesn't make up.
pub fn wait_ticks(count: Int) {
  for _ in 0..count { wait(1m) }
}

// Waits from one date in the daytime to another. Each tick also takes a moment to save, so the last
// may be a little late, and over a whole winter this would fall behind. Use `pass_days` for that.
pub fn wait_until(date: Str) {
  wait_ticks(ticks_to(date) - ticks_to(date_now()))
  expect becomes_true(1s, () => date_now() == date)
}

// Waits the three ticks that `burn_moss` takes to make smoke, which these neighbors are warned of.
pub fn wait_for_smoke(names: [Str]) {
  wait_ticks(3)
  for name in names { expect receive(name).contains("{moss_warning} 12 ticks.") }
}

// Returns all that the neighbor hears until the end of the tick that brings these words.
pub fn hear_until(name: Str, words: Str) -> ignorable Text {
  reply = write_bytes_until(name, "", 1h, it => it.bytes().contains(words))
  expect reply.bytes().contains(words)
  "{reply.bytes().utf8_lossy()}{receive(name)}".trim_end()
}

// Waits until the neighbor has heard of this many sunrises.
pub fn pass_days(name: Str, count: Int) {
  for _ in 0..count { hear_until(name, "The sun rises") }
}
