// One player's visit: who they are, and the replies to their requests. A request that changes the
// town gets its reply once that's on disk.
import codec
import error
import net
import sha256
import unicode
import server/auth_throttle
import server/rate
import server/rules
import server/saved_state
import ./forecast
import ./lenses { Lens }
import ./names { Name }
import ./protocol { Question, Request }
import ./refusal { Refusal }
import ./reports
import ./rig { Move }
import ./state { database, State }
import ./sun { Tick }
import ./town { Town }

const requests_per_address = rate.Rate { name: "requests", n: 50, per: 1s, burst: 2_000 }
const changes_per_name = rate.Rate { name: "changes", n: 2, per: 1s, burst: 60 }
const joins_per_address = rate.Rate { name: "joins", n: 60, per: 1h, burst: 200 }
const recent_news_size = 20
pub const neighbor_list_size = 20

pub type Session {
  address: Text,
  pub readonly name: Name? = none,  // Only joining, or the right key, sets this.
  news_sent: Int,
  tick_watched: Tick? = none,        // the last one that was drawn, while the player is watching
  has_heard_warnings: Bool = false,  // those that were given before the player connected
}
  // The claims of `respond` say when those change the name.
  claim every method except [respond, join, login] { @name == old @name }
  // News counts as sent only once `catch_up` has returned it.
  claim every method except [catch_up] {
    @news_sent == old @news_sent and @has_heard_warnings == old @has_heard_warnings
  }

pub fn Session.new(address: Text) -> Session {
  claim result.name is none and not result.has_heard_warnings

  Session { address, news_sent: database.state().news_count }
}

pub fn Session.is_behind(self, state: State) -> Bool {
  @news_sent < state.news_count or @needs_redraw(state.town)
}

fn Session.needs_redraw(self, town: Town) -> Bool {
  @tick_watched is some(tick) and tick != town.tick
}

// Returns the lines that the player hasn't been sent yet.
pub fn Session.catch_up(edit self, state: State) -> List<Text> {
  // Nothing that's in the saved news is passed over.
  claim @news_sent == state.news_count
  claim every number in old @news_sent..state.news_count {
    if state.news_item(number) is some(text) { result.has(as_news(text)) }
  }

  // A player who has just come, or has missed some news, is told of every roof that's smoking.
  claim if not old @has_heard_warnings
      or state.news_from(old @news_sent).size < state.news_count - old @news_sent {
    every warning in reports.standing_warnings(state.town) { result.has(as_news(warning)) }
  }

  items = state.news_from(@news_sent)
  missed = state.news_count - @news_sent - items.size
  @news_sent = state.news_count

  // The view comes first, so that it doesn't push a warning off the screen.
  var lines = List<Text>()
  if @needs_redraw(state.town) { lines.push(@watch(state.town)) }
  if missed > 0 {
    lines.push("* You fell behind, and missed {missed.with_noun("line", "lines")}.")
  }

  lines += items.map(item => as_news(item))
  if missed > 0 or not @has_heard_warnings {
    lines += reports.standing_warnings(state.town).map(warning => as_news(warning))
  }

  @has_heard_warnings = true
  lines
}

fn as_news(text: Str) -> Text {
  claim result == "* " + text

  "* {text}"
}

// The reply is empty if the news says it all.
pub fn Session.respond(edit self, socket: net.Conn, request: Request) -> Text {
  // Every move, undo and remark is made in the name that the session is signed in with.
  claim before State.handle_lens(_, who, lens, action) {
    old @name == who and request == :handle_lens(lens, action)
  }

  claim before State.undo(_, who) { old @name == who and request == :undo }
  claim before State.say(_, who, _) { old @name == who }

  // A guest gets a name only by founding it, or by giving its key. Then it never changes.
  claim if @name != old @name {
    old @name is none and match request {
      :join(name) => @name == name and any State.join(_, joined, _) returned _ { joined == name }
      :login(name, key) => @name == name
        and any State.accepts_key(_, asked, hash) returned true {
          asked == name and hash == sha256.sha256(key)
        }
      else => false
    }
  }

  // Once a player is signed in, their `hood` of any lens counts against their name's quota alone,
  // which nobody else can spend. Unless that has run out, the hood is passed on to the town.
  spec is_signed_in_hood = old @name is not none and request is :handle_lens(_, :hood)
  claim before rate.spend(quota, key, _) {
    if quota.name == changes_per_name.name { old @name == key } else { not is_signed_in_hood }
  }

  claim if is_signed_in_hood {
    rate.spend returned false or saved_state.Database.change called
  }

  // Others share this address, and mustn't be able to hold up a rescue. Only the town can tell
  // whether a hood is one, so they're all let through.
  skips_address_quota = @name is not none and request is :handle_lens(_, :hood)
  if not skips_address_quota and not rate.spend(requests_per_address, @address, cost_of(request)) {
    fail Refusal.too_fast
  }

  match request {
    :join(name) => @join(name)
    :login(name, key) => @login(socket, name, key)
    :handle_lens(lens, action) => @handle_lens(lens, action)
    :undo => @undo()
    :say(words) => {
      name = @permit_change()
      database.change(rules.no_caller(), (state, _) => state.say(name, words))
      ""
    }
    :ask(question) => @answer(database.state(), question)
    :quit => "Goodbye."
  }
}

// promises/secrecy.stet proves that no answer depends on anyone's key.
pub fn Session.answer(edit self, state: State, question: Question) -> Text {
  town = state.town
  match question {
    :look => reports.view(town)
    :watch => @toggle_watching(town)
    :trace(lens) => reports.ray_through(town, lens)
    :lenses => reports.lens_list(town)
    :forecast(none) => forecast.report(town, forecast.usual_day(town.tick))
    :forecast(some(day)) => forecast.report(town, protocol.parse_day(day, town.today()))
    :almanac => reports.almanac(town)
    :light => reports.light_account(town.tick, town.light().tally)
    :who => @neighbor_list(state)
    :news => recent_news(state)
    :help => protocol.help()
  }
}

fn Session.toggle_watching(edit self, town: Town) -> Text {
  if @tick_watched.take() is not none { return "You stop watching." }
  "{@watch(town)}\nYou'll see this at every tick. Type watch again to stop."
}

fn Session.watch(edit self, town: Town) -> Text {
  @tick_watched = town.tick
  reports.view(town)
}

// A forecast traces the light for every tick of a day, where other requests do so about once.
fn cost_of(request: Request) -> Int {
  if request is :ask(:forecast(_)) { 20 } else if request is :quit { 0 } else { 1 }
}

// Returns who a change is made by. Everyone hears of each change, so their pace is limited.
fn Session.permit_change(self) -> Name {
  name = @name else fail Refusal.not_signed_in
  if not rate.spend(changes_per_name, name, 1) { fail Refusal.too_fast }
  name
}

fn Session.handle_lens(self, lens: Lens, move: Move) -> Text {
  name = @permit_change()
  town = database.change(rules.no_caller(), (state, _) => {
    state.handle_lens(name, lens, move)
    copy state.town
  })

  describe_lens(town, lens)
}

fn Session.undo(self) -> Text {
  name = @permit_change()
  (lens, town) = database.change(rules.no_caller(), (state, _) => {
    restored = state.undo(name)
    (restored, copy state.town)
  })

  describe_lens(town, lens)
}

fn describe_lens(town: Town, lens: Lens) -> Text {
  "Lens {lens.letter()} {reports.lens_state(town, town.light(), lens)}."
}

// The list always includes the player, however far down they come.
fn Session.neighbor_list(self, state: State) -> Text {
  var listed = state.most_thanked(neighbor_list_size)
  if @name is some(me) { listed.push_unique(me) }

  heading: List<Text> = ["NAME", "HOME", "THANKS"]
  rows = [heading] + listed.map(name => neighbor_row(state, name))
  "Population: {state.population()}\n{unicode.format_table(rows, []).trim_end()}"
}

fn neighbor_row(state: State, name: Name) -> List<Text> {
  neighbor = state.neighbor(name) else panic("neighbors are never removed")
  [name, neighbor.home.title, "{neighbor.thanks}"]
}

fn recent_news(state: State) -> Text {
  items = state.news_from(state.news_count - recent_news_size)
  (["Lately:"] + items.map(item => "  {item}")).join("\n")
}

fn Session.join(edit self, name: Name) -> Text {
  if @name is not none { fail Refusal.already_signed_in }
  if not rate.spend(joins_per_address, @address, 1) { fail Refusal.too_fast }

  key = codec.hex(Random.bytes(16))
  key_hash = sha256.sha256(key)
  login = "  login {name} {key}"
  database.change(
    rules.no_caller(),
    (state, _) => state.join(name, key_hash),
  ) catch error.Error(e) {
    if e.had_no_effect() { fail e }

    // If it was saved after all, this is the only key that the name will ever have.
    Log.line("can't tell whether a join was saved: {e}")
    return "! That may not have been saved. Try this later, and join again if it fails:\n{login}"
  }

  @name = name
  """
    Welcome, {name}. For a start, try: mount A 1 30 66
    Keep this line, and type it when you come back:
    {login}
    """
}

fn Session.login(edit self, socket: net.Conn, name: Name, key: Str) -> Text {
  if @name is not none { fail Refusal.already_signed_in }

  source = auth_throttle.from_conn(socket).unless_long_token_text(key)
  outcome = auth_throttle.attempt(source, () => {
    if database.state().accepts_key(name, sha256.sha256(key)) { copy name } else { none }
  })

  match outcome {
    :valid(owner) => @name = owner
    :invalid => fail Refusal.wrong_key
    :try_later => fail Refusal.too_fast
  }

  "Welcome back, {name}."
}
