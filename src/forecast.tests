import ./lenses { Lens }
import ./reports
import ./rig { Pose }
import ./town { mount_all }

// A new town, in which Ann has mounted this one lens.
fn anns_town(lens: Lens, pose: Pose) -> Town {
  var town = Town()
  town.handle_lens("ann", lens, :mount(pose))
  town
}

test "a forecast lists each hour, and when a roof would scorch" {
  lines =
    report(anns_town(:k, Pose { tower: 2, height: 28, tilt: 43 }), 1).lines().map(line => copy line)
  expect lines.size == 12
  expect lines[1].words().list() == ["Holly", "Ivy", "Moss", "Rowan", "Sloe", "Yew"]
  expect lines[2].words().list() == ["08:00", "0/0", "0/0", "0/900", "585/0", "0/0", "0/0"]
  expect lines[11] == "The Moss roof would smoke at 08:30, and SCORCH at 10:30."
}

// ## Today's smoke and any day's trampling, against what then happens

// What happened to a roof as one tick ended.
data Seen { home: Home, change: roofs.Change, tick: Tick }

fn time_at(tick: Tick) -> Text {
  if sun.is_night(tick) { "sunset" } else { sun.clock(tick) }
}

fn watch_until_sunset(take town: Town) -> List<Seen> {
  var seen = List<Seen>()
  while not sun.is_night(town.tick) {
    for event in town.advance() {
      if event is :roof(home, change) { seen.push(Seen { home, change, tick: town.tick }) }
    }
  }

  seen
}

// Tells in a forecast's words what became of that roof, which began as it is in `town`.
fn smoke_seen(town: Town, home: Home, seen: [Seen]) -> Text? {
  smokes = seen.filter(it => it.home == home and it.change is :smoking)
  scorches = seen.filter(it => it.home == home and it.change is :scorched)
  scorching = scorches.map(it => "SCORCH at {time_at(it.tick)}").join(", ")
  has_stopped =
    sun.is_night(town.tick) or seen.has(Seen { home, change: :cooled, tick: town.tick + 1 })

  roof = "The {home.title} roof"
  if town.roofs[Int(home)].is_smoking() and not has_stopped {
    if scorches.is_empty() { return "{roof} is smoking, but wouldn't scorch." }
    return "{roof} is smoking, and would {scorching}."
  }

  start = "{roof} would smoke at {time_at((try smokes.first()).tick)}"
  if scorches.is_empty() { "{start}, but not scorch." } else { "{start}, and {scorching}." }
}

// Waits for each scorched roof to be mended, and tells of those that aren't before that day begins.
fn trampling_seen(town: Town, day: Day) -> List<Text> {
  Home.all.filter_map(home => {
    if not town.roofs[Int(home)].is_scorched() { return none }

    var later = copy town
    while not later.advance().has(:roof(home, :mended)) {}
    if later.today() < day { return none }

    until = "{time_at(later.tick)} on day {later.today()}"
    "The {home.title} roof is scorched, so its garden is trampled until {until}."
  })
}

// All that today's forecast says below its table has to be what then happens, and nothing else may.
fn expect_rest_of_day_as_told(town: Town) {
  seen = watch_until_sunset(town)
  var lines = Home.all.filter_map(home => smoke_seen(town, home, seen))
  if lines.is_empty() { lines.push("No roof would smoke for the rest of today.") }
  lines += trampling_seen(town, town.today())
  expect report(town, town.today()).lines()[11..].join("\n") == lines.join("\n")
}

test "from sunrise, each roof smokes and scorches just when today's forecast says" {
  var forecasts = ""
  lens = each(Lens.a, :k)
  for tilt in 25..75 {
    town = anns_town(lens, Pose { tower: 2, height: 28, tilt })
    expect_rest_of_day_as_told(town)
    forecasts += report(town, 1)
  }

  // Under the burning glass, some of those roofs scorched, and some only smoked.
  if lens is :k {
    expect forecasts.contains("and SCORCH") and forecasts.contains("but not scorch")
  }
}

test "a forecast counts the heat that a roof already has, unless it has had a break or will cool" {
  var town = anns_town(:k, Pose { tower: 2, height: 28, tilt: 43 })
  for _ in 0..13 { _ = town.advance() }
  expect report(town, 1).ends_with("%\nThe Moss roof is smoking, and would SCORCH at 10:30.")

  (actions, line): (List<rig.Action>, Text) = each(
    ([:tilt(36)], "The Moss roof is smoking, and would SCORCH at 10:30."),
    ([:hood, :unhood], "The Moss roof would smoke at 10:50, and SCORCH at 12:50."),
    ([:tilt(44)], "The Moss roof is smoking, but wouldn't scorch."),
    ([:tilt(0)], "No roof would smoke for the rest of today."),
  )
  for action in actions { town.handle_lens("ann", :k, action) }
  expect report(town, 1).ends_with("%\n{line}")
  expect_rest_of_day_as_told(town)
}

test "only today's forecast says that a roof is smoking" {
  var town = anns_town(:k, Pose { tower: 2, height: 28, tilt: 43 })
  for _ in 0..13 { _ = town.advance() }
  day = each(1..=7)
  expect report(town, day).contains("is smoking") == (day == 1)
}

// Each of these tilts is too much for the Moss roof at some time of day.
test "whenever a lens was moved, roofs smoke and scorch just when today's forecast says" {
  set_time_limit(120s)
  var town = anns_town(:k, Pose { tower: 2, height: 28, tilt: each(36, 42, 44) })
  for _ in 0..each(0..sun.day_ticks) { _ = town.advance() }
  town.handle_lens("ann", :k, :tilt(each(36, 41, 45)))
  expect_rest_of_day_as_told(town)
}

// Few random arrangements make smoke, so these steps keep three lenses aimed at or near a roof.
table Burner | lens: Lens | tower: Int | height: Int | least_tilt: Int {
  first      | :c         | 1          | 30          | 54
  second     | :k         | 2          | 28          | 35
  third      | :d         | 4          | 34          | 58
}

type Aim = Int where 0 <= it < 12
type Wait = Int where 1 <= it <= 20
type Step = aim(Burner, Aim) | hood(Burner) | blink(Burner) | pass(Wait) | pass_night
type Steps = List<Step> where it.size <= 10

fn take_step(edit town: Town, step: Step) {
  match step {
    :aim(it, aim) => {
      pose = Pose { tower: it.tower, height: it.height, tilt: it.least_tilt + aim }
      town.handle_lens("ann", it.lens, :mount(pose))
    }
    :hood(it) => town.handle_lens("ann", it.lens, :hood)
    :blink(it) => for move in [rig.Action.hood, :unhood] { town.handle_lens("ann", it.lens, move) }
    :pass(ticks) => for _ in 0..ticks { _ = town.advance() }
    :pass_night => for _ in town.tick % 52..52 { _ = town.advance() }
  }
}

test "whatever heat, break or mending the roofs have, today's forecast is just what happens" (
  aims: [Aim; 3],
  steps: Steps,
) {
  set_time_limit(120s)
  var town = Town()
  for i, burner in Burner.all { take_step(edit town, :aim(burner, aims[i])) }
  for step in steps + [:pass(1)] {
    take_step(edit town, step)
    expect_rest_of_day_as_told(town)
  }
}

fn expect_trampling_as_told(town: Town, day: Day) {
  (forecast, lines) = (report(town, day), trampling_seen(town, day))
  expect forecast.count("trampled") == lines.size and forecast.ends_with(lines.join("\n"))
}

test "whichever roofs are scorched, any day's forecast ends with the gardens that they trample" (
  aims: [Aim; 3],
  steps: Steps,
) {
  set_time_limit(120s)
  var town = Town()
  for i, burner in Burner.all { take_step(edit town, :aim(burner, aims[i])) }
  for step in [Step.pass(20)] + steps { take_step(edit town, step) }
  for ahead in 0..7 { expect_trampling_as_told(town, town.today() + ahead) }
}

test "a roof that scorches at sunset is forecast to trample its garden until the next" {
  var town = Town()
  for _ in 0..33 { _ = town.advance() }
  town.handle_lens("ann", :k, :mount(Pose { tower: 2, height: 28, tilt: 43 }))
  for _ in 0..15 + each(0, 3, 4, 51) { _ = town.advance() }
  expect report(town, 2).ends_with(" trampled until sunset on day 2.")
  for day in town.today()..=3 { expect_trampling_as_told(town, day) }
}

// ## A whole day's light and growth

// The cells of the row that has this label.
fn row(forecast: Str, label: Str) -> List<Text> {
  line = forecast.lines().first_where(it => it.starts_with("{label} ")) else panic("no {label} row")
  line.words().map(word => copy word).last_items(6).map(word => copy word)
}

test "a forecast has its own day's light, growth and smoke" {
  town = anns_town(:a, Pose { tower: 1, height: 30, tilt: 66 })
  today = report(town, 1)
  expect row(today, "12:00")[0] == "1350/450"
  expect today.ends_with("\nNo roof would smoke for the rest of today.")
  expect report(town, 2).ends_with("\nNo roof would smoke.")
  expect row(today, "growth") == ["+122%", "-48%", "-48%", "-48%", "-48%", "-48%"]

  frosty = report(town, 3)
  expect row(frosty, "12:00")[0] == "1512/882" and row(frosty, "growth")[..2] == ["+112%", "-26%"]
  expect frosty.ends_with("\nThe Holly roof would smoke at 09:30, and SCORCH at 11:30.")

  expect row(report(town, 7), "08:00")[..2] == ["0/155", "248/0"]
}

test "growth that comes to nothing has no sign" {
  lit = anns_town(:a, Pose { tower: 1, height: 30, tilt: 66 }).light_at(24).tally
  expect growth(:holly, List.filled(12, lit) + List.filled(36, Town().light().tally)) == "0%"
}

type Date = Int where 1 <= it <= 60  // The sun and the weather repeat together after sixty days.

// The proofs are about the figures. This reads what a player would be sent, having mounted these
// lenses at sunrise on `eve`, and holds the next day to it.
fn expect_day_as_told(poses: [(Lens, Pose)], eve: Date) {
  var town = Town()
  for _ in 0..(eve - 1) * 52 { _ = town.advance() }
  mount_all(edit town, poses)

  forecast = report(town, eve + 1)
  for _ in 0..48 { _ = town.advance() }
  outlook = reports.event(town, :outlook)
  for _ in 0..4 { _ = town.advance() }

  var steps = [0; 6]
  for time in 0..48 {
    tally = town.light().tally
    if time % 6 == 0 {
      expect row(forecast, sun.clock(town.tick))
        == List.filled_by(6, i => "{tally.gardens[i]}/{tally.roofs[i]}")
    }

    _ = town.advance()
    for i, home in Home.all {
      steps[i] += if tally.gardens[i] >= 500 { 3 } else if tally.gardens[i] >= 150 { 1 } else { -1 }
      if town.roofs[i].is_smoking() { expect outlook.contains(home.title) }
    }
  }

  for i, home in Home.all {
    expect row(forecast, "growth")[i].trim_suffix("%").to_int() == steps[i]
    expect outlook.contains(home.title) == forecast.contains("The {home.title} roof would smoke")
  }
}

test "any arrangement gets the light, growth and smoke that it was told of the day before" (
  poses: List<(Lens, Pose)>,
  eve: Date,
) {
  set_time_limit(120s)
  expect_day_as_told(poses, eve)
}

// Few random arrangements make smoke.
test "roofs that often smoke do so only as they were told, under every sky" {
  set_time_limit(120s)
  poses: List<(Lens, Pose)> = [
    (:a, Pose { tower: 1, height: 30, tilt: 66 }),
    (:d, Pose { tower: 3, height: 34, tilt: 64 }),
    (:k, Pose { tower: 5, height: 28, tilt: 43 }),
  ]
  expect_day_as_told(poses, each(1..=60))
}
