import ./lenses { Lens }
import ./reports
import ./rig { Pose }
import ./town { Event }

fn town_with(lens: Lens, pose: Pose) -> Town {
  var town = Town()
  town.handle_lens("ann", lens, :mount(pose))
  town
}

test "a forecast lists each hour, and when a roof would scorch" {
  lines =
    report(town_with(:k, Pose { tower: 2, height: 28, tilt: 43 }), 1).lines().map(line => copy line)
  expect lines.size == 12
  expect lines[1].words().list() == ["Holly", "Ivy", "Moss", "Rowan", "Sloe", "Yew"]
  expect lines[2].words().list() == ["08:00", "0/0", "0/0", "0/900", "585/0", "0/0", "0/0"]
  expect lines[11] == "The Moss roof would smoke at 08:30, and SCORCH at 10:30."
}

test "the day turns out as forecast" {
  var town = town_with(each(Lens.a, :k), Pose { tower: 2, height: 28, tilt: each(38, 43, 50, 60) })
  forecast = report(town, 1)

  var events = List<Event>()
  for _ in 0..sun.daylight_ticks { events += town.advance() }
  expect forecast.contains("SCORCH") == events.any(event => event is :roof(_, :scorched))
  expect forecast.contains("No roof") != events.any(event => event is :roof(_, :smoking))
}

test "each roof first smokes and scorches at the time that's forecast" {
  var endings = Set<Text>()
  for tilt in 25..75 {
    var town = town_with(:k, Pose { tower: 2, height: 28, tilt })
    forecast = report(town, 1)
    var times = Map<(Home, roofs.Change), Text>()
    for _ in 0..sun.daylight_ticks {
      for event in town.advance() {
        time: Text = if sun.is_night(town.tick) { "sunset" } else { sun.clock(town.tick) }
        if event is :roof(home, change) { _ = times.get_or_insert((home, change), time) }
      }
    }

    expect forecast.count("roof would smoke at") == times.count((key, _) => key.1 is :smoking)
    for home in Home.all {
      smoke = times.get((home, :smoking)) else continue
      ending: Text = if times.get((home, :scorched)) is some(time) {
        "and SCORCH at {time}"
      } else {
        "but not scorch"
      }

      expect forecast.contains("The {home.title} roof would smoke at {smoke}, {ending}.")
      endings.add(ending[..3])
    }
  }

  expect endings.size == 2  // Some of those roofs scorched, and some only smoked.
}

test "a forecast counts the heat that a roof already has" {
  var town = town_with(:k, Pose { tower: 2, height: 28, tilt: 43 })
  for _ in 0..13 { _ = town.advance() }
  town.handle_lens("ann", :k, :tilt(36))
  forecast = report(town, 1)

  expect (town.advance() + town.advance()).has(:roof(:moss, :scorched))
  expect sun.clock(town.tick) == "10:30" and forecast.contains("SCORCH at 10:30.")
}

test "a forecast says nothing more of a hot roof that has had a break, or is about to cool" {
  var town = town_with(:k, Pose { tower: 2, height: 28, tilt: 43 })
  for _ in 0..13 { _ = town.advance() }
  expect report(town, 1)
    .ends_with("\nThe Moss roof is already hot: today it would SCORCH at 10:30.")

  actions: List<rig.Action> = each([:hood, :unhood], [:tilt(44)])
  for action in actions { town.handle_lens("ann", :k, action) }
  expect not report(town, 1).contains("already hot")
}

// The earliest time that the forecast gives after these words, in its lines about that roof.
fn earliest(forecast: Str, home: Home, words: Str) -> Text? {
  lines = forecast.lines().filter(line => line.starts_with("The {home.title} roof "))
  lines
    .filter_map(line => (try line.cut_text(words).1).first_bytes(6).trim_chars(ascii_set(",.")))
    .map(time => copy time)
    .min()
}

// Each of these tilts is too much for the Moss roof at some time of day.
test "whenever a lens was moved, no roof smokes or scorches sooner than forecast" {
  var town = town_with(:k, Pose { tower: 2, height: 28, tilt: each(36, 42, 44) })
  for _ in 0..each(0..sun.day_ticks) { _ = town.advance() }
  town.handle_lens("ann", :k, :tilt(each(36, 41, 45)))
  forecast = report(town, 1)
  while not sun.is_night(town.tick) {
    for event in town.advance() {
      :roof(home, change) = event else continue
      if change is :cooled | :mended { continue }

      words = if change is :smoking { "smoke at " } else { "SCORCH at " }
      time: Text = if sun.is_night(town.tick) { "sunset" } else { sun.clock(town.tick) }
      expect earliest(forecast, home, words) is some(told) and told <= time
    }
  }
}

test "only today's forecast says that a roof is already hot" {
  var town = town_with(:k, Pose { tower: 2, height: 28, tilt: 43 })
  for _ in 0..13 { _ = town.advance() }
  day = each(1..=7)
  expect report(town, day).contains("already hot") == (day == 1)
}

// The cells of the row that has this label.
fn row(forecast: Str, label: Str) -> List<Text> {
  line = forecast.lines().first_where(it => it.starts_with("{label} ")) else panic("no {label} row")
  line.words().map(word => copy word).last_items(6).map(word => copy word)
}

test "a forecast has its own day's light, growth and smoke" {
  town = town_with(:a, Pose { tower: 1, height: 30, tilt: 66 })
  today = report(town, 1)
  expect row(today, "12:00")[0] == "1350/450" and today.ends_with("\nNo roof would smoke.")
  expect row(today, "growth") == ["+122%", "-48%", "-48%", "-48%", "-48%", "-48%"]

  frosty = report(town, 3)
  expect row(frosty, "12:00")[0] == "1512/882" and row(frosty, "growth")[..2] == ["+112%", "-26%"]
  expect frosty.ends_with("\nThe Holly roof would smoke at 09:30, and SCORCH at 11:30.")

  expect row(report(town, 7), "08:00")[..2] == ["0/155", "248/0"]
}

test "growth that comes to nothing has no sign" {
  lit = town_with(:a, Pose { tower: 1, height: 30, tilt: 66 }).light_at(24).tally
  expect growth(:holly, List.filled(12, lit) + List.filled(36, Town().light().tally)) == "0%"
}

type Date = Int where 1 <= it <= 60  // The sun and the weather repeat together after sixty days.

// The proofs are about the figures. This reads what a player would be sent, having mounted these
// lenses at sunrise on `eve`, and holds the next day to it.
fn expect_day_as_told(poses: [(Lens, Pose)], eve: Date) {
  var town = Town()
  for _ in 0..(eve - 1) * 52 { _ = town.advance() }
  for (lens, pose) in poses {
    town.handle_lens(lens.name, lens, :mount(pose)) catch :would_touch(_) {}
  }

  forecast = report(town, eve + 1)
  for _ in 0..48 { _ = town.advance() }
  outlook = reports.event(town, :outlook)
  for _ in 0..4 { _ = town.advance() }

  var steps = [0; 6]
  for tick in 0..48 {
    tally = town.light().tally
    if tick % 6 == 0 {
      expect row(forecast, sun.clock(tick))
        == List.filled_by(6, i => "{tally.gardens[i]}/{tally.roofs[i]}")
    }

    _ = town.advance()
    for i, home in Home.all {
      steps[i] += if tally.gardens[i] >= 500 { 3 } else if tally.gardens[i] >= 150 { 1 } else { -1 }
      if town.roofs[i].is_smoking() { expect outlook.contains(home.title) }
    }
  }

  for i, home in Home.all {
    expect row(forecast, "growth")[i].trim_suffix("%").to_int() == steps[i]
    expect outlook.contains(home.title) == forecast.contains("The {home.title} roof would smoke")
  }
}

test "any arrangement gets the light, growth and smoke that it was told of the day before" (
  poses: List<(Lens, Pose)>,
  eve: Date,
) {
  set_time_limit(120s)
  expect_day_as_told(poses, eve)
}

// Few random arrangements make smoke.
test "roofs that often smoke do so only as they were told, under every sky" {
  set_time_limit(120s)
  poses: List<(Lens, Pose)> = [
    (:a, Pose { tower: 1, height: 30, tilt: 66 }),
    (:d, Pose { tower: 3, height: 34, tilt: 64 }),
    (:k, Pose { tower: 5, height: 28, tilt: 43 }),
  ]
  expect_day_as_told(poses, each(1..=60))
}
