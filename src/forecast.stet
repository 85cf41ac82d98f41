// What a whole day would bring, if the lenses were left as they are.
import unicode
import ./gardens
import ./homes { Home }
import ./light { Tally }
import ./roofs
import ./seasons { Day }
import ./sun { Tick }
import ./town { Town }

// The day that's forecast unless another is asked for: today, or at night tomorrow.
pub fn usual_day(now: Tick) -> Day {
  sun.day_of(now) + if sun.is_night(now) { 1 } else { 0 }
}

// The light at each tick from that day's sunrise to its sunset.
fn light_through(town: Town, day: Day) -> List<Tally> {
  claim result.size == 48 and every tick in 0..48 {
    identical(result[tick], town.light_at(sun.sunrise_on(day) + tick).tally)
  }

  List.filled_by(sun.daylight_ticks, tick => town.light_at(sun.sunrise_on(day) + tick).tally)
}

// What would happen at each tick to that home's roof, if it began the day cool.
fn roof_history(home: Home, tallies: [Tally]) -> List<roofs.Change?> {
  roofs.history(tallies.map(tally => tally.roofs[Int(home)]))
}

// What would happen at each of today's ticks to that home's roof, from the state that it's in now.
// Nothing more happens at a tick that has passed.
fn roof_future(town: Town, home: Home, tallies: [Tally]) -> List<roofs.Change?> {
  claim result.size == tallies.size
    and every tick in 0..tallies.size { result[tick] == fate(town, home, tallies, tick + 1).1 }

  now = town.tick % sun.day_ticks
  var roof = town.roofs[Int(home)], changes = List<roofs.Change?>()
  for tick, tally in tallies {
    invariant roof == fate(town, home, tallies, tick).0

    light = if tick == now and town.had_break[Int(home)] { 0 } else { tally.roofs[Int(home)] }
    changes.push(if tick < now { none } else { roof.bask(light) })
  }

  changes
}

// The homes whose roofs smoke in that day's forecast.
pub fn smoke_expected(town: Town, day: Day) -> List<Home> {
  claim every home: Home {
    lights = light_through(town, day).map(tally => tally.roofs[Int(home)])
    result.has(home) == any at in 0..48 { roofs.has_hot_spell(lights, at) }
  }

  tallies = light_through(town, day)
  Home.all.filter(home => roof_history(home, tallies).has(:smoking))
}

pub fn report(town: Town, day: Day) -> Text {
  tallies = light_through(town, day)
  var rows: List<List<Text>> = [[Text()] + Home.all.map(home => copy home.title)]
  for tick in 0..sun.daylight_ticks by sun.ticks_per_hour {
    rows.push([sun.clock(tick)] + Home.all.map(home => cell(tallies[tick], Int(home))))
  }

  rows.push([Text("growth")] + Home.all.map(home => growth(home, tallies)))

  weather = seasons.weather_on(day)
  lines = [
    "Light on each garden/roof through day {day} ({weather.name}), if nothing is moved:",
    unicode.format_table(rows, []).trim_end(),
    if day == town.today() { smoke_today(town, tallies) } else { smoke_on_later_day(tallies) },
  ]
  (lines + Home.all.filter_map(home => trampling(town, home, day))).join("\n")
}

fn cell(tally: Tally, i: Int) -> Text { "{tally.gardens[i]}/{tally.roofs[i]}" }

// This ignores scorching, and that a crop can't shrink below nothing.
fn growth(home: Home, tallies: [Tally]) -> Text {
  percent = tallies.sum(tally => gardens.health_in(tally.gardens[Int(home)]).growth)
  if percent > 0 { "+{percent}%" } else { "{percent}%" }
}

fn smoke_on_later_day(tallies: [Tally]) -> Text {
  dangers = Home.all.filter_map(home => danger(home, roof_history(home, tallies)))
  if dangers.is_empty() { "No roof would smoke." } else { dangers.join("\n") }
}

fn smoke_today(town: Town, tallies: [Tally]) -> Text {
  dangers = Home.all.filter_map(home => danger_today(town, home, roof_future(town, home, tallies)))
  if dangers.is_empty() { "No roof would smoke for the rest of today." } else { dangers.join("\n") }
}

fn danger(home: Home, changes: [roofs.Change?]) -> Text? {
  smoke = try changes.find(:smoking)
  start = "The {home.title} roof would smoke at {end_of(smoke)}"
  scorch = changes.find(:scorched) else return "{start}, but not scorch."
  "{start}, and SCORCH at {end_of(scorch)}."
}

fn danger_today(town: Town, home: Home, changes: [roofs.Change?]) -> Text? {
  keeps_smoking = town.roofs[Int(home)].is_smoking()
    and not sun.is_night(town.tick)
    and changes[town.tick % sun.day_ticks] != :cooled
  if not keeps_smoking { return danger(home, changes) }

  start = "The {home.title} roof is smoking"
  scorch = changes.find(:scorched) else return "{start}, but wouldn't scorch."
  "{start}, and would SCORCH at {end_of(scorch)}."
}

// The growth figures leave this out, so it's given with every day that it reaches into.
fn trampling(town: Town, home: Home, day: Day) -> Text? {
  roof = town.roofs[Int(home)]
  if not roof.is_scorched() { return none }

  last_tick = town.tick + roof.ticks_until_mended() - 1
  if sun.day_of(last_tick) < day { return none }

  until = "{end_of(last_tick % sun.day_ticks)} on day {sun.day_of(last_tick)}"
  "The {home.title} roof is scorched, so its garden is trampled until {until}."
}

// A tick's light does its work as the tick ends.
fn end_of(tick: Int) -> Text {
  if tick + 1 == sun.daylight_ticks { "sunset" } else { sun.clock(tick + 1) }
}

// ## What a forecast promises

// If nobody touches a lens, then at every tick of its day the light is just what was forecast, in
// every account. Nothing calls this code, which is here to be proved.
pub fn a_day_is_as_forecast(edit town: Town, day: Day, ticks: Size) -> ProofOnly<Bool> {
  claim result

  forecast = light_through(town, day)
  for _ in 0..ticks { _ = town.advance() }

  tally = town.light().tally
  if town.today() != day or sun.is_night(town.tick) { return proof_only(true) }
  proof_only(identical(tally, forecast[town.tick % 52]))
}

// If nobody touches a lens from one sunset to the next, no roof smokes that the outlook didn't
// name, whatever state the roofs were in. This too is only here to be proved.
pub fn the_outlook_names_all_smoke(edit town: Town, home: Home, ticks: Size) {
  require town.tick % 52 == 48, 1 <= ticks <= 52
  claim if town.roofs[Int(home)].is_smoking() {
    smoke_expected(old town, (old town).today() + 1).has(home)
  }

  tomorrow = town.today() + 1
  lights = light_through(town, tomorrow).map(tally => tally.roofs[Int(home)])
  for done in 0..ticks {
    // The night takes four ticks, and cools the roof. All its heat since then was forecast.
    invariant identical(town.rig, old town.rig) and town.tick == old town.tick + done
    invariant if done > 0 {
      heat = 15 - town.roofs[Int(home)].ticks_left()
      heat <= max(done - 4, 0) and every tick in done - 4 - heat..done - 4 { lights[tick] > 800 }
    }

    now = town.light()
    prove sun.is_night(town.tick) == (done < 4)
    prove if done < 4 { now.tally.entered == 0 and now.tally.roofs[Int(home)] == 0 }
    prove if done >= 4 { town.tick == sun.sunrise_on(tomorrow) + (done - 4) }
    prove if done >= 4 { now.tally.roofs[Int(home)] == lights[done - 4] }
    _ = town.advance()
  }

  prove if town.roofs[Int(home)].is_smoking() { roofs.has_hot_spell(lights, ticks - 5) }
}

// That home's roof once so many of today's ticks are over, and what the last of them did to it.
// This only links the forecast's loop to the town's, in the proof below.
spec fn fate(town: Town, home: Home, tallies: [Tally], ticks: Int) -> (roofs.Roof, roofs.Change?) {
  (i, now) = (Int(home), town.tick % 52)
  if ticks <= now or ticks > tallies.size { return (town.roofs[i], none) }

  var roof = fate(town, home, tallies, ticks - 1).0
  light = if ticks == now + 1 and town.had_break[i] { 0 } else { tallies[ticks - 1].roofs[i] }
  change = roof.bask(light)
  (roof, change)
}

// If nobody touches a lens, a roof scorches today just when today's forecast found, and next begins
// to smoke just when it found. Neither time has passed. This too is only here to be proved.
pub fn today_is_as_forecast(edit town: Town, home: Home) -> Bool {
  claim result

  (i, now) = (Int(home), town.tick % 52)
  tallies = light_through(town, town.today())
  changes = roof_future(town, home, tallies)
  (smoke, scorch) = (changes.find(:smoking), changes.find(:scorched))
  if (smoke else now) < now or (scorch else now) < now { return false }

  var has_smoked = false
  for tick in now..48 {
    invariant town.roofs[i] == fate(old town, home, tallies, tick).0
    invariant town.had_break[i] == (tick == now and old town.had_break[i])
    invariant has_smoked == ((smoke else tick) < tick)
    invariant if (scorch else tick) < tick { town.roofs[i].ticks_until_mended() > 48 - tick }

    prove town.tick == sun.sunrise_on((old town).today()) + tick
    prove town.light().tally.roofs[i] == tallies[tick].roofs[i]
    was = town.roofs[i]
    _ = town.advance()
    prove town.roofs[i] == fate(old town, home, tallies, tick + 1).0

    scorches = town.roofs[i].is_scorched() and not was.is_scorched()
    smokes = town.roofs[i].is_smoking() and not was.is_smoking()
    if scorches != (scorch == tick) or (smokes and not has_smoked) != (smoke == tick) {
      return false
    }

    has_smoked = has_smoked or smokes
  }

  true
}
