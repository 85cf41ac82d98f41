// What a whole day would bring, if the lenses were left as they are.
import unicode
import ./gardens
import ./homes { Home }
import ./light { Tally }
import ./roofs
import ./seasons { Day }
import ./sun { Tick }
import ./town { Town }

// The day that's forecast unless another is asked for: today, or at night tomorrow.
pub fn usual_day(now: Tick) -> Day {
  sun.day_of(now) + if sun.is_night(now) { 1 } else { 0 }
}

// The light at each tick from that day's sunrise to its sunset.
fn light_through(town: Town, day: Day) -> List<Tally> {
  claim result.size == 48 and every tick in 0..48 {
    identical(result[tick], town.light_at(sun.sunrise_on(day) + tick).tally)
  }

  List.filled_by(sun.daylight_ticks, tick => town.light_at(sun.sunrise_on(day) + tick).tally)
}

// What would happen at each tick to that home's roof, if it began the day cool.
fn roof_history(home: Home, tallies: [Tally]) -> List<roofs.Change?> {
  roofs.history(tallies.map(tally => tally.roofs[Int(home)]))
}

// The homes whose roofs smoke in that day's forecast.
pub fn smoke_expected(town: Town, day: Day) -> List<Home> {
  claim every home: Home {
    lights = light_through(town, day).map(tally => tally.roofs[Int(home)])
    result.has(home) == any at in 0..48 { roofs.has_hot_spell(lights, at) }
  }

  tallies = light_through(town, day)
  Home.all.filter(home => roof_history(home, tallies).has(:smoking))
}

pub fn report(town: Town, day: Day) -> Text {
  tallies = light_through(town, day)
  var rows: List<List<Text>> = [[Text()] + Home.all.map(home => copy home.title)]
  for tick in 0..sun.daylight_ticks by sun.ticks_per_hour {
    rows.push([sun.clock(tick)] + Home.all.map(home => cell(tallies[tick], Int(home))))
  }

  rows.push([Text("growth")] + Home.all.map(home => growth(home, tallies)))

  var dangers = Home.all.filter_map(home => danger(home, tallies))
  if day == town.today() {
    dangers += Home.all.filter_map(home => danger_today(town, home, tallies))
  }

  weather = seasons.weather_on(day)
  [
    "Light on each garden/roof through day {day} ({weather.name}), if nothing is moved:",
    unicode.format_table(rows, []).trim_end(),
    if dangers.is_empty() { "No roof would smoke." } else { dangers.join("\n") },
  ].join("\n")
}

fn cell(tally: Tally, i: Int) -> Text { "{tally.gardens[i]}/{tally.roofs[i]}" }

// This ignores scorching, and that a crop can't shrink below nothing.
fn growth(home: Home, tallies: [Tally]) -> Text {
  percent = tallies.sum(tally => gardens.health_in(tally.gardens[Int(home)]).growth)
  if percent > 0 { "+{percent}%" } else { "{percent}%" }
}

fn danger(home: Home, tallies: [Tally]) -> Text? {
  changes = roof_history(home, tallies)
  smoke = try changes.find(:smoking)
  start = "The {home.title} roof would smoke at {end_of(smoke)}"
  scorch = changes.find(:scorched) else return "{start}, but not scorch."
  "{start}, and SCORCH at {end_of(scorch)}."
}

// A whole day begins with cool roofs, so one that's hot now may come to harm sooner.
fn danger_today(town: Town, home: Home, tallies: [Tally]) -> Text? {
  if town.had_break[Int(home)] { return none }

  var roof = town.roofs[Int(home)], harms = List<Text>()
  for tick in town.tick % sun.day_ticks..sun.daylight_ticks {
    if not roof.is_hot() { break }
    change = roof.bask(tallies[tick].roofs[Int(home)])
    if change == :smoking { harms.push("smoke at {end_of(tick)}") }
    if change == :scorched { harms.push("SCORCH at {end_of(tick)}") }
  }

  if harms.is_empty() { return none }
  "The {home.title} roof is already hot: today it would {harms.join(", and ")}."
}

// A tick's light does its work as the tick ends.
fn end_of(tick: Int) -> Text {
  if tick + 1 == sun.daylight_ticks { "sunset" } else { sun.clock(tick + 1) }
}

// ## What a forecast promises

// If nobody touches a lens, then at every tick of its day the light is just what was forecast, in
// every account. Nothing calls this code, which is here to be proved.
pub fn a_day_is_as_forecast(edit town: Town, day: Day, ticks: Size) -> ProofOnly<Bool> {
  claim result

  forecast = light_through(town, day)
  for _ in 0..ticks { _ = town.advance() }

  tally = town.light().tally
  if town.today() != day or sun.is_night(town.tick) { return proof_only(true) }
  proof_only(identical(tally, forecast[town.tick % 52]))
}

// If nobody touches a lens from one sunset to the next, no roof smokes that the outlook didn't
// name, whatever state the roofs were in. This too is only here to be proved.
pub fn the_outlook_names_all_smoke(edit town: Town, home: Home, ticks: Size) {
  require town.tick % 52 == 48, 1 <= ticks <= 52
  claim if town.roofs[Int(home)].is_smoking() {
    smoke_expected(old town, (old town).today() + 1).has(home)
  }

  tomorrow = town.today() + 1
  lights = light_through(town, tomorrow).map(tally => tally.roofs[Int(home)])
  for done in 0..ticks {
    // The night takes four ticks, and cools the roof. All its heat since then was forecast.
    invariant identical(town.rig, old town.rig) and town.tick == old town.tick + done
    invariant if done > 0 {
      heat = 15 - town.roofs[Int(home)].ticks_left()
      heat <= max(done - 4, 0) and every tick in done - 4 - heat..done - 4 { lights[tick] > 800 }
    }

    now = town.light()
    prove sun.is_night(town.tick) == (done < 4)
    prove if done < 4 { now.tally.entered == 0 and now.tally.roofs[Int(home)] == 0 }
    prove if done >= 4 { town.tick == sun.sunrise_on(tomorrow) + (done - 4) }
    prove if done >= 4 { now.tally.roofs[Int(home)] == lights[done - 4] }
    _ = town.advance()
  }

  prove if town.roofs[Int(home)].is_smoking() { roofs.has_hot_spell(lights, ticks - 5) }
}
