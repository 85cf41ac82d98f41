// What a whole day would bring, if the lenses were left as they are.
part promises/forecasts

import unicode
import ./gardens
import ./homes { Home }
import ./light { Tally }
import ./roofs
import ./seasons { Day }
import ./sun { Tick }
import ./town { Town }

// The day that's forecast unless another is asked for: today, or at night tomorrow.
pub fn usual_day(now: Tick) -> Day {
  sun.day_of(now) + if sun.is_night(now) { 1 } else { 0 }
}

// The light at each tick from that day's sunrise to its sunset.
fn light_through(town: Town, day: Day) -> List<Tally> {
  claim result.size == 48 and every tick in 0..48 {
    identical(result[tick], town.light_at(sun.sunrise_on(day) + tick).tally)
  }

  List.filled_by(sun.daylight_ticks, tick => town.light_at(sun.sunrise_on(day) + tick).tally)
}

// What would happen at each tick to that home's roof, if it began the day cool.
fn roof_history(home: Home, tallies: [Tally]) -> List<roofs.Change?> {
  roofs.history(tallies.map(tally => tally.roofs[Int(home)]))
}

// What would happen at each of today's ticks to that home's roof, from the state that it's in now.
// Nothing more happens at a tick that has passed.
fn roof_future(town: Town, home: Home, tallies: [Tally]) -> List<roofs.Change?> {
  claim result.size == tallies.size
    and every tick in 0..tallies.size { result[tick] == fate(town, home, tallies, tick + 1).1 }

  now = town.tick % sun.day_ticks
  var roof = town.roofs[Int(home)], changes = List<roofs.Change?>()
  for tick, tally in tallies {
    invariant roof == fate(town, home, tallies, tick).0

    light = if tick == now and town.had_break[Int(home)] { 0 } else { tally.roofs[Int(home)] }
    changes.push(if tick < now { none } else { roof.bask(light) })
  }

  changes
}

// The homes whose roofs smoke in that day's forecast.
pub fn smoke_expected(town: Town, day: Day) -> List<Home> {
  claim every home: Home {
    lights = light_through(town, day).map(tally => tally.roofs[Int(home)])
    result.has(home) == any at in 0..48 { roofs.has_hot_spell(lights, at) }
  }

  tallies = light_through(town, day)
  Home.all.filter(home => roof_history(home, tallies).has(:smoking))
}

pub fn report(town: Town, day: Day) -> Text {
  tallies = light_through(town, day)
  var rows: List<List<Text>> = [[Text()] + Home.all.map(home => copy home.title)]
  for tick in 0..sun.daylight_ticks by sun.ticks_per_hour {
    rows.push([sun.clock(tick)] + Home.all.map(home => cell(tallies[tick], Int(home))))
  }

  rows.push([Text("growth")] + Home.all.map(home => growth(home, tallies)))

  weather = seasons.weather_on(day)
  lines = [
    "Light on each garden/roof through day {day} ({weather.name}), if nothing is moved:",
    unicode.format_table(rows, []).trim_end(),
    if day == town.today() { smoke_today(town, tallies) } else { smoke_on_later_day(tallies) },
  ]
  (lines + Home.all.filter_map(home => trampling(town, home, day))).join("\n")
}

fn cell(tally: Tally, i: Int) -> Text { "{tally.gardens[i]}/{tally.roofs[i]}" }

// This ignores scorching, and that a crop can't shrink below nothing.
fn growth(home: Home, tallies: [Tally]) -> Text {
  percent = tallies.sum(tally => gardens.health_in(tally.gardens[Int(home)]).growth)
  if percent > 0 { "+{percent}%" } else { "{percent}%" }
}

fn smoke_on_later_day(tallies: [Tally]) -> Text {
  dangers = Home.all.filter_map(home => danger(home, roof_history(home, tallies)))
  if dangers.is_empty() { "No roof would smoke." } else { dangers.join("\n") }
}

fn smoke_today(town: Town, tallies: [Tally]) -> Text {
  dangers = Home.all.filter_map(home => danger_today(town, home, roof_future(town, home, tallies)))
  if dangers.is_empty() { "No roof would smoke for the rest of today." } else { dangers.join("\n") }
}

fn danger(home: Home, changes: [roofs.Change?]) -> Text? {
  smoke = try changes.find(:smoking)
  start = "The {home.title} roof would smoke at {end_of(smoke)}"
  scorch = changes.find(:scorched) else return "{start}, but not scorch."
  "{start}, and SCORCH at {end_of(scorch)}."
}

fn danger_today(town: Town, home: Home, changes: [roofs.Change?]) -> Text? {
  keeps_smoking = town.roofs[Int(home)].is_smoking()
    and not sun.is_night(town.tick)
    and changes[town.tick % sun.day_ticks] != :cooled
  if not keeps_smoking { return danger(home, changes) }

  start = "The {home.title} roof is smoking"
  scorch = changes.find(:scorched) else return "{start}, but wouldn't scorch."
  "{start}, and would SCORCH at {end_of(scorch)}."
}

// The growth figures leave this out, so it's given with every day that it reaches into.
fn trampling(town: Town, home: Home, day: Day) -> Text? {
  roof = town.roofs[Int(home)]
  if not roof.is_scorched() { return none }

  last_tick = town.tick + roof.ticks_until_mended() - 1
  if sun.day_of(last_tick) < day { return none }

  until = "{end_of(last_tick % sun.day_ticks)} on day {sun.day_of(last_tick)}"
  "The {home.title} roof is scorched, so its garden is trampled until {until}."
}

// A tick's light does its work as the tick ends.
fn end_of(tick: Int) -> Text {
  if tick + 1 == sun.daylight_ticks { "sunset" } else { sun.clock(tick + 1) }
}
