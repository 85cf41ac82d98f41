// What a whole day would bring, if the lenses were left as they are.
//
// A `tick` is always counted from the first sunrise. A `time` is counted in ticks from its own
// day's sunrise, and is the index into that day's lists.
part promises/forecasts

import unicode
import ./gardens
import ./homes { Home }
import ./light { Tally }
import ./roofs
import ./seasons { Day }
import ./sun { Tick }
import ./town { Town }

// The day that's forecast unless another is asked for: today, or at night tomorrow.
pub fn usual_day(now: Tick) -> Day {
  sun.day_of(now) + if sun.is_night(now) { 1 } else { 0 }
}

// The light at each time from that day's sunrise to its sunset.
fn light_through(town: Town, day: Day) -> List<Tally> {
  claim result.size == 48 and every time in 0..48 {
    identical(result[time], town.light_at(sun.sunrise_on(day) + time).tally)
  }

  List.filled_by(sun.daylight_ticks, time => town.light_at(sun.sunrise_on(day) + time).tally)
}

// What would happen at each time of a day to that home's roof, if it began the day cool.
fn changes_from_cool(home: Home, tallies: [Tally]) -> List<roofs.Change?> {
  roofs.history(tallies.map(tally => tally.roofs[Int(home)]))
}

// What would happen at each time today to that home's roof, from the state that it's in now.
// Nothing more happens at a time that has passed.
fn changes_from_now(town: Town, home: Home, tallies: [Tally]) -> List<roofs.Change?> {
  claim result.size == tallies.size
    and every time in 0..tallies.size { result[time] == fate(town, home, tallies, time + 1).1 }

  now = sun.since_sunrise(town.tick)
  var roof = town.roofs[Int(home)], changes = List<roofs.Change?>()
  for time, tally in tallies {
    invariant roof == fate(town, home, tallies, time).0

    light = if time == now and town.had_break[Int(home)] { 0 } else { tally.roofs[Int(home)] }
    changes.push(if time < now { none } else { roof.bask(light) })
  }

  changes
}

// The homes whose roofs smoke in that day's forecast.
pub fn smoke_expected(town: Town, day: Day) -> List<Home> {
  claim every home: Home {
    lights = light_through(town, day).map(tally => tally.roofs[Int(home)])
    result.has(home) == any time in 0..48 { roofs.has_hot_spell(lights, time) }
  }

  tallies = light_through(town, day)
  Home.all.filter(home => changes_from_cool(home, tallies).has(:smoking))
}

pub fn report(town: Town, day: Day) -> Text {
  tallies = light_through(town, day)
  var rows: List<List<Text>> = [[Text()] + Home.all.map(home => copy home.title)]
  for time in 0..sun.daylight_ticks by sun.ticks_per_hour {
    hour = sun.clock(sun.sunrise_on(day) + time)
    rows.push([hour] + Home.all.map(home => cell(tallies[time], Int(home))))
  }

  rows.push([Text("growth")] + Home.all.map(home => growth(home, tallies)))

  weather = seasons.weather_on(day)
  lines = [
    "Light on each garden/roof through day {day} ({weather.name}), if nothing is moved:",
    unicode.format_table(rows, []).trim_end(),
    smoke_lines(town, day, tallies),
  ]
  (lines + Home.all.filter_map(home => trampling(town, home, day))).join("\n")
}

fn cell(tally: Tally, i: Int) -> Text { "{tally.gardens[i]}/{tally.roofs[i]}" }

// This ignores scorching, and that a crop can't shrink below nothing.
fn growth(home: Home, tallies: [Tally]) -> Text {
  percent = tallies.sum(tally => gardens.health_in(tally.gardens[Int(home)]).growth)
  if percent > 0 { "+{percent}%" } else { "{percent}%" }
}

// Today's smoke is told from the roofs as they are, and a later day's from cool ones.
fn smoke_lines(town: Town, day: Day, tallies: [Tally]) -> Text {
  is_today = day == town.today()
  dangers = Home.all.filter_map(home => {
    changes = if is_today {
      changes_from_now(town, home, tallies)
    } else {
      changes_from_cool(home, tallies)
    }

    danger(home, day, changes, is_smoking: is_today and keeps_smoking(town, home, changes))
  })

  if not dangers.is_empty() { return dangers.join("\n") }
  if is_today { "No roof would smoke for the rest of today." } else { "No roof would smoke." }
}

// Whether the roof is smoking, and won't stop as this tick ends. The changes are today's.
fn keeps_smoking(town: Town, home: Home, changes: [roofs.Change?]) -> Bool {
  town.roofs[Int(home)].is_smoking()
    and not sun.is_night(town.tick)
    and changes[sun.since_sunrise(town.tick)] != :cooled
}

// The line about one roof, unless it would have no smoke.
fn danger(home: Home, day: Day, changes: [roofs.Change?], is_smoking: Bool) -> Text? {
  sunrise = sun.sunrise_on(day)
  (smokes, scorches, survives): (Text, Str, Str) = if is_smoking {
    ("is smoking", "would SCORCH", "wouldn't scorch")
  } else {
    time = try changes.find(:smoking)
    ("would smoke at {end_of(sunrise + time)}", "SCORCH", "not scorch")
  }

  start = "The {home.title} roof {smokes}"
  time = changes.find(:scorched) else return "{start}, but {survives}."
  "{start}, and {scorches} at {end_of(sunrise + time)}."
}

// The growth figures leave this out, so it's given with every day that it reaches into.
fn trampling(town: Town, home: Home, day: Day) -> Text? {
  roof = town.roofs[Int(home)]
  if not roof.is_scorched() { return none }

  last_tick = town.tick + roof.ticks_until_mended() - 1
  if sun.day_of(last_tick) < day { return none }

  until = "{end_of(last_tick)} on day {sun.day_of(last_tick)}"
  "The {home.title} roof is scorched, so its garden is trampled until {until}."
}

// A tick's light does its work as the tick ends.
fn end_of(tick: Tick) -> Text {
  if sun.since_sunrise(tick + 1) == sun.daylight_ticks { "sunset" } else { sun.clock(tick + 1) }
}
