// What a forecast promises. This is only proved, and never runs.
//
// The claims spell out that a day has 52 ticks, of which 48 are light.
part of forecast

// If nobody touches a lens, then at every tick of its day the light is just what was forecast, in
// every account.
pub fn a_day_is_as_forecast(edit town: Town, day: Day, ticks: Size) -> ProofOnly<Bool> {
  claim result

  forecast = light_through(town, day)
  for _ in 0..ticks { _ = town.advance() }

  tally = town.light().tally
  if town.today() != day or sun.is_night(town.tick) { return proof_only(true) }
  proof_only(identical(tally, forecast[town.tick % 52]))
}

// If nobody touches a lens from one sunset to the next, no roof smokes that the outlook didn't
// name, whatever state the roofs were in.
pub fn the_outlook_names_all_smoke(edit town: Town, home: Home, ticks: Size) {
  require town.tick % 52 == 48, 1 <= ticks <= 52
  claim if town.roofs[Int(home)].is_smoking() {
    smoke_expected(old town, (old town).today() + 1).has(home)
  }

  tomorrow = town.today() + 1
  lights = light_through(town, tomorrow).map(tally => tally.roofs[Int(home)])
  for done in 0..ticks {
    // The night takes four ticks, and cools the roof. All its heat since then was forecast.
    invariant identical(town.rig, old town.rig) and town.tick == old town.tick + done
    invariant if done > 0 {
      heat = 15 - town.roofs[Int(home)].ticks_left()
      heat <= max(done - 4, 0) and every time in done - 4 - heat..done - 4 { lights[time] > 800 }
    }

    now = town.light()
    prove sun.is_night(town.tick) == (done < 4)
    prove if done < 4 { now.tally.entered == 0 and now.tally.roofs[Int(home)] == 0 }
    prove if done >= 4 { town.tick == sun.sunrise_on(tomorrow) + (done - 4) }
    prove if done >= 4 { now.tally.roofs[Int(home)] == lights[done - 4] }
    _ = town.advance()
  }

  prove if town.roofs[Int(home)].is_smoking() { roofs.has_hot_spell(lights, ticks - 5) }
}

// That home's roof at that time today, and what the tick just before then did to it.
// This only links the forecast's loop to the town's, in the proof below.
spec fn fate(town: Town, home: Home, tallies: [Tally], time: Int) -> (roofs.Roof, roofs.Change?) {
  (i, now) = (Int(home), town.tick % 52)
  if time <= now or time > tallies.size { return (town.roofs[i], none) }

  var roof = fate(town, home, tallies, time - 1).0
  light = if time == now + 1 and town.had_break[i] { 0 } else { tallies[time - 1].roofs[i] }
  change = roof.bask(light)
  (roof, change)
}

// If nobody touches a lens, a roof scorches today just when today's forecast found, and next begins
// to smoke just when it found. Neither time has passed.
pub fn today_is_as_forecast(edit town: Town, home: Home) -> Bool {
  claim result

  (i, now) = (Int(home), town.tick % 52)
  tallies = light_through(town, town.today())
  changes = changes_from_now(town, home, tallies)
  (smoke, scorch) = (changes.find(:smoking), changes.find(:scorched))
  if (smoke else now) < now or (scorch else now) < now { return false }

  var has_smoked = false
  for time in now..48 {
    invariant town.roofs[i] == fate(old town, home, tallies, time).0
    invariant town.had_break[i] == (time == now and old town.had_break[i])
    invariant has_smoked == ((smoke else time) < time)
    invariant if (scorch else time) < time { town.roofs[i].ticks_until_mended() > 48 - time }

    prove town.tick == sun.sunrise_on((old town).today()) + time
    prove town.light().tally.roofs[i] == tallies[time].roofs[i]
    was = town.roofs[i]
    _ = town.advance()
    prove town.roofs[i] == fate(old town, home, tallies, time + 1).0

    scorches = town.roofs[i].is_scorched() and not was.is_scorched()
    smokes = town.roofs[i].is_smoking() and not was.is_smoking()
    if scorches != (scorch == time) or (smokes and not has_smoked) != (smoke == time) {
      return false
    }

    has_smoked = has_smoked or smokes
  }

  true
}
