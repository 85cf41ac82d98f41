// Opens a town that was saved before there was weather, when every day had the sky of day 1.
//
// Such a town takes its own date's sky at once. But a break in a roof's light is recorded only at
// the next move, or as the tick ends, so the town may have been saved partway through one. If the
// new sky is brighter, that break would be lost and the roof could scorch, against rule 3 of
// NOTES.md. So any break is first recorded under the old sky.
part of state

// This has to be called before any player is served or the sun moves. It does nothing to any other
// town.
pub fn update_town_from_before_weather() {
  if database.state().town.predates_weather {
    database.change(rules.no_caller(), (state, _) => state.leave_old_sky())
  }
}

fn State.leave_old_sky(edit self) {
  spec was = old @town
  claim if was.predates_weather { leaves_old_sky_fairly(was, @town) } else { identical(@town, was) }

  same_time_on_day_1 = sun.sunrise_on(1) + sun.since_sunrise(@town.tick)
  if @town.predates_weather { @town.take_up_weather(same_time_on_day_1) }
}

// The saved rule for breaks allows this one change, which can't be made twice. As in
// change_rules.stet, the 52 ticks of a day are spelled out.
fn leaves_old_sky_fairly(before: Town, after: Town) -> Bool {
  same_time_on_day_1 = before.tick % 52
  before.predates_weather
    and not after.predates_weather
    and after.tick == before.tick
    and after.rig.mounts == before.rig.mounts
    and after.has_breaks_due_from(before, same_time_on_day_1)
}
