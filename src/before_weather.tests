import ./rig { Pose }
import ./town { backdate }

test "a town from before there was weather keeps a break that a roof was having, and gains none" {
  var state = State.new()
  state.join("ann", [1; 32])
  for _ in 0..2 * sun.day_ticks + 9 { state.advance() }
  state.handle_lens("ann", :k, :mount(Pose { tower: 2, height: 28, tilt: 40 }))
  for _ in 0..14 { state.advance() }

  // Both tilts are too much on this frosty day, but 44 was safe under the old sky.
  (tilt, outcome) = each((44, roofs.Change.cooled), (43, roofs.Change.scorched))
  state.handle_lens("ann", :k, :tilt(tilt))
  backdate(edit state.town)
  expect broken_by(state, (edit it) => it.leave_old_sky()) is none

  state.leave_old_sky()
  expect state.town.advance() == [:roof(:moss, outcome)] and not state.town.predates_weather
}
