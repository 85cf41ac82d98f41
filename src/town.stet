// The town at one moment, and how it changes. Nothing here waits, or reads a clock.
import server/store
import ./homes { Home, home_count }
import ./lenses { Lens }
import ./light { Light }
import ./names { Name }
import ./optics { Scene }
import ./rig { Action, Rig }
import ./roofs { Roof }
import ./sun { Tick }
import ./valley

pub type Town {
  pub readonly tick: Tick = 0,
  pub readonly rig: Rig = Rig(),
  pub readonly roofs: [Roof; home_count] = [Roof(); home_count],
}

pub Town is store.Row

pub type Event = roof(Home, roofs.Change)

pub fn Town.new() -> Town { Town {} }

// The light as it would fall at that tick, with everything left where it is now.
pub fn Town.light_at(self, tick: Tick) -> Light {
  light.shine(Scene.of(valley.terrain + @rig.parts()), sun.at(tick))
}

pub fn Town.light(self) -> Light { @light_at(@tick) }

pub fn Town.handle_lens(edit self, who: Name, lens: Lens, action: Action) {
  @rig.apply(who, lens, action, @tick, @is_burning(lens))
}

pub fn Town.smoking_homes(self) -> List<Home> {
  Home.all.filter(home => @roofs[Int(home)].is_smoking())
}

// Whether any of the lens's light falls on a smoking roof, directly or through other lenses.
fn Town.is_burning(self, lens: Lens) -> Bool {
  beam = @light().beam_of(lens)
  @smoking_homes().any(home => beam.tally.roofs[Int(home)] > 0)
}

fn basked(take roof: Roof, light: Size) -> Roof {
  _ = roof.bask(light)
  roof
}

// Lets the light that's falling now do its work, and moves the sun on by one tick.
pub fn Town.advance(edit self) -> List<Event> {
  // Each roof gets the light that falls on it, and the town hears of any that begins to smoke.
  claim every i in 0..home_count {
    @roofs[i] == basked(old @roofs[i], (old self).light().tally.roofs[i])
  }

  claim every i in 0..home_count {
    if @roofs[i].is_smoking() and not old @roofs[i].is_smoking() {
      result.has(:roof(Home.all[i], :smoking))
    }
  }

  tally = @light().tally
  var events = List<Event>()
  for i, home in Home.all {
    if @roofs[i].bask(tally.roofs[i]) is some(change) { events.push(:roof(home, change)) }
  }

  @tick += 1
  events
}
