// The town at one moment, and how it changes. Nothing here waits, or reads a clock.
import server/store
import ./lenses { Lens }
import ./light { Light }
import ./names { Name }
import ./optics { Scene }
import ./rig { Action, Rig }
import ./sun { Tick }
import ./valley

pub type Town { pub readonly tick: Tick = 0, pub readonly rig: Rig = Rig() }

pub Town is store.Row

pub fn Town.new() -> Town { Town {} }

// The light as it would fall at that tick, with everything left where it is now.
pub fn Town.light_at(self, tick: Tick) -> Light {
  light.shine(Scene.of(valley.terrain + @rig.parts()), sun.at(tick))
}

pub fn Town.light(self) -> Light { @light_at(@tick) }

pub fn Town.handle_lens(edit self, who: Name, lens: Lens, action: Action) {
  @rig.apply(who, lens, action, @tick, false)
}

// Moves the sun on by one tick.
pub fn Town.advance(edit self) { @tick += 1 }
