// The town at one moment, and how it changes. Nothing here waits, or reads a clock.
import server/store
import ./light { Light }
import ./optics { Scene }
import ./sun { Tick }
import ./valley

pub type Town { pub readonly tick: Tick = 0 }

pub Town is store.Row

pub fn Town.new() -> Town { Town {} }

// The light as it would fall at that tick, with everything left where it is now.
pub fn Town.light_at(self, tick: Tick) -> Light {
  light.shine(Scene.of(valley.terrain), sun.at(tick))
}

pub fn Town.light(self) -> Light { @light_at(@tick) }

// Moves the sun on by one tick.
pub fn Town.advance(edit self) { @tick += 1 }
