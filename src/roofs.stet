// How a roof heats, smokes, scorches and gets mended.
import server/store
import ./sun

pub const safe_light = 800
const ticks_to_smoke = 3
const ticks_of_warning = 12
const ticks_to_scorch = ticks_to_smoke + ticks_of_warning
const ticks_to_mend = sun.day_ticks

type HotTicks = Int where 0 <= it < ticks_to_scorch
type MendingTicks = Int where 0 <= it <= ticks_to_mend

pub type Roof {
  hot_ticks: HotTicks = 0,  // how many of the latest ticks in a row had too much light
  mending_left: MendingTicks = 0,
} where hot_ticks == 0 or mending_left == 0

pub Roof is store.Row, Equal

pub type Change = smoking | cooled | scorched | mended

pub fn Roof.new() -> Roof { Roof {} }

pub fn Roof.is_smoking(self) -> Bool { @hot_ticks >= ticks_to_smoke }

pub fn Roof.is_scorched(self) -> Bool { @mending_left > 0 }

// How many more ticks of too much light would scorch it.
pub fn Roof.ticks_left(self) -> Int { ticks_to_scorch - @hot_ticks }

// Passes one tick under this much light.
pub fn Roof.bask(edit self, light: Size) -> Change? {
  // Nothing happens to a roof without being reported.
  claim (result == :smoking) == (@is_smoking() and not (old self).is_smoking())
  claim (result == :scorched) == (@is_scorched() and not (old self).is_scorched())

  // One tick of safe light ends the danger.
  claim if light <= safe_light { not @is_smoking() and result != :scorched }

  if @is_scorched() {
    @mending_left -= 1
    return if @mending_left == 0 { :mended } else { none }
  }

  if light <= safe_light {
    was_smoking = @is_smoking()
    @hot_ticks = 0
    return if was_smoking { :cooled } else { none }
  }

  if @ticks_left() == 1 {
    self = Roof { mending_left: ticks_to_mend }
    return :scorched
  }

  @hot_ticks += 1
  if @hot_ticks == ticks_to_smoke { :smoking } else { none }
}

// The figures are spelled out, so that a slip in the constants above can't change the promise too.
spec fn was_fairly_warned(lights: [Size], changes: [Change?], at: Int) -> Bool {
  at >= 14
    and (every tick in at - 14..=at { lights[tick] > 800 })
    and changes[at - 12] == :smoking
    and every tick in at - 11..at { changes[tick] is none }
}

// What happens at each tick to a new roof, if it gets these amounts of light.
pub fn history(lights: [Size]) -> List<Change?> {
  claim result.size == lights.size

  // A roof scorches only in its fifteenth tick in a row of too much light. It began to smoke twelve
  // ticks before, and that warning was never taken back.
  claim every at in 0..lights.size {
    if result[at] == :scorched { was_fairly_warned(lights, result, at) }
  }

  var roof = Roof(), changes = List<Change?>()
  for now, light in lights {
    invariant changes.size == now and roof.hot_ticks <= now
    invariant every tick in now - roof.hot_ticks..now {
      lights[tick] > 800
        and changes[tick] == if tick == now - roof.hot_ticks + 2 { :smoking } else { none }
    }

    changes.push(roof.bask(light))
  }

  changes
}
