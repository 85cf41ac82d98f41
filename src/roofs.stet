// How a roof heats, smokes, scorches and gets mended.
import server/store
import ./sun

pub const safe_light = 800
const ticks_to_smoke = 3
const ticks_of_warning = 12
const ticks_to_scorch = ticks_to_smoke + ticks_of_warning
const ticks_to_mend = sun.day_ticks

type HotTicks = Int where 0 <= it < ticks_to_scorch
type MendingTicks = Int where 0 <= it <= ticks_to_mend

pub type Roof {
  hot_ticks: HotTicks = 0,  // how many of the latest ticks in a row had too much light
  mending_left: MendingTicks = 0,
} where hot_ticks == 0 or mending_left == 0

pub Roof is store.Row, Equal

pub type Change = smoking | cooled | scorched | mended

pub fn Roof.new() -> Roof { Roof {} }

pub fn Roof.is_hot(self) -> Bool { @hot_ticks > 0 }

pub fn Roof.is_smoking(self) -> Bool { @hot_ticks >= ticks_to_smoke }

pub fn Roof.is_scorched(self) -> Bool { @mending_left > 0 }

pub fn Roof.ticks_until_mended(self) -> Int { @mending_left }

// How many more ticks of too much light would scorch it.
pub fn Roof.ticks_left(self) -> Int { ticks_to_scorch - @hot_ticks }

// The rule for one tick, to which `bask` and every saved change are held. Its figures are spelled
// out, so that a slip in the constants above can't change it too.
pub fn is_fair_step(before: Roof, light: Size, after: Roof) -> Bool {
  counts = (after.hot_ticks, after.mending_left)
  if before.mending_left > 0 { return counts == (0, before.mending_left - 1) }
  if light <= 800 { return counts == (0, 0) }
  if before.hot_ticks == 14 { counts == (0, 52) } else { counts == (before.hot_ticks + 1, 0) }
}

// Passes one tick under this much light.
pub fn Roof.bask(edit self, light: Size) -> Change? {
  claim is_fair_step(old self, light, self)

  // Nothing happens to a roof without being reported.
  claim (result == :smoking) == (@is_smoking() and not (old self).is_smoking())
  claim (result == :scorched) == (@is_scorched() and not (old self).is_scorched())
  claim (result == :cooled)
    == ((old self).is_smoking() and not @is_smoking() and not @is_scorched())
  claim (result == :mended) == ((old self).is_scorched() and not @is_scorched())

  // One tick of safe light ends the danger.
  claim if light <= safe_light { not @is_smoking() and result != :scorched }

  if @is_scorched() {
    @mending_left -= 1
    return if @mending_left == 0 { :mended } else { none }
  }

  if light <= safe_light {
    was_smoking = @is_smoking()
    @hot_ticks = 0
    return if was_smoking { :cooled } else { none }
  }

  if @ticks_left() == 1 {
    self = Roof { mending_left: ticks_to_mend }
    return :scorched
  }

  @hot_ticks += 1
  if @hot_ticks == ticks_to_smoke { :smoking } else { none }
}

// The figures are spelled out, so that a slip in the constants above can't change the promise too.
spec fn was_fairly_warned(lights: [Size], changes: [Change?], at: Int) -> Bool {
  at >= 14
    and (every tick in at - 14..=at { lights[tick] > 800 })
    and changes[at - 12] == :smoking
    and every tick in at - 11..at { changes[tick] is none }
}

// Whether that tick and the two before it all have too much light.
pub spec fn has_hot_spell(lights: [Size], at: Int) -> Bool {
  2 <= at < lights.size and lights[at - 2] > 800 and lights[at - 1] > 800 and lights[at] > 800
}

// What happens at each tick to a new roof, if it gets these amounts of light.
pub fn history(lights: [Size]) -> List<Change?> {
  claim result.size == lights.size

  // A roof scorches only in its fifteenth tick in a row of too much light. It began to smoke twelve
  // ticks before, and that warning was never taken back.
  claim every at in 0..lights.size {
    if result[at] == :scorched { was_fairly_warned(lights, result, at) }
  }

  // It smokes at some time exactly if it has three such ticks in a row.
  claim result.has(:smoking) == any at in 0..lights.size { has_hot_spell(lights, at) }

  var roof = Roof(), changes = List<Change?>()
  for now, light in lights {
    invariant changes.size == now and roof.hot_ticks <= now
    invariant every tick in now - roof.hot_ticks..now {
      lights[tick] > 800
        and changes[tick] == if tick == now - roof.hot_ticks + 2 { :smoking } else { none }
    }

    // Until the first smoke, the roof has counted every hot tick since its last safe one.
    invariant changes.has(:smoking)
      or (not roof.is_smoking()
        and not roof.is_scorched()
        and (now == roof.hot_ticks or lights[now - roof.hot_ticks - 1] <= 800))

    changes.push(roof.bask(light))
  }

  changes
}

// ## What the rule for one tick means over time

// Whether `life` is a new roof, and then that roof after each tick under these amounts of light.
spec fn is_life(life: [Roof], lights: [Size]) -> Bool {
  life.size == lights.size + 1
    and life[0] == Roof()
    and every tick, light in lights { is_fair_step(life[tick], light, life[tick + 1]) }
}

// A roof scorches only in its fifteenth tick in a row of too much light. It began to smoke twelve
// ticks before, and has smoked ever since.
pub proof fn scorching_follows_a_warning(life: [Roof], lights: [Size], at: Size) {
  require is_life(life, lights), at < lights.size
  require not life[at].is_scorched(), life[at + 1].is_scorched()

  claim at >= 14 and every tick in at - 14..=at { lights[tick] > 800 }
  claim at >= 14
    and not life[at - 12].is_smoking()
    and every tick in at - 11..=at { life[tick].is_smoking() }

  hot_ticks_count_back(life, lights, at)
}

// A roof that stays too hot, and hasn't scorched, is smoking after three ticks and can't last
// fifteen.
pub proof fn heat_smokes_and_scorches(life: [Roof], lights: [Size], from: Size, to: Size) {
  require is_life(life, lights), from <= to <= lights.size
  require every tick in from..to { lights[tick] > 800 }
  require every tick in from..=to { not life[tick].is_scorched() }

  claim life[to].hot_ticks == life[from].hot_ticks + to - from
  claim if to - from >= 3 { life[to].is_smoking() }
  claim to - from < 15

  if from < to { heat_smokes_and_scorches(life, lights, from, to - 1) }
}

proof fn hot_ticks_count_back(life: [Roof], lights: [Size], now: Size) {
  require is_life(life, lights), now <= lights.size

  claim life[now].hot_ticks <= now and every tick in now - life[now].hot_ticks..now {
    lights[tick] > 800 and life[tick].hot_ticks == life[now].hot_ticks - (now - tick)
  }

  if now > 0 { hot_ticks_count_back(life, lights, now - 1) }
}
