// The town at one moment, and how it changes. Nothing here waits, or reads a clock.
part promises/roofs_and_hoods

import server/store
import ./gardens { Garden }
import ./homes { Home, home_count }
import ./larder { Larder, Meal }
import ./lenses { Lens }
import ./light { Light, Tally }
import ./names { Name }
import ./optics { Scene }
import ./rig { Action, Rig }
import ./roofs { Roof }
import ./seasons { Day }
import ./sun { Tick }
import ./valley

pub type Town {
  pub readonly tick: Tick = 0,
  pub readonly rig: Rig = Rig(),
  pub readonly roofs: [Roof; home_count] = [Roof(); home_count],
  pub readonly gardens: [Garden; home_count] = [Garden {}; home_count],
  pub readonly baskets_today: Size = 0,
  pub readonly best_day: Size = 0,  // the most baskets of any day that has ended
  pub readonly larder: Larder = Larder(),
  has_feasted_today: Bool = false,

  // Whether each roof was hot when this tick began, and has had safe light at some moment since.
  pub readonly had_break: [Bool; home_count] = [false; home_count],

  // Only a town that was saved without this field has the default. See before_weather.stet.
  pub readonly predates_weather: Bool = true,
}
  // Only the passing of time changes a roof.
  claim every method except [advance] { @roofs == old @roofs }

pub Town is store.Row

pub type Event =
  | roof(Home, roofs.Change)
  | harvest(Home, helpers: List<Name>)  // They keep the lenses that were lighting the garden.
  | feast                               // All the gardens thrive at once, and no roof smokes.
  | sunset(baskets: Size, earlier_best: Size)
  | supper(Meal)
  | winter_ends
  | outlook  // for tomorrow
  | sunrise
  | winter_begins

pub fn Town.new() -> Town { Town { predates_weather: false } }

pub fn Town.today(self) -> Day { sun.day_of(@tick) }

// The light as it would fall at that tick, with everything left where it is now.
pub fn Town.light_at(self, tick: Tick) -> Light {
  // It's that tick's sun, on a scene that has all of the terrain and every mounted lens.
  claim result.scene.is_made_of(valley.terrain + @rig.parts())
  claim identical(result, light.shine(result.scene, sun.at(tick)))

  // None of it goes through a lens that's hooded, or on the heap.
  claim every lens: Lens {
    if result.goes_through(lens) { @rig.mounts[Int(lens)]?.is_hooded == false }
  }

  prove every part in valley.terrain { part.1 is not :lens(_) }
  prove every part in @rig.parts() {
    if part.1 is :lens(glass) { @rig.mounts[Int(glass.lens)]?.is_hooded == false }
  }

  scene = Scene.of(valley.terrain + @rig.parts())
  prove every surface in scene.surfaces {
    if surface is :lens(glass) { @rig.mounts[Int(glass.lens)]?.is_hooded == false }
  }

  light.shine(scene, sun.at(tick))
}

pub fn Town.light(self) -> Light {
  claim identical(result, @light_at(@tick))

  @light_at(@tick)
}

// Whether light that goes through the lens is falling on a roof that's smoking.
pub spec fn Town.burns_a_roof(self, light: Light, lens: Lens) -> Bool {
  any home: Home {
    @roofs[Int(home)].is_smoking() and light.lights_roof(lens, home)
  }
}

// Returns whether the action was a rescue, whose hood is now tied on.
pub fn Town.handle_lens(edit self, who: Name, lens: Lens, action: Action) -> ignorable Bool {
  spec before = old @rig.mounts[Int(lens)]
  spec was_burning = (old self).burns_a_roof((old self).light(), lens)
  claim identical(self, Town { ..old self, rig: @rig, had_break: @had_break })
  claim if fails { identical(self, old self) }
  claim every i in 0..lenses.lens_count {
    if i != Int(lens) { @rig.mounts[i] == old @rig.mounts[i] }
  }

  claim if succeeds {
    rig.is_as_asked(before, @rig.mounts[Int(lens)], who, action, @tick, was_burning)
  }

  // Someone else's lens can be hooded exactly when it's burning a roof, and that's all.
  claim succeeds
    == if rig.is_anothers(before, who, @tick) {
      action is :hood and was_burning
    } else {
      (old @rig).is_possible(who, lens, action, @tick)
    }

  // A hooded lens burns nothing, so hooding it again neither lengthens nor shortens its tie.
  claim if before is some(was) and was.is_hooded and @rig.mounts[Int(lens)] is some(mount) {
    mount.tied_until == was.tied_until
  }

  // A keeper can always take off a hood that isn't tied.
  claim if action is :unhood and before is some(was) and was.keeper == who {
    succeeds == (@tick >= was.tied_until)
  }

  claim if succeeds { @has_breaks_due_from(old self, @tick) }

  // This is the light from before the move. The next move or the tick's end sees what it leaves.
  tally = @light().tally
  is_rescue = @rig.apply(who, lens, action, @tick, @is_burning(lens))
  @record_breaks(tally)
  is_rescue
}

// Only before_weather.stet calls this, and it says why.
pub fn Town.take_up_weather(edit self, old_sun: Tick) {
  claim identical(self, Town { ..old self, had_break: @had_break, predates_weather: false })
  claim @has_breaks_due_from(old self, old_sun)

  @record_breaks(@light_at(old_sun).tally)
  @predates_weather = false
}

fn Town.record_breaks(edit self, tally: Tally) {
  for i, roof in @roofs {
    if roof.is_hot() and tally.roofs[i] <= roofs.safe_light { @had_break[i] = true }
  }
}

// The rule for breaks, to which every saved move is held: those of `before` stand, and there's one
// for each hot roof whose light was safe there, under that tick's sun.
pub fn Town.has_breaks_due_from(self, before: Town, tick: Tick) -> Bool {
  tally = before.light_at(tick).tally
  every i in 0..home_count {
    @had_break[i] == (before.had_break[i] or (before.roofs[i].is_hot() and tally.roofs[i] <= 800))
  }
}

pub fn Town.smoking_homes(self) -> List<Home> {
  claim every home: Home { result.has(home) == @roofs[Int(home)].is_smoking() }

  Home.all.filter(home => @roofs[Int(home)].is_smoking())
}

// Whether any of the lens's light falls on a smoking roof, directly or through other lenses.
pub fn Town.is_burning(self, lens: Lens) -> Bool {
  claim result == @burns_a_roof(@light(), lens)
  claim if result { @rig.mounts[Int(lens)]?.is_hooded == false }

  beam = @light().beam_of(lens)
  @smoking_homes().any(home => beam.tally.roofs[Int(home)] > 0)
}

spec fn baskets_in(events: [Event]) -> Int { events.count(event => event is :harvest(_, _)) }

// Lets the light that's falling now do its work, and moves the sun on by one tick.
pub fn Town.advance(edit self) -> List<Event> {
  claim @tick == old @tick + 1 and identical(@rig, old @rig)
  claim result.size <= 17  // so that one tick's news can't crowd out its own warnings

  // Each roof gets the light that falls on it, unless it has had a break.
  claim every i in 0..home_count {
    counted = if old @had_break[i] { 0 } else { (old self).light().tally.roofs[i] }
    roofs.is_fair_step(old @roofs[i], counted, @roofs[i]) and not @had_break[i]
  }

  // The town hears of any that begins to smoke.
  claim every i in 0..home_count {
    if @roofs[i].is_smoking() and not old @roofs[i].is_smoking() {
      result.has(:roof(Home.all[i], :smoking))
    }
  }

  // Each basket that the town hears of goes into the larder, and only supper takes any out.
  claim larder.is_fair_step(old @larder, old @tick, baskets_in(result), @larder)
  claim @baskets_today == if @tick % 52 == 0 { 0 } else { old @baskets_today + baskets_in(result) }

  light = @light()
  var events = List<Event>()
  for i, home in Home.all {
    invariant baskets_in(events) == 0

    heat = if @had_break[i] { 0 } else { light.tally.roofs[i] }
    if @roofs[i].bask(heat) is some(change) { events.push(:roof(home, change)) }
  }

  prove baskets_in(events) == 0
  @had_break = [false; home_count]
  if not sun.is_night(@tick) { events += @grow_gardens(light) }
  prove @larder.picked == old @larder.picked + baskets_in(events)
  prove @baskets_today == old @baskets_today + baskets_in(events)
  events + @move_sun()
}

fn Town.grow_gardens(edit self, light: Light) -> List<Event> {
  claim @baskets_today == old @baskets_today + baskets_in(result)
  claim @larder.picked == old @larder.picked + baskets_in(result)
  claim @larder.eaten == old @larder.eaten and @larder.supper == old @larder.supper
  claim @larder.hungry_nights == old @larder.hungry_nights

  var events = List<Event>()
  for i, home in Home.all {
    if @roofs[i].is_scorched() {
      @gardens[i] = Garden {}  // The thatchers trample it.
    } else if @gardens[i].grow(light.tally.gardens[i]) {
      @baskets_today += 1
      @larder.add_basket()
      events.push(:harvest(home, @keepers_lighting(light, home)))
    }
  }

  all_is_well = Home.all.all(home => @is_thriving(light, home)) and @smoking_homes().is_empty()
  if all_is_well and not @has_feasted_today {
    @has_feasted_today = true
    events.push(:feast)
  }

  events
}

pub fn Town.is_thriving(self, light: Light, home: Home) -> Bool {
  not @roofs[Int(home)].is_scorched()
    and gardens.health_in(light.tally.gardens[Int(home)]) is :thriving
}

fn Town.keepers_lighting(self, light: Light, home: Home) -> List<Name> {
  var keepers = List<Name>()
  for lens in light.lenses_where(tally => tally.gardens[Int(home)] > 0) {
    keepers.push_unique(@rig.mount_of(lens)?.keeper else panic("a lens that shines is mounted"))
  }

  keepers
}

fn Town.move_sun(edit self) -> List<Event> {
  claim baskets_in(result) == 0 and larder.is_fair_step(old @larder, old @tick, 0, @larder)

  was_night = sun.is_night(@tick)
  @tick += 1
  if sun.is_night(@tick) == was_night { return [] }
  if was_night { @begin_day() } else { @end_day() }
}

fn Town.begin_day(edit self) -> List<Event> {
  @baskets_today = 0
  @has_feasted_today = false
  if seasons.day_in_winter(@today()) != 1 { return [:sunrise] }

  @larder.begin_winter()
  [:sunrise, :winter_begins]
}

fn Town.end_day(edit self) -> List<Event> {
  earlier_best = replace(edit @best_day, max(@best_day, @baskets_today))
  meal = @larder.serve_supper()
  var events: List<Event> = [:sunset(@baskets_today, earlier_best), :supper(meal)]
  if seasons.day_in_winter(@today()) == seasons.winter_days { events.push(:winter_ends) }
  events + [:outlook]
}
