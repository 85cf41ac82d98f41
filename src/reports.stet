// Describes the town in words and figures.
import unicode
import ./forecast
import ./gardens
import ./geometry { degree, Heading }
import ./homes { Home }
import ./larder { baskets_stored }
import ./lenses { Lens }
import ./light { Beam, Light, Tally }
import ./names { Name }
import ./optics { Surface }
import ./picture
import ./rig { Action, Pose }
import ./roofs { Roof }
import ./seasons { Day }
import ./sun { Tick }
import ./town { Event, Town }

pub fn date(tick: Tick) -> Text { "Day {sun.day_of(tick)}, {sun.clock(tick)}" }

pub fn view(town: Town) -> Text {
  light = town.light()
  tally = light.tally
  baskets = "Baskets today: {town.baskets_today}. Best day: {town.best_day}."
  sky = seasons.weather_on(town.today())
  [
    "{date(town.tick)}. {baskets} Larder: {town.larder.baskets()}. Sky: {sky.name}.",
    picture.draw(town, light),
    under_homes("garden", i => garden_state(town, tally, i)),
    under_homes("  light", i => "{tally.gardens[i]}"),
    under_homes("  grown", i => "{town.gardens[i].grown}%"),
    under_homes("roof", i => roof_state(town.roofs[i], tally.roofs[i])),
    under_homes("  light", i => "{tally.roofs[i]}"),
  ].join("\n")
}

// A line with a cell under each home of the picture.
fn under_homes(label: Str, cell: fn(Int) -> Text) -> Text {
  var line: Text = label
  for i, home in Home.all { line = line.pad_end(picture.name_column(home)) + cell(i) }
  line
}

fn garden_state(town: Town, tally: Tally, i: Int) -> Text {
  if town.roofs[i].is_scorched() { return "trampled" }
  if sun.is_night(town.tick) { return "asleep" }
  health = gardens.health_in(tally.gardens[i])
  if health is :thriving { "THRIVING" } else { health.name }
}

fn roof_state(roof: Roof, light: Size) -> Text {
  if roof.is_scorched() { return "scorched" }
  if roof.is_smoking() { return "SMOKES {roof.ticks_left()}" }
  if light > roofs.safe_light { "hot" } else { "cool" }
}

pub fn light_account(tick: Tick, tally: Tally) -> Text {
  """
    {date(tick)}. Light entered: {tally.entered}
      delivered: {tally.delivered()} to gardens
      absorbed: {tally.absorbed()} (roofs {tally.roofs.sum()}, lenses {tally.glass}, stone {tally.stone})
      lost: {tally.lost}
    """
}

pub fn almanac(town: Town) -> Text {
  (today, larder) = (town.today(), town.larder)
  day = "day {seasons.day_in_winter(today)} of {seasons.winter_days}"
  suppers = "Supper: {larder.supper}. Hungry nights: {larder.hungry_nights}."
  account = "{baskets_stored} stored, {larder.picked} picked, {larder.eaten} eaten"
  skies = List.filled_by(seasons.days_foreseen, ahead => sky_on(today + ahead))
  """
    Winter {seasons.winter_of(today)}, {day}. {suppers}
    Larder: {larder.baskets()} ({account}).
    {skies.join("\n")}
    """
}

fn sky_on(day: Day) -> Text {
  (low, high) = sun.heights_on(day)
  "Day {day}: {seasons.weather_on(day).name}, sun {low} to {high} degrees."
}

// ## Events

// Whether a line of news warns that this home's roof is smoking.
pub fn is_warning(text: Str, home: Home) -> Bool {
  text.starts_with("WARNING: the {home.title} roof is smoking")
}

// `town` is as the event left it.
pub fn event(town: Town, happened: Event) -> Text {
  claim if happened is :roof(home, :smoking) { is_warning(result, home) }

  winter = seasons.winter_of(town.today())
  match happened {
    :roof(home, :smoking) => warning(town, home)
    :roof(home, :cooled) => "The {home.title} roof has stopped smoking."
    :roof(home, :scorched) => "The {home.title} roof is SCORCHED. It will take a day to mend."
    :roof(home, :mended) => "The {home.title} roof is mended."
    :harvest(home, helpers) => {
      "The {home.title} garden gives a basket of {home.crop}, thanks to {in_words(helpers, "nobody")}."
    }
    :feast => "All six gardens are thriving at once! The town will feast tonight."
    :sunset(baskets, earlier_best) => {
      verdict = if baskets > earlier_best { ", its best day yet!" } else { "." }
      "The sun sets. The town picked {in_baskets(baskets)}{verdict}"
    }
    :supper(:full(eaten, left)) => "Supper takes {in_baskets(eaten)}, and leaves {left}."
    :supper(:hungry(short)) => "The town goes hungry, {in_baskets(short)} short."
    :winter_ends => "Winter {winter} is over. Hungry nights: {town.larder.hungry_nights}."
    :outlook => outlook(town)
    :sunrise => "The sun rises behind the ridge."
    :winter_begins => "Winter {winter} begins. Supper is {in_baskets(town.larder.supper)}."
  }
}

fn outlook(town: Town) -> Text {
  tomorrow = town.today() + 1
  weather = "Tomorrow will be {seasons.weather_on(tomorrow).name}."
  titles = forecast.smoke_expected(town, tomorrow).map(home => copy home.title)
  if titles.is_empty() { return weather }
  "{weather} As the lenses stand, expect smoke at {in_words(titles, "")}."
}

fn in_baskets(count: Size) -> Text { count.with_noun("basket", "baskets") }

// The warnings that still stand, for a player who may not have heard them.
pub fn standing_warnings(town: Town) -> List<Text> {
  claim every home: Home {
    if town.roofs[Int(home)].is_smoking() {
      any text in result { is_warning(text, home) }
    }
  }

  town.smoking_homes().map(home => warning(town, home))
}

fn warning(town: Town, home: Home) -> Text {
  claim is_warning(result, home)

  culprits = town.light().lenses_where(tally => tally.roofs[Int(home)] > 0)
  cause = match culprits.map(lens => lens.letter()) {
    [] => ""
    letters => " Anyone may hood lens {letters.join(" or ")}."
  }

  time_left = town.roofs[Int(home)].ticks_left().with_noun("tick", "ticks")
  "WARNING: the {home.title} roof is smoking, and may scorch in {time_left}.{cause}"
}

// ## Lenses

pub fn action(who: Name, lens: Lens, taken: Action) -> Text {
  claim result.starts_with("{who} ")

  it = "lens {lens.letter()}"
  match taken {
    :mount(pose) => "{who} mounts {it} {on_tower(pose)}."
    :slide(height) => "{who} slides {it} to {height}."
    :tilt(tilt) => "{who} tilts {it} to {tilt}."
    :hood => "{who} hoods {it}."
    :unhood => "{who} unhoods {it}."
    :unmount => "{who} puts {it} back on the heap."
    :restore(none) => "{who} undoes a move. Lens {lens.letter()} is on the heap."
    :restore(some(setting)) => {
      hood = if setting.is_hooded { ", and hooded" } else { "" }
      "{who} undoes a move. Lens {lens.letter()} is {on_tower(setting.pose)}{hood}."
    }
  }
}

fn on_tower(pose: Pose) -> Text {
  "on tower {pose.tower}, {pose.height} up, tilted {pose.tilt}"
}

// Finishes a sentence that begins with the lens.
pub fn lens_state(town: Town, light: Light, lens: Lens) -> Text {
  mount = town.rig.mount_of(lens) else return "is on the heap"
  if mount.tie_left(town.tick) is some(ticks) {
    return "is hooded, and tied for {ticks.with_noun("more tick", "more ticks")}"
  }

  if mount.is_hooded { return "is hooded" }
  if sun.is_night(town.tick) { return "is waiting for the sun" }

  beam = light.beam_of(lens)
  if beam.tally.entered == 0 { return "catches no light" }
  "catches {beam.tally.entered} and feeds {in_words(places_fed(beam), "nothing")}"
}

fn places_fed(beam: Beam) -> List<Text> {
  var places = beam.later_lenses.map(lens => "lens {lens.letter()}")
  for i, home in Home.all {
    (garden, roof) = (beam.tally.gardens[i], beam.tally.roofs[i])
    if garden > 0 { places.push("{home.title} garden {garden}") }
    if roof > 0 { places.push("{home.title} roof {roof}") }
  }

  places
}

fn in_words(items: [Text], if_empty: Str) -> Text {
  match items {
    [] => if_empty
    [only] => only
    else => "{items[..items.size - 1].join(", ")} and {items[items.size - 1]}"
  }
}

pub fn lens_list(town: Town) -> Text {
  light = town.light()
  var rows: List<List<Text>> = [
    ["", "LENS", "WIDTH", "EFFECT", "TOWER", "HEIGHT", "TILT", "KEEPER"],
  ]
  var states = List<Text>()
  for lens in Lens.all {
    about: List<Text> = [lens.letter(), lens.title, "{lens.width}", lens.effect()]
    mount = town.rig.mount_of(lens) else {
      rows.push(about + ["heap"])
      continue
    }

    keeper = if mount.is_abandoned(town.tick) { "{mount.keeper} (free)" } else { mount.keeper }
    rows.push(about + ["{mount.pose.tower}", "{mount.pose.height}", "{mount.pose.tilt}", keeper])
    states.push("{lens.letter()} {lens_state(town, light, lens)}.")
  }

  ([unicode.format_table(rows, []).trim_end()] + states).join("\n")
}

// ## Rays

// Tells the story of the middle one of the rays that reach a lens.
pub fn ray_through(town: Town, lens: Lens) -> Text {
  light = town.light()
  paths = light.paths.filter(path => path.any(leg => light.scene.lens_ending(leg) == lens))
  path =
    paths.get(paths.size / 2) else return "Lens {lens.letter()} {lens_state(town, light, lens)}."

  var lines: List<Text> = [
    "One of {paths.size.with_noun("ray", "rays")} through lens {lens.letter()}:",
  ]
  for leg in path {
    ending = fate(light.scene.end_of(leg))
    lines.push("  {leg.power} light, heading {in_degrees(leg.ray.heading)}, {ending}")
  }

  lines.join("\n")
}

fn in_degrees(heading: Heading) -> Text {
  is_up = heading > 180 * degree
  angle = if is_up { 360 * degree - heading } else { heading }
  "{angle / degree}.{angle % degree} degrees {if is_up { "up" } else { "down" }}"
}

fn fate(end: Surface?) -> Text {
  match (end else return "leaves the valley") {
    :lens(glass) => "meets lens {glass.lens.letter()}"
    :hood(lens) => "ends on the hood of lens {lens.letter()}"
    :garden(home) => "ends in the {home.title} garden"
    :roof(home) => "ends on the {home.title} roof"
    :wall(home) => "ends on the {home.title} wall"
    :ridge => "ends on the ridge"
    :ground => "ends on bare ground"
  }
}
