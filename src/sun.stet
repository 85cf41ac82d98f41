// The time of day, and the rays that the sun sends over the ridge.
import ./geometry { degree, Heading, Point, Ray, yard }
import ./seasons { Day }

// Time passes in ticks, counted from the first sunrise. By day a tick is ten minutes, and the night
// is cut short.
pub type Tick = Size
pub const daylight_ticks = 48
pub const day_ticks = daylight_ticks + 4
pub const ticks_per_hour = 6
pub const sunrise_hour = 8

// A night belongs to the day before it.
pub fn day_of(tick: Tick) -> Day { tick / day_ticks + 1 }

pub fn sunrise_on(day: Day) -> Tick { (day - 1) * day_ticks }

// The time of day, as the number of ticks since that day's sunrise.
pub fn since_sunrise(tick: Tick) -> Size { tick % day_ticks }

pub fn is_night(tick: Tick) -> Bool { since_sunrise(tick) >= daylight_ticks }

pub fn clock(tick: Tick) -> Text {
  if is_night(tick) { return "night" }
  minutes = sunrise_hour * 60 + since_sunrise(tick) * 60 / ticks_per_hour
  "{(minutes / 60).zero_pad(2)}:{(minutes % 60).zero_pad(2)}"
}

// `heading` is also the sun's height above the horizon, and `power` is the light in each ray.
pub data Sun { heading: Heading, power: Size }

// The sun's height at sunrise and at noon, in degrees.
pub fn heights_on(day: Day) -> (Int, Int) {
  drop = seasons.sun_drop(day)
  (8 - drop, 15 - drop)
}

pub fn at(tick: Tick) -> Sun? {
  if is_night(tick) { return none }
  (day, time) = (day_of(tick), since_sunrise(tick))
  (low, high) = heights_on(day)
  Sun {
    heading: rise_and_fall(time, low * degree, high * degree),
    power: rise_and_fall(time, 50, 100) * seasons.weather_on(day).percent / 100,
  }
}

// A parabola that's `low` at sunrise and sunset, and `high` at noon.
fn rise_and_fall(time: Int, low: Int, high: Int) -> Int {
  noon = daylight_ticks / 2
  low + (high - low) * time * (daylight_ticks - time) / (noon * noon)
}

// The rays enter at the left edge, from just under the ridge's top to above the highest lens.
const lowest_ray = 24 * yard
const highest_ray = 58 * yard
const ray_spacing = yard / 4
const ray_count = (highest_ray - lowest_ray) / ray_spacing + 1

pub fn Sun.rays(self) -> List<Ray> {
  List.filled_by(ray_count, i => {
    Ray { from: Point { x: 0, y: lowest_ray + i * ray_spacing }, heading: @heading }
  })
}

expect [0, 1, 24, 47, 48, 51, 52].map(clock)
  == ["08:00", "08:10", "12:00", "15:50", "night", "night", "08:00"]

expect at(0) == Sun { heading: 80, power: 50 } and at(24) == Sun { heading: 150, power: 100 }
expect at(48) is none and day_of(51) == 1 and day_of(52) == 2

// A clear sky's 54 is rounded down before the haze takes its share, and again afterward.
expect at(sunrise_on(2) + 1) == Sun { heading: 75, power: 37 }
expect at(sunrise_on(7) + 24) == Sun { heading: 90, power: 70 }
expect at(sunrise_on(13)) == Sun { heading: 80, power: 70 }
