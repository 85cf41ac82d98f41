// The calendar: which winter a day is in, and what its sky is like.

// Days and winters are both numbered from 1, and day numbers keep counting across winters.
pub type Day = Int where it >= 1
pub const winter_days = 12

// How many days players can plan for, beginning with today.
pub const days_foreseen = 7

pub fn winter_of(day: Day) -> Int { (day - 1) / winter_days + 1 }

pub fn day_in_winter(day: Day) -> Int { (day - 1) % winter_days + 1 }

const degrees_lower = [0, 1, 2, 3, 4, 5, 6, 5, 4, 3, 2, 1]

// How many degrees lower the sun stands than on a winter's first day.
pub fn sun_drop(day: Day) -> Int { degrees_lower[day_in_winter(day) - 1] }

// `percent` is how much of a clear day's light each ray has.
pub table Weather | percent: Int {
  clear           | 100
  hazy            | 70
  frosty          | 140
  cloudy          | 50
}

const weather_cycle: List<Weather> = [:clear, :hazy, :frosty, :hazy, :cloudy]

pub fn weather_on(day: Day) -> Weather { weather_cycle[(day - 1) % weather_cycle.size] }

expect [1, 12, 13, 24, 25].map(day => (winter_of(day), day_in_winter(day)))
  == [(1, 1), (1, 12), (2, 1), (2, 12), (3, 1)]

expect List.filled_by(14, i => sun_drop(i + 1)) == [0, 1, 2, 3, 4, 5, 6, 5, 4, 3, 2, 1, 0, 1]

expect List.filled_by(7, i => weather_on(i + 10))
  == [:cloudy, :clear, :hazy, :frosty, :hazy, :cloudy, :clear]
