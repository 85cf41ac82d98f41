// The town's food for one winter.
import server/store
import ./sun { Tick }

pub const baskets_stored = 12

// The counts are this winter's, and `supper` is how many baskets the town needs each night.
pub type Larder {
  pub readonly picked: Size = 0,
  pub readonly eaten: Size = 0,
  pub readonly hungry_nights: Size = 0,
  pub readonly supper: Size = 4,
}
  // The town never eats more than it has.
  claim @eaten <= 12 + @picked

pub Larder is store.Row, Equal

pub type Meal = full(eaten: Size, left: Size) | hungry(short: Size)

pub fn Larder.new() -> Larder { Larder {} }

pub fn Larder.baskets(self) -> Size {
  claim result == 12 + @picked - @eaten

  baskets_stored + @picked - @eaten
}

// The rule for a tick in which this many baskets are picked, to which every saved change is held.
// Its figures are spelled out, so that a slip in a constant can't change it too. A day is 52 ticks,
// and the sun sets as the 48th ends.
pub fn is_fair_step(before: Larder, tick: Tick, baskets: Int, after: Larder) -> Bool {
  counts = (after.picked, after.eaten, after.hungry_nights, after.supper)
  if (tick + 1) % (12 * 52) == 0 {
    return counts == (0, 0, 0, before.supper + if before.hungry_nights == 0 { 1 } else { 0 })
  }

  picked = before.picked + baskets
  if (tick + 1) % 52 != 48 {
    counts == (picked, before.eaten, before.hungry_nights, before.supper)
  } else if before.eaten + before.supper <= 12 + picked {
    counts == (picked, before.eaten + before.supper, before.hungry_nights, before.supper)
  } else {
    counts == (picked, 12 + picked, before.hungry_nights + 1, before.supper)
  }
}

pub fn Larder.add_basket(edit self) { @picked += 1 }

pub fn Larder.serve_supper(edit self) -> Meal {
  // The town never goes hungry with food in the larder, and is told truly what it ate or lacked.
  spec held = (old self).baskets()
  claim match result {
    :full(eaten, left) => eaten == @supper and left == held - eaten and @baskets() == left
    :hungry(short) => short > 0 and held + short == @supper and @baskets() == 0
  }

  served = min(@supper, @baskets())
  @eaten += served
  if served == @supper { return :full(served, @baskets()) }

  @hungry_nights += 1
  :hungry(@supper - served)
}

pub fn Larder.begin_winter(edit self) {
  self = Larder { supper: if @hungry_nights == 0 { @supper + 1 } else { @supper } }
}

test "the last basket makes a full supper, and anything less a hungry night" {
  var larder = Larder()
  for left in [8, 4, 0] { expect larder.serve_supper() == :full(4, left) }
  expect larder.hungry_nights == 0

  for _ in 0..3 { larder.add_basket() }
  expect larder.serve_supper() == :hungry(1) and larder.serve_supper() == :hungry(4)
  expect larder == Larder { picked: 3, eaten: 15, hungry_nights: 2 }
}

test "a winter begins with twelve baskets, and a bigger supper unless the last had a hungry night" {
  (hungry_nights, supper) = each((0, 7), (1, 6), (12, 6))
  var larder = Larder { picked: 50, eaten: 20, hungry_nights, supper: 6 }
  larder.begin_winter()
  expect larder == Larder { supper } and larder.baskets() == 12
}

// A rule that allowed too much would be proved too.
test "the rule for a tick allows a supper only at sunset, and a new larder only with a new winter" {
  before = Larder { picked: 5, eaten: 8 }
  fed = Larder { picked: 5, eaten: 12 }
  tick = each(0..24 * 52)
  is_sunset = not sun.is_night(tick) and sun.is_night(tick + 1)
  is_new_winter = tick + 1 == sun.sunrise_on(13) or tick + 1 == sun.sunrise_on(25)
  expect is_fair_step(before, tick, 0, fed) == is_sunset
  expect is_fair_step(before, tick, 0, Larder { supper: 5 }) == is_new_winter
  expect is_fair_step(before, tick, 0, before) == not (is_sunset or is_new_winter)
}
