// The town's food for one winter.
import server/store

pub const baskets_stored = 12

// The counts are this winter's, and `supper` is how many baskets the town needs each night.
pub type Larder {
  pub readonly picked: Size = 0,
  pub readonly eaten: Size = 0,
  pub readonly hungry_nights: Size = 0,
  pub readonly supper: Size = 4,
}
  // The town never eats more than it has.
  claim @eaten <= 12 + @picked

pub Larder is store.Row, Equal

pub type Meal = full(eaten: Size, left: Size) | hungry(short: Size)

pub fn Larder.new() -> Larder { Larder {} }

pub fn Larder.baskets(self) -> Size {
  claim result == 12 + @picked - @eaten

  baskets_stored + @picked - @eaten
}

pub fn Larder.add_basket(edit self) { @picked += 1 }

pub fn Larder.serve_supper(edit self) -> Meal {
  served = min(@supper, @baskets())
  @eaten += served
  if served == @supper { return :full(served, @baskets()) }

  @hungry_nights += 1
  :hungry(@supper - served)
}

pub fn Larder.begin_winter(edit self) {
  self = Larder { supper: if @hungry_nights == 0 { @supper + 1 } else { @supper } }
}

test "the last basket makes a full supper, and anything less a hungry night" {
  var larder = Larder()
  for left in [8, 4, 0] { expect larder.serve_supper() == :full(4, left) }
  expect larder.hungry_nights == 0

  for _ in 0..3 { larder.add_basket() }
  expect larder.serve_supper() == :hungry(1) and larder.serve_supper() == :hungry(4)
  expect larder == Larder { picked: 3, eaten: 15, hungry_nights: 2 }
}

test "a winter begins with twelve baskets, and a bigger supper unless the last had a hungry night" {
  (hungry_nights, supper) = each((0, 7), (1, 6), (12, 6))
  var larder = Larder { picked: 50, eaten: 20, hungry_nights, supper: 6 }
  larder.begin_winter()
  expect larder == Larder { supper } and larder.baskets() == 12
}
