// How a garden grows. Light beyond what it needs to thrive is no use to it, so it pays to share.

pub const light_to_grow = 150
pub const light_to_thrive = 500

// `growth` is the percent of a crop that a tick of daytime adds.
pub table Health | growth: Int {
  shaded         | -1
  growing        | 1
  thriving       | 3
}

pub fn health_in(light: Size) -> Health {
  if light >= light_to_thrive {
    :thriving
  } else if light >= light_to_grow {
    :growing
  } else {
    :shaded
  }
}

type Percent = Int where 0 <= it < 100

pub data Garden { grown: Percent = 0 }

// Passes one tick of daytime. Returns true if the crop ripens, in which case it's picked and
// resown.
pub fn Garden.grow(edit self, light: Size) -> Bool {
  grown = max(@grown + health_in(light).growth, 0)
  is_ripe = grown >= 100
  @grown = if is_ripe { 0 } else { grown }
  is_ripe
}

expect [149, 150, 499, 500].map(light => health_in(light))
  == [:shaded, :growing, :growing, :thriving]

test "a crop withers in the shade, and ripens in 34 ticks of good light" {
  var garden = Garden { grown: 2 }
  for _ in 0..5 { expect not garden.grow(0) }
  for _ in 0..33 { expect not garden.grow(5_000) }
  expect garden.grown == 99 and garden.grow(500) and garden.grown == 0
}
