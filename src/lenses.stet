// The giant's lenses, and what one does to a ray.
import ./geometry { degree, heading_of, Heading, Point, Ray, Segment, step_length, yard }

// A lens is known by its letter. `width` is in yards. `curve` is how far it turns a ray toward its
// middle for each yard that the ray is off it, in tenths of a degree, so a negative one spreads.
pub table Lens | title: Str            | width: Int | curve: Int {
  a            | "left driving lens"   | 8          | 0
  b            | "right driving lens"  | 8          | 0
  c            | "left reading lens"   | 8          | 20
  d            | "right reading lens"  | 8          | 20
  e            | "left distance lens"  | 8          | -25
  f            | "right distance lens" | 8          | -25
  g            | "left pince-nez"      | 4          | 0
  h            | "right pince-nez"     | 4          | 0
  i            | "left half-moon"      | 6          | -45
  j            | "right half-moon"     | 6          | -45
  k            | "burning glass"       | 10         | 30
  l            | "great monocle"       | 10         | -50
}

pub const lens_count = 12

pub fn Lens.letter(self) -> Text { @name.upper_ascii() }

pub fn Lens.effect(self) -> Str {
  if @curve > 0 { "gathers" } else if @curve < 0 { "spreads" } else { "bends" }
}

// In degrees. A lens stands upright at 0, and a positive tilt turns its face toward the ground.
pub const max_tilt = 80
pub type Tilt = Int where -max_tilt <= it <= max_tilt

// A lens in the air.
pub data Glass { lens: Lens, middle: Point, tilt: Tilt }

pub fn Glass.segment(self) -> Segment {
  down = geometry.step_toward(heading_of((@tilt + 90) * degree))
  half_x = down.x * @lens.width * yard / (2 * step_length)
  half_y = down.y * @lens.width * yard / (2 * step_length)
  Segment {
    a: Point { x: @middle.x - half_x, y: @middle.y - half_y },
    b: Point { x: @middle.x + half_x, y: @middle.y + half_y },
  }
}

// The heading with which a ray leaves. It's the same from either side of the glass.
pub fn Glass.bend(self, ray: Ray) -> Heading {
  heading_of(ray.heading + @tilt * degree + ray.distance_left_of(@middle) * @lens.curve / yard)
}

// A lens absorbs a tenth of a ray, rounded up, so a ray that's sent in circles fades out.
pub fn light_let_through(power: Size) -> Size {
  claim result < power or power == 0
  claim result == power * 9 / 10

  power - power.ceil_div(10)
}
