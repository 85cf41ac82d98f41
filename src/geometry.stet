// Rays and segments in the side view. It's all in whole numbers, so that which of two crossings
// comes first is decided exactly.

// Lengths are in hundredths of a yard. x runs away from the ridge, and y runs up.
pub const yard = 100
pub type Coordinate = Int where -100 * yard <= it <= 100 * yard
pub data Point { x: Coordinate, y: Coordinate }
pub data Segment { a: Point, b: Point }

// Angles are in tenths of a degree. A heading of 0 is level and away from the ridge, and headings
// grow clockwise, so 90 degrees is straight down.
pub const degree = 10
const full_turn = 360 * degree
pub type Heading = Int where 0 <= it < full_turn

pub fn heading_of(angle: Int) -> Heading { angle.floor_mod(full_turn) }

// A step in some direction, whose length is as near to `step_length` as whole numbers allow.
pub const step_length = 10_000
type StepPart = Int where -step_length <= it <= step_length
pub data Step { x: StepPart, y: StepPart }

const steps: List<Step> = List.filled_by(full_turn, heading => {
  radians = (F64(heading) / F64(degree)).to_radians()
  Step { x: step_part(radians.cos()), y: step_part(-radians.sin()) }
})

fn step_part(fraction: F64) -> StepPart {
  (fraction * F64(step_length)).round().to_int(-step_length, step_length)
    else panic("a sine is at most 1")
}

pub fn step_toward(heading: Heading) -> Step { steps[heading] }

pub data Ray { from: Point, heading: Heading }

// Where a ray crosses a segment: `ahead / per` steps from the ray's start, and `along / per` of the
// way from the segment's a to its b.
pub data Crossing { ahead: Int, along: Int, per: Int } where ahead > 0, per > 0, 0 <= along <= per

// Whether those two fractions name the same point, in front of the ray's start.
pub spec fn meet_at(ray: Ray, segment: Segment, ahead: Int, along: Int, per: Int) -> Bool {
  step = step_toward(ray.heading)
  (a, b) = (segment.a, segment.b)
  ahead > 0
    and per > 0
    and 0 <= along <= per
    and ray.from.x * per + step.x * ahead == a.x * per + (b.x - a.x) * along
    and ray.from.y * per + step.y * ahead == a.y * per + (b.y - a.y) * along
}

spec fn is_edge_on(ray: Ray, segment: Segment) -> Bool {
  step = step_toward(ray.heading)
  step.x * (segment.b.y - segment.a.y) == step.y * (segment.b.x - segment.a.x)
}

// A segment includes its ends, so no ray slips through a corner. It has no thickness, so a ray
// that's parallel to it goes by.
pub fn Ray.crossing(self, segment: Segment) -> Crossing? {
  claim if result is some(found) { meet_at(self, segment, found.ahead, found.along, found.per) }

  step = step_toward(@heading)
  (span_x, span_y) = (segment.b.x - segment.a.x, segment.b.y - segment.a.y)
  (gap_x, gap_y) = (segment.a.x - @from.x, segment.a.y - @from.y)
  var per = step.x * span_y - step.y * span_x
  var ahead = gap_x * span_y - gap_y * span_x
  var along = gap_x * step.y - gap_y * step.x
  if per < 0 {
    per = -per
    ahead = -ahead
    along = -along
  }

  if per == 0 or ahead <= 0 or along < 0 or along > per { return none }
  Crossing { ahead, along, per }
}

// Wherever a ray and a segment really meet, `crossing` finds it, at the right distance.
pub proof fn no_crossing_is_missed(ray: Ray, segment: Segment, ahead: Int, along: Int, per: Int) {
  require meet_at(ray, segment, ahead, along, per), not is_edge_on(ray, segment)

  claim ray.crossing(segment) is some(found) and found.ahead * per == ahead * found.per

  // By Cramer's rule, the fractions that `crossing` works out are equal to the given ones.
  step = step_toward(ray.heading)
  (span_x, span_y) = (segment.b.x - segment.a.x, segment.b.y - segment.a.y)
  (gap_x, gap_y) = (segment.a.x - ray.from.x, segment.a.y - ray.from.y)
  cramers_rule(step.x, step.y, span_x, span_y, gap_x, gap_y, ahead, along, per)

  determinant = step.x * span_y - step.y * span_x
  equal_fractions(gap_x * span_y - gap_y * span_x, determinant, ahead, per)
  equal_fractions(gap_x * step.y - gap_y * step.x, determinant, along, per)
}

proof fn cramers_rule(a: Int, b: Int, c: Int, d: Int, e: Int, f: Int, x: Int, y: Int, per: Int) {
  require e * per == a * x - c * y, f * per == b * x - d * y

  claim (e * d - f * c) * per == x * (a * d - b * c)
  claim (e * b - f * a) * per == y * (a * d - b * c)
}

// If a / b equals c / d, they're on the same side of 0 and of 1.
proof fn equal_fractions(a: Int, b: Int, c: Int, d: Int) {
  require a * d == c * b, d > 0

  claim if b > 0 {
    (a > 0) == (c > 0) and (a < 0) == (c < 0) and (a > b) == (c > d)
  }

  claim if b < 0 {
    (a < 0) == (c > 0) and (a > 0) == (c < 0) and (a < b) == (c > d)
  }
}

// The point of a crossing, rounded toward the segment's a.
pub fn Segment.point_at(self, crossing: Crossing) -> Point {
  Point {
    x: @a.x + (@b.x - @a.x) * crossing.along / crossing.per,
    y: @a.y + (@b.y - @a.y) * crossing.along / crossing.per,
  }
}

// How far to the left of `point` the ray passes, as seen by someone traveling with it.
pub fn Ray.distance_left_of(self, point: Point) -> Int {
  step = step_toward(@heading)
  (step.x * (@from.y - point.y) - step.y * (@from.x - point.x)) / step_length
}

// A crossing with the segment at this index of a list.
pub data Hit { index: Size, crossing: Crossing }

// Whether `hit` is the nearest of the ray's crossings, or is none because there aren't any. The
// segment at `leaving` is the one that the ray starts from, which it can't cross again.
pub spec fn is_first_hit(hit: Hit?, ray: Ray, segments: [Segment], leaving: Size?) -> Bool {
  is_real = if hit is some(found) {
    found.index < segments.size
      and leaving != found.index
      and ray.crossing(segments[found.index]) == found.crossing
  } else {
    true
  }

  is_real and every index in 0..segments.size {
    if leaving != index and ray.crossing(segments[index]) is some(other) {
      hit is some(found) and found.crossing.ahead * other.per <= other.ahead * found.crossing.per
    }
  }
}

// Of two segments that are equally near, the earlier in the list is hit.
pub fn Ray.first_hit(self, segments: [Segment], leaving: Size?) -> Hit? {
  claim is_first_hit(result, self, segments, leaving)

  var nearest: Hit? = none
  for index, segment in segments {
    invariant is_first_hit(nearest, self, segments[..index], leaving)

    if leaving == index { continue }
    crossing = @crossing(segment) else continue
    if nearest is some(hit) and not crossing.is_before(hit.crossing) { continue }
    nearest = Hit { index, crossing }
  }

  nearest
}

fn Crossing.is_before(self, other: Crossing) -> Bool { @ahead * other.per < other.ahead * @per }
