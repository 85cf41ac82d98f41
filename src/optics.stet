// Follows one ray through a scene.
import ./geometry { Hit, is_first_hit, Ray, Segment }
import ./homes { Home }
import ./lenses { Glass, Lens }

// Only a lens lets any light through.
pub type Surface =
  | lens(Glass)
  | hood(Lens)
  | garden(Home)
  | roof(Home)
  | wall(Home)
  | ridge
  | ground

// All that a ray can meet. `surfaces` says what each segment is.
pub type Scene {
  pub readonly segments: List<Segment> = [],
  pub readonly surfaces: List<Surface> = [],
} where segments.size == surfaces.size

// Whether the scene is just these parts, in this order.
pub spec fn Scene.is_made_of(self, parts: [(Segment, Surface)]) -> Bool {
  @segments.size == parts.size
    and every i, part in parts { @segments[i] == part.0 and @surfaces[i] == part.1 }
}

pub fn Scene.of(parts: [(Segment, Surface)]) -> Scene {
  claim result.is_made_of(parts)

  Scene { segments: parts.map(part => part.0), surfaces: parts.map(part => part.1) }
}

// A straight stretch of a ray's path, with the light that it carries. It starts on the lens at the
// index `leaving`, or else in the sky, and ends at `hit`, or else leaves the valley.
pub data Leg { ray: Ray, power: Size, leaving: Size?, hit: Hit? }

pub fn Scene.end_of(self, leg: Leg) -> Surface? { @surfaces[(try leg.hit).index] }

pub fn Scene.lens_ending(self, leg: Leg) -> Lens? {
  if @end_of(leg) is some(:lens(glass)) { glass.lens } else { none }
}

// Whether `leg` ends on a lens, and `next` is what comes out of that lens at that point.
spec fn leads_to(scene: Scene, leg: Leg, next: Leg) -> Bool {
  leg.hit is some(hit)
    and scene.surfaces.get(hit.index) is some(:lens(glass))
    and next.leaving == hit.index
    and next.ray.from == scene.segments[hit.index].point_at(hit.crossing)
    and next.ray.heading == glass.bend(leg.ray)
    and next.power == lenses.light_let_through(leg.power)
}

// What a leg ends on, for claims.
pub spec fn Scene.surface_hit(self, leg: Leg) -> Surface? { @surfaces.get((try leg.hit).index) }

// Whether `legs` is the whole path of a ray that comes from the sky with this much light.
pub spec fn Scene.is_path(self, legs: [Leg], ray: Ray, power: Int) -> Bool {
  last = legs.last() else return false
  starts_in_sky = legs[0].ray == ray and legs[0].power == power and legs[0].leaving is none

  // Each leg ends at the first thing in its way, and the next starts from there.
  is_in_order = every leg in legs { is_first_hit(leg.hit, leg.ray, @segments, leg.leaving) }
  is_joined = every i in 1..legs.size { leads_to(self, legs[i - 1], legs[i]) }

  // The path stops at a lens only if there's no light left to pass on.
  is_finished = @surface_hit(last) is not some(:lens(_)) or last.power <= 1
  starts_in_sky and is_in_order and is_joined and is_finished
}

// Whether every leg but the last ends on a lens.
pub spec fn Scene.passes_only_lenses(self, legs: [Leg]) -> Bool {
  every i in 0..legs.size - 1 { @surface_hit(legs[i]) is some(:lens(_)) }
}

pub fn Scene.follow(self, ray: Ray, power: Size) -> List<Leg> {
  claim @is_path(result, ray, power)
  claim @passes_only_lenses(result)
  claim terminates

  var legs = List<Leg>(), leg = @leg_from(ray, power, none)
  loop {
    decreases leg.power

    legs.push(leg)
    hit = leg.hit else return legs
    :lens(glass) = @surfaces[hit.index] else return legs
    passed = lenses.light_let_through(leg.power)
    if passed == 0 { return legs }

    from = @segments[hit.index].point_at(hit.crossing)
    leg = @leg_from(Ray { from, heading: glass.bend(leg.ray) }, passed, hit.index)
  }
}

fn Scene.leg_from(self, ray: Ray, power: Size, leaving: Size?) -> Leg {
  Leg { ray, power, leaving, hit: ray.first_hit(@segments, leaving) }
}
