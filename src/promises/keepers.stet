// The harm that the rules for lenses must never do. This is only proved, and never runs.
//
// `Rig.apply` claims the rules themselves, through spec functions. These claims use none of those,
// so a slip in one can't change them too.
part of rig

// For three days, the most that anyone else can do to my lens is to hood it when it burns a roof.
pub fn nobody_else_moves_my_lens(
  edit rig: Rig,
  who: Name,
  lens: Lens,
  action: Action,
  now: Tick,
  is_burning: Bool,
) {
  claim if old rig.mounts[Int(lens)] is some(mine) and mine.keeper != who {
    if succeeds and now < mine.tended + 3 * 52 {
      is_burning
        and rig.mounts[Int(lens)] is some(hooded)
        and hooded == Mount { ..mine, is_hooded: true, tied_until: hooded.tied_until }
    }
  }

  rig.apply(who, lens, action, now, is_burning)
}

// Nothing can stop anyone from hooding a lens that burns a roof.
pub fn anyone_can_hood_a_burning_lens(edit rig: Rig, who: Name, lens: Lens, now: Tick) {
  require rig.mount_of(lens) is not none
  claim succeeds and rig.mounts[Int(lens)]?.is_hooded == true

  rig.apply(who, lens, :hood, now, is_burning: true)
}

// I can always tilt my own lens, and can take it down unless its hood is tied on.
pub fn my_own_lens_is_never_stuck(
  edit rig: Rig,
  me: Name,
  lens: Lens,
  action: Action,
  now: Tick,
  is_burning: Bool,
) {
  claim if old rig.mounts[Int(lens)] is some(mine) and mine.keeper == me {
    match action {
      :tilt(tilt) => succeeds and rig.mounts[Int(lens)]?.pose.tilt == tilt
      :unmount => if now >= mine.tied_until { succeeds and rig.mounts[Int(lens)] is none }
      else => true
    }
  }

  rig.apply(me, lens, action, now, is_burning)
}
