// Where each lens is, who keeps it, and who may change that.
part promises/keepers

import server/store
import ./geometry { Segment }
import ./lenses { Glass, Lens, lens_count, Tilt }
import ./names { Name }
import ./optics { Surface }
import ./refusal { Refusal }
import ./sun { Tick }
import ./valley { Height, Tower }

pub const max_kept = 4
pub const days_kept = 3
pub const ticks_tied = 6

pub data Pose { tower: Tower, height: Height, tilt: Tilt }

// A lens on a tower. Its keeper is whoever last set it, which was at the tick `tended`.
pub data Mount {
  pose: Pose,
  keeper: Name,
  tended: Tick,
  is_hooded: Bool = false,
  tied_until: Tick = 0,  // the first tick at which its hood may come off
}

// What an undo puts back. The keeper and the tie aren't part of it, since time isn't taken back.
pub data Setting { pose: Pose, is_hooded: Bool }

pub type Action =
  | mount(Pose)
  | slide(Height)
  | tilt(Tilt)
  | hood
  | unhood
  | unmount
  | restore(Setting?)  // An undo does this. With none, the lens goes back on the heap.

// Any action but an undo's, which leaves nothing to take back.
pub type Move = Action where it is not :restore(_)

// There's a place for each lens, which is none while the lens is on the heap.
pub type Rig { pub readonly mounts: [Mount?; lens_count] = [none; lens_count] }
  // Two lenses on one tower can't touch, however they're tilted.
  claim every i in 0..lens_count {
    every j in 0..i {
      if @mounts[i] is some(one) and @mounts[j] is some(other) {
        one.pose.tower != other.pose.tower
          or 2 * (one.pose.height - other.pose.height).abs() > Lens.all[i].width + Lens.all[j].width
      }
    }
  }
  // Nobody keeps more than their share.
  // allow(slow-guard): there are only twelve lenses.
  claim every place in @mounts {
    if place is some(mount) {
      @mounts.count(other => other is some(it) and it.keeper == mount.keeper) <= 4
    }
  }

pub Rig is store.Row

pub fn Rig.new() -> Rig { Rig {} }

pub fn Rig.mount_of(self, lens: Lens) -> Mount? { @mounts[Int(lens)] }

pub fn Rig.setting_of(self, lens: Lens) -> Setting? {
  mount = try @mount_of(lens)
  Setting { pose: mount.pose, is_hooded: mount.is_hooded }
}

fn is_kept_by(place: Mount?, name: Name) -> Bool { place is some(mount) and mount.keeper == name }

fn would_touch(one: Lens, one_pose: Pose, other: Lens, other_pose: Pose) -> Bool {
  one_pose.tower == other_pose.tower
    and 2 * (one_pose.height - other_pose.height).abs() <= one.width + other.width
}

// A lens that's left alone stays where it is, but anyone may take it over.
pub fn Mount.is_abandoned(self, now: Tick) -> Bool { now - @tended >= days_kept * sun.day_ticks }

// How many more ticks its hood is tied on for, if it's tied.
pub fn Mount.tie_left(self, now: Tick) -> Int? {
  if now < @tied_until { @tied_until - now } else { none }
}

// Where an action asks for the lens to stand, if it's one that sets the lens.
spec fn pose_asked(place: Mount?, action: Action) -> Pose? {
  match action {
    :mount(pose) => pose
    :slide(height) => Pose { ..(try place).pose, height }
    :tilt(tilt) => Pose { ..(try place).pose, tilt }
    :unhood => place?.pose
    :restore(setting) => setting?.pose
    :hood | :unmount => none
  }
}

// Whether `after` is what the action asks for. Setting a lens makes you its keeper as of that tick,
// and hooding it doesn't. Putting a hood on someone else's lens as it burns a roof, even by an
// undo, ties that hood on for six ticks, and nothing else changes a tie.
pub spec fn is_as_asked(
  before: Mount?,
  after: Mount?,
  who: Name,
  action: Action,
  now: Tick,
  is_burning: Bool,
) -> Bool {
  match action {
    :hood => {
      before is some(mount)
        and after is some(hooded)
        and hooded == Mount { ..mount, is_hooded: true, tied_until: hooded.tied_until }
        and hooded.tied_until
          == if is_burning and who != mount.keeper { now + 6 } else { mount.tied_until }
    }
    :unmount => before is not none and after is none
    :restore(none) => after is none
    :restore(some(setting)) => {
      is_rescue = setting.is_hooded and is_burning and before is some(was) and who != was.keeper
      after is some(mount)
        and mount.keeper == who
        and mount.tended == now
        and mount.pose == setting.pose
        and mount.is_hooded == setting.is_hooded
        and mount.tied_until == if is_rescue { now + 6 } else { before?.tied_until else 0 }
    }
    else => {
      after is some(mount)
        and mount.keeper == who
        and mount.tended == now
        and mount.pose == pose_asked(before, action)
        and mount.is_hooded == (before?.is_hooded == true and action is not :unhood)
        and mount.tied_until == (before?.tied_until else 0)
    }
  }
}

// Whether the lens is where and how the setting says, or on the heap if there's none.
pub spec fn stands_as(place: Mount?, setting: Setting?) -> Bool {
  place?.pose == setting?.pose and place?.is_hooded == setting?.is_hooded
}

// Whether someone other than `who` set this lens less than three days ago. A day is 52 ticks.
pub spec fn is_anothers(place: Mount?, who: Name, now: Tick) -> Bool {
  place is some(mount) and mount.keeper != who and now < mount.tended + 3 * 52
}

// Whether `who` has a hand free for the lens, and it would be clear of the others in that pose.
spec fn Rig.has_room(self, who: Name, lens: Lens, pose: Pose) -> Bool {
  has_free_hand = @mounts[Int(lens)]?.keeper == who
    or @mounts.count(place => place is some(it) and it.keeper == who) < 4

  has_free_hand and every i in 0..lens_count {
    if i != Int(lens) and @mounts[i] is some(other) and other.pose.tower == pose.tower {
      2 * (pose.height - other.pose.height).abs() > lens.width + Lens.all[i].width
    }
  }
}

// Whether there's no reason to refuse the action, once `who` is allowed to touch the lens.
pub spec fn Rig.is_possible(self, who: Name, lens: Lens, action: Action, now: Tick) -> Bool {
  place = @mounts[Int(lens)]
  loses_hood =
    action is :unhood | :unmount or (action is :restore(setting) and setting?.is_hooded != true)
  if loses_hood and place is some(mount) and now < mount.tied_until { return false }

  if action is :restore(none) { return true }
  if action is :hood | :unmount { return place is not none }
  pose_asked(place, action) is some(pose) and @has_room(who, lens, pose)
}

// `is_burning` says whether any of the lens's light falls on a smoking roof. Returns whether
// the action was a rescue, which puts a hood on someone else's burning lens and ties it there.
pub fn Rig.apply(
  edit self,
  who: Name,
  lens: Lens,
  action: Action,
  now: Tick,
  is_burning: Bool,
) -> ignorable Bool {
  claim if fails { identical(self, old self) }
  claim every i in 0..lens_count {
    if i != Int(lens) { @mounts[i] == old @mounts[i] }
  }

  claim if succeeds {
    is_as_asked(old @mounts[Int(lens)], @mounts[Int(lens)], who, action, now, is_burning)
  }

  // Someone else's lens can only be hooded as it burns a roof. Any other is refused for a reason.
  claim succeeds
    == if is_anothers(old @mounts[Int(lens)], who, now) {
      action is :hood and is_burning
    } else {
      (old self).is_possible(who, lens, action, now)
    }

  place = @mount_of(lens)
  if place is some(mount) and mount.keeper != who and not mount.is_abandoned(now) {
    if not (action is :hood and is_burning) { fail Refusal.kept_by(mount.keeper) }
  }

  var changed = after_action(place, action, who, now)
  if changed is some(mount) { @check_room(lens, mount) }

  // This comes last, since waiting out the tie wouldn't help anyone who's refused above.
  if action.hooding() is :off and place is some(mount) and mount.tie_left(now) is some(ticks) {
    fail Refusal.tied(ticks)
  }

  is_rescue = action.hooding() is :on and is_burning and place is some(was) and was.keeper != who
  if is_rescue and edit changed is some(mount) { mount.tied_until = now + ticks_tied }
  @mounts[Int(lens)] = changed
  is_rescue
}

// What an action does with the lens's hood. A lens on the heap has none.
type Hooding = on | off | left_alone

fn Action.hooding(self) -> Hooding {
  match self {
    :hood => :on
    :unhood | :unmount => :off
    :mount(_) | :slide(_) | :tilt(_) => :left_alone
    :restore(setting) => if setting?.is_hooded == true { :on } else { :off }
  }
}

// Where the action puts a lens that's now in `place`, or none for the heap.
fn Action.pose_from(self, place: Mount?) -> Pose? {
  match self {
    :mount(pose) => pose
    :slide(height) => Pose { ..mounted_pose(place), height }
    :tilt(tilt) => Pose { ..mounted_pose(place), tilt }
    :hood | :unhood => mounted_pose(place)
    :unmount => if place is none { fail Refusal.not_mounted } else { none }
    :restore(setting) => setting?.pose
  }
}

fn mounted_pose(place: Mount?) -> Pose { place?.pose else fail Refusal.not_mounted }

// The lens as the action leaves it, with any tie that it already had.
fn after_action(place: Mount?, action: Action, who: Name, now: Tick) -> Mount? {
  // Hooding a lens doesn't make you its keeper.
  if action is :hood and place is some(mount) { return Mount { ..mount, is_hooded: true } }

  pose = try action.pose_from(place)
  is_hooded = match action.hooding() {
    :on => true
    :off => false
    :left_alone => place?.is_hooded == true
  }

  Mount { pose, keeper: who, tended: now, is_hooded, tied_until: place?.tied_until else 0 }
}

fn Rig.check_room(self, lens: Lens, mount: Mount) {
  kept = @mounts.count(place => is_kept_by(place, mount.keeper))
  if kept >= max_kept and not is_kept_by(@mount_of(lens), mount.keeper) {
    fail Refusal.hands_full(max_kept)
  }

  for i, place in @mounts {
    other = Lens.all[i]
    if other != lens and place is some(near) and would_touch(lens, mount.pose, other, near.pose) {
      fail Refusal.would_touch(other)
    }
  }
}

pub fn Pose.glass(self, lens: Lens) -> Glass {
  Glass { lens, middle: valley.point_on(@tower, @height), tilt: @tilt }
}

// Whether `part` is that lens, where it's mounted, and with its hood if it has one.
spec fn Rig.is_shown_by(self, lens: Lens, part: (Segment, Surface)) -> Bool {
  mount = @mounts[Int(lens)] else return false
  middle = valley.point_on(mount.pose.tower, mount.pose.height)
  glass = Glass { lens, middle, tilt: mount.pose.tilt }
  part.0 == glass.segment()
    and if mount.is_hooded { part.1 == :hood(lens) } else { part.1 == :lens(glass) }
}

// The mounted lenses, as parts of a scene.
pub fn Rig.parts(self) -> List<(Segment, Surface)> {
  // Each mounted lens is there once, and nothing else is.
  spec mounted = Lens.all.filter(lens => @mounts[Int(lens)] is not none)
  claim result.size == mounted.size and every i, lens in mounted { @is_shown_by(lens, result[i]) }

  Lens.all.filter_map(lens => {
    mount = try @mount_of(lens)
    glass = mount.pose.glass(lens)
    surface: Surface = if mount.is_hooded { :hood(lens) } else { :lens(glass) }
    (glass.segment(), surface)
  })
}
