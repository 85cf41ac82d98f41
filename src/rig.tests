import ./geometry { Point, yard }

const three_days = 3 * sun.day_ticks

fn at(tower: Tower, height: Height) -> Action { :mount(Pose { tower, height, tilt: 40 }) }

fn rig_with_anns_lens() -> Rig {
  var rig = Rig()
  rig.apply("ann", :a, at(1, 30), 10, false)
  rig
}

test "a keeper slides, tilts, hoods and takes down their lens" {
  var rig = rig_with_anns_lens()
  for action in [Action.slide(31), :hood, :tilt(-5)] { rig.apply("ann", :a, action, 12, false) }
  pose = Pose { tower: 1, height: 31, tilt: -5 }
  expect rig.mount_of(:a) == Mount { pose, keeper: "ann", tended: 12, is_hooded: true }
  expect rig.parts().map(part => part.1) == [:hood(:a)]

  rig.apply("ann", :a, :unhood, 12, false)
  expect rig.parts().map(part => part.1) == [:lens(pose.glass(:a))]

  rig.apply("ann", :a, :unmount, 12, false)
  expect rig.parts().is_empty()
  expect rig.apply("ann", :a, :slide(20), 12, false) fails :not_mounted
}

test "a lens is its keeper's until it has been left alone for three days" {
  var rig = rig_with_anns_lens()
  action = each(at(2, 20), :slide(20), :tilt(0), :hood, :unhood, :unmount)
  expect rig.apply("bo", :a, action, 10 + three_days - 1, false) fails :kept_by("ann")

  rig.apply("bo", :a, action, 10 + three_days, false)
  expect (rig.mount_of(:a)?.keeper == "bo") == (action is not (:hood | :unmount))
}

test "anyone may hood a burning lens, but it stays its keeper's" {
  var rig = rig_with_anns_lens()
  expect rig.apply("bo", :a, :unmount, 11, true) fails :kept_by("ann")
  rig.apply("bo", :a, :hood, 11, true)
  expect rig.mount_of(:a) is some(Mount { keeper: "ann", is_hooded: true, .. })
}

test "a neighbor's hood on a burning lens can't be taken off for six ticks" {
  var rig = rig_with_anns_lens()
  rig.apply("bo", :a, :hood, 11, true)
  action = each(Action.unhood, :unmount)
  expect rig.apply("ann", :a, action, 11, false) fails :tied(6)
  expect rig.apply("ann", :a, action, 16, false) fails :tied(1)
  rig.apply("ann", :a, action, 17, false)
}

test "no other hood is tied, on a kept lens or a free one" {
  var rig = rig_with_anns_lens()
  free = 10 + three_days
  (who, now, is_burning) = each(("ann", 11, true), ("ann", free, true), ("bo", free, false))
  rig.apply(who, :a, :hood, now, is_burning)
  rig.apply(who, :a, :unhood, now, false)
}

test "only someone who could otherwise take a hood off is told that it's tied" {
  var rig = rig_with_anns_lens()
  for i, lens in [Lens.b, :c, :d, :e] { rig.apply("cy", lens, at(i + 2, 30), 10, false) }
  free = 10 + three_days
  rig.apply("bo", :a, :hood, free - 1, true)
  expect rig.apply("bo", :a, each(Action.unhood, :unmount), free - 1, false) fails :kept_by("ann")
  expect rig.apply("bo", :a, :unhood, free, false) fails :tied(5)

  // It takes a free hand to unhood a lens, but not to unmount one.
  expect rig.apply("cy", :a, :unhood, free, false) fails :hands_full(4)
  expect rig.apply("cy", :a, :unmount, free, false) fails :tied(5)
}

test "lenses on a tower need room, and a keeper has at most four" {
  var rig = rig_with_anns_lens()
  expect rig.apply("bo", :g, at(1, 24), 10, false) fails :would_touch(:a)
  rig.apply("bo", :g, at(1, 23), 10, false)
  expect rig.apply("ann", :a, :slide(29), 10, false) fails :would_touch(:g)

  for i, lens in [Lens.b, :c, :d] { rig.apply("ann", lens, at(i + 2, 30), 10, false) }
  expect rig.apply("ann", :e, at(5, 30), 10, false) fails :hands_full(4)
  expect rig.apply("ann", :g, :tilt(0), 10 + three_days, false) fails :hands_full(4)
  rig.apply("ann", :d, at(6, 12), 10, false)
}

fn back_to(tower: Tower, height: Height, is_hooded: Bool = false) -> Action {
  :restore(Setting { pose: Pose { tower, height, tilt: 40 }, is_hooded })
}

test "a lens is restored from a tower or the heap, and is then kept by whoever did it" {
  var rig = each(Rig(), rig_with_anns_lens())
  (who, now, is_hooded) = (each("ann", "bo"), 10 + three_days, each(false, true))
  rig.apply(who, :a, back_to(2, 20, is_hooded), now, false)
  pose = Pose { tower: 2, height: 20, tilt: 40 }
  expect rig.mount_of(:a) == Mount { pose, keeper: who, tended: now, is_hooded }

  for _ in 0..2 {
    rig.apply(who, :a, :restore(none), now, false)
    expect rig.mount_of(:a) is none
  }
}

test "restoring doesn't take a neighbor's lens, even just to hood it as it burns a roof" {
  var rig = rig_with_anns_lens()
  action = each(back_to(2, 20), back_to(1, 30, is_hooded: true), :restore(none))
  expect rig.apply("bo", :a, action, 9 + three_days, each(false, true)) fails :kept_by("ann")
}

test "restoring a lens needs room on the tower, and a free hand" {
  var rig = rig_with_anns_lens()
  expect rig.apply("bo", :g, back_to(1, 24), 10, false) fails :would_touch(:a)
  for i, lens in [Lens.b, :c, :d] { rig.apply("ann", lens, at(i + 2, 30), 10, false) }
  expect rig.apply("ann", :g, back_to(1, 23), 10, false) fails :hands_full(4)
  rig.apply("ann", :a, back_to(6, 12), 10, false)
}

test "restoring a lens neither takes a tied hood off nor changes the tie" {
  var rig = rig_with_anns_lens()
  rig.apply("bo", :a, :hood, 11, true)
  rig.apply("ann", :a, back_to(2, 20, is_hooded: true), 12, false)
  action = each(back_to(1, 30), :restore(none))
  expect rig.apply("ann", :a, action, 16, false) fails :tied(1)
  rig.apply("ann", :a, action, 17, false)
}

test "a restored hood is tied only on someone else's burning lens" {
  var rig = rig_with_anns_lens()
  (who, is_burning, is_hooded) = (each("ann", "bo"), each(false, true), each(false, true))
  free = 10 + three_days
  rig.apply(who, :a, back_to(1, 30, is_hooded), free, is_burning)
  expect rig.mount_of(:a)?.tied_until
    == if who == "bo" and is_burning and is_hooded { free + 6 } else { 0 }
}

fn yards_between(point: Point, segment: Segment) -> F64 {
  (x, y) = (F64(point.x - segment.a.x), F64(point.y - segment.a.y))
  (span_x, span_y) = (F64(segment.b.x - segment.a.x), F64(segment.b.y - segment.a.y))
  along = ((x * span_x + y * span_y) / (span_x * span_x + span_y * span_y)).clamp(0.0, 1.0)
  ((x - along * span_x).powi(2) + (y - along * span_y).powi(2)).sqrt() / F64(yard)
}

// A ray leaves a lens from a rounded point. This gap is far more than the rounding, so that point
// is never on the wrong side of anything else.
test "a lens is always half a yard clear of the terrain and of the next tower's lenses" {
  reach = F64(Lens.all.map(lens => lens.width).max() else 0) / 2.0
  middle =
    valley.point_on(each(1..=valley.tower_count), each(valley.min_height..=valley.max_height))
  expect valley.terrain.all(part => yards_between(middle, part.0) >= reach + 0.5)
  expect F64(valley.tower_column(2) - valley.tower_column(1)) >= 2.0 * reach + 0.5
}

// The claims take `Glass.segment` at its word, and this checks it at every tilt.
test "a lens has its width and its tilt, and is centered where it's mounted" {
  for lens in Lens.all {
    for tilt in -80..=80 {
      segment = Pose { tower: 2, height: 30, tilt }.glass(lens).segment()
      expect (segment.a.x + segment.b.x, segment.a.y + segment.b.y) == (2 * 2_050, 2 * 3_000)

      // Each end is rounded to a hundredth of a yard.
      (width, angle) = (F64(lens.width * yard), F64(tilt).to_radians())
      expect (F64(segment.a.x - segment.b.x) - width * angle.sin()).abs() < 2.1
      expect (F64(segment.a.y - segment.b.y) - width * angle.cos()).abs() < 2.1
    }
  }
}
