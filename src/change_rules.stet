// The rules that every saved change is held to, whichever code makes it. Each is proved of all the
// changes that the program makes, and is also checked before a change is saved. Figures are spelled
// out, so that a slip in a constant can't change a rule too.
//
// Rule 5 of NOTES.md needs no line here. It's claimed of the type Rig, so no State can break it.
part of state

pub State is saved_state.Stored {
  fn rules(before: State, after: State, edit tx: saved_state.Tx) {
    kept_roofs = tx.keeps_rule(
      "a roof changes only by a tick's light",
      roofs_follow_light(before.town, after.town),
    )
    proved require kept_roofs

    kept_breaks = tx.keeps_rule(
      "a break in a roof's light is remembered until the tick ends",
      remembers_breaks(before.town, after.town),
    )
    proved require kept_breaks

    kept_warnings =
      tx.keeps_rule("a roof's first smoke is in the news", warns_of_smoke(before, after))
    proved require kept_warnings

    kept_news =
      tx.keeps_rule("news stands until it's 1,000 items old", only_adds_news(before, after))
    proved require kept_news

    kept_lenses =
      tx.keeps_rule("a lens is changed only by someone who may", respects_keepers(before, after))
    proved require kept_lenses

    kept_ties =
      tx.keeps_rule("a neighbor's hood is tied on for six ticks", respects_ties(before, after))
    proved require kept_ties

    kept_larder = tx.keeps_rule(
      "the larder changes only by a tick's baskets, supper or new winter",
      larder_follows_ticks(before.town, after.town),
    )
    proved require kept_larder

    keys_stay = after.neighbors.all_changes(before.neighbors, (_, was, now) => {
      was is none or now?.key_hash == was?.key_hash
    })

    kept_keys = tx.keeps_rule("a name and its key are never removed or replaced", keys_stay)
    proved require kept_keys
  }
}

fn roofs_follow_light(before: Town, after: Town) -> Bool {
  if after.tick == before.tick { return after.roofs == before.roofs }

  tally = before.light().tally
  after.tick - before.tick == 1 and every i in 0..home_count {
    counted = if before.had_break[i] { 0 } else { tally.roofs[i] }
    roofs.is_fair_step(before.roofs[i], counted, after.roofs[i])
  }
}

fn remembers_breaks(before: Town, after: Town) -> Bool {
  if after.predates_weather != before.predates_weather {
    return leaves_old_sky_fairly(before, after)
  }

  if after.tick != before.tick { return not after.had_break.has(true) }

  (after.rig.mounts == before.rig.mounts and after.had_break == before.had_break)
    or after.has_breaks_due_from(before, before.tick)
}

fn larder_follows_ticks(before: Town, after: Town) -> Bool {
  if after.tick == before.tick {
    return after.larder == before.larder and after.baskets_today == before.baskets_today
  }

  baskets = if after.tick % 52 == 0 { 0 } else { after.baskets_today - before.baskets_today }
  larder.is_fair_step(before.larder, before.tick, baskets, after.larder)
}

fn warns_of_smoke(before: State, after: State) -> Bool {
  every i, home in Home.all {
    has_begun = after.town.roofs[i].is_smoking() and not before.town.roofs[i].is_smoking()
    not has_begun or after.has_warned(home, before.news_count)
  }
}

// A connection that has sent the items before some number never looks at them again.
fn only_adds_news(before: State, after: State) -> Bool {
  after.news_count >= before.news_count
    and after.news.all_changes(before.news, (number, _, item) => {
      if item is none {
        number < after.news_count - 1_000
      } else {
        before.news_count <= number < after.news_count
      }
    })
}

// The store doesn't know who a change is made by, so this goes by the name that the news gives.
fn respects_keepers(before: State, after: State) -> Bool {
  every i, lens in Lens.all {
    (was, now) = (before.town.rig.mounts[i], after.town.rig.mounts[i])
    was == now
      or (respects_old_keeper(before, after, lens) and names_new_keeper(before, after, lens))
  }
}

// For three days of 52 ticks, others can only hood a lens, and only while it burns a roof.
fn respects_old_keeper(before: State, after: State, lens: Lens) -> Bool {
  mount = before.town.rig.mounts[Int(lens)] else return true
  before.town.tick - mount.tended >= 3 * 52
    or is_moved_by(before, after, lens, mount.keeper)
    or (is_only_hooded(mount, after.town.rig.mounts[Int(lens)]) and before.town.is_burning(lens))
}

// Whether the lens is as it was, but for having a hood, which may be tied.
fn is_only_hooded(was: Mount, place: Mount?) -> Bool {
  place is some(mount) and mount == Mount { ..was, is_hooded: true, tied_until: mount.tied_until }
}

// Whoever sets a lens becomes its keeper as of this tick.
fn names_new_keeper(before: State, after: State, lens: Lens) -> Bool {
  mount = after.town.rig.mounts[Int(lens)] else return true
  if before.town.rig.mounts[Int(lens)] is some(was) and is_only_hooded(was, mount) { return true }

  mount.tended == before.town.tick and is_moved_by(before, after, lens, mount.keeper)
}

fn respects_ties(before: State, after: State) -> Bool {
  Lens.all.all(lens => respects_tie(before, after, lens))
}

// A tie is made only as a neighbor hoods a burning lens, and holds that hood on until it runs out.
fn respects_tie(before: State, after: State, lens: Lens) -> Bool {
  (tick, place) = (before.town.tick, after.town.rig.mounts[Int(lens)])
  was = before.town.rig.mounts[Int(lens)] else return place is none or place?.tied_until == 0
  mount = place else return tick >= was.tied_until
  if was.is_hooded and not mount.is_hooded and tick < was.tied_until { return false }

  is_rescue = mount.is_hooded
    and not was.is_hooded
    and before.town.is_burning(lens)
    and not is_moved_by(before, after, lens, was.keeper)
  mount.tied_until == if is_rescue { tick + 6 } else { was.tied_until }
}

// Whether the change adds one item to the news, which says that `who` left the lens as it now is.
fn is_moved_by(before: State, after: State, lens: Lens, who: Name) -> Bool {
  if after.news_count - before.news_count != 1 { return false }
  item = after.news.get(before.news_count) else return false
  if item.text == reports.action(who, lens, :restore(after.town.rig.setting_of(lens))) {
    return true
  }

  mount =
    after.town.rig.mounts[Int(lens)] else return item.text == reports.action(who, lens, :unmount)

  pose = mount.pose
  hooding: Action = if mount.is_hooded { :hood } else { :unhood }
  actions: [Action; 4] = [:mount(pose), :slide(pose.height), :tilt(pose.tilt), hooding]
  actions.any(action => item.text == reports.action(who, lens, action))
}
