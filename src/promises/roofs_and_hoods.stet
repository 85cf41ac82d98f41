// What the rules for roofs and tied hoods mean over time. This is only proved, and never runs.
part of town

// Once a roof's light is safe, nothing that anyone does in the rest of that tick can keep it
// smoking or scorch it.
pub fn safe_light_saves_a_roof(edit town: Town, home: Home, moves: [(Name, Lens, Action)]) {
  spec was = old town.roofs[Int(home)]
  spec was_safe = (old town).light().tally.roofs[Int(home)] <= 800
  claim if was_safe and not was.is_scorched() {
    not town.roofs[Int(home)].is_smoking() and not town.roofs[Int(home)].is_scorched()
  }

  for (who, lens, action) in moves {
    invariant town.roofs == old town.roofs
    invariant if was_safe and was.is_hot() {
      town.had_break[Int(home)] or identical(town, old town)
    }

    town.handle_lens(who, lens, action) catch _ {}
  }

  _ = town.advance()
}

// Whatever a command does to the town comes down to one of these, so a new one needs no case here
// unless it gives Town another way to change.
pub type TownEdit = action(Name, Lens, Action) | tick

fn try_edit(edit town: Town, change: TownEdit) {
  match change {
    :action(who, lens, action) => town.handle_lens(who, lens, action) catch _ {}
    :tick => _ = town.advance()
  }
}

spec fn Town.is_hooded(self, lens: Lens) -> Bool { @rig.mounts[Int(lens)]?.is_hooded == true }

// A hood that I put on someone else's lens to save a smoking roof stays on for six ticks, and lets
// no light through, whatever anyone does.
pub fn a_neighbors_hood_holds(edit town: Town, me: Name, lens: Lens, edits: [TownEdit]) -> Light {
  require town.is_burning(lens), town.rig.mount_of(lens)?.keeper != me
  claim succeeds
  claim if succeeds and town.tick < old town.tick + 6 {
    town.is_hooded(lens) and not result.goes_through(lens)
  }

  town.handle_lens(me, lens, :hood)
  for change in edits {
    invariant if town.tick < old town.tick + 6 {
      town.is_hooded(lens) and town.rig.mounts[Int(lens)]?.tied_until == old town.tick + 6
    }

    try_edit(edit town, change)
  }

  town.light()
}

// If that hood is still on after six ticks, whoever keeps the lens by then can take it off.
pub fn a_neighbors_hood_comes_off(edit town: Town, me: Name, lens: Lens, edits: [TownEdit]) {
  require town.is_burning(lens), town.rig.mount_of(lens)?.keeper != me
  claim succeeds
  claim if town.tick >= old town.tick + 6 { not town.is_hooded(lens) }

  town.handle_lens(me, lens, :hood)
  for change in edits {
    invariant town.is_hooded(lens) and town.rig.mounts[Int(lens)]?.tied_until == old town.tick + 6

    try_edit(edit town, change)
    if town.rig.mount_of(lens)?.is_hooded != true { return }
  }

  mount = town.rig.mount_of(lens) else panic("a hooded lens is mounted")
  town.handle_lens(mount.keeper, lens, :unhood) catch _ {}
}
