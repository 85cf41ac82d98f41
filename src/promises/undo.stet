// What undo means over time. This is only proved, and never runs.
part of state

fn Step.is_move_by(self, name: Name) -> Bool { self is :move(who, _, _) and who == name }

// Whatever has happened since my last move, an undo that goes through leaves that lens where and
// how it stood before it.
pub fn an_undo_puts_the_lens_back(
  edit state: State,
  me: Name,
  lens: Lens,
  move: Move,
  steps: [Step],
) -> Bool {
  spec was = old state.town.rig.mounts[Int(lens)]
  claim if succeeds and result {
    place = state.town.rig.mounts[Int(lens)]
    place?.pose == was?.pose and place?.is_hooded == was?.is_hooded
  }

  state.handle_lens(me, lens, move)
  for step in steps {
    invariant if state.last_move_of(me) is some(last) {
      last.lens == lens and rig.stands_as(was, last.before)
    }

    if state.undergo(step) is none and step.is_move_by(me) { return false }
  }

  _ = state.undo(me)
  true
}

// After an undo, no other of mine goes through until I've made another move, whatever anyone does.
pub fn no_move_is_undone_twice(edit state: State, me: Name, steps: [Step]) -> Bool {
  claim if succeeds { not result }

  _ = state.undo(me)
  for step in steps {
    invariant state.last_move_of(me) is none

    if state.undergo(step) is none and step.is_move_by(me) { return false }
  }

  _ = state.undo(me)
  true
}

// Once I've hooded someone else's lens to save a smoking roof, no undo of mine goes through until
// I've made another move, whatever anyone does.
pub fn a_rescue_leaves_nothing_to_undo(
  edit state: State,
  me: Name,
  lens: Lens,
  steps: [Step],
) -> Bool {
  require state.town.is_burning(lens), state.town.rig.mount_of(lens)?.keeper != me
  claim if succeeds { not result }

  state.handle_lens(me, lens, :hood)
  for step in steps {
    invariant state.last_move_of(me) is none

    if state.undergo(step) is none and step.is_move_by(me) { return false }
  }

  _ = state.undo(me)
  true
}
