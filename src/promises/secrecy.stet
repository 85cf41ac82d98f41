// Proves that what players are sent doesn't depend on anyone's key. Each proof does something
// twice, with `owner`'s key replaced the second time. This is only proved, and never runs.
// main.stet imports it so that it's proved with the program.
import ../names { Name }
import ../protocol { Question }
import ../refusal { Refusal }
import ../session { neighbor_list_size, Session }
import ../state { KeyHash, State, Step }

pub fn key_changes_no_answer(
  session: Session,
  state: State,
  question: Question,
  owner: Name,
  other_key: KeyHash,
) -> Bool fails nothing {
  claim result

  changed = state.with_key(owner, other_key)

  // The store doesn't tell a proof how it orders neighbors with equal thanks, so that's tested.
  if question is :who
      and state.most_thanked(neighbor_list_size) != changed.most_thanked(neighbor_list_size) {
    return true
  }

  var one = copy session, other = copy session
  ask(edit one, state, question) == ask(edit other, changed, question) and one == other
}

type Reply = answer(Text) | refusal(Refusal)

fn ask(edit session: Session, state: State, question: Question) -> Reply {
  :answer(session.answer(state, question) catch refusal { return :refusal(refusal) })
}

pub fn key_changes_no_update(
  session: Session,
  state: State,
  owner: Name,
  other_key: KeyHash,
) -> Bool fails nothing {
  claim result

  changed = state.with_key(owner, other_key)
  var one = copy session, other = copy session
  one.is_behind(state) == other.is_behind(changed)
    and one.catch_up(state) == other.catch_up(changed)
    and one == other
}

// Whether two states are the same in all but their keys.
spec fn look_alike(one: State, other: State) -> Bool {
  identical(one.town, other.town)
    and one.news_count == other.news_count
    and (every number: Int { one.news_item(number) == other.news_item(number) })
    and every name: Name {
      one.neighbor(name)?.home == other.neighbor(name)?.home
        and one.neighbor(name)?.thanks == other.neighbor(name)?.thanks
        and one.last_move_of(name) == other.last_move_of(name)
    }
}

// No step names a key in its refusal, or copies one to where it could be seen.
pub fn key_changes_no_outcome(
  edit state: State,
  step: Step,
  owner: Name,
  other_key: KeyHash,
) -> ProofOnly<Bool> fails nothing {
  claim result

  // A tick is never refused, and is easier to prove by itself.
  if step is :tick { return key_changes_no_tick(edit state, owner, other_key) }

  var changed = state.with_key(owner, other_key)

  // allow(lost-edit): the second run is only for comparison.
  is_same = state.undergo(step) == changed.undergo(step)
  proof_only(is_same and look_alike(state, changed))
}

pub fn key_changes_no_tick(edit state: State, owner: Name, other_key: KeyHash) -> ProofOnly<Bool>
    fails nothing {
  claim result

  var changed = state.with_key(owner, other_key)
  state.advance()

  // allow(lost-edit): the second run is only for comparison.
  changed.advance()
  proof_only(look_alike(state, changed))
}

// Nor does it matter what key a newcomer is given.
pub fn new_key_changes_nothing(
  edit state: State,
  name: Name,
  key: KeyHash,
  other_key: KeyHash,
) -> ProofOnly<Bool> fails nothing {
  claim result

  var other = copy state

  // allow(lost-edit): the second run is only for comparison.
  is_same = state.undergo(:join(name, key)) == other.undergo(:join(name, other_key))
  proof_only(is_same and look_alike(state, other))
}
