// What the proofs about undo and keys can do to a State. This is only proved, and never runs.
part of state

// Anything that can happen to a State while the server runs. Add a case for each new command that
// writes, or those proofs won't cover it.
pub type Step = join(Name, KeyHash) | move(Name, Lens, Move) | undo(Name) | say(Name, Text) | tick

// Returns why the step was refused, if it was.
pub fn State.undergo(edit self, step: Step) -> Refusal? {
  {
    match step {
      :join(name, key_hash) => @join(name, key_hash)
      :move(who, lens, move) => @handle_lens(who, lens, move)
      :undo(who) => _ = @undo(who)
      :say(who, words) => @say(who, words)
      :tick => @advance()
    }
  } catch refusal {
    return refusal
  }

  none
}

// Only the proofs in secrecy.stet call this. The rules would refuse to save what it
// returns.
pub fn State.with_key(self, name: Name, key_hash: KeyHash) -> State {
  claim if @key_hash_of(name) is not none { result.key_hash_of(name) == key_hash }

  var other = copy self
  _ = other.neighbors.update(name, neighbor => neighbor.key_hash = key_hash)
  other
}
