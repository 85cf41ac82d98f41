// All that's saved.
import sha256
import server/saved_state
import server/store
import ./names { Name }
import ./refusal { Refusal }

const max_neighbors = 100_000

pub type KeyHash = [u8; 32]

pub data Neighbor { key_hash: KeyHash }

pub type State { neighbors: store.Table<Name, Neighbor> = store.Table(max_rows: max_neighbors) }

pub State is store.Tables

pub const database = saved_state.Database<State>.new()

pub State is saved_state.Stored {
  fn rules(_before: State, _after: State, edit _tx: saved_state.Tx) {}
}

pub fn State.join(edit self, name: Name, key_hash: KeyHash) {
  if @neighbors.has(name) { fail Refusal.name_taken }
  if @neighbors.size() >= max_neighbors { fail Refusal.town_full }
  @neighbors.insert(name, Neighbor { key_hash })
}

pub fn State.accepts_key(self, name: Name, key_hash: KeyHash) -> Bool {
  neighbor = @neighbors.get(name) else return false
  sha256.constant_time_eq(neighbor.key_hash, key_hash)
}
