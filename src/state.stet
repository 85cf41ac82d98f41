// All that's saved.
part before_weather, change_rules, promises/steps, promises/undo

import sha256
import server/rules
import server/saved_state
import server/store
import ./homes { Home, home_count }
import ./larder
import ./lenses { Lens }
import ./names { Name }
import ./refusal { Refusal }
import ./reports
import ./rig { Action, Mount, Move, Setting }
import ./roofs
import ./sun
import ./town { Event, Town }

const max_neighbors = 100_000
const max_news = 1_000

pub type KeyHash = [u8; 32]

// `thanks` counts the baskets that their lenses helped to grow in other homes' gardens. No other
// module can read `key_hash`.
pub type Neighbor { key_hash: KeyHash, pub readonly home: Home, pub readonly thanks: Size = 0 }

pub Neighbor is store.Row

data NeighborIndexes { thanks: store.Index<Int> }

NeighborIndexes is store.Indexes<Name, Neighbor> {
  fn add_keys(edit self, _name: Name, neighbor: Neighbor) { @thanks.add(neighbor.thanks) }
}

data NewsItem { text: Text }

// `before` is none if the lens was on the heap.
pub data LastMove { lens: Lens, before: Setting? }

pub type State {
  pub readonly town: Town = Town.new(),
  neighbors: store.Table<Name, Neighbor, store.InMemory, NeighborIndexes> =
    store.Table(max_rows: max_neighbors),

  // The latest things that everyone was told, numbered from 0. Each is saved in the same change as
  // what it reports, and each connection follows this table at its own pace.
  news: store.Table<Int, NewsItem> = store.Table(max_rows: max_news),
  pub readonly news_count: Int = 0,

  // What each neighbor's undo would take back.
  last_moves: store.Table<Name, LastMove> = store.Table(max_rows: max_neighbors),
}

pub State is store.Tables

pub const database = saved_state.Database<State>.new()

pub fn State.new() -> State { State {} }

// ## The town

// A tick as a value, for claims.
fn advanced(take town: Town) -> (Town, List<Event>) {
  events = town.advance()
  (town, events)
}

// Whether this State's news is that of `before`, and then a report of each event.
spec fn State.has_reported(self, before: State, events: [Event]) -> Bool {
  first = before.news_count
  @news_count == first + events.size and every number: Int {
    if first <= number < @news_count {
      @news_item(number) == reports.event(@town, events[number - first])
    } else if first <= number + max_news < @news_count {
      @news_item(number) is none
    } else {
      @news_item(number) == before.news_item(number)
    }
  }
}

pub fn State.advance(edit self) {
  // Every event is reported, in order, and thanks go to just those who earned them.
  spec happened = advanced(old @town).1
  claim identical(@town, advanced(old @town).0) and @has_reported(old self, happened)
  claim every name: Name {
    @has_thanked(old self, name, (old self).thanks_earned(name, happened))
  }

  // A roof's warning is in the news as soon as it begins to smoke.
  claim every home: Home {
    if @town.roofs[Int(home)].is_smoking() and not old @town.roofs[Int(home)].is_smoking() {
      @has_warned(home, old @news_count)
    }
  }

  events = @town.advance()
  for done, event in events {
    invariant @has_reported(old self, events[..done])
    invariant every name: Name {
      @has_thanked(old self, name, (old self).thanks_earned(name, events[..done]))
    }

    invariant every i in 0..done {
      if events[i] is :roof(home, :smoking) {
        @news.row(old @news_count + i) is some(item) and reports.is_warning(item.text, home)
      }
    }

    @announce(reports.event(@town, event))
    if event is :harvest(home, helpers) { @thank(helpers, home) }
  }
}

pub spec fn State.last_move_of(self, name: Name) -> LastMove? { @last_moves.row(name) }

pub fn State.handle_lens(edit self, who: Name, lens: Lens, move: Move) {
  // The move is the one that was asked for, and the news gives it in the name of whoever asked.
  spec before = old @town.rig.mounts[Int(lens)]
  spec was_burning = (old @town).is_burning(lens)
  claim if succeeds {
    rig.is_as_asked(before, @town.rig.mounts[Int(lens)], who, move, @town.tick, was_burning)
      and @news_item(old @news_count) == reports.action(who, lens, move)
  }

  claim if not rig.is_anothers(before, who, @town.tick) {
    succeeds == (old @town.rig).is_possible(who, lens, move, @town.tick)
  }

  // Unless it's refused, it becomes their last move, but a hood that gets tied on leaves them with
  // none. Nobody else's changes.
  claim if succeeds {
    if move is :hood and was_burning and before?.keeper != who {
      @last_move_of(who) is none and @town.rig.mounts[Int(lens)]?.tied_until == @town.tick + 6
    } else {
      @last_move_of(who) is some(last) and last.lens == lens and rig.stands_as(before, last.before)
    }
  }

  claim every name: Name {
    if fails or name != who { @last_move_of(name) == (old self).last_move_of(name) }
  }

  claim if succeeds { respects_keepers(old self, self) }  // for the proof of that saved rule

  setting = @town.rig.setting_of(lens)
  is_rescue = @act(who, lens, move)

  // Taking back a rescue would make the lens theirs, and heat the roof again.
  if is_rescue {
    @last_moves.remove(who)
  } else {
    @last_moves.put(who, LastMove { lens, before: setting })
  }
}

// Returns the lens that was put back.
pub fn State.undo(edit self, who: Name) -> Lens {
  spec undone = (old self).last_move_of(who)
  claim if fails { identical(self, old self) }

  // It's refused only if there's nothing to undo, or for a reason that a move would be.
  claim succeeds
    == (undone is some(last)
      and not rig.is_anothers(old @town.rig.mounts[Int(last.lens)], who, @town.tick)
      and (old @town.rig).is_possible(who, last.lens, :restore(last.before), @town.tick))

  // The lens is put back, is kept by whoever asked, and the news gives it in their name.
  claim if succeeds {
    place = @town.rig.mounts[Int(result)]
    undone is some(last)
      and result == last.lens
      and rig.stands_as(place, last.before)
      and (place is none or (place?.keeper == who and place?.tended == @town.tick))
      and @news_item(old @news_count) == reports.action(who, result, :restore(last.before))
  }

  // No other lens changes, and time isn't taken back.
  claim every i in 0..lenses.lens_count {
    if succeeds and i != Int(result) { @town.rig.mounts[i] == old @town.rig.mounts[i] }
  }

  claim @town.tick == old @town.tick and @town.roofs == old @town.roofs
  claim @town.gardens == old @town.gardens and @town.larder == old @town.larder
  claim identical(@neighbors, old @neighbors)

  // Their last move is used up, and nobody else's changes.
  claim if succeeds { @last_move_of(who) is none }
  claim every name: Name {
    if name != who { @last_move_of(name) == (old self).last_move_of(name) }
  }

  claim if succeeds { respects_keepers(old self, self) }  // for the proof of that saved rule

  last = @last_moves.get(who) else fail Refusal.nothing_to_undo
  @act(who, last.lens, :restore(last.before))
  @last_moves.remove(who)
  last.lens
}

// Returns whether the action was a rescue.
fn State.act(edit self, who: Name, lens: Lens, action: Action) -> ignorable Bool {
  // The rules for saved changes can tell from the news who made the move.
  spec before = old @town.rig.mounts[Int(lens)]
  claim if succeeds { is_moved_by(old self, self, lens, who) }
  claim if succeeds and before is some(was) and was.keeper != who {
    not is_moved_by(old self, self, lens, was.keeper)
  }

  is_rescue = @town.handle_lens(who, lens, action)
  proof names.begins_with_one_name(reports.action(who, lens, action), who, before?.keeper else who)
  @announce(reports.action(who, lens, action))
  is_rescue
}

// ## Neighbors

pub spec fn State.key_hash_of(self, name: Name) -> KeyHash? { @neighbors.row(name)?.key_hash }

// Newcomers are given each home in turn.
pub fn State.join(edit self, name: Name, key_hash: KeyHash) {
  claim succeeds == ((old self).key_hash_of(name) is none and old @neighbors.size() < 100_000)
  claim if succeeds { @key_hash_of(name) == key_hash }

  if @neighbors.has(name) { fail Refusal.name_taken }
  if @neighbors.size() >= max_neighbors { fail Refusal.town_full }

  home = Home.all[@neighbors.size() % home_count]
  @neighbors.insert(name, Neighbor { key_hash, home })
  @announce("{name} has moved in at {home.title}.")
}

pub fn State.accepts_key(self, name: Name, key_hash: KeyHash) -> Bool {
  claim result == (@key_hash_of(name) == key_hash)

  neighbor = @neighbors.get(name) else return false
  sha256.constant_time_eq(neighbor.key_hash, key_hash)
}

// A basket earns each helper one thanks, unless it's their own home's.
spec fn State.thanks_for(self, name: Name, helpers: [Name], garden: Home) -> Int {
  if @neighbors.row(name)?.home == garden { 0 } else { helpers.count_of(name) }
}

spec fn State.thanks_earned(self, name: Name, events: [Event]) -> Int {
  events.sum(event => if event is :harvest(garden, helpers) {
    @thanks_for(name, helpers, garden)
  } else {
    0
  })
}

// Whether that neighbor is as they were in `before`, but for this many more thanks.
spec fn State.has_thanked(self, before: State, name: Name, count: Int) -> Bool {
  was = before.neighbors.row(name) else return @neighbors.row(name) is none
  @neighbors.row(name) is some(now)
    and now.key_hash == was.key_hash
    and now.home == was.home
    and now.thanks == was.thanks + count
}

fn State.thank(edit self, helpers: [Name], garden: Home) {
  spec before = old self
  claim every name: Name {
    @has_thanked(before, name, before.thanks_for(name, helpers, garden))
  }

  for name in helpers {
    is_known = @neighbors.update(name, neighbor => {
      if neighbor.home != garden { neighbor.thanks += 1 }
    })

    if not is_known { panic("only a neighbor can keep a lens") }
  }
}

pub fn State.neighbor(self, name: Name) -> Neighbor? { @neighbors.get(name) }

pub fn State.population(self) -> Size { @neighbors.size() }

spec fn State.thanks_of(self, name: Name) -> Int { @neighbors.row(name)?.thanks else 0 }

pub fn State.most_thanked(self, count: Size) -> List<Name> {
  // It goes by thanks, and by nothing else but for the order of ties.
  claim every i in 1..result.size { @thanks_of(result[i - 1]) >= @thanks_of(result[i]) }
  claim every name: Name {
    if @key_hash_of(name) is not none and not result.has(name) {
      result.size == count and every listed in result { @thanks_of(listed) >= @thanks_of(name) }
    }
  }

  @neighbors.all_by(it => it.thanks).reversed().limit(count).keys()
}

// ## News

pub fn State.say(edit self, name: Name, words: Str) {
  claim @news_item(old @news_count) is some(text) and text.starts_with("{name} says: ")

  @announce("{name} says: {words}")
}

// Whether a warning about that roof is among the items from number `first` on.
fn State.has_warned(self, home: Home, first: Int) -> Bool {
  any number in first..@news_count {
    @news.get(number) is some(item) and reports.is_warning(item.text, home)
  }
}

fn State.announce(edit self, text: Str) {
  @news.remove(@news_count - max_news)
  @news.insert(@news_count, NewsItem { text })
  @news_count += 1
}

pub spec fn State.news_item(self, number: Int) -> Text? { @news.row(number)?.text }

// Returns the items from number `first` on, apart from any that are too old to have been kept.
pub fn State.news_from(self, first: Int) -> List<Text> {
  claim every number in first..@news_count {
    if @news_item(number) is some(text) { result.has(text) }
  }

  @news.all().from(first).values().map(item => item.text)
}
