// A rule that allowed too much would be proved too, so these tests make changes that break each
// one.
import server/saved_state { fake_tx, run_rules }
import ./rig { Pose, Setting }

// The name of the first rule that the change breaks.
fn broken_by(before: State, change: fn(edit State)) -> Text? {
  var after = copy before, tx = fake_tx("", Moment.epoch())
  change(edit after)
  run_rules(before, after, edit tx)
  "{(try tx.broken_rule).text()}"
}

// Ann's lens K has been too much for the Moss roof for this many ticks.
fn hot_for(ticks: Int) -> State {
  var state = State.new()
  state.join("ann", [1; 32])
  state.join("bo", [2; 32])
  state.handle_lens("ann", :k, :mount(Pose { tower: 2, height: 28, tilt: 43 }))
  for _ in 0..ticks { state.advance() }
  state
}

test "a tick keeps the rules as a roof heats, smokes, scorches and is mended" {
  var state = hot_for(0)
  for _ in 0..70 {
    expect broken_by(state, (edit it) => it.advance()) is none
    state.advance()
  }
}

test "a roof can't skip a tick, go back, or heat in light that it didn't get" {
  rule = "a roof changes only by a tick's light"
  expect broken_by(hot_for(5), (edit it) => it.town = hot_for(7).town) == rule
  expect broken_by(hot_for(5), (edit it) => it.town = hot_for(4).town) == rule

  var hooded = hot_for(5)
  hooded.handle_lens("ann", :k, :hood)
  expect broken_by(hooded, (edit it) => it.town = hot_for(6).town) == rule

  hooded.advance()
  expect broken_by(hooded, (edit it) => it.town = hot_for(6).town) == rule
}

test "a break in a roof's light can't be missed, forgotten or made up" {
  rule = "a break in a roof's light is remembered until the tick ends"
  var hooded = hot_for(5)
  hooded.handle_lens("ann", :k, :hood)
  expect broken_by(hooded, (edit it) => it.handle_lens("ann", :k, :unhood)) is none
  expect broken_by(hooded, (edit it) => it.town = hot_for(5).town) == rule

  var relieved = copy hooded
  relieved.handle_lens("ann", :k, :unhood)
  expect broken_by(relieved, (edit it) => it.town = hot_for(5).town) == rule
  expect broken_by(hot_for(5), (edit it) => it.town = relieved.town) == rule
  expect broken_by(relieved, (edit it) => it.advance()) is none
  expect broken_by(relieved, (edit it) => it.town = hot_for(6).town)
    == "a roof changes only by a tick's light"
}

test "a roof can't begin to smoke without a new warning that names it" {
  var before = hot_for(2)
  before.announce("WARNING: the Moss roof is smoking")
  broken = broken_by(before, (edit it) => {
    _ = it.town.advance()
    it.announce(each("WARNING: the Ivy roof is smoking", "The Moss roof is fine."))
  })

  expect broken == "a roof's first smoke is in the news"
}

test "news can't be reworded, removed early or numbered again" {
  rule = "news stands until it's 1,000 items old"
  expect broken_by(hot_for(3), (edit it) => it.news.put(3, NewsItem { text: "All's well." }))
    == rule
  expect broken_by(hot_for(3), (edit it) => it.news.remove(3)) == rule
  expect broken_by(hot_for(3), (edit it) => it.news_count -= 1) == rule

  var full = hot_for(3)
  for _ in 0..1_000 { full.say("bo", "hello") }
  expect broken_by(full, (edit it) => it.say("bo", "hello")) is none
  expect broken_by(full, (edit it) => it.news.remove(4)) == rule
}

const lens_rule = "a lens is changed only by someone who may"
const tie_rule = "a neighbor's hood is tied on for six ticks"

// Does to lens K what `doer` may do, and tells the town that `named` did it.
fn State.act_as(edit self, doer: Name, named: Name, action: Action) {
  @town.handle_lens(doer, :k, action)
  @announce(reports.action(named, :k, action))
}

test "a kept lens is changed only in its keeper's name, unless it's hooded as it burns a roof" {
  action = each(
    Action.mount(Pose { tower: 1, height: 20, tilt: 0 }),
    :slide(20),
    :tilt(0),
    :hood,
    :unhood,
    :unmount,
    :restore(none),
    :restore(Setting { pose: Pose { tower: 1, height: 20, tilt: 0 }, is_hooded: true }),
  )
  expect broken_by(hot_for(2), (edit it) => it.act_as("ann", "ann", action)) is none
  expect broken_by(hot_for(2), (edit it) => it.town.handle_lens("ann", :k, action)) == lens_rule
  expect broken_by(hot_for(2), (edit it) => it.act_as("ann", each("bo", "anna"), action))
    == lens_rule

  as_it_smokes = broken_by(hot_for(3), (edit it) => it.act_as("ann", "bo", action))
  expect as_it_smokes == if action is :hood { tie_rule } else { lens_rule }  // Hers isn't tied.
  expect broken_by(hot_for(3), (edit it) => it.act_as("bo", "bo", :hood)) is none
}

test "news that only begins with the keeper's name doesn't let a lens be changed" {
  broken = broken_by(hot_for(2), (edit it) => {
    it.town.handle_lens("ann", :k, each(Action.unmount, :tilt(0)))
    it.announce(
      each(
        "ann says: hello",
        "ann loses lens K to bo.",
        "ann tilts lens A to 0.",
        "ann undoes a move. Lens A is on the heap.",
        "ann undoes a move. Lens K is on tower 2, 28 up, tilted 0, and hooded.",
      )
    )
  })

  expect broken == lens_rule
}

test "a lens is free after three days, and then its new keeper is whoever sets it" {
  expect broken_by(hot_for(155), (edit it) => it.act_as("ann", "bo", :unmount)) == lens_rule
  expect broken_by(hot_for(156), (edit it) => it.act_as("ann", "bo", :unmount)) is none
  expect broken_by(hot_for(156), (edit it) => it.act_as("bo", "bo", :tilt(0))) is none
  expect broken_by(hot_for(156), (edit it) => it.act_as("ann", "bo", :tilt(0))) == lens_rule
}

// Ann's lens K has had this player's hood on since the Moss roof began to smoke, this many ticks
// ago.
fn hooded_by(who: Name, ticks: Int) -> State {
  var state = hot_for(3)
  state.handle_lens(who, :k, :hood)
  for _ in 0..ticks { state.advance() }
  state
}

test "a tied hood can't come off early, even in its keeper's name" {
  (action, ticks) = (each(Action.unhood, :unmount, :restore(none)), each(1..6))
  broken = broken_by(hooded_by("bo", ticks), (edit it) => {
    it.town = hooded_by("ann", ticks).town
    it.act_as("ann", "ann", action)
  })

  expect broken == tie_rule
}

test "a tie can't be dropped, made up or put on a keeper's own hood" {
  (tier, other) = each(("bo", "ann"), ("ann", "bo"))
  broken = broken_by(hooded_by(tier, 1), (edit it) => {
    it.town = hooded_by(other, 1).town
    it.act_as("ann", "ann", :tilt(0))
  })

  expect broken == tie_rule
  expect broken_by(hot_for(3), (edit it) => it.act_as(tier, other, :hood)) == tie_rule
}

test "a tied lens can be moved, and its hood comes off in time" {
  expect broken_by(hooded_by("bo", 5), (edit it) => it.act_as("ann", "ann", :tilt(0))) is none
  action = each(Action.unhood, :unmount)
  expect broken_by(hooded_by("bo", 6), (edit it) => it.act_as("ann", "ann", action)) is none
}

test "a tied hood that an older server saved as a last move can still be undone, under the rules" {
  var state = hooded_by("bo", 5)
  before = Setting { pose: Pose { tower: 2, height: 28, tilt: 43 }, is_hooded: false }
  state.last_moves.put("bo", LastMove { lens: :k, before })
  expect state.undo("bo") fails :kept_by("ann")

  state.advance()
  state.handle_lens("ann", :k, :unmount)
  expect state.undo("bo") == :k and state.town.rig.setting_of(:k) == before
}

test "a neighbor can't be removed or given another key" {
  rule = "a name and its key are never removed or replaced"
  expect broken_by(hot_for(0), (edit it) => it.join("cy", [3; 32])) is none
  expect broken_by(hot_for(0), (edit it) => it.thank(["ann"], :yew)) is none
  expect broken_by(hot_for(0), (edit it) => it.neighbors.remove("ann")) == rule

  impostor = Neighbor { key_hash: [2; 32], home: :holly }
  expect broken_by(hot_for(0), (edit it) => it.neighbors.put("ann", impostor)) == rule
}

// Ann's lens A has fed the Holly garden for this many ticks, and has then been put away.
fn fed_for(ticks: Int, until: Int) -> State {
  var state = State.new()
  state.join("ann", [1; 32])
  state.handle_lens("ann", :a, :mount(Pose { tower: 1, height: 30, tilt: 66 }))
  for tick in 0..until {
    if tick == ticks { state.handle_lens("ann", :a, :unmount) }
    state.advance()
  }

  state
}

test "a tick keeps the rules through every basket and supper of a winter, and into the next" {
  var state = fed_for(0, until: 0)
  for _ in 0..13 * 52 {
    expect broken_by(state, (edit it) => it.advance()) is none
    state.advance()
  }
}

test "a basket can't be made up or lost, with or without a tick" {
  rule = "the larder changes only by a tick's baskets, supper or new winter"
  (one, other) = each((0, 48), (48, 0))
  before = fed_for(one, until: 53)
  expect broken_by(before, (edit it) => it.town = fed_for(other, until: each(53, 54)).town) == rule
}
