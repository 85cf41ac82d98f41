// A rule that allowed too much would be proved too, so these tests make changes that break each
// one.
import server/saved_state { fake_tx, run_rules }
import ./rig { Pose }

// The name of the first rule that the change breaks.
fn broken_by(before: State, change: fn(edit State)) -> Text? {
  var after = copy before, tx = fake_tx("", Moment.epoch())
  change(edit after)
  run_rules(before, after, edit tx)
  "{(try tx.broken_rule).text()}"
}

// Ann's lens K has been too much for the Moss roof for this many ticks.
fn hot_for(ticks: Int) -> State {
  var state = State.new()
  state.join("ann", [1; 32])
  state.join("bo", [2; 32])
  state.handle_lens("ann", :k, :mount(Pose { tower: 2, height: 28, tilt: 43 }))
  for _ in 0..ticks { state.advance() }
  state
}

test "a tick keeps the rules as a roof heats, smokes, scorches and is mended" {
  var state = hot_for(0)
  for _ in 0..70 {
    expect broken_by(state, (edit it) => it.advance()) is none
    state.advance()
  }
}

test "a roof can't skip a tick, go back, or heat in light that it didn't get" {
  rule = "a roof changes only by a tick's light"
  expect broken_by(hot_for(5), (edit it) => it.town = hot_for(7).town) == rule
  expect broken_by(hot_for(5), (edit it) => it.town = hot_for(4).town) == rule

  var hooded = hot_for(5)
  hooded.handle_lens("ann", :k, :hood)
  expect broken_by(hooded, (edit it) => it.town = hot_for(6).town) == rule

  hooded.advance()
  expect broken_by(hooded, (edit it) => it.town = hot_for(6).town) == rule
}

test "a roof can't begin to smoke without a new warning that names it" {
  var before = hot_for(2)
  before.announce("WARNING: the Moss roof is smoking")
  broken = broken_by(before, (edit it) => {
    _ = it.town.advance()
    it.announce(each("WARNING: the Ivy roof is smoking", "The Moss roof is fine."))
  })

  expect broken == "a roof's first smoke is in the news"
}

test "news can't be reworded, removed early or numbered again" {
  rule = "news stands until it's 1,000 items old"
  expect broken_by(hot_for(3), (edit it) => it.news.put(3, NewsItem { text: "All's well." }))
    == rule
  expect broken_by(hot_for(3), (edit it) => it.news.remove(3)) == rule
  expect broken_by(hot_for(3), (edit it) => it.news_count -= 1) == rule

  var full = hot_for(3)
  for _ in 0..1_000 { full.say("bo", "hello") }
  expect broken_by(full, (edit it) => it.say("bo", "hello")) is none
  expect broken_by(full, (edit it) => it.news.remove(4)) == rule
}
