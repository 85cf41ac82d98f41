// These tests run the real main on a simulated network, disk and clock.
import tasks
import server/scenarios { close, wait }
import ./scenes/helpers {
  ann_and_bo, ann_bo_and_cy, answer, burn_moss, date_now, mount_a, nothing_to_undo, pass_days, race,
  receive, restart, send, set_up, sign_in, tied_for_six, wait_for_smoke, wait_ticks, wait_until,
  with_server,
}

with scenarios

// ## Undo

const a_feeds = "Lens A catches 850 and feeds Holly garden 180, Holly roof 360 and Ivy garden 90."
const a_is_back = "* ann undoes a move. Lens A is on tower 1, 30 up, tilted 66"

test "an undo needs a name, a move and no other words, and help lists it" {
  with_server(() => {
    set_up(ann_and_bo)
    expect send("guest", "undo") == "! First join NAME, or login NAME KEY."
    expect send("ann", "undo") == nothing_to_undo
    expect send("ann", "undo A") == "! Type it like this: undo"
    expect receive("bo") == "" and send("guest", "help").contains("\nundo  ")
  })
}

test "an undo takes back one move, even one that changed nothing" {
  with_server(() => {
    set_up(ann_and_bo, [mount_a, "tilt A 50"])
    expect send("ann", "undo") == "{a_is_back}.\n{a_feeds}" and receive("bo") == "{a_is_back}."
    expect send("ann", "undo") == nothing_to_undo
    expect answer("ann", "tilt A 50\ntilt A 50\nundo")
      == "Lens A catches 1200 and feeds Ivy garden 405, Ivy roof 450 and Moss garden 90."
  })
}

test "each neighbor undoes their own last move" {
  with_server(() => {
    set_up(ann_and_bo, [mount_a])
    _ = send("bo", "mount L 3 33 55")
    _ = receive("ann")
    expect send("ann", "undo")
      == "* ann undoes a move. Lens A is on the heap.\nLens A is on the heap."
    expect send("guest", "lenses").contains("55    bo\nL catches ")
    expect answer("bo", "undo") == "Lens L is on the heap."
  })
}

test "a refused move, a remark or a forecast isn't the last move" {
  with_server(() => {
    set_up(ann_and_bo, [mount_a])
    forecast = send("ann", "forecast 3")
    _ = send("ann", "mount A 5 20 40")
    for line in ["slide A 99", "tilt B 0", "mount B 5 21 0"] {
      expect send("ann", line).starts_with("! ")
    }

    _ = send("ann", "say hello")
    expect send("ann", "forecast 3") != forecast
    expect answer("ann", "undo") == a_feeds and send("ann", "forecast 3") == forecast
  })
}

test "an undo puts a hood back on, or takes it off" {
  with_server(() => {
    set_up(ann_and_bo, [mount_a, "hood A"])
    for line in ["unmount A", "unhood A"] {
      _ = send("ann", line)
      expect send("ann", "undo") == "{a_is_back}, and hooded.\nLens A is hooded."
    }

    expect answer("ann", "unhood A\nhood A\nundo") == a_feeds
  })
}

test "a last move outlasts a crash, and so does its undoing" {
  with_server(() => {
    login = set_up(ann_and_bo, [mount_a, "slide A 20"])[0]
    restart(:kill, [login])
    expect answer("ann", "undo") == a_feeds

    restart(:kill, [login])
    expect send("guest", "lenses").contains(" 1      30      66    ann\n")
    expect answer("ann", "undo") == nothing_to_undo
  })
}

test "an undo doesn't take time back, and keeps the lens for three days from then" {
  with_server(() => {
    set_up(ann_and_bo, [mount_a, "hood A", "tilt A 50"])
    pass_days("ann", 2)
    expect send("ann", "undo") == "{a_is_back}, and hooded.\nLens A is hooded."
    expect send("ann", "look")
      .starts_with("Day 3, 08:00. Baskets today: 0. Best day: 0. Larder: 4.")

    pass_days("ann", 2)
    wait_until("Day 5, 15:50")
    expect answer("bo", "tilt A 40") == "! That lens is kept by ann. Ask them with say."
    pass_days("ann", 1)
    expect date_now() == "Day 6, 08:00"
    expect answer("bo", "tilt A 40") == "Lens A is hooded."
  })
}

test "an undo waits while a neighbor keeps the lens, or has another in its place" {
  (move, refusal, remedy) = each(
    ("mount A 4 20 0", "! That lens is kept by bo. Ask them with say.", "unmount A"),
    ("mount B 1 28 0", "! It would knock against lens B.", "unmount B"),
  )

  with_server(() => {
    set_up(ann_and_bo, [mount_a, "unmount A"])
    _ = send("bo", move)
    seen = send("guest", "lenses\nnews")
    expect answer("ann", "undo") == refusal and send("guest", "lenses\nnews") == seen

    _ = send("bo", remedy)
    expect answer("ann", "undo") == a_feeds
  })
}

test "a last move never expires, and its undo takes over a lens that has become free" {
  with_server(() => {
    set_up(ann_and_bo, [mount_a, "hood A", "unmount A"])
    _ = send("bo", "mount A 6 12 0")
    pass_days("ann", 13)
    expect send("ann", "undo") == "{a_is_back}, and hooded.\nLens A is hooded."
    expect answer("bo", "undo") == "! That lens is kept by ann. Ask them with say."
  })
}

test "an undo can't make a fifth lens" {
  with_server(() => {
    set_up(ann_and_bo, ["mount G 3 12 0", "mount H 4 12 0", "mount I 5 12 0", "mount J 6 12 0"])
    _ = send("bo", "mount A 2 12 0")
    pass_days("ann", 3)
    expect answer("ann", "unmount A") == "Lens A is on the heap."
    expect answer("ann", "undo") == "! You already keep 4 lenses. Unmount one first."

    _ = send("bo", "unmount G")
    expect answer("ann", "undo") == "Lens A catches no light."
  })
}

test "nobody's undo takes a tied hood off, and afterward only the keeper's does" {
  (mounts, outcome) =
    each((burn_moss, "Lens K is on the heap."), ("{burn_moss}\ntilt k 44", "Lens K catches "))
  with_server(() => {
    set_up(ann_bo_and_cy, [mounts])
    wait_for_smoke(ann_bo_and_cy)
    _ = send("bo", "hood k")
    expect answer("bo", "undo") == nothing_to_undo
    wait(5m)
    expect answer("ann", "undo") == "! That hood is tied on for 1 more tick."
    wait(1m)
    expect answer("bo", "undo") == nothing_to_undo
    expect answer("ann", "undo").starts_with(outcome)
  })
}

test "I can't undo my own tied hood on a free lens, either" {
  with_server(() => {
    set_up(ann_bo_and_cy, [burn_moss])
    wait_for_smoke(ann_bo_and_cy)
    wait_until("Day 5, 10:10")  // The lens is free, and the roof has just begun to smoke again.
    expect answer("bo", "hood k") == "Lens K {tied_for_six}"
    expect answer("bo", "undo") == nothing_to_undo
    wait_ticks(6)
    expect answer("bo", "undo") == nothing_to_undo
    expect send("cy", "lenses").contains("43    ann (free)\n")
  })
}

test "a hood that doesn't get tied can be undone, though the lens is another's or is already tied" {
  with_server(() => {
    set_up(ann_bo_and_cy, [burn_moss])
    wait_for_smoke(ann_bo_and_cy)
    wait_until("Day 4, 08:00")  // The lens is free, and the roof is scorched.
    expect answer("bo", "hood k") == "Lens K is hooded."
    expect answer("bo", "undo").starts_with("Lens K catches ")

    wait_until("Day 5, 10:10")  // The roof has just begun to smoke again.
    for name in ["cy", "bo"] { expect answer(name, "hood k") == "Lens K {tied_for_six}" }
    expect answer("bo", "undo") == "Lens K {tied_for_six}"
  })
}

test "a hood that's tied on leaves its maker nothing to undo, even after a crash" {
  with_server(() => {
    logins = set_up(ann_and_bo, [burn_moss])
    _ = send("bo", "mount G 6 12 0")
    wait_ticks(3)
    expect answer("bo", "hood K") == "Lens K {tied_for_six}"
    expect answer("bo", "undo") == nothing_to_undo

    restart(:kill, logins)
    wait_until("Day 1, 09:30")
    expect answer("ann", "unmount K") == "Lens K is on the heap."
    expect answer("bo", "undo") == nothing_to_undo
    expect answer("guest", "trace K") == "Lens K is on the heap."
    expect send("guest", "lenses").contains(" 6      12      0     bo\n")

    expect answer("bo", "tilt G 5\nundo").starts_with("Lens G ")
  })
}

test "when three of my connections undo at once, the move is taken back once" {
  with_server(() => {
    login = set_up(ann_and_bo, [mount_a, "tilt A 50"])[0]
    for i in 0..3 { _ = send("ann-{i}", login) }
    replies = simulate(only: [], () => tasks.map_index(3, i => send("ann-{i}", "undo")))
    expect replies.count(reply => reply.contains(a_feeds)) == 1
    expect replies.count(reply => reply.contains(nothing_to_undo)) == 2
    expect receive("bo") == "{a_is_back}."
  })
}

test "when I undo as a neighbor reaches for that lens or its place, one of us gets it" {
  with_server(() => {
    set_up(ann_and_bo, [mount_a, "unmount A"])
    replies = race(ann_and_bo, ["undo", each("mount A 2 30 60", "mount B 1 28 60")])
    expect replies.count(reply => reply.contains(" catches ")) == 1
    expect replies.count(reply => reply.contains("\n! ")) == 1
    expect send("guest", "lenses").count("heap") == 11
  })
}

test "whatever fails, a confirmed undo is kept, and trying again takes the move back just once" {
  with_server(() => {
    // The sun may move during a fault, so the lens is hooded to keep its reply the same.
    login = set_up(ann_and_bo, [mount_a, "hood A", "slide A 20"])[0]
    reply = simulate(() => send("ann", "undo"))
    restart(:power_loss, [login])

    seen = send("guest", "lenses\nnews")
    is_undone = seen.contains(" 30      66    ann\n")
    expect is_undone or not reply.contains("Lens A")
    expect is_undone == seen.contains("ann undoes a move.")
    expect answer("ann", "undo") == if is_undone { nothing_to_undo } else { "Lens A is hooded." }
    expect send("ann", "news").count("ann undoes a move.") == 1
    expect send("ann", "lenses").contains(" 30      66    ann\n")
  })
}

// ## The server against a plain model

// There are few players, lenses and places, so that steps often get in each other's way.
type Player = ann | bo
type Few = a | b | g | h | i
type Spot = Int where 0 <= it < 8
type Move = mount(Spot) | slide(Spot) | tilt(Spot) | hood | unhood | unmount
type Step = move(Player, Few, Move) | undo(Player) | kill | power_loss
type Steps = List<Step> where it.size <= 24

data Placed { tower: Int, height: Int, tilt: Int, keeper: Player, is_hooded: Bool }

table width_of(lens: Few) -> Int {
  :a or :b => 8
  :g or :h => 4
  :i       => 6
}

fn command(lens: Few, move: Move) -> Text {
  match move {
    :mount(spot) => "mount {lens.name} {1 + spot % 4} {20 + spot} 5"
    :slide(spot) => "slide {lens.name} {14 + 2 * spot}"
    :tilt(spot) => "tilt {lens.name} -{spot}"
    :hood => "hood {lens.name}"
    :unhood => "unhood {lens.name}"
    :unmount => "unmount {lens.name}"
  }
}

// Makes the move, if README.md allows it. No roof smokes in this test, so no hood is tied, and
// three days never pass.
fn try_move(edit model: Map<Few, Placed>, who: Player, lens: Few, move: Move) -> Bool {
  if not model.has(lens) and move is not :mount(_) { return false }
  var placed = model.get(lens)
    else Placed { tower: 0, height: 0, tilt: 0, keeper: who, is_hooded: false }
  if placed.keeper != who { return false }

  match move {
    :mount(spot) => placed = Placed { ..placed, tower: 1 + spot % 4, height: 20 + spot, tilt: 5 }
    :slide(spot) => placed.height = 14 + 2 * spot
    :tilt(spot) => placed.tilt = -spot
    :hood => placed.is_hooded = true
    :unhood => placed.is_hooded = false
    :unmount => return model.swap_remove(lens) is not none
  }

  try_place(edit model, lens, placed)
}

// Puts the lens back as it was, or on the heap, if README.md allows it.
fn try_undo(edit model: Map<Few, Placed>, who: Player, lens: Few, was: Placed?) -> Bool {
  if model.get(lens) is some(it) and it.keeper != who { return false }
  if was is some(placed) { return try_place(edit model, lens, placed) }

  _ = model.swap_remove(lens)
  true
}

fn try_place(edit model: Map<Few, Placed>, lens: Few, take placed: Placed) -> Bool {
  if model.count((other, it) => other != lens and it.keeper == placed.keeper) == 4 { return false }
  for other, it in model {
    gap = 2 * (it.height - placed.height).abs() - width_of(other) - width_of(lens)
    if other != lens and it.tower == placed.tower and gap <= 0 { return false }
  }

  model[lens] = placed
  true
}

fn expect_lenses(model: Map<Few, Placed>) {
  list = send("guest", "lenses")
  for lens in Few.all {
    letter = lens.name.upper_ascii()
    row = list.lines().first_where(line => line.starts_with("{letter}  "))
      else panic("no row: {list}")
    ending = if model.get(lens) is some(it) {
      "{it.tower} {it.height} {it.tilt} {it.keeper.name}"
    } else {
      "heap"
    }

    expect row.words().list().join(" ").ends_with(" {ending}")
    expect list.contains("\n{letter} is hooded.") == (model.get(lens)?.is_hooded == true)
  }
}

// Each run begins with these, so that most of its moves find a lens mounted.
const opening: List<Step> = [
  :move(:ann, :a, :mount(0)),
  :move(:ann, :g, :mount(1)),
  :move(:ann, :h, :mount(2)),
  :move(:bo, :b, :mount(3)),
]

fn play_against_model(steps: [Step]) {
  with_server(() => {
    logins = set_up(ann_and_bo)
    var model = Map<Few, Placed>(), last_moves = Map<Player, (Few, Placed?)>()
    for step in opening + steps {
      if step is :move(who, lens, move) {
        reply = send(who.name, command(lens, move))
        was = model.get(lens)
        is_made = try_move(edit model, who, lens, move)
        expect reply.lines().last() is some(line)
          and line.starts_with(if is_made { "Lens " } else { "! " })
        if is_made { last_moves[who] = (lens, was) }
      } else if step is :undo(who) {
        reply = answer(who.name, "undo")
        expect (reply == nothing_to_undo) == not last_moves.has(who)
        if last_moves.get(who) is some((lens, was)) and try_undo(edit model, who, lens, was) {
          expect reply.starts_with("Lens {lens.name.upper_ascii()} ")
          _ = last_moves.swap_remove(who)
        } else {
          expect reply.starts_with("! ")
        }
      } else {
        restart(if step is :kill { :kill } else { :power_loss })
        close("guest")
        for i, login in logins { expect sign_in(login) == "Welcome back, {ann_and_bo[i]}." }
      }

      expect_lenses(model)
    }
  })
}

test "the lenses are where the confirmed moves and undos put them, whenever the server crashes" (
  steps: Steps,
) {
  play_against_model(steps)
}

test "a neighbor's hands are still full after a crash" {
  play_against_model([
    :move(:bo, :b, :unmount),
    :move(:ann, :b, :mount(3)),
    :move(:ann, :b, :hood),
    :power_loss,
    :move(:ann, :i, :mount(7)),
    :move(:ann, :b, :slide(0)),
    :move(:ann, :i, :mount(7)),
    :move(:bo, :i, :mount(7)),
  ])
}

// ## Ties against a plain model

// Ann and Bo quarrel over lens K. `aim` mounts it to burn the Moss roof, and `turn` tilts it away.
type Act = aim | turn | hood | unhood | unmount | undo
type Ticks = Int where 1 <= it <= 4
type Quarrel = act(Player, Act) | pass(Ticks) | power_loss
type Quarrels = List<Quarrel> where it.size <= 24  // so three days never pass

type Stood = on_heap | bare | hooded

// It's on the heap if it has no keeper. `tie` counts down.
data LensK {
  keeper: Player? = none,
  is_hooded: Bool = false,
  tie: Int = 0,
  before_last_move: [Stood?; 2] = [none; 2],  // for each player
}

table line_for(act: Act) -> Str {
  :aim     => "mount k 2 28 43"
  :turn    => "tilt k 0"
  :hood    => "hood k"
  :unhood  => "unhood k"
  :unmount => "unmount k"
  :undo    => "undo"
}

fn LensK.ticks_left(self) -> Text {
  if @tie == 1 { "1 more tick" } else { "{@tie} more ticks" }
}

// Does what README.md says, and returns the refusal if there is one.
fn LensK.act(edit self, who: Player, act: Act, is_burning: Bool) -> Text? {
  undone = @before_last_move[Int(who)]
  if act is :undo and undone is none { return nothing_to_undo }
  if @keeper is none and act is not (:aim | :undo) {
    return "! That lens is still on the heap. Mount it first."
  }

  var gets_tied = false
  if @keeper is some(keeper) and keeper != who {
    if act is not :hood or not is_burning {
      return "! That lens is kept by {keeper.name}. Ask them with say."
    }

    @tie = 6
    gets_tied = true
  }

  bares = act is :unhood | :unmount or (act is :undo and undone != :hooded)
  if bares and @tie > 0 { return "! That hood is tied on for {@ticks_left()}." }

  stood: Stood = if @keeper is none { :on_heap } else if @is_hooded { :hooded } else { :bare }
  @before_last_move[Int(who)] = if act is :undo or gets_tied { none } else { stood }
  match act {
    :aim | :turn => @keeper = who
    :hood => @is_hooded = true
    :unhood => @is_hooded = false
    :unmount => self = LensK { before_last_move: @before_last_move }
    :undo => {
      @keeper = if undone == :on_heap { none } else { who }
      @is_hooded = undone == :hooded
    }
  }

  none
}

// Each run begins with this, so that most of its moves find a hood tied on.
const rescue: List<Quarrel> = [:act(:ann, :aim), :pass(3), :act(:bo, :hood)]

test "a hood is tied for just as long as README.md says, through any moves and crashes" (
  steps: Quarrels,
) {
  // These ticks are long enough for all of the commands to fit in one.
  with_server(5m, () => {
    logins = set_up(ann_and_bo)
    var model = LensK {}, is_burning = false
    for step in rescue + steps {
      match step {
        :act(who, act) => {
          reply = answer(who.name, line_for(act))
          refusal = model.act(who, act, is_burning)
          expect if refusal is some(text) { reply == text } else { reply.starts_with("Lens K ") }
        }
        :pass(ticks) => {
          for _ in 0..ticks { wait(5m) }
          model.tie = max(model.tie - ticks, 0)
        }
        :power_loss => restart(:power_loss, logins)
      }

      // The model doesn't trace light, so the server says whether K is burning the roof.
      seen = send("ann", "look\nlenses")
      is_burning = seen.contains("SMOKES") and seen.lines().last()?.contains(" Moss roof ") == true
      expect seen.ends_with("\nK is hooded.") == (model.is_hooded and model.tie == 0)
      expect seen.ends_with("\nK is hooded, and tied for {model.ticks_left()}.") == (model.tie > 0)
    }
  })
}
