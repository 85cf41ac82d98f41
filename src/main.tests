// These tests run the real main on a simulated network, disk and clock.
import server/scenarios { close, wait }
import ./scenes/helpers {
  ann_and_bo, answer, nothing_to_undo, restart, send, set_up, sign_in, with_server,
}

with scenarios

// ## The server against a plain model

// There are few players, lenses and places, so that steps often get in each other's way.
type Player = ann | bo
type Few = a | b | g | h | i
type Spot = Int where 0 <= it < 8
type Move = mount(Spot) | slide(Spot) | tilt(Spot) | hood | unhood | unmount
type Step = move(Player, Few, Move) | undo(Player) | kill | power_loss
type Steps = List<Step> where it.size <= 24

data Placed { tower: Int, height: Int, tilt: Int, keeper: Player, is_hooded: Bool }

table width_of(lens: Few) -> Int {
  :a or :b => 8
  :g or :h => 4
  :i       => 6
}

fn command(lens: Few, move: Move) -> Text {
  match move {
    :mount(spot) => "mount {lens.name} {1 + spot % 4} {20 + spot} 5"
    :slide(spot) => "slide {lens.name} {14 + 2 * spot}"
    :tilt(spot) => "tilt {lens.name} -{spot}"
    :hood => "hood {lens.name}"
    :unhood => "unhood {lens.name}"
    :unmount => "unmount {lens.name}"
  }
}

// Makes the move, if README.md allows it. No roof smokes in this test, so no hood is tied, and
// three days never pass.
fn try_move(edit model: Map<Few, Placed>, who: Player, lens: Few, move: Move) -> Bool {
  if not model.has(lens) and move is not :mount(_) { return false }
  var placed = model.get(lens)
    else Placed { tower: 0, height: 0, tilt: 0, keeper: who, is_hooded: false }
  if placed.keeper != who { return false }

  match move {
    :mount(spot) => placed = Placed { ..placed, tower: 1 + spot % 4, height: 20 + spot, tilt: 5 }
    :slide(spot) => placed.height = 14 + 2 * spot
    :tilt(spot) => placed.tilt = -spot
    :hood => placed.is_hooded = true
    :unhood => placed.is_hooded = false
    :unmount => return model.swap_remove(lens) is not none
  }

  try_place(edit model, lens, placed)
}

// Puts the lens back as it was, or on the heap, if README.md allows it.
fn try_undo(edit model: Map<Few, Placed>, who: Player, lens: Few, was: Placed?) -> Bool {
  if model.get(lens) is some(it) and it.keeper != who { return false }
  if was is some(placed) { return try_place(edit model, lens, placed) }

  _ = model.swap_remove(lens)
  true
}

fn try_place(edit model: Map<Few, Placed>, lens: Few, take placed: Placed) -> Bool {
  if model.count((other, it) => other != lens and it.keeper == placed.keeper) == 4 { return false }
  for other, it in model {
    gap = 2 * (it.height - placed.height).abs() - width_of(other) - width_of(lens)
    if other != lens and it.tower == placed.tower and gap <= 0 { return false }
  }

  model[lens] = placed
  true
}

fn expect_lenses(model: Map<Few, Placed>) {
  list = send("guest", "lenses")
  for lens in Few.all {
    letter = lens.name.upper_ascii()
    row = list.lines().first_where(line => line.starts_with("{letter}  "))
      else panic("no row: {list}")
    ending = if model.get(lens) is some(it) {
      "{it.tower} {it.height} {it.tilt} {it.keeper.name}"
    } else {
      "heap"
    }

    expect row.words().list().join(" ").ends_with(" {ending}")
    expect list.contains("\n{letter} is hooded.") == (model.get(lens)?.is_hooded == true)
  }
}

// Each run begins with these, so that most of its moves find a lens mounted.
const opening: List<Step> = [
  :move(:ann, :a, :mount(0)),
  :move(:ann, :g, :mount(1)),
  :move(:ann, :h, :mount(2)),
  :move(:bo, :b, :mount(3)),
]

fn play_against_model(steps: [Step]) {
  with_server(() => {
    logins = set_up(ann_and_bo)
    var model = Map<Few, Placed>(), last_moves = Map<Player, (Few, Placed?)>()
    for step in opening + steps {
      if step is :move(who, lens, move) {
        reply = send(who.name, command(lens, move))
        was = model.get(lens)
        is_made = try_move(edit model, who, lens, move)
        expect reply.lines().last() is some(line)
          and line.starts_with(if is_made { "Lens " } else { "! " })
        if is_made { last_moves[who] = (lens, was) }
      } else if step is :undo(who) {
        reply = answer(who.name, "undo")
        expect (reply == nothing_to_undo) == not last_moves.has(who)
        if last_moves.get(who) is some((lens, was)) and try_undo(edit model, who, lens, was) {
          expect reply.starts_with("Lens {lens.name.upper_ascii()} ")
          _ = last_moves.swap_remove(who)
        } else {
          expect reply.starts_with("! ")
        }
      } else {
        restart(if step is :kill { :kill } else { :power_loss })
        close("guest")
        for i, login in logins { expect sign_in(login) == "Welcome back, {ann_and_bo[i]}." }
      }

      expect_lenses(model)
    }
  })
}

test "the lenses are where the confirmed moves and undos put them, whenever the server crashes" (
  steps: Steps,
) {
  play_against_model(steps)
}

test "a neighbor's hands are still full after a crash" {
  play_against_model([
    :move(:bo, :b, :unmount),
    :move(:ann, :b, :mount(3)),
    :move(:ann, :b, :hood),
    :power_loss,
    :move(:ann, :i, :mount(7)),
    :move(:ann, :b, :slide(0)),
    :move(:ann, :i, :mount(7)),
    :move(:bo, :i, :mount(7)),
  ])
}

// ## Ties against a plain model

// Ann and Bo quarrel over lens K. `aim` mounts it to burn the Moss roof, and `turn` tilts it away.
type Act = aim | turn | hood | unhood | unmount | undo
type Ticks = Int where 1 <= it <= 4
type Quarrel = act(Player, Act) | pass(Ticks) | power_loss
type Quarrels = List<Quarrel> where it.size <= 24  // so three days never pass

type Stood = on_heap | bare | hooded

// It's on the heap if it has no keeper. `tie` counts down.
data LensK {
  keeper: Player? = none,
  is_hooded: Bool = false,
  tie: Int = 0,
  before_last_move: [Stood?; 2] = [none; 2],  // for each player
}

table line_for(act: Act) -> Str {
  :aim     => "mount k 2 28 43"
  :turn    => "tilt k 0"
  :hood    => "hood k"
  :unhood  => "unhood k"
  :unmount => "unmount k"
  :undo    => "undo"
}

fn LensK.ticks_left(self) -> Text {
  if @tie == 1 { "1 more tick" } else { "{@tie} more ticks" }
}

// Does what README.md says, and returns the refusal if there is one.
fn LensK.act(edit self, who: Player, act: Act, is_burning: Bool) -> Text? {
  undone = @before_last_move[Int(who)]
  if act is :undo and undone is none { return nothing_to_undo }
  if @keeper is none and act is not (:aim | :undo) {
    return "! That lens is still on the heap. Mount it first."
  }

  var gets_tied = false
  if @keeper is some(keeper) and keeper != who {
    if act is not :hood or not is_burning {
      return "! That lens is kept by {keeper.name}. Ask them with say."
    }

    @tie = 6
    gets_tied = true
  }

  bares = act is :unhood | :unmount or (act is :undo and undone != :hooded)
  if bares and @tie > 0 { return "! That hood is tied on for {@ticks_left()}." }

  stood: Stood = if @keeper is none { :on_heap } else if @is_hooded { :hooded } else { :bare }
  @before_last_move[Int(who)] = if act is :undo or gets_tied { none } else { stood }
  match act {
    :aim | :turn => @keeper = who
    :hood => @is_hooded = true
    :unhood => @is_hooded = false
    :unmount => self = LensK { before_last_move: @before_last_move }
    :undo => {
      @keeper = if undone == :on_heap { none } else { who }
      @is_hooded = undone == :hooded
    }
  }

  none
}

// Each run begins with this, so that most of its moves find a hood tied on.
const rescue: List<Quarrel> = [:act(:ann, :aim), :pass(3), :act(:bo, :hood)]

test "a hood is tied for just as long as README.md says, through any moves and crashes" (
  steps: Quarrels,
) {
  // These ticks are long enough for all of the commands to fit in one.
  with_server(5m, () => {
    logins = set_up(ann_and_bo)
    var model = LensK {}, is_burning = false
    for step in rescue + steps {
      match step {
        :act(who, act) => {
          reply = answer(who.name, line_for(act))
          refusal = model.act(who, act, is_burning)
          expect if refusal is some(text) { reply == text } else { reply.starts_with("Lens K ") }
        }
        :pass(ticks) => {
          for _ in 0..ticks { wait(5m) }
          model.tie = max(model.tie - ticks, 0)
        }
        :power_loss => restart(:power_loss, logins)
      }

      // The model doesn't trace light, so the server says whether K is burning the roof.
      seen = send("ann", "look\nlenses")
      is_burning = seen.contains("SMOKES") and seen.lines().last()?.contains(" Moss roof ") == true
      expect seen.ends_with("\nK is hooded.") == (model.is_hooded and model.tie == 0)
      expect seen.ends_with("\nK is hooded, and tied for {model.ticks_left()}.") == (model.tie > 0)
    }
  })
}
