// Plays drawn moves, undos and crashes on the server, and on a plain model of the lenses.
import server/scenarios { close }
import ./helpers {
  ann_and_bo, answer, nothing_to_undo, restart, send, set_up, sign_in, with_server,
}

with scenarios

// There are few players, lenses and places, so that steps often get in each other's way.
type Player = ann | bo
type Few = a | b | g | h | i
type Spot = Int where 0 <= it < 8
type Move = mount(Spot) | slide(Spot) | tilt(Spot) | hood | unhood | unmount
type Step = move(Player, Few, Move) | undo(Player) | kill | power_loss
type Steps = List<Step> where it.size <= 24

data Placed { tower: Int, height: Int, tilt: Int, keeper: Player, is_hooded: Bool }

table width_of(lens: Few) -> Int {
  :a or :b => 8
  :g or :h => 4
  :i       => 6
}

fn command(lens: Few, move: Move) -> Text {
  match move {
    :mount(spot) => "mount {lens.name} {1 + spot % 4} {20 + spot} 5"
    :slide(spot) => "slide {lens.name} {14 + 2 * spot}"
    :tilt(spot) => "tilt {lens.name} -{spot}"
    :hood => "hood {lens.name}"
    :unhood => "unhood {lens.name}"
    :unmount => "unmount {lens.name}"
  }
}

// Makes the move, if README.md allows it. No roof smokes in this test, so no hood is tied, and
// three days never pass.
fn try_move(edit model: Map<Few, Placed>, who: Player, lens: Few, move: Move) -> Bool {
  if not model.has(lens) and move is not :mount(_) { return false }
  var placed = model.get(lens)
    else Placed { tower: 0, height: 0, tilt: 0, keeper: who, is_hooded: false }
  if placed.keeper != who { return false }

  match move {
    :mount(spot) => placed = Placed { ..placed, tower: 1 + spot % 4, height: 20 + spot, tilt: 5 }
    :slide(spot) => placed.height = 14 + 2 * spot
    :tilt(spot) => placed.tilt = -spot
    :hood => placed.is_hooded = true
    :unhood => placed.is_hooded = false
    :unmount => return model.swap_remove(lens) is not none
  }

  try_place(edit model, lens, placed)
}

// Puts the lens back as it was, or on the heap, if README.md and NOTES.md allow it.
fn try_undo(edit model: Map<Few, Placed>, who: Player, lens: Few, was: Placed?) -> Bool {
  if model.get(lens) is some(it) and it.keeper != who { return false }
  if was is some(placed) { return try_place(edit model, lens, placed) }

  _ = model.swap_remove(lens)
  true
}

fn try_place(edit model: Map<Few, Placed>, lens: Few, take placed: Placed) -> Bool {
  if model.count((other, it) => other != lens and it.keeper == placed.keeper) == 4 { return false }
  for other, it in model {
    gap = 2 * (it.height - placed.height).abs() - width_of(other) - width_of(lens)
    if other != lens and it.tower == placed.tower and gap <= 0 { return false }
  }

  model[lens] = placed
  true
}

fn expect_lenses(model: Map<Few, Placed>) {
  list = send("guest", "lenses")
  for lens in Few.all {
    letter = lens.name.upper_ascii()
    row = list.lines().first_where(line => line.starts_with("{letter}  "))
      else panic("no row: {list}")
    ending = if model.get(lens) is some(it) {
      "{it.tower} {it.height} {it.tilt} {it.keeper.name}"
    } else {
      "heap"
    }

    expect row.words().list().join(" ").ends_with(" {ending}")
    expect list.contains("\n{letter} is hooded.") == (model.get(lens)?.is_hooded == true)
  }
}

// Each run begins with these, so that most of its moves find a lens mounted.
const opening: List<Step> = [
  :move(:ann, :a, :mount(0)),
  :move(:ann, :g, :mount(1)),
  :move(:ann, :h, :mount(2)),
  :move(:bo, :b, :mount(3)),
]

fn play_against_model(steps: [Step]) {
  with_server(() => {
    logins = set_up(ann_and_bo)
    var model = Map<Few, Placed>(), last_moves = Map<Player, (Few, Placed?)>()
    for step in opening + steps {
      if step is :move(who, lens, move) {
        reply = send(who.name, command(lens, move))
        was = model.get(lens)
        is_made = try_move(edit model, who, lens, move)
        expect reply.lines().last() is some(line)
          and line.starts_with(if is_made { "Lens " } else { "! " })
        if is_made { last_moves[who] = (lens, was) }
      } else if step is :undo(who) {
        reply = answer(who.name, "undo")
        expect (reply == nothing_to_undo) == not last_moves.has(who)
        if last_moves.get(who) is some((lens, was)) and try_undo(edit model, who, lens, was) {
          expect reply.starts_with("Lens {lens.name.upper_ascii()} ")
          _ = last_moves.swap_remove(who)
        } else {
          expect reply.starts_with("! ")
        }
      } else {
        restart(if step is :kill { :kill } else { :power_loss })
        close("guest")
        for i, login in logins { expect sign_in(login) == "Welcome back, {ann_and_bo[i]}." }
      }

      expect_lenses(model)
    }
  })
}

test "the lenses are where the confirmed moves and undos put them, whenever the server crashes" (
  steps: Steps,
) {
  play_against_model(steps)
}

test "a neighbor's hands are still full after a crash" {
  play_against_model([
    :move(:bo, :b, :unmount),
    :move(:ann, :b, :mount(3)),
    :move(:ann, :b, :hood),
    :power_loss,
    :move(:ann, :i, :mount(7)),
    :move(:ann, :b, :slide(0)),
    :move(:ann, :i, :mount(7)),
    :move(:bo, :i, :mount(7)),
  ])
}
