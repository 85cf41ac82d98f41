// Plays drawn quarrels over one lens on the server, and on a plain model of its tie.
import server/scenarios { wait }
import ./helpers { ann_and_bo, answer, nothing_to_undo, restart, send, set_up, with_server }

with scenarios

type Player = ann | bo

// Ann and Bo quarrel over lens K. `aim` mounts it to burn the Moss roof, and `turn` tilts it away.
type Act = aim | turn | hood | unhood | unmount | undo
type Ticks = Int where 1 <= it <= 4
type Quarrel = act(Player, Act) | pass(Ticks) | power_loss
type Quarrels = List<Quarrel> where it.size <= 24  // so three days never pass

type Stood = on_heap | bare | hooded

// It's on the heap if it has no keeper. `tie` counts down.
data LensK {
  keeper: Player? = none,
  is_hooded: Bool = false,
  tie: Int = 0,
  before_last_move: [Stood?; 2] = [none; 2],  // for each player
}

table line_for(act: Act) -> Str {
  :aim     => "mount k 2 28 43"
  :turn    => "tilt k 0"
  :hood    => "hood k"
  :unhood  => "unhood k"
  :unmount => "unmount k"
  :undo    => "undo"
}

fn LensK.ticks_left(self) -> Text {
  if @tie == 1 { "1 more tick" } else { "{@tie} more ticks" }
}

// Does what README.md and NOTES.md say, and returns the refusal if there is one.
fn LensK.act(edit self, who: Player, act: Act, is_burning: Bool) -> Text? {
  undone = @before_last_move[Int(who)]
  if act is :undo and undone is none { return nothing_to_undo }
  if @keeper is none and act is not (:aim | :undo) {
    return "! That lens is still on the heap. Mount it first."
  }

  var gets_tied = false
  if @keeper is some(keeper) and keeper != who {
    if act is not :hood or not is_burning {
      return "! That lens is kept by {keeper.name}. Ask them with say."
    }

    @tie = 6
    gets_tied = true
  }

  bares = act is :unhood | :unmount or (act is :undo and undone != :hooded)
  if bares and @tie > 0 { return "! That hood is tied on for {@ticks_left()}." }

  stood: Stood = if @keeper is none { :on_heap } else if @is_hooded { :hooded } else { :bare }
  @before_last_move[Int(who)] = if act is :undo or gets_tied { none } else { stood }
  match act {
    :aim | :turn => @keeper = who
    :hood => @is_hooded = true
    :unhood => @is_hooded = false
    :unmount => self = LensK { before_last_move: @before_last_move }
    :undo => {
      @keeper = if undone == :on_heap { none } else { who }
      @is_hooded = undone == :hooded
    }
  }

  none
}

// Each run begins with this, so that most of its moves find a hood tied on.
const rescue: List<Quarrel> = [:act(:ann, :aim), :pass(3), :act(:bo, :hood)]

test "a hood is tied for just as long as README.md says, through any moves and crashes" (
  steps: Quarrels,
) {
  // These ticks are long enough for all of the commands to fit in one.
  with_server(5m, () => {
    logins = set_up(ann_and_bo)
    var model = LensK {}, is_burning = false
    for step in rescue + steps {
      match step {
        :act(who, act) => {
          reply = answer(who.name, line_for(act))
          refusal = model.act(who, act, is_burning)
          expect if refusal is some(text) { reply == text } else { reply.starts_with("Lens K ") }
        }
        :pass(ticks) => {
          for _ in 0..ticks { wait(5m) }
          model.tie = max(model.tie - ticks, 0)
        }
        :power_loss => restart(:power_loss, logins)
      }

      // The model doesn't trace light, so the server says whether K is burning the roof.
      seen = send("ann", "look\nlenses")
      is_burning = seen.contains("SMOKES") and seen.lines().last()?.contains(" Moss roof ") == true
      expect seen.ends_with("\nK is hooded.") == (model.is_hooded and model.tie == 0)
      expect seen.ends_with("\nK is hooded, and tied for {model.ticks_left()}.") == (model.tie > 0)
    }
  })
}
