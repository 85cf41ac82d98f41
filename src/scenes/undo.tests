// Taking back a move.
import tasks
import server/scenarios { wait }
import ./helpers {
  ann_and_bo, ann_bo_and_cy, answer, burn_moss, date_now, mount_a, nothing_to_undo, pass_days, race,
  receive, restart, send, set_up, tied_for_six, wait_for_smoke, wait_ticks, wait_until, with_server,
}

with scenarios

const a_feeds = "Lens A catches 850 and feeds Holly garden 180, Holly roof 360 and Ivy garden 90."
const a_is_back = "* ann undoes a move. Lens A is on tower 1, 30 up, tilted 66"

test "an undo needs a name, a move and no other words, and help lists it" {
  with_server(() => {
    set_up(ann_and_bo)
    expect send("guest", "undo") == "! First join NAME, or login NAME KEY."
    expect send("ann", "undo") == nothing_to_undo
    expect send("ann", "undo A") == "! Type it like this: undo"
    expect receive("bo") == "" and send("guest", "help").contains("\nundo  ")
  })
}

test "an undo takes back one move, even one that changed nothing" {
  with_server(() => {
    set_up(ann_and_bo, [mount_a, "tilt A 50"])
    expect send("ann", "undo") == "{a_is_back}.\n{a_feeds}" and receive("bo") == "{a_is_back}."
    expect send("ann", "undo") == nothing_to_undo
    expect answer("ann", "tilt A 50\ntilt A 50\nundo")
      == "Lens A catches 1200 and feeds Ivy garden 405, Ivy roof 450 and Moss garden 90."
  })
}

test "each neighbor undoes their own last move" {
  with_server(() => {
    set_up(ann_and_bo, [mount_a])
    _ = send("bo", "mount L 3 33 55")
    _ = receive("ann")
    expect send("ann", "undo")
      == "* ann undoes a move. Lens A is on the heap.\nLens A is on the heap."
    expect send("guest", "lenses").contains("55    bo\nL catches ")
    expect answer("bo", "undo") == "Lens L is on the heap."
  })
}

test "a refused move, a remark or a forecast isn't the last move" {
  with_server(() => {
    set_up(ann_and_bo, [mount_a])
    forecast = send("ann", "forecast 3")
    _ = send("ann", "mount A 5 20 40")
    for line in ["slide A 99", "tilt B 0", "mount B 5 21 0"] {
      expect send("ann", line).starts_with("! ")
    }

    _ = send("ann", "say hello")
    expect send("ann", "forecast 3") != forecast
    expect answer("ann", "undo") == a_feeds and send("ann", "forecast 3") == forecast
  })
}

test "an undo puts a hood back on, or takes it off" {
  with_server(() => {
    set_up(ann_and_bo, [mount_a, "hood A"])
    for line in ["unmount A", "unhood A"] {
      _ = send("ann", line)
      expect send("ann", "undo") == "{a_is_back}, and hooded.\nLens A is hooded."
    }

    expect answer("ann", "unhood A\nhood A\nundo") == a_feeds
  })
}

test "an undo doesn't take time back, and keeps the lens for three days from then" {
  with_server(() => {
    set_up(ann_and_bo, [mount_a, "hood A", "tilt A 50"])
    pass_days("ann", 2)
    expect send("ann", "undo") == "{a_is_back}, and hooded.\nLens A is hooded."
    expect send("ann", "look")
      .starts_with("Day 3, 08:00. Baskets today: 0. Best day: 0. Larder: 4.")

    pass_days("ann", 2)
    wait_until("Day 5, 15:50")
    expect answer("bo", "tilt A 40") == "! That lens is kept by ann. Ask them with say."
    pass_days("ann", 1)
    expect date_now() == "Day 6, 08:00"
    expect answer("bo", "tilt A 40") == "Lens A is hooded."
  })
}

test "a last move never expires, and its undo takes over a lens that has become free" {
  with_server(() => {
    set_up(ann_and_bo, [mount_a, "hood A", "unmount A"])
    _ = send("bo", "mount A 6 12 0")
    pass_days("ann", 13)
    expect send("ann", "undo") == "{a_is_back}, and hooded.\nLens A is hooded."
    expect answer("bo", "undo") == "! That lens is kept by ann. Ask them with say."
  })
}

// ## When there's no room, or the lens is kept

test "an undo waits while a neighbor keeps the lens, or has another in its place" {
  (move, refusal, remedy) = each(
    ("mount A 4 20 0", "! That lens is kept by bo. Ask them with say.", "unmount A"),
    ("mount B 1 28 0", "! It would knock against lens B.", "unmount B"),
  )

  with_server(() => {
    set_up(ann_and_bo, [mount_a, "unmount A"])
    _ = send("bo", move)
    seen = send("guest", "lenses\nnews")
    expect answer("ann", "undo") == refusal and send("guest", "lenses\nnews") == seen

    _ = send("bo", remedy)
    expect answer("ann", "undo") == a_feeds
  })
}

test "an undo can't make a fifth lens" {
  with_server(() => {
    set_up(ann_and_bo, ["mount G 3 12 0", "mount H 4 12 0", "mount I 5 12 0", "mount J 6 12 0"])
    _ = send("bo", "mount A 2 12 0")
    pass_days("ann", 3)
    expect answer("ann", "unmount A") == "Lens A is on the heap."
    expect answer("ann", "undo") == "! You already keep 4 lenses. Unmount one first."

    _ = send("bo", "unmount G")
    expect answer("ann", "undo") == "Lens A catches no light."
  })
}

// ## Tied hoods

test "nobody's undo takes a tied hood off, and afterward only the keeper's does" {
  (mounts, outcome) =
    each((burn_moss, "Lens K is on the heap."), ("{burn_moss}\ntilt k 44", "Lens K catches "))
  with_server(() => {
    set_up(ann_bo_and_cy, [mounts])
    wait_for_smoke(ann_bo_and_cy)
    _ = send("bo", "hood k")
    expect answer("bo", "undo") == nothing_to_undo
    wait(5m)
    expect answer("ann", "undo") == "! That hood is tied on for 1 more tick."
    wait(1m)
    expect answer("bo", "undo") == nothing_to_undo
    expect answer("ann", "undo").starts_with(outcome)
  })
}

test "I can't undo my own tied hood on a free lens, either" {
  with_server(() => {
    set_up(ann_bo_and_cy, [burn_moss])
    wait_for_smoke(ann_bo_and_cy)
    wait_until("Day 5, 10:10")  // The lens is free, and the roof has just begun to smoke again.
    expect answer("bo", "hood k") == "Lens K {tied_for_six}"
    expect answer("bo", "undo") == nothing_to_undo
    wait_ticks(6)
    expect answer("bo", "undo") == nothing_to_undo
    expect send("cy", "lenses").contains("43    ann (free)\n")
  })
}

test "a hood that doesn't get tied can be undone, though the lens is another's or is already tied" {
  with_server(() => {
    set_up(ann_bo_and_cy, [burn_moss])
    wait_for_smoke(ann_bo_and_cy)
    wait_until("Day 4, 08:00")  // The lens is free, and the roof is scorched.
    expect answer("bo", "hood k") == "Lens K is hooded."
    expect answer("bo", "undo").starts_with("Lens K catches ")

    wait_until("Day 5, 10:10")  // The roof has just begun to smoke again.
    for name in ["cy", "bo"] { expect answer(name, "hood k") == "Lens K {tied_for_six}" }
    expect answer("bo", "undo") == "Lens K {tied_for_six}"
  })
}

test "a hood that's tied on leaves its maker nothing to undo, even after a crash" {
  with_server(() => {
    logins = set_up(ann_and_bo, [burn_moss])
    _ = send("bo", "mount G 6 12 0")
    wait_ticks(3)
    expect answer("bo", "hood K") == "Lens K {tied_for_six}"
    expect answer("bo", "undo") == nothing_to_undo

    restart(:kill, logins)
    wait_until("Day 1, 09:30")
    expect answer("ann", "unmount K") == "Lens K is on the heap."
    expect answer("bo", "undo") == nothing_to_undo
    expect answer("guest", "trace K") == "Lens K is on the heap."
    expect send("guest", "lenses").contains(" 6      12      0     bo\n")

    expect answer("bo", "tilt G 5\nundo").starts_with("Lens G ")
  })
}

// ## Races and crashes

test "when three of my connections undo at once, the move is taken back once" {
  with_server(() => {
    login = set_up(ann_and_bo, [mount_a, "tilt A 50"])[0]
    for i in 0..3 { _ = send("ann-{i}", login) }
    replies = simulate(only: [], () => tasks.map_index(3, i => send("ann-{i}", "undo")))
    expect replies.count(reply => reply.contains(a_feeds)) == 1
    expect replies.count(reply => reply.contains(nothing_to_undo)) == 2
    expect receive("bo") == "{a_is_back}."
  })
}

test "when I undo as a neighbor reaches for that lens or its place, one of us gets it" {
  with_server(() => {
    set_up(ann_and_bo, [mount_a, "unmount A"])
    replies = race(ann_and_bo, ["undo", each("mount A 2 30 60", "mount B 1 28 60")])
    expect replies.count(reply => reply.contains(" catches ")) == 1
    expect replies.count(reply => reply.contains("\n! ")) == 1
    expect send("guest", "lenses").count("heap") == 11
  })
}

test "a last move outlasts a crash, and so does its undoing" {
  with_server(() => {
    login = set_up(ann_and_bo, [mount_a, "slide A 20"])[0]
    restart(:kill, [login])
    expect answer("ann", "undo") == a_feeds

    restart(:kill, [login])
    expect send("guest", "lenses").contains(" 1      30      66    ann\n")
    expect answer("ann", "undo") == nothing_to_undo
  })
}

test "whatever fails, a confirmed undo is kept, and trying again takes the move back just once" {
  with_server(() => {
    // The sun may move during a fault, so the lens is hooded to keep its reply the same.
    login = set_up(ann_and_bo, [mount_a, "hood A", "slide A 20"])[0]
    reply = simulate(() => send("ann", "undo"))
    restart(:power_loss, [login])

    seen = send("guest", "lenses\nnews")
    is_undone = seen.contains(" 30      66    ann\n")
    expect is_undone or not reply.contains("Lens A")
    expect is_undone == seen.contains("ann undoes a move.")
    expect answer("ann", "undo") == if is_undone { nothing_to_undo } else { "Lens A is hooded." }
    expect send("ann", "news").count("ann undoes a move.") == 1
    expect send("ann", "lenses").contains(" 30      66    ann\n")
  })
}
