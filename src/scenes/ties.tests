// A hood that's put on someone else's lens to save a roof, and is tied on.
import server/scenarios { wait }
import ./helpers {
  ann_bo_and_cy, answer, burn_moss, date_now, moss_warning, race, receive, restart, send, set_up,
  tied_for_six, wait_for_smoke, wait_until, with_server,
}

with scenarios

test "hooding the lenses that a warning names saves the roof, though their keeper fights it" {
  with_server(() => {
    set_up(ann_bo_and_cy, [burn_moss, "mount c 3 34 64"])
    wait_for_smoke(ann_bo_and_cy)
    for (lens, light_left) in [("K", 972), ("C", 0)] {
      expect answer("bo", "hood {lens}") == "Lens {lens} {tied_for_six}"
      expect answer("ann", "unhood {lens}") == "! That hood is tied on for 6 more ticks."
      expect answer("cy", "look").words().get(3) == "{light_left}"  // on the Moss roof
    }

    wait(1m)
    expect receive("bo") == "* The Moss roof has stopped smoking."
  })
}

test "a tie runs out after six ticks without any news, and the hood stays until it's taken off" {
  with_server(() => {
    set_up(ann_bo_and_cy, [burn_moss])
    wait_for_smoke(ann_bo_and_cy)
    _ = send("bo", "hood k")
    wait(5m)
    for line in ["unhood k", "unmount k"] {
      expect answer("ann", line) == "! That hood is tied on for 1 more tick."
    }

    expect answer("cy", "unhood k") == "! That lens is kept by ann. Ask them with say."
    expect answer("cy", "trace k") == "Lens K is hooded, and tied for 1 more tick."

    wait(1m)
    expect receive("ann") == "" and answer("ann", "lenses") == "K is hooded."
    expect answer("ann", "unhood k").starts_with("Lens K catches ")
    wait(2m)
    expect receive("ann") == ""
    wait(1m)
    expect receive("ann").starts_with("{moss_warning} 12 ticks.") and date_now() == "Day 1, 10:00"
  })
}

test "a tie is the same after the lens is moved or hooded again, and after a crash" {
  with_server(() => {
    set_up(ann_bo_and_cy, [burn_moss])
    wait_for_smoke(ann_bo_and_cy)
    _ = send("bo", "hood k")
    wait(2m)
    for line in ["tilt k 50", "mount k 4 30 50", "slide k 20", "hood k"] {
      expect answer("ann", line) == "Lens K is hooded, and tied for 4 more ticks."
    }

    restart(:kill)
    expect answer("guest", "lenses") == "K is hooded, and tied for 4 more ticks."
  })
}

test "the ticks of the night count toward a tie" {
  with_server(() => {
    wait_until("Day 1, 15:00")
    set_up(ann_bo_and_cy, [burn_moss])
    wait_for_smoke(ann_bo_and_cy)
    wait(2m)
    expect date_now() == "Day 1, 15:50" and answer("bo", "hood k") == "Lens K {tied_for_six}"
    wait(2m)
    expect date_now() == "Day 1, night"
    expect answer("bo", "trace k") == "Lens K is hooded, and tied for 4 more ticks."
    wait(3m)
    expect date_now() == "Day 2, 08:00"
    expect answer("ann", "unhood k") == "! That hood is tied on for 1 more tick."
    wait(1m)
    expect answer("ann", "unhood k").starts_with("Lens K catches ")
  })
}

test "a hood on a free lens is tied too, and stays so for whoever takes the lens over" {
  with_server(() => {
    set_up(ann_bo_and_cy, [burn_moss])
    wait_for_smoke(ann_bo_and_cy)
    wait_until("Day 5, 10:10")  // The roof has just begun to smoke again.
    for name in ["bo", "cy"] { expect answer(name, "hood k") == "Lens K {tied_for_six}" }
    expect answer("cy", "tilt k 50") == "Lens K {tied_for_six}"
    expect send("cy", "lenses").contains("50    cy\n")
    expect answer("cy", "unhood k") == "! That hood is tied on for 6 more ticks."
  })
}

test "a hood on a free lens isn't tied if the roof that it lights is already scorched" {
  with_server(() => {
    set_up(ann_bo_and_cy, [burn_moss])
    wait_for_smoke(ann_bo_and_cy)
    wait_until("Day 4, 08:00")
    expect send("bo", "look").contains("scorched")
    expect answer("bo", "hood k") == "Lens K is hooded."
    expect answer("cy", "unhood k").starts_with("Lens K catches ")
  })
}

test "when a neighbor hoods a burning lens as its keeper unhoods it, the hood stays on" {
  with_server(() => {
    set_up(ann_bo_and_cy, [burn_moss])
    wait_for_smoke(ann_bo_and_cy)
    replies = race(["bo", "ann"], ["hood k", "unhood k"])
    expect replies[0].contains("Lens K {tied_for_six}")
    expect answer("cy", "lenses") == "K {tied_for_six}"
  })
}

test "help explains the tie" {
  with_server(() => {
    expect send("guest", "help").contains("the hood is then tied on for 6 ticks")
  })
}
