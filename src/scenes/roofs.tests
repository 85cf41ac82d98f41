// Smoke, warnings and scorching.
import server/scenarios { power_loss, set_disk_fault, start, wait, write_bytes }
import ./helpers {
  ann_and_bo, ann_bo_and_cy, answer, burn_moss, date_now, moss_warning, race, receive, restart,
  send, set_up, sign_in, tied_for_six, wait_for_smoke, wait_ticks, wait_until, with_server,
}

with scenarios

test "a roof smokes, everyone is warned, and twelve ticks later it scorches" {
  with_server(() => {
    set_up(["ann"], [burn_moss])
    wait(2m)
    expect receive("ann") == ""
    wait(1m)
    expect receive("ann") == "{moss_warning} 12 ticks. Anyone may hood lens K."

    wait(11m)
    expect receive("ann") == ""
    view = send("latecomer", "look")
    expect view.starts_with("{moss_warning} 1 tick. Anyone may hood lens K.")
    expect view.contains("(~)") and view.contains("cool       cool       SMOKES 1   cool")

    wait(1m)
    expect receive("ann").starts_with("* The Moss roof is SCORCHED.")
    expect send("latecomer", "look").contains("x%%x")
  })
}

test "a roof looks hot at once, and its warning names each lens that shines on it" {
  with_server(() => {
    set_up(ann_and_bo, [burn_moss])
    _ = send("bo", "mount C 3 34 64")
    view = send("ann", "look")
    expect view.contains("\nDay 1, 08:00.")
    expect view.lines().last_items(2).map(row => copy row.words().list()[3]) == ["hot", "1350"]

    wait_until("Day 1, 08:20")
    for name in ann_and_bo { expect receive(name) == "" }
    wait_until("Day 1, 08:30")
    for name in ann_and_bo {
      expect receive(name) == "{moss_warning} 12 ticks. Anyone may hood lens C or K."
    }
  })
}

test "a neighbor saves a smoking roof by hooding the lens on it, and can't hood any other" {
  with_server(() => {
    set_up(ann_and_bo, [burn_moss, "mount e 5 20 60"])
    expect send("bo", "hood k").ends_with("! That lens is kept by ann. Ask them with say.")

    wait(3m)
    expect send("bo", "hood e").ends_with("! That lens is kept by ann. Ask them with say.")
    expect send("bo", "hood k")
      == "* bo hoods lens K.\nLens K is hooded, and tied for 6 more ticks."
    wait(1m)
    expect receive("bo") == "* The Moss roof has stopped smoking."
  })
}

test "when a keeper and two neighbors reach for a burning lens at once, it ends up hooded and still hers" {
  with_server(() => {
    set_up(ann_bo_and_cy, [burn_moss])
    wait_ticks(3)

    // It burns the roof at either tilt, until it's hooded.
    replies = race(ann_bo_and_cy, ["tilt k 44", "hood k", "hood k"])
    expect replies[0].contains("\nLens K ")
    expect replies[1..].count(reply => reply.contains("\nLens K {tied_for_six}")) == 1
    expect replies[1..].count(reply => reply.contains("! That lens is kept by ann.")) == 1

    list = send("guest", "lenses")
    expect list.contains("44    ann\n") and list.ends_with("K {tied_for_six}")
  })
}

// ## Breaks in the light

test "a flash of light as each tick ends never makes a roof smoke" {
  with_server(() => {
    set_up(["ann"], [burn_moss, "hood k"])
    var heard = ""
    for _ in 0..16 {
      wait(50s)
      heard += send("ann", "unhood k")
      wait(10s)
      heard += send("ann", "hood k")
    }

    expect heard.count(" Moss roof ") >= 16  // Each flash did fall on it.
    expect not heard.contains("SCORCHED") and not heard.contains("WARNING")
  })
}

test "a keeper's hood stops the smoke, even if she takes it off and the server crashes" {
  with_server(() => {
    login = set_up(["ann"], [burn_moss])[0]
    wait_until("Day 1, 10:20")  // The roof would scorch as this tick ends.
    expect send("ann", "hood k").ends_with("Lens K is hooded.")
    expect send("ann", "unhood k").contains("Lens K catches ")

    restart(:power_loss)
    expect sign_in(login).starts_with("{moss_warning} 1 tick.")
    wait(1m)
    expect receive("ann") == "* The Moss roof has stopped smoking."
  })
}

test "a keeper's own hood isn't tied, and is a break in the light however soon it comes off" {
  with_server(() => {
    set_up(ann_bo_and_cy, [burn_moss])
    wait_for_smoke(ann_bo_and_cy)
    expect answer("ann", "hood k") == "Lens K is hooded."
    expect answer("ann", "unhood k").starts_with("Lens K catches ")
    wait(1m)
    expect receive("ann") == "* The Moss roof has stopped smoking."
    wait(2m)
    expect receive("ann") == ""
    wait(1m)
    expect receive("ann").starts_with("{moss_warning} 12 ticks.") and date_now() == "Day 1, 09:10"
  })
}

test "a hood that's undone at once is still a break in the light" {
  with_server(() => {
    set_up(ann_bo_and_cy, [burn_moss])
    wait_for_smoke(ann_bo_and_cy)
    expect answer("ann", "hood k\nundo").starts_with("Lens K catches ")
    wait(1m)
    expect receive("ann") == "* The Moss roof has stopped smoking."
  })
}

// ## Time to act on a warning

test "whatever fails, a roof never smokes without a warning in the news" {
  set_time_limit(120s)
  with_server(() => {
    set_up(["ann"], [burn_moss])
    wait(2m + 55s)
    simulate(() => wait(10s))

    is_smoking = send("guest", "look").contains("SMOKES")
    expect send("guest", "news").count("  WARNING") == if is_smoking { 1 } else { 0 }
  })
}

test "the sun stands still while nothing can be saved, and doesn't hurry afterward" {
  with_server(() => {
    set_up(["ann"], [burn_moss])
    wait(3m)
    expect receive("ann").starts_with("{moss_warning} 12 ticks.")

    set_disk_fault(:full)
    wait(15m)
    expect send("ann", "hood k") == "! That couldn't be saved, so it didn't happen."
    expect send("ann", "look").contains("SMOKES 12")

    set_disk_fault(:ok)
    wait(1m)
    expect send("ann", "look").contains("SMOKES 11")
  })
}

test "a crash neither shortens a warning nor hides it from those who come back" {
  with_server(() => {
    login = set_up(["ann"], [burn_moss])[0]
    wait(5m)
    power_loss()
    wait(30m)
    start([])
    expect sign_in(login) == "{moss_warning} 10 ticks. Anyone may hood lens K.\nWelcome back, ann."

    wait(9m)
    expect receive("ann") == ""
    wait(1m)
    expect receive("ann").starts_with("* The Moss roof is SCORCHED.")
  })
}

test "a warning reaches every connection, though one has stopped reading or is partway through a line" {
  with_server(() => {
    set_up(["ann"], [burn_moss])
    _ = receive("silent")
    _ = write_bytes("typing", "loo", 1s)

    // These replies are far more than the network will hold for it.
    expect write_bytes("stalled", "look\n".repeat(200), 0s).bytes().size < 1_000
    wait(3m)
    for connection in ["ann", "silent", "typing"] {
      expect write_bytes(connection, "", 1s).bytes()
        == "{moss_warning} 12 ticks. Anyone may hood lens K.\n"
    }
  })
}

test "a warning isn't held back while a player's later commands are saved" {
  with_server(() => {
    set_up(["ann"], [burn_moss])
    wait(2m + 55s)
    set_disk_fault(:slow(2s))
    _ = write_bytes("ann", "say hello\n".repeat(50), 0s)
    wait(15s)
    expect send("guest", "news").contains("WARNING")
    expect receive("ann").contains(moss_warning)
  })
}
