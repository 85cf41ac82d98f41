// How much a name or an address may ask for at once.
import server/scenarios { wait, write_bytes }
import ./helpers {
  ann_and_bo, ann_bo_and_cy, answer, burn_moss, join, mount_a, no_smoke_today, race, receive, send,
  set_up, tied_for_six, too_much, wait_for_smoke, with_server,
}

with scenarios

// ## A name's quota

test "a neighbor who floods the town is slowed down" {
  with_server(() => {
    set_up(["ann"])
    replies = send("ann", "say hi\n".repeat(70)).lines()
    expect replies.count(line => line == "* ann says: hi") == 60
    expect replies.last() == too_much
  })
}

test "an undo costs as much quota as a move, and one that's too fast can be tried again" {
  with_server(() => {
    set_up(ann_and_bo)
    replies = send("ann", "say hi\n{"{mount_a}\nundo\n".repeat(30)}")
    expect replies.count("\nLens A is on the heap.") == 29
    expect replies.ends_with(too_much)
    wait(1s)
    expect answer("ann", "undo") == "Lens A is on the heap."
  })
}

test "a second connection doesn't give a neighbor more moves or remarks" {
  with_server(() => {
    _ = send("again", join("ann"))
    _ = send("ann", "say hi\n".repeat(60))
    expect send("again", "mount a 1 30 60").ends_with(too_much)
    wait(1s)
    expect send("again", "mount a 1 30 60").contains("Lens A catches")
  })
}

// ## An address's quotas

test "an address that asks for too much is slowed down, but can still leave" {
  with_server(() => {
    (line, ending) = each(("forecast\n", no_smoke_today), ("forecast 7\n", "No roof would smoke."))
    replies = send("guest", "{line.repeat(101)}quit")
    expect replies.count(ending) == 100
    expect replies.ends_with("{too_much}\nGoodbye.")
  })
}

test "an address may ask to join 200 times at once, and then once a minute" {
  with_server(() => {
    set_up(["ann"])
    replies = send("guest", "join ann\n".repeat(200)).lines()
    expect replies.count(line => line == "! That name is taken.") == 199
    expect send("guest", "join bo") == too_much
    wait(1m)
    expect send("guest", "join bo").contains("Welcome, bo.")
  })
}

// ## Floods that could hold up a rescue

// Sends a line just after a guest at the same address has used up what's left of its quota.
fn send_amid_flood(connection: Str, line: Str) -> Text {
  while not send("guest", "light\n".repeat(500)).ends_with(too_much) {}
  _ = write_bytes("guest", "light\n".repeat(50), 0s)
  send(connection, line)
}

test "a guest who floods my address can't get my hood refused, but my own flood can" {
  with_server(() => {
    set_up(ann_bo_and_cy, [burn_moss])
    wait_for_smoke(ann_bo_and_cy)
    expect send_amid_flood("bo", "hood K") == "* bo hoods lens K.\nLens K {tied_for_six}"

    wait(1s)  // His name's quota is full again.
    replies = send_amid_flood("bo", "hood K\n".repeat(100))
    expect replies.count("! That lens is kept by ann.") == 60 and replies.count(too_much) == 40
  })
}

test "other names who use up their own quotas can't get my hood refused" {
  with_server(() => {
    set_up(ann_bo_and_cy, [burn_moss])
    wait_for_smoke(ann_bo_and_cy)
    for name in ["ann", "cy"] { expect answer(name, "hood a\n".repeat(70)) == too_much }

    replies = race(ann_bo_and_cy, ["say no\n".repeat(9), "hood K", "hood a\n".repeat(9)])
    expect replies[1].contains("Lens K {tied_for_six}")
  })
}

test "a guest's hood, and a neighbor's other commands, still count against their address" {
  (who, line) = each(
    ("ann", "tilt K 0"),
    ("ann", "unhood K"),
    ("ann", "undo"),
    ("ann", "say hi"),
    ("ann", "look"),
    ("stranger", "hood K"),
  )
  with_server(() => {
    set_up(ann_and_bo, [burn_moss])
    _ = receive(who)
    expect send_amid_flood(who, line) == too_much
  })
}
