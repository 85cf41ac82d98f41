// Mounting lenses, and where their light goes.
import server/scenarios
import ./helpers {
  ann_and_bo, answer, join, mount_a, race, receive, send, set_up, wait_until, with_server,
}

with scenarios

test "a lens feeds a garden, and then another neighbor's lens" {
  with_server(() => {
    set_up(["ann"])
    expect send("ann", "mount A 1 30 60") == """
      * ann mounts lens A on tower 1, 30 up, tilted 60.
      Lens A catches 1000 and feeds Holly roof 360 and Ivy garden 540.
      """

    _ = join("bo")
    expect send("bo", "mount g 2 12 20").ends_with("Lens G catches 225 and feeds Ivy garden 40.")
    expect send("bo", "tilt a 10") == "! That lens is kept by ann. Ask them with say."
    expect receive("ann").ends_with("* bo mounts lens G on tower 2, 12 up, tilted 20.")
    expect send("ann", "slide a 12").ends_with("Lens A catches no light.")
    expect send("ann", "slide a 30").contains("and feeds lens G, Holly roof ")
    expect send("ann", "lenses").lines().last() is some(line) and line.starts_with("G catches ")
  })
}

test "a trace lists what a ray meets, in order" {
  with_server(() => {
    set_up(["ann"])
    expect send("ann", "trace a") == "Lens A is on the heap."

    // B is nearer the sun than A, and sends its beam there.
    _ = send("ann", "mount b 1 30 22\nmount a 2 24 45")
    expect send("ann", "trace b") == """
      One of 31 rays through lens B:
        50 light, heading 8.0 degrees down, meets lens B
        45 light, heading 30.0 degrees down, meets lens A
        40 light, heading 75.0 degrees down, ends in the Ivy garden
      """
  })
}

test "a lens that's tilted upward sends its light out of the valley" {
  with_server(() => {
    set_up(ann_and_bo)
    expect answer("ann", "mount A 1 30 -40") == "Lens A catches 1100 and feeds nothing."
    expect send("ann", "trace A") == """
      One of 22 rays through lens A:
        50 light, heading 8.0 degrees down, meets lens A
        45 light, heading 32.0 degrees up, leaves the valley
      """
  })
}

test "a hood stops another lens's beam, and the list says what each lens does" {
  with_server(() => {
    set_up(ann_and_bo, ["mount B 1 30 22"])
    for line in ["mount A 2 24 45", "hood A"] { _ = send("bo", line) }
    expect answer("ann", "trace B")
      == "  45 light, heading 30.0 degrees down, ends on the hood of lens A"

    list = send("ann", "lenses")
    for (letter, effect) in [("A", "bends"), ("C", "gathers"), ("E", "spreads")] {
      row = list.lines().first_where(line => line.starts_with("{letter}  ")) else panic("no row")
      expect row.words().get(5) == effect
    }

    expect list.ends_with("\nA is hooded.\nB catches 1550 and feeds Rowan roof 90.")
  })
}

test "a neighbor is thanked for another home's basket, but not for their own" {
  with_server(() => {
    set_up(ann_and_bo, [mount_a])
    _ = send("bo", "mount b 4 30 66")
    wait_until("Day 2, 08:00")
    news = receive("ann")
    expect news.contains("* The Holly garden gives a basket of kale, thanks to ann.")
    expect news.contains("* The Rowan garden gives a basket of parsnips, thanks to bo.")
    expect news.contains("* The sun sets. The town picked 2 baskets, its best day yet!")
    expect send("ann", "who") == """
      Population: 2
      NAME  HOME   THANKS
      bo    Ivy    1
      ann   Holly  0
      """
  })
}

test "a basket names the keeper of each lens that its light came through" {
  with_server(() => {
    set_up(ann_and_bo)
    _ = send("bo", "mount B 1 30 22")
    _ = send("ann", "mount A 2 24 45")
    wait_until("Day 1, 13:30")
    for name in ann_and_bo { expect not receive(name).contains("basket") }

    wait_until("Day 1, 13:40")
    for name in ann_and_bo {
      expect receive(name) == "* The Ivy garden gives a basket of leeks, thanks to ann and bo."
    }

    expect send("ann", "who") == """
      Population: 2
      NAME  HOME   THANKS
      ann   Holly  1
      bo    Ivy    0
      """
  })
}

test "when two neighbors reach for one lens or one place at once, one gets it" {
  with_server(() => {
    set_up(ann_and_bo)
    lines = each(["mount a 1 30 60", "mount a 2 30 60"], ["mount a 1 30 60", "mount b 1 28 60"])
    replies = race(ann_and_bo, lines)
    expect replies.count(reply => reply.contains(" catches ")) == 1
    expect replies.count(reply => reply.contains("\n! ")) == 1
    expect send("guest", "lenses").count("heap") == 11
  })
}

test "whatever fails, a confirmed mount is kept, and the news has it only if it happened" {
  with_server(() => {
    set_up(["ann"])
    reply = simulate(() => send("ann", "mount a 1 30 60"))

    expect send("guest", "lenses").contains("A catches") or not reply.contains("Lens A")

    // A slow save may still be under way, so both of these are asked at one moment.
    seen = send("guest", "lenses\nnews")
    expect seen.contains("A catches") == seen.contains("\n  ann mounts lens A")
  })
}
