// The sun, the weather and the larder.
import server/scenarios { power_loss, start, wait }
import ./helpers {
  ann_and_bo, Crash, feed_the_town, hear_until, mount_a, pass_days, receive, restart, send, set_up,
  wait_ticks, wait_until, with_server,
}

with scenarios

// ## The sky

test "the sun moves by itself, and carries on from where it was after a restart" {
  with_server(() => {
    expect send("guest", "light") == """
      Day 1, 08:00. Light entered: 6850
        delivered: 0 to gardens
        absorbed: 500 (roofs 0, lenses 0, stone 500)
        lost: 6350
      """

    wait(3m)
    expect send("guest", "light").starts_with("Day 1, 08:30.")

    power_loss()
    wait(5m)
    start([])
    expect send("later", "light").starts_with("Day 1, 08:30.")
  })
}

test "the light that enters follows the weather, whichever winter it is" {
  with_server(() => {
    set_up(["ann"])
    for (sunrises, date, light) in [
      (0, "Day 1, 08:00", 6850),
      (1, "Day 2, 08:10", 5069),
      (1, "Day 3, 12:00", 19180),
      (2, "Day 5, 08:00", 3425),
      (8, "Day 13, 08:00", 9590),
    ] {
      pass_days("ann", sunrises)
      wait_until(date)
      expect send("ann", "light").starts_with("{date}. Light entered: {light}\n")
    }
  })
}

test "at night there's no light, and the gardens sleep" {
  with_server(() => {
    set_up(ann_and_bo, [mount_a])
    hear_until("ann", "The sun sets")
    expect send("ann", "trace A") == "Lens A is waiting for the sun."
    expect send("ann", "light") == """
      Day 1, night. Light entered: 0
        delivered: 0 to gardens
        absorbed: 0 (roofs 0, lenses 0, stone 0)
        lost: 0
      """

    view = send("ann", "look")
    expect view.starts_with("Day 1, night. Baskets today: 1. Best day: 1. Larder: 9. Sky: clear.\n")
    expect view.count("asleep") == 6
    expect view.lines().last_items(3)[0].words().list()[..2] == ["grown", "20%"]
  })
}

test "a night has the sky of the day before, and its forecast is for the day after" {
  with_server(() => {
    wait_until("Day 1, 15:50")
    wait_ticks(4)  // to the night's last tick
    expect send("guest", "look").lines()[0].ends_with(" Sky: clear.")
    expect send("guest", "forecast")
      .starts_with("Light on each garden/roof through day 2 (hazy), if nothing is moved:\n")
    wait(1m)
    expect send("later", "look").lines()[0].ends_with(" Sky: hazy.")
  })
}

test "a guest can read the almanac, and help explains the goal" {
  with_server(() => {
    expect send("guest", "almanac") == """
      Winter 1, day 1 of 12. Supper: 4. Hungry nights: 0.
      Larder: 12 (12 stored, 0 picked, 0 eaten).
      Day 1: clear, sun 8 to 15 degrees.
      Day 2: hazy, sun 7 to 14 degrees.
      Day 3: frosty, sun 6 to 13 degrees.
      Day 4: hazy, sun 5 to 12 degrees.
      Day 5: cloudy, sun 4 to 11 degrees.
      Day 6: clear, sun 3 to 10 degrees.
      Day 7: hazy, sun 2 to 9 degrees.
      """

    expect send("guest", "help").contains("get through a winter of 12 days without a hungry night")
  })
}

// ## The larder

test "a town that does nothing eats its stores in three days, and then goes hungry" {
  with_server(() => {
    expect send("guest", "look")
      .starts_with("Day 1, 08:00. Baskets today: 0. Best day: 0. Larder: 12. Sky: clear.\n")

    set_up(["ann"])
    pass_days("ann", 2)
    expect hear_until("ann", "The sun sets") == """
      * The sun sets. The town picked 0 baskets.
      * Supper takes 4 baskets, and leaves 0.
      * Tomorrow will be hazy.
      """

    pass_days("ann", 9)
    expect hear_until("ann", "The sun sets") == """
      * The sun sets. The town picked 0 baskets.
      * The town goes hungry, 4 baskets short.
      * Winter 1 is over. Hungry nights: 9.
      * Tomorrow will be frosty.
      """

    expect send("ann", "look").contains(" Larder: 0. ")
    expect hear_until("ann", "The sun rises")
      == "* The sun rises behind the ridge.\n* Winter 2 begins. Supper is 4 baskets."
    expect send("ann", "look").contains(" Larder: 12. ")
  })
}

test "a winter with no hungry night makes supper bigger, and it never shrinks" {
  with_server(() => {
    login = set_up(["ann"], [feed_the_town])[0]
    pass_days("ann", 11)
    wait_until("Day 12, 15:50")
    _ = receive("ann")
    expect hear_until("ann", "The sun sets") == """
      * The Sloe garden gives a basket of sprouts, thanks to ann.
      * The sun sets. The town picked 4 baskets.
      * Supper takes 4 baskets, and leaves 3.
      * Winter 1 is over. Hungry nights: 0.
      * Tomorrow will be frosty. As the lenses stand, expect smoke at Moss.
      """

    restart(:kill, [login])
    expect send("ann", "almanac").starts_with("""
      Winter 1, day 12 of 12. Supper: 4. Hungry nights: 0.
      Larder: 3 (12 stored, 39 picked, 48 eaten).
      Day 12: hazy, sun 7 to 14 degrees.
      Day 13: frosty, sun 8 to 15 degrees.
      """)

    expect hear_until("ann", "The sun rises")
      == "* The sun rises behind the ridge.\n* Winter 2 begins. Supper is 5 baskets."
    expect send("ann", "almanac").starts_with("""
      Winter 2, day 1 of 12. Supper: 5. Hungry nights: 0.
      Larder: 12 (12 stored, 0 picked, 0 eaten).
      """)

    pass_days("ann", 11)
    expect hear_until("ann", "The sun sets").contains("\n* Winter 2 is over. Hungry nights: 4.\n")
    expect hear_until("ann", "The sun rises").ends_with("\n* Winter 3 begins. Supper is 5 baskets.")
  })
}

test "whatever fails, a basket and a supper are each counted once, along with their news" {
  set_time_limit(120s)
  with_server(() => {
    // Mounted now, the lens ripens Holly's crop one tick before sunset.
    set_up(["ann"])
    wait_until("Day 1, 09:50")
    _ = send("ann", mount_a)
    wait_until("Day 1, 15:40")
    wait(55s)
    simulate(() => wait(70s))

    // A slow save may still be under way, so both of these are asked at one moment.
    seen = send("guest", "almanac\nnews")
    (baskets, suppers) = (seen.count(" gives a basket "), seen.count("\n  Supper takes 4 baskets"))
    expect suppers <= baskets <= 1 and suppers == seen.count("\n  The sun sets.")
    expect seen.contains("(12 stored, {baskets} picked, {4 * suppers} eaten).")

    wait_ticks(3)
    expect send("later", "almanac").contains("Larder: 9 (12 stored, 1 picked, 4 eaten).")
  })
}

// ## The larder against a plain model

// The larder, as someone would reckon it who had README.md and the news of each basket and sunset.
data Ledger { day: Int = 1, held: Int = 12, picked: Int = 0, hungry: Int = 0, supper: Int = 4 }

fn Ledger.hear(edit self, news: Str) {
  for line in news.lines() {
    if line.contains(" gives a basket ") {
      @held += 1
      @picked += 1
    } else if line.starts_with("* The sun sets.") {
      short = @supper - @held
      expect news.contains(
        if short > 0 {
          "{line}\n* The town goes hungry, {short} basket"
        } else {
          "{line}\n* Supper takes {@supper} baskets, and leaves {-short}.\n"
        }
      )

      @held = max(-short, 0)
      if short > 0 { @hungry += 1 }
    } else if line.starts_with("* The sun rises") {
      @day += 1
      if @day % 12 == 1 {
        self = Ledger { day: @day, supper: if @hungry == 0 { @supper + 1 } else { @supper } }
      }
    }
  }
}

fn Ledger.account(self) -> Text {
  """
    day {(@day - 1) % 12 + 1} of 12. Supper: {@supper}. Hungry nights: {@hungry}.
    Larder: {@held} (12 stored, {@picked} picked, {12 + @picked - @held} eaten).
    """
}

test "the larder follows the news for a winter, though the server crashes after each piece of it" {
  set_time_limit(120s)
  (lenses, crash) = each((feed_the_town, Crash.power_loss), (mount_a, Crash.kill))
  with_server(() => {
    login = set_up(["ann"], [lenses])[0]
    var ledger = Ledger {}
    while ledger.day <= 13 {
      ledger.hear(hear_until("ann", "* "))
      restart(crash, [login])
      expect send("ann", "almanac").contains(ledger.account())
    }

    expect ledger.supper == if lenses == feed_the_town { 5 } else { 4 }
  })
}
