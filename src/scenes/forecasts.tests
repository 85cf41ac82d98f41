// Forecasts, and the outlook at sunset.
import server/scenarios
import ./helpers {
  ann_and_bo, answer, burn_moss, date_now, hear_until, mount_a, no_smoke_today, pass_days, send,
  set_up, wait_until, with_server,
}

with scenarios

const moss_trampled = "The Moss roof is scorched, so its garden is trampled until"

// The lines below the table, in the forecast that Ann gets by typing this.
fn forecast_says(line: Str = "forecast") -> Text {
  from_last_row = send("ann", line).cut_text("\ngrowth ").1 else panic("no table")
  from_last_row.cut('\n').1 else panic("nothing below the table")
}

test "a guest can have a forecast for any of seven days, and no other" {
  with_server(() => {
    for word in ["0", "8", "soon"] {
      expect send("guest", "forecast {word}") == "! A day is a whole number from 1 to 7."
    }

    expect send("guest", "forecast") == send("guest", "forecast 1")
    expect send("guest", "forecast 3")
      .starts_with("Light on each garden/roof through day 3 (frosty), if nothing is moved:\n")

    set_up(["ann"])
    pass_days("ann", 1)
    hear_until("ann", "The sun sets")
    expect send("ann", "forecast") == send("ann", "forecast 3")
    expect send("ann", "forecast 1") == "! A day is a whole number from 2 to 8."
    for day in [2, 8] {
      expect send("ann", "forecast {day}").contains(" through day {day} ")
    }
  })
}

test "the outlook names a roof that will smoke, but isn't a warning" {
  with_server(() => {
    set_up(ann_and_bo, [mount_a])
    expect hear_until("ann", "The sun sets").ends_with("""
      * The sun sets. The town picked 1 basket, its best day yet!
      * Supper takes 4 baskets, and leaves 9.
      * Tomorrow will be hazy.
      """)

    expect hear_until("ann", "The sun sets").ends_with("""
      * Supper takes 4 baskets, and leaves 6.
      * Tomorrow will be frosty. As the lenses stand, expect smoke at Holly.
      """)

    expect answer("bo", "hood A") == "! That lens is kept by ann. Ask them with say."
    expect answer("ann", "forecast") == "The Holly roof would smoke at 09:30, and SCORCH at 11:30."

    hear_until("ann", "* WARNING: the Holly roof is smoking, and may scorch in 12 ticks.")
    expect date_now() == "Day 3, 09:30"
    hear_until("ann", "* The Holly roof is SCORCHED.")
    expect date_now() == "Day 3, 11:30"

    pass_days("ann", 1)
    expect hear_until("ann", "The sun sets")
      .contains("\n* The town goes hungry, 2 baskets short.\n")
  })
}

// ## Forecasts from the roofs as they are

test "after a move at noon, today's forecast has this afternoon's smoke, and the whole day's table" {
  with_server(() => {
    set_up(ann_and_bo)
    pass_days("ann", 2)
    wait_until("Day 3, 12:00")
    _ = send("ann", "mount K 2 31 65")
    expect forecast_says() == "The Ivy roof would smoke at 13:40, and SCORCH at 15:40."
    expect send("ann", "forecast").lines()[4].words().list()[..3] == ["10:00", "0/0", "0/2592"]

    hear_until("ann", "* WARNING: the Ivy roof is smoking")
    expect date_now() == "Day 3, 13:40"
    expect forecast_says() == "The Ivy roof is smoking, and would SCORCH at 15:40."
    hear_until("ann", "* The Ivy roof is SCORCHED.")
    expect date_now() == "Day 3, 15:40"
  })
}

test "today's forecast counts a move, a hood or an undo in the tick that it's made" {
  with_server(() => {
    set_up(ann_and_bo)
    wait_until("Day 1, 12:00")
    _ = send("ann", burn_moss)
    expect forecast_says() == "The Moss roof would smoke at 12:30, and SCORCH at 14:30."

    wait_until("Day 1, 12:30")
    expect answer("ann", "hood K") == "Lens K is hooded."
    expect forecast_says() == no_smoke_today
    expect answer("ann", "undo").starts_with("Lens K catches ")
    expect forecast_says() == "The Moss roof would smoke at 13:10, and SCORCH at 15:10."
  })
}

test "today's forecast says whether a smoking roof would scorch" {
  with_server(() => {
    set_up(ann_and_bo, [burn_moss])
    wait_until("Day 1, 10:10")
    expect forecast_says() == "The Moss roof is smoking, and would SCORCH at 10:30."
    _ = send("ann", "tilt K 44")
    expect forecast_says() == "The Moss roof is smoking, but wouldn't scorch."
  })
}

test "today's forecast waits for a scorched roof to be mended, and has no smoke at night" {
  with_server(() => {
    set_up(ann_and_bo, [burn_moss])
    hear_until("ann", "The sun sets")
    expect forecast_says("forecast 1") == "{no_smoke_today}\n{moss_trampled} 10:30 on day 2."
    expect forecast_says() == forecast_says("forecast 2")

    pass_days("ann", 1)
    expect forecast_says() == """
      The Moss roof would smoke at 11:00, and SCORCH at 13:00.
      {moss_trampled} 10:30 on day 2.
      """
  })
}

test "a forecast says how long a garden is trampled, and help says that growth leaves that out" {
  with_server(() => {
    set_up(ann_and_bo)
    wait_until("Day 1, 13:00")
    _ = send("ann", burn_moss)
    wait_until("Day 1, 15:50")
    _ = send("ann", "mount K 2 28 52")

    trampled = "{moss_trampled} 15:30 on day 2."
    expect send("ann", "forecast 2").lines()[10].words().get(3) == "+144%"
    expect forecast_says("forecast 2") == "No roof would smoke.\n{trampled}"
    expect forecast_says("forecast 1") == "{no_smoke_today}\n{trampled}"
    expect not forecast_says("forecast 3").contains("trampled")

    hear_until("ann", "* The Moss roof is mended.")
    expect date_now() == "Day 2, 15:30" and forecast_says() == no_smoke_today
    expect send("ann", "help").contains("growth is for a garden that's never trampled")
  })
}
