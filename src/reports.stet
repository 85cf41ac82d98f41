// Describes the town in words and figures.
import ./light { Tally }
import ./sun { Tick }

pub fn date(tick: Tick) -> Text { "Day {sun.day_of(tick)}, {sun.clock(tick)}" }

pub fn light_account(tick: Tick, tally: Tally) -> Text {
  """
    {date(tick)}. Light entered: {tally.entered}
      delivered: {tally.delivered()} to gardens
      absorbed: {tally.absorbed()} (roofs {tally.roofs.sum()}, lenses {tally.glass}, stone {tally.stone})
      lost: {tally.lost}
    """
}
