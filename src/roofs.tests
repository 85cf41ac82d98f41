// Takes runs of (ticks, light), and returns the ticks at which something happens.
fn changes_under(runs: [(Size, Size)]) -> List<(Int, Change)> {
  var found = List<(Int, Change)>()
  for tick, change in history(runs.flat_map(((ticks, light)) => List.filled(ticks, light))) {
    if change is some(it) { found.push((tick, it)) }
  }

  found
}

expect changes_under([(200, 800)]) == []
expect changes_under([(2, 1_000_000), (1, 0), (2, 1_000_000)]) == []
expect changes_under([(15, 801)]) == [(2, :smoking), (14, :scorched)]

test "one safe tick at the last moment starts the count again" {
  expect changes_under([(14, 900), (1, 800), (14, 900)])
    == [(2, :smoking), (14, :cooled), (17, :smoking)]
}

test "a mended roof gets a whole new warning, even if the light never let up" {
  expect changes_under([(82, 900)])
    == [(2, :smoking), (14, :scorched), (66, :mended), (69, :smoking), (81, :scorched)]
}
