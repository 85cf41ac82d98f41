// The rules that every saved change is held to, whichever code makes it. Each is proved of all the
// changes that the program makes, and is also checked before a change is saved. Figures are spelled
// out, so that a slip in a constant can't change a rule too.
//
// Rule 5 of NOTES.md needs no line here. It's claimed of the type Rig, so no State can break it.
part of state

pub State is saved_state.Stored {
  fn rules(before: State, after: State, edit tx: saved_state.Tx) {
    kept_roofs = tx.keeps_rule(
      "a roof changes only by a tick's light",
      roofs_follow_light(before.town, after.town),
    )
    proved require kept_roofs

    kept_warnings =
      tx.keeps_rule("a roof's first smoke is in the news", warns_of_smoke(before, after))
    proved require kept_warnings

    kept_news =
      tx.keeps_rule("news stands until it's 1,000 items old", only_adds_news(before, after))
    proved require kept_news
  }
}

fn roofs_follow_light(before: Town, after: Town) -> Bool {
  if after.tick == before.tick { return after.roofs == before.roofs }

  tally = before.light().tally
  after.tick - before.tick == 1 and every i in 0..home_count {
    roofs.is_fair_step(before.roofs[i], tally.roofs[i], after.roofs[i])
  }
}

fn warns_of_smoke(before: State, after: State) -> Bool {
  every i, home in Home.all {
    has_begun = after.town.roofs[i].is_smoking() and not before.town.roofs[i].is_smoking()
    not has_begun or after.has_warned(home, before.news_count)
  }
}

// A connection that has sent the items before some number never looks at them again.
fn only_adds_news(before: State, after: State) -> Bool {
  after.news_count >= before.news_count
    and after.news.all_changes(before.news, (number, _, item) => {
      if item is none {
        number < after.news_count - 1_000
      } else {
        before.news_count <= number < after.news_count
      }
    })
}
