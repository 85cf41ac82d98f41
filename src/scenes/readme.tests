// Plays the first day that README.md shows.
import server/scenarios
import ./helpers { answer, hear_until, send, with_server }

with scenarios

const readme: Str = embed "../../README.md"

// Whether these lines are one whole indented block of the page.
fn is_shown(text: Str) -> Bool {
  readme.contains("\n\n    {text.replace("\n", "\n    ")}\n\n")
}

test "the first day goes as README.md shows" {
  with_server(() => {
    commands = ["join ann", "mount A 1 30 66", "mount L 3 33 55", "look"]
    replies = commands.map(command => send("ann", command))
    expect is_shown(commands.join("\n")) and is_shown(replies[1]) and is_shown(replies[3])

    hear_until("ann", "* The Holly garden gives a basket")
    expect is_shown(hear_until("ann", "The sun sets"))
    expect is_shown(answer("ann", "forecast 3"))
  })
}
