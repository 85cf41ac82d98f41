# Notes

## Open questions about the spec
None.

## Rules that must always hold
1. A ray meets lenses and obstacles in the order they lie along its path. It never passes through one to reach another.
2. The light delivered, absorbed and lost adds up to exactly the light that entered.
3. My roof scorches only after too much light for a long time without a break, and only well after a warning that it's smoking.
4. Nobody moves a lens that I'm keeping, and nobody acts in my name without my key.
5. Each lens is in one place, lenses on a tower never touch, and nobody keeps more than their share.
6. What the server has confirmed is still so after a crash.
7. Nothing that another player is sent, and nothing in the log, gives away my key.
8. A hood that I put on a neighbor's lens to save a smoking roof stays on for six ticks, and no light goes through that lens meanwhile, whatever anyone does.
9. Once those six ticks are over, the keeper can take the hood off.
10. The larder always holds 12, plus what was picked this winter, less what was eaten, and is never below zero.
11. No crash loses or repeats a basket or a supper.
12. If nobody touches a lens, a day brings exactly the light that its forecast gave, and no roof smokes that the outlook didn't name.
13. An undo that goes through leaves that lens just where and how it stood before my last move, and changes no other lens.
14. No move is taken back twice, even across a crash.
15. If nobody touches a lens, a roof scorches today just when today's forecast said, and not otherwise. One that wasn't smoking next smokes just when it said, and not otherwise.
16. Once my `hood` is tied on, I have nothing to undo until my next move.
17. No guest or other name can get my `hood` refused as too much.

## Other rules
These are the ones that neither SPEC.md nor README.md gives.

### The sky and the light
- There is one town, which fits an 80-column terminal. Its sun stands still while the server is stopped, or while a tick can't be saved.
- On a winter's first day the sun climbs from 8 to 15 degrees, and it's always twice as bright at noon as at sunrise. The weather scales each ray's light, which is then rounded down.
- Day numbers and the weather's five days run on from day 1, regardless of winters. A night belongs to the day before it, for its date, its sky, its winter and the almanac.
- Light on gardens is delivered. Light on roofs, walls, rock, bare ground, hoods and in glass is absorbed. Light that leaves the valley is lost. Towers cast no shade.
- A lens works from either side, and always turns a beam clockwise for a positive tilt. A beam may leave on the side that it came from, as from a mirror.

### Gardens, roofs and the larder
- A garden goes by its light as a tick ends. Each tick of daytime adds 3% to a thriving crop and 1% to a growing one, and takes 1% from a shaded one. A ripe crop is picked and resown by itself.
- A roof's first hot tick also goes by its light as the tick ends. After that, a tick with a break counts as a safe one, though the roof looks hot or smoking until it ends. A scorched roof mends by itself after a day, and can't smoke meanwhile.
- There's at most one feast a day, and none while a roof is smoking or scorched.
- Newcomers get the six homes in turn, so later ones share. When a basket is picked, each keeper of a lens that's lighting that garden earns one thanks, unless it's their own home's. `who` lists the 20 most thanked, and you. Equal thanks go by name, from Z to A.
- Supper comes after the day's last picking. The sunset's news is followed by supper's, then the end of the winter if it's over, and then the outlook.
- A new winter changes only the larder, its counts and supper. The rest of the town carries over.

### Keepers, ties and undo
- Hooding a lens doesn't make you its keeper, and a hooded lens stays hooded when it's moved. `lenses` marks a free lens, which counts toward its keeper's four until someone takes it.
- A hood is tied only if the lens lights a smoking roof just then. Otherwise a neighbor's hood is refused, or on a free lens isn't tied. So a keeper with two lenses can still scorch a roof, by darkening each one as a neighbor reaches for it. A keeper's own hood isn't tied even once the lens is free.
- A tied lens can be moved, hooded again or, if it's free, taken over, and none of that changes the tie. The tie runs out without any news, and the hood stays on until it's taken off.
- Only someone who could otherwise take a hood off is told that it's tied. Anyone else hears that the lens is kept, or that their hands are full.
- Your last move belongs to your name, never expires, and outlasts a restart. A move that changed nothing counts, even a hood on a lens whose hood is already tied. A refused move doesn't, and nor does an undo.
- Rules 4, 5 and 8 outrank an undo. It's refused in the same words and order as a move, and can be tried again later. Nothing else that others have done to the lens stops it, even if the lens is already back where it was.
- An undo that leaves a lens on a tower makes you its keeper for three days from then. It never brings back an earlier keeper or tie, and never shortens a tie. If it hoods someone else's free lens that's lighting a smoking roof, that hood is tied.

### Forecasts
- Today's table covers the whole day, but its lines about smoke run from now until sunset, given each roof's present heat, break or mending. Each roof has at most one, in the homes' order. It says that the roof is smoking only if that won't stop as this tick ends, and otherwise gives its next smoke. Either gives any scorching before sunset, even if the roof cools and smokes again first. At night no roof would smoke for the rest of today.
- A later day's forecast and the outlook start from cool, whole roofs, so they may name one that will still be scorched, and can't smoke. The outlook isn't a warning, so it lets nobody hood another's lens.
- Growth is the plain sum of a garden's 48 steps. It ignores trampling, picking, and that a crop can't fall below 0%. A forecast ends by saying when each roof that's scorched now will be mended, unless that's before its day. A roof that only would scorch gets no such line.

### Names, connections and quotas
- A name is 1 to 12 letters and digits, in either case. The town holds 100,000. There are no invitations, and no limit on a name's connections.
- A guest can look and listen, and is disconnected after ten minutes without typing. A neighbor may stay silent between lines. Anyone who leaves a line half sent for five minutes is disconnected too, and told that they've been quiet for a long time. The connection is also closed after a wrong key, a line of over 512 bytes, or a first line that isn't a command.
- Before a connection's first command, byte order marks (EF BB BF) and Telnet's options (FF, one of FB to FE, and any byte but a line's end) are skipped without an answer. They may come in any order, among spaces and blank lines. They're part of their line, for its length and its five minutes.
- The server keeps the last 1,000 items of news. A player who falls further behind is told how many they missed, and of every roof that's smoking.
- The server takes at most one connection for each 4 MB of its memory. When it's full, it may drop a guest who hasn't sent a whole line, to make room for a later arrival. Otherwise it turns that arrival away. Either is told that the valley is too crowded.
- A name may make 60 moves, undos or remarks at once, and then 2 a second, counting those that the game refuses. An address may join 200 times, and then 60 an hour. It may send 2,000 commands at once, and then 50 a second, where any forecast counts as 20, even if its day is refused. So players at one address can get each other's commands refused, even `login`, though not a signed-in `hood`.

### Towns that an older server saved
- A town from before there was weather keeps its date, and takes that date's sky at once. A hot roof whose light was safe when it was saved has had its break, whatever the new sky brings. Its larder is as at the start of a first winter, and what's left of its winter counts as a whole one toward a bigger supper.
- Hoods from before there were ties aren't tied, and in a town from before there was undo, nobody has a last move yet. A tied hood that was saved as a last move is still one.
