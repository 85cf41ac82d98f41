# Notes

## Open questions about the spec
None.

## Rules that must always hold
1. A ray meets lenses and obstacles in the order they lie along its path. It never passes through one to reach another.
2. The light delivered, absorbed and lost adds up to exactly the light that entered.
3. My roof scorches only after too much light for a long time without a break, and only well after a warning that it's smoking.
4. Nobody moves a lens that I'm keeping, and nobody acts in my name without my key.
5. Each lens is in one place, lenses on a tower never touch, and nobody keeps more than their share.
6. What the server has confirmed is still so after a crash.
7. Nothing that another player is sent, and nothing in the log, gives away my key.
8. A hood that I put on a neighbor's lens to save a smoking roof stays on for six ticks, and no light goes through that lens meanwhile, whatever anyone does.
9. Once those six ticks are over, the keeper can take the hood off.
10. The larder always holds 12, plus what was picked this winter, less what was eaten, and is never below zero.
11. No crash loses or repeats a basket or a supper.
12. If nobody touches a lens, a day brings exactly the light that its forecast gave, and no roof smokes that the outlook didn't name.
13. An undo that goes through leaves that lens just where and how it stood before my last move, and changes no other lens.
14. No move is taken back twice, even across a crash.
15. If nobody touches a lens, a roof scorches today just when today's forecast said, and not otherwise. One that wasn't smoking next smokes just when it said, and not otherwise.
16. Once my `hood` is tied on, I have nothing to undo until my next move.
17. No guest or other name can get my `hood` refused as too much.

## Other rules
- There is one town, with six homes, six towers and twelve lenses, so that it fits an 80-column terminal. Later arrivals share homes.
- The sun moves whenever the server runs, even when nobody is connected, and stands still while it's stopped. A warning is given to the town and saved in its news, whoever is there.
- A day has 48 ticks of light, from 08:00 to 16:00, and 4 of night. On a winter's first day the sun climbs from 8 to 15 degrees. It's always twice as bright at noon as at sunrise.
- On a winter's twelve days the sun stands 0, 1, 2, 3, 4, 5, 6, 5, 4, 3, 2 and 1 degrees lower than that, all day. Day numbers keep counting, so day 13 begins winter 2.
- The weather's five days run on from day 1, regardless of winters. It scales each ray's light, which is then rounded down.
- A night belongs to the day before it, for its date, its sky, its winter and the almanac.
- Supper comes after the day's last picking. A supper that takes the last basket isn't a hungry night.
- The larder, its counts and supper change to the new winter's at its first sunrise. Lenses, keepers, ties, crops, roofs, thanks and the best day carry over.
- The sunset's news is followed by supper's, then the end of the winter if it's over, and then the outlook.
- A later day's forecast starts from cool, whole roofs, so it and the outlook may name a roof that will still be scorched, and so can't smoke.
- Today's forecast has at most one line about each roof's smoke, in the homes' order. It says that a roof is smoking only if that won't stop as this tick ends, and otherwise gives its next smoke. Either line gives any scorching before sunset, even if the roof cools and smokes again first. At night it says that no roof would smoke for the rest of today.
- A forecast's growth is the plain sum of a garden's 48 steps. It's for a garden that's never trampled, and also ignores picking, and that a crop can't fall below 0%. Only a roof that's scorched now gets a line about trampling, and not one that would scorch.
- A town that was saved before there were winters keeps its date, and takes that date's sky at once. It has 12 baskets, none picked or eaten, no hungry nights, and a supper of 4. What's left of that winter counts as a whole one toward a bigger supper. A hot roof whose light was safe when that town was saved has had its break, whatever the new sky brings.
- Light on gardens is delivered. Light on roofs, walls, rock, bare ground, hoods and in glass is absorbed. Light that leaves the valley is lost.
- A lens absorbs a tenth of each ray, rounded up, and works from either side. Towers cast no shade. A ray that's exactly edge-on to something goes past it.
- A lens turns a beam by as much as it's tilted, always clockwise for a positive tilt. A beam may leave a lens on the side that it came from, as from a mirror.
- A garden goes by its light as a tick ends. So does a roof in its first hot tick. After that, a tick in which its light is safe at any moment counts as a safe one, though the roof looks hot or smoking until that tick ends. So a keeper's quick `hood` and `unhood` is a real break in the light.
- Each tick of daytime adds 3% to a thriving crop and 1% to a growing one, and takes 1% from a shaded one. A ripe crop is picked and resown by itself.
- A scorched roof mends by itself after a day, and can't smoke meanwhile.
- There's at most one feast a day, and none while a roof is smoking or scorched.
- Newcomers get the six homes in turn. When a basket is picked, each keeper of a lens that's lighting that garden earns one thanks, unless it's their own home's.
- Mounting, sliding, tilting or unhooding a lens makes you its keeper for three days of the valley's time. So does an undo that leaves it on a tower. Hooding doesn't. After that `lenses` marks it free, but it counts toward your four until someone takes it. A hooded lens stays hooded when it's moved. While a lens is kept, others can only hood it, and only while it shines on a smoking roof.
- A lens that's dark at that moment can't be tied. A neighbor's hood is refused, or on a free lens isn't tied, unless the lens lights a smoking roof just then. So a keeper with two lenses can still scorch a roof, by darkening each one as a neighbor reaches for it.
- A keeper's own hood isn't tied even if the lens has become free, so long as nobody else has taken it. Nor is a hood on a free lens that lights no smoking roof.
- Only someone who could otherwise unhood or unmount a lens is told that its hood is tied. Anyone else hears that it's kept, or that their hands are full.
- Rules 4, 5 and 8 outrank an undo. It's refused, in the same words and order as a move, if someone else keeps the lens, if the lens would be my fifth or would touch another, or if it would lose a hood that's tied on. A refused undo can be tried again later.
- What others have done to the lens since my move doesn't otherwise stop my undo, even if the lens is already back where it was.
- An undo ties a hood when it hoods someone else's free lens that's lighting a smoking roof, as `hood` would, even though it also makes me the keeper.
- An undo never brings back an earlier keeper or tie, and never shortens a tie.
- A move that changed nothing is still my last move. So is a hood on a lens whose hood is already tied. A refused move isn't, and nor is an undo. In a town that was saved before there was undo, nobody has a last move yet. A tied hood that an older server saved as a last move is still one.
- A tie runs out without any news. Hoods that were saved before there were ties aren't tied.
- `who` lists the 20 most thanked, and you. Ties go by name, from Z to A.
- Every move and undo is announced to the town, in the name of whoever made it.
- The game is for people who mostly trust each other. There are no invitations, no limits on a person's names or a name's connections, and remarks aren't wrapped. Players at one address share a quota, so one of them can get another's commands refused, even `login`, though not a signed-in neighbor's `hood`.
- A name is 1 to 12 letters and digits, in either case. Names are never removed, and a lost key can't be replaced. Nothing stops one person from joining under several names.
- A guest can look and listen, and is disconnected after ten minutes without typing. A signed-in neighbor may stay silent between lines.
- Anyone who leaves a line half sent for five minutes is disconnected, and told that they've been quiet for a long time. A mark or an option begins a line too.
- The connection is closed after a wrong key, a line of over 512 bytes, or a first line that isn't a command.
- Before a connection's first command, byte order marks (EF BB BF) and Telnet's options (FF, one of FB to FE, and any byte but a line's end) are skipped without an answer. They may come in any order, among spaces and blank lines, and count toward their line's length.
- A player who connects is told of every roof that's smoking. So is one who falls more than 1,000 lines behind the news, and they miss the older lines. `news` shows the last 20.
- The server takes at most one connection for each 4 MB of its memory. When it's full, it may drop a guest who has only listened, and hasn't sent a whole line, to make room for a later arrival. Otherwise it turns that arrival away. Either is told that the valley is too crowded.
- If the disk fails, the sun stands still until a tick can be saved.
- Quotas: the town holds 100,000 names. A name may make 60 moves, undos or remarks at once, and then 2 a second, counting those that the game refuses. An address may send 2,000 commands at once, and then 50 a second, where a forecast counts as 20, whichever day it names, and even if that day is refused. A signed-in neighbor's `hood` counts against their name alone. An address may join 200 times, and then 60 an hour.
