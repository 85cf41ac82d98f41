# Reviews

## 2027-01-07, at 0fa24db
No bug found.

### What I tried
All of it was on the built server, over sockets.
- **Input.** The edges of numbers and line length, Unicode spaces, emoji, control characters, invalid UTF-8, commands sent together, and a connection closed partway through a line.
- **Whole winters.** Six random arrangements of lenses, each watched for a winter. The first seven days' hourly light matched their forecasts, and every outlook named the roofs that then smoked. Each garden's growth, baskets and thanks matched a plain model.
- **Undo.** Against keepers, ties and free lenses, from eight connections at once, and through 60 kills amid moves and undos. Nothing confirmed was lost, and no move was undone twice.
- **Saved data.** Towns from before breaks and ties (dd1daf1) and before weather (d61b1c7) opened correctly. A second server on the same folder was refused, even through a link. With each file cut short, changed or removed, the server either had every move or refused to start. With the folder replaced or removed while in use, it refused changes and said so.
- **Load and time.** Floods of blank lines, junk, `look` and `forecast` didn't slow the sun or another player. With 900 watchers it peaked at 40 MB, and answered within 0.05 s. Guests were disconnected after ten minutes, and silent neighbors weren't.

### For the owner to decide
These could hurt a player, but are written down or look deliberate. Each begins in a new town. In 1 to 3, ann types `mount K 2 28 43` at 08:00, and the Moss roof smokes at 08:30.
1. **A keeper can scorch a roof despite every rescue.** Ann also mounts `C 3 34 64`. At each tick she hoods K just before bo does and then unhoods it, and does the same with C. All 24 of bo's hoods get `! That lens is kept by ann. Ask them with say.`, and the roof scorches at 10:30. NOTES.md allows this.
2. **A guest can get a rescue refused.** A guest at bo's address sends 100 of `forecast 0` and 3,000 of `light`. Bo's `hood K` then gets `! That's too much at once. Wait a little, and try again.` It went through half a second later. NOTES.md allows this.
3. **Undoing a rescue can take the lens and heat the roof again.** Bo hoods K at 08:30. At 09:30 ann types `unmount K`. Bo's `undo` puts K back up unhooded, with 1512 on the Moss roof, and makes it his for three days. Ann's `undo` then gets `! That lens is kept by bo. Ask them with say.` The ticket's rules lead to this.
4. **Right after a move, a forecast may give only times that have passed.** Ann types `mount K 2 28 43` at 12:00. `look` calls the Moss roof `hot`, but `forecast` says only `The Moss roof would smoke at 08:30, and SCORCH at 10:30.` The line `The Moss roof is already hot: today it would smoke at 12:30, and SCORCH at 14:30.` comes a tick later. It's also missing for the rest of a tick after `hood` and `undo`, while `look` says `SMOKES 12`. So "already hot" in README.md means less than `hot` in `look`.
5. **An undo can tie its maker's own hood,** which is the open question in NOTES.md. Bo mounts `K 2 28 43`, hoods it and unmounts it, and ann mounts it there again. At 12:40 on day 6 it's free and the Moss roof smokes. Bo's `undo` makes him its keeper, and his `unhood K` gets `! That hood is tied on for 6 more ticks.`
6. **One person can take all twelve lenses** under three names, and a padded remark can look like a warning. README.md says both.
7. **A half-sent line ends a neighbor's connection after five minutes,** with `! You've been quiet for a long time. Goodbye.`, though NOTES.md says that a neighbor may stay silent. This affects only a client that sends each key as it's typed.

## 2027-01-07, at 193b5f7
No bug found. The code is the same as in the review above, so I looked where that one didn't.

### What I tried
All of it was on the built server, over sockets.
- **Optics.** 150 random arrangements, against a ray tracer of my own in floating point. Of 14,400 forecast figures, 97% were equal, and none was more than three rays out. I followed up one of the worst, and a tenth of a degree accounts for it. Traces lost a tenth at each lens, the light added up, and README.md's picture is what `look` draws.
- **The limits.** With 100,000 names, each with a last move, the next join was refused and every key worked. It restarted in 0.3 s, and 2,000 of those names each undid the right move, once. Of 7,000 watchers, 965 were told that it's too crowded, and all the rest got a warning.
- **A long run.** After 977 days it had used 7 MB of memory and 4 MB of disk. There was one feast on each day that all six gardens were seen to thrive, and none on any other.
- **Failures.** While writes failed, a roof that was smoking got no worse, and joins, hoods and undos were refused and left no trace. It recovered without a restart. The sun didn't hurry after the process was paused. Through 30 shutdowns amid 20,000 joins, no name was saved without its key being sent.
- **Other builds.** Towns from fd240bc, 7293f48 and d2fe0a0 kept their lenses, keys, news and any tie, and had nothing to undo. Those builds refused a town that this one had changed, and did it no harm.
- **Input.** Every Unicode character around `say`, a join followed by `quit` or a long line and then a flood, the server's own output sent back to it, and bad options.

### For the owner to decide
These are besides the seven above. They could hurt a player, but are written down or look deliberate. Each begins in a new town.
1. **Today's forecast can leave out this afternoon's scorching.** At 12:00 on day 3, ann types `mount K 2 31 65`. `look` calls every roof cool, and `forecast` ends with just `The Ivy roof would smoke at 08:30, and SCORCH at 10:30.` Those times have passed, and the lens wasn't up then. The roof really smokes at 13:40 and scorches at 15:40. The hourly figures show the heat, but no line gives those times until 13:20. README.md tells players to check the forecast before they leave. Unlike number 4 above, this lasts for eight ticks, and the roof isn't hot meanwhile.
2. **A rescue can put a harmless lens out of use for three days.** At 08:00 ann types `mount A 1 30 66`, is told by `forecast` that no roof would smoke, and stops playing. Bo types `mount K 2 24 78`, and at 09:30 the warning for Holly says `Anyone may hood lens A or K.` Bo types `hood A` and `unmount K`. Once the tie is over, his `unhood A` and everyone else's get `! That lens is kept by ann. Ask them with say.` A stays hooded until day 4, and nothing is picked. A well-meaning rescuer who chooses A does the same harm, and the roof smokes again at 11:00.
3. **A forecast promises growth to a trampled garden.** At 13:00 ann types `mount K 2 28 43`, and the Moss roof scorches at 15:30. At 15:50 she types `mount K 2 28 52`. `forecast 2` gives Moss `+144%`, with no word of the scorched roof, and it grows 12%. NOTES.md says that growth ignores scorching, but neither README.md nor `help` does.
4. **A client that sends anything before the first command is disconnected.** With a byte order mark or Telnet's option bytes in front of it, a first `join` gets `! That isn't a command. Goodbye.` The player can't see those bytes, so can't tell what's wrong. NOTES.md allows this, but README.md says that any line-by-line client will do.
5. **A full server drops a guest who has only listened,** to make room for a later arrival. The guest gets `! The valley is too crowded just now. Goodbye.` NOTES.md says only that later arrivals are turned away. This is the server library's default.
