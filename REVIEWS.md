# Reviews

## 2027-01-07, at 0fa24db
No bug found.

### What I tried
All of it was on the built server, over sockets.
- **Input.** The edges of numbers and line length, Unicode spaces, emoji, control characters, invalid UTF-8, commands sent together, and a connection closed partway through a line.
- **Whole winters.** Six random arrangements of lenses, each watched for a winter. The first seven days' hourly light matched their forecasts, and every outlook named the roofs that then smoked. Each garden's growth, baskets and thanks matched a plain model.
- **Undo.** Against keepers, ties and free lenses, from eight connections at once, and through 60 kills amid moves and undos. Nothing confirmed was lost, and no move was undone twice.
- **Saved data.** Towns from before breaks and ties (dd1daf1) and before weather (d61b1c7) opened correctly. A second server on the same folder was refused, even through a link. With each file cut short, changed or removed, the server either had every move or refused to start. With the folder replaced or removed while in use, it refused changes and said so.
- **Load and time.** Floods of blank lines, junk, `look` and `forecast` didn't slow the sun or another player. With 900 watchers it peaked at 40 MB, and answered within 0.05 s. Guests were disconnected after ten minutes, and silent neighbors weren't.

### For the owner to decide
These could hurt a player, but are written down or look deliberate. Each begins in a new town. In 1 to 3, ann types `mount K 2 28 43` at 08:00, and the Moss roof smokes at 08:30.
1. **A keeper can scorch a roof despite every rescue.** Ann also mounts `C 3 34 64`. At each tick she hoods K just before bo does and then unhoods it, and does the same with C. All 24 of bo's hoods get `! That lens is kept by ann. Ask them with say.`, and the roof scorches at 10:30. NOTES.md allows this.
2. **A guest can get a rescue refused.** A guest at bo's address sends 100 of `forecast 0` and 3,000 of `light`. Bo's `hood K` then gets `! That's too much at once. Wait a little, and try again.` It went through half a second later. NOTES.md allows this.
3. **Undoing a rescue can take the lens and heat the roof again.** Bo hoods K at 08:30. At 09:30 ann types `unmount K`. Bo's `undo` puts K back up unhooded, with 1512 on the Moss roof, and makes it his for three days. Ann's `undo` then gets `! That lens is kept by bo. Ask them with say.` The ticket's rules lead to this.
4. **Right after a move, a forecast may give only times that have passed.** Ann types `mount K 2 28 43` at 12:00. `look` calls the Moss roof `hot`, but `forecast` says only `The Moss roof would smoke at 08:30, and SCORCH at 10:30.` The line `The Moss roof is already hot: today it would smoke at 12:30, and SCORCH at 14:30.` comes a tick later. It's also missing for the rest of a tick after `hood` and `undo`, while `look` says `SMOKES 12`. So "already hot" in README.md means less than `hot` in `look`.
5. **An undo can tie its maker's own hood,** which is the open question in NOTES.md. Bo mounts `K 2 28 43`, hoods it and unmounts it, and ann mounts it there again. At 12:40 on day 6 it's free and the Moss roof smokes. Bo's `undo` makes him its keeper, and his `unhood K` gets `! That hood is tied on for 6 more ticks.`
6. **One person can take all twelve lenses** under three names, and a padded remark can look like a warning. README.md says both.
7. **A half-sent line ends a neighbor's connection after five minutes,** with `! You've been quiet for a long time. Goodbye.`, though NOTES.md says that a neighbor may stay silent. This affects only a client that sends each key as it's typed.
