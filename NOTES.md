# Notes

## Open questions about the spec
- **How large is the town?** The spec doesn't say. There is one town, with six homes, six towers and twelve lenses, so that it fits an 80-column terminal. Later arrivals share homes.
- **Does the sun move when nobody is connected?** Here it moves whenever the server runs, so a roof can smoke and scorch with nobody there to read the warning. It stands still while the server is stopped.
- **What does tilting do?** Tilting a real thin lens hardly moves its beam. A giant's lens turns the beam by as much as it's tilted.
- **Who may touch someone else's lens?** Nobody, unless it has been left alone for three days. But anyone may hood a lens that shines on a smoking roof.

## Rules that must always hold
1. A ray meets lenses and obstacles in the order they lie along its path. It never passes through one to reach another.
2. The light delivered, absorbed and lost adds up to exactly the light that entered.
3. My roof scorches only after too much light for a long time without a break, and only well after a warning that it's smoking.
4. Nobody moves a lens that I'm keeping, and nobody acts in my name without my key.
5. Each lens is in one place, lenses on a tower never touch, and nobody keeps more than their share.
6. What the server has confirmed is still so after a crash.
