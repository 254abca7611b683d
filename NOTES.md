# Notes

## Open questions
- **What is a "comparable neighbor"?** Taken to be any panel on the same roof with the same facing and tilt, scaled by its rating. Distance doesn't count, since a tree's shadow covers the nearest panels too.
- **Is a cloud over the whole roof a loss?** Taken not to be, since the spec measures loss against neighbors. So a shadow that covers all the comparable panels at once isn't a loss either, and an obstacle's figure errs low.
- **How often must shade recur?** Taken to be three days, so that one shadow can't qualify by lasting past midnight.

## Rules that must always hold
1. A cloud that dims the whole roof is never mapped as an obstacle.
2. Shade is declared only after it recurs on separate days.
3. Each lost watt-hour is assigned to exactly one cause, or left as unexplained.
4. Nobody is told to trim a tree because a panel is dirty or dead.
5. A reading that was acknowledged is kept, and counts once, however often or late it arrives.
6. Only a roof's own gateway can add to its readings, and only the adviser can see them.
