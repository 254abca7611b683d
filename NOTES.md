# Notes

## Open questions
There are none.

## Rules that must always hold
The first three hold within the limits that README.md gives, which the owner has accepted.

1. A cloud that dims the whole roof is never mapped as an obstacle.
2. Shade is declared only after it recurs on separate days, which are three sunny ones in a row, even on a panel that's dirty or has a limit.
3. Nobody is told to trim a tree because a panel is dirty, dead or held to a limit. None of those makes an obstacle or a `cut` line by itself.
4. One missing reading or five minutes of cloud doesn't hide the rest of a long shadow.
5. Each lost watt-hour is assigned to exactly one cause, or left as unexplained.
6. A reading that was acknowledged is kept unchanged, even after a crash. It counts once in every later REPORT and TRIM, just as if it had come on time, however often or late it arrives.
7. A datagram that's refused changes nothing, and nor does TRIM.
8. Only a roof's own gateway can add to its readings, and only the adviser can see them, by REPORT or by TRIM.
9. A panel's readings are left out for a day as a bad sensor's just when it's high, frozen or stuck, and the report then names it. Such a sensor adds nothing to any energy figure or to the map, and no panel is charged with a loss against it.
10. A cut's likely cost is never below its measured shade, and exceeds it only for covered cells that were dark on three separate days. A roof with no obstacle gets no `cut` line.
11. Each watt-hour counts once in TRIM: cutting lower or wider never gives less, ranges that meet add up exactly, and the whole sky's measured shade is REPORT's.
12. A day with no compared reading changes nothing in TRIM's reply.

## Other rules
These are the ones that neither SPEC.md nor README.md gives.

### Losses
- **Comparable panels** are those on one roof with the same facing and tilt, however far apart they are. All flat panels are comparable.
- **Readings that aren't compared** are those that are missing, are over 150% of the panel's rating, or have no comparable neighbor. They're left out of both `produced` and `lost`, and aren't named as a bad sensor's for that alone.
- **The reference** is the reading that the others are measured against, once bad sensors are left out. It's the brightest, or the second brightest where four or more comparable panels make anything. But even there it's the brightest if that stands out, which is if it's over half as bright again as every other and within 150% of a clear sky's estimate.
- **A moment is sunny** if the reference makes 65% of a clear sky's estimate, and at least 100 W/m² of direct sun could reach it. If it makes less, a dip is cloud, even a shadow's. With less direct sun, a dip is unexplained. If the reference makes under 3% of its rating, every loss is.
- **"All day"** means in nine tenths of a day's samples, of which there must be 36. A shortfall of 4% or more in fewer samples is unexplained. So is one of over 50% all day, which could be snow or a winter's shadow.

### Shade
- **A dip shows a shadow** only if it passes each of these tests, and the panel's previous or next sample does too.
  - **Thin cloud.** It isn't under one.
  - **Its own dimming.** The panel itself is over 15% dimmer, against a clear sky's estimate, than in the hour before or after, or has stayed so since without keeping up with its neighbors for two samples in a row.
  - **Dirt.** It's over 15% deeper than dirt could make it, against both the reference and the brightest comparable reading. Dirt is taken to cost at most a share divided by the cosine of the sun's angle to the panel. Against the reference, that share is the day's steady shortfall, or the gap between the panel's best of the day and the reference's if that's more. Against the brightest reading, it's the gap between the panel's best and the best that the brightest held for two samples in a row. Each best is against a clear sky's estimate.
  - **A limit.** The panel makes over 8% less than its most of that day.
- **The three days.** A day counts for a panel and a cell if a dip there shows a shadow. Otherwise it starts the count again if, at some sunny moment there, the panel keeps up or has a dip that fails the test of its own dimming, dirt or a limit. So does a loss that dirt could explain, on a day with too few samples to call it dirt. Any other day is skipped. On it, the cell wasn't seen in sunshine, or the panel was dead there, or its dips were only too brief or under thin cloud. Or the panel was too far behind to judge, which is over 50% even at its best, or 25% or more in too few samples.
- **What a dip is charged to.** Once a cell is shade for a panel, all of that panel's sunny dips there are shade, throughout the report's period. Anywhere else, a dip is cloud if it's under thin cloud, and otherwise unexplained. That goes for what an inverter's limit costs too, and for what dirt costs beyond the steady shortfall.
- **Obstacles.** Shaded cells that touch are one obstacle, even if they shade different panels. Each report is worked out from its own period alone, and letters its obstacles from the costliest down.

### Thin cloud
A sunny moment is under thin cloud if the reference is dimmed, or a long cloud reaches it. Every level here is against a clear sky's estimate.

- **Dimmed.** The reference is over 8% dimmer than it was itself in the hour before or after. Unless it has been that much dimmer from the very next sample on, its output also has to drop by over 4% on the way. A drop doesn't count once the light has come back from it by over 4%. Beyond a sudden edge, a time only counts if the output drops on the way to that edge.
- **A long cloud** begins where two samples in a row are dimmed in direct sun, and fell from the lower of their two levels. It lasts until the light is back within 8% of that level, or the panel keeps up with its neighbors in sunshine. But one that follows 25 minutes of brighter sky lasts until the light is back, or is 8% above what it first fell to, even if it dims all the panels alike. So a thin cloud that's left behind by a thicker one can go unseen once it has been even for an hour. All of this goes backward too, from when a cloud is seen to go.
- **The sky's own gain.** A long cloud has only lifted if it would have done so without that gain as well. The gain is followed from the peak of the estimate out to each end of the day, along the reference's highest level of each 25 minutes. It takes in each change of 5% or less from one sample to the next, but is never a loss, and never more than the estimate has fallen from its peak.

### Requests and datagrams
- REPORT's `days` counts every day that has a sample, even one of nothing but `-`.
- TRIM's azimuths are just digits. So are its price and cost, which may go on with a point and one to three more. So `+5`, `.25`, `5.` and `0.2500` are `invalid`.
- In a likely cost, the clear-sky estimate and the level aren't rounded before they're used. A panel's highest compared reading is the highest of them all, even one that the other rules don't use.
- **Late readings.** Once an interval is over 730 days old, a datagram with its sun position and fewer `-`s gets `clock`, whether it repeats the stored readings or not. Any other that differs from the stored sample gets `conflict` at any age, and an exact repeat gets `OK`.
- Two sun positions are the same if they round to the same tenths of a degree. Azimuth 360 is 0.
- Replies to gateways aren't signed. A datagram gets none if its key is replaced while it waits to be saved.
- Roofs are never removed, and there's room for 100,000. A roof that gains or loses panels needs a new name.
- There's one adviser's token, which covers every roof. An adviser's line may end in CR LF, and a reply's lines end in LF alone.
- A line that isn't a command gets `ERR unknown`, and the connection is closed. It's closed with no message after five idle minutes, or a line of over 4,096 bytes.
