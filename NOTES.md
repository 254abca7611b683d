# Notes

## Open questions
There are none.

## Rules that must always hold
1. A cloud that dims the whole roof is never mapped as an obstacle.
2. Shade is declared only after it recurs on separate days, which are three sunny ones in a row, even on a panel that's dirty or has a limit.
3. Each lost watt-hour is assigned to exactly one cause, or left as unexplained.
4. Nobody is told to trim a tree because a panel is dirty, dead or held to a limit. None of those makes an obstacle or a `cut` line by itself, within the limits that are decided below.
5. A reading that was acknowledged is kept, and counts once, however often or late it arrives.
6. Only a roof's own gateway can add to its readings, and only the adviser can see them.
7. No panel is charged with a loss against a sensor that's high, frozen or stuck that day, and such a sensor adds nothing to any energy figure or to the map.
8. A panel's readings are never left out for a day without the report naming it, and never unless one of README.md's rules for a bad sensor applies.
9. A cut's likely cost is never below its measured shade, and exceeds it only for covered cells that were dark on three separate days. A roof with no obstacle gets no `cut` line.
10. Each watt-hour counts once in TRIM: cutting lower or wider never gives less, ranges that meet add up exactly, and the whole sky's measured shade is REPORT's.
11. TRIM changes nothing, and only the adviser can use it.
12. A late reading that got `OK` is in every later REPORT and TRIM, just as if it had come on time, even after a crash.
13. A datagram that's refused changes nothing.
14. A day with no compared reading changes nothing in TRIM's reply.
15. One missing reading or five minutes of cloud doesn't hide the rest of a long shadow.

## Decisions
The owner has settled these.
- **Comparable neighbors** are the panels on the same roof with the same facing and tilt, scaled by their ratings. Distance doesn't count, since a tree's shadow covers the nearest panels too.
- **The brightest.** Where four or more comparable panels make anything, the second brightest is used, so that one sensor that reads a little high costs the others nothing. But the brightest is used if it stands out, which is if it's over half as bright again as every other and within 150% of a clear sky's estimate. So a shadow over all but one goes unseen if it takes a third or less. Bad sensors are left out first. One that reads over 50% high on a day when it isn't, or high at all among two or three panels, charges the others with losses that they never had.
- **A cloud over the whole roof isn't a loss,** since the spec measures loss against neighbors. So a shadow that covers all the comparable panels at once isn't a loss either, and an obstacle's figure in a report errs low. Only TRIM's likely cost counts it. The figure also errs low where the only panels left in the sun are dirty.
- **A cloud has dimmed the whole roof** when the brightest panels make under 65% of a clear sky's estimate, or the one that the others are measured against is over 8% dimmer, against that estimate, than it was itself in the hour before or after. Unless it has been that much dimmer from the very next sample on, its output also has to drop by over 4% on the way, since a cloudless sky can gain on the estimate as the sun sinks. A drop doesn't count once the light has come back from it by over 4%. Beyond a sudden edge, a time only counts if the output drops on the way to that edge. A thinner cloud, or one that gathers and clears more slowly, looks like noise or heat. So does one that stays all day, or a thin one that's left behind by a thicker one, once it has been even for an hour. If such a cloud puts the same panel 15% behind, at the same sun position, on three sunny days in a row, it's mapped.
- **Dirt** costs more as the light slants, at worst in proportion to the light's path through it. Anything that dims one panel more sharply than that, at the same sun position on three sunny days in a row, is mapped. Frost that melts each morning can be.
- **A fault that comes at the same hours each day** isn't a shadow if it kills the panel, or holds it to a steady limit. But an inverter that cuts in and out, or backs off, in each day's strongest sun looks just like one, and is mapped. A sensor that freezes and recovers in daylight is taken at its word. Telling them apart would take the panel's voltage or the inverter's status.
- **In broken cloud,** a shadow only counts where the neighbors held steady, as rule 1 asks. So where hardly a day is cloudless, some of a tree's cells are never declared, and a third or more of its cost can be reported as cloud.
- **Samples can't be removed.** Whatever a stolen key or a wrong clock has sent stays in the reports, and blocks the true readings for those times.
- **A late datagram can't change or erase a reading that was acknowledged,** as rule 5 says. It gets `conflict`, and its new readings aren't saved until they're sent beside the stored ones.
- **`conflict` stays,** since a gateway has to know that its sample wasn't saved. It tells whoever has the roof's key that a different sample is stored for that time, so they could check a guess at one.
- **There's no rate limit.** A flood of forged or replayed datagrams delays other gateways while it lasts.
- **Shade has to recur on three days,** so that one shadow can't qualify by lasting past midnight.
- **The server says whether trimming pays,** at the price and cost that the adviser gives, but only from a year of readings. TRIM counts a day, for its `days` line, the 330 days and the 366, only if at least one of its readings was compared. REPORT's `days` counts every day with a sample. Nothing is scaled up for days or seasons that it hasn't seen.
- **Rule 4 needn't hold where every panel that's left is dirty.** Dirt is only seen against a cleaner neighbor. If all of a plane's panels but one are over 20% dirty, the clean one is left out as high, and a panel whose dirt costs far more than the others' in slanting light can be mapped. The readings are just those of a high sensor beside a shaded panel, and the report has a `sensor` line.
- **Below a real obstacle,** a likely cost may take in dirt that costs more in slanting light, a limit that changed, or haze. README.md gives these as limits.
- **A second bad sensor can be missed.** The rules go by the readings as they were sent, so of two unequally high sensors only the higher is left out, and a sensor that's stuck at a high reading can hide a high one.
- **Rule 8 is about bad sensors.** So a panel with no comparable neighbor isn't named, and nor is one of two or three whose readings are all over 150% of its rating.
- **The thresholds** are chosen from how panels usually behave, since the spec gives none. They haven't been checked against real roofs.

## Other rules
- A reading that's missing, is over 150% of the panel's rating, or has no comparable neighbor is left out of both `produced` and `lost`. All flat panels are comparable.
- A moment is sunny if the brightest panels make 65% of a clear sky's estimate, and at least 100 W/m² of direct sun could reach them. With less direct sun, a dip is unexplained. If they make under 3% of their rating, every loss is.
- "All day" means in nine tenths of a day's samples, of which there must be 36. A shortfall of 4% or more in fewer samples is unexplained. So is one of over 50% all day, which could be snow or a winter's shadow. A lighter shadow that lasts all day is taken for dirt or a fault.
- A dip counts toward shade only if the panel's previous or next sample could count too.
- A dip counts toward shade only if the panel itself is over 15% dimmer, against a clear sky's estimate, than in the hour before or after, or has stayed so since without keeping up with its neighbors for two samples in a row. So a shadow that takes hours both to come and to go is missed.
- A dip counts toward shade only if it's over 15% deeper than dirt could make it. Dirt is taken to cost at most the day's steady shortfall, or the gap between the panel's best and its neighbors' best if that's more, divided by the cosine of the sun's angle to the panel. What it costs beyond the steady shortfall is unexplained, or shade in a cell that's shade for that panel.
- A dip has to pass that test against the brightest comparable reading too, even where the second brightest is the reference. There, dirt is taken to cost the gap between the panel's best of the day and the best that the brightest reading held for two samples in a row. Both bests are against a clear sky's estimate.
- A dip counts toward shade only if the panel makes over 8% less than its most of that day. What a panel loses to its inverter's limit is unexplained.
- A day interrupts a cell's three days if none of its dips there counts, and at some sunny moment there the panel either keeps up, or has a dip that fails one of the tests above for its own dimming, dirt or a limit. So does a loss that dirt could explain, on a day that has too few samples to call it dirt.
- Any other day neither adds to the three nor interrupts them. On it, the cell wasn't seen in sunshine, or the panel was dead there, or its dips were only too brief or under thin cloud. Or the panel was too far behind to judge, which is over 50% even at its best, or 25% or more in too few samples.
- Once a cell is shade for a panel, all of that panel's sunny dips there are shade, throughout the report's period. So a trimmed tree stays on the map until the period begins after the trimming.
- A cloud is only followed beyond the samples that are dimmed within the hour if it dims two in a row, in direct sun. It fell from the lower of their two levels. So one dim sample is cloud by itself, whether it's a cloud's or the usual reference wasn't read.
- A cloud that follows or gives way to 25 minutes of brighter sky is taken to last until the light is back, or is 8% above what it first fell to, even if it dims all the panels alike. Any other lasts until the light is back, or the panel keeps up with its neighbors in sunshine. The light is back when it's within 8% of the level that it fell from. All of this goes backward too, from when a cloud is seen to go.
- A cloud has only lifted if it would have done so without the sky's own gain as well. That gain is followed from the peak of the clear sky's estimate out to each end of the day, along the reference's highest level of each 25 minutes. It takes in each change of 5% or less from one sample to the next, but is never a loss, and never more than the estimate has fallen from its peak.
- A dip under thin cloud doesn't count toward the three days. It's shade in a cell that's shade for that panel, and cloud anywhere else. What a shadow costs when it isn't sunny is counted as cloud.
- Each report is worked out from its own period alone, and letters its obstacles from the costliest down.
- Shaded cells that touch are one obstacle, even if they shade different panels.
- TRIM's azimuths are just digits. So are its price and cost, which may go on with a point and one to three more. So `+5`, `.25`, `5.` and `0.2500` are `invalid`.
- In a likely cost, the clear-sky estimate and the level aren't rounded before they're used. A panel's highest compared reading is the highest of them all, even one that the other rules don't use.
- A datagram with the stored sample's sun position and fewer `-`s takes its place, any number of times, if it passes a new sample's checks and repeats every stored reading. If it's over 730 days old it gets `clock`, whether it repeats them or not. Any other datagram that differs from the sample as it's stored now gets `conflict`, even if it was once the stored one.
- `down` isn't a refusal. It means that the store failed, and the datagram may have been saved even so.
- Two sun positions are the same if they round to the same tenths of a degree. Azimuth 360 is 0.
- Samples and roofs are never removed, and there's room for 100,000 roofs. A roof that gains or loses panels needs a new name.
- There's one adviser's token, which covers every roof. A connection is closed after five idle minutes, or a line that isn't a command.
- Replies to gateways aren't signed. A datagram gets none if its key is replaced while it waits to be saved.
