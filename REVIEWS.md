# Reviews
Bugs 1 to 4 and point 3 have since been fixed, and point 4 is settled. The other points stand as limits.

## 2027-01-09, at 49a81ec
Two bugs were found. Everything here was run against the built server.

### Bug 1: dirt makes obstacles and `cut` lines where just one of four or more panels is clean
**Input.** `ROOF r 0` with four `180/30/400` panels, no obstacle and no cloud. Panel 1 is clean, as if it had been washed or replaced. The others are 12% dirty, over the cosine of the sun's angle, as NOTES.md allows. For each interval from 2026-07-30 through 2026-08-01 with the sun up, send this, using demo/house.py:

    azimuth, height = house.sun_at(start + 150)
    direct, scattered, cosine = house.clear_light(azimuth, height, haze=0.25)
    clean = (direct + scattered) * 352 / 12
    dirty = clean * (1 - 0.12 / max(cosine, 0.2))
    outputs = [round(clean)] + [round(dirty)] * 3

**Right answer.** No obstacle and no `cut` line, by rule 4. Its exception is for when the clean panel is left out and has a `sensor` line. Here every reading is compared, and there's no such line. One clean panel with two dirty ones gets the right answer, and so do two with three.

**What it did.** `REPORT r`, and the last line of `TRIM r 0 360 0.25 800`:

    days 3 readings 2016 compared 2016
    roof produced 25621.935 lost 706.152 shade 344.124 cloud 0.000 dirt 0.000 fault 0.000 unexplained 362.028
    obstacle A lost 172.248 gain 0.7% azimuth 80-85 height 15-25 panels 2,3,4
    obstacle B lost 171.876 gain 0.7% azimuth 275-280 height 15-25 panels 2,3,4
    cut 0 measured 344.124 likely 344.124 saves - payback -

A year of it, with eleven dirty panels of twelve, gets `dirt 0.000`, two obstacles of 34 kWh each, and `saves 19.99 payback 40.0`. It also happens with 8% dirt, and on other planes. It didn't in a year with the demo's own haze of 0.17.

### Bug 2: in clean air, one `-` or five minutes of cloud turns hours of a tree's shadow into cloud
**Input.** The same roof and days, with no dirt and no cloud, and `haze=0.09`, which is test/accuracy.py's clean air. A panel reads `round((direct + scattered) * 352 / 12)`. In the intervals from 08:00 to 10:55 UTC a tree shades panels 2 to 4, which read `round(scattered * 352 / 12)`. Panel 1 is `-` at 08:00 each day.

**Right answer.** One obstacle of about 6,900 Wh, and no cloud. In the other 35 samples of the shadow, panel 1 makes a cloudless sky's output, which only rises. NOTES.md says that a cloud needs that output to drop, and ends when the light is back. Without the `-`, the report has `obstacle A lost 6986.853`, and with all four panels `-` at 08:00 it has `obstacle A lost 6900.324`.

**What it did.** There's no obstacle and no `cut` line:

    roof produced 29983.480 lost 7044.492 shade 0.000 cloud 7044.492 dirt 0.000 fault 0.000 unexplained 0.000

A `-` on just the first day also leaves no obstacle. So does a cloud that halves every reading in the 08:00 interval alone, with three of six panels shaded and none missing. Over a cloudless year, with a tree from azimuth 100 to 150 and a fifth of the readings missing at random, 45 kWh of the 440 that were lost are reported as cloud. At the demo's own haze of 0.17, none are.

### For the owner to decide
These follow the rules as they're written, but could hurt a user. Unless it says otherwise, the panels are `180/30/400` and the sky is the demo's, without cloud. README.md and NOTES.md don't spell out the first three.

1. **Inverters at their limit can hide a cloud, which is then mapped.** On the three days above, a cloud takes 15%, 15%, 30% and 50% of four panels' light from 11:30 to 12:30. That's reported as cloud. With a 290 W limit on every panel it's three obstacles, since the brightest still make 290 W. The spec says that such a cloud is never mapped, but these readings are just a shadow's.
2. **A low limit turns a tree's shade into cloud.** A tree shades two of six panels from azimuth 160 to 200 for a year, and every inverter stops at 250 W, which is under 65% of a clear noon. Of the 268 kWh that the tree costs, 84 are reported as cloud, its top is at 55° and not 80°, and its payback is 16.6 years and not 11.9. At 290 W it's right.
3. **A day of nothing but `-` counts toward TRIM's year.** With the same tree and no limit, 30 days of readings and 335 of `-` get `days 365` and `payback 90.7`. The full year gives 9.3. Nothing in TRIM's reply shows that the readings are missing.
4. **A late datagram can't correct a reading.** After `24000 24000 - -`, `24000 23000 24000 -` gets `conflict`, though the ticket says that it takes the sample's place. This is NOTES.md's open question.
5. **Other things that recur are mapped,** as README.md says. Three days each of frost, an inverter that backs off, a sensor that freezes in daylight, and a cloud that takes 6% from three panels and 25% from a fourth all made an obstacle and `cut` lines.
6. **A high sensor can give sound panels faults.** One of three, or two of six, that read 40% high gave the roof a `fault` of 23% of its output, with no `sensor` line.
7. **What all the panels but one lose can go unseen.** A shadow that takes 30% from three of four gets `lost 0.000`. So do three that are a third behind all day, and the sound one is named as a bad sensor.
8. **Regular afternoon cloud inflates a likely cost.** With half the light gone after 16:00 each day, a western obstacle's went from 62 kWh to 117, and its payback from 51.8 years to 27.4.
9. **A flood holds off gateways.** While two processes replayed one signed datagram, a gateway got 3 replies to 23 datagrams, waiting 0.2 s for each. It was answered again afterward.

### What was tried
- 3,500 random roofs with dirt, limits, dead panels and missing readings, but no obstacle. Nine were mapped, each with just one clean panel, as in bug 1.
- 1,800 with a daily uneven cloud. Only roofs with a limit were mapped, as in the owner's point 1.
- 1,800 with a daily shadow for six days. In 69, under half of its cost was reported as shade. All but two of those had a 250 W limit or missing readings, which led to the owner's point 2 and to bug 2.
- Odd, empty and oversized datagrams, both ends of TIME's range, bad dates, prices and ranges, CRLF, lines cut short, 500 requests at once, and strangers on both ports.
- Six kills while four gateways raced to fill in the same intervals, with the data behind a link. None of 2,139 acknowledged intervals lost a reading.
- Store files that were cut short, removed or damaged, and a second server on the same folder. The server refused to start or answered `down`, and never gave a wrong report.
- 128 panels for 729 days, in three layouts. REPORT took under 5 s and TRIM under 8. Twelve reports at once agreed, and took 54 s and 283 MB, while a gateway waited 1.1 s at most.

## 2027-01-09, a second review, at 40dbba2
Two more bugs were found, by running the built server. The code hasn't changed since the first review, so its two are still open, and the numbers here go on from its.

Both inputs are for `ROOF r 0` with four `180/30/400` panels. Each interval with the sun up is sent, with its outputs rounded, using demo/house.py:

    azimuth, height = house.sun_at(start + 150)
    direct, scattered, cosine = house.clear_light(azimuth, height, haze)
    clear = (direct + scattered) * 352 / 12

### Bug 3: an afternoon cloud over the whole roof is mapped as an obstacle
**Input.** 2026-01-10 through 2026-01-12, with `haze=0.09`. There's no obstacle, dirt, limit or missing reading. Every panel reads `clear` until 14:00 UTC. From then until sunset a cloud covers them all, so panels 1 and 2 read `0.8 * clear`, and 3 and 4 read `0.6 * clear`.

**Right answer.** No obstacle and no `cut` line, by the spec and rule 1. None of NOTES.md's exceptions applies: the cloud takes 20% or more from every panel between one sample and the next, after a clear morning, and never changes. README.md says that a long cloud is ruled out if it's seen to come. The light doesn't come back, either, since every panel's output only falls from then on.

**What it did.** `REPORT r`, and the last line of `TRIM r 0 360 0.25 800`:

    roof produced 23019.846 lost 511.190 shade 156.710 cloud 332.440 dirt 0.000 fault 0.000 unexplained 22.040
    obstacle A lost 156.710 gain 0.7% azimuth 225-240 height 5-15 panels 3,4
    cut 0 measured 156.710 likely 164.856 saves - payback -

A year of it gets an obstacle of 21 kWh at azimuth 225-290, and `saves 5.37 payback 149.0`. Morning clouds that last from sunrise are mapped too, and so are clouds on east and west roofs. If this one clears at 16:00, it isn't.

It also happens at the demo's own haze of 0.17, once heat costs the panels up to a tenth. Multiply `clear` by `1 - 0.1 * (direct + scattered) / 1000`, and leave 85%, 85%, 65% and 65% of that from 13:00, on 2026-07-10 through 2026-07-12. That gets `obstacle A lost 273.056 gain 1.0% azimuth 265-285 height 15-40 panels 3,4`.

### Bug 4: on a limited or dirty panel, three one-off shadows a month apart make obstacles
**Input.** 2026-05-22 through 2026-07-21, with `haze=0.17` and no cloud. Panels 2 to 4 read `clear`. Panel 1 has a 250 W limit, so it reads `min(clear, 20833)`. On just May 22, June 21 and July 21, something like a ladder shades it from 11:30 until 12:30 UTC, when it reads `scattered * 352 / 12`. That costs 643 Wh in all.

**Right answer.** No obstacle and no `cut` line. README.md asks for three sunny days in a row, and there are 29 cloudless days without the shadow after each of the first two. NOTES.md says that what a panel loses to its limit doesn't count toward shade, and is unexplained. Without the limit, the same three shadows make no obstacle, and nor does the limit without them.

**What it did.** It found two obstacles, and charged them with over four times what the shadows cost:

    roof produced 651409.551 lost 24765.533 shade 2803.718 cloud 0.000 dirt 0.000 fault 0.000 unexplained 21961.815
    obstacle A lost 1406.014 gain 0.2% azimuth 195-205 height 70-75 panels 1
    obstacle B lost 1397.704 gain 0.2% azimuth 155-165 height 70-75 panels 1
    cut 0 measured 2803.718 likely 2803.718 saves - payback -

Dirt does the same. With no limit, panel 1 at `clear * (1 - 0.12 / max(cosine, 0.2))` and the three shadows from 16:30 until 17:30, they cost 96 Wh, and the report has `obstacle A lost 637.456`.

Passing clouds can stand in for the ladder, which breaks rule 4 with no shadow at all. Of 400 random years of weather with no obstacle, four got one. Each had a dirty panel and `haze=0.25`, and its three days weren't in a row. In one they were May 11, May 20 and July 19, with 27 cloudless days among them. Those obstacles were small, at 0.2 to 1.3 kWh.

### For the owner to decide
These follow the rules as they're written, but could hurt a user. README.md and NOTES.md don't spell out the first three.

10. **A mistake in a roof's description can hide its trees, with no warning.** The demo's house has 414 kWh of shade in a year, and a payback of 7.6 years. With its 400 W panels entered as 600 W, it has `shade 0.000`, 440 kWh of cloud and no `cut` line. With its facing entered as 90, the payback is 226.9. `CORRECT` mends both, if anyone notices.
11. **A tree is charged with what the inverter couldn't have passed.** One of four panels has a 250 W limit, and a tree shades it from azimuth 160 to 200 for a cloudless year. Removing the tree would gain 134 kWh, but `measured` and `likely` are both 170, so the payback is 18.8 years and not 23.9.
12. **On a wall, a cloudless sky can count as cloud.** Two of six `270/90/400` panels are shaded from azimuth 170 to 240, below 50°, for a year at `haze=0.09`. Of the 220 kWh that costs, 72 are reported as cloud.
13. **Haze can add half to a likely cost.** Two of six `270/45/400` panels are shaded from azimuth 240 to 290, below 30°, for a cloudless year at `haze=0.25`. That costs 133 kWh, but `likely` is 200, so the payback is 16.0 years and not 24.0. The owner has accepted haze as a limit, and this is its size.
14. **A winter's shadow can be blamed on the panels.** At latitude 52 in January, a tree that took 60% of the direct sun from five of ten panels nearly all day got `shade 0.000`, and 7.5 of its 9.0 kWh were `fault`.

### What was tried
- 4,000 roofs with dirt, rain, limits, failed diodes and dead panels, but no obstacle, at latitudes from -34 to 69, on planes from flat to upright, and with mixed ratings. Two were mapped, both on walls, with a limit, heat and 20% dirt together. They weren't followed up.
- 2,057 such places and planes with a tree and no cloud, and 48 whole years on west and north planes. In 91 of the first, under 60% of the cost was reported as shade, which led to points 12 to 14.
- 16,000 roofs with a daily cloud of one to eight hours, some with dirt, limits or gaps. 59 were mapped. Of those, 41 had a limit, as in point 1, and the other 18 led to bug 3.
- Offsets from -720 to 840, periods that meet, a layout that's corrected and put back, and a gateway that counts in whole watt-hours. Nothing was wrong.
- Advisers who close their end early, send junk after `REKEY`, or abandon 200 requests, and a shutdown during 50. No reply was wrong or cut short.
- Writes that failed under a file size limit. Gateways got `down`, reports went on, and the server recovered when the limit was lifted. Every acknowledged sample survived a kill.
- 6.3 million samples from 120 roofs in 136 s, while another roof's TRIM never changed or took over 0.3 s. Then roofs were added until `full`, at 100,000. The server used 116 MB, and after a kill it was back in 0.4 s with every sample.
