# Shade
Shade is a server that helps a solar adviser tell a homeowner whether trimming a tree would pay. A gateway on each roof sends it every panel's output, five minutes at a time. The server compares each panel with its brightest neighbors, and maps the losses that keep coming from the same place in the sky. It tells those apart from clouds, dirt and faults, and says what each tree or chimney costs in a year.

## Try it
You need `stet`, `openssl` and Python 3. These commands build the server, start it with an empty data folder, and send it a year of readings from a made-up house called `elm-12`:

    stet build
    export ADVISER_TOKEN=$(openssl rand -hex 16) DATA=$(mktemp -d)
    tmp/main --gateways 127.0.0.1:7070 --advisers 127.0.0.1:7070 &
    demo/house.py 7070 elm-12

The server logs that it has no data and no backup yet, which is expected. After a few seconds, the demo prints the two requests that an adviser would make, with their replies. Each `…` stands for lines that are left out here.

    > REPORT elm-12
    days 365 readings 630792 compared 630792
    roof produced 7082383.013 lost 1293319.062 shade 429154.431 cloud 18157.955 dirt 80232.552 fault 696478.931 unexplained 69295.193
    obstacle A lost 332580.382 gain 4.7% azimuth 210-265 height 5-55 panels 1,2,3,4,5
    obstacle B lost 96574.049 gain 1.4% azimuth 130-150 height 10-65 panels 7,8
    panel 1 produced 620649.833 lost 77531.794 shade 68606.446 cloud 3277.128 dirt 0.000 fault 0.000 unexplained 5648.220
    …
    map 75 |                                ........                                |
    map 70 |                          ....................                          |
    map 65 |                       ..........................                       |
    map 60 |                      ....BBBB....................                      |
    map 55 |                    ......BBBB......................                    |
    map 50 |                   .......BBBB...............AAAAA...                   |
    map 45 |                  ........BBBB..............AAAAAAA...                  |
    map 40 |                  ........BBBB.............AAAAAAAAA..                  |
    map 35 |                 .........BBBB............AAAAAAAAAA...                 |
    map 30 |                ..........BBBB............AAAAAAAAAAA...                |
    map 25 |               ...........BBBB............AAAAAAAAAAA....               |
    map 20 |               ...........BBBB..        ..AAAAAAAAAAA....               |
    map 15 |              ............BBB              AAAAAAAAAA.....              |
    map 10 |                 .........BB                AAAAAAAAA..                 |
    map 05 |                    ......                    AAAAAA                    |
    map 00 |                                                                        |
    map     N        NE       E        SE       S        SW       W        NW

    > TRIM elm-12 180 270 0.25 800
    days 365
    cut 50 measured 5710.958 likely 5710.958 saves 1.43 payback 560.3
    cut 45 measured 34499.223 likely 35388.336 saves 8.85 payback 90.4
    …
    cut 25 measured 196591.386 likely 200890.946 saves 50.22 payback 15.9
    …
    cut 0 measured 332580.382 likely 338484.616 saves 84.62 payback 9.5

    The true costs: fault 691551, oak 342712, chimney 97875, dirt 82989

None of these figures varies. The demo always simulates the same year, and only dates it so as to end today.

**The report** says where the roof's energy went, in watt-hours, for the readings that could be compared. Obstacle A is the house's oak. Removing it would have yielded 333 kWh, or 4.7% more. Shade changes with the seasons, so judge a tree by a whole year.

**The map** shows the sky, and each character is a *cell* of 5° by 5°. A letter is an obstacle, `.` is open sky, `?` is a shadow that hasn't recurred enough yet, and a blank hasn't been seen in sunshine.

**The trim** asks about the sky from south (180°) to west (270°), with power at 0.25 a kWh and a job that costs 800. Each `cut` line is for cutting down to that many degrees above the horizon. Cutting the oak to 25° would save 50.22 a year and pay for itself in 15.9 years, and felling it would pay in 9.5.

Stop the server with `kill %1`. To keep real data, set DATA to a lasting folder, or leave it unset to use ./data.

## What's proved, and what's only tested
Stet proves these of the code, for any readings. "Exactly what's proved", further down, gives the conditions of each.

- Every lost watt-hour is counted once, under one cause or as unexplained, and the figures in a report add up.
- A cell is only part of an obstacle if a shadow was seen there on three different days.
- A cloud that dims every panel alike is no loss. An uneven one over the whole roof doesn't count as such a shadow while it's thick, or while every panel has clearly dropped from its level within the hour.
- A reading doesn't count as such a shadow if the panel is dead, or is making nearly its most of the day, as it does at its inverter's limit.
- A sensor is left out for a day just when one of three rules says that it's bad, and no other panel's loss is then measured against it.
- A trim counts each cell once, and its likely cost is never below the measured shade.
- A gateway is only told OK once its sample is stored, and a stored reading is never changed or removed.
- Only a datagram that's signed with a roof's key can add to its readings, and no command runs before the adviser has logged in.

The proofs take the store, SHA-256 and the token check on trust, and use the same estimate of a clear sky as the code does. Everything else is only tested, including these:

- Real shade is found, and one missing reading or dim sample doesn't hide it.
- An obstacle's three days are sunny days in a row, and touching cells are joined into one obstacle.
- Dirt and long thin clouds aren't mapped. Only some cases of those are proved.
- A working panel's losses are given the right cause.
- The three rules catch a sensor that has really gone wrong.
- A likely cost is near the truth.
- The estimate of a clear sky is reasonable, and a report uses its roof's layout.
- Datagrams and commands are read correctly, and the replies have the right text.
- An acknowledged sample or late reading survives a crash.

On a simulated year, the figures for both obstacles, dirt and faults are within 5% of the truth. So is a hedge's in very clean air, and it's within 10% on a roof whose facing is entered 8° out. The likely cost of a tree that often shades every panel at once is within 15%. The server hasn't been tried on a real roof.

To check all of this, run `stet prove --thorough` and then `stet test --thorough --scripts`.

## Limits
The thresholds are chosen from how panels usually behave, and haven't been checked against a real roof. These are the known ways for a report to mislead.

### What can be mapped though it's no obstacle
- A cloud can be mapped if it recurs in one place and is very thin or slow, stays all day, comes or goes in low or grazing sun, or flickers by more than a few percent.
- Inverters at their limit can hide a cloud, since the brightest panels make no less under it. The cloud is then mapped if it's uneven and recurs.
- Morning frost, an inverter that cuts back in strong sun, or a sensor that freezes and recovers in daylight can be mapped if it recurs in one place. Telling those from a shadow would take the panel's voltage or the inverter's status.
- Dirt is only seen against a cleaner neighbor. If every panel that's compared is dirty, dirt that costs one of them far more in slanting light can be mapped. That includes a roof whose only clean panel is shaded or unread at the best of its day, or is left out as a high sensor because the others are over 20% dirty.
- "Three sunny days in a row" skips a day on which that place in the sky wasn't seen in sunshine, or the panel was dead there or too far behind all day to judge. So one-off shadows with only such days between them can be mapped.

### Shade that can be missed
- A wrong rating or facing can hide trees, with no warning, until `CORRECT` mends it. For instance, 400 W panels that are entered as 600 W seem to be always under cloud.
- A shadow over every comparable panel at once isn't a loss, so an obstacle's figure in a report errs low. It also errs low where the only panels left in the sun are dirty.
- A light shadow over all but one of four or more panels goes unseen. That's one that takes a third or less.
- A shadow that lasts nearly all day can be taken for a fault, or for dirt if it's light, and one sample can tip that.
- A shadow that takes hours both to come and to go is missed.
- A low limit on every panel turns some of a tree's shade into cloud, if it's under 65% of what a clear sky would give. So can clean air on a wall.
- Where hardly a day is cloudless, some of a tree's cells are never mapped, and a third or more of its cost can be reported as cloud.
- Toward each end of the day, light that changes by 5% or less a sample is put down to the air or to heat, and not to a cloud's lifting. So a cloud that fades slowly in the afternoon can hide that day's later shadows, and one that gathers slowly in the morning its earlier ones.
- A cloud that dims two samples or more can hide the shadow next to it for that day, if the light is still over 8% lower once it has gone. That can happen after a long cloud in clean morning air, or where the only panels left in the sun are dirty.
- One sensor that reads a little high looks like one clean panel among dirty ones, so a light shadow in slanting sun can then go unmapped. What the dirty ones lose alike is only counted while the clean one stands out, and is then unexplained.

### Costs that can be wrong
- A tree over a limited panel is charged with energy that the inverter couldn't have passed, so its payback looks shorter than it is.
- A likely cost errs low where the sun never passes over the tree's top, or hardly leaves covered sky all day.
- It errs high under an obstacle if cloud comes at the same hour on most days. It can also take in haze that dims the low sun, dirt that costs more in slanting light, or an inverter's limit that didn't hold for the whole period. Haze alone has added half to a simulated tree's cost.
- A tree that has been trimmed stays on the map until the period begins after the trimming.

### Sensors and gateways
- Two equally high sensors, or one among two or three panels, are taken at their word. So is the lower of two that are unequally high, one that's hidden by a sensor that's stuck higher, and one that's over 50% high for too little of a day to be left out. Each can charge sound panels with losses or faults that they never had.
- A sound panel whose neighbors are all far behind for most of a day is named as a bad sensor. They're then only compared with each other, so what they all lose that day goes unseen.
- Samples can't be removed. Whatever a stolen key or a wrong clock has sent stays in the reports, and blocks the true readings for those times.
- Whoever has a roof's key can check a guess at a stored sample, since a different one gets `conflict`.
- There's no rate limit, so a flood of forged or replayed datagrams delays other gateways while it lasts.

## The adviser's protocol
An adviser sends lines of text over TCP. The first must be `LOGIN token`, which gets `OK`, or `ERR denied` and a close. Nothing is encrypted, so keep this port on a private network or behind a tunnel.

| Request | Reply | |
|-|-|-|
| `ROOF name offset panel…` | `OK key` | Adds a roof, and gives its gateway's key. Repeating it gives the same key. |
| `CORRECT name offset panel…` | `OK` | Corrects a roof's description, for past days too. The number of panels can't change. |
| `REKEY name` | `OK key` | Replaces the gateway's key. |
| `REPORT name [first last]` | `OK n` and n lines | Reports on all days, or on those between two dates such as 2027-01-31, inclusive. |
| `TRIM name from to price cost [first last]` | `OK n` and n lines | Says whether trimming would pay, as described below. Its period is as for `REPORT`. |

A name is up to 32 of `a-z`, `0-9` and `-`. The offset is the roof's minutes ahead of UTC. There are up to 128 panels, each written `facing/tilt/watts`, so `180/30/400` is a 400 W panel that faces south at 30°. A refusal is `ERR word`, and src/rejection.stet explains each word but `down`, which means that the store failed and the request should be tried again.

After a report's last `panel` line, `sensor 3 days 12` says that panel 3's sensor was bad on 12 days of the period, so that its readings for those days were left out. There's no such line for a sensor that was never bad. Obstacles after Z are #27 and so on, and are drawn as `#`.

## The gateway's protocol
For each five minutes of daylight, a gateway sends one datagram of at most 1,232 bytes:

    SIGNATURE ROOF TIME AZIMUTH HEIGHT OUTPUT…

- SIGNATURE is the HMAC-SHA-256, in hex, of the text from ROOF to the last OUTPUT. The key is its 32 characters as they were given.
- TIME is the interval's start in Unix seconds, and is a multiple of 300. It may be from 730 days ago to 10 minutes ahead.
- AZIMUTH (0 to 360, clockwise from north) and HEIGHT (0 to 90) are the sun's, in degrees, in the middle of the interval.
- Each panel has an OUTPUT, in the order that ROOF listed them. It's the whole milliwatt-hours made in the interval, up to 999999, or `-` if it couldn't be read.

The reply is `OK TIME` once the sample is on disk, or `ERR TIME word`. After silence or `down`, it may or may not have been saved, so send it again. Intervals can come in any order, and repeating the stored sample is harmless. A datagram gets no reply unless its signature, roof and TIME are valid. demo/client.py has both protocols in Python, and here they are in bash, for the example's server:

    exec 3<>/dev/tcp/127.0.0.1/7070 4<>/dev/udp/127.0.0.1/7070
    printf 'LOGIN %s\nROOF oak-3 -480 180/30/400 180/30/400\n' "$ADVISER_TOKEN" >&3
    read -r <&3; read -r _ key <&3
    text="oak-3 $(( $(date +%s) / 300 * 300 )) 205.3 38.1 29400 7100"
    echo "$(printf %s "$text" | openssl dgst -sha256 -hmac "$key" -r | cut -c1-64) $text" >&4
    head -n1 <&4

### Readings that came late
Send the interval on time, with `-` for each panel that hasn't answered. When a figure comes, sign and send the whole datagram again with that `-` filled in. Keep the same TIME, AZIMUTH and HEIGHT, and repeat every reading that you've already sent:

    SIGNATURE oak-3 1799488800 205.3 38.1 29400 -       gets OK 1799488800
    SIGNATURE oak-3 1799488800 205.3 38.1 29400 7100    gets OK 1799488800

The second takes the first's place, and every later report and `TRIM` has it just as if it had come on time. You can do that as often as there's a `-` left to fill.

- It has to pass the same checks as a new sample, so it gets `clock` once the interval is over 730 days old.
- It gets `conflict` if it moves the sun, changes a stored reading or has `-` in place of one. A datagram that's refused changes nothing, so none of its late readings are saved.
- Once it's stored, the earlier datagram gets `conflict` too. So only retry the newest one for each interval.
- A reply only names the TIME, so a delayed reply to the earlier datagram looks like one to the new. Send the new one from a different UDP port, and take only a reply to that port as its answer.

## How a loss gets its cause
A panel's loss is how far it falls behind the brightest panels with the same facing and tilt, per rated watt.

| Cause | What the panel did |
|-|-|
| fault | It made under 2% of what its neighbors did, or was 25% to 50% behind all day. |
| dirt | It was 4% to 25% behind all day. |
| shade | It dipped a further 15% or more in sunshine, at a place in the sky where it has done so on three sunny days in a row while its neighbors held steady. |
| cloud | It dipped as much while its neighbors were dimmed too. |
| unexplained | Anything else. |

NOTES.md has the finer rules.

## Bad sensors
Readings can't always tell a bad sensor from a shadow, so these simple rules decide. Each is judged for one panel and one day, from the readings as they were sent, even those over 150% of the rating.

- **High.** Count the samples in which the panel makes at least 3% of its rating, and three or more comparable neighbors are working, which here means making at least 2% of what it does, per rated watt. It's over 25% ahead of every working neighbor in over half of those samples, and in at least 36.
- **Frozen.** It gives 12 readings in a row, skipping any `-`, each at least 3% of its rating, with the largest no more than 1% above the smallest, and the sun is under 5° high in at least one of them.
- **Stuck.** It gives 36 or more readings of at least 3% of its rating, and those are all the same.

On such a day, all of the panel's readings are left out, and the report names it. They stay stored, so if a rating was typed too low, `CORRECT` brings them back.

## How a trim is priced
In `TRIM name from to price cost`, the range is the sky clockwise from azimuth `from` to azimuth `to`. The price is that of a kWh, and the cost is the job's. `from` (0 to 355) and `to` (5 to 360) are different multiples of 5, and may cross north. The price and the cost are plain decimals with up to three places, above 0 and at most 1000000.

There's a `cut` line for each 5° of height, from the bottom of the range's highest obstacle cell down to 0, or none if it has no such cell. `measured` is the shade in the range's cells from that height upward, and `likely` is what they likely cost, both in watt-hours. `saves` is what `likely` is worth, and `payback` is the cost over that worth, in years. Halves round up. Both are `-` unless `days` is at least 330 and those are all within 366 consecutive days, so give dates for a roof that has more than a year.

`days` only counts a day if at least one of its readings was compared, as a report's `compared` counts them. Any other day changes nothing in the reply, until late readings give it one. A day with only some of its readings still counts, and nothing is scaled up for missing days or readings, so they make a payback look longer than it is.

A report doesn't count a shadow that covers every panel at once. The likely cost is an estimate that does:

- A cell is *covered* if it's any obstacle's, in the range or not, or lies anywhere straight below one that is. Other cells are *open*.
- It only uses the compared readings that are above 0, are at least 2% of what they're measured against, and that 100 W/m² or more of direct sun could reach.
- A panel's day counts if it has at least 12 of those in open cells. Its *level* is their total output over their total clear-sky estimate. The day is *bright* if that's at least 65%.
- On a day that counts, a reading in a covered cell *would have been* its clear-sky estimate at that level, rounded down to a milliwatt-hour, but no more than the panel's highest compared reading of the period.
- That cell is *dark* that day if the panel's readings there total at most 85% of what they would have been.
- If it's dark on at least three bright days, and on at least three quarters of the bright days with readings there, its *gap* is what the readings would have been less what they were, summed with their signs over all the days that count.
- A cell's likely cost to a panel is the larger of its shade and any gap.

## Exactly what's proved
These are the conditions behind the summary near the top, and they hold for any samples. Bad sensors are left out first, and the other points are about the readings that are left. "An hour" is twelve samples, and "dimmer" is measured against the estimate of a clear sky.

A panel is "behind" by how far it falls short of the brightest comparable reading. Where four or more comparable panels are working, the second brightest is used, unless the brightest stands out as NOTES.md says.

- **Bad sensors.** A panel's readings are left out for a day if one of the three rules applies, and only then, and the report counts exactly those days. Such a day adds nothing to that panel's figures or to the map, and no other panel's loss is measured against it. That the whole report is otherwise the same as if the bad sensor had sent `-` is only tested.
- **Recurrence.** Each cell of an obstacle, and each panel that it names, has shown a shadow on three different days. That they're sunny days in a row is only tested. A sample only shows a shadow if the sun is on the panel, the panel is at least 15% behind, and neither of the next two points applies. A panel that never shows one has no shade.
- **Clouds.** Panels that are all dimmed alike have lost nothing. However uneven a cloud is, a sample shows no shadow if every comparable panel is under it, in one of two ways:
  - The panel makes under 65% of a clear sky's estimate.
  - It's over 8% dimmer than it was in the hour before or after. It has to have been so from the very next sample on, or else its output has to drop by over 4% on the way, and the light not come back from there by over 4%.

  A thin cloud that stays longer is ruled out too if it's seen to come or to go, but that's only partly proved. That it stays ruled out while a clean sky gains on the estimate is only tested. A cloud can still be mapped if it's too thin or too slow to tell, or if it leaves a panel at its inverter's limit.
- **Dirt and faults.** A sample shows no shadow on a panel in any of these cases:
  - It makes under 2% of what it's measured against, as a dead one does.
  - It's no more than 15% dimmer than at its best that day.
  - It's within 8% of the most that it made that day, as it is at a steady limit.
  - It's behind by at least some fraction all day, and never by more than that fraction over the cosine of the sun's angle. Dirt is like that when it's measured against a clean panel all day.

  So it isn't proved that dirt is never mapped. Where just one of four or more panels is clean, that's only tested.
- **The size of a loss.** A panel's `lost` is exactly how far each of its readings was behind, added up once. That's never more than a neighbor shows it could have made, or more than would take it past 150% of its rating.
- **Accounting.** Each loss is shared out in full among the causes and the unexplained. Each of the roof's figures is the sum of its panels', and its shade is also the sum of its obstacles'. An obstacle is charged with just the shade in its own cells.
- **Likely costs.** Each covered cell's likely cost is exactly what the rules above give. It's never below the cell's shade, and is only more if a panel found the cell dark on three separate bright days. How near it is to the truth is only tested.
- **Cuts.** They run from the range's highest obstacle cell down to 0, so a roof with no obstacle has none. Each adds up just its own cells, once. Cutting lower or wider never gives less, ranges that meet add up exactly, and the whole sky's `measured` is the report's shade. `saves` and `payback` are worked out and rounded as described. That they're worked out from `likely`, and only for a year, is only tested.
- **Periods.** `REPORT` and `TRIM` are given each of the roof's days in the period, with all of that day's samples and no others, and count each day once. `TRIM` counts just those with a compared reading, and any other day adds nothing to a panel's losses or likely costs. `TRIM` changes nothing, and works from one version of the store.
- **Samples.** A gateway is only told OK once its sample is the stored one for its roof and time. Unless the store fails, a well-formed sample that's signed with its roof's key is accepted in just three cases: it repeats the stored one, it's new, or it only fills in some of the stored one's `-`s. In the last two, its TIME has to be within the limits. One that's refused changes nothing, and nothing can alter or remove a stored reading or its sun position. That each datagram is answered, and which word a refusal gets, are only tested.
- **Access.** A sample is only saved if its roof, time and readings are signed with that roof's current key. A datagram gets no reply unless it's signed, and then only its own time and a fixed word. No command runs, and nothing but `ERR denied` is sent, before the adviser's token has been accepted.
- **Privacy.** What the store tells a request about one roof doesn't depend on any other roof's key, layout or readings, apart from whether there's room for another roof. That the whole reply doesn't either is only tested. Timing isn't covered.

The rules are stated apart from the code in src/specs/, and the main claims are on `Survey.findings`.

## The code
Requests go through adviser.stet and commands.stet, and datagrams through gateway.stet and datagrams.stet, to state.stet. For `REPORT` and `TRIM`, passes.stet reads a roof's days back, and survey.stet takes each one through these files in src/:

| File | What it decides |
|-|-|
| sensors.stet | Which sensors are bad |
| planes.stet, neighbors.stet | How much each panel lost |
| causes.stet | Why it was lost, judged by one day. It asks thin_cloud.stet and dirt.stet whether they could explain a dip. |
| history.stet | Which shadows recur |
| obstacles.stet | Which cells are joined |

For `TRIM`, appraisal.stet then takes the same days through gaps.stet, which says what a panel likely lost. cuts.stet adds that up by height, and payback.stet prices it. report.stet writes both replies.

Only proofs use src/specs/, which states the rules apart from the code, and src/proofs/. A module's tests are in the .tests file beside it, and those of the whole server are in src/scenarios/. The scripts in test/ run the built server on whole years.
