# Reviews

## 2027-01-09, after cleaning was added

One small bug, in a flag's advice. No proved rule was seen to break, and nothing panicked.

### What I tried

- Six whole days on the built page in Chromium, with random mats, orders, emergencies, plans and turns of the switch. On every frame I checked the distances, flags, last units, stock of mats and cleans against a model of my own. They all agreed.
- About 1,000 simulated days with cleaning on, left alone or with a coordinator, looking for a false or missing line in the log, a person stranded with a way out, and advice that doesn't help. Then about 3,000 more, looking only at the advice.
- Double clicks on every Send button and on a flag's mats, a double tap on a last toilet, Enter held on one, keys behind the plan, and small screens. None gave a second order.

### Bug: a flag can give no advice, though mats would take it down at once

- **Input.** Turn "Pause for flags" off and "Clean after pumping" on. Start a Washout on crowd 8 (seven new days, each with a different crowd). At 14:00 and after each "Skip 15 min", up to and including 19:30, open the plan and take any move. Then play on to 19:31, and to 19:39.
- **Right answer.** README.md says that "the flag says which mats, or which visit, would help". Here that's Left Field and Hedge Side, as the flag itself says at 19:30. At 19:39 I lifted Circus Walk and Hill Ride and laid those two. The Main Stage was then 140 m to E, with no flag.
- **What it did.** At 19:31, while Welfare (E) is pumped, and at 19:39, while it's cleaned, the flag says only "Main Stage: the nearest toilet is 165 m away". It names no mats and no visit.

It's rare. In simulation it also happens with the switch off: Washout, crowd 21, with the plan taken on each hour, at 21:11.

### For the owner to decide

1. **Should a flag advise mats that would end a clean or a routine visit?** It can ask for more mats than are left, when fewer would do. Take a Washout on crowd 1, with cleaning on and "Pause for flags" off, and lay Hedge Side and Badger Ride at 14:00. At 17:15, 70 m are left, Hilltop (C) is being cleaned, and Big Top has no toilet. Its flag says "Mats on Mill Meadow and Mill Lane would help. Lift 50 m from somewhere else first." But Circus Walk (65 m) takes the flag down at once, with nothing lifted. It's the same while C is pumped: leave cleaning off, and lay Right Field and Lantern Trail instead.
2. **Should a flag advise mats and a visit together?** If it would take both, even a red flag says nothing. I saw that only in simulation: Washout, crowd 24, cleaning off, with the plan taken on each hour. At 22:42 every unit is full, and neither the Main Stage nor the Woodland has any advice.
3. **Should the log say that a clean was missed?** On the opening day, with cleaning on and no other orders, 4 of 25 emptyings get none, three of them at Stage Left (A). The log says "is empty and open", just as with the switch off, so nobody is told that the rails and seat weren't wiped. README.md's question, on whether a clean should give way at all, is still open too.
4. **Should the plan say that its move would end a clean?** Take a Washout on crowd 1, with cleaning on and "Pause for flags" off, and take the plan every 15 minutes from 14:00. At 16:45 it lists no drawback, and its move ends the clean of Hilltop (C).
5. **Is it right that the plan so often cuts an area off?** On that same day, 20 of the 36 plans take some area's last toilet. The plan says so each time, and it follows your order of counts, which puts those who are looking for a toilet now before any area's crowd.

## 2027-01-09, a second look

Two small bugs: the log can give a false reason for ending a visit, and a touch screen cuts the Review's times short. Nothing panicked. The bug and the questions above are still open.

### What I tried

This was where the last review didn't look, or looked less.

- What the log says of the coordinator's own orders, by trying "Unload now" at each minute of 18 simulated days.
- The Review, its traces, the plan and the report on the built page in Chromium, from 360 to 1,366 px wide, with a mouse or with touch. Also stacks of flags, sorting the table of mats, and quick taps on two of its rows.
- That the truck gets on with its work, which is only tested, through 300 simulated days of random orders and emergencies. It never stood idle for more than a tick with work to do, nor overfilled. No visit took over 22 minutes, unless the truck was full and cut off.
- Whether a flag asks for over 240 m of mats, or names a visit that the truck can't make when another would do, at each quarter of an hour on about 500 simulated days. I saw neither.
- Three whole days in a row at 12×, left alone. Each report matched its day left alone, and memory stayed level.

### Bug 1: the log says that a rule called off a visit, when the coordinator ended it

- **Input.** On the opening day, turn "Pause for flags" off, and skip to 19:00. The truck is pumping Stage Left (A), which had filled. Send it to Market (F), or press "Unload now". Open the Log.
- **Right answer.** No line that blames A's being the last in reach. The order ended the visit. README.md says that a full unit is never needed, and with no order the truck pumps on until A is "empty and open" at 19:06.
- **What it did.** It logs "19:00 Visit called off: Stage Left (A) is now the last in reach of Main Stage." So the record says that the console left A 62% full to protect the Main Stage, and says nothing of the order.

It's easy to meet. On each of 30 simulated days of showers, left alone, there's a time when "Unload now" does this.

### Bug 2: on a touch screen, the Review cuts its times short

- **Input.** Use a touch screen, such as a phone of 390 × 800 or a tablet of 1180 × 820. I used Chromium's emulation of touch, and a narrow window alone doesn't show it. On the opening day, turn "Pause for flags" off, skip to 17:00, and open Review. Then open the plan.
- **Right answer.** What a mouse gets. The longest journeys left at 16:20, 15:53, 15:56, 15:54 and 15:57, and the plan gives the Woodland "100 m to C".
- **What it did.** The times read "16…", "15…", "15…", "15…" and "15…", and the longest waits lose their minutes too. "Main Stage" is "Main St…". On the phone, a trace's caption doesn't give the time either, and the plan says "100 m t…" both now and after, so it doesn't say which toilet.

### For the owner to decide

The first three can be seen on one day. Start a Washout on crowd 1, in a window of 1366 × 650, with "Pause for flags" on. Lay Left Field and Stall Row at 14:00, and skip until the clock stops at 19:23.

1. **Should a new flag be brought into view?** The clock has stopped for the truck's flag, but that's fifth in a box that shows four, and the map doesn't mark it. Only scrolling the box shows why the clock stopped.
2. **Should the log have the truck's flags, and those for stranded people?** It promises "Flags, full tanks and the truck's visits", but has only areas' flags. The truck is cut off from 19:23 until closing time, and neither the log nor the report says so.
3. **Should there be a warning before mud traps the truck?** The schedule sent it to A, where it began to pump at 19:18, five minutes before its way back closed. By closing time all six areas are flagged. The plan looks ahead for this, but only if you open it. Left alone, the truck was cut off for an hour or more on 15 of 30 simulated days of showers, and 20 of 30 washouts.
4. **Should a full unit reopen before it's empty, if an area has no other?** At 19:00 in bug 1, A is down to 62%, but the Main Stage stays without a toilet until 19:06. Any order that takes the truck away opens A at once, and the flag doesn't say so.
5. **May a trace's caption cover the map?** At 1366 × 650, trace the longest journey at 17:00 on the opening day. The caption hides over a third of that route, the yard, and the Front Gate's distance.
