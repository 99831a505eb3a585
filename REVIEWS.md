# Reviews

## 2027-01-09, after cleaning was added

One small bug, in a flag's advice. No proved rule was seen to break, and nothing panicked.

### What I tried

- Six whole days on the built page in Chromium, with random mats, orders, emergencies, plans and turns of the switch. On every frame I checked the distances, flags, last units, stock of mats and cleans against a model of my own. They all agreed.
- About 1,000 simulated days with cleaning on, left alone or with a coordinator, looking for a false or missing line in the log, a person stranded with a way out, and advice that doesn't help. Then about 3,000 more, looking only at the advice.
- Double clicks on every Send button and on a flag's mats, a double tap on a last toilet, Enter held on one, keys behind the plan, and small screens. None gave a second order.

### Bug: a flag can give no advice, though mats would take it down at once

- **Input.** Turn "Pause for flags" off and "Clean after pumping" on. Start a Washout on crowd 8 (seven new days, each with a different crowd). At 14:00 and after each "Skip 15 min", up to and including 19:30, open the plan and take any move. Then play on to 19:31, and to 19:39.
- **Right answer.** README.md says that "the flag says which mats, or which visit, would help". Here that's Left Field and Hedge Side, as the flag itself says at 19:30. At 19:39 I lifted Circus Walk and Hill Ride and laid those two. The Main Stage was then 140 m to E, with no flag.
- **What it did.** At 19:31, while Welfare (E) is pumped, and at 19:39, while it's cleaned, the flag says only "Main Stage: the nearest toilet is 165 m away". It names no mats and no visit.

It's rare. In simulation it also happens with the switch off: Washout, crowd 21, with the plan taken on each hour, at 21:11.

### For the owner to decide

1. **Should a flag advise mats that would end a clean or a routine visit?** It can ask for more mats than are left, when fewer would do. Take a Washout on crowd 1, with cleaning on and "Pause for flags" off, and lay Hedge Side and Badger Ride at 14:00. At 17:15, 70 m are left, Hilltop (C) is being cleaned, and Big Top has no toilet. Its flag says "Mats on Mill Meadow and Mill Lane would help. Lift 50 m from somewhere else first." But Circus Walk (65 m) takes the flag down at once, with nothing lifted. It's the same while C is pumped: leave cleaning off, and lay Right Field and Lantern Trail instead.
2. **Should a flag advise mats and a visit together?** If it would take both, even a red flag says nothing. I saw that only in simulation: Washout, crowd 24, cleaning off, with the plan taken on each hour. At 22:42 every unit is full, and neither the Main Stage nor the Woodland has any advice.
3. **Should the log say that a clean was missed?** On the opening day, with cleaning on and no other orders, 4 of 25 emptyings get none, three of them at Stage Left (A). The log says "is empty and open", just as with the switch off, so nobody is told that the rails and seat weren't wiped. README.md's question, on whether a clean should give way at all, is still open too.
4. **Should the plan say that its move would end a clean?** Take a Washout on crowd 1, with cleaning on and "Pause for flags" off, and take the plan every 15 minutes from 14:00. At 16:45 it lists no drawback, and its move ends the clean of Hilltop (C).
5. **Is it right that the plan so often cuts an area off?** On that same day, 20 of the 36 plans take some area's last toilet. The plan says so each time, and it follows your order of counts, which puts those who are looking for a toilet now before any area's crowd.
