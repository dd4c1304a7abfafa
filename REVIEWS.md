# Reviews

## 2027-01-09, at 18216ce

One small bug, in the scoreboard. Nothing that I tried broke the three rules, or panicked.

Each case below was seen in Chromium, and begins on a fresh page, paused at 17:22 on day 2.

### What I tried

- **On the built page:** the ticket's repair, three leaks at once, every coil held, and every coil
  isolated for three weeks and then repaired. Also 300 called trucks, 100 skipped days, "Start over"
  after changes, the keys under dialogs and in the list of jams, and a phone's width.
- **12,000 random steps** of jams, isolations, repairs, holds, doors, starts and early ends. No
  booking came before its coil's repair had ended.
- **Ten days in each weather, at four thresholds.** Of 1,477 defrosts that weren't urgent, none met a
  truck, and no estimate was 12 kg out.
- **576 "No gas" repairs,** ordered at each hour of four days in each weather, with one or two coils
  jammed. See question 1.

### Bug

**1. After a day with every coil isolated, the scoreboard gives the console a win.** (Small.)

- Input: isolate all six coils, and press "+1 day".
- Right answer: 0 kWh each, and no percentage. README.md says "With every coil isolated for a day the
  twin uses no electricity, and the scoreboard gives no percentage", and neither freezer has used any
  in the "Last 24 hours".
- The page says "11.5% less electricity than a twin warehouse that defrosts by the clock", as a plain
  win, over "2 kWh" and "2 kWh". It stays so while paused, and comes right at 17:25.

### For the owner to decide

1. **Should the defrost after a "No gas" repair wait for gas, or have some kept for it?** Today it's
   dropped if rule 1 refuses it in that one minute. README.md says so, but it takes no other fault:
   the scheduler's own defrosts are enough. It was dropped in 2 of 288 repairs with one coil isolated,
   and in 24 of 288 with two. Nine of those 26 had been booked.
   - Jam A1 with "Gas valve won't open", and skip two days and 22 hours. Isolate it and order its
     repair, and it's booked for 17:22. Skip two hours. B1 is draining and C1 is melting, so A1 is
     only returned, and cools under 208 kg until 18:31. Its alarm is gone, and nothing says that the
     defrost was dropped.
   - A shorter way: choose Muggy, jam A1 and B1 so, and press "+1 hour". Isolate both and order their
     repairs, A1's first. A1 is booked for 20:22, and isn't defrosted until 21:33.
2. **Should "Starved" wipe a standing "No gas"?** That now loses the repair's defrost too. Jam A1 with
   "Gas valve won't open" for a day, and then with "Refrigerant valve shut" for an hour. Isolate it
   and repair it, and it comes back with all 116 kg.
3. **Should "Defrost now" clear "Starved"?** Starve B1 for an hour, and press it. The log says
   "Starved" cleared at 18:23, and B1 is booked as a sound coil, until the alarm is back at 18:43.
4. **Should a returned coil lose its timer's turn in the twin?** Isolate A1 at 17:55 and return it at
   once. The twin's A1 is still draining when its timer rings at 18:00, and next goes at 00:00.
   README.md only says that a turn is dropped while its coil is isolated.
5. **Should a coil that's stopped while paused keep its figures?** Press "Defrost now" on B1. Until a
   minute passes, it shows "Fan Off" beside "Cooling 12.0 kW" and an estimate of 29 kg. README.md says
   that a stopped coil has no estimate.
6. **Should old and far-off times give their day?** Hold every coil and skip two days. At 17:22 on day
   4 the page says "At 17:18 the scheduler took A1", which was on day 2. The notice of a called truck
   gives no day either.
