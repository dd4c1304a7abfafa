# Reviews

## 2027-01-09, at 18216ce

One small bug, in the scoreboard. Nothing that I tried broke the three rules, or panicked.

Each case below was seen in Chromium, and begins on a fresh page, paused at 17:22 on day 2.

### What I tried

- **On the built page:** the ticket's repair, three leaks at once, every coil held, and every coil
  isolated for three weeks and then repaired. Also 300 called trucks, 100 skipped days, "Start over"
  after changes, the keys under dialogs and in the list of jams, and a phone's width.
- **12,000 random steps** of jams, isolations, repairs, holds, doors, starts and early ends. No
  booking came before its coil's repair had ended.
- **Ten days in each weather, at four thresholds.** Of 1,477 defrosts that weren't urgent, none met a
  truck, and no estimate was 12 kg out.
- **576 "No gas" repairs,** ordered at each hour of four days in each weather, with one or two coils
  jammed. See question 1.

### Bug

**1. After a day with every coil isolated, the scoreboard gives the console a win.** (Small.)

- Input: isolate all six coils, and press "+1 day".
- Right answer: 0 kWh each, and no percentage. README.md says "With every coil isolated for a day the
  twin uses no electricity, and the scoreboard gives no percentage", and neither freezer has used any
  in the "Last 24 hours".
- The page says "11.5% less electricity than a twin warehouse that defrosts by the clock", as a plain
  win, over "2 kWh" and "2 kWh". It stays so while paused, and comes right at 17:25.

### For the owner to decide

1. **Should the defrost after a "No gas" repair wait for gas, or have some kept for it?** Today it's
   dropped if rule 1 refuses it in that one minute. README.md says so, but it takes no other fault:
   the scheduler's own defrosts are enough. It was dropped in 2 of 288 repairs with one coil isolated,
   and in 24 of 288 with two. Nine of those 26 had been booked.
   - Jam A1 with "Gas valve won't open", and skip two days and 22 hours. Isolate it and order its
     repair, and it's booked for 17:22. Skip two hours. B1 is draining and C1 is melting, so A1 is
     only returned, and cools under 208 kg until 18:31. Its alarm is gone, and nothing says that the
     defrost was dropped.
   - A shorter way: choose Muggy, jam A1 and B1 so, and press "+1 hour". Isolate both and order their
     repairs, A1's first. A1 is booked for 20:22, and isn't defrosted until 21:33.
2. **Should "Starved" wipe a standing "No gas"?** That now loses the repair's defrost too. Jam A1 with
   "Gas valve won't open" for a day, and then with "Refrigerant valve shut" for an hour. Isolate it
   and repair it, and it comes back with all 116 kg.
3. **Should "Defrost now" clear "Starved"?** Starve B1 for an hour, and press it. The log says
   "Starved" cleared at 18:23, and B1 is booked as a sound coil, until the alarm is back at 18:43.
4. **Should a returned coil lose its timer's turn in the twin?** Isolate A1 at 17:55 and return it at
   once. The twin's A1 is still draining when its timer rings at 18:00, and next goes at 00:00.
   README.md only says that a turn is dropped while its coil is isolated.
5. **Should a coil that's stopped while paused keep its figures?** Press "Defrost now" on B1. Until a
   minute passes, it shows "Fan Off" beside "Cooling 12.0 kW" and an estimate of 29 kg. README.md says
   that a stopped coil has no estimate.
6. **Should old and far-off times give their day?** Hold every coil and skip two days. At 17:22 on day
   4 the page says "At 17:18 the scheduler took A1", which was on day 2. The notice of a called truck
   gives no day either.

## 2027-01-09, at 9bd14c3

Two small bugs, both in the times that the timeline gives. Nothing that I tried panicked. The program
hasn't changed since the review above, so its bug and its questions still stand.

Each case below was seen in Chromium, and begins on a fresh page, paused at 17:22 on day 2.

### What I tried

I looked where the last review didn't: at the page while its clock runs, at touch, and at the timers.

- **On the built page:** the ticket's seven cases, tips and slow clicks while the clock runs, the three
  speeds, pointing at a chart, and picking from the log. Also the keys once a button has been disabled,
  Back and reload, taps and drags on an emulated phone, and four widths from 320 to 1110 pixels.
- **All 176 settings of the timers.** Each gave the twin exactly 60 turns in ten periods. I also
  compared the scoreboard after one, two and seven days in each weather. See question 2.
- **Two weeks at every threshold in each weather,** with nothing wrong, a jam of each kind, isolated
  coils or a propped door. None of 38,869 defrosts that weren't urgent overran its gap or met a truck.
- **1,500 runs of three random overrides.** Of 763 defrosts that were booked or began within the hour,
  one was over four hours from its booking.
- **Estimates** with every door propped, with three coils isolated, and after ten days with no cooling.
  The worst was 12.4 kg out, in muggy weather.

### Bugs

**1. While the clock runs, the timeline's tip keeps old times, and ends up on another block.** (Small.)

- Input: press "Run", click "A1" at the left of the timeline, and at once press Tab. That reaches A1's
  defrost, which began at 17:18. Touch nothing for 15 seconds.
- Right answer: the focus stays on that defrost, and its tip gives its times, which by then are 17:18
  to 17:45. README.md says that the keyboard can read the timeline.
- The tip stays at "Defrost, 17:18 to 17:22". At 17:42 the focus jumps by itself to A1's booking for
  06:29 to 06:55, and takes the tip along. So tomorrow's booking is labelled as today's defrost.
- The tip goes stale under a resting pointer too. At 17:40, with the same defrost still going, it says
  "17:18 to 17:22".

**2. A booking at the far end of the timeline gives too early an end.** (Small.)

- Input: press "+1 hour" four times, and point at the last booking in A1's row.
- Right answer: "Booked, 11:08 to 11:34". README.md says that bookings give each defrost "the usual 26
  minutes".
- The page says "Booked, 11:08 to 11:23", and B1's is "11:09 to 11:23". Both are right an hour later.
  Stepping through a day by the hour, I saw such a booking at 4 of the 24 stops.

### For the owner to decide

1. **Should a phone be able to read a booking's times?** At 390 pixels with touch, tap B1's booking, or
   hold it. No tip comes, and its 19:41 is shown nowhere else on the page, so it has to be judged
   against the axis. Dragging along a chart does work.
2. **Should the timers get a plain win for putting their defrosts off?** The page says "Change
   something, then press +1 day. Can you set the timers to beat the console?"
   - Set them to every 24 hours with 10 minutes of gas, and press "+1 day". They win by 2.0% with no
     warning, though their thickest frost is 98 kg against 46. On the next day their air is too warm for
     184 minutes longer, and from the fifth they use more electricity.
   - In damp weather, 19 of the 176 settings win plainly on the first day, and none on the seventh.
     That keeps README.md's rule, but an operator who does as the page says gets the wrong idea.
