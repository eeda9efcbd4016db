# Reviews

## 2027-01-06, at e98439d
**No bug was found.**

### What was tried
All of it ran from a separate project that added the package, as a user's would.
- Both of README.md's programs print what it says. Its figures for a preferred reference hold even when that reference jitters: 4.7 ms off at worst in a year, and the rate learned in 108 hours.
- 300,000 random calls agreed with an independent model of the span, verdicts, estimate, reported time, offset and hands. They had 1, 2, 3, 4, 6 and 7 references, the switch on and off, many ties, backwards and silent reports, limits of 0 and 1,000,000 ppm, a faulty motor, and starts at changes of summer time from 1969 to the 9990s.
- In 3,000 runs, a creeping minority never put the rate more than 10 ppm further off than its best. They had 3, 4 and 7 references, some silent, and from none to four ticks between polls. A rate that a false majority taught was unlearned, with the switch on or off.
- In each of 100 simulated years, with the switch on and off, the clock was within 50 ms for over 97% of the time. The worst error was 3.3 s.
- Polls from once a second to once a day, no references, 101 references (a year takes 7 s), and a simulated town at both ends of time.

### Gaps for the owner to decide
README.md, NOTES.md or a ticket allows each of these, but each could hurt a user. All were seen, and the worst is first. There are three references and default settings unless a case says otherwise.

1. **With one majority a day, a clock can drift away for good, though nobody lies.** It polls every minute, and all are silent except once a day, when all report the true time ±10 ms. At 150 ppm fast, a clock that starts 2 minutes fast is 20 minutes fast after a year, and has learned nothing. A `coast_limit` of 20 s leaves it 4 ms off, as NOTES.md says. It doesn't take a wrong start: at 199 ppm, a clock that starts right ends 10 minutes fast. Should the defaults allow this?
2. **Hands that were turned by hand can stay a step slow, however often the driver is told the truth.** The motor ignores a pulse of the same polarity as the last one that moved it, as README.md asks. At noon, turn the hands to 12:05 without turning the motor, and tell the driver 12:05. At 12:10 they show 12:09, with nothing owed. Tell it 12:09, and at 12:20 they show 12:19. Such a motor no longer brings the hands to an even step on a positive pulse, so it's outside the contract, but rule 6 in NOTES.md asks only that the reading was true. Is a warning enough?
3. **One liar can stop the rate from ever being learned.** The oscillator is 50 ppm fast, with a poll each minute. Two references are honest to ±500 ms, and the preferred one claims ±1 ms but is 100 ms ahead in every other poll. After a year the learned rate is still 0, and a day's coast ends 4.3 s off. With the switch off, it's learned in 108 hours. Likewise, with the switch on or off, one reference of ±1 ms, one silent and one of ±100,000 hours teach only 5 ppm in a year.
4. **Very coarse references keep a fine one from teaching the rate for months.** With a preferred one of ±1 ms and two of ±30 s, all honest, the clock stays within 3 ms, but 50 ppm takes 268 days to learn.
5. **A preferred liar is held back only by the coarsest honest reference.** On a right clock with the switch on, the first reports +1 h ±1 ms, the second ±1 ms and the third ±1 h. All are accepted, and the lag is 1 h. With the switch off it's 0.
6. **While one reference is silent, a minority can get an honest one rejected, even the preferred one.** Of five, the first reports ±1 ms, the second ±1 s, two liars report exactly +1 s, and the last is silent. The first is rejected, both liars are accepted, and a right clock's lag is 1 s.
7. **A power cut partway through a run of pulses leaves the hands wrong, with no warning.** A restart from a stored reading that's two or three steps behind leaves them two minutes fast.
8. **A caller that stops polling in an outage isn't protected by `coast_limit`.** One false majority of +1 h, and then a day of ticks alone, leaves the clock 86.4 s fast.
9. **The open question in NOTES.md departs from the ticket even when all are honest.** The clock is 1.5 s fast, the preferred reference reports ±2 s, and the others ±500 ms. The ticket says that the estimate stays put, since it's inside the report. The lag is -1 s, which is nearer the true time.

## 2027-01-06, at ad10315
**Two bugs were found.** Each is an answer that NOTES.md rules out, and no reference lies in either. Every case below has three references and default settings unless it says otherwise, and noon is 12:00 UTC on 2027-01-15.

### Bugs
1. **A clock can drift away for good, though it gets a majority for half an hour every day.**
   - *Input.* The driver starts at 12:02 when it's truly noon. Each true minute it gets a tick of 60.009 s, which is 150 ppm fast, and then a poll. In the first 30 polls of each day, all three report the true time ±500 ms. In the rest, all are silent.
   - *Right answer.* It catches up and learns the rate. NOTES.md says that what a coast forgets "only does lasting harm if the references come in for a poll or two at a time". README.md does warn of references that "only come in briefly", but gives no length.
   - *What it did.* It was 543 s fast after a year, and 1,390 s fast after three, when the hands showed 12:23 at noon. `trim_ppb()` was 0 each time, and so was `lag()`. With 60 polls a day, or a `coast_limit` of 20 s, it's about half a second off at most at each year's end.
   - *Also seen.* It does the same with 45 polls a day, and with 110 polls of ±2 s at 199 ppm. So does a clock that's 50 ppm and 10 minutes fast, with 240 polls of ±1 s once a week. The same sentence says that the harm also takes a drift of over `coast_limit` between visits. But at 114 ppm, or 9.85 s a day, with one daily majority of ±10 ms, a clock that starts 10 minutes fast is still 6 minutes fast after three years. This goes beyond the last review's gap 1, which NOTES.md allows.
2. **Honest references that give whole seconds, polled on the hour, may never teach the rate.**
   - *Input.* The driver starts right at noon, and its oscillator is 50 ppm fast. It gets a tick and a poll each true hour, 1 ms early and 1 ms late by turns. All three report the second that it truly is: 12:59:59 to 13:00:00, then 14:00:00 to 14:00:01, and so on.
   - *Right answer.* `trim_ppb()` is near -50,000 within two weeks. NOTES.md says that 50 ppm takes "up to two weeks from spans of ±1 s", and these are half as wide. With each poll half a second later, it's within 5 ppm after 84 hours.
   - *What it did.* `trim_ppb()` was -833 after two weeks, and the same after a year. A day's coast then ended 4.6 s fast, against 0.4 s with the later polls.
   - *Also seen.* It doesn't take a regular pattern. With each poll up to 5 ms early or late at random, 59 of 100 runs took over two weeks to get within 5 ppm, and 8 didn't in a year. Polling these references every minute learned in hours. But with a poll each minute, reports of ±10 ms that have the true time at each end by turns left it at -35,802 after a year, where NOTES.md says "hours".

### What else was tried
All of it ran from separate projects that added the package.
- 600 runs of honest references, with a `drift_limit` from 2 to 20,000 ppm, polls from ten a second to one an hour, four kinds of jitter and dropouts. Of those that were long enough to judge, 23 ended over a twentieth of the limit from the true rate. Twenty had the true time at each end by turns, as in bug 2. The other three had a limit of 2 ppm and reports of ±1 µs, and ended under 1 ppm off.
- 40 years of offsets and hands, for the 29 rules in the time zone database that add an hour in summer. In 24, each change matched the database. The other five have a change that falls on another day in standard time, such as Jerusalem's Friday before the last Sunday, and a `Change` can only come close to that.
- `stet release` passes for the package, and for a program with 2, 4 and 7 references. A year built for JavaScript takes 2.5 s, and ends at the same microsecond as the native one. The demo runs from a clean clone.
- Each kind of bad setting is also refused when it's assigned to a field at run time.

### Gaps for the owner to decide
These are new, all were seen, and the worst is first.

1. **A motor that only confirms a pulse when it sees the hands move stops for good after one lost confirmation.** It ignores a repeated polarity, as README.md asks, and answers `:unconfirmed` to it, which motor.stet says is the answer "if the hands may not have moved". Lose the fifth confirmation after noon, and two days later the hands still show 12:05, and the driver is still repeating that pulse. Restarting as in README.md's example leaves them stuck at 9:15. A motor has to *confirm* a pulse that it ignores, as both simulated ones do, but only their code shows that. Should the documents say so?
2. **A coarse counter can teach a rate that's far wrong, with no liar.** A perfect oscillator is read in whole seconds, as from a battery clock, every 60.01 s, and all report the true time ±10 ms. After a day `trim_ppb()` is 161,529, and a day's coast ends 14 s fast. Widening each report by the counter's 1 s keeps the rate at 0, but README.md only says to widen them "by any delay".
3. **A motor can't wait.** One that calls `tasks.sleep` to hold its coil on for 200 ms, or `io.save` to switch it, doesn't compile, since `Motor.pulse` isn't declared as waiting. README.md also rules out acting on a pulse after answering. SPEC.md only asks for simulated hands, but the demo invites a real motor, and nothing warns of this.
