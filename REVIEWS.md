# Reviews

## 2027-01-06, at e98439d
**No bug was found.**

### What was tried
All of it ran from a separate project that added the package, as a user's would.
- Both of README.md's programs print what it says. Its figures for a preferred reference hold even when that reference jitters: 4.7 ms off at worst in a year, and the rate learned in 108 hours.
- 300,000 random calls agreed with an independent model of the span, verdicts, estimate, reported time, offset and hands. They had 1, 2, 3, 4, 6 and 7 references, the switch on and off, many ties, backwards and silent reports, limits of 0 and 1,000,000 ppm, a faulty motor, and starts at changes of summer time from 1969 to the 9990s.
- In 3,000 runs, a creeping minority never put the rate more than 10 ppm further off than its best. They had 3, 4 and 7 references, some silent, and from none to four ticks between polls. A rate that a false majority taught was unlearned, with the switch on or off.
- In each of 100 simulated years, with the switch on and off, the clock was within 50 ms for over 97% of the time. The worst error was 3.3 s.
- Polls from once a second to once a day, no references, 101 references (a year takes 7 s), and a simulated town at both ends of time.

### Gaps for the owner to decide
README.md, NOTES.md or a ticket allows each of these, but each could hurt a user. All were seen, and the worst is first. There are three references and default settings unless a case says otherwise.

1. **With one majority a day, a clock can drift away for good, though nobody lies.** It polls every minute, and all are silent except once a day, when all report the true time ±10 ms. At 150 ppm fast, a clock that starts 2 minutes fast is 20 minutes fast after a year, and has learned nothing. A `coast_limit` of 20 s leaves it 4 ms off, as NOTES.md says. It doesn't take a wrong start: at 199 ppm, a clock that starts right ends 10 minutes fast. Should the defaults allow this?
2. **Hands that were turned by hand can stay a step slow, however often the driver is told the truth.** The motor ignores a pulse of the same polarity as the last one that moved it, as README.md asks. At noon, turn the hands to 12:05 without turning the motor, and tell the driver 12:05. At 12:10 they show 12:09, with nothing owed. Tell it 12:09, and at 12:20 they show 12:19. Such a motor no longer brings the hands to an even step on a positive pulse, so it's outside the contract, but rule 6 in NOTES.md asks only that the reading was true. Is a warning enough?
3. **One liar can stop the rate from ever being learned.** The oscillator is 50 ppm fast, with a poll each minute. Two references are honest to ±500 ms, and the preferred one claims ±1 ms but is 100 ms ahead in every other poll. After a year the learned rate is still 0, and a day's coast ends 4.3 s off. With the switch off, it's learned in 108 hours. Likewise, with the switch on or off, one reference of ±1 ms, one silent and one of ±100,000 hours teach only 5 ppm in a year.
4. **Very coarse references keep a fine one from teaching the rate for months.** With a preferred one of ±1 ms and two of ±30 s, all honest, the clock stays within 3 ms, but 50 ppm takes 268 days to learn.
5. **A preferred liar is held back only by the coarsest honest reference.** On a right clock with the switch on, the first reports +1 h ±1 ms, the second ±1 ms and the third ±1 h. All are accepted, and the lag is 1 h. With the switch off it's 0.
6. **While one reference is silent, a minority can get an honest one rejected, even the preferred one.** Of five, the first reports ±1 ms, the second ±1 s, two liars report exactly +1 s, and the last is silent. The first is rejected, both liars are accepted, and a right clock's lag is 1 s.
7. **A power cut partway through a run of pulses leaves the hands wrong, with no warning.** A restart from a stored reading that's two or three steps behind leaves them two minutes fast.
8. **A caller that stops polling in an outage isn't protected by `coast_limit`.** One false majority of +1 h, and then a day of ticks alone, leaves the clock 86.4 s fast.
9. **The open question in NOTES.md departs from the ticket even when all are honest.** The clock is 1.5 s fast, the preferred reference reports ±2 s, and the others ±500 ms. The ticket says that the estimate stays put, since it's inside the report. The lag is -1 s, which is nearer the true time.
