# Notes

## Open questions about the spec
None.

## Rules that must always hold
The top of proved.stet lists the laws by these numbers.

1. The clock never goes backwards.
2. The clock never runs faster or slower than its oscillator by more than the limit that I set.
3. Whenever most of my references are honest, the accepted span contains the true time, and no honest reference is rejected.
4. The accepted span is the smallest that encloses every moment that a majority supports, and the references that miss it are rejected.
5. Only a majority steers the clock or teaches it a rate. Each poll that has one changes the learned rate by at most a fortieth of `drift_limit`, and the rate stays within that limit. While fewer than half of my references lie, they can't steer the clock outside what the honest reports allow, and neither they nor a wrong start can teach it a rate that's far wrong, however many of the others are silent. From a poll with no majority until the next majority, the clock coasts: it stays within `coast_limit` of where the learned rate alone would take it, if the slew limit has room for that rate.
6. The hands get exactly the pulses that local time calls for, with none lost or doubled. Whenever no pulse is owed, they really show local time or are waiting at most an hour ahead of it, whichever pulses and confirmations were lost, so long as what I told the driver was true, and hands that were turned without the motor were moved an even number of steps in all.
7. Memory stays fixed, however long the clock runs, and no call can crash the driver.
8. If my references are honest and keep coming back with a majority, however briefly, the clock learns a steady drift and catches up, even from a wrong start. It does so within rules 2 and 5, which set these limits:
   - Each coast closes at most `coast_limit`, so at 0 the clock only closes its error during visits.
   - A bare majority that has one very wide report teaches as slowly as that report would, even if all are honest.
   - `drift_limit` bounds the rate that cancels the drift. An oscillator that's 200 ppm slow needs 200.04 ppm, so it's just beyond the default.
9. Neither the zone nor anything about the hands ever changes the reported time, a verdict or the learned rate.
10. Preferring the first reference only changes where in the accepted span the estimate goes. It never changes that span or a verdict, and never takes or keeps the estimate outside the span, even if that reference is honest. With `prefers_first` off, or in a poll that doesn't accept the first reference, it's treated like any other. When it's preferred and honest, and most of the references are honest too, a poll never moves the estimate further from the true time.

## Other rules
**Starting again**
- The rules hold for the life of one driver, and nothing is saved. A new driver starts at the time that it's given, so it can report an earlier time than the last one did, and has to learn the rate again.

**Reports**
- A report includes both its ends, so two that only touch agree on that moment.
- A report whose ends are the wrong way round supports no moment, and is rejected if there's a majority.
- Each poll is judged afresh, so a reference that was rejected counts again the next time. With no majority, nobody is rejected.

**Steering**
- The estimate stays put while it's inside what the poll steers by. So the clock is as accurate as that span or report claims to be, and may be no better.
- The slew limit includes the correction for drift.
- A preferred reference's correction is closed, cut by a coast and learned from like any other.

**Learning the rate**
- The references measure a range of rates: those that lead from one majority's reports to each later one's, whichever minority lied. When no rate fits, the measuring begins again from the majority before, or from this one if even that takes over four times `drift_limit`.
- The likely rates are that range, with some leeway for an oscillator that wanders. The leeway is a fortieth of `drift_limit`, divided by one more than the hours in the longest gap between the majorities that measured it.
- A majority moves the learned rate toward the likely rates even if it doesn't move the estimate. Among them, the corrections teach it.
- Bearing out a rate takes two polls that the old rate can't both explain, whichever minority lied in each. So coarse references teach slowly: learning 50 ppm to within 10 takes hours from spans of ±10 ms, and up to two weeks from spans of ±1 s.
- When only a bare majority answers, any one of them may be the honest one, so they teach as one reference would whose report enclosed them all.
- Learning doesn't allow for what a coast forgot. The next majority's correction includes it, and is judged like any other, so while the clock catches up its rate can sit at an end of the likely rates.

**The hands**
- The hands are right when they show local time, rounded down to a step. How far ahead they wait is measured from there, so it's a whole number of steps.
- Hands can be waiting with 1 pulse owed, if that pulse is unconfirmed.
- If the driver is told a negative reading, it counts back from twelve.
- A motor that needs a rest between pulses answers `:unconfirmed`. Such a motor only catches up if ticks come more often than steps.

**Local time**
- The reported time has no leap seconds.
- Summer time may span the new year. Each change is on the first, second, third, fourth or last of some weekday in its month, at a time of day from 00:00 up to but not including 24:00. It takes effect at exactly that moment of reported time.
- The offset has to be right from 1970 to 9999. Outside those years, the same calendar carries on.
