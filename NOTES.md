# Notes

## Open questions about the spec
None.

## Rules that must always hold
1. The clock never goes backwards.
2. The clock never runs faster or slower than its oscillator by more than the limit that I set.
3. Whenever most of my references are honest, the accepted span contains the true time, and no honest reference is rejected.
4. The accepted span is the smallest that encloses every moment that a majority supports, and the references that miss it are rejected.
5. While fewer than half of my references lie, they can't teach the clock a rate that's far wrong, however many of the others are silent, and nor can a wrong start. Nor can they steer it outside what the honest reports allow. With no majority, it coasts.
6. The hands get exactly the pulses that local time calls for, with none lost or doubled. Whenever no pulse is owed, they really show local time or are waiting at most an hour ahead of it, whichever pulses and confirmations were lost, so long as what I told the driver was true, and hands that were turned without the motor were moved an even number of steps in all.
7. Memory stays fixed, however long the clock runs, and no call can crash the driver.
8. From a poll with no majority until the next majority, the clock stays within `coast_limit` of where the learned rate alone would take it, if the slew limit has room for that rate.
9. Neither the zone nor anything about the hands ever changes the reported time, a verdict or the learned rate.
10. With `prefers_first` off, or in a poll that doesn't accept the first reference, a poll does just what it would if there were no such switch.
11. That switch never changes the accepted span or a verdict.
12. When the preferred reference is honest, and so are most of the references, a poll never moves the estimate further from the true time.
13. If my references are honest and keep coming back with a majority, however briefly, the clock learns a steady drift that's within its limits and catches up, even from a wrong start.
14. Only a poll with a majority changes the learned rate, by at most a fortieth of `drift_limit`, and it stays within that limit.
15. A preferred reference never takes or keeps the estimate outside the accepted span, even if it's honest.

## Other rules
- A majority is of all the references, silent ones included. So two answers out of five never steer the clock, even if they agree.
- A poll steers by the accepted span, or by the first reference's report if `prefers_first` is on and the poll accepts that reference. The switch is off by default, and the preferred reference has one vote, like the rest.
- The estimate of the time stays put while it's inside what the poll steers by. Otherwise it moves toward the middle of that, going no further inside than it was outside. So the clock is as accurate as that span or report claims to be, and may be no better.
- If steering by the preferred report would leave the estimate outside the accepted span, it goes to the span's nearer edge instead. The correction is closed, cut by a coast and learned from like any other, and it still takes all the references to bear out a rate.
- The slew limit is measured against the oscillator, since the driver can't know the true rate of time.
- The rules hold for the life of one driver, and nothing is saved. A new driver starts at the time that it's given, so it can report an earlier time than the last one did, and has to learn the rate again. It assumes that the hands are right until it's told otherwise.
- A poll with no majority cuts the error that's left to close down to `coast_limit`, on the same side, and forgets the rest, whether the references were silent or disagreed. It never moves the reported time or the hands, or changes the learned rate. The next majority steers in full, and with ticks alone a correction runs to its end.
- Learning doesn't allow for what a coast forgot. The next majority's correction includes it, and is judged like any other, so while the clock catches up its rate can sit at an end of the likely rates.
- A report includes both its ends, so two that only touch agree on that moment.
- A report whose ends are the wrong way round supports no moment, and is rejected if there's a majority.
- Each poll is judged afresh, so a reference that was rejected counts again the next time. With no majority, nobody is rejected.
- An error is closed at the full slew limit, which includes the correction for drift.
- The references measure a range of rates: those that lead from one majority's reports to each later one's, whichever minority lied. When no rate fits, the measuring begins again from the majority before, or from this one if even that takes over four times `drift_limit`.
- The likely rates are that range, with some leeway for an oscillator that wanders. The leeway is a fortieth of `drift_limit`, divided by one more than the hours in the longest gap between the majorities that measured it.
- Each majority moves the learned rate toward the likely rates, even if it doesn't move the estimate. Among them, the corrections teach it. A correction that's too large for drift to explain teaches nothing. That's one of over four times what `drift_limit` allows since the last correction.
- The learned rate gets at most a fortieth of `drift_limit` beyond a rate that the references have borne out, which takes two polls that the old rate can't both explain, whichever minority lied in each. So coarse references teach slowly: learning 50 ppm to within 10 takes hours from spans of ±10 ms, and up to two weeks from spans of ±1 s. When only a bare majority answers, any one of them may be the honest one, so they teach as one reference would whose report enclosed them all.
- Rule 13 works within rules 2, 5 and 8. Each coast closes at most `coast_limit`, so at 0 the clock only closes its error during visits. A bare majority that has one very wide report teaches as slowly as that report would, even if all are honest.
- `drift_limit` bounds the rate that cancels the drift. An oscillator that's 200 ppm slow needs 200.04 ppm, so it's just beyond the default.
- The dial has twelve hours, and whole turns don't count. The hands are right when they show local time, rounded down to a step. A step divides an hour exactly, and a positive pulse brings the hands to an even step, counted from twelve o'clock.
- Hands that are ahead by an hour or less wait, and any other wrong hands are owed the pulses that bring them forward to be right, whatever made them wrong. How far ahead they wait is measured from where right hands would be, so it's a whole number of steps.
- An unconfirmed pulse stays owed, and each tick repeats it until it's confirmed, even if the hands are then to wait. Whatever else is owed, or how far ahead they wait, is counted from the step that it leads to, so they can be waiting with 1 owed. A motor that's working has to confirm a pulse that it ignores as a repeat.
- Telling the driver what the hands show replaces its count, forgets any unconfirmed pulse, and sends nothing until the next tick. Whole turns and any part of a step are dropped, and a negative reading counts back from twelve.
- A single tick sends all the pulses that are owed, so a motor that needs a rest between them answers `:unconfirmed`. Such a motor only catches up if ticks come more often than steps.
- The reported time is UTC, with no leap seconds. Local time is that plus the zone's standard offset, which is whole minutes from -12 to +14 hours, and an hour more in summer time.
- Summer time begins and ends yearly, in different months, and may span the new year. Each change is on the first, second, third, fourth or last of some weekday in its month, at a time of day from 00:00 up to but not including 24:00. Its date and time are in standard time, and it takes effect at exactly that moment of reported time.
- The offset has to be right from 1970 to 9999. Outside those years, the same calendar carries on.
