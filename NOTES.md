# Notes

## Open questions about the spec
- **Should learning allow for what a coast forgot?** We forget it entirely, so the next majority's correction includes it, and is judged like any other. If that's small enough to be drift, it can teach a rate that's 5 ppm wrong, until later polls undo it. If it's too large, it teaches nothing. That only does lasting harm if the references come in for a poll or two at a time, and the oscillator drifts by more than `coast_limit` in between: at 150 ppm, with one majority a night, a clock that starts two minutes fast never learns its rate, and gains 3 s a day for good. A `coast_limit` above that drift avoids it (20 s for a day, at the default `drift_limit`). The alternative is to remember the amount that was cut, only to leave it out of what's learned. A correction that's too large for drift could then teach something.

## Rules that must always hold
1. The clock never goes backwards.
2. The clock never runs faster or slower than its oscillator by more than the limit that I set.
3. Whenever most of my references are honest, the accepted span contains the true time, and no honest reference is rejected.
4. The accepted span is the smallest that encloses every moment that a majority supports, and the references that miss it are rejected.
5. While fewer than half of my references lie, they can't teach the clock a rate that's far wrong, however many of the others are silent. Nor can they steer it outside what the honest reports allow. With no majority, it coasts.
6. The hands get exactly the pulses that the reported time calls for, with none lost or doubled.
7. Memory stays fixed, however long the clock runs.
8. From a poll with no majority until the next majority, the clock stays within `coast_limit` of where the learned rate alone would take it, if the slew limit has room for that rate.

## Other rules
- A majority is of all the references, silent ones included. So two answers out of five never steer the clock, even if they agree.
- The estimate of the time stays put while it's inside the span. Otherwise it moves toward the middle, but only so far that it can't end up further from the true time. So the clock is as accurate as its references claim to be, and may be no better.
- The slew limit is measured against the oscillator, since the driver can't know the true rate of time.
- The rules hold for the life of one driver, and nothing is saved. A new driver starts at the time that it's given, so one that's started from the hands can report up to a step earlier than the last one did, and has to learn the rate again.
- A poll with no majority cuts the error that's left to close down to `coast_limit`, on the same side, and forgets the rest, whether the references were silent or disagreed. It never moves the reported time or the hands, or changes the learned rate. The next majority steers in full, and with ticks alone a correction runs to its end.
- A report includes both its ends, so two that only touch agree on that moment.
- A report whose ends are the wrong way round supports no moment, and is rejected if there's a majority.
- Each poll is judged afresh, so a reference that was rejected counts again the next time. With no majority, nobody is rejected.
- An error is closed at the full slew limit, which includes the correction for drift.
- The learned rate stays within `drift_limit`, and one poll changes it by at most a fortieth of that. A correction that's too large for drift to explain teaches nothing. That's one of over four times what `drift_limit` allows since the last correction.
- The learned rate gets at most a fortieth of `drift_limit` beyond a rate that the references have borne out, which takes two polls that the old rate can't both explain, whichever minority lied in each. So coarse references teach slowly: 50 ppm takes hours to learn from spans of ±10 ms, and up to two weeks from spans of ±1 s. When only a bare majority answers, any one of them may be the honest one, so they teach as one reference would whose report enclosed them all.
- The hands show the reported time rounded down to a whole step. After a jam, a single tick sends all the pulses that are owed, so a motor that needs a rest between them answers `:unconfirmed`. Such a motor only catches up if ticks come more often than steps.
- Time is UTC, with no leap seconds or summer time.
