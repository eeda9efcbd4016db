# Notes

## Open questions about the spec
- **A majority of what?** We count every reference that the clock has, and not just those that answered. Otherwise one liar would be a majority whenever the others fell silent. So two answers out of five never steer the clock, even if they agree.
- **Where in the span is the right time?** The spec doesn't say. Liars can stretch one end of a span, and so move its middle. We leave the driver's estimate of the time alone while it's inside the span. Otherwise we move it toward the middle, but only so far that it can't end up further from the true time. So the clock is as accurate as its references claim to be, and may be no better.
- **Does coasting stop a correction that's under way?** We let it finish, since the last majority is the best evidence that there is, and one missed poll shouldn't discard it. The price is that if that majority lied, the clock keeps moving toward the lie, at the limit, until it gets there or there's another majority. One false poll and then a day's silence leave it 86 s off. The other reading of "coasts" is to drop the correction at the first poll with no majority, and keep any real error until the next one.
- **A limit against what?** The driver can't know the true rate of time, so the limit on correction is measured against the oscillator.
- **Do the rules hold across a restart?** The spec says nothing of one, and the driver saves nothing. A new driver starts at the time that it's given, so one that's started from the hands can report up to a step earlier than the last one did, and has to learn the rate again. The alternative is a state that the caller saves.

## Rules that must always hold
1. The clock never goes backwards.
2. The clock never runs faster or slower than its oscillator by more than the limit that I set.
3. Whenever most of my references are honest, the accepted span contains the true time, and no honest reference is rejected.
4. The accepted span is the smallest that encloses every moment that a majority supports, and the references that miss it are rejected.
5. While fewer than half of my references lie, they can't teach the clock a rate that's far wrong, however many of the others are silent. Nor can they steer it outside what the honest reports allow. With no majority, it coasts.
6. The hands get exactly the pulses that the reported time calls for, with none lost or doubled.
7. Memory stays fixed, however long the clock runs.

## Other rules
- A report includes both its ends, so two that only touch agree on that moment.
- A report whose ends are the wrong way round supports no moment, and is rejected if there's a majority.
- Each poll is judged afresh, so a reference that was rejected counts again the next time. With no majority, nobody is rejected.
- An error is closed at the full slew limit, which includes the correction for drift.
- The learned rate stays within `drift_limit`, and one poll changes it by at most a fortieth of that. A correction that's too large for drift to explain teaches nothing. That's one of over four times what `drift_limit` allows since the last correction.
- The learned rate gets at most a fortieth of `drift_limit` beyond a rate that the references have borne out, which takes two polls that the old rate can't both explain, whichever minority lied in each. So coarse references teach slowly: 50 ppm takes hours to learn from spans of ±10 ms, and up to two weeks from spans of ±1 s. When only a bare majority answers, any one of them may be the honest one, so they teach as one reference would whose report enclosed them all.
- The hands show the reported time rounded down to a whole step. After a jam, a single tick sends all the pulses that are owed, so a motor that needs a rest between them answers `:unconfirmed`. Such a motor only catches up if ticks come more often than steps.
- Time is UTC, with no leap seconds or summer time.
