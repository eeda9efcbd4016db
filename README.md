# townclock
A Stet package that drives a town-hall clock from a drifting oscillator and several time references, any of which may be confidently wrong. It finds the span of time that most of them support by Marzullo's algorithm, rejects those that miss it, runs the clock slightly fast or slow to close the error, and sends step pulses to the hands, which show local time. With no majority it coasts, at the rate that it has learned for the oscillator, and finishes only a small correction.

## Using it
Add it to your project with `stet add PATH/TO/THIS/FOLDER town/townclock`.

```stet
import town/townclock { Driver, Span }
import town/townclock/motor { Motor, Outcome, Polarity }

type Coil {}

Coil is Motor {
  fn pulse(self, polarity: Polarity) -> Outcome {
    Console.print("{polarity} pulse")
    :confirmed
  }
}

fn main() {
  noon = Moment.from_seconds(1_800_014_400)
  var driver = Driver<3>.new(noon)  // It has three references, and its hands show noon.

  agreement = driver.poll([
    Span.around(noon + 100ms, 10ms),
    Span.around(noon + 105ms, 10ms),
    Span.around(noon + 1h, 1ms),
  ])

  Console.print("{agreement.verdicts}")  // [accepted, accepted, rejected]

  with Motor = Coil {} { driver.tick(2m) }  // negative pulse, positive pulse
  Console.print("{driver.now()}")           // 2027-01-15T12:02:00.102500Z
}
```

| Call | What it does |
|-|-|
| `Driver<n>.new(start, settings)` | Starts a clock with n references at a time in UTC, and assumes that its hands are right. |
| `tick(elapsed)` | Runs the clock on by what the oscillator counted, and pulses the motor. It fails, changing nothing, if that's negative or would run past the last Moment. |
| `poll(reports)` | Takes a Span, or `none`, from each reference, and returns the agreed span and a verdict on each. The reports must be about the moment of the latest tick, so widen each at both ends by the counter's smallest unit, as well as by any delay. |
| `tell_hands(shows)` | Tells the driver what the hands really show, as a time past twelve. It forgets any unconfirmed pulse, and sends nothing until the next tick. |
| `now()`, `offset()` | Return the reported time, which is UTC, and what's added to it to make local time. |
| `hands_show()`, `waiting_ahead()` | Return what the hands show by their confirmed pulses, as a time past twelve, and how far ahead they're waiting, or 0. |
| `lag()`, `trim_ppb()`, `pulses_owed()` | Return the error that's left to close, the learned correction to the rate, and the pulses that are due but unconfirmed. |

`Settings` has `slew_limit` (1000 ppm, or 3.6 seconds an hour), `drift_limit` (200 ppm), `step` (one minute, and it has to divide an hour), `coast_limit` (10 seconds), `zone` (UTC) and `prefers_first` (off). The reported time never jumps, so start it roughly right: by default, an error of a minute takes 17 hours to close.

**Widen each report at both ends by the smallest unit of the counter that you read the oscillator by, as well as by any delay.** With a counter of whole seconds, a reference that's good to ±10 ms should report ±1.01 s. Otherwise the driver takes the counter's rounding for drift, and can learn a rate that's far wrong.

A poll with no majority cuts the error that's left to close down to `coast_limit` and forgets the rest, in case the last majority lied. The next majority steers in full. Only a poll cuts a correction, so go on polling through an outage.

References that only come in briefly are enough to learn a steady drift and catch up, but it takes many visits. By default a poll teaches at most 5 ppm, a short visit may teach no more than that, and each coast closes at most 10 seconds. With one majority a day, a clock that's 150 ppm and two minutes fast is right within two months. References that give whole seconds teach the rate to within 10 ppm in two weeks, if they're polled at least every four hours.

A majority is of all the references, silent ones included. While some are silent, a liar can complete one, and so move the time anywhere within what the honest reports allow: with two of five silent and two good to ±1 s, the fifth can put the clock a second off. It can't teach a rate that's far wrong. The price is that the rate is learned more slowly when some are silent and the rest are coarse or disagree.

Pulses alternate in polarity, and a positive one brings the hands to an even step, counted from twelve o'clock. **Your motor has to ignore a pulse of the same polarity as the last one that moved it,** as a tower clock's does. Then it can answer `:unconfirmed` whenever it's busy or unsure, and the next tick repeats that pulse. **A motor that's working has to confirm a pulse that it ignores as a repeat,** since the hands are already at that step. If it only confirms when it sees them move, one lost confirmation stops them for good. Tick only one driver for each motor: a copy keeps its own count of the steps, and would send them again.

## Following your best reference
The clock normally steers by the accepted span, so coarse references that are a majority by themselves let it drift to the edge of what they allow. With `Settings { prefers_first: true }`, a poll that accepts the first reference steers by its report instead. If it's silent or rejected, the poll steers by the span, and with no majority it coasts. It has one vote, like the rest.

**Turn it on if one reference is much finer than the rest, and you trust it.** With one good to ±1 ms, two good to ±500 ms and an oscillator 50 ppm fast, polled every minute, the clock stays within 5 ms. With the switch off, it ends up half a second fast.

**Leave it off if your references are much alike, or the first is coarse or often wrong.** A preferred reference that's wrong, but still accepted, can move a right clock anywhere in the accepted span. One that's coarser than the rest lets the clock sit at the span's edge. But a poll never leaves the estimate outside the span: if the preferred report would, it goes to the nearer edge.

It still takes all the references to bear out a rate, so the switch doesn't make the clock ready to coast much sooner. In that example, 50 ppm takes about five days to learn either way.

## Local time, and putting the hands right
A `Zone` has a `standard_offset`, in whole minutes from -12 to +14 hours, and may have a `summer_time`, which adds an hour. Give both changes in **standard** time, in different months: London's summer ends at 01:00, though its clocks then say 2:00.

The dial has twelve hours, and whole turns don't count. Hands that are ahead by an hour or less wait for local time. Any other wrong hands go forward, and one tick sends all their pulses, which can be eleven hours' worth. An unconfirmed pulse is repeated first, even if the hands are then to wait.

Store `hands_show()` after each tick. After a power cut, start a new driver at the time in UTC, from a reference or a clock with a battery, and tell it what you stored:

```stet
import town/townclock { Change, Driver, Settings, SummerTime, Zone }
import town/townclock/dial { Dial }
import town/townclock/motor { Motor }

const london = Zone {
  standard_offset: 0s,
  summer_time: SummerTime {
    begins: Change { month: 3, week: :last, weekday: :sunday, at: 1h },
    ends: Change { month: 10, week: :last, weekday: :sunday, at: 1h },
  },
}

fn main() {
  noon = Moment.from_seconds(1_800_014_400)
  stored = 9h + 14m  // This was `hands_show()` before the power went.
  var dial = Dial.new(noon - 2h - 45m, 1m)  // An unconfirmed pulse had moved the hands to 9:15.

  var driver = Driver<3>.new(noon, Settings { zone: london })
  driver.tell_hands(stored)
  Console.print("{driver.pulses_owed()} owed")  // 166 owed

  with Motor = edit dial { driver.tick(0s) }
  Console.print("{dial.steps_taken} steps to {dial.shows}")  // 165 steps to 2027-01-15T12:00:00.000Z
}
```

A reading that's one step behind does no lasting harm, since the motor ignores the first pulse, and confirms it. If the power went partway through a run of pulses, the stored reading may be further out, and the driver can't know. Then read the dial, and tell it that.

**Hands that are turned without the motor have to be moved an even number of steps in all.** Then tell the driver what they show. After an odd number, the motor ignores the next pulse as a repeat, so the hands end up a step slow, and telling the driver that doesn't help. The cure is to turn them one more step, and tell the driver.

## The demo
`townclock/simulation` has a town with a wandering oscillator and references that go silent, stick, creep, conspire and report nonsense. `townclock/dial` has simulated hands. demo/main.stet runs a year of them in London, with both changes of summer time, polling five references every minute, in about a fifth of a second:

    stet build demo/main.stet -o tmp/demo && tmp/demo

## What's proved
A reference is *honest* in a poll if its report contains the true time, and *lies* if its report misses it. A silent one does neither. "Most" and "half" are of all the references, silent ones included. The *estimate* is the driver's best guess at the true time. A poll can move it at once, and the reported time then follows it gradually.

**The time**
- The reported time never goes backwards, and a poll never moves it.
- Between any two readings, it differs from the oscillator by no more than the slew limit, plus a microsecond of rounding.
- The estimate runs at the learned rate. Each tick corrects the reported time toward it and never past it, and either gets there or uses the whole limit. `lag()` is the estimate less the reported time, with each rounded down to a microsecond.
- If the learned rate is within the slew limit, a lag closes at least as fast as the rest of the limit allows. A clock that has no lag then coasts at exactly the learned rate, however long there's no majority.
- From a poll with no majority until the next majority, the clock stays within `coast_limit` of where the learned rate alone would take it, if that rate is within the slew limit.
- A negative tick is refused. Any other is accepted, unless twice its length would reach the last Moment, some 18,000 years away. One that's refused changes nothing and sends nothing.

**The references**
- The accepted span is the smallest that encloses every moment that more than half of the references support, and exactly those that answered and missed it are rejected.
- Whenever most references are honest, the span contains the true time, and every honest reference is accepted. The poll then doesn't move the estimate further from the true time, unless it accepts a preferred reference that's wrong.
- A poll with a majority steers by the span, or by the preferred reference's report if that reference is accepted. An estimate outside what it steers by moves toward the middle of that, going no further inside than it was outside.
- If that would leave the estimate outside the span, it goes to the span's nearer edge.
- While fewer than half of the references lie, a poll with a majority leaves the estimate between the earliest and the latest time that any honest report allows, even if a liar is preferred. So this limit is only as tight as your coarsest honest reference.
- `prefers_first` never changes the span or a verdict. A poll that doesn't accept the first reference does exactly the same to the time and the rate whether it's on or off.
- A poll with no majority cuts a lag of over `coast_limit` down to that, on the same side, and changes nothing else. If the lag is within that limit, it changes nothing.

**The learned rate**
- It starts at 0, stays within `drift_limit`, and only changes in a poll with a majority.
- One poll changes it by at most a fortieth of that limit.
- The driver measures a range of *likely rates* from the reports. If the drift is steady, and a rate within `drift_limit` cancels it, that rate is always among them. This holds however the clock started, so long as fewer than half of the references lie in every poll that has a majority. That the range narrows is only tested.
- A majority leaves the rate among the likely ones, or takes it as far toward them as it may. It stops at the limits above, and at a fortieth of `drift_limit` from the last rate that the references bore out.
- Any other change is in the direction that the estimate moved. A move teaches nothing if it's over four times what an oscillator at that limit could have drifted since the last move.
- A minority can't teach a rate that's far wrong, and nor can a wrong start. The learned rate's error is never more than a twentieth of `drift_limit` (10 ppm by default) above the smallest that it has been. The error is how far it is from cancelling any drift in the range that the oscillator wanders in. This holds so long as fewer than half of the references lie in every poll that has a majority, even if a liar is preferred or others are silent.

**Local time**
- `offset()` is always the standard offset or, only in a zone that has summer time, an hour more. Each change's date, such as the last Sunday of March, is worked out correctly. That the offset changes at the right moment is only tested.
- Neither the zone, the step, the motor's faults nor what you tell the driver changes the reported time, a verdict, the learned rate or whether a tick is accepted.

**The hands**
- A new driver counts its hands as right. Telling it replaces that count with your reading, less whole turns and any part of a step, forgets any unconfirmed pulse and sends nothing.
- Counting from the step that any unconfirmed pulse leads to, hands that are up to an hour ahead wait, and `waiting_ahead()` is how far. `pulses_owed()` is exactly that unconfirmed pulse, and the steps that bring any other hands forward to be right.
- Each pulse is owed, is for the step after the last confirmed one, and has that step's polarity. A tick that succeeds sends all that are owed, but stops at the first that's unconfirmed.
- Whichever pulses and confirmations are lost, so long as what you told the driver was true and any turns without the motor came to an even number of steps, the hands really show `hands_show()`, or a step more while a pulse is owed. Whenever none is owed, they show local time, or are `waiting_ahead()` ahead of it, which is at most an hour.

**Memory and panics**
- Starting a driver, polling, ticking and telling allocate nothing, even when pulses are sent. The compiler checks this.
- Every poll and tick ends, and no call on a driver can panic, whatever the references report, the zone is or you tell it.

## Where the proofs stop
- The rules about one call are proved for drivers of 1, 3, 5 and 16 references, and that no call can panic for 1, 3 and 16. Finding the span, each step of the steering and sending the pulses are also proved separately, for any number.
- The rules about a whole run of calls are proved only for 5 references (proved.stet). They include the limit on an outage, that a minority can't teach a wrong rate, that the right rate is a likely one, and where the hands really are. Two rules about one poll are also proved only for 5: that liars can't take the estimate beyond the honest reports, and what `prefers_first` leaves unchanged.
- Where the hands really are is proved on a model, src/simulated/scripted_motor.stet. Your motor has to behave as that does: its hands start right or where you told the driver, and it ignores a repeated polarity, never acts on a pulse after it has answered, and never confirms a pulse that it lost.
- In that model, a positive pulse always leads to an even step, even after someone has moved the hands. So the proof only covers hands that were turned without the motor if that was by an even number of steps in all.
- Your motor may allocate, panic or never return. The proofs don't cover what it does.
- The rule on a wrong rate is proved for runs that poll after every tick. It says nothing about a run in which half or more of the references lied in a poll that had a majority. That the rate recovers from that is only tested.
- That the right rate is a likely one is proved for runs of up to 36,000 years that poll after every tick, and in which one whole number of parts per billion cancels the drift of every tick exactly.
- Nothing is proved about how soon the rate is learned, or that it ever is, or about how close the reported time is to the true time.

## What's only tested
- That honest references teach a steady drift, and the clock then catches up (learning.tests). The tests draw drifts of up to 199 ppm, starts up to two hours wrong, visits up to 30 days apart, and where the true time falls in the reports.
- How much a correction teaches, and that the drift is learned well enough to coast on, by three good references in five as well as by all five. A minority can hold that up for as long as it misbehaves: by keeping the span wide, or by one wide report while others are silent. The clock then coasts at the rate that it had, which may be the bare oscillator's.
- That a coarse counter doesn't teach a wrong rate, if the reports are widened for it.
- The default settings, and that a fine preferred reference keeps the clock within 5 ms in the example above.
- Which moments are in summer time. The tests compare them with a calendar of their own, for each week and weekday of February from 1970 to 9999, and for drawn rules until 2110. The proofs about the hands take `offset()` as local time's.
- That a clock in UTC gets one pulse for each step of reported time, while it's under eleven hours behind and you tell it nothing.
- That the hands carry on after a lost confirmation, if the motor confirms the repeat that it ignores.
- That hands come right after they're turned an even number of steps without the motor, and that one more step cures an odd number.
- That a stored reading that's one step behind still puts the hands right after a power cut.
- Accuracy. In each of six simulated years (test/year.stet), the clock is within 50 ms for over 95% of the time, and after the first day it's never 3 seconds off. That's no bound on other years, since a majority that tells the same lie is believed.
- Speed. Each of those years has to take under ten seconds.
- The simulated town and dial, including that they really have each fault that the other tests rely on.

## What's checked at run time
Unless your own program proves them, a limit outside 0 to 1,000,000 ppm, a negative `coast_limit`, a step that doesn't divide an hour or a zone that breaks its rules panics where you build the `Settings` or that part of them, and a negative time panics in `Town.wait`.
