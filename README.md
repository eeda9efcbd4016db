# townclock
This Stet package keeps a town-hall clock right. Such a clock counts time on an oscillator that runs a little fast or slow, and checks itself against several outside sources of time, any of which may be confidently wrong. The package finds the time that most of those sources agree on, runs the clock slightly fast or slow until it gets there, and moves the hands to show local time. The time that it gives never jumps or goes backwards.

Your program reads the oscillator, asks the sources and works the motor. The package's `Driver` decides the rest.

## How it works
**Ticks.** In a *tick*, you tell the driver how much time the oscillator has counted since the last one. That moves on the *reported time*, which is the clock's own time, in UTC. The oscillator's *drift* is how fast or slow it runs, in parts per million (*ppm*). A drift of 50 ppm is about 4 seconds a day.

**Polls.** A *reference* is a source of time, such as a radio signal or a time server. In a *poll*, you pass on each one's *report*, which is a `Span` from the earliest to the latest that it says the time could be. A reference is *honest* in a poll if its report contains the true time, and *lies* if its report misses it. One that doesn't answer is *silent*, and does neither.

**The majority.** A moment has a *majority* if it's in the reports of more than half of the references. Here and below, "most" and "half" are of all the references, silent ones included. The driver uses Marzullo's algorithm to find the *accepted span*, which is the shortest stretch of time that encloses every such moment. Each reference that answered then gets a *verdict*: it's *accepted* if its report overlaps the span, and *rejected* if it doesn't. If there's no majority, it's *undecided*.

**Steering.** The *estimate* is the driver's best guess at the true time. A poll *steers* it into the span at once, and that move is a *correction*. The reported time then follows it gradually, by running slightly fast or slow, which is called *slewing*. The *lag* is how far the reported time is still behind the estimate, and it's negative if the clock is ahead.

**Learning and coasting.** Over many polls, the driver learns what to add to the oscillator's rate to cancel its drift. That's the *learned rate*, or *trim*. To keep liars from teaching it, the driver only lets it go a little way past a rate that the references have *borne out*, by showing that the earlier one was wrong whichever minority lied. When a poll has no majority, the clock *coasts*: it runs at the learned rate, and closes only a small lag. An *outage* is a run of such polls.

**The hands.** Each tick sends your motor the *pulses* that are due, and each pulse moves the hands forward by one *step*. Pulses alternate in *polarity*, and a positive one brings the hands to an even step, counted from twelve o'clock. The motor answers that a pulse is *confirmed* or *unconfirmed*, and one that's due is *owed* until it's confirmed. The hands can't go back, so if they're a little ahead they *wait*.

## Running a clock
Add the package to your project with `stet add PATH/TO/THIS/FOLDER town/townclock`. A clock ticks and then polls, over and over. This one does so every minute for a day, with made-up readings in place of real ones, and `stet run` runs it as it stands.

```stet
import town/townclock { Driver, Span }
import town/townclock/motor { Motor, Outcome, Polarity }

// This stands in for a real motor, whose hands begin at twelve.
type Coil { last_polarity: Polarity = :positive, steps: Int = 0 }

Coil is Motor {
  fn pulse(edit self, polarity: Polarity) -> Outcome {
    if polarity != @last_polarity { @steps += 1 }  // A repeat moves nothing, but is confirmed.
    @last_polarity = polarity
    :confirmed
  }
}

// The references are good to 10 ms, and the oscillator is read in units of 1 ms.
const margin = 10ms + 1ms

// The first two references are honest, and the third is an hour out.
fn ask_references(true_time: Moment) -> [Span?; 3] {
  honest = Span.around(true_time, margin)
  [honest, honest, Span.around(true_time + 1h, margin)]
}

fn main() {
  noon = Moment.from_seconds(1_800_014_400)
  var driver = Driver<3>.new(noon + 30s)  // It has three references, and starts 30 seconds fast.
  var coil = Coil {}

  for minute in 1..=24 * 60 {
    // A real clock would sleep here, and then read its oscillator. This one is 50 ppm fast.
    true_time = noon + minute * 1m
    with Motor = edit coil { driver.tick(60.003s) }
    agreement = driver.poll(ask_references(true_time))

    if minute % (6 * 60) == 0 {
      Console.print("{driver.now()}, {coil.steps} steps, {agreement.verdicts}")
    }
  }

  Console.print("It learned a rate of {F64(driver.trim_ppb()) / 1000.0} ppm.")
}
```

The clock closes its error, rejects the liar and learns the drift:

```text
2027-01-15T18:00:09.538923Z, 360 steps, [accepted, accepted, rejected]
2027-01-16T00:00:00.011Z, 720 steps, [accepted, accepted, rejected]
2027-01-16T06:00:00.010991Z, 1080 steps, [accepted, accepted, rejected]
2027-01-16T12:00:00.010980Z, 1440 steps, [accepted, accepted, rejected]
It learned a rate of -49.998 ppm.
```

| Call | What it does |
|-|-|
| `Driver<n>.new(start, settings)` | Starts a clock with n references at a time in UTC, and assumes that its hands are right. You can leave the settings out. |
| `tick(elapsed)` | Runs the clock on by what the oscillator counted, and pulses the motor. It fails, changing nothing, if that's negative or would run past the last Moment. |
| `poll(reports)` | Takes a Span, or `none`, from each reference, and returns the accepted span and a verdict on each. |
| `tell_hands(shows)` | Tells the driver what the hands really show, as a time past twelve. It forgets any unconfirmed pulse, and sends nothing until the next tick. |
| `now()`, `offset()` | Return the reported time, and what's added to it to make local time. |
| `hands_show()`, `waiting_ahead()` | Return what the hands show by their confirmed pulses, as a time past twelve, and how far ahead they're waiting, or 0. |
| `lag()`, `trim_ppb()`, `pulses_owed()` | Return the lag, the learned rate in parts per billion, and the number of pulses that are owed. |

| Field of `Settings` | Default | What it sets |
|-|-|-|
| `slew_limit` | 1000 ppm, or 3.6 seconds an hour | The most that the reported time may run faster or slower than the oscillator. |
| `drift_limit` | 200 ppm | The largest rate that the driver will learn. |
| `step` | One minute | How far a pulse moves the hands. It has to divide an hour. |
| `coast_limit` | 10 seconds | The most lag that a coasting clock goes on to close. |
| `zone` | UTC | The local time that the hands show. |
| `prefers_first` | Off | Whether to steer by the first reference, which is then called *preferred*. |

## What you have to do
**Start the clock roughly right.** The reported time never jumps, so by default an error of a minute takes 17 hours to close.

**Tick, and then poll.** The reports must be about the moment of the latest tick.

**Widen each report at both ends by the smallest unit of the counter that you read the oscillator by, as well as by any delay.** With a counter of whole seconds, a reference that's good to ±10 ms should report ±1.01 s. Otherwise the driver takes the counter's rounding for drift, and can learn a rate that's far wrong.

**Go on polling through an outage,** with `none` for each silent reference. A poll with no majority cuts the lag down to `coast_limit` and forgets the rest, in case the last majority lied. The next majority steers in full. Only a poll cuts the lag, so with ticks alone the clock follows a lie to its end.

**Provide a motor that keeps these rules.**
- It has to ignore a pulse of the same polarity as the last one that moved it, as a tower clock's does. Then it can answer `:unconfirmed` whenever it's busy or unsure, and the next tick repeats that pulse.
- When it's working, it has to confirm a pulse that it ignores as a repeat, since the hands are already at that step. If it only confirms when it sees them move, one lost confirmation stops them for good.
- It must never act on a pulse after it has answered, or confirm one that it lost.
- It can't wait, so a motor that sleeps to hold its coil on doesn't compile.
- Only one driver may be ticked for each motor. A copy keeps its own count of the steps, and would send them again.

**If you turn the hands without the motor, move them an even number of steps in all,** and then tell the driver what they show. After an odd number, the motor ignores the next pulse as a repeat, so the hands end up a step slow, and telling the driver that doesn't help. The cure is to turn them one more step, and tell the driver.

**Store `hands_show()` after each tick,** so that you can put the hands right after a power cut, as shown further on.

## What to expect of your references
References that only come in briefly are enough to learn a steady drift and catch up, but it takes many visits. By default a poll teaches at most 5 ppm, a short visit may teach no more than that, and each coast closes at most 10 seconds. With one majority a day, a clock that's 150 ppm and two minutes fast is right within two months. References that give whole seconds teach the rate to within 10 ppm in two weeks, if they're polled at least every four hours.

While some references are silent, a liar can complete a majority, and so move the time anywhere within what the honest reports allow: with two of five silent and two good to ±1 s, the fifth can put the clock a second off. Liars can even get an honest reference rejected that way. They can't teach a rate that's far wrong. The price is that the rate is learned more slowly when some are silent and the rest are coarse or disagree.

## Following your best reference
The clock normally steers by the accepted span, so coarse references that are a majority by themselves let it drift to the edge of what they allow. With `Settings { prefers_first: true }`, a poll that accepts the first reference steers by its report instead. If it's silent or rejected, the poll steers by the span, and with no majority it coasts. It has one vote, like the rest.

**Turn it on if one reference is much finer than the rest, and you trust it.** With one good to ±1 ms, two good to ±500 ms and an oscillator 50 ppm fast, polled every minute, the clock stays within 5 ms. With the switch off, it ends up half a second fast.

**Leave it off if your references are much alike, or the first is coarse or often wrong.** A preferred reference that's wrong, but still accepted, can move a right clock anywhere in the accepted span. One that's coarser than the rest lets the clock sit at the span's edge. But a poll never leaves the estimate outside the span: if the preferred report would, it goes to the nearer edge.

It still takes all the references to bear out a rate, so the switch doesn't make the clock ready to coast much sooner. In that example, 50 ppm takes about five days to learn either way.

## Local time and power cuts
A `Zone` has a `standard_offset`, in whole minutes from -12 to +14 hours, and may have a `summer_time`, which adds an hour. Give both changes in **standard** time, in different months: London's summer ends at 01:00, though its clocks then say 2:00.

The dial has twelve hours, and whole turns don't count. Hands that are ahead by an hour or less wait for local time. Any other wrong hands go forward, and one tick sends all their pulses, which can be eleven hours' worth. An unconfirmed pulse is repeated first, even if the hands are then to wait.

After a power cut, start a new driver at the time in UTC, from a reference or a clock with a battery, and tell it the reading of the hands that you stored. Here a `Dial` simulates the hands and their motor:

```stet
import town/townclock { Change, Driver, Settings, SummerTime, Zone }
import town/townclock/dial { Dial }
import town/townclock/motor { Motor }

const london = Zone {
  standard_offset: 0s,
  summer_time: SummerTime {
    begins: Change { month: 3, week: :last, weekday: :sunday, at: 1h },
    ends: Change { month: 10, week: :last, weekday: :sunday, at: 1h },
  },
}

fn main() {
  noon = Moment.from_seconds(1_800_014_400)
  stored = 9h + 14m  // This was `hands_show()` before the power went.
  var dial = Dial.new(noon - 2h - 45m, 1m)  // An unconfirmed pulse had moved the hands to 9:15.

  var driver = Driver<3>.new(noon, Settings { zone: london })
  driver.tell_hands(stored)
  Console.print("{driver.pulses_owed()} owed")  // 166 owed

  with Motor = edit dial { driver.tick(0s) }
  Console.print("{dial.steps_taken} steps to {dial.shows}")  // 165 steps to 2027-01-15T12:00:00.000Z
}
```

A reading that's one step behind does no lasting harm, since the motor ignores the first pulse, and confirms it. If the power went partway through a run of pulses, the stored reading may be further out, and the driver can't know: one that's two or three steps behind leaves the hands two steps fast. So after such a cut, read the dial, and tell the driver what it shows.

## The demo
`townclock/simulation` has a town with a wandering oscillator and references that go silent, stick, creep, conspire and report nonsense. `townclock/dial` has simulated hands. demo/main.stet runs a year of them in London, with both changes of summer time, polling five references every minute, in about a fifth of a second:

    stet build demo/main.stet -o tmp/demo && tmp/demo

## What's proved
The compiler proves these for every input, within the limits that the next section gives.

**The time**
- The reported time never goes backwards, and a poll never moves it.
- Between any two readings, it differs from the oscillator by no more than the slew limit, plus a microsecond of rounding.
- The estimate runs at the learned rate. Each tick corrects the reported time toward it and never past it, and either gets there or uses the whole limit. `lag()` is the estimate less the reported time, with each rounded down to a microsecond.
- If the learned rate is within the slew limit, a lag closes at least as fast as the rest of the limit allows. A clock that has no lag then coasts at exactly the learned rate, however long there's no majority.
- From a poll with no majority until the next majority, the clock stays within `coast_limit` of where the learned rate alone would take it, if that rate is within the slew limit.
- A negative tick is refused. Any other is accepted, unless twice its length would reach the last Moment, some 18,000 years away. One that's refused changes nothing and sends nothing.

**The references**
- The accepted span is the smallest that encloses every moment that more than half of the references support, and exactly those that answered and missed it are rejected.
- Whenever most references are honest, the span contains the true time, and every honest reference is accepted. The poll then doesn't move the estimate further from the true time, unless it accepts a preferred reference that's wrong.
- A poll with a majority steers by the span, or by the preferred reference's report if that reference is accepted. An estimate outside what it steers by moves toward the middle of that, going no further inside than it was outside.
- If that would leave the estimate outside the span, it goes to the span's nearer edge.
- While fewer than half of the references lie, a poll with a majority leaves the estimate between the earliest and the latest time that any honest report allows, even if a liar is preferred. So this limit is only as tight as your coarsest honest reference.
- `prefers_first` never changes the span or a verdict. A poll that doesn't accept the first reference does exactly the same to the time and the rate whether it's on or off.
- A poll with no majority cuts a lag of over `coast_limit` down to that, on the same side, and changes nothing else. If the lag is within that limit, it changes nothing.

**The learned rate**
- It starts at 0, stays within `drift_limit`, and only changes in a poll with a majority.
- One poll changes it by at most a fortieth of that limit.
- The driver measures a range of *likely rates* from the reports. If the drift is steady, and a rate within `drift_limit` cancels it, that rate is always among them. This holds however the clock started, so long as fewer than half of the references lie in every poll that has a majority. That the range narrows is only tested.
- A majority leaves the rate among the likely ones, or takes it as far toward them as it may. It stops at the limits above, and at a fortieth of `drift_limit` from the last rate that the references bore out.
- Any other change is in the direction that the estimate moved. A move teaches nothing if it's over four times what an oscillator at that limit could have drifted since the last move.
- A minority can't teach a rate that's far wrong, and nor can a wrong start. The learned rate's error is never more than a twentieth of `drift_limit` (10 ppm by default) above the smallest that it has been. The error is how far it is from cancelling any drift in the range that the oscillator wanders in. This holds so long as fewer than half of the references lie in every poll that has a majority, even if a liar is preferred or others are silent.

**Local time**
- `offset()` is always the standard offset or, only in a zone that has summer time, an hour more. Each change's date, such as the last Sunday of March, is worked out correctly. That the offset changes at the right moment is only tested.
- Neither the zone, the step, the motor's faults nor what you tell the driver changes the reported time, a verdict, the learned rate or whether a tick is accepted.

**The hands**
- A new driver counts its hands as right. Telling it replaces that count with your reading, less whole turns and any part of a step, forgets any unconfirmed pulse and sends nothing.
- Counting from the step that any unconfirmed pulse leads to, hands that are up to an hour ahead wait, and `waiting_ahead()` is how far. `pulses_owed()` is exactly that unconfirmed pulse, and the steps that bring any other hands forward to be right.
- Each pulse is owed, is for the step after the last confirmed one, and has that step's polarity. A tick that succeeds sends all that are owed, but stops at the first that's unconfirmed.
- Whichever pulses and confirmations are lost, so long as what you told the driver was true and any turns without the motor came to an even number of steps, the hands really show `hands_show()`, or a step more while a pulse is owed. Whenever none is owed, they show local time, or are `waiting_ahead()` ahead of it, which is at most an hour.

**Memory and panics**
- Starting a driver, polling, ticking and telling allocate nothing, even when pulses are sent. The compiler checks this.
- Every poll and tick ends, and no call on a driver can panic, whatever the references report, the zone is or you tell it.

## Where the proofs stop
- The rules about one call are proved for drivers of 1, 3, 5 and 16 references, and that no call can panic for 1, 3 and 16. Finding the span, each step of the steering and sending the pulses are also proved separately, for any number.
- The rules about a whole run of calls are proved only for 5 references (in laws/). They include the limit on an outage, that a minority can't teach a wrong rate, that the right rate is a likely one, and where the hands really are. Two rules about one poll are also proved only for 5: that liars can't take the estimate beyond the honest reports, and what `prefers_first` leaves unchanged.
- Where the hands really are is proved on a model, src/simulated/scripted_motor.stet. Your motor has to behave as that does: its hands start right or where you told the driver, and it ignores a repeated polarity, never acts on a pulse after it has answered, and never confirms a pulse that it lost.
- In that model, a positive pulse always leads to an even step, even after someone has moved the hands. So the proof only covers hands that were turned without the motor if that was by an even number of steps in all.
- Your motor may allocate, panic or never return. The proofs don't cover what it does.
- The rule on a wrong rate is proved for runs that poll after every tick. It says nothing about a run in which half or more of the references lied in a poll that had a majority. That the rate recovers from that is only tested.
- That the right rate is a likely one is proved for runs of up to 36,000 years that poll after every tick, and in which one whole number of parts per billion cancels the drift of every tick exactly.
- Nothing is proved about how soon the rate is learned, or that it ever is, or about how close the reported time is to the true time.

## What's only tested
- That honest references teach a steady drift, and the clock then catches up (tests/learning.tests). The tests draw drifts of up to 199 ppm, starts up to two hours wrong, visits up to 30 days apart, and where the true time falls in the reports.
- How much a correction teaches, and that the drift is learned well enough to coast on, by three good references in five as well as by all five. A minority can hold that up for as long as it misbehaves: by keeping the span wide, or by one wide report while others are silent. The clock then coasts at the rate that it had, which may be the bare oscillator's.
- That a coarse counter doesn't teach a wrong rate, if the reports are widened for it.
- The default settings, and that a fine preferred reference keeps the clock within 5 ms in the example above.
- Which moments are in summer time. The tests compare them with a calendar of their own, for each week and weekday of February from 1970 to 9999, and for drawn rules until 2110. The proofs about the hands take `offset()` as local time's.
- That a clock in UTC gets one pulse for each step of reported time, while it's under eleven hours behind and you tell it nothing.
- That the hands carry on after a lost confirmation, if the motor confirms the repeat that it ignores.
- That hands come right after they're turned an even number of steps without the motor, and that one more step cures an odd number.
- That a stored reading that's one step behind still puts the hands right after a power cut, and what one that's further behind does.
- That a motor that needs a rest between pulses catches up.
- Accuracy. In each of six simulated years (test/year.stet), the clock is within 50 ms for over 95% of the time, and after the first day it's never 3 seconds off. That's no bound on other years, since a majority that tells the same lie is believed.
- Speed. Each of those years has to take under ten seconds.
- The simulated town and dial, including that they really have each fault that the other tests rely on.

## What's checked at run time
Unless your own program proves them, a limit outside 0 to 1,000,000 ppm, a negative `coast_limit`, a step that doesn't divide an hour or a zone that breaks its rules panics where you build the `Settings` or that part of them, and a negative time panics in `Town.wait`.

## Working on the package
NOTES.md has the rules that must always hold, and the top of proved.stet says where each is proved. A change has to pass `stet prove --thorough`, and then `stet test --thorough --scripts`.

| Where | What's there |
|-|-|
| townclock.stet, motor.stet | The driver, and the motor's port. |
| src/marzullo.stet | Finding the span and the verdicts. |
| src/steering.stet | The estimate and the reported time. |
| src/learning/ | Learning the rate. Begin with learner.stet. |
| src/hands.stet, src/zone.stet | The pulses, and local time. |
| simulation.stet, dial.stet, src/simulated/ | The simulated town, hands and motors. |
| proved.stet, laws/ | The laws about a whole run of calls. |
| tests/ | The tests of a whole driver, by subject. A module's own tests are beside it. |
| test/year.stet | The simulated years. |
