// Laws about a whole run of calls. They're only here for their proofs, and users can't import them.
// This is where each rule in NOTES.md is proved. A rule about one call is a claim on that call.
//
// Rule  What it says                  File                Law
// 1, 2  Forward, within the limit     laws/time.stet      time_keeps_its_limits
// 3, 4  The span and the verdicts     townclock.stet      the claims on Driver.poll
// 5     A poll teaches only a little  townclock.stet      the claims on Driver.poll
//       Liars can't steer far         laws/steering.stet  liars_cannot_steer_far
//       Nor teach a wrong rate        laws/rate.stet      liars_cannot_teach_wrong_rate
//       With no majority, it coasts   laws/coasting.stet  coast_keeps_learned_rate
//                                                         outage_keeps_coast_limit
// 6     No pulse is lost or doubled   townclock.stet      the claims on Driver.tick
//       The hands show local time     laws/hands.stet     hands_show_local_time
// 7     Memory stays fixed            laws/hands.stet     hands_show_local_time
//       No call can crash it          laws/panics.stet    no_call_panics
// 8     It learns a steady drift      laws/rate.stet      right_rate_stays_likely proves a part,
//                                                         and tests/learning.tests tests the rest
// 9     The hands don't affect time   laws/hands.stet     hands_never_affect_time
// 10    The preferred reference       laws/steering.stet  preference_only_moves_estimate
//                                     townclock.stet      the claims on Driver.poll

part laws/time, laws/coasting, laws/steering, laws/rate, laws/hands, laws/panics

import ./motor { Motor, Outcome, Polarity, Step }
import ./src/hands { on_dial }
import ./src/marzullo { has_majority, is_plausible, majority_has_honest, supports }
import ./src/steering { closes_by, is_part_of }
import ./src/simulated/scripted_motor { ScriptedMotor }
import ./townclock { Agreement, Driver, Settings, Span, Zone }

// Each call that changes a driver.
pub type Call = tick(Duration) | poll([Span?; 5]) | tell(Duration)

// What the oscillator counts during some calls, in microseconds.
spec fn length(calls: [Call]) -> Int {
  calls.sum(call => if call is :tick(elapsed) { elapsed.micros() } else { 0 })
}
