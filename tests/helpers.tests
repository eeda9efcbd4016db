// The times, zones, reports and motor that several files of tests use.

import time
import ../motor { Motor, Outcome, Polarity }
import ../townclock { Change, Settings, Span, SummerTime, Zone }

pub const noon = Moment.from_seconds(1_800_014_400)  // 2027-01-15T12:00Z

// The longest Duration, which reaches either end of time from 1970.
pub const forever = Duration.from_seconds(Int.max_value())

pub const preferring = Settings { prefers_first: true }

pub const london = Zone {
  summer_time: SummerTime {
    begins: Change { month: 3, week: :last, weekday: :sunday, at: 1h },
    ends: Change { month: 10, week: :last, weekday: :sunday, at: 1h },
  },
}

pub const sydney = Zone {
  standard_offset: 10h,
  summer_time: SummerTime {
    begins: Change { month: 10, week: :first, weekday: :sunday, at: 2h },
    ends: Change { month: 4, week: :first, weekday: :sunday, at: 2h },
  },
}

// Reads a time such as "2027-03-28T01:00".
pub fn utc(text: Str) -> Moment {
  time.parse("{text}:00Z") else panic("the test has a bad time")
}

// Returns the report of a reference that claims to be good to 10 ms.
pub fn says(moment: Moment) -> Span? { Span.around(moment, 10ms) }

pub fn majority_says(time: Moment) -> [Span?; 5] {
  [says(time), says(time), says(time), none, none]
}

pub const silence: [Span?; 5] = [none; 5]

// This confirms and counts every pulse, where a Dial would ignore a repeated one.
pub data CountingMotor { pulses: Int = 0 }

pub CountingMotor is Motor {
  fn pulse(edit self, _polarity: Polarity) -> Outcome {
    @pulses += 1
    :confirmed
  }
}
