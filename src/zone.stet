// Works out how far local time is from UTC, by a standard offset and any yearly summer time.

import time { Date, Month, Year }

pub type StandardOffset = Duration where -12h <= it <= 14h and it.micros() % 1m.micros() == 0
pub type SinceMidnight = Duration where 0s <= it < 24h
pub type Week = first | second | third | fourth | last
pub type Weekday = monday | tuesday | wednesday | thursday | friday | saturday | sunday

// A yearly change of the clocks, such as on the last Sunday of March at 01:00. January is month 1.
// The day and the time are in standard time, even for the change that ends summer time.
pub data Change { month: Month, week: Week, weekday: Weekday, at: SinceMidnight }

// Summer time adds an hour. If it ends in an earlier month than it begins, it spans the new year.
pub data SummerTime { begins: Change, ends: Change } where begins.month != ends.month

// The default is UTC.
pub data Zone { standard_offset: StandardOffset = 0s, summer_time: SummerTime? = none }

// The calendar repeats every 400 years, weekdays included.
const days_per_cycle = 146_097

// Returns what's added to a moment to make local time.
pub fn Zone.offset_at(self, moment: Moment) -> Duration {
  claim result == @standard_offset or (@summer_time is not none and result == @standard_offset + 1h)

  summer = @summer_time else return @standard_offset
  standard = (moment - Moment.epoch() + @standard_offset).micros()

  // A Date stops at the year 9999, so this is the same day in the cycle that begins in 1970.
  date = Date.from_day_number(standard.floor_div(24h.micros()).floor_mod(days_per_cycle))
  is_summer = summer.includes(date, standard.floor_mod(24h.micros()) * 1us)
  if is_summer { @standard_offset + 1h } else { @standard_offset }
}

// Returns local time, counted from the start of 1970. A Moment couldn't hold it at either end of
// time.
pub fn Zone.local_time(self, moment: Moment) -> Duration {
  claim result.micros() == moment.micros() + @offset_at(moment).micros()

  moment - Moment.epoch() + @offset_at(moment)
}

fn SummerTime.includes(self, date: Date, time_of_day: Duration) -> Bool {
  has_begun = @begins.has_come(date, time_of_day)
  has_ended = @ends.has_come(date, time_of_day)
  if @begins.month < @ends.month { has_begun and not has_ended } else { has_begun or not has_ended }
}

// Says whether the change in this date's year has taken effect.
fn Change.has_come(self, date: Date, time_of_day: Duration) -> Bool {
  if date.month != @month { return date.month > @month }

  day = @day_in(date.year)
  date.day > day or (date.day == day and time_of_day >= @at)
}

// Returns the day of the month that the change falls on.
fn Change.day_in(self, year: Year) -> Int {
  claim 1 <= result <= time.days_in_month(year, @month)
  claim Date { year, month: @month, day: result }.weekday() == Int(@weekday) + 1
  claim if @week is :last {
    result + 7 > time.days_in_month(year, @month)
  } else {
    (result - 1) / 7 == Int(@week)
  }

  earliest = if @week is :last { time.days_in_month(year, @month) - 6 } else { 7 * Int(@week) + 1 }
  weekday = Date { year, month: @month, day: earliest }.weekday()
  earliest + (Int(@weekday) + 1 - weekday).floor_mod(7)
}
