import sim
import tasks
import ../tests/helpers { utc }

fn sunday(week: Week, month: Month, at: SinceMidnight) -> Change {
  Change { month, week, weekday: :sunday, at }
}

fn zone(standard_offset: StandardOffset, begins: Change, ends: Change) -> Zone {
  Zone { standard_offset, summer_time: SummerTime { begins, ends } }
}

fn expect_change(zone: Zone, moment: Moment, before: Duration, after: Duration) {
  expect (zone.offset_at(moment - 1us), zone.offset_at(moment)) == (before, after)
}

test "summer time changes at the very moments that real towns' does" {
  london = zone(0s, sunday(:last, 3, 1h), sunday(:last, 10, 1h))
  expect_change(london, utc("2027-03-28T01:00"), 0s, 1h)
  expect_change(london, utc("2027-10-31T01:00"), 1h, 0s)

  new_york = zone(-5h, sunday(:second, 3, 2h), sunday(:first, 11, 1h))
  expect_change(new_york, utc("2027-03-14T07:00"), -5h, -4h)
  expect_change(new_york, utc("2027-11-07T06:00"), -4h, -5h)

  sydney = zone(10h, sunday(:first, 10, 2h), sunday(:first, 4, 2h))
  expect_change(sydney, utc("2026-12-31T14:00"), 11h, 11h)
  expect_change(sydney, utc("2027-04-03T16:00"), 11h, 10h)
  expect_change(sydney, utc("2027-10-02T16:00"), 10h, 11h)
}

test "a change is right when standard time is in 1969 or 10000, and UTC isn't" {
  last_of_1969 = Change { month: 12, week: :last, weekday: :wednesday, at: 23h }
  expect_change(zone(-12h, last_of_1969, sunday(:last, 6, 0s)), utc("1970-01-01T11:00"), -12h, -11h)

  first_of_10000 = Change { month: 1, week: :first, weekday: :saturday, at: 0s }
  expect_change(zone(14h, first_of_10000, sunday(:last, 6, 0s)), utc("9999-12-31T10:00"), 14h, 15h)
}

// Turns the pages of a calendar from 1970, with no help from `time`, and checks each month's ends
// and each change.
fn expect_calendar(zone: Zone, last_year: Int) {
  summer = zone.summer_time else panic("the zone needs a summer time")
  winter_offset = zone.standard_offset
  var offset = winter_offset + Int(summer.ends.month < summer.begins.month) * 1h
  var first_day = 0  // This is the first of the month, counted from Thursday, 1970-01-01.
  for year in 1970..=last_year {
    is_leap = year % 4 == 0 and (year % 100 != 0 or year % 400 == 0)
    for index, length in [31, 28 + Int(is_leap), 31, 30, 31, 30, 31, 31, 30, 31, 30, 31] {
      midnight = Moment.epoch() + first_day * 24h - winter_offset
      expect zone.offset_at(midnight - 1us) == offset

      for (change, after) in [(summer.begins, winter_offset + 1h), (summer.ends, winter_offset)] {
        if change.month != index + 1 { continue }

        var days = List<Int>()
        for day in 0..length {
          if Weekday.all[(first_day + day + 3) % 7] == change.weekday { days.push(day) }
        }

        day = days[if change.week is :last { days.size - 1 } else { Int(change.week) }]
        expect_change(zone, midnight + day * 24h + change.at, offset, after)
        offset = after
      }

      first_day += length
    }
  }
}

test "each week and weekday of February is right in every year from 1970 to 9999" {
  change = Change { month: 2, week: each(Week.all), weekday: each(Weekday.all), at: 24h - 1us }
  expect_calendar(zone(5h + 45m, Change { ..change, month: 12, at: 0s }, change), 9999)
}

type Minutes = Int where -12 * 60 <= it <= 14 * 60

test "any summer time follows the calendar" (minutes: Minutes, summer_time: SummerTime) {
  expect_calendar(Zone { standard_offset: minutes * 1m, summer_time }, 2110)
}

test "a zone with no summer time keeps its standard offset" (minutes: Minutes, moment: Moment) {
  expect Zone { standard_offset: minutes * 1m }.offset_at(moment) == minutes * 1m
  expect Zone {}.offset_at(moment) == 0s
}

test "the calendar carries on for 18,000 years each way" {
  london = zone(0s, sunday(:last, 3, 1h), sunday(:last, 10, 1h))
  expect_change(london, utc("2027-03-28T01:00") + each(-45, -1, 45) * 146_097 * 24h, 0s, 1h)
}

test "a bad offset or time of day is refused" {
  for offset in [14h + 1m, -12h - 1m, 30s, -1us] { expect StandardOffset.of(offset) is none }
  for offset in [14h, -12h, -3h - 30m] { expect StandardOffset.of(offset) == offset }
  expect SinceMidnight.of(24h) is none and SinceMidnight.of(-1us) is none
}

test "a summer time that begins and ends in the same month is refused" {
  ends = sunday(:last, each(2, 3, 4), 1h)
  sim.allow_panics(1)
  built = tasks.isolated(() => zone(0s, sunday(:first, 3, 1h), ends).summer_time) catch _ { none }
  expect (built is none) == (ends.month == 3)
}
