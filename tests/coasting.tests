// Checks what the clock does when there's no majority.

import ../dial { Dial }
import ../motor { Motor }
import ../townclock { CoastLimit, Driver, Settings, Span }
import ./helpers { forever, majority_says, noon, preferring, says, silence }
import ./trial { Trial }

with Motor = Dial.new(noon, 1m)

test "with no majority and a small error, the clock carries on as if it hadn't polled" {
  var driver = Driver<3>.new(noon)
  driver.tick(1m)
  _ = driver.poll([says(noon + 60.02s), says(noon + 60.02s), none])
  expect driver.trim_ppb() > 0 and driver.lag() > 0s

  before = copy driver
  expect driver.poll([says(noon + 1h), says(noon - 1h), none]).span is none
  expect driver.poll([none, none, none]).span is none
  expect driver == before
}

test "one false majority and a day's silence leave the clock ten seconds off" {
  way = each(-1, 1)
  var driver = Driver<5>.new(noon)
  _ = driver.poll(majority_says(noon + way * 1h))
  expect driver.lag() == way * 1h

  driver.tick(1m)
  expect driver.now() == noon + 1m + way * 60ms
  _ = driver.poll(silence)
  expect driver.now() == noon + 1m + way * 60ms and driver.lag() == way * 10s

  driver.tick(24h)
  expect driver.now() == noon + 24h + 1m + way * 10.06s
  expect driver.lag() == 0s and driver.trim_ppb() == 0
  expect Motor.shows == driver.now().round_down(1m) - 24h  // Whole turns don't count.
}

test "with a coast limit of 0, a poll with no majority drops the whole correction" {
  var driver = Driver<5>.new(noon, Settings { coast_limit: 0s })
  _ = driver.poll(majority_says(noon + 1h))
  driver.tick(1m)
  _ = driver.poll(silence)
  expect driver.lag() == 0s

  driver.tick(24h)
  expect driver.now() == noon + 24h + 1m + 60ms
}

test "with a coast limit of 0, the clock only closes its error during visits" {
  var trial =
    Trial<3>.new(starts_fast_by: 1m, settings: Settings { coast_limit: 0s, drift_limit: 0 })
  for days in 1..=10 {
    trial.run_rounds(30, truth => [says(truth); 3])
    trial.run_rounds(1410, _ => [none; 3])
    expect trial.driver.now() - trial.truth == 1m - days * 1.8s
  }

  expect trial.driver.now() == trial.truth + 42s and trial.driver.lag() == 0s
}

test "coasting finishes a correction that's within its limit" {
  (error, kept) = each((4s, 4s), (10s, 10s), (10s + 1us, 10s))
  way = each(-1, 1)
  var driver = Driver<5>.new(noon)
  _ = driver.poll(majority_says(noon + way * error))
  _ = driver.poll(silence)
  expect driver.lag() == way * kept

  driver.tick(kept * 1800)  // That's two hours for 4 s.
  expect driver.now() == noon + kept * 1800 + way * kept
}

test "disagreement cuts a correction as silence does, and the next majority steers in full" {
  var driver = Driver<5>.new(noon)
  _ = driver.poll(majority_says(noon + 1m))
  scattered = [says(noon + 1m), says(noon + 2m), says(noon + 3m), says(noon + 4m), says(noon + 5m)]
  expect driver.poll(scattered).span is none
  expect driver.lag() == 10s

  _ = driver.poll(majority_says(noon + 1m))
  expect driver.lag() == 1m and driver.trim_ppb() == 0
}

test "with ticks alone, a correction runs to its end" {
  var driver = Driver<5>.new(noon)
  _ = driver.poll(majority_says(noon + 1m))
  driver.tick(24h)
  expect driver.now() == noon + 24h + 1m
}

test "a lie at either end of time is cut, unless the coast limit is as long" {
  way = each(-1, 1)
  lie = Moment.epoch() + way * forever
  (limit, kept) = each((10s, way * 10s), (forever, lie - noon))
  var driver = Driver<1>.new(noon, Settings { coast_limit: limit })
  _ = driver.poll([Span.around(lie, 0s)])
  _ = driver.poll([none])
  expect driver.lag() == kept
}

test "a negative coast limit is refused" {
  expect CoastLimit.of(-1us) is none and CoastLimit.of(0s) == 0s
}

test "a clock with no references coasts" {
  var driver = Driver<0>.new(noon, each(Settings {}, preferring))
  expect driver.poll([]).span is none
}
