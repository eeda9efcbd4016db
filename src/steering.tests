const noon = Moment.from_seconds(1_800_014_400)
const last_moment = Moment.epoch() + Duration.from_seconds(Int.max_value())

fn clock_at(start: Moment, slew_limit: Ppm = 1000) -> SteeredClock {
  SteeredClock.new(start, slew_limit)
}

test "a slow clock runs fast at the limit, and stops correcting when it has caught up" {
  var clock = clock_at(noon)
  clock.steer(Span.around(noon + 1s, 10ms))
  expect clock.now() == noon and clock.lag() == 1s

  clock.advance(100s)
  expect clock.now() == noon + 100.1s and clock.lag() == 900ms
  clock.advance(1h)
  expect clock.now() == noon + 1h + 101s and clock.lag() == 0s
}

test "a clock that's a day fast still moves forward" {
  var clock = clock_at(noon)
  clock.steer(Span.around(noon - 24h, 10ms))
  clock.advance(1s)
  expect clock.now() == noon + 999ms
}

test "at the largest limit a fast clock waits, and at zero it isn't corrected" {
  var waiting = clock_at(noon, 1_000_000), free = clock_at(noon, 0)
  waiting.steer(Span.around(noon - 1h, 0s))
  free.steer(Span.around(noon - 1h, 0s))
  waiting.advance(10m)
  free.advance(10m)
  expect waiting.now() == noon and free.now() == noon + 10m
}

test "ticks of a microsecond lose no correction, before or after 1970" {
  start = each(noon, Moment.epoch() - 1ms, Moment.epoch() - 24h)
  var clock = clock_at(start)
  clock.steer(Span.around(start + 1s, 0s))
  for _ in 0..3500 { clock.advance(1us) }
  expect clock.now() == start + 3503us
}

// The span is from 100 to 200.
test corrected {
  -900, 100, 200 => 150
  90, 100, 200   => 110
  100, 100, 200  => 100
  199, 100, 200  => 199
  205, 100, 200  => 195
  900, 100, 200  => 150
}

test "a tick that's refused changes nothing" {
  var clock = clock_at(last_moment - 1s)
  expect clock.advance(-1us) fails :negative
  expect clock.advance(1s + 1us) fails :end_of_time
  expect clock == clock_at(last_moment - 1s)
  clock.advance(1s)
  expect clock.now() == last_moment
}

test "a span at the end of time doesn't stop the clock" {
  var clock = clock_at(noon)
  clock.steer(Span.around(last_moment, 0s))
  clock.advance(1s)
  expect clock.now() == noon + 1001ms
}

type Step = tick(micros: u32) | steer(offset: i32, error: u16) | steer_to(Moment)

test "no steering turns the clock back or breaks its limit" (limit: Ppm, steps: List<Step>) {
  var clock = clock_at(noon, limit), counted = 0s
  for step in steps {
    before = clock.now()
    match step {
      :tick(micros) => {
        clock.advance(Int(micros) * 1us)
        counted += Int(micros) * 1us
      }
      :steer(offset, error) => clock.steer(Span.around(before + offset * 1us, error * 1us))
      :steer_to(moment) => clock.steer(Span.around(moment, 0s))
    }

    expect clock.now() >= before
    correction = (clock.now() - noon - counted).abs()
    expect correction.micros() <= (counted.micros() * limit).ceil_div(1_000_000)
  }
}
