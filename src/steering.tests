import ../tests/helpers { forever, noon }

const last_moment = Moment.epoch() + forever

fn clock_at(start: Moment, slew_limit: Ppm = 1000) -> SteeredClock {
  SteeredClock.new(start, slew_limit, 200, 10s)
}

// Steers by a poll that every reference answered.
fn SteeredClock.hear(edit self, span: Span) { @steer(span, span, span) }

test "a slow clock runs fast at the limit, and stops correcting when it has caught up" {
  var clock = clock_at(noon)
  clock.hear(Span.around(noon + 1s, 10ms))
  expect clock.now() == noon and clock.lag() == 1s

  clock.advance(100s)
  expect clock.now() == noon + 100.1s and clock.lag() == 900ms
  clock.advance(1h)
  expect clock.now() == noon + 1h + 101s and clock.lag() == 0s
}

test "a clock that's a day fast still moves forward" {
  var clock = clock_at(noon)
  clock.hear(Span.around(noon - 24h, 10ms))
  clock.advance(1s)
  expect clock.now() == noon + 999ms
}

test "at the largest limit a fast clock waits, and at zero it isn't corrected" {
  var waiting = clock_at(noon, 1_000_000), free = clock_at(noon, 0)
  waiting.hear(Span.around(noon - 1h, 0s))
  free.hear(Span.around(noon - 1h, 0s))
  waiting.advance(10m)
  free.advance(10m)
  expect waiting.now() == noon and free.now() == noon + 10m
}

test "ticks of a microsecond lose no correction, before or after 1970" {
  start = each(noon, Moment.epoch() - 1ms, Moment.epoch() - 24h)
  var clock = clock_at(start)
  clock.hear(Span.around(start + 1s, 0s))
  for _ in 0..3500 { clock.advance(1us) }
  expect clock.now() == start + 3503us
}

// The span is from 100 to 200.
test corrected {
  -900, 100, 200 => 150
  90, 100, 200   => 110
  100, 100, 200  => 100
  199, 100, 200  => 199
  205, 100, 200  => 195
  900, 100, 200  => 150
}

test "a tick that's refused changes nothing" {
  var clock = clock_at(last_moment - 1s)
  expect clock.advance(-1us) fails :negative
  expect clock.advance(1s + 1us) fails :end_of_time
  expect clock == clock_at(last_moment - 1s)
  clock.advance(1s)
  expect clock.now() == last_moment
}

test "a span at the end of time doesn't stop the clock" {
  var clock = clock_at(noon)
  clock.hear(Span.around(last_moment, 0s))
  clock.advance(1s)
  expect clock.now() == noon + 1001ms
}

// Runs a clock for `length` on an oscillator that's `ppm` fast, with a poll after each tick.
fn follow(
  edit clock: SteeredClock,
  edit truth: Moment,
  ppm: Int,
  tick: Duration,
  length: Duration,
) {
  for _ in 0..length / tick {
    truth += tick
    clock.advance(tick + tick * ppm / 1_000_000)
    clock.hear(Span.around(truth, 1ms))
  }
}

test "after half a day of polls, a day of coasting is within 10 ms" {
  ppm = each(-190, -3, 0, 50, 190)
  var clock = clock_at(noon + each(0s, -5s, 5s)), truth = noon
  follow(edit clock, edit truth, ppm, each(1s, 1m), 12h)
  clock.advance(24h + 24h * ppm / 1_000_000)
  expect (clock.now() - (truth + 24h)).abs() < 10ms
}

test "a coarse reference teaches the rate too, as the drift crosses its span" {
  way = each(-1, 1)
  var clock = clock_at(noon), truth = noon
  for _ in 0..14 * 24 * 60 {
    truth += 1m
    clock.advance(1m + way * 53 * 60us)
    clock.hear(Span.around(truth, 1s))
  }

  expect (clock.trim_ppb() + way * 53_000).abs() < 10
}

test "a vague first span, or a false one, doesn't hold up the learning" {
  var clock = clock_at(noon), truth = noon
  clock.hear(each(Span.around(noon, 1h), Span.around(noon + 1h, 0s), Span.around(noon - 1h, 0s)))
  follow(edit clock, edit truth, 50, 1m, 12h)
  expect (clock.trim_ppb() + 50_000).abs() < 10
}

test "a rate that a false majority taught is unlearned" {
  way = each(-1, 1)
  var clock = clock_at(noon), lie = noon, truth = noon + 12h + way * 6480ms
  follow(edit clock, edit lie, way * 150, 1m, 12h)
  expect way * clock.trim_ppb() < -149_000

  follow(edit clock, edit truth, 0, 1m, 12h)
  expect clock.trim_ppb().abs() < 10
}

test "a clock that was set wrong isn't taken for a drifting one" {
  var clock = clock_at(noon - 5m), truth = noon
  follow(edit clock, edit truth, 0, 1m, 1h)
  expect clock.trim_ppb() == 0
}

test "one lie after a long coast barely changes the rate" {
  var clock = clock_at(noon)
  clock.advance(7h)
  clock.hear(Span.around(noon + 7h + 2s, 10ms))
  expect clock.trim_ppb() == 5000
}

test "the trim stays within the oscillator's limit" {
  var clock = clock_at(noon), truth = noon
  follow(edit clock, edit truth, 500, 1m, 12h)
  expect clock.trim_ppb() == -200_000
}

test "a clock with no error coasts at exactly the learned rate" {
  way = each(-1, 1)
  var clock = clock_at(noon)
  clock.advance(7h)
  clock.hear(Span.around(noon + 7h + way * 2s, 0s))
  clock.advance(1h)
  expect clock.trim_ppb() == way * 5000 and clock.lag() == 0s

  before = clock.now()
  clock.advance(1000s)
  expect clock.now() == before + 1000s + way * 5ms
}

test "the slew limit holds even if it's less than the learned rate needs" {
  way = each(-1, 1)
  var clock = clock_at(noon, 2)
  clock.advance(7h)
  clock.hear(Span.around(noon + 7h + way * 2s, 0s))
  clock.advance(1000s)
  expect clock.now() == noon + 7h + 1000s + way * 2ms and clock.lag() == way * 2003ms
}

test "one long tick ends where many short ones do" (offset: i32, ticks: List<u32>) {
  var whole = clock_at(noon), truth = noon
  follow(edit whole, edit truth, 70, 1m, 10m)
  whole.hear(Span.around(truth + offset * 1us, 0s))

  var pieces = copy whole
  for tick in ticks { pieces.advance(Int(tick) * 1us) }
  whole.advance(ticks.sum(tick => Int(tick)) * 1us)
  expect whole == pieces
}

type Step = tick(micros: u32) | steer(offset: i32, error: u16) | steer_to(Moment)

test "no steering turns the clock back or breaks its limit" (limit: Ppm, steps: List<Step>) {
  var clock = clock_at(noon, limit), counted = 0s
  for step in steps {
    before = clock.now()
    match step {
      :tick(micros) => {
        clock.advance(Int(micros) * 1us)
        counted += Int(micros) * 1us
      }
      :steer(offset, error) => clock.hear(Span.around(before + offset * 1us, error * 1us))
      :steer_to(moment) => clock.hear(Span.around(moment, 0s))
    }

    expect clock.now() >= before
    correction = (clock.now() - noon - counted).abs()
    expect correction.micros() <= (counted.micros() * limit).ceil_div(1_000_000)
  }
}
