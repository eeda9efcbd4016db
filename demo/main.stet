// Keeps a clock in London through a simulated year, polling five references every minute. It starts
// 40 seconds fast. For a real clock, replace the Town with your own counter and receivers, and the
// Dial with your own provider of Motor.

import townclock { Agreement, Change, Driver, Settings, SummerTime, Zone }
import townclock/dial { Dial }
import townclock/motor { Motor }
import townclock/simulation { Town }

const new_year = Moment.from_seconds(1_798_761_600)

const london = Zone {
  standard_offset: 0s,
  summer_time: SummerTime {
    begins: Change { month: 3, week: :last, weekday: :sunday, at: 1h },
    ends: Change { month: 10, week: :last, weekday: :sunday, at: 1h },
  },
}

// What happened between two rows of the table.
data Tally { rejected: Int = 0, coasted: Int = 0 }

fn main() {
  settings = Settings { slew_limit: 1000, step: 1m, zone: london }
  start = new_year + 40s
  var driver = Driver<5>.new(start, settings)
  var dial = Dial.new(start + driver.offset(), settings.step)
  var town = Town<5>.new(new_year, 1)

  print_row(["true UTC", "hands", "error ms", "drift ppm", "trim ppm", "rejected", "coasted"])
  var tally = Tally {}
  for minute in 1..=365 * 24 * 60 {
    (offset, showed) = (driver.offset(), dial.past_twelve())

    // Tick first, since the reports are taken to be about the time of the latest tick. Real ones
    // have to be widened at both ends by the counter's smallest unit, as well as by any delay.
    elapsed = town.wait(1m)
    with Motor = edit dial { driver.tick(elapsed) }
    tally.add(driver.poll(town.reports()))

    if driver.offset() != offset { print_change(driver, offset, showed, dial) }

    if has_row(minute) {
      print_state(driver, town, dial, tally)
      tally = Tally {}
    }
  }

  Console.print("The hands took {dial.steps_taken} steps, and show {on_dial(dial.past_twelve())}.")
  Console.print("The reported time is {driver.now()}.")
}

fn Tally.add(edit self, agreement: Agreement<5>) {
  @rejected += agreement.verdicts.count(verdict => verdict is :rejected)
  if agreement.span is none { @coasted += 1 }
}

// There's a row every two hours while the first error closes, and then one every thirty days.
fn has_row(minute: Int) -> Bool {
  if minute <= 12 * 60 { minute % 120 == 0 } else { minute % (30 * 24 * 60) == 0 }
}

fn print_state(driver: Driver<5>, town: Town<5>, dial: Dial, tally: Tally) {
  print_row([
    day_and_time(town.true_time),
    on_dial(dial.past_twelve()),
    "{(driver.now() - town.true_time).ms()}",
    town.oscillator.drift_ppm().to_fixed(1),
    (F64(driver.trim_ppb()) / 1000.0).to_fixed(1),
    "{tally.rejected}",
    "{tally.coasted}",
  ])
}

fn print_change(driver: Driver<5>, old_offset: Duration, showed: Duration, dial: Dial) {
  verb = if driver.offset() > old_offset { "begins" } else { "ends" }
  hands = if driver.waiting_ahead() > 0s {
    "wait at {on_dial(dial.past_twelve())}, {driver.waiting_ahead() / 1m} minutes ahead"
  } else {
    "go from {on_dial(showed)} to {on_dial(dial.past_twelve())}"
  }

  Console.print("{day_and_time(driver.now())}  Summer time {verb}, and the hands {hands}.")
}

fn day_and_time(moment: Moment) -> Text { "{moment}"[5..16].replace("T", " ") }

fn on_dial(past_twelve: Duration) -> Text {
  hour = if past_twelve < 1h { 12 } else { past_twelve / 1h }
  "{hour}:{(past_twelve / 1m % 60).zero_pad(2)}"
}

fn print_row(cells: [Text]) {
  Console.print(cells.map(cell => cell.pad_start(11)).join(""))
}
