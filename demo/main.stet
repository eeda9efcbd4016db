// Keeps a clock through a simulated year, polling five references every minute. It starts 40
// seconds fast. For a real clock, replace the Town with your own counter and receivers, and the
// Dial with your own provider of Motor.

import townclock { Agreement, Driver, Settings }
import townclock/dial { Dial }
import townclock/motor { Motor }
import townclock/simulation { Town }

const new_year = Moment.from_seconds(1_798_761_600)

// What happened between two rows of the table.
data Tally { rejected: Int = 0, coasted: Int = 0 }

fn main() {
  settings = Settings { slew_limit: 1000, step: 1m }
  start = new_year + 40s
  var driver = Driver<5>.new(start, settings)
  var dial = Dial.new(start, settings.step)
  var town = Town<5>.new(new_year, 1)

  print_row(["true time", "hands", "error ms", "drift ppm", "trim ppm", "rejected", "coasted"])
  var tally = Tally {}
  for minute in 1..=365 * 24 * 60 {
    // Tick first, since the reports are taken to be about the time of the latest tick.
    elapsed = town.wait(1m)
    with Motor = edit dial { driver.tick(elapsed) }
    tally.add(driver.poll(town.reports()))

    if has_row(minute) {
      print_state(driver, town, dial, tally)
      tally = Tally {}
    }
  }

  Console.print("The hands took {dial.steps_taken} steps, and show {dial.shows}.")
  Console.print("The reported time is {driver.now()}.")
}

fn Tally.add(edit self, agreement: Agreement<5>) {
  @rejected += agreement.verdicts.count(verdict => verdict is :rejected)
  if agreement.span is none { @coasted += 1 }
}

// There's a row every two hours while the first error closes, and then one every thirty days.
fn has_row(minute: Int) -> Bool {
  if minute <= 12 * 60 { minute % 120 == 0 } else { minute % (30 * 24 * 60) == 0 }
}

fn print_state(driver: Driver<5>, town: Town<5>, dial: Dial, tally: Tally) {
  print_row([
    "{town.true_time}"[5..16].replace("T", " "),
    copy "{dial.shows}"[11..16],
    "{(driver.now() - town.true_time).ms()}",
    town.oscillator.drift_ppm().to_fixed(1),
    (F64(driver.trim_ppb()) / 1000.0).to_fixed(1),
    "{tally.rejected}",
    "{tally.coasted}",
  ])
}

fn print_row(cells: [Text]) {
  Console.print(cells.map(cell => cell.pad_start(11)).join(""))
}
