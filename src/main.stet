// sapflow PLANTS WEATHER [--by hour|day|variety] [--zero-night DATE] [--seed N]
//
// Reads the two files, wires the logger to a simulated rig, and prints each hour as it ends, or
// each day once the run is over.
import cli
import csv
import io
import system
import time
import ./daily { Total }
import ./history { History }
import ./logbook { PlantHour }
import ./logger { pulses_per_hour }
import ./plants { Plant }
import ./report
import ./rig { Rig }
import ./sheet
import ./simulation { Simulation }
import ./stems { Stem }
import ./varieties
import ./weather { Day }

// Nothing heats a stem but the logger, whose claims say when it may.
claim never uses Rig.fire except [logger.run]

// No report touches the rig, so none can change a pulse.
claim never uses Rig except [logger.Logger.log_hour]

// The files are decoded only after the check that no cell has swallowed the rows below it.
claim never uses csv.decode except [sheet.decode]

// Each of these has one caller, whose claims say what it's given.
claim never uses logger.run except [run_logger]
claim never uses Simulation.new except [run_logger]
claim never uses report.hourly except [print_by_hour]
claim never uses History.add except [daily_totals]

type Grouping = hour | day | variety

// Logs the sap flow of simulated coffee plants, and prints it as CSV.
data Options {
  plants: cli.File,            // a CSV file with a row for each plant
  weather: cli.File,           // a CSV file with a row for each day
  seed: Int = 1,               // chooses the converter's noise
  grouping: Grouping = :hour,  // the hourly log, or litres per day by plant or variety
  zero_night: time.Date?,      // take every zero from the night that starts on this date
}

Options is cli.Cli {
  plants as "PLANTS", weather as "WEATHER", grouping as "--by", zero_night as "--zero-night DATE"
}

// The ways that a run can fail. Each one holds the message for the user.
type Failure = bad_input(Text) | write_failed(Text)

// All that decides a run. The choice of report isn't part of it.
type Input {
  plot: List<Plant>,
  simulated_stems: List<Stem>,
  days: List<Day>,
  chosen_night: time.Date?,
  seed: Int,
}
  // Nobody who asks for a night's zero gets a run in which that night couldn't give one.
  claim if @chosen_night is some(date) {
    any day in @days {
      day.date == date and day.night_humid is :yes and day.night_windless is :yes
    }
  }

fn read_text(file: cli.File) -> Text {
  io.read_text(file.path()) catch e { fail Failure.bad_input(e.unquoted()) }
}

fn read_input(options: Options) -> Input {
  // The input is just what the files and the options say.
  claim if succeeds {
    last plants.parse returned plot
      and identical(result.plot, plot)
      and last stems.parse returned simulated_stems
      and identical(result.simulated_stems, simulated_stems)
      and last weather.parse returned days
      and identical(result.days, days)
      and result.chosen_night == options.zero_night
      and result.seed == options.seed
  }

  plants_text = read_text(options.plants)
  (plot, simulated_stems) = (plants.parse(plants_text), stems.parse(plants_text)) catch e {
    fail Failure.bad_input("{options.plants}: {e}")
  }

  weather_text = read_text(options.weather)
  days = weather.parse(weather_text) catch e { fail Failure.bad_input("{options.weather}: {e}") }
  if options.zero_night is some(date) {
    weather.check_still_night(days, date) catch e { fail Failure.bad_input("--zero-night: {e}") }
  }

  Input { plot, simulated_stems, days, chosen_night: options.zero_night, seed: options.seed }
}

fn warn_if_too_big(plot: [Plant]) {
  if plot.size <= pulses_per_hour { return }
  Log.line(
    "sapflow: warning: there are {plot.size} plants, and the rig fires at most {pulses_per_hour} pulses an hour, so some hours go unread"
  )
}

// Runs the logger on a simulated rig, and hands over each hour as it ends.
fn run_logger<E>(input: Input, on_hour: fn([PlantHour]) fails E) {
  // The logger and the rig get the input as it is.
  claim before logger.run(plot, days, chosen_night) {
    identical(plot, input.plot)
      and identical(days, input.days)
      and chosen_night == input.chosen_night
  }

  claim before Simulation.new(plot, simulated_stems, days, seed) {
    identical(plot, input.plot)
      and identical(simulated_stems, input.simulated_stems)
      and identical(days, input.days)
      and seed == input.seed
  }

  with Rig = Simulation(input.plot, input.simulated_stems, input.days, input.seed) {
    logger.run(input.plot, input.days, input.chosen_night, on_hour)
  }
}

// Runs the logger to the end, and gives each plant's total for each day.
fn daily_totals(input: Input) -> List<List<Total>> {
  // All that reaches a total is what the logger has just made.
  claim before History.add(_, raw, faults) {
    last logger.Logger.log_hour returned logged
      and any own in logged { identical(raw, own.raw) and faults == own.row.faults }
  }

  // If a night is chosen, nothing that another one found reaches a total.
  claim before History.add(_, raw) { raw.finds_only(input.chosen_night) }

  var histories = List.filled(input.plot.size, History())
  run_logger(input, logged => {
    for own in logged { histories[own.row.plant].add(own.raw, own.row.faults) }
  })

  daily.totals(histories, input.plot, input.days.size)
}

fn print_by_hour(input: Input, print: fn([u8]) fails io.Error) {
  // The rows that are written out are the ones that the logger has just made.
  claim before report.hourly(printed) {
    last logger.Logger.log_hour returned logged and identical(printed, logged)
  }

  print(report.hourly_header)
  run_logger(input, logged => print(report.hourly(logged, input.plot)))
}

fn print_by_day(input: Input, print: fn([u8]) fails io.Error) {
  print(report.daily_header)
  for day_number, totals in daily_totals(input) {
    print(report.by_day(input.days[day_number].date, totals, input.plot))
  }
}

fn print_by_variety(input: Input, print: fn([u8]) fails io.Error) {
  print(report.variety_header)
  for day_number, totals in daily_totals(input) {
    print(report.by_variety(input.days[day_number].date, varieties.summaries(totals, input.plot)))
  }
}

fn run(options: Options) {
  // Whatever the report, the run has the input as it was read.
  claim before run_logger(used) { last read_input returned input and identical(used, input) }

  // Whatever the report, a plot that's too big for the rig gets one warning before any output.
  claim before Log.line(_) { io.with_stdout never called }
  claim before io.with_stdout(_) {
    last read_input returned input and Log.line.calls.size == Int(input.plot.size > 900)
  }

  input = read_input(options)
  warn_if_too_big(input.plot)
  io.with_stdout(print => match options.grouping {
    :hour => print_by_hour(input, print)
    :day => print_by_day(input, print)
    :variety => print_by_variety(input, print)
  }) catch e {
    fail Failure.write_failed("the output is incomplete: {e.text()}")
  }
}

// Prints the message on standard error, with any control characters escaped, and returns the code.
fn report_error(exit_code: u8, message: Str) -> u8 {
  io.report(exit_code, "sapflow: {system.unquoted_line(message)}")
}

fn main() -> u8 {
  claim logger.run.calls.size <= 1  // A second log wouldn't know of the first one's pulses.

  options = cli.read<Options>("sapflow") catch e { return cli.report(e) }
  run(options) catch failure {
    return match failure {
      :bad_input(message) => report_error(2, message)
      :write_failed(message) => report_error(3, message)
    }
  }

  0
}
