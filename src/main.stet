// sapflow PLANTS WEATHER [--by hour|day|variety] [--zero-night DATE]
//
// Reads the two files, wires the logger to a simulated rig, and prints each hour as it ends, or
// each day once the run is over.
import cli
import csv
import io
import system
import time
import ./daily
import ./history { History }
import ./logger { pulses_per_hour }
import ./plants
import ./report
import ./rig { Rig }
import ./sheet
import ./simulation { Simulation }
import ./stems
import ./varieties
import ./weather

// Nothing heats a stem but the logger, whose claims say when it may.
claim never uses Rig.fire except [logger.run]

// No report touches the rig, so none can change a pulse.
claim never uses Rig except [logger.Logger.log_hour]

// The files are decoded only after the check that no cell has swallowed the rows below it.
claim never uses csv.decode except [sheet.decode]

table Grouping | header: Str {
  hour         | report.hourly_header
  day          | report.daily_header
  variety      | report.variety_header
}

// Logs the sap flow of simulated coffee plants, and prints it as CSV.
data Options {
  plants: cli.File,            // a CSV file with a row for each plant
  weather: cli.File,           // a CSV file with a row for each day
  seed: Int = 1,               // chooses the converter's noise
  grouping: Grouping = :hour,  // the hourly log, or litres per day by plant or variety
  zero_night: time.Date?,      // take every zero from the night that starts on this date
}

Options is cli.Cli {
  plants as "PLANTS", weather as "WEATHER", grouping as "--by", zero_night as "--zero-night DATE"
}

// The ways that a run can fail. Each one holds the message for the user.
type Failure = bad_input(Text) | write_failed(Text)

fn read_text(file: cli.File) -> Text {
  io.read_text(file.path()) catch e { fail Failure.bad_input(e.unquoted()) }
}

fn run(options: Options) {
  // The rows that are written out are the ones that the logger has just made.
  claim before report.hourly(printed) {
    last logger.Logger.log_hour returned logged and identical(printed, logged)
  }

  claim before History.add(_, raw, faults) {
    last logger.Logger.log_hour returned logged
      and any own in logged { identical(raw, own.raw) and faults == own.row.faults }
  }

  // If a night is chosen, nothing that another one found reaches a total.
  claim before History.add(_, raw) { raw.finds_only(options.zero_night) }

  // Whatever the report and the night, the logger and the rig get the input as it was given.
  claim before logger.run(plot, days, chosen_night) {
    last plants.parse returned parsed
      and identical(plot, parsed)
      and last weather.parse returned forecast
      and identical(days, forecast)
      and chosen_night == options.zero_night
  }

  // Nobody who asks for a night's zero gets a run in which that night couldn't give one.
  claim before logger.run(_, days, _) {
    if options.zero_night is some(date) {
      any day in days {
        day.date == date and day.night_humid is :yes and day.night_windless is :yes
      }
    }
  }

  // Whatever the report, a plot that's too big for the rig gets one warning before any output.
  claim before io.with_stdout(_) {
    last plants.parse returned plot and Log.line.calls.size == Int(plot.size > 900)
  }

  claim before Log.line(_) { io.with_stdout never called }

  claim before Simulation.new(plot, hidden, days, seed) {
    last plants.parse returned parsed
      and identical(plot, parsed)
      and last stems.parse returned parsed_stems
      and identical(hidden, parsed_stems)
      and last weather.parse returned forecast
      and identical(days, forecast)
      and seed == options.seed
  }

  plants_text = read_text(options.plants)
  (plot, hidden) = (plants.parse(plants_text), stems.parse(plants_text)) catch e {
    fail Failure.bad_input("{options.plants}: {e}")
  }

  weather_text = read_text(options.weather)
  days = weather.parse(weather_text) catch e { fail Failure.bad_input("{options.weather}: {e}") }
  if options.zero_night is some(date) {
    weather.check_still_night(days, date) catch e { fail Failure.bad_input("--zero-night: {e}") }
  }

  if plot.size > pulses_per_hour {
    Log.line(
      "sapflow: warning: there are {plot.size} plants, and the rig fires at most {pulses_per_hour} pulses an hour, so some hours go unread"
    )
  }

  io.with_stdout(print => {
    print(options.grouping.header)
    var histories = List.filled(plot.size, History())
    with Rig = Simulation(plot, hidden, days, options.seed) {
      logger.run(plot, days, options.zero_night, logged => {
        match options.grouping {
          :hour => print(report.hourly(logged, plot))
          :day | :variety => for own in logged {
            histories[own.row.plant].add(own.raw, own.row.faults)
          }
        }
      })
    }

    if options.grouping is :hour { return }
    for at, totals in daily.totals(histories, plot, days.size) {
      if options.grouping is :day {
        print(report.by_day(days[at].date, totals, plot))
      } else {
        print(report.by_variety(days[at].date, varieties.summaries(totals, plot)))
      }
    }
  }) catch e {
    fail Failure.write_failed("the output is incomplete: {e.text()}")
  }
}

// Prints the message on standard error, with any control characters escaped, and returns the code.
fn report_error(exit_code: u8, message: Str) -> u8 {
  io.report(exit_code, "sapflow: {system.unquoted_line(message)}")
}

fn main() -> u8 {
  claim logger.run.calls.size <= 1  // A second log wouldn't know of the first one's pulses.

  options = cli.read<Options>("sapflow") catch e { return cli.report(e) }
  run(options) catch failure {
    return match failure {
      :bad_input(message) => report_error(2, message)
      :write_failed(message) => report_error(3, message)
    }
  }

  0
}
