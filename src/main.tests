// Runs the real main on a simulated machine. This file has what all such tests share, and then the
// tests that are about no one report. Those of each report, of `--zero-night` and of bad input are
// in command/, and model.tests checks the totals on random plots.
import server/scenarios { CommandResult, run_command, start_command, write_file }
import ./helpers { plants_columns, weather_columns }

pub const plants_header = plants_columns + "\n"
pub const days_header = weather_columns + "\n"
const two_plants = plants_header + "a,Typica,10,15,20,20,6,6,,\nb,Geisha,8,15,20,20,6,6,upper,1.5\n"
pub const one_day = days_header + "2027-01-08,100,yes,yes\n"

pub const demo_plants = """
  A1,Typica,11.5,15,20,28,6,6,,
  A2,Typica,11.5,15,20,28,6.7,5.6,,
  B1,Geisha,7.2,20,12,18,5.6,6.3,,
  B2,Geisha,7.9,20,12,19,6,6.1,heater,52.5
  C1,Robusta,16,15,20,70,6.2,5.9,,
  C2,Robusta,14.8,15,20,64,5.8,6,upper,78.5
  """

pub const demo_days = """
  2027-01-08,100,no,yes
  2027-01-09,45,yes,yes
  2027-01-10,100,yes,no
  2027-01-11,85,yes,yes
  """

pub const five_sunny_days = """
  2027-01-08,100,yes,yes
  2027-01-09,100,yes,yes
  2027-01-10,100,yes,yes
  2027-01-11,100,yes,yes
  2027-01-12,100,yes,yes
  """

// Runs the scene on a machine that has the files "plants" and "days".
pub fn with_tool(scene: fn()) {
  scenarios.run(main, autostart: false, files: [("plants", two_plants), ("days", one_day)], scene)
}

// Expects the command to succeed with just this output. The rows go under the usual headings.
pub fn expect_report(options: Str, plant_rows: Str, day_rows: Str, expected: Str) {
  with_tool(() => {
    write_file("plants", plants_header + plant_rows)
    write_file("days", days_header + day_rows)
    expect run_command("plants days {options}")
      == CommandResult { exit_code: 0, stdout: "{expected}\n" }
  })
}

test "the hourly log is the default" with scenarios {
  with_tool(() => {
    expect run_command("plants days --by hour") == run_command("plants days")
  })
}

test "the seed chooses the noise" with scenarios {
  with_tool(() => {
    expect run_command("plants days --seed 7") == run_command("plants days --seed 7")
    expect run_command("plants days --seed 7") != run_command("plants days --seed 8")
  })
}

test "a spreadsheet's files are read, with columns in any order and blank rows" with scenarios {
  with_tool(() => {
    write_file(
      "plants",
      "\u{feff}variety,name,notes,cap_joules,cooling_minutes,sapwood_cm2,noon_cm_per_hour,"
        + "lower_mm,upper_mm,breaks,breaks_after_hours\r\n"
        + " Typica , A1 ,\"shaded, north\",20,15,11.5,28,6,6,,\r\n,,,,,,,,,,\r\n\r\n"
        + "Geisha,a1,,12,20,7.2,18,6.3,5.6,,\r\n",
    )

    write_file("days", "night_windless,night_humid,date,sun_percent\r\nyes,yes,2027-01-08,90")
    expect run_command("plants days --by day") == CommandResult {
      exit_code: 0,
      stdout: report.daily_header
        + "2027-01-08,A1,Typica,1.472,ratio,24,0,2027-01-08,\n"
        + "2027-01-08,a1,Geisha,0.590,ratio,24,0,2027-01-08,\n",
    }
  })
}

test "a reader that goes away ends the tool with 141" with scenarios {
  with_tool(() => {
    process = start_command("plants days")
    process.close_output()
    expect process.wait_for_exit(1m) == 141
  })
}

fn alternating_plants(count: Size) -> Text {
  plants_header
    + List.filled_by(count, at => "{at},{["A", "B"][at % 2]},10,15,20,28,6,6,,\n").join("")
}

test "a plot of 901 plants gets a warning, and its usual report" with scenarios {
  set_time_limit(120s)
  with_tool(() => {
    write_file("plants", alternating_plants(901))
    expect run_command("plants days --by variety") == CommandResult {
      exit_code: 0,
      stdout: report.variety_header
        + "2027-01-08,A,1.428,0.001,ratio,451,0,0\n2027-01-08,B,1.428,0.001,ratio,450,0,0\n",
      stderr: "sapflow: warning: there are 901 plants, and the rig fires at most 900 pulses an hour, "
        + "so some hours go unread\n",
    }
  })
}
