// These tests run the real main on a simulated machine.
import server/scenarios { CommandResult, run_command, start_command, write_file }
import ./helpers { plants_columns, weather_columns }

pub const plants_header = plants_columns + "\n"
pub const days_header = weather_columns + "\n"
const two_plants = plants_header + "a,Typica,10,15,20,20,6,6,,\nb,Geisha,8,15,20,20,6,6,upper,1.5\n"
pub const one_day = days_header + "2027-01-08,100,yes,yes\n"

// Runs the scene on a machine that has the files "plants" and "days".
pub fn with_tool(scene: fn()) {
  scenarios.run(main, autostart: false, files: [("plants", two_plants), ("days", one_day)], scene)
}

test "the seed chooses the noise" with scenarios {
  with_tool(() => {
    expect run_command("plants days --seed 7") == run_command("plants days --seed 7")
    expect run_command("plants days --seed 7") != run_command("plants days --seed 8")
  })
}

test "a reader that goes away ends the tool with 141" with scenarios {
  with_tool(() => {
    process = start_command("plants days")
    process.close_output()
    expect process.wait_for_exit(1m) == 141
  })
}

// Expects the command to succeed with just this output. The rows go under the usual headings.
pub fn expect_report(options: Str, plant_rows: Str, day_rows: Str, expected: Str) {
  with_tool(() => {
    write_file("plants", plants_header + plant_rows)
    write_file("days", days_header + day_rows)
    expect run_command("plants days {options}")
      == CommandResult { exit_code: 0, stdout: "{expected}\n" }
  })
}

const demo_plants = """
  A1,Typica,11.5,15,20,28,6,6,,
  A2,Typica,11.5,15,20,28,6.7,5.6,,
  B1,Geisha,7.2,20,12,18,5.6,6.3,,
  B2,Geisha,7.9,20,12,19,6,6.1,heater,52.5
  C1,Robusta,16,15,20,70,6.2,5.9,,
  C2,Robusta,14.8,15,20,64,5.8,6,upper,78.5
  """

const demo_days = """
  2027-01-08,100,no,yes
  2027-01-09,45,yes,yes
  2027-01-10,100,yes,no
  2027-01-11,85,yes,yes
  """

test "by day, the first still night corrects the days before it" with scenarios {
  expect_report("--by day", demo_plants, demo_days, """
    day,plant,variety,litres,method,hours_read,hours_filled,zero_night,faults
    2027-01-08,A1,Typica,1.765,ratio,24,0,2027-01-09,
    2027-01-08,A2,Typica,1.767,ratio,24,0,2027-01-09,
    2027-01-08,B1,Geisha,0.709,ratio,24,0,2027-01-09,
    2027-01-08,B2,Geisha,0.820,ratio,24,0,2027-01-09,
    2027-01-08,C1,Robusta,6.177,ratio+peak,24,0,2027-01-09,
    2027-01-08,C2,Robusta,5.224,ratio+peak,24,0,2027-01-09,
    2027-01-09,A1,Typica,0.734,ratio,24,0,2027-01-09,
    2027-01-09,A2,Typica,0.736,ratio,24,0,2027-01-09,
    2027-01-09,B1,Geisha,0.298,ratio,24,0,2027-01-09,
    2027-01-09,B2,Geisha,0.345,ratio,24,0,2027-01-09,
    2027-01-09,C1,Robusta,2.560,ratio,24,0,2027-01-09,
    2027-01-09,C2,Robusta,2.167,ratio,24,0,2027-01-09,
    2027-01-10,A1,Typica,1.712,ratio,24,0,2027-01-09,
    2027-01-10,A2,Typica,1.713,ratio,24,0,2027-01-09,
    2027-01-10,B1,Geisha,0.689,ratio,24,0,2027-01-09,
    2027-01-10,B2,Geisha,,,5,0,2027-01-09,heater_wire
    2027-01-10,C1,Robusta,5.995,ratio+peak,24,0,2027-01-09,
    2027-01-10,C2,Robusta,5.072,ratio+peak,24,0,2027-01-09,
    2027-01-11,A1,Typica,1.387,ratio,24,0,2027-01-09,
    2027-01-11,A2,Typica,1.391,ratio,24,0,2027-01-09,
    2027-01-11,B1,Geisha,0.561,ratio,24,0,2027-01-09,
    2027-01-11,B2,Geisha,,,0,0,2027-01-09,heater_wire
    2027-01-11,C1,Robusta,4.861,ratio+peak,24,0,2027-01-09,
    2027-01-11,C2,Robusta,,,7,0,2027-01-09,upper_wire
    """)
}

test "by day, a probe that's too crooked or broken has no litres" with scenarios {
  plant_rows = """
    bent,Typica,10,15,20,36,6,7.5,,
    far,Typica,10,15,20,20,6,9,,
    early,Typica,10,15,20,20,6.5,6,lower,30
    late,Typica,10,15,20,20,6,6,heater,94.9
    """

  day_rows = """
    2027-01-08,100,no,no
    2027-01-09,80,yes,yes
    2027-01-10,60,yes,yes
    2027-01-11,90,no,yes
    """

  expect_report("--by day", plant_rows, day_rows, """
    day,plant,variety,litres,method,hours_read,hours_filled,zero_night,faults
    2027-01-08,bent,Typica,2.067,ratio,24,0,2027-01-09,
    2027-01-08,far,Typica,,,0,0,,too_crooked
    2027-01-08,early,Typica,1.002,ratio,24,0,,
    2027-01-08,late,Typica,1.141,ratio,24,0,2027-01-09,
    2027-01-09,bent,Typica,1.468,ratio,24,0,2027-01-09,
    2027-01-09,far,Typica,,,0,0,,too_crooked
    2027-01-09,early,Typica,,,6,0,,lower_wire
    2027-01-09,late,Typica,0.811,ratio,24,0,2027-01-09,
    2027-01-10,bent,Typica,1.102,ratio,24,0,2027-01-09,
    2027-01-10,far,Typica,,,0,0,,too_crooked
    2027-01-10,early,Typica,,,0,0,,lower_wire
    2027-01-10,late,Typica,0.607,ratio,24,0,2027-01-09,
    2027-01-11,bent,Typica,1.798,ratio,24,0,2027-01-10,
    2027-01-11,far,Typica,,,0,0,,too_crooked
    2027-01-11,early,Typica,,,0,0,,lower_wire
    2027-01-11,late,Typica,,,23,0,2027-01-10,heater_wire
    """)
}

test "by day, short gaps are filled and long ones aren't" with scenarios {
  plant_rows = """
    r150,Robusta,16,150,20,200,6,6,,
    t90,Typica,10,90,20,20,6.4,5.8,,
    t200,Typica,10,200,20,20,6,6,,
    t170,Typica,10,170,20,20,6,6,,
    cut,Typica,10,90,20,20,6,6,upper,45
    """

  day_rows = """
    2027-01-08,5,yes,yes
    2027-01-09,100,no,no
    """

  expect_report("--by day --seed 7", plant_rows, day_rows, """
    day,plant,variety,litres,method,hours_read,hours_filled,zero_night,faults
    2027-01-08,r150,Robusta,1.012,ratio+peak,10,14,2027-01-08,
    2027-01-08,t90,Typica,0.055,ratio,16,8,2027-01-08,
    2027-01-08,t200,Typica,,,8,10,2027-01-08,
    2027-01-08,t170,Typica,0.069,ratio,9,15,2027-01-08,
    2027-01-08,cut,Typica,0.054,ratio,16,8,2027-01-08,
    2027-01-09,r150,Robusta,18.323,ratio+peak,10,14,2027-01-08,
    2027-01-09,t90,Typica,1.144,ratio,16,8,2027-01-08,
    2027-01-09,t200,Typica,,,7,11,2027-01-08,
    2027-01-09,t170,Typica,1.201,ratio,8,16,2027-01-08,
    2027-01-09,cut,Typica,,,14,7,2027-01-08,upper_wire
    """)
}

test "by variety, each day has the mean of the plants that have litres" with scenarios {
  expect_report("--by variety", demo_plants, demo_days, """
    day,variety,mean_litres,standard_error,method,plants,unzeroed,left_out
    2027-01-08,Typica,1.766,0.001,ratio,2,0,0
    2027-01-08,Geisha,0.765,0.056,ratio,2,0,0
    2027-01-08,Robusta,5.700,0.477,ratio+peak,2,0,0
    2027-01-09,Typica,0.735,0.001,ratio,2,0,0
    2027-01-09,Geisha,0.321,0.023,ratio,2,0,0
    2027-01-09,Robusta,2.364,0.196,ratio,2,0,0
    2027-01-10,Typica,1.713,0.001,ratio,2,0,0
    2027-01-10,Geisha,0.689,,ratio,1,0,1
    2027-01-10,Robusta,5.533,0.461,ratio+peak,2,0,0
    2027-01-11,Typica,1.389,0.002,ratio,2,0,0
    2027-01-11,Geisha,0.561,,ratio,1,0,1
    2027-01-11,Robusta,4.861,,ratio+peak,1,0,1
    """)
}

test "by variety, case counts, and a blank is a variety too" with scenarios {
  plant_rows = """
    g1,Geisha,7,15,12,18,5.8,6.1,,
    x1,,9,15,20,25,6,6,,
    t1,"Typica, tall",11,15,20,28,6,6,heater,30
    g2,Geisha,8,90,12,20,6,6,,
    g3,geisha,8,15,12,19,6,6,,
    g4,Geisha,6.5,15,12,17,6.2,6,,
    """

  day_rows = """
    2027-01-08,90,no,yes
    2027-01-09,70,yes,no
    """

  expect_report("--by variety", plant_rows, day_rows, """
    day,variety,mean_litres,standard_error,method,plants,unzeroed,left_out
    2027-01-08,Geisha,0.668,0.081,ratio,3,3,0
    2027-01-08,,1.124,,ratio,1,1,0
    2027-01-08,"Typica, tall",1.538,,ratio,1,1,0
    2027-01-08,geisha,0.760,,ratio,1,1,0
    2027-01-09,Geisha,0.513,0.068,ratio,3,3,0
    2027-01-09,,0.859,,ratio,1,1,0
    2027-01-09,"Typica, tall",,,,0,0,1
    2027-01-09,geisha,0.579,,ratio,1,1,0
    """)
}

test "by variety, neither a no-break space nor how an accent is stored splits one" with scenarios {
  plant_rows = """
    c1,Catua\u{ed},11.5,15,20,28,6,6,,
    t1,Typica,10,15,20,20,6,6,,
    c2,Catuai\u{301},12,15,20,26,6,6,,
    t2,Typica\u{a0},10,15,20,22,6,6,,
    c3,Catuai,11,15,20,27,6,6,,
    t3,typica,10,15,20,21,6,6,,
    """

  expect_report(
    "--by variety",
    plant_rows,
    "2027-01-08,100,yes,yes",
    """
      day,variety,mean_litres,standard_error,method,plants,unzeroed,left_out
      2027-01-08,Catua\u{ed},1.607,0.024,ratio,2,0,0
      2027-01-08,Typica,1.068,0.051,ratio,2,0,0
      2027-01-08,Catuai,1.510,,ratio,1,0,0
      2027-01-08,typica,1.068,,ratio,1,0,0
      """,
  )
}

pub const five_sunny_days = """
  2027-01-08,100,yes,yes
  2027-01-09,100,yes,yes
  2027-01-10,100,yes,yes
  2027-01-11,100,yes,yes
  2027-01-12,100,yes,yes
  """

test "by day, an hour after a wire was found broken isn't filled" with scenarios {
  expect_report("--by day", "A1,Typica,11.5,58,20,28,6,6,upper,118.5", five_sunny_days, """
    day,plant,variety,litres,method,hours_read,hours_filled,zero_night,faults
    2027-01-08,A1,Typica,1.533,ratio,24,0,2027-01-08,
    2027-01-09,A1,Typica,1.674,ratio,24,0,2027-01-08,
    2027-01-10,A1,Typica,1.661,ratio,24,0,2027-01-09,
    2027-01-11,A1,Typica,1.666,ratio,24,0,2027-01-10,
    2027-01-12,A1,Typica,,,23,0,2027-01-11,upper_wire
    """)
}

fn alternating_plants(count: Size) -> Text {
  plants_header
    + List.filled_by(count, at => "{at},{["A", "B"][at % 2]},10,15,20,28,6,6,,\n").join("")
}

test "a plot of 901 plants gets a warning, and its usual report" with scenarios {
  set_time_limit(120s)
  with_tool(() => {
    write_file("plants", alternating_plants(901))
    expect run_command("plants days --by variety") == CommandResult {
      exit_code: 0,
      stdout: report.variety_header
        + "2027-01-08,A,1.428,0.001,ratio,451,0,0\n2027-01-08,B,1.428,0.001,ratio,450,0,0\n",
      stderr: "sapflow: warning: there are 901 plants, and the rig fires at most 900 pulses an hour, "
        + "so some hours go unread\n",
    }
  })
}

test "the hourly log is the default" with scenarios {
  with_tool(() => {
    expect run_command("plants days --by hour") == run_command("plants days")
  })
}

const trial_plants = """
  A1,Typica,11.5,59,8,10,6.7,5.6,,
  A2,Typica,12,15,20,28,5.5,6.4,,
  C1,Robusta,16,90,20,70,6.2,5.9,,
  """

const trial_days = """
  2027-01-08,80,yes,yes
  2027-01-09,100,no,yes
  2027-01-10,80,yes,yes
  2027-01-11,80,yes,yes
  2027-01-12,80,yes,yes
  """

test "by day, the chosen night's zero applies to the whole run" with scenarios {
  expect_report("--by day --zero-night 2027-01-10", trial_plants, trial_days, """
    day,plant,variety,litres,method,hours_read,hours_filled,zero_night,faults
    2027-01-08,A1,Typica,0.473,ratio,24,0,2027-01-10,
    2027-01-08,A2,Typica,1.367,ratio,24,0,2027-01-10,
    2027-01-08,C1,Robusta,4.498,ratio+peak,16,8,2027-01-10,
    2027-01-09,A1,Typica,0.638,ratio,24,0,2027-01-10,
    2027-01-09,A2,Typica,1.843,ratio,24,0,2027-01-10,
    2027-01-09,C1,Robusta,6.109,ratio+peak,16,8,2027-01-10,
    2027-01-10,A1,Typica,0.478,ratio,24,0,2027-01-10,
    2027-01-10,A2,Typica,1.367,ratio,24,0,2027-01-10,
    2027-01-10,C1,Robusta,4.549,ratio+peak,16,8,2027-01-10,
    2027-01-11,A1,Typica,0.476,ratio,24,0,2027-01-10,
    2027-01-11,A2,Typica,1.369,ratio,24,0,2027-01-10,
    2027-01-11,C1,Robusta,4.556,ratio+peak,16,8,2027-01-10,
    2027-01-12,A1,Typica,0.471,ratio,24,0,2027-01-10,
    2027-01-12,A2,Typica,1.366,ratio,24,0,2027-01-10,
    2027-01-12,C1,Robusta,4.533,ratio+peak,16,8,2027-01-10,
    """)
}

test "with no night chosen, each still night replaces the zero" with scenarios {
  expect_report("--by day", trial_plants, trial_days, """
    day,plant,variety,litres,method,hours_read,hours_filled,zero_night,faults
    2027-01-08,A1,Typica,0.480,ratio,24,0,2027-01-08,
    2027-01-08,A2,Typica,1.365,ratio,24,0,2027-01-08,
    2027-01-08,C1,Robusta,4.506,ratio+peak,16,8,2027-01-08,
    2027-01-09,A1,Typica,0.645,ratio,24,0,2027-01-08,
    2027-01-09,A2,Typica,1.840,ratio,24,0,2027-01-08,
    2027-01-09,C1,Robusta,6.113,ratio+peak,16,8,2027-01-08,
    2027-01-10,A1,Typica,0.484,ratio,24,0,2027-01-08,
    2027-01-10,A2,Typica,1.365,ratio,24,0,2027-01-08,
    2027-01-10,C1,Robusta,4.554,ratio+peak,16,8,2027-01-08,
    2027-01-11,A1,Typica,0.476,ratio,24,0,2027-01-10,
    2027-01-11,A2,Typica,1.369,ratio,24,0,2027-01-10,
    2027-01-11,C1,Robusta,4.556,ratio+peak,16,8,2027-01-10,
    2027-01-12,A1,Typica,0.464,ratio,24,0,2027-01-11,
    2027-01-12,A2,Typica,1.366,ratio,24,0,2027-01-11,
    2027-01-12,C1,Robusta,4.527,ratio+peak,16,8,2027-01-11,
    """)
}

test "by hour, a probe is straight until the chosen night ends" with scenarios {
  day_rows = """
    2027-01-08,100,yes,yes
    2027-01-09,60,yes,yes
    2027-01-10,90,yes,yes
    """

  expect_report("--zero-night 2027-01-09", "A2,Typica,11.5,15,20,28,6.7,5.6,,", day_rows, """
    hour,plant,variety,grams_per_hour,cm_per_hour,method,readings,zero_night,faults
    2027-01-08T06:00,A2,Typica,3.8,0.50,ratio,4,,
    2027-01-08T07:00,A2,Typica,62.7,8.14,ratio,4,,
    2027-01-08T08:00,A2,Typica,116.0,15.06,ratio,4,,
    2027-01-08T09:00,A2,Typica,154.1,20.00,ratio,3,,
    2027-01-08T10:00,A2,Typica,181.2,23.52,ratio,4,,
    2027-01-08T11:00,A2,Typica,197.3,25.61,ratio,4,,
    2027-01-08T12:00,A2,Typica,197.0,25.57,ratio,4,,
    2027-01-08T13:00,A2,Typica,183.6,23.83,ratio,3,,
    2027-01-08T14:00,A2,Typica,157.6,20.46,ratio,4,,
    2027-01-08T15:00,A2,Typica,114.4,14.85,ratio,4,,
    2027-01-08T16:00,A2,Typica,61.6,7.99,ratio,4,,
    2027-01-08T17:00,A2,Typica,9.5,1.24,ratio,3,,
    2027-01-08T18:00,A2,Typica,-20.4,-2.65,ratio,4,,
    2027-01-08T19:00,A2,Typica,-20.5,-2.66,ratio,4,,
    2027-01-08T20:00,A2,Typica,-20.1,-2.61,ratio,4,,
    2027-01-08T21:00,A2,Typica,-20.2,-2.62,ratio,3,,
    2027-01-08T22:00,A2,Typica,-20.6,-2.68,ratio,4,,
    2027-01-08T23:00,A2,Typica,-20.4,-2.65,ratio,4,,
    2027-01-09T00:00,A2,Typica,-20.2,-2.63,ratio,4,,
    2027-01-09T01:00,A2,Typica,-20.4,-2.65,ratio,3,,
    2027-01-09T02:00,A2,Typica,-20.6,-2.67,ratio,4,,
    2027-01-09T03:00,A2,Typica,-20.4,-2.65,ratio,4,,
    2027-01-09T04:00,A2,Typica,-20.1,-2.61,ratio,4,,
    2027-01-09T05:00,A2,Typica,-20.6,-2.67,ratio,3,,
    2027-01-09T06:00,A2,Typica,-6.0,-0.77,ratio,4,,
    2027-01-09T07:00,A2,Typica,30.0,3.89,ratio,4,,
    2027-01-09T08:00,A2,Typica,61.4,7.97,ratio,4,,
    2027-01-09T09:00,A2,Typica,84.3,10.95,ratio,3,,
    2027-01-09T10:00,A2,Typica,100.7,13.07,ratio,4,,
    2027-01-09T11:00,A2,Typica,110.7,14.37,ratio,4,,
    2027-01-09T12:00,A2,Typica,110.4,14.33,ratio,4,,
    2027-01-09T13:00,A2,Typica,102.2,13.27,ratio,3,,
    2027-01-09T14:00,A2,Typica,86.5,11.23,ratio,4,,
    2027-01-09T15:00,A2,Typica,60.9,7.90,ratio,4,,
    2027-01-09T16:00,A2,Typica,28.4,3.69,ratio,4,,
    2027-01-09T17:00,A2,Typica,-2.3,-0.30,ratio,3,,
    2027-01-09T18:00,A2,Typica,-20.2,-2.63,ratio,4,,
    2027-01-09T19:00,A2,Typica,-20.5,-2.66,ratio,4,,
    2027-01-09T20:00,A2,Typica,-20.3,-2.63,ratio,4,,
    2027-01-09T21:00,A2,Typica,-20.5,-2.66,ratio,3,,
    2027-01-09T22:00,A2,Typica,-20.1,-2.61,ratio,4,,
    2027-01-09T23:00,A2,Typica,-20.6,-2.67,ratio,4,,
    2027-01-10T00:00,A2,Typica,-20.7,-2.69,ratio,4,,
    2027-01-10T01:00,A2,Typica,-20.7,-2.69,ratio,3,,
    2027-01-10T02:00,A2,Typica,-20.4,-2.65,ratio,4,,
    2027-01-10T03:00,A2,Typica,-20.4,-2.64,ratio,4,,
    2027-01-10T04:00,A2,Typica,-20.4,-2.64,ratio,4,,
    2027-01-10T05:00,A2,Typica,0.2,0.03,ratio,3,2027-01-09,
    2027-01-10T06:00,A2,Typica,21.2,2.75,ratio,4,2027-01-09,
    2027-01-10T07:00,A2,Typica,73.2,9.50,ratio,4,2027-01-09,
    2027-01-10T08:00,A2,Typica,119.3,15.49,ratio,4,2027-01-09,
    2027-01-10T09:00,A2,Typica,152.3,19.77,ratio,3,2027-01-09,
    2027-01-10T10:00,A2,Typica,176.2,22.88,ratio,4,2027-01-09,
    2027-01-10T11:00,A2,Typica,190.7,24.75,ratio,4,2027-01-09,
    2027-01-10T12:00,A2,Typica,190.3,24.70,ratio,4,2027-01-09,
    2027-01-10T13:00,A2,Typica,178.9,23.23,ratio,3,2027-01-09,
    2027-01-10T14:00,A2,Typica,155.0,20.13,ratio,4,2027-01-09,
    2027-01-10T15:00,A2,Typica,118.1,15.33,ratio,4,2027-01-09,
    2027-01-10T16:00,A2,Typica,71.8,9.32,ratio,4,2027-01-09,
    2027-01-10T17:00,A2,Typica,26.4,3.43,ratio,3,2027-01-09,
    2027-01-10T18:00,A2,Typica,0.0,0.00,ratio,4,2027-01-09,
    2027-01-10T19:00,A2,Typica,0.3,0.04,ratio,4,2027-01-09,
    2027-01-10T20:00,A2,Typica,0.1,0.02,ratio,4,2027-01-09,
    2027-01-10T21:00,A2,Typica,0.2,0.02,ratio,3,2027-01-09,
    2027-01-10T22:00,A2,Typica,-0.1,-0.01,ratio,4,2027-01-09,
    2027-01-10T23:00,A2,Typica,0.2,0.02,ratio,4,2027-01-09,
    2027-01-11T00:00,A2,Typica,0.3,0.04,ratio,4,2027-01-09,
    2027-01-11T01:00,A2,Typica,0.0,0.00,ratio,3,2027-01-09,
    2027-01-11T02:00,A2,Typica,0.2,0.02,ratio,4,2027-01-09,
    2027-01-11T03:00,A2,Typica,0.5,0.06,ratio,4,2027-01-09,
    2027-01-11T04:00,A2,Typica,0.2,0.03,ratio,4,2027-01-09,
    2027-01-11T05:00,A2,Typica,0.2,0.03,ratio,3,2027-01-09,
    """)
}

const troubled_plants = """
  bent,Typica,10,15,20,20,6.5,5.7,,
  far,Typica,10,15,20,20,6,9,,
  cut,Typica,10,15,20,20,6.5,6,lower,30
  late,Geisha,8,20,12,18,5.6,6.3,heater,60
  g2,Geisha,7,20,12,17,6.1,6.2,,
  """

test "by day, a probe that broke before the chosen night has no zero" with scenarios {
  day_rows = """
    2027-01-08,90,yes,yes
    2027-01-09,70,yes,yes
    2027-01-10,80,yes,no
    """

  expect_report("--by day --zero-night 2027-01-09 --seed 7", troubled_plants, day_rows, """
    day,plant,variety,litres,method,hours_read,hours_filled,zero_night,faults
    2027-01-08,bent,Typica,0.915,ratio,24,0,2027-01-09,
    2027-01-08,far,Typica,,,0,0,,too_crooked
    2027-01-08,cut,Typica,0.762,ratio,24,0,,
    2027-01-08,late,Geisha,0.653,ratio,24,0,2027-01-09,
    2027-01-08,g2,Geisha,0.543,ratio,24,0,2027-01-09,
    2027-01-09,bent,Typica,0.711,ratio,24,0,2027-01-09,
    2027-01-09,far,Typica,,,0,0,,too_crooked
    2027-01-09,cut,Typica,,,6,0,,lower_wire
    2027-01-09,late,Geisha,0.517,ratio,24,0,2027-01-09,
    2027-01-09,g2,Geisha,0.424,ratio,24,0,2027-01-09,
    2027-01-10,bent,Typica,0.861,ratio,24,0,2027-01-09,
    2027-01-10,far,Typica,,,0,0,,too_crooked
    2027-01-10,cut,Typica,,,0,0,,lower_wire
    2027-01-10,late,Geisha,,,12,0,2027-01-09,heater_wire
    2027-01-10,g2,Geisha,0.513,ratio,24,0,2027-01-09,
    """)
}

test "by variety, a probe that missed the chosen night is unzeroed" with scenarios {
  day_rows = """
    2027-01-08,90,yes,yes
    2027-01-09,70,no,no
    2027-01-10,80,yes,yes
    """

  expect_report("--by variety --zero-night 2027-01-10", troubled_plants, day_rows, """
    day,variety,mean_litres,standard_error,method,plants,unzeroed,left_out
    2027-01-08,Typica,0.839,0.077,ratio,2,1,1
    2027-01-08,Geisha,0.703,0.160,ratio,2,1,0
    2027-01-09,Typica,0.841,,ratio,1,0,2
    2027-01-09,Geisha,0.658,0.158,ratio,2,1,0
    2027-01-10,Typica,0.814,,ratio,1,0,2
    2027-01-10,Geisha,0.484,,ratio,1,0,1
    """)
}
