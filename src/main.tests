// These tests run the real main on a simulated machine.
import server/scenarios { CommandResult, run_command, start_command, write_file }
import ./helpers { plants_columns, weather_columns }

pub const plants_header = plants_columns + "\n"
pub const days_header = weather_columns + "\n"
const two_plants = plants_header + "a,Typica,10,15,20,20,6,6,,\nb,Geisha,8,15,20,20,6,6,upper,1.5\n"
pub const one_day = days_header + "2027-01-08,100,yes,yes\n"

// Runs the scene on a machine that has the files "plants" and "days".
pub fn with_tool(scene: fn()) {
  scenarios.run(main, autostart: false, files: [("plants", two_plants), ("days", one_day)], scene)
}

test "the seed chooses the noise" with scenarios {
  with_tool(() => {
    expect run_command("plants days --seed 7") == run_command("plants days --seed 7")
    expect run_command("plants days --seed 7") != run_command("plants days --seed 8")
  })
}

test "a reader that goes away ends the tool with 141" with scenarios {
  with_tool(() => {
    process = start_command("plants days")
    process.close_output()
    expect process.wait_for_exit(1m) == 141
  })
}

// Expects the command to succeed with just this output. The rows go under the usual headings.
pub fn expect_report(options: Str, plant_rows: Str, day_rows: Str, expected: Str) {
  with_tool(() => {
    write_file("plants", plants_header + plant_rows)
    write_file("days", days_header + day_rows)
    expect run_command("plants days {options}")
      == CommandResult { exit_code: 0, stdout: "{expected}\n" }
  })
}

const demo_plants = """
  A1,Typica,11.5,15,20,28,6,6,,
  A2,Typica,11.5,15,20,28,6.7,5.6,,
  B1,Geisha,7.2,20,12,18,5.6,6.3,,
  B2,Geisha,7.9,20,12,19,6,6.1,heater,52.5
  C1,Robusta,16,15,20,70,6.2,5.9,,
  C2,Robusta,14.8,15,20,64,5.8,6,upper,78.5
  """

const demo_days = """
  2027-01-08,100,no,yes
  2027-01-09,45,yes,yes
  2027-01-10,100,yes,no
  2027-01-11,85,yes,yes
  """

test "by day, the first still night corrects the days before it" with scenarios {
  expect_report("--by day", demo_plants, demo_days, """
    day,plant,variety,litres,method,hours_read,hours_filled,zero_night,faults
    2027-01-08,A1,Typica,1.765,ratio,24,0,2027-01-09,
    2027-01-08,A2,Typica,1.767,ratio,24,0,2027-01-09,
    2027-01-08,B1,Geisha,0.709,ratio,24,0,2027-01-09,
    2027-01-08,B2,Geisha,0.820,ratio,24,0,2027-01-09,
    2027-01-08,C1,Robusta,6.177,ratio+peak,24,0,2027-01-09,
    2027-01-08,C2,Robusta,5.224,ratio+peak,24,0,2027-01-09,
    2027-01-09,A1,Typica,0.734,ratio,24,0,2027-01-09,
    2027-01-09,A2,Typica,0.736,ratio,24,0,2027-01-09,
    2027-01-09,B1,Geisha,0.298,ratio,24,0,2027-01-09,
    2027-01-09,B2,Geisha,0.345,ratio,24,0,2027-01-09,
    2027-01-09,C1,Robusta,2.560,ratio,24,0,2027-01-09,
    2027-01-09,C2,Robusta,2.167,ratio,24,0,2027-01-09,
    2027-01-10,A1,Typica,1.712,ratio,24,0,2027-01-09,
    2027-01-10,A2,Typica,1.713,ratio,24,0,2027-01-09,
    2027-01-10,B1,Geisha,0.689,ratio,24,0,2027-01-09,
    2027-01-10,B2,Geisha,,,5,0,2027-01-09,heater_wire
    2027-01-10,C1,Robusta,5.995,ratio+peak,24,0,2027-01-09,
    2027-01-10,C2,Robusta,5.072,ratio+peak,24,0,2027-01-09,
    2027-01-11,A1,Typica,1.387,ratio,24,0,2027-01-09,
    2027-01-11,A2,Typica,1.391,ratio,24,0,2027-01-09,
    2027-01-11,B1,Geisha,0.561,ratio,24,0,2027-01-09,
    2027-01-11,B2,Geisha,,,0,0,2027-01-09,heater_wire
    2027-01-11,C1,Robusta,4.861,ratio+peak,24,0,2027-01-09,
    2027-01-11,C2,Robusta,,,7,0,2027-01-09,upper_wire
    """)
}

test "by day, a probe that's too crooked or broken has no litres" with scenarios {
  plant_rows = """
    bent,Typica,10,15,20,36,6,7.5,,
    far,Typica,10,15,20,20,6,9,,
    early,Typica,10,15,20,20,6.5,6,lower,30
    late,Typica,10,15,20,20,6,6,heater,94.9
    """

  day_rows = """
    2027-01-08,100,no,no
    2027-01-09,80,yes,yes
    2027-01-10,60,yes,yes
    2027-01-11,90,no,yes
    """

  expect_report("--by day", plant_rows, day_rows, """
    day,plant,variety,litres,method,hours_read,hours_filled,zero_night,faults
    2027-01-08,bent,Typica,2.067,ratio,24,0,2027-01-09,
    2027-01-08,far,Typica,,,0,0,,too_crooked
    2027-01-08,early,Typica,1.002,ratio,24,0,,
    2027-01-08,late,Typica,1.141,ratio,24,0,2027-01-09,
    2027-01-09,bent,Typica,1.468,ratio,24,0,2027-01-09,
    2027-01-09,far,Typica,,,0,0,,too_crooked
    2027-01-09,early,Typica,,,6,0,,lower_wire
    2027-01-09,late,Typica,0.811,ratio,24,0,2027-01-09,
    2027-01-10,bent,Typica,1.102,ratio,24,0,2027-01-09,
    2027-01-10,far,Typica,,,0,0,,too_crooked
    2027-01-10,early,Typica,,,0,0,,lower_wire
    2027-01-10,late,Typica,0.607,ratio,24,0,2027-01-09,
    2027-01-11,bent,Typica,1.798,ratio,24,0,2027-01-10,
    2027-01-11,far,Typica,,,0,0,,too_crooked
    2027-01-11,early,Typica,,,0,0,,lower_wire
    2027-01-11,late,Typica,,,23,0,2027-01-10,heater_wire
    """)
}

test "by day, short gaps are filled and long ones aren't" with scenarios {
  plant_rows = """
    r150,Robusta,16,150,20,200,6,6,,
    t90,Typica,10,90,20,20,6.4,5.8,,
    t200,Typica,10,200,20,20,6,6,,
    t170,Typica,10,170,20,20,6,6,,
    cut,Typica,10,90,20,20,6,6,upper,45
    """

  day_rows = """
    2027-01-08,5,yes,yes
    2027-01-09,100,no,no
    """

  expect_report("--by day --seed 7", plant_rows, day_rows, """
    day,plant,variety,litres,method,hours_read,hours_filled,zero_night,faults
    2027-01-08,r150,Robusta,1.012,ratio+peak,10,14,2027-01-08,
    2027-01-08,t90,Typica,0.055,ratio,16,8,2027-01-08,
    2027-01-08,t200,Typica,,,8,10,2027-01-08,
    2027-01-08,t170,Typica,0.069,ratio,9,15,2027-01-08,
    2027-01-08,cut,Typica,0.054,ratio,16,8,2027-01-08,
    2027-01-09,r150,Robusta,18.323,ratio+peak,10,14,2027-01-08,
    2027-01-09,t90,Typica,1.144,ratio,16,8,2027-01-08,
    2027-01-09,t200,Typica,,,7,11,2027-01-08,
    2027-01-09,t170,Typica,1.201,ratio,8,16,2027-01-08,
    2027-01-09,cut,Typica,,,14,7,2027-01-08,upper_wire
    """)
}

test "by variety, each day has the mean of the plants that have litres" with scenarios {
  expect_report("--by variety", demo_plants, demo_days, """
    day,variety,mean_litres,standard_error,method,plants,unzeroed,left_out
    2027-01-08,Typica,1.766,0.001,ratio,2,0,0
    2027-01-08,Geisha,0.765,0.056,ratio,2,0,0
    2027-01-08,Robusta,5.700,0.477,ratio+peak,2,0,0
    2027-01-09,Typica,0.735,0.001,ratio,2,0,0
    2027-01-09,Geisha,0.321,0.023,ratio,2,0,0
    2027-01-09,Robusta,2.364,0.196,ratio,2,0,0
    2027-01-10,Typica,1.713,0.001,ratio,2,0,0
    2027-01-10,Geisha,0.689,,ratio,1,0,1
    2027-01-10,Robusta,5.533,0.461,ratio+peak,2,0,0
    2027-01-11,Typica,1.389,0.002,ratio,2,0,0
    2027-01-11,Geisha,0.561,,ratio,1,0,1
    2027-01-11,Robusta,4.861,,ratio+peak,1,0,1
    """)
}

test "by variety, case counts, and a blank is a variety too" with scenarios {
  plant_rows = """
    g1,Geisha,7,15,12,18,5.8,6.1,,
    x1,,9,15,20,25,6,6,,
    t1,"Typica, tall",11,15,20,28,6,6,heater,30
    g2,Geisha,8,90,12,20,6,6,,
    g3,geisha,8,15,12,19,6,6,,
    g4,Geisha,6.5,15,12,17,6.2,6,,
    """

  day_rows = """
    2027-01-08,90,no,yes
    2027-01-09,70,yes,no
    """

  expect_report("--by variety", plant_rows, day_rows, """
    day,variety,mean_litres,standard_error,method,plants,unzeroed,left_out
    2027-01-08,Geisha,0.668,0.081,ratio,3,3,0
    2027-01-08,,1.124,,ratio,1,1,0
    2027-01-08,"Typica, tall",1.538,,ratio,1,1,0
    2027-01-08,geisha,0.760,,ratio,1,1,0
    2027-01-09,Geisha,0.513,0.068,ratio,3,3,0
    2027-01-09,,0.859,,ratio,1,1,0
    2027-01-09,"Typica, tall",,,,0,0,1
    2027-01-09,geisha,0.579,,ratio,1,1,0
    """)
}

test "by variety, neither a no-break space nor how an accent is stored splits one" with scenarios {
  plant_rows = """
    c1,Catua\u{ed},11.5,15,20,28,6,6,,
    t1,Typica,10,15,20,20,6,6,,
    c2,Catuai\u{301},12,15,20,26,6,6,,
    t2,Typica\u{a0},10,15,20,22,6,6,,
    c3,Catuai,11,15,20,27,6,6,,
    t3,typica,10,15,20,21,6,6,,
    """

  expect_report(
    "--by variety",
    plant_rows,
    "2027-01-08,100,yes,yes",
    """
      day,variety,mean_litres,standard_error,method,plants,unzeroed,left_out
      2027-01-08,Catua\u{ed},1.607,0.024,ratio,2,0,0
      2027-01-08,Typica,1.068,0.051,ratio,2,0,0
      2027-01-08,Catuai,1.510,,ratio,1,0,0
      2027-01-08,typica,1.068,,ratio,1,0,0
      """,
  )
}

pub const five_sunny_days = """
  2027-01-08,100,yes,yes
  2027-01-09,100,yes,yes
  2027-01-10,100,yes,yes
  2027-01-11,100,yes,yes
  2027-01-12,100,yes,yes
  """

test "by day, an hour after a wire was found broken isn't filled" with scenarios {
  expect_report("--by day", "A1,Typica,11.5,58,20,28,6,6,upper,118.5", five_sunny_days, """
    day,plant,variety,litres,method,hours_read,hours_filled,zero_night,faults
    2027-01-08,A1,Typica,1.533,ratio,24,0,2027-01-08,
    2027-01-09,A1,Typica,1.674,ratio,24,0,2027-01-08,
    2027-01-10,A1,Typica,1.661,ratio,24,0,2027-01-09,
    2027-01-11,A1,Typica,1.666,ratio,24,0,2027-01-10,
    2027-01-12,A1,Typica,,,23,0,2027-01-11,upper_wire
    """)
}

fn alternating_plants(count: Size) -> Text {
  plants_header
    + List.filled_by(count, at => "{at},{["A", "B"][at % 2]},10,15,20,28,6,6,,\n").join("")
}

test "a plot of 901 plants gets a warning, and its usual report" with scenarios {
  set_time_limit(120s)
  with_tool(() => {
    write_file("plants", alternating_plants(901))
    expect run_command("plants days --by variety") == CommandResult {
      exit_code: 0,
      stdout: report.variety_header
        + "2027-01-08,A,1.428,0.001,ratio,451,0,0\n2027-01-08,B,1.428,0.001,ratio,450,0,0\n",
      stderr: "sapflow: warning: there are 901 plants, and the rig fires at most 900 pulses an hour, "
        + "so some hours go unread\n",
    }
  })
}

test "the hourly log is the default" with scenarios {
  with_tool(() => {
    expect run_command("plants days --by hour") == run_command("plants days")
  })
}
