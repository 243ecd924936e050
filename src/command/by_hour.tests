// The hourly log: its rows, when a zero starts to apply, and its faults.
import server/scenarios { run_command, write_file }
import ../main { days_header, expect_report, five_sunny_days, plants_header, with_tool }

test "it prints each plant's flow and faults for each hour" with scenarios {
  with_tool(() => {
    result = run_command("plants days")
    lines = result.stdout.lines()
    expect result.exit_code == 0 and result.stderr == "" and lines.size == 1 + 2 * 24
    expect lines[..7].join("\n") == """
      hour,plant,variety,grams_per_hour,cm_per_hour,method,readings,zero_night,faults
      2027-01-08T06:00,a,Typica,14.5,2.17,ratio,4,,
      2027-01-08T06:00,b,Geisha,11.6,2.16,ratio,4,,
      2027-01-08T07:00,a,Typica,50.7,7.58,ratio,4,,
      2027-01-08T07:00,b,Geisha,33.6,6.26,ratio,2,,upper_wire
      2027-01-08T08:00,a,Typica,82.6,12.33,ratio,4,,
      2027-01-08T08:00,b,Geisha,,,,0,,upper_wire
      """
  })
}

test "a still night's zero is used, and named, from 05:00" with scenarios {
  with_tool(() => {
    write_file("plants", plants_header + "a,Typica,10,15,20,20,6.7,5.6,,\n")
    expect run_command("plants days").stdout.lines().last_items(2).join("\n") == """
      2027-01-09T04:00,a,Typica,-17.5,-2.61,ratio,4,,
      2027-01-09T05:00,a,Typica,-0.2,-0.03,ratio,3,2027-01-08,
      """
  })
}

test "by hour, no earlier hour is corrected" with scenarios {
  plant_rows = """
    A2,Typica,11.5,15,20,28,6.7,5.6,,
    """

  day_rows = """
    2027-01-08,100,yes,yes
    """

  expect_report("--by hour", plant_rows, day_rows, """
    hour,plant,variety,grams_per_hour,cm_per_hour,method,readings,zero_night,faults
    2027-01-08T06:00,A2,Typica,3.8,0.50,ratio,4,,
    2027-01-08T07:00,A2,Typica,62.7,8.14,ratio,4,,
    2027-01-08T08:00,A2,Typica,116.0,15.06,ratio,4,,
    2027-01-08T09:00,A2,Typica,154.1,20.00,ratio,3,,
    2027-01-08T10:00,A2,Typica,181.2,23.52,ratio,4,,
    2027-01-08T11:00,A2,Typica,197.3,25.61,ratio,4,,
    2027-01-08T12:00,A2,Typica,197.0,25.57,ratio,4,,
    2027-01-08T13:00,A2,Typica,183.6,23.83,ratio,3,,
    2027-01-08T14:00,A2,Typica,157.6,20.46,ratio,4,,
    2027-01-08T15:00,A2,Typica,114.4,14.85,ratio,4,,
    2027-01-08T16:00,A2,Typica,61.6,7.99,ratio,4,,
    2027-01-08T17:00,A2,Typica,9.5,1.24,ratio,3,,
    2027-01-08T18:00,A2,Typica,-20.4,-2.65,ratio,4,,
    2027-01-08T19:00,A2,Typica,-20.5,-2.66,ratio,4,,
    2027-01-08T20:00,A2,Typica,-20.1,-2.61,ratio,4,,
    2027-01-08T21:00,A2,Typica,-20.2,-2.62,ratio,3,,
    2027-01-08T22:00,A2,Typica,-20.6,-2.68,ratio,4,,
    2027-01-08T23:00,A2,Typica,-20.4,-2.65,ratio,4,,
    2027-01-09T00:00,A2,Typica,-20.2,-2.63,ratio,4,,
    2027-01-09T01:00,A2,Typica,-20.4,-2.65,ratio,3,,
    2027-01-09T02:00,A2,Typica,-20.6,-2.67,ratio,4,,
    2027-01-09T03:00,A2,Typica,-20.4,-2.65,ratio,4,,
    2027-01-09T04:00,A2,Typica,-20.1,-2.61,ratio,4,,
    2027-01-09T05:00,A2,Typica,-0.2,-0.03,ratio,3,2027-01-08,
    """)
}

test "a broken probe's last hour has its fault, though no measurement ends in it" with scenarios {
  with_tool(() => {
    write_file("plants", plants_header + "A1,Typica,11.5,58,20,28,6,6,upper,3\n")
    write_file("days", days_header + five_sunny_days)
    result = run_command("plants days")
    lines = result.stdout.lines()
    expect result.exit_code == 0 and lines.size == 1 + 5 * 24
    expect lines[1..4].join("\n") == """
      2027-01-08T06:00,A1,Typica,0.7,0.10,ratio,1,,
      2027-01-08T07:00,A1,Typica,56.2,7.30,ratio,1,,
      2027-01-08T08:00,A1,Typica,129.5,16.81,ratio,2,,
      """
    expect lines[4..].all(line => line.ends_with(":00,A1,Typica,,,,0,,upper_wire"))
  })
}

test "between measurements, a broken wire or heater is repeated, and faintness isn't"
    with scenarios {
  plant_rows = """
    sound,"Typica, 6"" pot",10,150,20,20,6,6,,
    dead,Typica,10,150,20,20,6,6,heater,8
    cut,Typica,10,90,20,20,6,6,lower,12
    far,Typica,10,150,20,20,30,30,,
    """

  expect_report(
    "",
    plant_rows,
    "2027-01-08,100,yes,yes",
    """
      hour,plant,variety,grams_per_hour,cm_per_hour,method,readings,zero_night,faults
      2027-01-08T06:00,sound,"Typica, 6"" pot",0.9,0.13,ratio,1,,
      2027-01-08T06:00,dead,Typica,0.7,0.10,ratio,1,,
      2027-01-08T06:00,cut,Typica,0.8,0.13,ratio,1,,
      2027-01-08T06:00,far,Typica,,,,0,,both_faint
      2027-01-08T07:00,sound,"Typica, 6"" pot",,,,0,,
      2027-01-08T07:00,dead,Typica,,,,0,,
      2027-01-08T07:00,cut,Typica,52.2,7.80,ratio,1,,
      2027-01-08T07:00,far,Typica,,,,0,,
      2027-01-08T08:00,sound,"Typica, 6"" pot",83.0,12.40,ratio,1,,
      2027-01-08T08:00,dead,Typica,82.5,12.31,ratio,1,,
      2027-01-08T08:00,cut,Typica,,,,0,,
      2027-01-08T08:00,far,Typica,,,,0,,both_faint
      2027-01-08T09:00,sound,"Typica, 6"" pot",,,,0,,
      2027-01-08T09:00,dead,Typica,,,,0,,
      2027-01-08T09:00,cut,Typica,96.5,14.41,ratio,1,,
      2027-01-08T09:00,far,Typica,,,,0,,
      2027-01-08T10:00,sound,"Typica, 6"" pot",,,,0,,
      2027-01-08T10:00,dead,Typica,,,,0,,
      2027-01-08T10:00,cut,Typica,124.4,18.57,ratio,1,,
      2027-01-08T10:00,far,Typica,,,,0,,
      2027-01-08T11:00,sound,"Typica, 6"" pot",129.7,19.37,ratio,1,,
      2027-01-08T11:00,dead,Typica,130.1,19.41,ratio,1,,
      2027-01-08T11:00,cut,Typica,,,,0,,
      2027-01-08T11:00,far,Typica,,,,0,,both_faint
      2027-01-08T12:00,sound,"Typica, 6"" pot",,,,0,,
      2027-01-08T12:00,dead,Typica,,,,0,,
      2027-01-08T12:00,cut,Typica,133.6,19.94,ratio,1,,
      2027-01-08T12:00,far,Typica,,,,0,,
      2027-01-08T13:00,sound,"Typica, 6"" pot",123.4,18.43,ratio,1,,
      2027-01-08T13:00,dead,Typica,123.0,18.35,ratio,1,,
      2027-01-08T13:00,cut,Typica,122.5,18.29,ratio,1,,
      2027-01-08T13:00,far,Typica,,,,0,,both_faint
      2027-01-08T14:00,sound,"Typica, 6"" pot",,,,0,,
      2027-01-08T14:00,dead,Typica,,,,0,,
      2027-01-08T14:00,cut,Typica,,,,0,,
      2027-01-08T14:00,far,Typica,,,,0,,
      2027-01-08T15:00,sound,"Typica, 6"" pot",,,,0,,
      2027-01-08T15:00,dead,Typica,,,,0,,
      2027-01-08T15:00,cut,Typica,91.4,13.64,ratio,1,,
      2027-01-08T15:00,far,Typica,,,,0,,
      2027-01-08T16:00,sound,"Typica, 6"" pot",63.9,9.54,ratio,1,,
      2027-01-08T16:00,dead,Typica,,,,0,,heater_wire
      2027-01-08T16:00,cut,Typica,46.6,6.96,ratio,1,,
      2027-01-08T16:00,far,Typica,,,,0,,both_faint
      2027-01-08T17:00,sound,"Typica, 6"" pot",,,,0,,
      2027-01-08T17:00,dead,Typica,,,,0,,heater_wire
      2027-01-08T17:00,cut,Typica,,,,0,,
      2027-01-08T17:00,far,Typica,,,,0,,
      2027-01-08T18:00,sound,"Typica, 6"" pot",0.1,0.01,ratio,1,,
      2027-01-08T18:00,dead,Typica,,,,0,,heater_wire
      2027-01-08T18:00,cut,Typica,,,,0,,lower_wire
      2027-01-08T18:00,far,Typica,,,,0,,both_faint
      2027-01-08T19:00,sound,"Typica, 6"" pot",,,,0,,
      2027-01-08T19:00,dead,Typica,,,,0,,heater_wire
      2027-01-08T19:00,cut,Typica,,,,0,,lower_wire
      2027-01-08T19:00,far,Typica,,,,0,,
      2027-01-08T20:00,sound,"Typica, 6"" pot",,,,0,,
      2027-01-08T20:00,dead,Typica,,,,0,,heater_wire
      2027-01-08T20:00,cut,Typica,,,,0,,lower_wire
      2027-01-08T20:00,far,Typica,,,,0,,
      2027-01-08T21:00,sound,"Typica, 6"" pot",0.0,0.00,ratio,1,,
      2027-01-08T21:00,dead,Typica,,,,0,,heater_wire
      2027-01-08T21:00,cut,Typica,,,,0,,lower_wire
      2027-01-08T21:00,far,Typica,,,,0,,both_faint
      2027-01-08T22:00,sound,"Typica, 6"" pot",,,,0,,
      2027-01-08T22:00,dead,Typica,,,,0,,heater_wire
      2027-01-08T22:00,cut,Typica,,,,0,,lower_wire
      2027-01-08T22:00,far,Typica,,,,0,,
      2027-01-08T23:00,sound,"Typica, 6"" pot",0.2,0.02,ratio,1,,
      2027-01-08T23:00,dead,Typica,,,,0,,heater_wire
      2027-01-08T23:00,cut,Typica,,,,0,,lower_wire
      2027-01-08T23:00,far,Typica,,,,0,,both_faint
      2027-01-09T00:00,sound,"Typica, 6"" pot",,,,0,,
      2027-01-09T00:00,dead,Typica,,,,0,,heater_wire
      2027-01-09T00:00,cut,Typica,,,,0,,lower_wire
      2027-01-09T00:00,far,Typica,,,,0,,
      2027-01-09T01:00,sound,"Typica, 6"" pot",,,,0,,
      2027-01-09T01:00,dead,Typica,,,,0,,heater_wire
      2027-01-09T01:00,cut,Typica,,,,0,,lower_wire
      2027-01-09T01:00,far,Typica,,,,0,,
      2027-01-09T02:00,sound,"Typica, 6"" pot",0.0,-0.01,ratio,1,,
      2027-01-09T02:00,dead,Typica,,,,0,,heater_wire
      2027-01-09T02:00,cut,Typica,,,,0,,lower_wire
      2027-01-09T02:00,far,Typica,,,,0,,both_faint
      2027-01-09T03:00,sound,"Typica, 6"" pot",,,,0,,
      2027-01-09T03:00,dead,Typica,,,,0,,heater_wire
      2027-01-09T03:00,cut,Typica,,,,0,,lower_wire
      2027-01-09T03:00,far,Typica,,,,0,,
      2027-01-09T04:00,sound,"Typica, 6"" pot",-0.2,-0.02,ratio,1,,
      2027-01-09T04:00,dead,Typica,,,,0,,heater_wire
      2027-01-09T04:00,cut,Typica,,,,0,,lower_wire
      2027-01-09T04:00,far,Typica,,,,0,,both_faint
      2027-01-09T05:00,sound,"Typica, 6"" pot",,,,0,2027-01-08,
      2027-01-09T05:00,dead,Typica,,,,0,,heater_wire
      2027-01-09T05:00,cut,Typica,,,,0,,lower_wire
      2027-01-09T05:00,far,Typica,,,,0,,
      """,
  )
}

test "a stem with no cooling time still rests, and the hours run into a new year" with scenarios {
  plant_rows = """
    C1,Robusta,16,0,20,70,6.2,5.9,,
    """

  day_rows = """
    2027-12-31,100,no,no
    """

  expect_report("", plant_rows, day_rows, """
    hour,plant,variety,grams_per_hour,cm_per_hour,method,readings,zero_night,faults
    2027-12-31T06:00,C1,Robusta,86.0,8.02,ratio,6,,
    2027-12-31T07:00,C1,Robusta,277.0,25.85,ratio,5,,
    2027-12-31T08:00,C1,Robusta,412.5,38.48,ratio+peak,6,,
    2027-12-31T09:00,C1,Robusta,532.6,49.69,peak,5,,
    2027-12-31T10:00,C1,Robusta,631.9,58.96,peak,6,,
    2027-12-31T11:00,C1,Robusta,683.3,63.75,peak,5,,
    2027-12-31T12:00,C1,Robusta,684.6,63.87,peak,5,,
    2027-12-31T13:00,C1,Robusta,635.4,59.28,peak,6,,
    2027-12-31T14:00,C1,Robusta,538.8,50.27,peak,5,,
    2027-12-31T15:00,C1,Robusta,420.8,39.26,ratio+peak,6,,
    2027-12-31T16:00,C1,Robusta,287.6,26.83,ratio,5,,
    2027-12-31T17:00,C1,Robusta,95.0,8.87,ratio,6,,
    2027-12-31T18:00,C1,Robusta,53.3,4.97,ratio,5,,
    2027-12-31T19:00,C1,Robusta,52.7,4.92,ratio,6,,
    2027-12-31T20:00,C1,Robusta,52.7,4.92,ratio,5,,
    2027-12-31T21:00,C1,Robusta,53.0,4.95,ratio,6,,
    2027-12-31T22:00,C1,Robusta,52.7,4.92,ratio,5,,
    2027-12-31T23:00,C1,Robusta,53.3,4.97,ratio,5,,
    2028-01-01T00:00,C1,Robusta,53.0,4.94,ratio,6,,
    2028-01-01T01:00,C1,Robusta,52.7,4.92,ratio,5,,
    2028-01-01T02:00,C1,Robusta,53.0,4.95,ratio,6,,
    2028-01-01T03:00,C1,Robusta,52.8,4.93,ratio,5,,
    2028-01-01T04:00,C1,Robusta,53.3,4.97,ratio,6,,
    2028-01-01T05:00,C1,Robusta,52.7,4.92,ratio,5,,
    """)
}

// Only the upper needle of `tilted` is out of place.
test "before a zero, a crooked upper needle can give lower_faint" with scenarios {
  plant_rows = """
    up,Typica,10,15,20,12,30,6,,
    tilted,Typica,11.5,15,12,70,7,6,,
    far,Typica,10,15,20,20,6,9,,
    """

  day_rows = """
    2027-01-08,100,yes,yes
    """

  expect_report("", plant_rows, day_rows, """
    hour,plant,variety,grams_per_hour,cm_per_hour,method,readings,zero_night,faults
    2027-01-08T06:00,up,Typica,,,,0,,upper_faint
    2027-01-08T06:00,tilted,Typica,44.3,5.75,ratio,4,,
    2027-01-08T06:00,far,Typica,77.4,11.56,ratio,4,,
    2027-01-08T07:00,up,Typica,,,,0,,upper_faint
    2027-01-08T07:00,tilted,Typica,201.6,26.16,ratio,4,,
    2027-01-08T07:00,far,Typica,122.2,18.24,ratio,4,,
    2027-01-08T08:00,up,Typica,,,,0,,upper_faint
    2027-01-08T08:00,tilted,Typica,320.5,41.60,ratio,3,,lower_faint
    2027-01-08T08:00,far,Typica,162.2,24.22,ratio,4,,
    2027-01-08T09:00,up,Typica,,,,0,,upper_faint
    2027-01-08T09:00,tilted,Typica,245.7,31.90,peak,3,,
    2027-01-08T09:00,far,Typica,190.6,28.46,ratio,3,,
    2027-01-08T10:00,up,Typica,,,,0,,upper_faint
    2027-01-08T10:00,tilted,Typica,314.8,40.87,peak,4,,
    2027-01-08T10:00,far,Typica,212.3,31.70,ratio,4,,
    2027-01-08T11:00,up,Typica,,,,0,,upper_faint
    2027-01-08T11:00,tilted,Typica,353.5,45.88,peak,4,,
    2027-01-08T11:00,far,Typica,223.9,33.43,ratio,4,,
    2027-01-08T12:00,up,Typica,,,,0,,upper_faint
    2027-01-08T12:00,tilted,Typica,353.2,45.85,peak,4,,
    2027-01-08T12:00,far,Typica,223.7,33.40,ratio,4,,
    2027-01-08T13:00,up,Typica,,,,0,,upper_faint
    2027-01-08T13:00,tilted,Typica,321.0,41.67,peak,3,,
    2027-01-08T13:00,far,Typica,213.0,31.79,ratio,3,,
    2027-01-08T14:00,up,Typica,,,,0,,upper_faint
    2027-01-08T14:00,tilted,Typica,253.6,32.92,peak,4,,
    2027-01-08T14:00,far,Typica,193.4,28.87,ratio,4,,
    2027-01-08T15:00,up,Typica,,,,0,,upper_faint
    2027-01-08T15:00,tilted,Typica,319.9,41.53,ratio,3,,lower_faint
    2027-01-08T15:00,far,Typica,160.9,24.02,ratio,4,,
    2027-01-08T16:00,up,Typica,,,,0,,upper_faint
    2027-01-08T16:00,tilted,Typica,194.8,25.29,ratio,4,,
    2027-01-08T16:00,far,Typica,120.5,17.99,ratio,4,,
    2027-01-08T17:00,up,Typica,,,,0,,upper_faint
    2027-01-08T17:00,tilted,Typica,58.9,7.64,ratio,3,,
    2027-01-08T17:00,far,Typica,81.1,12.11,ratio,3,,
    2027-01-08T18:00,up,Typica,,,,0,,upper_faint
    2027-01-08T18:00,tilted,Typica,-19.4,-2.52,ratio,4,,
    2027-01-08T18:00,far,Typica,58.4,8.72,ratio,4,,
    2027-01-08T19:00,up,Typica,,,,0,,upper_faint
    2027-01-08T19:00,tilted,Typica,-19.3,-2.50,ratio,4,,
    2027-01-08T19:00,far,Typica,58.5,8.73,ratio,4,,
    2027-01-08T20:00,up,Typica,,,,0,,upper_faint
    2027-01-08T20:00,tilted,Typica,-19.5,-2.54,ratio,4,,
    2027-01-08T20:00,far,Typica,58.5,8.73,ratio,4,,
    2027-01-08T21:00,up,Typica,,,,0,,upper_faint
    2027-01-08T21:00,tilted,Typica,-19.6,-2.54,ratio,3,,
    2027-01-08T21:00,far,Typica,59.0,8.81,ratio,3,,
    2027-01-08T22:00,up,Typica,,,,0,,upper_faint
    2027-01-08T22:00,tilted,Typica,-19.7,-2.56,ratio,4,,
    2027-01-08T22:00,far,Typica,58.3,8.70,ratio,4,,
    2027-01-08T23:00,up,Typica,,,,0,,upper_faint
    2027-01-08T23:00,tilted,Typica,-19.6,-2.54,ratio,4,,
    2027-01-08T23:00,far,Typica,58.6,8.75,ratio,4,,
    2027-01-09T00:00,up,Typica,,,,0,,upper_faint
    2027-01-09T00:00,tilted,Typica,-19.1,-2.48,ratio,4,,
    2027-01-09T00:00,far,Typica,58.4,8.73,ratio,4,,
    2027-01-09T01:00,up,Typica,,,,0,,upper_faint
    2027-01-09T01:00,tilted,Typica,-19.2,-2.49,ratio,3,,
    2027-01-09T01:00,far,Typica,58.5,8.73,ratio,3,,
    2027-01-09T02:00,up,Typica,,,,0,,upper_faint
    2027-01-09T02:00,tilted,Typica,-19.2,-2.50,ratio,4,,
    2027-01-09T02:00,far,Typica,58.6,8.75,ratio,4,,
    2027-01-09T03:00,up,Typica,,,,0,,upper_faint
    2027-01-09T03:00,tilted,Typica,-19.4,-2.52,ratio,4,,
    2027-01-09T03:00,far,Typica,58.2,8.69,ratio,4,,
    2027-01-09T04:00,up,Typica,,,,0,,upper_faint
    2027-01-09T04:00,tilted,Typica,-19.6,-2.54,ratio,4,,
    2027-01-09T04:00,far,Typica,58.5,8.73,ratio,4,,
    2027-01-09T05:00,up,Typica,,,,0,,upper_faint
    2027-01-09T05:00,tilted,Typica,-0.2,-0.02,ratio,3,2027-01-08,
    2027-01-09T05:00,far,Typica,,,,0,,too_crooked
    """)
}
