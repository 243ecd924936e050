// These tests run the real main on a simulated machine.
import server/scenarios { CommandResult, run_command, start_command, write_file }

const plants_header = "name,variety,sapwood_cm2,cooling_minutes,cap_joules,"
  + "noon_cm_per_hour,upper_mm,lower_mm,breaks,breaks_after_hours\n"

const two_plants = plants_header + "a,Typica,10,15,20,20,6,6,,\nb,Geisha,8,15,20,20,6,6,upper,1.5\n"
const one_day = "date,sun_percent,night_humid,night_windless\n2027-01-08,100,yes,yes\n"

fn with_tool(scene: fn()) {
  scenarios.run(main, autostart: false, files: [("plants", two_plants), ("days", one_day)], scene)
}

test "it prints each plant's flow and faults for each hour" with scenarios {
  with_tool(() => {
    result = run_command("plants days")
    lines = result.stdout.lines()
    expect result.exit_code == 0 and result.stderr == "" and lines.size == 1 + 2 * 24
    expect lines[..7].join("\n") == """
      hour,plant,variety,grams_per_hour,cm_per_hour,method,readings,zero_night,faults
      2027-01-08T06:00,a,Typica,14.5,2.17,ratio,4,,
      2027-01-08T06:00,b,Geisha,11.6,2.16,ratio,4,,
      2027-01-08T07:00,a,Typica,50.7,7.58,ratio,4,,
      2027-01-08T07:00,b,Geisha,33.6,6.26,ratio,2,,upper_wire
      2027-01-08T08:00,a,Typica,82.6,12.33,ratio,4,,
      2027-01-08T08:00,b,Geisha,,,,0,,upper_wire
      """
  })
}

test "a still night's zero is used, and named, from 05:00" with scenarios {
  with_tool(() => {
    write_file("plants", plants_header + "a,Typica,10,15,20,20,6.7,5.6,,\n")
    expect run_command("plants days").stdout.lines().last_items(2).join("\n") == """
      2027-01-09T04:00,a,Typica,-17.5,-2.61,ratio,4,,
      2027-01-09T05:00,a,Typica,-0.2,-0.03,ratio,3,2027-01-08,
      """
  })
}

test "the seed chooses the noise" with scenarios {
  with_tool(() => {
    expect run_command("plants days --seed 7") == run_command("plants days --seed 7")
    expect run_command("plants days --seed 7") != run_command("plants days --seed 8")
  })
}

fn refusal(message: Str) -> CommandResult {
  CommandResult { exit_code: 2, stderr: "sapflow: {message}\n" }
}

test "bad input is refused before anything is printed" with scenarios {
  with_tool(() => {
    expect run_command("plants x") == refusal("x: no such file or folder")
    write_file("bad", plants_header)
    expect run_command("bad days") == refusal("bad: there are no plants")
    write_file("bad", plants_header + "a,Typica,10,15,20,20,1,6,,\n")
    expect run_command("bad days") == refusal("bad: upper_mm: has to be from 3 to 100, on line 2")
    write_file("bad", plants_header + "a,Typica,10,15,20,20,6,6,,3\n")
    expect run_command("bad days") == refusal("bad: breaks_after_hours needs breaks, on line 2")
    write_file("bad", one_day + "2027-01-10,100,yes,yes\n")
    expect run_command("plants bad")
      == refusal("bad: the date 2027-01-10 isn't the day after the row above it")
  })
}

test "a reader that goes away ends the tool with 141" with scenarios {
  with_tool(() => {
    process = start_command("plants days")
    process.close_output()
    expect process.wait_for_exit(1m) == 141
  })
}
