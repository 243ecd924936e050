// Bad input ends the command with 2 and a message, and nothing else is printed.
import server/scenarios { CommandResult, run_command, write_file }
import ../helpers { weather_columns }
import ../main { days_header, five_sunny_days, one_day, plants_header, with_tool }

fn refusal(message: Str) -> CommandResult {
  CommandResult { exit_code: 2, stderr: "sapflow: {message}\n" }
}

fn line_break_refusal(file: Str, line: Int) -> CommandResult {
  refusal(
    "{file}: a cell has a line break or an unclosed quote, on line {line} "
      + "(write out the values in place of any ditto marks)"
  )
}

test "bad input is refused before anything is printed" with scenarios {
  with_tool(() => {
    expect run_command("plants x") == refusal("x: no such file or folder")
    write_file("bad", plants_header)
    expect run_command("bad days") == refusal("bad: there are no plants")
    write_file("bad", plants_header + "a,Typica,10,15,20,20,1,6,,\n")
    expect run_command("bad days") == refusal("bad: upper_mm: has to be from 3 to 100, on line 2")
    write_file("bad", plants_header + "A1,Typica,11.5,15,20,28,2.9,6,,\n")
    expect run_command("bad days") == refusal("bad: upper_mm: has to be from 3 to 100, on line 2")
    write_file("bad", plants_header + "a,Typica,10,15,20,20,6,6,,3\n")
    expect run_command("bad days") == refusal("bad: breaks_after_hours needs breaks, on line 2")
    write_file("bad", one_day + "2027-01-10,100,yes,yes\n")
    expect run_command("plants bad")
      == refusal("bad: the date 2027-01-10 isn't the day after the row above it")
  })
}

test "a no-break space doesn't make a second plant of the same name" with scenarios {
  with_tool(() => {
    write_file(
      "plants",
      plants_header + """
        A2,Typica,11.5,15,20,28,6,6,,
        A2\u{a0},Typica,11.5,15,20,28,6,6,,
        """,
    )

    result = run_command("plants days")
    expect result.exit_code == 2 and result.stdout == ""
    expect result.stderr.contains("plants: two plants are named") and result.stderr.contains("A2")
  })
}

test "ditto marks don't merge two plants into one" with scenarios {
  with_tool(() => {
    write_file(
      "plants",
      plants_header + """
        A1,Typica,11.5,15,20,28,6,6,,
        A2,",12,15,20,20,6,6,,
        A3,",16,15,20,70,6,6,,
        """,
    )

    expect run_command("plants days --by day") == line_break_refusal("plants", 3)
  })
}

test "ditto marks in an unused column don't lose the weather's last day" with scenarios {
  with_tool(() => {
    write_file(
      "days",
      """
        {weather_columns},notes
        2027-01-08,100,yes,yes,clear
        2027-01-09,100,yes,yes,"
        2027-01-10,100,yes,yes,"
        """,
    )

    expect run_command("plants days --by day") == line_break_refusal("days", 3)
  })
}

test "any other report is bad input" with scenarios {
  with_tool(() => {
    result = run_command("plants days --by {each("week", "Day", "d", "")}")
    expect result.exit_code == 2 and result.stdout == "" and result.stderr.contains("--by")
  })
}

test "a chosen night that isn't a date is bad input" with scenarios {
  date = each("2027-02-30", "2027-1-8", "2027-01-08T22:00", "tonight", "")
  with_tool(() => {
    result = run_command("plants days --by day --zero-night {date}")
    expect result.exit_code == 2 and result.stdout == "" and result.stderr.contains("--zero-night")
  })
}

// The last night ends on the 13th, but it's the 12th's.
test "a chosen night that has no row is bad input" with scenarios {
  date = each("2027-01-13", "2027-01-07", "2028-01-10", "9999-12-31")
  with_tool(() => {
    write_file("days", days_header + five_sunny_days)
    expect run_command("plants days --zero-night {date}")
      == refusal("--zero-night: the weather file has no row for {date}")
  })
}

test "a chosen night that isn't humid and windless is bad input" with scenarios {
  (marks, grouping) = (each("yes,no", "no,yes", "no,no"), each("hour", "day", "variety"))
  with_tool(() => {
    write_file("days", one_day + "2027-01-09,100,{marks}\n")
    expect run_command("plants days --by {grouping} --zero-night 2027-01-09")
      == refusal("--zero-night: the night of 2027-01-09 isn't marked both humid and windless")
  })
}
