// What `--zero-night` does to each report. The nights that it refuses are in refusals.tests.
import server/scenarios
import ../main { expect_report }

const trial_plants = """
  A1,Typica,11.5,59,8,10,6.7,5.6,,
  A2,Typica,12,15,20,28,5.5,6.4,,
  C1,Robusta,16,90,20,70,6.2,5.9,,
  """

const trial_days = """
  2027-01-08,80,yes,yes
  2027-01-09,100,no,yes
  2027-01-10,80,yes,yes
  2027-01-11,80,yes,yes
  2027-01-12,80,yes,yes
  """

const troubled_plants = """
  bent,Typica,10,15,20,20,6.5,5.7,,
  far,Typica,10,15,20,20,6,9,,
  cut,Typica,10,15,20,20,6.5,6,lower,30
  late,Geisha,8,20,12,18,5.6,6.3,heater,60
  g2,Geisha,7,20,12,17,6.1,6.2,,
  """

test "with no night chosen, each still night replaces the zero" with scenarios {
  expect_report("--by day", trial_plants, trial_days, """
    day,plant,variety,litres,method,hours_read,hours_filled,zero_night,faults
    2027-01-08,A1,Typica,0.480,ratio,24,0,2027-01-08,
    2027-01-08,A2,Typica,1.365,ratio,24,0,2027-01-08,
    2027-01-08,C1,Robusta,4.506,ratio+peak,16,8,2027-01-08,
    2027-01-09,A1,Typica,0.645,ratio,24,0,2027-01-08,
    2027-01-09,A2,Typica,1.840,ratio,24,0,2027-01-08,
    2027-01-09,C1,Robusta,6.113,ratio+peak,16,8,2027-01-08,
    2027-01-10,A1,Typica,0.484,ratio,24,0,2027-01-08,
    2027-01-10,A2,Typica,1.365,ratio,24,0,2027-01-08,
    2027-01-10,C1,Robusta,4.554,ratio+peak,16,8,2027-01-08,
    2027-01-11,A1,Typica,0.476,ratio,24,0,2027-01-10,
    2027-01-11,A2,Typica,1.369,ratio,24,0,2027-01-10,
    2027-01-11,C1,Robusta,4.556,ratio+peak,16,8,2027-01-10,
    2027-01-12,A1,Typica,0.464,ratio,24,0,2027-01-11,
    2027-01-12,A2,Typica,1.366,ratio,24,0,2027-01-11,
    2027-01-12,C1,Robusta,4.527,ratio+peak,16,8,2027-01-11,
    """)
}

test "by day, the chosen night's zero applies to the whole run" with scenarios {
  expect_report("--by day --zero-night 2027-01-10", trial_plants, trial_days, """
    day,plant,variety,litres,method,hours_read,hours_filled,zero_night,faults
    2027-01-08,A1,Typica,0.473,ratio,24,0,2027-01-10,
    2027-01-08,A2,Typica,1.367,ratio,24,0,2027-01-10,
    2027-01-08,C1,Robusta,4.498,ratio+peak,16,8,2027-01-10,
    2027-01-09,A1,Typica,0.638,ratio,24,0,2027-01-10,
    2027-01-09,A2,Typica,1.843,ratio,24,0,2027-01-10,
    2027-01-09,C1,Robusta,6.109,ratio+peak,16,8,2027-01-10,
    2027-01-10,A1,Typica,0.478,ratio,24,0,2027-01-10,
    2027-01-10,A2,Typica,1.367,ratio,24,0,2027-01-10,
    2027-01-10,C1,Robusta,4.549,ratio+peak,16,8,2027-01-10,
    2027-01-11,A1,Typica,0.476,ratio,24,0,2027-01-10,
    2027-01-11,A2,Typica,1.369,ratio,24,0,2027-01-10,
    2027-01-11,C1,Robusta,4.556,ratio+peak,16,8,2027-01-10,
    2027-01-12,A1,Typica,0.471,ratio,24,0,2027-01-10,
    2027-01-12,A2,Typica,1.366,ratio,24,0,2027-01-10,
    2027-01-12,C1,Robusta,4.533,ratio+peak,16,8,2027-01-10,
    """)
}

test "by day, a probe that broke before the chosen night has no zero" with scenarios {
  day_rows = """
    2027-01-08,90,yes,yes
    2027-01-09,70,yes,yes
    2027-01-10,80,yes,no
    """

  expect_report("--by day --zero-night 2027-01-09 --seed 7", troubled_plants, day_rows, """
    day,plant,variety,litres,method,hours_read,hours_filled,zero_night,faults
    2027-01-08,bent,Typica,0.915,ratio,24,0,2027-01-09,
    2027-01-08,far,Typica,,,0,0,,too_crooked
    2027-01-08,cut,Typica,0.762,ratio,24,0,,
    2027-01-08,late,Geisha,0.653,ratio,24,0,2027-01-09,
    2027-01-08,g2,Geisha,0.543,ratio,24,0,2027-01-09,
    2027-01-09,bent,Typica,0.711,ratio,24,0,2027-01-09,
    2027-01-09,far,Typica,,,0,0,,too_crooked
    2027-01-09,cut,Typica,,,6,0,,lower_wire
    2027-01-09,late,Geisha,0.517,ratio,24,0,2027-01-09,
    2027-01-09,g2,Geisha,0.424,ratio,24,0,2027-01-09,
    2027-01-10,bent,Typica,0.861,ratio,24,0,2027-01-09,
    2027-01-10,far,Typica,,,0,0,,too_crooked
    2027-01-10,cut,Typica,,,0,0,,lower_wire
    2027-01-10,late,Geisha,,,12,0,2027-01-09,heater_wire
    2027-01-10,g2,Geisha,0.513,ratio,24,0,2027-01-09,
    """)
}

test "by variety, a probe that missed the chosen night is unzeroed" with scenarios {
  day_rows = """
    2027-01-08,90,yes,yes
    2027-01-09,70,no,no
    2027-01-10,80,yes,yes
    """

  expect_report("--by variety --zero-night 2027-01-10", troubled_plants, day_rows, """
    day,variety,mean_litres,standard_error,method,plants,unzeroed,left_out
    2027-01-08,Typica,0.839,0.077,ratio,2,1,1
    2027-01-08,Geisha,0.703,0.160,ratio,2,1,0
    2027-01-09,Typica,0.841,,ratio,1,0,2
    2027-01-09,Geisha,0.658,0.158,ratio,2,1,0
    2027-01-10,Typica,0.814,,ratio,1,0,2
    2027-01-10,Geisha,0.484,,ratio,1,0,1
    """)
}

test "by hour, a probe is straight until the chosen night ends" with scenarios {
  day_rows = """
    2027-01-08,100,yes,yes
    2027-01-09,60,yes,yes
    2027-01-10,90,yes,yes
    """

  expect_report("--zero-night 2027-01-09", "A2,Typica,11.5,15,20,28,6.7,5.6,,", day_rows, """
    hour,plant,variety,grams_per_hour,cm_per_hour,method,readings,zero_night,faults
    2027-01-08T06:00,A2,Typica,3.8,0.50,ratio,4,,
    2027-01-08T07:00,A2,Typica,62.7,8.14,ratio,4,,
    2027-01-08T08:00,A2,Typica,116.0,15.06,ratio,4,,
    2027-01-08T09:00,A2,Typica,154.1,20.00,ratio,3,,
    2027-01-08T10:00,A2,Typica,181.2,23.52,ratio,4,,
    2027-01-08T11:00,A2,Typica,197.3,25.61,ratio,4,,
    2027-01-08T12:00,A2,Typica,197.0,25.57,ratio,4,,
    2027-01-08T13:00,A2,Typica,183.6,23.83,ratio,3,,
    2027-01-08T14:00,A2,Typica,157.6,20.46,ratio,4,,
    2027-01-08T15:00,A2,Typica,114.4,14.85,ratio,4,,
    2027-01-08T16:00,A2,Typica,61.6,7.99,ratio,4,,
    2027-01-08T17:00,A2,Typica,9.5,1.24,ratio,3,,
    2027-01-08T18:00,A2,Typica,-20.4,-2.65,ratio,4,,
    2027-01-08T19:00,A2,Typica,-20.5,-2.66,ratio,4,,
    2027-01-08T20:00,A2,Typica,-20.1,-2.61,ratio,4,,
    2027-01-08T21:00,A2,Typica,-20.2,-2.62,ratio,3,,
    2027-01-08T22:00,A2,Typica,-20.6,-2.68,ratio,4,,
    2027-01-08T23:00,A2,Typica,-20.4,-2.65,ratio,4,,
    2027-01-09T00:00,A2,Typica,-20.2,-2.63,ratio,4,,
    2027-01-09T01:00,A2,Typica,-20.4,-2.65,ratio,3,,
    2027-01-09T02:00,A2,Typica,-20.6,-2.67,ratio,4,,
    2027-01-09T03:00,A2,Typica,-20.4,-2.65,ratio,4,,
    2027-01-09T04:00,A2,Typica,-20.1,-2.61,ratio,4,,
    2027-01-09T05:00,A2,Typica,-20.6,-2.67,ratio,3,,
    2027-01-09T06:00,A2,Typica,-6.0,-0.77,ratio,4,,
    2027-01-09T07:00,A2,Typica,30.0,3.89,ratio,4,,
    2027-01-09T08:00,A2,Typica,61.4,7.97,ratio,4,,
    2027-01-09T09:00,A2,Typica,84.3,10.95,ratio,3,,
    2027-01-09T10:00,A2,Typica,100.7,13.07,ratio,4,,
    2027-01-09T11:00,A2,Typica,110.7,14.37,ratio,4,,
    2027-01-09T12:00,A2,Typica,110.4,14.33,ratio,4,,
    2027-01-09T13:00,A2,Typica,102.2,13.27,ratio,3,,
    2027-01-09T14:00,A2,Typica,86.5,11.23,ratio,4,,
    2027-01-09T15:00,A2,Typica,60.9,7.90,ratio,4,,
    2027-01-09T16:00,A2,Typica,28.4,3.69,ratio,4,,
    2027-01-09T17:00,A2,Typica,-2.3,-0.30,ratio,3,,
    2027-01-09T18:00,A2,Typica,-20.2,-2.63,ratio,4,,
    2027-01-09T19:00,A2,Typica,-20.5,-2.66,ratio,4,,
    2027-01-09T20:00,A2,Typica,-20.3,-2.63,ratio,4,,
    2027-01-09T21:00,A2,Typica,-20.5,-2.66,ratio,3,,
    2027-01-09T22:00,A2,Typica,-20.1,-2.61,ratio,4,,
    2027-01-09T23:00,A2,Typica,-20.6,-2.67,ratio,4,,
    2027-01-10T00:00,A2,Typica,-20.7,-2.69,ratio,4,,
    2027-01-10T01:00,A2,Typica,-20.7,-2.69,ratio,3,,
    2027-01-10T02:00,A2,Typica,-20.4,-2.65,ratio,4,,
    2027-01-10T03:00,A2,Typica,-20.4,-2.64,ratio,4,,
    2027-01-10T04:00,A2,Typica,-20.4,-2.64,ratio,4,,
    2027-01-10T05:00,A2,Typica,0.2,0.03,ratio,3,2027-01-09,
    2027-01-10T06:00,A2,Typica,21.2,2.75,ratio,4,2027-01-09,
    2027-01-10T07:00,A2,Typica,73.2,9.50,ratio,4,2027-01-09,
    2027-01-10T08:00,A2,Typica,119.3,15.49,ratio,4,2027-01-09,
    2027-01-10T09:00,A2,Typica,152.3,19.77,ratio,3,2027-01-09,
    2027-01-10T10:00,A2,Typica,176.2,22.88,ratio,4,2027-01-09,
    2027-01-10T11:00,A2,Typica,190.7,24.75,ratio,4,2027-01-09,
    2027-01-10T12:00,A2,Typica,190.3,24.70,ratio,4,2027-01-09,
    2027-01-10T13:00,A2,Typica,178.9,23.23,ratio,3,2027-01-09,
    2027-01-10T14:00,A2,Typica,155.0,20.13,ratio,4,2027-01-09,
    2027-01-10T15:00,A2,Typica,118.1,15.33,ratio,4,2027-01-09,
    2027-01-10T16:00,A2,Typica,71.8,9.32,ratio,4,2027-01-09,
    2027-01-10T17:00,A2,Typica,26.4,3.43,ratio,3,2027-01-09,
    2027-01-10T18:00,A2,Typica,0.0,0.00,ratio,4,2027-01-09,
    2027-01-10T19:00,A2,Typica,0.3,0.04,ratio,4,2027-01-09,
    2027-01-10T20:00,A2,Typica,0.1,0.02,ratio,4,2027-01-09,
    2027-01-10T21:00,A2,Typica,0.2,0.02,ratio,3,2027-01-09,
    2027-01-10T22:00,A2,Typica,-0.1,-0.01,ratio,4,2027-01-09,
    2027-01-10T23:00,A2,Typica,0.2,0.02,ratio,4,2027-01-09,
    2027-01-11T00:00,A2,Typica,0.3,0.04,ratio,4,2027-01-09,
    2027-01-11T01:00,A2,Typica,0.0,0.00,ratio,3,2027-01-09,
    2027-01-11T02:00,A2,Typica,0.2,0.02,ratio,4,2027-01-09,
    2027-01-11T03:00,A2,Typica,0.5,0.06,ratio,4,2027-01-09,
    2027-01-11T04:00,A2,Typica,0.2,0.03,ratio,4,2027-01-09,
    2027-01-11T05:00,A2,Typica,0.2,0.03,ratio,3,2027-01-09,
    """)
}
