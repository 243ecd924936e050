// The report by day: correcting earlier days, filling gaps, and which days have no litres.
import server/scenarios
import ../main { demo_days, demo_plants, expect_report, five_sunny_days }

test "by day, the first still night corrects the days before it" with scenarios {
  expect_report("--by day", demo_plants, demo_days, """
    day,plant,variety,litres,method,hours_read,hours_filled,zero_night,faults
    2027-01-08,A1,Typica,1.765,ratio,24,0,2027-01-09,
    2027-01-08,A2,Typica,1.767,ratio,24,0,2027-01-09,
    2027-01-08,B1,Geisha,0.709,ratio,24,0,2027-01-09,
    2027-01-08,B2,Geisha,0.820,ratio,24,0,2027-01-09,
    2027-01-08,C1,Robusta,6.177,ratio+peak,24,0,2027-01-09,
    2027-01-08,C2,Robusta,5.224,ratio+peak,24,0,2027-01-09,
    2027-01-09,A1,Typica,0.734,ratio,24,0,2027-01-09,
    2027-01-09,A2,Typica,0.736,ratio,24,0,2027-01-09,
    2027-01-09,B1,Geisha,0.298,ratio,24,0,2027-01-09,
    2027-01-09,B2,Geisha,0.345,ratio,24,0,2027-01-09,
    2027-01-09,C1,Robusta,2.560,ratio,24,0,2027-01-09,
    2027-01-09,C2,Robusta,2.167,ratio,24,0,2027-01-09,
    2027-01-10,A1,Typica,1.712,ratio,24,0,2027-01-09,
    2027-01-10,A2,Typica,1.713,ratio,24,0,2027-01-09,
    2027-01-10,B1,Geisha,0.689,ratio,24,0,2027-01-09,
    2027-01-10,B2,Geisha,,,5,0,2027-01-09,heater_wire
    2027-01-10,C1,Robusta,5.995,ratio+peak,24,0,2027-01-09,
    2027-01-10,C2,Robusta,5.072,ratio+peak,24,0,2027-01-09,
    2027-01-11,A1,Typica,1.387,ratio,24,0,2027-01-09,
    2027-01-11,A2,Typica,1.391,ratio,24,0,2027-01-09,
    2027-01-11,B1,Geisha,0.561,ratio,24,0,2027-01-09,
    2027-01-11,B2,Geisha,,,0,0,2027-01-09,heater_wire
    2027-01-11,C1,Robusta,4.861,ratio+peak,24,0,2027-01-09,
    2027-01-11,C2,Robusta,,,7,0,2027-01-09,upper_wire
    """)
}

test "by day, a probe that's too crooked or broken has no litres" with scenarios {
  plant_rows = """
    bent,Typica,10,15,20,36,6,7.5,,
    far,Typica,10,15,20,20,6,9,,
    early,Typica,10,15,20,20,6.5,6,lower,30
    late,Typica,10,15,20,20,6,6,heater,94.9
    """

  day_rows = """
    2027-01-08,100,no,no
    2027-01-09,80,yes,yes
    2027-01-10,60,yes,yes
    2027-01-11,90,no,yes
    """

  expect_report("--by day", plant_rows, day_rows, """
    day,plant,variety,litres,method,hours_read,hours_filled,zero_night,faults
    2027-01-08,bent,Typica,2.067,ratio,24,0,2027-01-09,
    2027-01-08,far,Typica,,,0,0,,too_crooked
    2027-01-08,early,Typica,1.002,ratio,24,0,,
    2027-01-08,late,Typica,1.141,ratio,24,0,2027-01-09,
    2027-01-09,bent,Typica,1.468,ratio,24,0,2027-01-09,
    2027-01-09,far,Typica,,,0,0,,too_crooked
    2027-01-09,early,Typica,,,6,0,,lower_wire
    2027-01-09,late,Typica,0.811,ratio,24,0,2027-01-09,
    2027-01-10,bent,Typica,1.102,ratio,24,0,2027-01-09,
    2027-01-10,far,Typica,,,0,0,,too_crooked
    2027-01-10,early,Typica,,,0,0,,lower_wire
    2027-01-10,late,Typica,0.607,ratio,24,0,2027-01-09,
    2027-01-11,bent,Typica,1.798,ratio,24,0,2027-01-10,
    2027-01-11,far,Typica,,,0,0,,too_crooked
    2027-01-11,early,Typica,,,0,0,,lower_wire
    2027-01-11,late,Typica,,,23,0,2027-01-10,heater_wire
    """)
}

test "by day, short gaps are filled and long ones aren't" with scenarios {
  plant_rows = """
    r150,Robusta,16,150,20,200,6,6,,
    t90,Typica,10,90,20,20,6.4,5.8,,
    t200,Typica,10,200,20,20,6,6,,
    t170,Typica,10,170,20,20,6,6,,
    cut,Typica,10,90,20,20,6,6,upper,45
    """

  day_rows = """
    2027-01-08,5,yes,yes
    2027-01-09,100,no,no
    """

  expect_report("--by day --seed 7", plant_rows, day_rows, """
    day,plant,variety,litres,method,hours_read,hours_filled,zero_night,faults
    2027-01-08,r150,Robusta,1.012,ratio+peak,10,14,2027-01-08,
    2027-01-08,t90,Typica,0.055,ratio,16,8,2027-01-08,
    2027-01-08,t200,Typica,,,8,10,2027-01-08,
    2027-01-08,t170,Typica,0.069,ratio,9,15,2027-01-08,
    2027-01-08,cut,Typica,0.054,ratio,16,8,2027-01-08,
    2027-01-09,r150,Robusta,18.323,ratio+peak,10,14,2027-01-08,
    2027-01-09,t90,Typica,1.144,ratio,16,8,2027-01-08,
    2027-01-09,t200,Typica,,,7,11,2027-01-08,
    2027-01-09,t170,Typica,1.201,ratio,8,16,2027-01-08,
    2027-01-09,cut,Typica,,,14,7,2027-01-08,upper_wire
    """)
}

test "by day, an hour after a wire was found broken isn't filled" with scenarios {
  expect_report("--by day", "A1,Typica,11.5,58,20,28,6,6,upper,118.5", five_sunny_days, """
    day,plant,variety,litres,method,hours_read,hours_filled,zero_night,faults
    2027-01-08,A1,Typica,1.533,ratio,24,0,2027-01-08,
    2027-01-09,A1,Typica,1.674,ratio,24,0,2027-01-08,
    2027-01-10,A1,Typica,1.661,ratio,24,0,2027-01-09,
    2027-01-11,A1,Typica,1.666,ratio,24,0,2027-01-10,
    2027-01-12,A1,Typica,,,23,0,2027-01-11,upper_wire
    """)
}

test "by day, only a measurement that's wholly from 22:00 to 05:00 gives a zero" with scenarios {
  plant_rows = """
    at_2200,Typica,10,958,20,20,6,6,,
    before_2200,Typica,10,957,20,20,6,6,,
    midnight,Typica,10,1078,20,20,6,6,,
    once,Typica,10,2000,20,20,6,6,,
    dusk,Typica,10,718,20,20,6,6,,
    before_0500,Typica,10,1376,20,20,6,6,,
    past_0500,Typica,10,1376,20,20,6,6,,
    """

  day_rows = """
    2027-01-08,100,yes,yes
    """

  expect_report("--by day", plant_rows, day_rows, """
    day,plant,variety,litres,method,hours_read,hours_filled,zero_night,faults
    2027-01-08,at_2200,Typica,,,2,0,2027-01-08,
    2027-01-08,before_2200,Typica,,,2,0,,
    2027-01-08,midnight,Typica,,,2,0,2027-01-08,
    2027-01-08,once,Typica,,,1,0,,
    2027-01-08,dusk,Typica,,,2,0,,
    2027-01-08,before_0500,Typica,,,2,1,2027-01-08,
    2027-01-08,past_0500,Typica,,,2,0,,
    """)
}

test "by day, weak pulses give no litres, and a probe with no zero can give negative ones"
    with scenarios {
  plant_rows = """
    one_joule,Typica,10,15,1,20,6,6,,
    four_joules,Typica,10,15,4,20,6,6,,
    resting,Typica,10,15,20,0,6.7,5.6,lower,60
    never_wired,Typica,10,15,20,20,6,6,upper,
    """

  day_rows = """
    2028-02-28,100,no,yes
    2028-02-29,60,yes,no
    2028-03-01,80,yes,yes
    """

  expect_report("--by day", plant_rows, day_rows, """
    day,plant,variety,litres,method,hours_read,hours_filled,zero_night,faults
    2028-02-28,one_joule,Typica,,,0,0,,both_faint
    2028-02-28,four_joules,Typica,,,0,0,,both_faint too_crooked
    2028-02-28,resting,Typica,-0.423,ratio,24,0,,
    2028-02-28,never_wired,Typica,,,0,0,,upper_wire
    2028-02-29,one_joule,Typica,,,0,0,,both_faint
    2028-02-29,four_joules,Typica,,,0,0,,both_faint too_crooked
    2028-02-29,resting,Typica,-0.424,ratio,24,0,,
    2028-02-29,never_wired,Typica,,,0,0,,upper_wire
    2028-03-01,one_joule,Typica,,,0,0,,both_faint
    2028-03-01,four_joules,Typica,,,0,0,,both_faint too_crooked
    2028-03-01,resting,Typica,,,12,0,,lower_wire
    2028-03-01,never_wired,Typica,,,0,0,,upper_wire
    """)
}
