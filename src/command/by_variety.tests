// The report by variety: its means, and which plants count as one variety.
import server/scenarios
import ../main { demo_days, demo_plants, expect_report }

test "by variety, each day has the mean of the plants that have litres" with scenarios {
  expect_report("--by variety", demo_plants, demo_days, """
    day,variety,mean_litres,standard_error,method,plants,unzeroed,left_out
    2027-01-08,Typica,1.766,0.001,ratio,2,0,0
    2027-01-08,Geisha,0.765,0.056,ratio,2,0,0
    2027-01-08,Robusta,5.700,0.477,ratio+peak,2,0,0
    2027-01-09,Typica,0.735,0.001,ratio,2,0,0
    2027-01-09,Geisha,0.321,0.023,ratio,2,0,0
    2027-01-09,Robusta,2.364,0.196,ratio,2,0,0
    2027-01-10,Typica,1.713,0.001,ratio,2,0,0
    2027-01-10,Geisha,0.689,,ratio,1,0,1
    2027-01-10,Robusta,5.533,0.461,ratio+peak,2,0,0
    2027-01-11,Typica,1.389,0.002,ratio,2,0,0
    2027-01-11,Geisha,0.561,,ratio,1,0,1
    2027-01-11,Robusta,4.861,,ratio+peak,1,0,1
    """)
}

test "by variety, case counts, and a blank is a variety too" with scenarios {
  plant_rows = """
    g1,Geisha,7,15,12,18,5.8,6.1,,
    x1,,9,15,20,25,6,6,,
    t1,"Typica, tall",11,15,20,28,6,6,heater,30
    g2,Geisha,8,90,12,20,6,6,,
    g3,geisha,8,15,12,19,6,6,,
    g4,Geisha,6.5,15,12,17,6.2,6,,
    """

  day_rows = """
    2027-01-08,90,no,yes
    2027-01-09,70,yes,no
    """

  expect_report("--by variety", plant_rows, day_rows, """
    day,variety,mean_litres,standard_error,method,plants,unzeroed,left_out
    2027-01-08,Geisha,0.668,0.081,ratio,3,3,0
    2027-01-08,,1.124,,ratio,1,1,0
    2027-01-08,"Typica, tall",1.538,,ratio,1,1,0
    2027-01-08,geisha,0.760,,ratio,1,1,0
    2027-01-09,Geisha,0.513,0.068,ratio,3,3,0
    2027-01-09,,0.859,,ratio,1,1,0
    2027-01-09,"Typica, tall",,,,0,0,1
    2027-01-09,geisha,0.579,,ratio,1,1,0
    """)
}

test "by variety, neither a no-break space nor how an accent is stored splits one" with scenarios {
  plant_rows = """
    c1,Catua\u{ed},11.5,15,20,28,6,6,,
    t1,Typica,10,15,20,20,6,6,,
    c2,Catuai\u{301},12,15,20,26,6,6,,
    t2,Typica\u{a0},10,15,20,22,6,6,,
    c3,Catuai,11,15,20,27,6,6,,
    t3,typica,10,15,20,21,6,6,,
    """

  expect_report(
    "--by variety",
    plant_rows,
    "2027-01-08,100,yes,yes",
    """
      day,variety,mean_litres,standard_error,method,plants,unzeroed,left_out
      2027-01-08,Catua\u{ed},1.607,0.024,ratio,2,0,0
      2027-01-08,Typica,1.068,0.051,ratio,2,0,0
      2027-01-08,Catuai,1.510,,ratio,1,0,0
      2027-01-08,typica,1.068,,ratio,1,0,0
      """,
  )
}
