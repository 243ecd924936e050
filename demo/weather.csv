date,sun_percent,night_humid,night_windless
2027-01-08,100,no,yes
2027-01-09,45,yes,yes
2027-01-10,100,yes,no
2027-01-11,85,yes,yes
