name,variety,sapwood_cm2,cooling_minutes,cap_joules,noon_cm_per_hour,upper_mm,lower_mm,breaks,breaks_after_hours
A1,Typica,11.5,15,20,28,6,6,,
A2,Typica,11.5,15,20,28,6.7,5.6,,
B1,Geisha,7.2,20,12,18,5.6,6.3,,
B2,Geisha,7.9,20,12,19,6,6.1,heater,52.5
C1,Robusta,16,15,20,70,6.2,5.9,,
C2,Robusta,14.8,15,20,64,5.8,6,upper,78.5
