# Oxygen from hydrogen peroxide, collected in a gas syringe. It stopped at 48.0 ± 0.5 mL.
time (s),V (mL),uncertainty
0,0.0,0.5
15,12.5,0.5
30,21.5,0.5
45,28.5,0.5
60,33.5,0.5
90,40.0,0.5
120,43.5,0.5
