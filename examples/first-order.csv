# Hydrogen peroxide decomposing over an iodide catalyst.
time (s),[H₂O₂] (mol/L),uncertainty
0,0.88,0.04
60,0.70,0.03
120,0.58,0.03
180,0.44,0.02
240,0.37,0.02
300,0.28,0.02
420,0.19,0.015
540,0.115,0.015
