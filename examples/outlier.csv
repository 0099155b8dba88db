# A second-order reaction, with one reading that was copied down wrongly.
time (s),[NO₂] (mol/L),uncertainty
0,0.0100,0.0003
50,0.0079,0.0002
100,0.0065,0.0002
150,0.0045,0.0002
200,0.0048,0.0002
300,0.0038,0.0001
400,0.0031,0.0001
