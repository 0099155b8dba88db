# This run stopped too early to show the order of the reaction.
time (min),[ester] (mol/L),uncertainty
0,0.0500,3%
5,0.0431,3%
10,0.0392,3%
15,0.0340,3%
20,0.0306,3%
25,0.0268,3%
