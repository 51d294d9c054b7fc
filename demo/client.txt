1.234,50 €
2.500
87,10- €
12.50
0,125
n/a
