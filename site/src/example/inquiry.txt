Annex C: delivered prices, 2001 = 100
Q1 2001  99.5
Q2 2001  99.4
Q3 2001  100.2
Q4 2001  100.9
Q1 2002  101.6
Q2 2002  102.3
Q3 2002  102.4
Q4 2002  102.4
Q1 2003  103.1
Q2 2003  103.7
Q3 2003  104.2
Q4 2003  104.3
