Ready-mixed concrete, 2005 = 100
2005 Q1  97.7
2005 Q2  98.7
2005 Q3  101.0
2005 Q4  102.5
2006 Q1  105.1
2006 Q2  106.9
2006 Q3  109.3
2006 Q4  111.4
2007 Q1  114.0
2007 Q2  117.1
2007 Q3  120.4
2007 Q4  123.3
2008 Q1  126.9
2008 Q2  129.2
2008 Q3  132.5
2008 Q4  134.1
2009 Q1  135.5
2009 Q2  135.7
2009 Q3  134.1
2009 Q4  132.1
2010 Q1  131.3
2010 Q2  130.2
2010 Q3  130.6
2010 Q4  130.1
2011 Q1  131.6
2011 Q2  133.0
2011 Q3  134.6
2011 Q4  136.4
