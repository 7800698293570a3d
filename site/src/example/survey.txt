Members' purchase prices, 2018 = 100
2017-Q1;104,3
2017-Q2;104,2
2017-Q3;103,3
2017-Q4;102,0
2018-Q1;100,9
2018-Q2;100,4
2018-Q3;99,6
2018-Q4;99,0
2019-Q1;98,9
2019-Q2;98,6
2019-Q3;98,8
2019-Q4;99,2
2020-Q1;99,0
2020-Q2;98,8
2020-Q3;99,2
2020-Q4;98,8
2021-Q1;99,3
2021-Q2;100,2
2021-Q3;100,4
2021-Q4;101,4
