Producer prices, 2010 = 100
Year  Jan   Feb   Mar   Apr   May   Jun   Jul   Aug   Sep   Oct   Nov   Dec
2010  101.2 100.9 100.5 100.7 100.6 99.5  99.3  99.9  99.8  99.2  99.4  99.0
2011  99.7  99.5  100.0 99.9  100.5 100.5 101.1 100.8 100.9 101.6 102.1 102.0
2012  101.9 102.0 101.9 101.3 102.0 102.2 102.5 102.7 102.4 103.2 103.0 103.2
2013  103.5 103.9 103.9 104.8 106.1 106.7 106.8 107.4 108.6 109.4 110.7 111.7
2014  112.3 112.9 113.6 114.7 115.4 116.4 117.0 119.1 119.9 121.4 122.2 122.3
2015  123.4 124.3 124.9 124.8 124.7 126.1 127.3 127.8 128.6 129.1 129.9 129.9
2016  130.2 130.7 130.7 131.7 131.5 131.9 133.2 133.1 133.0 133.6 133.4 132.9
2017  132.8 132.8 132.7 132.8 132.7 131.7 130.6 130.0 129.8 129.2 128.1 127.1
