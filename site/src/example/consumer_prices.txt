All items, 2015 = 100
Year  Jan   Feb   Mar   Apr   May   Jun   Jul   Aug   Sep   Oct   Nov   Dec
2001  76.0  76.2  76.4  76.5  76.5  76.6  76.7  77.0  77.1  77.2  77.4  77.6
2002  77.6  77.7  77.9  78.0  78.1  78.2  78.4  78.5  78.6  78.8  78.9  79.1
2003  79.1  79.2  79.4  79.5  79.7  79.8  79.9  80.0  80.2  80.4  80.5  80.7
2004  80.8  80.9  81.0  81.1  81.2  81.4  81.6  81.6  81.8  82.1  82.3  82.4
2005  82.5  82.6  82.7  82.8  83.0  83.1  83.3  83.4  83.5  83.7  83.8  83.9
2006  84.0  84.2  84.3  84.4  84.7  84.8  84.9  85.2  85.4  85.6  85.8  85.8
2007  85.9  86.1  86.3  86.6  86.8  86.9  87.1  87.3  87.5  87.7  87.8  87.9
2008  88.1  88.4  88.7  89.0  89.3  89.5  89.8  90.1  90.2  90.4  90.6  90.9
2009  91.1  91.2  91.3  91.5  91.5  91.5  91.6  91.6  91.6  91.6  91.7  91.6
2010  91.7  91.7  91.8  92.0  92.2  92.6  92.8  92.9  93.0  93.3  93.4  93.6
2011  93.8  93.9  94.1  94.2  94.3  94.6  94.9  95.1  95.2  95.3  95.5  95.7
2012  95.8  96.0  96.1  96.3  96.5  96.7  96.9  97.1  97.2  97.4  97.5  97.7
2013  97.9  98.1  98.3  98.3  98.4  98.5  98.8  99.0  99.0  99.2  99.2  99.4
2014  99.4  99.5  99.6  99.6  99.6  99.6  99.7  99.8  99.8  99.8  99.9  100.0
2015  100.0 100.0 100.2 100.1 100.1 100.0 100.0 99.9  99.9  99.8  100.0 100.0
2016  100.0 100.3 100.3 100.2 100.3 100.3 100.5 100.5 100.5 100.4 100.5 100.5
2017  100.6 100.6 100.7 100.9 101.1 101.3 101.3 101.4 101.5 101.9 102.0 102.1
2018  102.2 102.2 102.3 102.4 102.7 102.9 103.0 103.0 103.2 103.4 103.4 103.5
2019  103.6 103.9 104.1 104.2 104.3 104.5 104.6 104.9 105.0 105.1 105.3 105.4
2020  105.7 105.7 105.8 105.9 105.8 105.8 106.0 106.1 106.2 106.3 106.4 106.6
2021  106.7 106.8 107.2 107.4 107.5 107.8 108.1 108.4 108.7 108.9 109.2 109.7
2022  110.1 110.7 111.3 112.0 112.8 113.7 114.3 115.2 116.0 116.7 117.8 118.6
2023  119.5 120.2 120.6 121.2 121.8 122.2 122.5 122.9 123.3 123.7 124.3 124.7
2024  125.1 125.4 125.6 125.8 126.1 126.4 126.6 126.8 127.0 127.3 127.4 127.7
2025  127.8 128.0
