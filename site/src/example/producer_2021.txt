Producer prices, 2021 = 100
Year  Jan   Feb   Mar   Apr   May   Jun   Jul   Aug   Sep   Oct   Nov   Dec
2021  98.1  98.0  98.5  98.7  99.4  99.7  100.2 100.4 100.5 101.3 102.2 102.9
2022  103.5 104.1 105.5 106.5 107.7 109.1 110.0 111.3 112.5 113.3 114.8 115.9
2023  117.1 117.5 118.5 ..    120.5 121.3 121.6 122.6 123.4 123.8 124.2 124.5
2024  125.1 125.0 124.6 125.7 125.9 125.9 125.9 126.3 126.8 126.6 126.9 126.7
2025  126.4 126.4
