% PBN 2.1
[Event "Tonight"]
[Board "1"]
[Deal "N:QJ874.QJ985.Q5.7 A.T76.KJ6.AQT963 K92.4.A98742.J85 T653.AK32.T3.K42"]

[Event "Tonight"]
[Board "2"]
[Deal "N:K7654.J5.J85.985 Q3.AQT43.Q2.AJT2 AJT.872.KT763.63 982.K96.A94.KQ74"]

[Event "Tonight"]
[Board "3"]
[Deal "N:AT.QJ852.AQ72.A4 54.4.8643.QJ9532 KJ9862.AKT.JT.KT Q73.9763.K95.876"]

[Event "Tonight"]
[Board "4"]
[Deal "N:8.KQ9876.AK64.AT KJT5.AJ2.3.KJ432 A9642.5.QJT95.76 Q73.T43.872.Q985"]

[Event "Tonight"]
[Board "5"]
[Deal "N:QJT73.984.KJ983. 96542.A7.T4.KT76 8.T65.Q762.AJ854 AK.KQJ32.A5.Q932"]

[Event "Tonight"]
[Board "6"]
[Deal "N:QT74.AK.AKJ8.J73 A983.T76.QT64.KQ 65.QJ85.973.T862 KJ2.9432.52.A954"]
