% PBN 2.1
[Event "March pairs"]
[Board "1"]
[Deal "N:A93.73.Q852.KQ86 KQJ52.K6.K9643.2 87.AJT84.J7.AJT5 T64.Q952.AT.9743"]

[Event "March pairs"]
[Board "2"]
[Deal "N:A6..KQ94.AKT7632 J54.JT7643.J6.95 83.952.AT753.J84 KQT972.AKQ8.82.Q"]

[Event "March pairs"]
[Board "3"]
[Deal "N:KT86.A74.854.J95 J32.93.KT762.Q84 A754.K8.AQ.AKT76 Q9.QJT652.J93.32"]

[Event "March pairs"]
[Board "4"]
[Deal "N:K7654.J5.J85.985 Q3.AQT43.Q2.AJT2 AJT.872.KT763.63 982.K96.A94.KQ74"]

[Event "March pairs"]
[Board "5"]
[Deal "N:54.4.8643.QJ9532 KJ9862.AKT.JT.KT Q73.9763.K95.876 AT.QJ852.AQ72.A4"]

[Event "March pairs"]
[Board "6"]
[Deal "N:5.A9642.QJT95.76 T43.Q73.872.Q985 KQ9876.8.AK64.AT AJ2.KJT5.3.KJ432"]
