% PBN 2.1
[Event "April pairs"]
[Board "1"]
[Deal "N:QT74.AK.AKJ8.J73 A982.T76.QT64.KQ 65.QJ85.973.T862 KJ3.9432.52.A954"]

[Event "April pairs"]
[Board "2"]
[Deal "N:AT964.K53.A983.3 K7.92.J642.T9874 QJ5.AJT864.K7.AJ 832.Q7.QT5.KQ652"]

[Event "April pairs"]
[Board "3"]
[Deal "N:73.A864.AT98.QJ6 965.KJT92.5.KT52 KQJT42..K7432.A3 A8.Q753.QJ6.9874"]

[Event "April pairs"]
[Board "4"]
[Deal "N:AJ9.A9.AJ8.AK542 KQT2.K432.Q974.8 764.JT86.K53.QT7 853.Q75.T62.J963"]

[Event "April pairs"]
[Board "5"]
[Deal "N:A5.KQ8752.965.AJ J963.A.AKT8.Q863 KQ72.T63.QJ.K754 T84.J94.7432.T92"]

[Event "April pairs"]
[Board "6"]
[Deal "N:KJ753.K4.Q.KT876 QT86.JT72.KJ542. 92.Q985.A98.QJ95 A4.A63.T763.A432"]
