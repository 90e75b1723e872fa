32 512 65:-76 87:-37 89:-37
33 797
34 1137
35 1024
36 1024
37 1706
38 1593
39 569
40 682
41 682
42 1024
43 1167
44 512
45 682
46 512
47 569
48 1024
49 1024 49:-113
50 1024
51 1024
52 1024
53 1024
54 1024
55 1024
56 1024
57 1024
58 682
59 682
60 1167
61 1167
62 1167
63 1024
64 1704
65 1366 32:-113 84:-113 86:-152 87:-188 89:-113 118:-152 119:-152 121:-152 8217:-152
66 1366
67 1366
68 1479
69 1366
70 1366 32:-37 44:-264 46:-264 65:-188
71 1479
72 1593
73 797
74 1024
75 1366
76 1251 32:-76 84:-37 86:-76 87:-76 89:-76 121:-76 8217:-113
77 1821
78 1479
79 1479
80 1251 32:-76 44:-264 46:-264 65:-152
81 1479
82 1366 86:-37 87:-37 89:-37 121:-37
83 1139
84 1251 44:-188 45:-188 46:-188 58:-152 59:-152 65:-113 79:-37 97:-188 99:-188 101:-188 105:-76 111:-188 114:-76 115:-188 117:-76 119:-76 121:-76
85 1479
86 1366 32:-37 44:-264 45:-113 46:-264 58:-152 59:-152 65:-152 97:-227 101:-227 105:-113 111:-227 114:-113 117:-113 121:-152
87 1821 32:-37 44:-152 45:-76 46:-152 58:-113 59:-113 65:-152 97:-152 101:-152 105:-76 111:-152 114:-152 117:-113 121:-113
88 1366
89 1251 32:-76 44:-188 45:-188 46:-152 58:-188 59:-188 65:-152 97:-188 101:-227 105:-113 111:-227 112:-152 113:-227 117:-188 118:-188
90 1251
91 682
92 569
93 682
94 1167
95 1024
96 682
97 1024
98 1024
99 909
100 1024
101 909
102 682 102:-37 8217:113
103 1024
104 1139
105 569
106 569
107 1024
108 569
109 1593
110 1139
111 1024
112 1024
113 1024
114 797 44:-113 46:-113 8217:76
115 797
116 569
117 1139
118 909 44:-76 46:-76
119 1366 44:-76 46:-76
120 1024
121 909 44:-76 46:-76
122 797
123 713
124 451
125 713
126 1167
163 1024
167 1024
232 909
233 909
246 1024
252 1139
8211 1024
8212 2048
8217 682 32:-152 115:-152 116:-76 8217:-152
8220 1024
8221 1024
8364 1024
