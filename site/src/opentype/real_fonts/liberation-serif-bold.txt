32 512 65:-113 84:-37 86:-37 87:-37 89:-76
33 682
34 1137
35 1024
36 1024
37 2048
38 1706
39 569
40 682
41 682
42 1024
43 1167
44 512
45 682
46 512
47 569
48 1024
49 1024 49:-113
50 1024
51 1024
52 1024
53 1024
54 1024
55 1024
56 1024
57 1024
58 682
59 682
60 1167
61 1167
62 1167
63 1024
64 1905
65 1479 32:-113 84:-152 86:-264 87:-227 89:-188 118:-152 119:-152 121:-152 8217:-152
66 1366
67 1479
68 1479
69 1366
70 1251 32:-76 44:-188 46:-188 65:-152
71 1593
72 1593
73 797
74 1024
75 1593
76 1366 32:-113 84:-188 86:-188 87:-188 89:-188 121:-113 8217:-188
77 1933
78 1479
79 1593
80 1251 32:-113 44:-188 46:-188 65:-152
81 1593
82 1479 84:-72 86:-72 87:-72 89:-72 121:-72
83 1139
84 1366 32:-37 44:-152 45:-188 46:-152 58:-152 59:-152 65:-152 79:-37 97:-188 99:-188 101:-188 105:-37 111:-188 114:-152 115:-188 117:-188 119:-152 121:-152
85 1479
86 1479 32:-37 44:-264 45:-152 46:-264 58:-188 59:-188 65:-264 79:-41 97:-188 101:-188 105:-76 111:-188 114:-152 117:-188 121:-188
87 2048 32:-37 44:-188 45:-76 46:-188 58:-113 59:-113 65:-227 97:-113 101:-113 105:-37 111:-113 114:-37 117:-37 121:-76
88 1479
89 1479 32:-76 44:-188 45:-188 46:-188 58:-188 59:-188 65:-188 97:-227 101:-227 105:-76 111:-227 112:-188 113:-227 117:-188 118:-227
90 1366
91 682
92 569
93 682
94 1190
95 1024
96 682
97 1024
98 1139
99 909
100 1139
101 909
102 682 8217:113
103 1024
104 1139
105 569
106 682
107 1139
108 569
109 1706
110 1139
111 1024
112 1139
113 1139
114 909 32:-37 44:-188 45:-76 46:-188 99:-37 101:-37 111:-37 113:-37 8217:37
115 797
116 682
117 1139
118 1024 44:-113 46:-113
119 1479 44:-113 46:-113
120 1024
121 1024 44:-113 46:-113
122 909
123 807
124 451
125 807
126 1065
163 1024
167 1024
232 909
233 909
246 1024
252 1139
8211 1024
8212 2048
8217 682 32:-152 115:-76 8217:-152
8220 1024
8221 1024
8364 1024
