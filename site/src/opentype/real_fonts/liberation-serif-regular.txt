32 512 65:-113 84:-37 86:-37 87:-37 89:-76
33 682
34 836
35 1024
36 1024
37 1706
38 1593
39 369
40 682
41 682
42 1024
43 1155
44 512
45 682
46 512
47 569
48 1024
49 1024 49:-76
50 1024
51 1024
52 1024
53 1024
54 1024
55 1024
56 1024
57 1024
58 569
59 569
60 1155
61 1155
62 1155
63 909
64 1886
65 1479 32:-113 84:-227 86:-264 87:-164 89:-188 118:-152 119:-188 121:-188 8217:-227
66 1366
67 1366
68 1479
69 1251
70 1139 44:-164 46:-164 65:-152
71 1479
72 1479
73 682
74 797
75 1479
76 1251 32:-76 84:-188 86:-188 87:-152 89:-205 121:-113 8217:-188
77 1821
78 1479
79 1479
80 1139 32:-76 44:-227 46:-227 65:-188
81 1479
82 1366 84:-123 86:-164 87:-113 89:-113 121:-82
83 1139
84 1251 32:-37 44:-152 45:-188 46:-152 58:-102 59:-113 65:-164 79:-37 97:-143 99:-143 101:-143 105:-72 111:-143 114:-72 115:-143 117:-72 119:-143 121:-143
85 1479
86 1479 32:-37 44:-264 45:-188 46:-264 58:-152 59:-152 65:-264 97:-227 101:-227 105:-123 111:-264 114:-123 117:-123 121:-227
87 1933 32:-37 44:-188 45:-113 46:-188 58:-76 59:-76 65:-227 97:-164 101:-164 105:-82 111:-164 114:-82 117:-82 121:-123
88 1479
89 1479 32:-76 44:-264 45:-227 46:-264 58:-188 59:-188 65:-227 97:-205 101:-205 105:-113 111:-205 112:-188 113:-227 117:-227 118:-205
90 1251
91 682
92 569
93 682
94 961
95 1024
96 682
97 909
98 1024
99 909
100 1024
101 909
102 682 102:-37 8217:113
103 1024
104 1024
105 569
106 569
107 1024
108 569
109 1593
110 1024
111 1024
112 1024
113 1024
114 682 44:-82 45:-41 46:-113 103:-37 8217:76
115 797
116 569
117 1024
118 1024 44:-133 46:-133
119 1479 44:-133 46:-133
120 1024
121 1024 44:-133 46:-133
122 909
123 983
124 410
125 983
126 1108
163 1024
167 1024
232 909
233 909
246 1024
252 1024
8211 1024
8212 2048
8217 682 32:-152 115:-113 116:-37 8217:-152
8220 909
8221 909
8364 1024
