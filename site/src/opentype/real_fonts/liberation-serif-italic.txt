32 512 65:-37
33 682
34 860
35 1024
36 1024
37 1706
38 1593
39 438
40 682
41 682
42 1024
43 1382
44 512
45 682
46 512
47 569
48 1024
49 1024 49:-152
50 1024
51 1024
52 1024
53 1024
54 1024
55 1024
56 1024
57 1024
58 682
59 682
60 1382
61 1382
62 1382
63 1024
64 1884
65 1251 32:-37 84:-76 86:-102 87:-76 89:-113 118:-113 119:-113 121:-113 8217:-76
66 1251
67 1366
68 1479
69 1251
70 1251 44:-264 46:-264 65:-264
71 1479
72 1479
73 682
74 909
75 1366
76 1139 32:-37 84:-41 86:-76 87:-76 89:-41 121:-61 8217:-76
77 1706
78 1366
79 1479
80 1251 32:-37 44:-264 46:-264 65:-264
81 1479
82 1251 86:-37 87:-37 89:-37 121:-37
83 1024
84 1139 32:-37 44:-152 45:-152 46:-152 58:-113 59:-133 65:-152 79:-37 97:-188 99:-188 101:-188 105:-113 111:-188 114:-113 115:-188 117:-113 119:-152 121:-152
85 1479
86 1251 32:-37 44:-264 45:-113 46:-264 58:-133 59:-152 65:-152 79:-61 97:-227 101:-227 105:-152 111:-227 114:-152 117:-152 121:-188
87 1706 44:-188 45:-76 46:-188 58:-133 59:-133 65:-143 97:-188 101:-188 105:-113 111:-188 114:-113 117:-113 121:-188
88 1251
89 1139 44:-188 45:-152 46:-188 58:-133 59:-133 65:-143 97:-188 101:-188 105:-152 111:-188 112:-188 113:-227 117:-188 118:-188
90 1139
91 797
92 569
93 797
94 864
95 1024
96 682
97 1024
98 1024
99 909
100 1024
101 909
102 569 8217:188
103 1024
104 1024
105 569
106 569
107 909
108 569
109 1479
110 1024
111 1024
112 1024
113 1024
114 797 44:-227 45:-41 46:-227 99:-76 100:-76 101:-76 103:-76 104:-37 111:-76 113:-76 8217:76
115 797
116 569
117 1024
118 909 44:-152 46:-152
119 1366 44:-152 46:-152
120 909
121 909 44:-113 46:-113
122 797
123 819
124 563
125 819
126 1108
163 1024
167 1024
232 909
233 909
246 1024
252 1024
8211 1024
8212 1821
8217 682 32:-227 115:-264 116:-227 8217:-227
8220 1139
8221 1139
8364 1024
