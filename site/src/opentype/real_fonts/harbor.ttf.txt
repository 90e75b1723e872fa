32 651
33 823
34 942
35 1716
36 1303
37 1946
38 1823
39 563
40 799
41 799
42 1024
43 1716
44 651
45 692 84:-73 86:-149 87:-112 88:-73 89:-225
46 651
47 690
48 1303
49 1303
50 1303
51 1303
52 1303
53 1303
54 1303
55 1303
56 1303
57 1303
58 690
59 690
60 1716
61 1716
62 1716
63 1098
64 2048
65 1479 84:-112 86:-102 87:-83 89:-83 102:-36 116:-36 118:-83 119:-92 121:-83 8217:-301 8221:-301
66 1505 45:38 67:38 71:38 79:38 89:-36
67 1567 44:-73 46:-73
68 1642 44:-73 45:38 46:-73 86:-36
69 1495 45:38
70 1421 44:-319 45:-92 46:-319 58:-73 59:-73 65:-178 97:-139 101:-112 111:-112 196:-178 230:-139 233:-112 246:-112 339:-112
71 1636 44:-73 45:38 46:-73 89:-36
72 1786
73 809
74 821 44:-120 46:-159 58:-83 59:-83
75 1530 45:-149 65:-83 67:-55 79:-55 85:-73 87:-73 89:-55 101:-55 111:-55 117:-45 121:-131 196:-83 233:-55 246:-55 339:-55
76 1360 84:-167 85:-112 86:-243 87:-178 89:-131 121:-36 8217:-491 8221:-491
77 2097
78 1792 44:-131 46:-131 58:-73 59:-73
79 1679 44:-120 45:75 46:-120 86:-36 88:-36
80 1378 44:-415 45:-112 46:-415 58:-73 59:-73 65:-188 85:-36 97:-92 101:-92 111:-83 115:-55 196:-188 230:-92 233:-92 246:-83 339:-83
81 1679 44:-102 45:75 46:-102 8217:38 8221:38
82 1542 84:-36 86:-73 87:-45 89:-63 97:47 121:-36 230:47 8217:-112 8221:-112
83 1403 44:-73 45:75 46:-73 83:-36
84 1366 44:-301 45:-264 46:-301 58:-73 59:-73 65:-112 84:38 97:-159 99:-159 101:-159 111:-159 115:-149 119:-73 196:-112 230:-159 231:-159 233:-159 246:-79 339:-159
85 1726 44:-188 45:-36 46:-188 58:-73 59:-73 65:-63 74:-55 196:-63
86 1479 44:-358 45:-188 46:-358 58:-206 59:-206 65:-139 79:-36 97:-188 101:-188 105:-36 111:-188 117:-131 121:-83 196:-139 230:-188 233:-188 246:-188 339:-188 8217:75 8221:75
87 2105 44:-358 45:-149 46:-358 58:-178 59:-178 65:-102 97:-178 101:-167 105:-36 111:-139 114:-92 117:-83 121:-45 196:-102 230:-139 233:-167 246:-139 339:-139 8217:38 8221:38
88 1458 45:-73 65:-73 67:-36 79:-36 196:-73
89 1352 44:-264 45:-225 46:-264 58:-253 59:-253 65:-159 67:-36 97:-159 101:-178 105:-36 111:-178 117:-178 196:-159 230:-196 233:-178 246:-178 339:-215
90 1423 44:-36 46:-36
91 799
92 690
93 799
94 1716
95 1024
96 1024
97 1221
98 1311
99 1147
100 1311
101 1212
102 758 44:-73 45:-73 46:-73 8217:151 8220:38 8221:151
103 1311
104 1319
105 655
106 635
107 1241 45:-36
108 655
109 1942
110 1319
111 1233 46:-36
112 1311
113 1311
114 979 44:-225 46:-225
115 1051
116 823
117 1319
118 1157 44:-243 46:-243
119 1753 44:-243 46:-243
120 1155 45:-36
121 1157 44:-272 46:-272
122 1079
123 1303
124 690
125 1303
126 1716
160 651
163 1303
167 1024
196 1479 84:-112 86:-102 87:-83 89:-83 102:-36 116:-36 118:-83 119:-92 121:-83 8217:-301 8221:-301
201 1495 45:38
230 1925
231 1147
233 1212
246 1233 46:-36
339 2025
8211 1024
8212 2048
8216 651 65:-264 74:47 196:-264
8217 651
8220 1047 65:-264 74:47 86:57 87:57 88:57 89:57 196:-264
8221 1047
8230 2048
8364 1303
