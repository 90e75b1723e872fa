32 233 84:-20 86:-30 87:-30 89:-30
33 289
34 356 44:-102 46:-102 47:-80 65:-85 67:-29 71:-29 74:-10 79:-29 81:-29 83:-10 84:29 85:-5 97:-31 99:-40 100:-40 101:-40 103:-50 105:10 109:-10 110:-10 111:-40 112:-20 113:-40 114:-10 115:-31 122:-10 196:-85 230:-31 231:-40 233:-40 246:-40 339:-40 8230:-102
35 526 47:-38 65:-40 67:10 71:10 79:10 81:10 86:-19 87:-19 103:-10 116:10 196:-40
36 500
37 880
38 720 41:-21 44:-10 45:-30 46:-10 74:-10 84:-60 85:-30 86:-70 87:-61 89:-80 93:-21 99:-10 100:-10 101:-10 111:-10 113:-10 125:-21 231:-10 233:-10 246:-10 339:-10 8211:-30 8212:-30 8230:-10
39 183 44:-102 46:-102 47:-80 65:-85 67:-29 71:-29 74:-10 79:-29 81:-29 83:-10 84:29 85:-5 97:-31 99:-40 100:-40 101:-40 103:-50 105:10 109:-10 110:-10 111:-40 112:-20 113:-40 114:-10 115:-31 122:-10 196:-85 230:-31 231:-40 233:-40 246:-40 339:-40 8230:-102
40 339 35:-19 38:-21 40:-51 45:-40 58:-39 59:-39 65:-30 67:-20 71:-20 79:-20 81:-20 83:-10 85:-10 91:-51 99:-30 100:-30 101:-30 106:102 109:-20 110:-20 111:-30 113:-30 114:-20 115:-20 116:-10 117:-20 118:-20 119:-20 120:-10 121:10 122:-10 123:-51 196:-30 231:-30 233:-30 246:-30 339:-30 8211:-40 8212:-40 8216:-19 8220:-19
41 339 41:-51 44:-40 46:-40 93:-51 125:-51 8230:-40
42 439 44:-100 46:-100 65:-121 67:-10 71:-10 74:-20 79:-10 81:-10 84:20 88:-10 97:-40 99:-21 100:-21 101:-21 103:-40 109:-10 110:-10 111:-21 112:-10 113:-21 114:-10 115:-20 122:-10 196:-121 230:-40 231:-21 233:-21 246:-21 339:-21 8230:-100
43 530
44 300 34:-80 39:-80 41:-49 42:-129 44:-40 45:-39 46:-40 67:-59 71:-59 79:-59 81:-59 84:-80 85:-60 86:-130 87:-120 89:-100 92:-129 93:-49 97:-20 99:-30 100:-30 101:-30 103:-19 106:12 111:-30 112:-30 113:-30 115:-19 116:-40 117:-40 118:-90 119:-90 121:-40 122:-19 125:-49 230:-20 231:-30 233:-30 246:-30 339:-30 8211:-39 8212:-39 8216:-100 8217:-100 8220:-100 8221:-100 8230:-40
45 312 41:-40 44:-48 46:-48 47:-30 65:-30 67:10 71:10 74:-20 77:-10 78:-10 79:10 81:10 84:-42 85:-10 86:-78 87:-68 88:-40 89:-69 90:-10 92:-39 93:-40 99:10 100:10 101:10 102:-10 111:10 113:10 118:-10 119:-10 120:-20 121:-10 125:-40 196:-30 231:10 233:10 246:10 339:10 8216:-37 8217:-18 8220:-37 8221:-18 8230:-48
46 300 34:-80 39:-80 41:-49 42:-129 44:-40 45:-39 46:-40 67:-59 71:-59 79:-59 81:-59 84:-80 85:-60 86:-130 87:-120 89:-100 92:-129 93:-49 97:-20 99:-30 100:-30 101:-30 103:-19 106:12 111:-30 112:-30 113:-30 115:-19 116:-40 117:-40 118:-90 119:-90 121:-40 122:-19 125:-49 230:-20 231:-30 233:-30 246:-30 339:-30 8211:-39 8212:-39 8216:-100 8217:-100 8220:-100 8221:-100 8230:-40
47 330 35:-20 44:-139 45:-60 46:-139 47:-82 65:-71 86:10 87:10 97:-31 99:-30 100:-30 101:-30 103:-31 109:-20 110:-20 111:-30 112:-20 113:-30 114:-20 115:-21 117:-11 120:-11 122:-21 196:-71 230:-31 231:-30 233:-30 246:-30 339:-30 8211:-60 8212:-60 8230:-139
48 500
49 500
50 500
51 500
52 500
53 500
54 500
55 500
56 500
57 500
58 300 85:-10 86:-30 87:-30 88:-10 89:-49
59 300 85:-10 86:-30 87:-30 88:-10 89:-49
60 530
61 530
62 530
63 416 41:-41 44:-119 46:-119 47:-80 93:-41 125:-41 8230:-119
64 835 95:-80 98:-10 103:-10 104:-10 107:-10 108:-10 112:-10
65 664 34:-60 39:-60 41:-30 42:-110 45:-30 65:10 66:-10 67:-39 68:-10 69:-10 70:-10 71:-39 72:-10 73:-10 74:-15 75:-10 76:-10 77:-10 78:-10 79:-39 80:-10 81:-39 82:-10 84:-61 85:-69 86:-119 87:-99 89:-90 92:-60 93:-30 97:-5 99:-20 100:-20 101:-20 106:-10 111:-20 112:-30 113:-20 116:-20 117:-21 118:-60 119:-60 121:-50 125:-30 196:10 201:-10 230:-5 231:-20 233:-20 246:-20 339:-20 8211:-30 8212:-30 8216:-90 8217:-80 8220:-90 8221:-80
66 629 34:-10 39:-10 41:-20 42:-10 44:-29 46:-29 47:-21 65:-30 66:-24 67:-10 68:-24 69:-24 70:-24 71:-10 72:-24 73:-24 74:-15 75:-24 76:-24 77:-20 78:-20 79:-10 80:-24 81:-10 82:-24 84:-20 85:-30 86:-50 87:-40 88:-30 89:-50 90:-10 92:-20 93:-20 95:-22 98:-10 102:-20 104:-10 107:-10 108:-10 112:-10 117:-20 118:-19 119:-19 120:-10 121:-10 125:-20 196:-30 201:-24 8216:-10 8220:-10 8230:-29
67 631 34:20 39:20 85:-10 86:-10 87:-10 89:-19 95:-10 112:-10 117:-10 8216:11 8217:20 8220:11 8221:20
68 710 41:-20 44:-40 46:-40 47:-30 64:19 65:-60 66:-30 67:10 68:-30 69:-30 70:-30 71:10 72:-30 73:-30 74:-10 75:-30 76:-30 77:-20 78:-20 79:10 80:-30 81:10 82:-30 84:-20 85:-20 86:-49 87:-49 88:-40 89:-59 90:-10 92:-20 93:-20 95:-71 98:-10 103:-10 104:-10 107:-10 108:-10 112:-10 115:-10 120:-10 125:-20 196:-60 201:-30 8216:-19 8220:-19 8230:-40
69 603 85:-15 86:-15 87:-15 89:-15 103:-10 112:-20 117:-10 118:-21 119:-21 121:-20
70 579 34:10 38:-12 39:10 42:10 44:-90 45:-20 46:-90 47:-61 64:-22 65:-72 66:-10 67:-10 68:-10 69:-10 70:-10 71:-10 72:-10 73:-10 75:-10 76:-10 79:-10 80:-10 81:-10 82:-10 84:10 92:10 95:-121 97:-41 99:-41 100:-41 101:-41 102:-30 103:-60 105:-11 109:-21 110:-21 111:-41 112:-40 113:-41 114:-21 115:-45 117:-21 118:-21 119:-21 120:-31 121:-21 122:-30 196:-72 201:-10 230:-41 231:-41 233:-41 246:-41 339:-41 8211:-20 8212:-20 8216:20 8217:10 8220:20 8221:10 8230:-90
71 682 41:-10 44:-10 45:19 46:-10 47:-20 64:10 65:-11 66:-10 67:10 68:-10 69:-10 70:-10 71:10 72:-10 73:-10 75:-10 76:-10 79:10 80:-10 81:10 82:-10 84:-11 85:-16 86:-40 87:-40 88:-20 89:-49 90:-11 93:-10 95:-40 112:-10 125:-10 196:-11 201:-10 8211:19 8212:19 8230:-10
72 788 67:-24 71:-24 79:-24 81:-24 97:-20 99:-20 100:-20 101:-20 102:-19 103:-20 111:-20 112:-30 113:-20 115:-20 116:-10 117:-21 118:-40 119:-40 121:-30 230:-20 231:-20 233:-20 246:-20 339:-20
73 371 67:-24 71:-24 79:-24 81:-24 97:-20 99:-20 100:-20 101:-20 102:-19 103:-20 111:-20 112:-30 113:-20 115:-20 116:-10 117:-21 118:-40 119:-40 121:-30 230:-20 231:-20 233:-20 246:-20 339:-20
74 374 44:-51 45:-10 46:-51 47:-32 58:-20 59:-20 64:-11 65:-41 67:-10 71:-10 74:-10 79:-10 81:-10 83:-10 95:-71 97:-26 99:-20 100:-20 101:-20 102:-40 103:-30 105:-10 106:-10 109:-30 110:-30 111:-20 112:-40 113:-20 114:-30 115:-30 116:-20 117:-30 118:-30 119:-30 120:-21 121:-30 122:-21 196:-41 230:-26 231:-20 233:-20 246:-20 339:-20 8211:-10 8212:-10 8230:-51
75 667 45:-30 65:10 67:-30 71:-30 74:-20 79:-30 81:-30 85:-11 86:-10 87:-10 89:-10 90:10 97:-10 99:-20 100:-20 101:-20 103:-10 111:-20 112:-30 113:-20 116:-21 117:-21 118:-60 119:-60 121:-50 196:10 230:-10 231:-20 233:-20 246:-20 339:-20 8211:-30 8212:-30
76 596 34:-110 39:-110 41:-29 42:-100 66:-19 67:-20 68:-19 69:-19 70:-19 71:-20 72:-19 73:-19 74:-20 75:-19 76:-19 77:-10 78:-10 79:-20 80:-19 81:-20 82:-19 83:-19 84:-80 85:-50 86:-119 87:-100 88:-19 89:-108 90:-19 92:-59 93:-29 102:-10 112:-20 116:-10 117:-24 118:-41 119:-41 121:-31 125:-29 201:-19 8216:-82 8217:-71 8220:-82 8221:-71
77 902 67:-24 71:-24 79:-24 81:-24 97:-20 99:-20 100:-20 101:-20 102:-19 103:-20 111:-20 112:-30 113:-20 115:-20 116:-10 117:-21 118:-40 119:-40 121:-30 230:-20 231:-20 233:-20 246:-20 339:-20
78 735 44:-31 46:-31 47:-32 58:-10 59:-10 65:-41 66:-10 67:-20 68:-10 69:-10 70:-10 71:-20 72:-10 73:-10 75:-10 76:-10 79:-20 80:-10 81:-20 82:-10 83:-10 85:-10 88:-10 95:-60 97:-12 99:-12 100:-12 101:-12 102:-20 103:-21 109:-11 110:-11 111:-12 112:-22 113:-12 114:-11 115:-12 116:-11 117:-21 118:-21 119:-21 120:-21 121:-21 122:-21 196:-41 201:-10 230:-12 231:-12 233:-12 246:-12 339:-12 8230:-31
79 707 34:-29 39:-29 41:-20 42:-10 44:-40 45:10 46:-40 47:-19 64:20 65:-40 66:-24 67:10 68:-24 69:-24 70:-24 71:10 72:-24 73:-24 74:-10 75:-24 76:-24 77:-20 78:-20 79:10 80:-24 81:10 82:-24 84:-10 85:-20 86:-40 87:-30 88:-30 89:-39 92:-10 93:-20 95:-50 125:-20 196:-40 201:-24 8211:10 8212:10 8230:-40
80 589 34:10 39:10 41:-10 42:20 44:-101 46:-101 47:-51 58:10 59:10 65:-62 66:-10 68:-10 69:-10 70:-10 72:-10 73:-10 74:-10 75:-10 76:-10 80:-10 82:-10 83:10 84:10 85:-20 86:-10 87:-10 88:-20 89:-20 90:9 92:10 93:-10 95:-142 99:-20 100:-20 101:-20 103:-20 105:10 109:-10 110:-10 111:-20 113:-20 114:-10 116:19 118:10 119:10 121:20 125:-10 196:-62 201:-10 231:-20 233:-20 246:-20 339:-20 8216:30 8217:20 8220:30 8221:20 8230:-101
81 707 34:-29 39:-29 41:-20 42:-10 44:-40 45:10 46:-40 47:-19 64:20 65:-40 66:-24 67:10 68:-24 69:-24 70:-24 71:10 72:-24 73:-24 74:-10 75:-24 76:-24 77:-20 78:-20 79:10 80:-24 81:10 82:-24 84:-10 85:-20 86:-40 87:-30 88:-30 89:-39 92:-10 93:-20 95:-50 125:-20 196:-40 201:-24 8211:10 8212:10 8230:-40
82 651 34:-40 39:-40 42:-11 45:-10 65:10 67:-20 71:-20 74:-10 79:-20 81:-20 84:-31 85:-31 86:-60 87:-50 88:10 89:-50 90:10 92:-21 95:20 99:-10 100:-10 101:-10 111:-10 112:-10 113:-10 116:-10 117:-11 118:-20 119:-20 121:-20 196:10 231:-10 233:-10 246:-10 339:-10 8211:-10 8212:-10 8216:-30 8217:-12 8220:-30 8221:-12
83 512 41:-10 44:-20 46:-20 47:-20 65:-20 66:-10 68:-10 69:-10 70:-10 72:-10 73:-10 74:-10 75:-10 76:-10 77:-10 78:-10 80:-10 82:-10 83:-10 84:-10 85:-30 86:-30 87:-30 88:-10 89:-30 93:-10 95:-41 98:-10 102:-19 103:-10 104:-10 107:-10 108:-10 112:-10 116:-10 117:-10 118:-20 119:-20 120:-10 121:-20 125:-10 196:-20 201:-10 8216:-10 8220:-10 8230:-20
84 604 32:-19 34:29 39:29 42:20 44:-80 45:-42 46:-80 47:-42 64:-20 65:-70 67:-10 71:-10 79:-10 81:-10 84:10 85:-10 90:9 92:20 95:-82 97:-41 99:-70 100:-70 101:-70 102:-11 103:-41 109:-30 110:-30 111:-70 112:-69 113:-70 114:-30 115:-50 117:-22 118:-40 119:-40 120:-32 121:-40 122:-60 160:-19 196:-70 230:-41 231:-70 233:-70 246:-70 339:-70 8211:-42 8212:-42 8216:20 8217:30 8220:20 8221:30 8230:-80
85 727 38:-12 41:-10 44:-80 45:-10 46:-80 47:-62 58:-11 59:-11 65:-80 66:-20 67:-30 68:-20 69:-20 70:-20 71:-30 72:-20 73:-20 74:-15 75:-20 76:-20 77:-10 78:-10 79:-30 80:-20 81:-30 82:-20 83:-20 84:-10 85:-20 86:-20 87:-10 88:-10 90:-10 93:-10 95:-80 97:-41 99:-31 100:-31 101:-31 102:-21 103:-41 105:-21 106:-20 109:-30 110:-30 111:-31 112:-40 113:-31 114:-30 115:-40 116:-21 117:-31 118:-21 119:-21 120:-31 121:-30 122:-31 125:-10 196:-80 201:-20 230:-41 231:-31 233:-31 246:-31 339:-31 8211:-10 8212:-10 8230:-80
86 674 32:-39 38:-42 44:-140 45:-69 46:-140 47:-90 58:-40 59:-40 64:-52 65:-120 67:-50 71:-50 79:-50 81:-50 83:-20 85:-10 90:-10 92:10 95:-161 97:-80 99:-71 100:-71 101:-71 102:-49 103:-80 105:-30 106:-21 109:-60 110:-60 111:-71 112:-70 113:-71 114:-60 115:-90 116:-31 117:-60 118:-41 119:-41 120:-70 121:-60 122:-60 160:-39 196:-120 230:-80 231:-71 233:-71 246:-71 339:-71 8211:-69 8212:-69 8230:-140
87 962 32:-39 38:-33 44:-121 45:-60 46:-121 47:-90 58:-40 59:-40 64:-52 65:-110 67:-40 71:-40 77:-10 78:-10 79:-40 81:-40 83:-20 85:-10 90:-10 92:10 95:-132 97:-70 99:-71 100:-71 101:-71 102:-40 103:-81 105:-21 106:-20 109:-50 110:-50 111:-71 112:-69 113:-71 114:-50 115:-70 116:-25 117:-50 118:-40 119:-40 120:-51 121:-40 122:-60 160:-39 196:-110 230:-70 231:-71 233:-71 246:-71 339:-71 8211:-60 8212:-60 8217:20 8221:20 8230:-121
88 648 45:-40 58:-10 59:-10 67:-30 71:-30 79:-30 81:-30 84:-10 85:-10 90:10 99:-30 100:-30 101:-30 106:-19 111:-30 112:-30 113:-30 115:-10 116:-30 117:-40 118:-70 119:-70 121:-50 231:-30 233:-30 246:-30 339:-30 8211:-40 8212:-40
89 633 32:-29 38:-40 44:-100 45:-79 46:-100 47:-90 58:-59 59:-59 64:-51 65:-90 67:-50 71:-50 79:-50 81:-50 83:-39 92:11 95:-110 97:-80 99:-90 100:-90 101:-90 102:-59 103:-94 105:-40 106:-20 109:-69 110:-69 111:-90 112:-89 113:-90 114:-69 115:-80 116:-60 117:-79 118:-69 119:-69 120:-61 121:-69 122:-80 160:-29 196:-90 230:-80 231:-90 233:-90 246:-90 339:-90 8211:-79 8212:-79 8230:-100
90 551 67:-10 71:-10 79:-10 81:-10 84:-10 85:-20 86:-10 87:-10 89:-10 112:-10 117:-10 118:-30 119:-30 121:-30 8216:-10 8220:-10
91 320 35:-19 38:-21 40:-51 45:-40 58:-39 59:-39 65:-30 67:-20 71:-20 79:-20 81:-20 83:-10 85:-10 91:-51 99:-30 100:-30 101:-30 106:102 109:-20 110:-20 111:-30 113:-30 114:-20 115:-20 116:-10 117:-20 118:-20 119:-20 120:-10 121:10 122:-10 123:-51 196:-30 231:-30 233:-30 246:-30 339:-30 8211:-40 8212:-40 8216:-19 8220:-19
92 330 34:-80 39:-80 44:19 45:-21 46:19 67:-30 71:-30 74:71 79:-30 81:-30 84:-61 85:-51 86:-100 87:-90 89:-79 92:-82 106:92 116:-11 118:-21 119:-21 121:29 8211:-21 8212:-21 8216:-80 8217:-80 8220:-80 8221:-80 8230:19
93 320 41:-51 44:-40 46:-40 93:-51 125:-51 8230:-40
94 531
95 512 67:-51 71:-51 74:33 79:-51 81:-51 83:-20 84:-82 85:-100 86:-151 87:-141 89:-110 97:-11 99:-50 100:-50 101:-50 111:-50 112:-20 113:-50 115:-20 116:-51 117:-40 118:-71 119:-71 121:-58 230:-11 231:-50 233:-50 246:-50 339:-50
96 400
97 509 34:-60 39:-60 42:-40 45:-10 65:10 67:-10 71:-10 74:-20 79:-10 81:-10 84:-50 85:-49 86:-99 87:-89 89:-80 92:-40 103:-10 109:-5 110:-5 112:-20 114:-5 118:-20 119:-20 121:-10 196:10 8211:-10 8212:-10 8216:-50 8217:-30 8220:-50 8221:-30
98 577 34:-41 39:-41 41:-11 42:-21 44:-20 45:10 46:-20 47:-20 65:-40 66:-20 68:-20 69:-20 70:-20 72:-20 73:-20 74:-10 75:-20 76:-20 77:-10 78:-10 80:-20 82:-20 83:-10 84:-60 85:-40 86:-80 87:-70 88:-21 89:-80 92:-21 93:-11 95:-50 98:-10 104:-10 107:-10 108:-10 112:-10 116:-10 117:-10 120:-20 121:-10 125:-11 196:-40 201:-20 8211:10 8212:10 8216:-50 8217:-20 8220:-50 8221:-20 8230:-20
99 488 65:-11 66:-11 68:-11 69:-11 70:-11 72:-11 73:-11 74:-21 75:-11 76:-11 80:-11 82:-11 84:-40 85:-30 86:-70 87:-60 88:-20 89:-60 95:-21 98:-11 104:-11 107:-11 108:-11 112:-10 196:-11 201:-11 8216:-10 8220:-10
100 567 34:-20 38:-10 39:-20 42:-20 84:-20 85:-20 86:-39 87:-30 89:-40 97:-10 103:-10 112:-20 117:-10 118:-10 119:-10 121:-10 230:-10 8216:-30 8217:-20 8220:-30 8221:-20
101 510 34:-20 39:-20 41:-10 42:-20 44:-20 45:10 46:-20 47:-10 65:-20 66:-10 68:-10 69:-10 70:-10 72:-10 73:-10 74:-20 75:-10 76:-10 80:-10 82:-10 84:-50 85:-30 86:-70 87:-60 88:-20 89:-70 92:-21 93:-10 95:-40 97:-10 98:-10 102:-10 104:-10 107:-10 108:-10 112:-10 118:-10 119:-10 121:-10 125:-10 196:-20 201:-10 230:-10 8211:10 8212:10 8216:-30 8217:-10 8220:-30 8221:-10 8230:-20
102 354 33:41 34:70 39:70 41:90 42:52 44:-30 46:-30 47:-19 63:41 66:23 68:23 69:23 70:23 72:23 73:23 74:33 75:23 76:23 77:52 78:52 80:23 82:23 83:30 84:62 85:52 86:72 87:72 88:62 89:72 90:52 92:101 93:90 95:-19 98:-10 99:-15 100:-15 101:-15 104:-10 105:30 106:31 107:-10 108:-10 111:-15 113:-15 117:-10 118:10 119:10 121:10 125:90 201:23 231:-15 233:-15 246:-15 339:-15 8216:72 8217:60 8220:72 8221:60 8230:-30
103 518 38:-20 47:11 74:52 84:-20 85:-30 86:-40 87:-40 89:-69 92:-11 97:-20 98:-10 99:-10 100:-10 101:-10 103:-10 104:-10 106:23 107:-10 108:-10 111:-10 113:-10 118:5 119:5 121:10 230:-20 231:-10 233:-10 246:-10 339:-10 8217:10 8221:10
104 601 34:-50 39:-50 41:-11 42:-69 74:-20 84:-60 85:-30 86:-90 87:-80 89:-70 92:-50 93:-11 112:-15 116:-5 117:-5 118:-30 119:-30 121:-30 125:-11 8216:-70 8217:-40 8220:-70 8221:-40
105 298 84:-20 85:-20 86:-21 87:-20 89:-20 112:-10 118:-15 119:-15 121:-15
106 277 44:-11 46:-11 47:-10 58:-10 59:-10 65:-10 85:-20 86:-11 87:-11 88:-10 89:-10 95:-31 103:-10 196:-10 8230:-11
107 547 41:-11 45:-21 65:20 74:-21 84:-41 85:-40 86:-70 87:-50 88:10 89:-70 90:10 93:-11 99:-20 100:-20 101:-20 111:-20 112:-10 113:-20 115:-10 125:-11 196:20 231:-20 233:-20 246:-20 339:-20 8211:-21 8212:-21
108 298 34:-20 38:-10 39:-20 42:-20 84:-20 85:-20 86:-39 87:-30 89:-40 97:-10 103:-10 112:-20 117:-10 118:-10 119:-10 121:-10 230:-10 8216:-30 8217:-20 8220:-30 8221:-20
109 901 34:-50 39:-50 41:-11 42:-69 74:-20 84:-60 85:-30 86:-90 87:-80 89:-70 92:-50 93:-11 112:-15 116:-5 117:-5 118:-30 119:-30 121:-30 125:-11 8216:-70 8217:-40 8220:-70 8221:-40
110 606 34:-50 39:-50 41:-11 42:-69 74:-20 84:-60 85:-30 86:-90 87:-80 89:-70 92:-50 93:-11 112:-15 116:-5 117:-5 118:-30 119:-30 121:-30 125:-11 8216:-70 8217:-40 8220:-70 8221:-40
111 549 34:-41 39:-41 41:-11 42:-21 44:-20 45:10 46:-20 47:-20 65:-40 66:-20 68:-20 69:-20 70:-20 72:-20 73:-20 74:-10 75:-20 76:-20 77:-10 78:-10 80:-20 82:-20 83:-10 84:-60 85:-40 86:-80 87:-70 88:-21 89:-80 92:-21 93:-11 95:-50 98:-10 104:-10 107:-10 108:-10 112:-10 116:-10 117:-10 120:-20 121:-10 125:-11 196:-40 201:-20 8211:10 8212:10 8216:-50 8217:-20 8220:-50 8221:-20 8230:-20
112 583 34:-41 39:-41 41:-11 42:-21 44:-20 45:10 46:-20 47:-20 65:-40 66:-20 68:-20 69:-20 70:-20 72:-20 73:-20 74:-10 75:-20 76:-20 77:-10 78:-10 80:-20 82:-20 83:-10 84:-60 85:-40 86:-80 87:-70 88:-21 89:-80 92:-21 93:-11 95:-50 98:-10 104:-10 107:-10 108:-10 112:-10 116:-10 117:-10 120:-20 121:-10 125:-11 196:-40 201:-20 8211:10 8212:10 8216:-50 8217:-20 8220:-50 8221:-20 8230:-20
113 557 34:-20 39:-20 41:10 42:-20 65:-10 66:-20 68:-20 69:-20 70:-20 72:-20 73:-20 75:-20 76:-20 77:-20 78:-20 80:-20 82:-20 84:-50 85:-40 86:-79 87:-69 89:-79 92:-11 93:10 97:-10 98:-10 104:-10 106:33 107:-10 108:-10 121:19 125:10 196:-10 201:-20 230:-10 8216:-20 8220:-20
114 423 38:-12 41:-21 42:19 44:-91 45:-30 46:-91 47:-50 58:-10 59:-10 64:-15 65:-61 66:-20 68:-20 69:-20 70:-20 72:-20 73:-20 74:-30 75:-20 76:-20 77:-20 78:-20 80:-20 82:-20 85:-30 86:-50 87:-40 88:-60 89:-50 93:-21 95:-62 97:-11 98:-11 99:-10 100:-10 101:-10 103:-10 104:-11 107:-11 108:-11 111:-10 113:-10 115:-10 116:19 118:10 119:10 121:10 125:-21 196:-61 201:-20 230:-11 231:-10 233:-10 246:-10 339:-10 8211:-30 8212:-30 8216:10 8217:20 8220:10 8221:20 8230:-91
115 434 34:-21 39:-21 41:-11 42:-10 44:-20 46:-20 65:-10 66:-20 68:-20 69:-20 70:-20 72:-20 73:-20 74:-30 75:-20 76:-20 77:-10 78:-10 80:-20 82:-20 84:-30 85:-20 86:-70 87:-60 89:-89 92:-21 93:-11 95:-40 98:-10 102:-5 104:-10 107:-10 108:-10 112:-10 125:-11 196:-10 201:-20 8216:-11 8220:-11 8230:-20
116 325 34:9 39:9 65:19 74:-10 85:-11 86:-40 87:-30 89:-40 90:10 95:9 116:9 118:10 119:10 196:19 8216:10 8217:30 8220:10 8221:30
117 583 34:-30 39:-30 41:-19 42:-30 58:-10 59:-10 74:-30 84:-31 85:-39 86:-79 87:-69 89:-70 92:-20 93:-19 99:-10 100:-10 101:-10 103:-9 106:-5 111:-10 112:-10 113:-10 118:-20 119:-20 121:-20 125:-19 231:-10 233:-10 246:-10 339:-10 8216:-30 8217:-10 8220:-30 8221:-10
118 505 38:-12 41:-36 44:-91 45:-11 46:-91 47:-41 64:-11 65:-71 66:-21 68:-21 69:-21 70:-21 72:-21 73:-21 74:-40 75:-21 76:-21 77:-21 78:-21 80:-21 82:-21 85:-21 86:-50 87:-40 88:-50 89:-50 93:-36 95:-72 97:-16 98:-20 99:-20 100:-20 101:-20 103:-20 104:-20 107:-20 108:-20 111:-20 113:-20 115:-10 116:10 118:10 119:10 121:9 125:-36 196:-71 201:-21 230:-16 231:-20 233:-20 246:-20 339:-20 8211:-11 8212:-11 8216:20 8217:20 8220:20 8221:20 8230:-91
119 764 38:-12 41:-36 44:-91 45:-11 46:-91 47:-41 64:-11 65:-71 66:-21 68:-21 69:-21 70:-21 72:-21 73:-21 74:-40 75:-21 76:-21 77:-21 78:-21 80:-21 82:-21 85:-21 86:-50 87:-40 88:-50 89:-50 93:-36 95:-72 97:-16 98:-20 99:-20 100:-20 101:-20 103:-20 104:-20 107:-20 108:-20 111:-20 113:-20 115:-10 116:10 118:10 119:10 121:9 125:-36 196:-71 201:-21 230:-16 231:-20 233:-20 246:-20 339:-20 8211:-11 8212:-11 8216:20 8217:20 8220:20 8221:20 8230:-91
120 526 41:-10 45:-21 65:10 67:-10 71:-10 74:-20 79:-10 81:-10 84:-20 85:-31 86:-70 87:-51 89:-60 93:-10 97:-14 99:-20 100:-20 101:-20 103:-10 111:-20 112:-20 113:-20 120:5 125:-10 196:10 230:-14 231:-20 233:-20 246:-20 339:-20 8211:-21 8212:-21 8217:9 8221:9
121 512 38:-12 41:-36 44:-91 45:-11 46:-91 47:-41 64:-11 65:-71 66:-21 68:-21 69:-21 70:-21 72:-21 73:-21 74:-40 75:-21 76:-21 77:-21 78:-21 80:-21 82:-21 85:-21 86:-50 87:-40 88:-50 89:-50 93:-36 95:-72 97:-16 98:-20 99:-20 100:-20 101:-20 103:-20 104:-20 107:-20 108:-20 111:-20 113:-20 115:-10 116:10 118:10 119:10 121:9 125:-36 196:-71 201:-21 230:-16 231:-20 233:-20 246:-20 339:-20 8211:-11 8212:-11 8216:20 8217:20 8220:20 8221:20 8230:-91
122 456 41:-10 85:-20 86:-60 87:-50 89:-51 93:-10 112:-10 125:-10 8217:10 8221:10
123 344 35:-19 38:-21 40:-51 45:-40 58:-39 59:-39 65:-30 67:-20 71:-20 79:-20 81:-20 83:-10 85:-10 91:-51 99:-30 100:-30 101:-30 106:102 109:-20 110:-20 111:-30 113:-30 114:-20 115:-20 116:-10 117:-20 118:-20 119:-20 120:-10 121:10 122:-10 123:-51 196:-30 231:-30 233:-30 246:-30 339:-30 8211:-40 8212:-40 8216:-19 8220:-19
124 291
125 344 41:-51 44:-40 46:-40 93:-51 125:-51 8230:-40
126 530
160 233 84:-20 86:-30 87:-30 89:-30
163 500
167 491
196 664 34:-60 39:-60 41:-30 42:-110 45:-30 65:10 66:-10 67:-39 68:-10 69:-10 70:-10 71:-39 72:-10 73:-10 74:-15 75:-10 76:-10 77:-10 78:-10 79:-39 80:-10 81:-39 82:-10 84:-61 85:-69 86:-119 87:-99 89:-90 92:-60 93:-30 97:-5 99:-20 100:-20 101:-20 106:-10 111:-20 112:-30 113:-20 116:-20 117:-21 118:-60 119:-60 121:-50 125:-30 196:10 201:-10 230:-5 231:-20 233:-20 246:-20 339:-20 8211:-30 8212:-30 8216:-90 8217:-80 8220:-90 8221:-80
201 603 85:-15 86:-15 87:-15 89:-15 103:-10 112:-20 117:-10 118:-21 119:-21 121:-20
230 786 34:-20 39:-20 41:-10 42:-20 44:-20 45:10 46:-20 47:-10 65:-20 66:-10 68:-10 69:-10 70:-10 72:-10 73:-10 74:-20 75:-10 76:-10 80:-10 82:-10 84:-50 85:-30 86:-70 87:-60 88:-20 89:-70 92:-21 93:-10 95:-40 97:-10 98:-10 102:-10 104:-10 107:-10 108:-10 112:-10 118:-10 119:-10 121:-10 125:-10 196:-20 201:-10 230:-10 8211:10 8212:10 8216:-30 8217:-10 8220:-30 8221:-10 8230:-20
231 488 65:-11 66:-11 68:-11 69:-11 70:-11 72:-11 73:-11 74:-21 75:-11 76:-11 80:-11 82:-11 84:-40 85:-30 86:-70 87:-60 88:-20 89:-60 95:-21 98:-11 104:-11 107:-11 108:-11 112:-10 196:-11 201:-11 8216:-10 8220:-10
233 510 34:-20 39:-20 41:-10 42:-20 44:-20 45:10 46:-20 47:-10 65:-20 66:-10 68:-10 69:-10 70:-10 72:-10 73:-10 74:-20 75:-10 76:-10 80:-10 82:-10 84:-50 85:-30 86:-70 87:-60 88:-20 89:-70 92:-21 93:-10 95:-40 97:-10 98:-10 102:-10 104:-10 107:-10 108:-10 112:-10 118:-10 119:-10 121:-10 125:-10 196:-20 201:-10 230:-10 8211:10 8212:10 8216:-30 8217:-10 8220:-30 8221:-10 8230:-20
246 549 34:-41 39:-41 41:-11 42:-21 44:-20 45:10 46:-20 47:-20 65:-40 66:-20 68:-20 69:-20 70:-20 72:-20 73:-20 74:-10 75:-20 76:-20 77:-10 78:-10 80:-20 82:-20 83:-10 84:-60 85:-40 86:-80 87:-70 88:-21 89:-80 92:-21 93:-11 95:-50 98:-10 104:-10 107:-10 108:-10 112:-10 116:-10 117:-10 120:-20 121:-10 125:-11 196:-40 201:-20 8211:10 8212:10 8216:-50 8217:-20 8220:-50 8221:-20 8230:-20
339 872 34:-20 39:-20 41:-10 42:-20 44:-20 45:10 46:-20 47:-10 65:-20 66:-10 68:-10 69:-10 70:-10 72:-10 73:-10 74:-20 75:-10 76:-10 80:-10 82:-10 84:-50 85:-30 86:-70 87:-60 88:-20 89:-70 92:-21 93:-10 95:-40 97:-10 98:-10 102:-10 104:-10 107:-10 108:-10 112:-10 118:-10 119:-10 121:-10 125:-10 196:-20 201:-10 230:-10 8211:10 8212:10 8216:-30 8217:-10 8220:-30 8221:-10 8230:-20
8211 512 41:-40 44:-48 46:-48 47:-30 65:-30 67:10 71:10 74:-20 77:-10 78:-10 79:10 81:10 84:-42 85:-10 86:-78 87:-68 88:-40 89:-69 90:-10 92:-39 93:-40 99:10 100:10 101:10 102:-10 111:10 113:10 118:-10 119:-10 120:-20 121:-10 125:-40 196:-30 231:10 233:10 246:10 339:10 8216:-37 8217:-18 8220:-37 8221:-18 8230:-48
8212 812 41:-40 44:-48 46:-48 47:-30 65:-30 67:10 71:10 74:-20 77:-10 78:-10 79:10 81:10 84:-42 85:-10 86:-78 87:-68 88:-40 89:-69 90:-10 92:-39 93:-40 99:10 100:10 101:10 102:-10 111:10 113:10 118:-10 119:-10 120:-20 121:-10 125:-40 196:-30 231:10 233:10 246:10 339:10 8216:-37 8217:-18 8220:-37 8221:-18 8230:-48
8216 212 33:-20 35:-29 38:-30 40:-38 44:-78 45:-40 46:-78 47:-80 63:-20 64:-30 65:-80 66:-10 67:-20 68:-10 69:-10 70:-10 71:-20 72:-10 73:-10 75:-10 76:-10 79:-20 80:-10 81:-20 82:-10 84:30 90:20 91:-38 95:-60 97:-40 99:-59 100:-59 101:-59 103:-60 111:-59 112:-20 113:-59 115:-40 116:10 118:21 119:21 120:10 121:20 123:-38 196:-80 201:-10 230:-40 231:-59 233:-59 246:-59 339:-59 8211:-40 8212:-40 8216:-10 8220:-10 8230:-78
8217 212 38:-40 40:-49 44:-98 45:-60 46:-98 47:-100 63:-20 64:-100 65:-90 67:-40 71:-40 79:-40 81:-40 84:20 87:10 91:-49 95:-69 97:-70 99:-89 100:-89 101:-89 102:-40 103:-70 106:-10 109:-40 110:-40 111:-89 112:-41 113:-89 114:-40 115:-80 116:-30 117:-40 120:-20 121:-19 122:-40 123:-49 196:-90 230:-70 231:-89 233:-89 246:-89 339:-89 8211:-60 8212:-60 8230:-98
8220 415 33:-20 35:-29 38:-30 40:-38 44:-78 45:-40 46:-78 47:-80 63:-20 64:-30 65:-80 66:-10 67:-20 68:-10 69:-10 70:-10 71:-20 72:-10 73:-10 75:-10 76:-10 79:-20 80:-10 81:-20 82:-10 84:30 90:20 91:-38 95:-60 97:-40 99:-59 100:-59 101:-59 103:-60 111:-59 112:-20 113:-59 115:-40 116:10 118:21 119:21 120:10 121:20 123:-38 196:-80 201:-10 230:-40 231:-59 233:-59 246:-59 339:-59 8211:-40 8212:-40 8216:-10 8220:-10 8230:-78
8221 415 38:-40 40:-49 44:-98 45:-60 46:-98 47:-100 63:-20 64:-100 65:-90 67:-40 71:-40 79:-40 81:-40 84:20 87:10 91:-49 95:-69 97:-70 99:-89 100:-89 101:-89 102:-40 103:-70 106:-10 109:-40 110:-40 111:-89 112:-41 113:-89 114:-40 115:-80 116:-30 117:-40 120:-20 121:-19 122:-40 123:-49 196:-90 230:-70 231:-89 233:-89 246:-89 339:-89 8211:-60 8212:-60 8230:-98
8230 820 34:-80 39:-80 41:-49 42:-129 44:-40 45:-39 46:-40 67:-59 71:-59 79:-59 81:-59 84:-80 85:-60 86:-130 87:-120 89:-100 92:-129 93:-49 97:-20 99:-30 100:-30 101:-30 103:-19 106:12 111:-30 112:-30 113:-30 115:-19 116:-40 117:-40 118:-90 119:-90 121:-40 122:-19 125:-49 230:-20 231:-30 233:-30 246:-30 339:-30 8211:-39 8212:-39 8216:-100 8217:-100 8220:-100 8221:-100 8230:-40
8364 500
