slot	answers	{"topics":[],"family":"Liberation Serif","version":"1.070","em":"1000","style":"serif","rows":[],"old_heights":{"ascender":"","descender":"","line_gap":"0"},"new_heights":{"ascender":"","descender":"","line_gap":"0"},"missing_width":"","own_text":"","delivery":"by_choice","prefilled":{"old_heights":{"ascender":"","descender":"","line_gap":"0"},"missing_width":""},"compared_families":{"before":"","after":""},"renames":[],"redrawn":"","added":"","other":"","new_version":"2.000","new_family":"","example_choice":{"sample":"Contract","column":15,"style":"regular"},"roster":{"opened":{"regular":{"style":"Regular","is_bold_or_italic":false,"family":"Liberation Serif","version":"1.070","em":2048,"fingerprint":4268453762},"bold":{"style":"Bold","is_bold_or_italic":true,"family":"Liberation Serif","version":"1.070","em":2048,"fingerprint":3865040878}},"before":{"regular":{"style":"Regular","is_bold_or_italic":false,"family":"Liberation Serif","version":"1.070","em":2048,"fingerprint":4268453762},"bold":{"style":"Bold","is_bold_or_italic":true,"family":"Liberation Serif","version":"1.070","em":2048,"fingerprint":3865040878}},"after":{"regular":{"style":"Regular","is_bold_or_italic":false,"family":"Liberation Serif","version":"1.070","em":2048,"fingerprint":1552668106}},"fates":{"bold":"kept"}}}
slot	old-file	null
record	family-files/4268453762 Regular	{"family":"Liberation Serif","version":"1.070","face":{"name":"Regular","is_bold_or_italic":false},"names":{"menu":"Liberation Serif","style":"Regular","postscript":"LiberationSerif"},"maps":{"last_codes":[["windows_full",1114111]],"disputed":[]},"font":{"em":2048,"widths":[[" ",512],["!",682],["\"",836],["#",1024],["$",1024],["%",1706],["&",1593],["'",369],["(",682],[")",682],["*",1024],["+",1155],[",",512],["-",682],[".",512],["/",569],["0",1024],["1",1024],["2",1024],["3",1024],["4",1024],["5",1024],["6",1024],["7",1024],["8",1024],["9",1024],[":",569],[";",569],["<",1155],["=",1155],[">",1155],["?",909],["@",1886],["A",1479],["B",1366],["C",1366],["D",1479],["E",1251],["F",1139],["G",1479],["H",1479],["I",682],["J",797],["K",1479],["L",1251],["M",1821],["N",1479],["O",1479],["P",1139],["Q",1479],["R",1366],["S",1139],["T",1251],["U",1479],["V",1479],["W",1933],["X",1479],["Y",1479],["Z",1251],["[",682],["\\",569],["]",682],["^",961],["_",1024],["`",682],["a",909],["b",1024],["c",909],["d",1024],["e",909],["f",682],["g",1024],["h",1024],["i",569],["j",569],["k",1024],["l",569],["m",1593],["n",1024],["o",1024],["p",1024],["q",1024],["r",682],["s",797],["t",569],["u",1024],["v",1024],["w",1479],["x",1024],["y",1024],["z",909],["{",983],["|",410],["}",983],["~",1108],["£",1024],["§",1024],["è",909],["é",909],["ö",1024],["ü",1024],["–",1024],["—",2048],["’",682],["“",909],["”",909],["€",1024]],"kerning":[[{"left":" ","right":"A"},-113],[{"left":" ","right":"T"},-37],[{"left":" ","right":"V"},-37],[{"left":" ","right":"W"},-37],[{"left":" ","right":"Y"},-76],[{"left":"1","right":"1"},-76],[{"left":"A","right":" "},-113],[{"left":"A","right":"T"},-227],[{"left":"A","right":"V"},-264],[{"left":"A","right":"W"},-164],[{"left":"A","right":"Y"},-188],[{"left":"A","right":"v"},-152],[{"left":"A","right":"w"},-188],[{"left":"A","right":"y"},-188],[{"left":"A","right":"’"},-227],[{"left":"F","right":","},-164],[{"left":"F","right":"."},-164],[{"left":"F","right":"A"},-152],[{"left":"L","right":" "},-76],[{"left":"L","right":"T"},-188],[{"left":"L","right":"V"},-188],[{"left":"L","right":"W"},-152],[{"left":"L","right":"Y"},-205],[{"left":"L","right":"y"},-113],[{"left":"L","right":"’"},-188],[{"left":"P","right":" "},-76],[{"left":"P","right":","},-227],[{"left":"P","right":"."},-227],[{"left":"P","right":"A"},-188],[{"left":"R","right":"T"},-123],[{"left":"R","right":"V"},-164],[{"left":"R","right":"W"},-113],[{"left":"R","right":"Y"},-113],[{"left":"R","right":"y"},-82],[{"left":"T","right":" "},-37],[{"left":"T","right":","},-152],[{"left":"T","right":"-"},-188],[{"left":"T","right":"."},-152],[{"left":"T","right":":"},-102],[{"left":"T","right":";"},-113],[{"left":"T","right":"A"},-164],[{"left":"T","right":"O"},-37],[{"left":"T","right":"a"},-143],[{"left":"T","right":"c"},-143],[{"left":"T","right":"e"},-143],[{"left":"T","right":"i"},-72],[{"left":"T","right":"o"},-143],[{"left":"T","right":"r"},-72],[{"left":"T","right":"s"},-143],[{"left":"T","right":"u"},-72],[{"left":"T","right":"w"},-143],[{"left":"T","right":"y"},-143],[{"left":"V","right":" "},-37],[{"left":"V","right":","},-264],[{"left":"V","right":"-"},-188],[{"left":"V","right":"."},-264],[{"left":"V","right":":"},-152],[{"left":"V","right":";"},-152],[{"left":"V","right":"A"},-264],[{"left":"V","right":"a"},-227],[{"left":"V","right":"e"},-227],[{"left":"V","right":"i"},-123],[{"left":"V","right":"o"},-264],[{"left":"V","right":"r"},-123],[{"left":"V","right":"u"},-123],[{"left":"V","right":"y"},-227],[{"left":"W","right":" "},-37],[{"left":"W","right":","},-188],[{"left":"W","right":"-"},-113],[{"left":"W","right":"."},-188],[{"left":"W","right":":"},-76],[{"left":"W","right":";"},-76],[{"left":"W","right":"A"},-227],[{"left":"W","right":"a"},-164],[{"left":"W","right":"e"},-164],[{"left":"W","right":"i"},-82],[{"left":"W","right":"o"},-164],[{"left":"W","right":"r"},-82],[{"left":"W","right":"u"},-82],[{"left":"W","right":"y"},-123],[{"left":"Y","right":" "},-76],[{"left":"Y","right":","},-264],[{"left":"Y","right":"-"},-227],[{"left":"Y","right":"."},-264],[{"left":"Y","right":":"},-188],[{"left":"Y","right":";"},-188],[{"left":"Y","right":"A"},-227],[{"left":"Y","right":"a"},-205],[{"left":"Y","right":"e"},-205],[{"left":"Y","right":"i"},-113],[{"left":"Y","right":"o"},-205],[{"left":"Y","right":"p"},-188],[{"left":"Y","right":"q"},-227],[{"left":"Y","right":"u"},-227],[{"left":"Y","right":"v"},-205],[{"left":"f","right":"f"},-37],[{"left":"f","right":"’"},113],[{"left":"r","right":","},-82],[{"left":"r","right":"-"},-41],[{"left":"r","right":"."},-113],[{"left":"r","right":"g"},-37],[{"left":"r","right":"’"},76],[{"left":"v","right":","},-133],[{"left":"v","right":"."},-133],[{"left":"w","right":","},-133],[{"left":"w","right":"."},-133],[{"left":"y","right":","},-133],[{"left":"y","right":"."},-133],[{"left":"’","right":" "},-152],[{"left":"’","right":"s"},-113],[{"left":"’","right":"t"},-37],[{"left":"’","right":"’"},-152]],"heights":{"ascender":1825,"descender":443,"line_gap":87},"missing_width":1593},"metrics":{"hhea":{"ascender":1825,"descender":-443,"line_gap":87},"typo":{"ascender":1420,"descender":-442,"line_gap":307},"windows":{"ascender":1825,"descender":443,"line_gap":0},"preferred":"hhea"},"glyphs":{"numbers":[[" ",1],["!",2],["\"",3],["#",4],["$",5],["%",6],["&",7],["'",8],["(",9],[")",10],["*",11],["+",12],[",",13],["-",14],[".",15],["/",16],["0",17],["1",18],["2",19],["3",20],["4",21],["5",22],["6",23],["7",24],["8",25],["9",26],[":",27],[";",28],["<",29],["=",30],[">",31],["?",32],["@",33],["A",34],["B",35],["C",36],["D",37],["E",38],["F",39],["G",40],["H",41],["I",42],["J",43],["K",44],["L",45],["M",46],["N",47],["O",48],["P",49],["Q",50],["R",51],["S",52],["T",53],["U",54],["V",55],["W",56],["X",57],["Y",58],["Z",59],["[",60],["\\",61],["]",62],["^",63],["_",64],["`",65],["a",66],["b",67],["c",68],["d",69],["e",70],["f",71],["g",72],["h",73],["i",74],["j",75],["k",76],["l",77],["m",78],["n",79],["o",80],["p",81],["q",82],["r",83],["s",84],["t",85],["u",86],["v",87],["w",88],["x",89],["y",90],["z",91],["{",92],["|",93],["}",94],["~",95],["£",96],["§",97],["è",98],["é",99],["ö",100],["ü",101],["–",102],["—",103],["’",104],["“",105],["”",106],["€",107]],"widths":[1593,512,682,836,1024,1024,1706,1593,369,682,682,1024,1155,512,682,512,569,1024,1024,1024,1024,1024,1024,1024,1024,1024,1024,569,569,1155,1155,1155,909,1886,1479,1366,1366,1479,1251,1139,1479,1479,682,797,1479,1251,1821,1479,1479,1139,1479,1366,1139,1251,1479,1479,1933,1479,1479,1251,682,569,682,961,1024,682,909,1024,909,1024,909,682,1024,1024,569,569,1024,569,1593,1024,1024,1024,1024,682,797,569,1024,1024,1479,1024,1024,909,983,410,983,1108,1024,1024,909,909,1024,1024,1024,2048,682,909,909,1024],"heights":[],"drawings":[3635605021,3635605021,3635605021,3635605021,3635605021,3635605021,3635605021,3635605021,3635605021,3635605021,3635605021,3635605021,3635605021,3635605021,3635605021,3635605021,3635605021,3635605021,3635605021,3635605021,3635605021,3635605021,3635605021,3635605021,3635605021,3635605021,3635605021,3635605021,3635605021,3635605021,3635605021,3635605021,3635605021,3635605021,3635605021,3635605021,3635605021,3635605021,3635605021,3635605021,3635605021,3635605021,3635605021,3635605021,3635605021,3635605021,3635605021,3635605021,3635605021,3635605021,3635605021,3635605021,3635605021,3635605021,3635605021,3635605021,3635605021,3635605021,3635605021,3635605021,3635605021,3635605021,3635605021,3635605021,3635605021,3635605021,3635605021,3635605021,3635605021,3635605021,3635605021,3635605021,3635605021,3635605021,3635605021,3635605021,3635605021,3635605021,3635605021,3635605021,3635605021,3635605021,3635605021,3635605021,3635605021,3635605021,3635605021,3635605021,3635605021,3635605021,3635605021,3635605021,3635605021,3635605021,3635605021,3635605021,3635605021,3635605021,3635605021,3635605021,3635605021,3635605021,3635605021,3635605021,3635605021,3635605021,3635605021,3635605021]},"outline_sum":0,"positioning_sum":1597487304,"layout_sum":0}
record	style-answers/1552668106 4268453762 Regular	{"topics":["widths"],"family":"Liberation Serif","version":"1.070","em":"2048","style":"serif","rows":[{"id":1,"topic":"widths","first":"e","second":"","before":"909","after":"949"}],"old_heights":{"ascender":"1825","descender":"-443","line_gap":"87"},"new_heights":{"ascender":"1825","descender":"-443","line_gap":"87"},"missing_width":"1593","own_text":"","delivery":"by_choice","opened_file":4268453762,"compared_file":4268453762,"prefilled":{"old_heights":{"ascender":"1825","descender":"-443","line_gap":"87"},"missing_width":"1593"},"compared_families":{"before":"Liberation Serif","after":"Liberation Serif"},"renames":[{"kind":"postscript","before":"LiberationSerif","after":"LiberationSerif-Roman"}],"found_pairs":false,"redrawn":"","added":"","other":"","new_version":"","new_family":""}
record	family-files/3865040878 Bold	{"family":"Liberation Serif","version":"1.070","face":{"name":"Bold","is_bold_or_italic":true},"names":{"menu":"Liberation Serif","style":"Bold","postscript":""},"maps":{"last_codes":[["windows_full",1114111]],"disputed":[]},"font":{"em":2048,"widths":[[" ",512],["!",682],["\"",1137],["#",1024],["$",1024],["%",2048],["&",1706],["'",569],["(",682],[")",682],["*",1024],["+",1167],[",",512],["-",682],[".",512],["/",569],["0",1024],["1",1024],["2",1024],["3",1024],["4",1024],["5",1024],["6",1024],["7",1024],["8",1024],["9",1024],[":",682],[";",682],["<",1167],["=",1167],[">",1167],["?",1024],["@",1905],["A",1479],["B",1366],["C",1479],["D",1479],["E",1366],["F",1251],["G",1593],["H",1593],["I",797],["J",1024],["K",1593],["L",1366],["M",1933],["N",1479],["O",1593],["P",1251],["Q",1593],["R",1479],["S",1139],["T",1366],["U",1479],["V",1479],["W",2048],["X",1479],["Y",1479],["Z",1366],["[",682],["\\",569],["]",682],["^",1190],["_",1024],["`",682],["a",1024],["b",1139],["c",909],["d",1139],["e",909],["f",682],["g",1024],["h",1139],["i",569],["j",682],["k",1139],["l",569],["m",1706],["n",1139],["o",1024],["p",1139],["q",1139],["r",909],["s",797],["t",682],["u",1139],["v",1024],["w",1479],["x",1024],["y",1024],["z",909],["{",807],["|",451],["}",807],["~",1065],["£",1024],["§",1024],["è",909],["é",909],["ö",1024],["ü",1139],["–",1024],["—",2048],["’",682],["“",1024],["”",1024],["€",1024]],"kerning":[[{"left":" ","right":"A"},-113],[{"left":" ","right":"T"},-37],[{"left":" ","right":"V"},-37],[{"left":" ","right":"W"},-37],[{"left":" ","right":"Y"},-76],[{"left":"1","right":"1"},-113],[{"left":"A","right":" "},-113],[{"left":"A","right":"T"},-152],[{"left":"A","right":"V"},-264],[{"left":"A","right":"W"},-227],[{"left":"A","right":"Y"},-188],[{"left":"A","right":"v"},-152],[{"left":"A","right":"w"},-152],[{"left":"A","right":"y"},-152],[{"left":"A","right":"’"},-152],[{"left":"F","right":" "},-76],[{"left":"F","right":","},-188],[{"left":"F","right":"."},-188],[{"left":"F","right":"A"},-152],[{"left":"L","right":" "},-113],[{"left":"L","right":"T"},-188],[{"left":"L","right":"V"},-188],[{"left":"L","right":"W"},-188],[{"left":"L","right":"Y"},-188],[{"left":"L","right":"y"},-113],[{"left":"L","right":"’"},-188],[{"left":"P","right":" "},-113],[{"left":"P","right":","},-188],[{"left":"P","right":"."},-188],[{"left":"P","right":"A"},-152],[{"left":"R","right":"T"},-72],[{"left":"R","right":"V"},-72],[{"left":"R","right":"W"},-72],[{"left":"R","right":"Y"},-72],[{"left":"R","right":"y"},-72],[{"left":"T","right":" "},-37],[{"left":"T","right":","},-152],[{"left":"T","right":"-"},-188],[{"left":"T","right":"."},-152],[{"left":"T","right":":"},-152],[{"left":"T","right":";"},-152],[{"left":"T","right":"A"},-152],[{"left":"T","right":"O"},-37],[{"left":"T","right":"a"},-188],[{"left":"T","right":"c"},-188],[{"left":"T","right":"e"},-188],[{"left":"T","right":"i"},-37],[{"left":"T","right":"o"},-188],[{"left":"T","right":"r"},-152],[{"left":"T","right":"s"},-188],[{"left":"T","right":"u"},-188],[{"left":"T","right":"w"},-152],[{"left":"T","right":"y"},-152],[{"left":"V","right":" "},-37],[{"left":"V","right":","},-264],[{"left":"V","right":"-"},-152],[{"left":"V","right":"."},-264],[{"left":"V","right":":"},-188],[{"left":"V","right":";"},-188],[{"left":"V","right":"A"},-264],[{"left":"V","right":"O"},-41],[{"left":"V","right":"a"},-188],[{"left":"V","right":"e"},-188],[{"left":"V","right":"i"},-76],[{"left":"V","right":"o"},-188],[{"left":"V","right":"r"},-152],[{"left":"V","right":"u"},-188],[{"left":"V","right":"y"},-188],[{"left":"W","right":" "},-37],[{"left":"W","right":","},-188],[{"left":"W","right":"-"},-76],[{"left":"W","right":"."},-188],[{"left":"W","right":":"},-113],[{"left":"W","right":";"},-113],[{"left":"W","right":"A"},-227],[{"left":"W","right":"a"},-113],[{"left":"W","right":"e"},-113],[{"left":"W","right":"i"},-37],[{"left":"W","right":"o"},-113],[{"left":"W","right":"r"},-37],[{"left":"W","right":"u"},-37],[{"left":"W","right":"y"},-76],[{"left":"Y","right":" "},-76],[{"left":"Y","right":","},-188],[{"left":"Y","right":"-"},-188],[{"left":"Y","right":"."},-188],[{"left":"Y","right":":"},-188],[{"left":"Y","right":";"},-188],[{"left":"Y","right":"A"},-188],[{"left":"Y","right":"a"},-227],[{"left":"Y","right":"e"},-227],[{"left":"Y","right":"i"},-76],[{"left":"Y","right":"o"},-227],[{"left":"Y","right":"p"},-188],[{"left":"Y","right":"q"},-227],[{"left":"Y","right":"u"},-188],[{"left":"Y","right":"v"},-227],[{"left":"f","right":"’"},113],[{"left":"r","right":" "},-37],[{"left":"r","right":","},-188],[{"left":"r","right":"-"},-76],[{"left":"r","right":"."},-188],[{"left":"r","right":"c"},-37],[{"left":"r","right":"e"},-37],[{"left":"r","right":"o"},-37],[{"left":"r","right":"q"},-37],[{"left":"r","right":"’"},37],[{"left":"v","right":","},-113],[{"left":"v","right":"."},-113],[{"left":"w","right":","},-113],[{"left":"w","right":"."},-113],[{"left":"y","right":","},-113],[{"left":"y","right":"."},-113],[{"left":"’","right":" "},-152],[{"left":"’","right":"s"},-76],[{"left":"’","right":"’"},-152]],"heights":{"ascender":1825,"descender":443,"line_gap":87},"missing_width":1593},"metrics":{"hhea":{"ascender":1825,"descender":-443,"line_gap":87},"typo":{"ascender":1420,"descender":-442,"line_gap":307},"windows":{"ascender":1825,"descender":443,"line_gap":0},"preferred":"hhea"},"glyphs":{"numbers":[[" ",1],["!",2],["\"",3],["#",4],["$",5],["%",6],["&",7],["'",8],["(",9],[")",10],["*",11],["+",12],[",",13],["-",14],[".",15],["/",16],["0",17],["1",18],["2",19],["3",20],["4",21],["5",22],["6",23],["7",24],["8",25],["9",26],[":",27],[";",28],["<",29],["=",30],[">",31],["?",32],["@",33],["A",34],["B",35],["C",36],["D",37],["E",38],["F",39],["G",40],["H",41],["I",42],["J",43],["K",44],["L",45],["M",46],["N",47],["O",48],["P",49],["Q",50],["R",51],["S",52],["T",53],["U",54],["V",55],["W",56],["X",57],["Y",58],["Z",59],["[",60],["\\",61],["]",62],["^",63],["_",64],["`",65],["a",66],["b",67],["c",68],["d",69],["e",70],["f",71],["g",72],["h",73],["i",74],["j",75],["k",76],["l",77],["m",78],["n",79],["o",80],["p",81],["q",82],["r",83],["s",84],["t",85],["u",86],["v",87],["w",88],["x",89],["y",90],["z",91],["{",92],["|",93],["}",94],["~",95],["£",96],["§",97],["è",98],["é",99],["ö",100],["ü",101],["–",102],["—",103],["’",104],["“",105],["”",106],["€",107]],"widths":[1593,512,682,1137,1024,1024,2048,1706,569,682,682,1024,1167,512,682,512,569,1024,1024,1024,1024,1024,1024,1024,1024,1024,1024,682,682,1167,1167,1167,1024,1905,1479,1366,1479,1479,1366,1251,1593,1593,797,1024,1593,1366,1933,1479,1593,1251,1593,1479,1139,1366,1479,1479,2048,1479,1479,1366,682,569,682,1190,1024,682,1024,1139,909,1139,909,682,1024,1139,569,682,1139,569,1706,1139,1024,1139,1139,909,797,682,1139,1024,1479,1024,1024,909,807,451,807,1065,1024,1024,909,909,1024,1139,1024,2048,682,1024,1024,1024],"heights":[],"drawings":[3635605021,3635605021,3635605021,3635605021,3635605021,3635605021,3635605021,3635605021,3635605021,3635605021,3635605021,3635605021,3635605021,3635605021,3635605021,3635605021,3635605021,3635605021,3635605021,3635605021,3635605021,3635605021,3635605021,3635605021,3635605021,3635605021,3635605021,3635605021,3635605021,3635605021,3635605021,3635605021,3635605021,3635605021,3635605021,3635605021,3635605021,3635605021,3635605021,3635605021,3635605021,3635605021,3635605021,3635605021,3635605021,3635605021,3635605021,3635605021,3635605021,3635605021,3635605021,3635605021,3635605021,3635605021,3635605021,3635605021,3635605021,3635605021,3635605021,3635605021,3635605021,3635605021,3635605021,3635605021,3635605021,3635605021,3635605021,3635605021,3635605021,3635605021,3635605021,3635605021,3635605021,3635605021,3635605021,3635605021,3635605021,3635605021,3635605021,3635605021,3635605021,3635605021,3635605021,3635605021,3635605021,3635605021,3635605021,3635605021,3635605021,3635605021,3635605021,3635605021,3635605021,3635605021,3635605021,3635605021,3635605021,3635605021,3635605021,3635605021,3635605021,3635605021,3635605021,3635605021,3635605021,3635605021,3635605021,3635605021]},"outline_sum":0,"positioning_sum":2577794087,"layout_sum":0}
