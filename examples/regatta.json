{
  "points_per_second": 40000,
  "points_per_frame": 1970,
  "mirrors": {
    "x": {"hertz": 2500, "damping_percent": 70},
    "y": {"hertz": 2300, "damping_percent": 66}
  },
  "forbidden": [
    {"rectangle": {"from": [-32768, -32768], "to": [32767, -25000]}},
    {"polygon": [[17000, -25000], [21000, -18500], [32767, -18500], [32767, -25000]]},
    {"circle": {"center": [23500, 23000], "radius": 2500}}
  ],
  "frames": [
    {"strokes": [
      {"name": "hull", "importance": 9, "colors": ["#ff8000"], "closed": true,
       "points": [[-20000, -9000], [9000, -9000], [3000, -14000], [-17000, -14000]]},
      {"name": "mainsail", "importance": 8, "colors": ["#ffffff"], "closed": true,
       "points": [[-7000, -7500], [-7000, 18000], [-19000, -7500]]},
      {"name": "jib", "importance": 7, "colors": ["#ff2020", "#ff9000", "#ffff00", "#20ff40", "#00c0ff", "#c040ff", "#c040ff", "#ff2020"], "closed": true,
       "points": [[-5200, 15000], [-1970, 11250], [1060, 7500], [3700, 3750], [5780, 0],
         [7160, -3750], [7770, -7500], [-5200, -7500]]},
      {"name": "pennant", "importance": 4, "colors": ["#ff2020"],
       "points": [[-7000, 18000], [-7000, 22000], [-12000, 21100], [-7000, 19400]]},
      {"name": "sea", "importance": 6, "colors": ["#0060ff", "#0060ff", "#0060ff", "#0060ff", "#00e0ff", "#00e0ff", "#00e0ff", "#00e0ff"],
       "points": [[-30000, -19500], [-28120, -17970], [-26250, -17030], [-24380, -17030],
         [-22500, -17970], [-20620, -19500], [-18750, -21030], [-16880, -21970], [-15000, -21970],
         [-13120, -21030], [-11250, -19500], [-9380, -17970], [-7500, -17030], [-5620, -17030],
         [-3750, -17970], [-1880, -19500], [0, -21030], [1880, -21970], [3750, -21970],
         [5620, -21030], [7500, -19500], [9380, -17970], [11250, -17030], [13120, -17030],
         [15000, -17970], [16880, -19500], [18750, -21030], [20620, -21970], [22500, -21970],
         [24380, -21030], [26250, -19500], [28120, -17970], [30000, -17030]]},
      {"name": "star", "importance": 3, "colors": ["#ffff40"], "closed": true,
       "points": [[-23000, 26200], [-21960, 23430], [-19010, 23300], [-21320, 21450],
         [-20530, 18600], [-23000, 20240], [-25470, 18600], [-24680, 21450], [-26990, 23300],
         [-24040, 23430]]},
      {"name": "spark", "importance": 1, "colors": ["#ff2020"],
       "points": [[17000, 21250], [17000, 26250]]},
      {"name": "spark", "importance": 1, "colors": ["#ff9000"],
       "points": [[18120, 20950], [20620, 25280]]},
      {"name": "spark", "importance": 1, "colors": ["#ffff00"],
       "points": [[18950, 20120], [23280, 22620]]},
      {"name": "spark", "importance": 1, "colors": ["#20ff40"],
       "points": [[19250, 19000], [24250, 19000]]},
      {"name": "spark", "importance": 1, "colors": ["#00c0ff"],
       "points": [[18950, 17880], [23280, 15380]]},
      {"name": "spark", "importance": 1, "colors": ["#c040ff"],
       "points": [[18120, 17050], [20620, 12720]]},
      {"name": "spark", "importance": 1, "colors": ["#ff2020"],
       "points": [[17000, 16750], [17000, 11750]]},
      {"name": "spark", "importance": 1, "colors": ["#ff9000"],
       "points": [[15880, 17050], [13380, 12720]]},
      {"name": "spark", "importance": 1, "colors": ["#ffff00"],
       "points": [[15050, 17880], [10720, 15370]]},
      {"name": "spark", "importance": 1, "colors": ["#20ff40"],
       "points": [[14750, 19000], [9750, 19000]]},
      {"name": "spark", "importance": 1, "colors": ["#00c0ff"],
       "points": [[15050, 20120], [10720, 22620]]},
      {"name": "spark", "importance": 1, "colors": ["#c040ff"],
       "points": [[15880, 20950], [13370, 25280]]}
    ]},
    {"strokes": [
      {"name": "hull", "importance": 9, "colors": ["#ff8000"], "closed": true,
       "points": [[-19990, -9610], [8990, -8350], [3210, -13610], [-16770, -14470]]},
      {"name": "mainsail", "importance": 8, "colors": ["#ffffff"], "closed": true,
       "points": [[-7060, -7540], [-8170, 17930], [-19050, -8060]]},
      {"name": "jib", "importance": 7, "colors": ["#ff2020", "#ff9000", "#ffff00", "#20ff40", "#00c0ff", "#c040ff", "#c040ff", "#ff2020"], "closed": true,
       "points": [[-6240, 15010], [-2850, 11410], [340, 7790], [3140, 4160], [5380, 500],
         [6920, -3190], [7700, -6910], [-5270, -7470]]},
      {"name": "pennant", "importance": 4, "colors": ["#ff2020"],
       "points": [[-8170, 17930], [-8340, 21930], [-13290, 20610], [-8230, 19330]]},
      {"name": "sea", "importance": 6, "colors": ["#0060ff", "#0060ff", "#0060ff", "#0060ff", "#00e0ff", "#00e0ff", "#00e0ff", "#00e0ff"],
       "points": [[-30000, -17250], [-28120, -16910], [-26250, -17570], [-24380, -18960],
         [-22500, -20560], [-20620, -21750], [-18750, -22090], [-16880, -21430], [-15000, -20040],
         [-13120, -18440], [-11250, -17250], [-9380, -16910], [-7500, -17570], [-5620, -18960],
         [-3750, -20560], [-1880, -21750], [0, -22090], [1880, -21430], [3750, -20040],
         [5620, -18440], [7500, -17250], [9380, -16910], [11250, -17570], [13120, -18960],
         [15000, -20560], [16880, -21750], [18750, -22090], [20620, -21430], [22500, -20040],
         [24380, -18440], [26250, -17250], [28120, -16910], [30000, -17570]]},
      {"name": "star", "importance": 3, "colors": ["#ffff40"], "closed": true,
       "points": [[-22130, 26110], [-21690, 23180], [-18820, 22440], [-21470, 21120],
         [-21290, 18160], [-23370, 20270], [-26120, 19190], [-24750, 21820], [-26640, 24100],
         [-23720, 23610]]},
      {"name": "spark", "importance": 1, "colors": ["#ff2020"],
       "points": [[17000, 21480], [17000, 26980]]},
      {"name": "spark", "importance": 1, "colors": ["#ff9000"],
       "points": [[18240, 21140], [20990, 25910]]},
      {"name": "spark", "importance": 1, "colors": ["#ffff00"],
       "points": [[19140, 20240], [23910, 22990]]},
      {"name": "spark", "importance": 1, "colors": ["#20ff40"],
       "points": [[19480, 19000], [24980, 19000]]},
      {"name": "spark", "importance": 1, "colors": ["#00c0ff"],
       "points": [[19140, 17760], [23910, 15010]]},
      {"name": "spark", "importance": 1, "colors": ["#c040ff"],
       "points": [[18240, 16860], [20990, 12090]]},
      {"name": "spark", "importance": 1, "colors": ["#ff2020"],
       "points": [[17000, 16520], [17000, 11020]]},
      {"name": "spark", "importance": 1, "colors": ["#ff9000"],
       "points": [[15760, 16860], [13010, 12090]]},
      {"name": "spark", "importance": 1, "colors": ["#ffff00"],
       "points": [[14860, 17760], [10090, 15010]]},
      {"name": "spark", "importance": 1, "colors": ["#20ff40"],
       "points": [[14520, 19000], [9020, 19000]]},
      {"name": "spark", "importance": 1, "colors": ["#00c0ff"],
       "points": [[14860, 20240], [10090, 22990]]},
      {"name": "spark", "importance": 1, "colors": ["#c040ff"],
       "points": [[15760, 21140], [13010, 25910]]}
    ]},
    {"strokes": [
      {"name": "hull", "importance": 9, "colors": ["#ff8000"], "closed": true,
       "points": [[-19990, -9610], [8990, -8350], [3210, -13610], [-16770, -14470]]},
      {"name": "mainsail", "importance": 8, "colors": ["#ffffff"], "closed": true,
       "points": [[-7060, -7540], [-8170, 17930], [-19050, -8060]]},
      {"name": "jib", "importance": 7, "colors": ["#ff2020", "#ff9000", "#ffff00", "#20ff40", "#00c0ff", "#c040ff", "#c040ff", "#ff2020"], "closed": true,
       "points": [[-6240, 15010], [-2850, 11410], [340, 7790], [3140, 4160], [5380, 500],
         [6920, -3190], [7700, -6910], [-5270, -7470]]},
      {"name": "pennant", "importance": 4, "colors": ["#ff2020"],
       "points": [[-8170, 17930], [-8340, 21930], [-13270, 20210], [-8230, 19330]]},
      {"name": "sea", "importance": 6, "colors": ["#0060ff", "#0060ff", "#0060ff", "#0060ff", "#00e0ff", "#00e0ff", "#00e0ff", "#00e0ff"],
       "points": [[-30000, -17250], [-28120, -18440], [-26250, -20040], [-24380, -21430],
         [-22500, -22090], [-20620, -21750], [-18750, -20560], [-16880, -18960], [-15000, -17570],
         [-13120, -16910], [-11250, -17250], [-9380, -18440], [-7500, -20040], [-5620, -21430],
         [-3750, -22090], [-1880, -21750], [0, -20560], [1880, -18960], [3750, -17570],
         [5620, -16910], [7500, -17250], [9380, -18440], [11250, -20040], [13120, -21430],
         [15000, -22090], [16880, -21750], [18750, -20560], [20620, -18960], [22500, -17570],
         [24380, -16910], [26250, -17250], [28120, -18440], [30000, -20040]]},
      {"name": "star", "importance": 3, "colors": ["#ffff40"], "closed": true,
       "points": [[-21290, 25840], [-21470, 22880], [-18820, 21560], [-21690, 20820],
         [-22130, 17890], [-23720, 20390], [-26640, 19900], [-24750, 22180], [-26120, 24810],
         [-23370, 23730]]},
      {"name": "spark", "importance": 1, "colors": ["#ff2020"],
       "points": [[17000, 21700], [17000, 27700]]},
      {"name": "spark", "importance": 1, "colors": ["#ff9000"],
       "points": [[18350, 21340], [21350, 26530]]},
      {"name": "spark", "importance": 1, "colors": ["#ffff00"],
       "points": [[19340, 20350], [24530, 23350]]},
      {"name": "spark", "importance": 1, "colors": ["#20ff40"],
       "points": [[19700, 19000], [25700, 19000]]},
      {"name": "spark", "importance": 1, "colors": ["#00c0ff"],
       "points": [[19340, 17650], [24530, 14650]]},
      {"name": "spark", "importance": 1, "colors": ["#c040ff"],
       "points": [[18350, 16660], [21350, 11470]]},
      {"name": "spark", "importance": 1, "colors": ["#ff2020"],
       "points": [[17000, 16300], [17000, 10300]]},
      {"name": "spark", "importance": 1, "colors": ["#ff9000"],
       "points": [[15650, 16660], [12650, 11470]]},
      {"name": "spark", "importance": 1, "colors": ["#ffff00"],
       "points": [[14660, 17650], [9470, 14650]]},
      {"name": "spark", "importance": 1, "colors": ["#20ff40"],
       "points": [[14300, 19000], [8300, 19000]]},
      {"name": "spark", "importance": 1, "colors": ["#00c0ff"],
       "points": [[14660, 20350], [9470, 23350]]},
      {"name": "spark", "importance": 1, "colors": ["#c040ff"],
       "points": [[15650, 21340], [12650, 26530]]}
    ]},
    {"strokes": [
      {"name": "hull", "importance": 9, "colors": ["#ff8000"], "closed": true,
       "points": [[-20000, -9000], [9000, -9000], [3000, -14000], [-17000, -14000]]},
      {"name": "mainsail", "importance": 8, "colors": ["#ffffff"], "closed": true,
       "points": [[-7000, -7500], [-7000, 18000], [-19000, -7500]]},
      {"name": "jib", "importance": 7, "colors": ["#ff2020", "#ff9000", "#ffff00", "#20ff40", "#00c0ff", "#c040ff", "#c040ff", "#ff2020"], "closed": true,
       "points": [[-5200, 15000], [-1970, 11250], [1060, 7500], [3700, 3750], [5780, 0],
         [7160, -3750], [7770, -7500], [-5200, -7500]]},
      {"name": "pennant", "importance": 4, "colors": ["#ff2020"],
       "points": [[-7000, 18000], [-7000, 22000], [-12000, 20300], [-7000, 19400]]},
      {"name": "sea", "importance": 6, "colors": ["#0060ff", "#0060ff", "#0060ff", "#0060ff", "#00e0ff", "#00e0ff", "#00e0ff", "#00e0ff"],
       "points": [[-30000, -19500], [-28120, -21030], [-26250, -21970], [-24380, -21970],
         [-22500, -21030], [-20620, -19500], [-18750, -17970], [-16880, -17030], [-15000, -17030],
         [-13120, -17970], [-11250, -19500], [-9380, -21030], [-7500, -21970], [-5620, -21970],
         [-3750, -21030], [-1880, -19500], [0, -17970], [1880, -17030], [3750, -17030],
         [5620, -17970], [7500, -19500], [9380, -21030], [11250, -21970], [13120, -21970],
         [15000, -21030], [16880, -19500], [18750, -17970], [20620, -17030], [22500, -17030],
         [24380, -17970], [26250, -19500], [28120, -21030], [30000, -21970]]},
      {"name": "star", "importance": 3, "colors": ["#ffff40"], "closed": true,
       "points": [[-20530, 25400], [-21320, 22550], [-19010, 20700], [-21960, 20570],
         [-23000, 17800], [-24040, 20570], [-26990, 20700], [-24680, 22550], [-25470, 25400],
         [-23000, 23760]]},
      {"name": "spark", "importance": 1, "colors": ["#ff2020"],
       "points": [[17000, 21920], [17000, 28420]]},
      {"name": "spark", "importance": 1, "colors": ["#ff9000"],
       "points": [[18460, 21530], [21710, 27160]]},
      {"name": "spark", "importance": 1, "colors": ["#ffff00"],
       "points": [[19530, 20460], [25160, 23710]]},
      {"name": "spark", "importance": 1, "colors": ["#20ff40"],
       "points": [[19920, 19000], [26420, 19000]]},
      {"name": "spark", "importance": 1, "colors": ["#00c0ff"],
       "points": [[19530, 17540], [25160, 14290]]},
      {"name": "spark", "importance": 1, "colors": ["#c040ff"],
       "points": [[18460, 16470], [21710, 10840]]},
      {"name": "spark", "importance": 1, "colors": ["#ff2020"],
       "points": [[17000, 16080], [17000, 9580]]},
      {"name": "spark", "importance": 1, "colors": ["#ff9000"],
       "points": [[15540, 16470], [12290, 10840]]},
      {"name": "spark", "importance": 1, "colors": ["#ffff00"],
       "points": [[14470, 17540], [8840, 14290]]},
      {"name": "spark", "importance": 1, "colors": ["#20ff40"],
       "points": [[14080, 19000], [7580, 19000]]},
      {"name": "spark", "importance": 1, "colors": ["#00c0ff"],
       "points": [[14470, 20460], [8840, 23710]]},
      {"name": "spark", "importance": 1, "colors": ["#c040ff"],
       "points": [[15540, 21530], [12290, 27160]]}
    ]},
    {"strokes": [
      {"name": "hull", "importance": 9, "colors": ["#ff8000"], "closed": true,
       "points": [[-19990, -8390], [8990, -9650], [2780, -14380], [-17210, -13520]]},
      {"name": "mainsail", "importance": 8, "colors": ["#ffffff"], "closed": true,
       "points": [[-6930, -7460], [-5830, 18020], [-18920, -6940]]},
      {"name": "jib", "importance": 7, "colors": ["#ff2020", "#ff9000", "#ffff00", "#20ff40", "#00c0ff", "#c040ff", "#c040ff", "#ff2020"], "closed": true,
       "points": [[-4160, 14940], [-1090, 11060], [1770, 7180], [4240, 3320], [6150, -520],
         [7380, -4320], [7830, -8100], [-5140, -7540]]},
      {"name": "pennant", "importance": 4, "colors": ["#ff2020"],
       "points": [[-5830, 18020], [-5660, 22010], [-10720, 20730], [-5770, 19420]]},
      {"name": "sea", "importance": 6, "colors": ["#0060ff", "#0060ff", "#0060ff", "#0060ff", "#00e0ff", "#00e0ff", "#00e0ff", "#00e0ff"],
       "points": [[-30000, -21750], [-28120, -22090], [-26250, -21430], [-24380, -20040],
         [-22500, -18440], [-20620, -17250], [-18750, -16910], [-16880, -17570], [-15000, -18960],
         [-13120, -20560], [-11250, -21750], [-9380, -22090], [-7500, -21430], [-5620, -20040],
         [-3750, -18440], [-1880, -17250], [0, -16910], [1880, -17570], [3750, -18960],
         [5620, -20560], [7500, -21750], [9380, -22090], [11250, -21430], [13120, -20040],
         [15000, -18440], [16880, -17250], [18750, -16910], [20620, -17570], [22500, -18960],
         [24380, -20560], [26250, -21750], [28120, -22090], [30000, -21430]]},
      {"name": "star", "importance": 3, "colors": ["#ffff40"], "closed": true,
       "points": [[-19880, 24810], [-21250, 22180], [-19360, 19900], [-22280, 20390],
         [-23870, 17890], [-24310, 20820], [-27180, 21560], [-24530, 22880], [-24710, 25840],
         [-22630, 23730]]},
      {"name": "spark", "importance": 1, "colors": ["#ff2020"],
       "points": [[17000, 22150], [17000, 29150]]},
      {"name": "spark", "importance": 1, "colors": ["#ff9000"],
       "points": [[18580, 21730], [22080, 27790]]},
      {"name": "spark", "importance": 1, "colors": ["#ffff00"],
       "points": [[19730, 20580], [25790, 24080]]},
      {"name": "spark", "importance": 1, "colors": ["#20ff40"],
       "points": [[20150, 19000], [27150, 19000]]},
      {"name": "spark", "importance": 1, "colors": ["#00c0ff"],
       "points": [[19730, 17420], [25790, 13930]]},
      {"name": "spark", "importance": 1, "colors": ["#c040ff"],
       "points": [[18580, 16270], [22080, 10210]]},
      {"name": "spark", "importance": 1, "colors": ["#ff2020"],
       "points": [[17000, 15850], [17000, 8850]]},
      {"name": "spark", "importance": 1, "colors": ["#ff9000"],
       "points": [[15420, 16270], [11930, 10210]]},
      {"name": "spark", "importance": 1, "colors": ["#ffff00"],
       "points": [[14270, 17420], [8210, 13920]]},
      {"name": "spark", "importance": 1, "colors": ["#20ff40"],
       "points": [[13850, 19000], [6850, 19000]]},
      {"name": "spark", "importance": 1, "colors": ["#00c0ff"],
       "points": [[14270, 20580], [8210, 24080]]},
      {"name": "spark", "importance": 1, "colors": ["#c040ff"],
       "points": [[15420, 21730], [11920, 27790]]}
    ]},
    {"strokes": [
      {"name": "hull", "importance": 9, "colors": ["#ff8000"], "closed": true,
       "points": [[-19990, -8390], [8990, -9650], [2780, -14380], [-17210, -13520]]},
      {"name": "mainsail", "importance": 8, "colors": ["#ffffff"], "closed": true,
       "points": [[-6930, -7460], [-5830, 18020], [-18920, -6940]]},
      {"name": "jib", "importance": 7, "colors": ["#ff2020", "#ff9000", "#ffff00", "#20ff40", "#00c0ff", "#c040ff", "#c040ff", "#ff2020"], "closed": true,
       "points": [[-4160, 14940], [-1090, 11060], [1770, 7180], [4240, 3320], [6150, -520],
         [7380, -4320], [7830, -8100], [-5140, -7540]]},
      {"name": "pennant", "importance": 4, "colors": ["#ff2020"],
       "points": [[-5830, 18020], [-5660, 22010], [-10700, 21130], [-5770, 19420]]},
      {"name": "sea", "importance": 6, "colors": ["#0060ff", "#0060ff", "#0060ff", "#0060ff", "#00e0ff", "#00e0ff", "#00e0ff", "#00e0ff"],
       "points": [[-30000, -21750], [-28120, -20560], [-26250, -18960], [-24380, -17570],
         [-22500, -16910], [-20620, -17250], [-18750, -18440], [-16880, -20040], [-15000, -21430],
         [-13120, -22090], [-11250, -21750], [-9380, -20560], [-7500, -18960], [-5620, -17570],
         [-3750, -16910], [-1880, -17250], [0, -18440], [1880, -20040], [3750, -21430],
         [5620, -22090], [7500, -21750], [9380, -20560], [11250, -18960], [13120, -17570],
         [15000, -16910], [16880, -17250], [18750, -18440], [20620, -20040], [22500, -21430],
         [24380, -22090], [26250, -21750], [28120, -20560], [30000, -18960]]},
      {"name": "star", "importance": 3, "colors": ["#ffff40"], "closed": true,
       "points": [[-19360, 24100], [-21250, 21820], [-19880, 19190], [-22630, 20270],
         [-24710, 18160], [-24530, 21120], [-27180, 22440], [-24310, 23180], [-23870, 26110],
         [-22280, 23610]]},
      {"name": "spark", "importance": 1, "colors": ["#ff2020"],
       "points": [[17000, 22380], [17000, 29880]]},
      {"name": "spark", "importance": 1, "colors": ["#ff9000"],
       "points": [[18690, 21920], [22440, 28420]]},
      {"name": "spark", "importance": 1, "colors": ["#ffff00"],
       "points": [[19920, 20690], [26420, 24440]]},
      {"name": "spark", "importance": 1, "colors": ["#20ff40"],
       "points": [[20380, 19000], [27880, 19000]]},
      {"name": "spark", "importance": 1, "colors": ["#00c0ff"],
       "points": [[19920, 17310], [26420, 13560]]},
      {"name": "spark", "importance": 1, "colors": ["#c040ff"],
       "points": [[18690, 16080], [22440, 9580]]},
      {"name": "spark", "importance": 1, "colors": ["#ff2020"],
       "points": [[17000, 15620], [17000, 8120]]},
      {"name": "spark", "importance": 1, "colors": ["#ff9000"],
       "points": [[15310, 16080], [11560, 9580]]},
      {"name": "spark", "importance": 1, "colors": ["#ffff00"],
       "points": [[14080, 17310], [7580, 13560]]},
      {"name": "spark", "importance": 1, "colors": ["#20ff40"],
       "points": [[13620, 19000], [6120, 19000]]},
      {"name": "spark", "importance": 1, "colors": ["#00c0ff"],
       "points": [[14080, 20690], [7580, 24440]]},
      {"name": "spark", "importance": 1, "colors": ["#c040ff"],
       "points": [[15310, 21920], [11560, 28420]]}
    ]}
  ]
}
