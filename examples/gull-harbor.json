{
  "title": "Gull Harbor, Saturday race",
  "width": 3600,
  "height": 2400,
  "start": [1500, 300],
  "buoys": [
    {"name": "Windward", "at": [1450, 2080], "side": "starboard"},
    {"name": "Gull Rock", "at": [3150, 1150], "side": "starboard"}
  ],
  "finish": [[850, 500], [880, 170]],
  "boat": {
    "turn_seconds": 15,
    "wind_knots": [4, 8, 12, 18],
    "speeds": [
      {"angle": 35, "knots": [1.2, 2.8, 3.8, 4.1]},
      {"angle": 45, "knots": [2.2, 4.1, 5.1, 5.5]},
      {"angle": 60, "knots": [2.8, 4.8, 5.8, 6.3]},
      {"angle": 90, "knots": [3.1, 5.4, 6.7, 7.8]},
      {"angle": 120, "knots": [2.8, 5.2, 6.9, 8.8]},
      {"angle": 145, "knots": [2.1, 4.4, 6.1, 8.2]},
      {"angle": 180, "knots": [1.3, 2.9, 4.3, 6.0]}
    ]
  },
  "wind": [
    {"at": [800, 1300], "readings": [
      {"minute": 0, "from": 345, "knots": 11},
      {"minute": 5, "from": 340, "knots": 11},
      {"minute": 7, "from": 15, "knots": 11},
      {"minute": 11, "from": 15, "knots": 11},
      {"minute": 13, "from": 340, "knots": 11},
      {"minute": 22, "from": 330, "knots": 7},
      {"minute": 34, "from": 15, "knots": 7},
      {"minute": 50, "from": 40, "knots": 8}
    ]},
    {"at": [2100, 1900], "readings": [
      {"minute": 0, "from": 345, "knots": 11},
      {"minute": 5, "from": 342, "knots": 12},
      {"minute": 7, "from": 18, "knots": 12},
      {"minute": 11, "from": 20, "knots": 12},
      {"minute": 13, "from": 345, "knots": 12},
      {"minute": 22, "from": 325, "knots": 13},
      {"minute": 34, "from": 10, "knots": 13},
      {"minute": 50, "from": 40, "knots": 12}
    ]},
    {"at": [2350, 800], "readings": [
      {"minute": 0, "from": 350, "knots": 6},
      {"minute": 22, "from": 335, "knots": 4},
      {"minute": 34, "from": 10, "knots": 3},
      {"minute": 50, "from": 40, "knots": 4}
    ]},
    {"at": [1700, 450], "readings": [
      {"minute": 0, "from": 345, "knots": 10},
      {"minute": 5, "from": 340, "knots": 11},
      {"minute": 7, "from": 15, "knots": 11},
      {"minute": 13, "from": 345, "knots": 10},
      {"minute": 22, "from": 330, "knots": 11},
      {"minute": 34, "from": 20, "knots": 12},
      {"minute": 50, "from": 45, "knots": 12}
    ]},
    {"at": [3200, 1300], "readings": [
      {"minute": 0, "from": 350, "knots": 12},
      {"minute": 22, "from": 330, "knots": 14},
      {"minute": 34, "from": 10, "knots": 14},
      {"minute": 50, "from": 40, "knots": 13}
    ]},
    {"at": [2500, 250], "readings": [
      {"minute": 0, "from": 350, "knots": 11},
      {"minute": 22, "from": 330, "knots": 13},
      {"minute": 34, "from": 15, "knots": 14},
      {"minute": 50, "from": 45, "knots": 13}
    ]}
  ],
  "current": [
    {"at": [1650, 1250], "readings": [
      {"minute": 0, "toward": 180, "knots": 1.8},
      {"minute": 60, "toward": 180, "knots": 0.3}
    ]},
    {"at": [750, 1200], "readings": [
      {"minute": 0, "toward": 180, "knots": 0.2},
      {"minute": 60, "toward": 180, "knots": 0}
    ]},
    {"at": [2400, 1800], "readings": [
      {"minute": 0, "toward": 170, "knots": 0.2},
      {"minute": 60, "toward": 170, "knots": 0}
    ]},
    {"at": [3150, 1500], "readings": [
      {"minute": 0, "toward": 160, "knots": 0.9},
      {"minute": 60, "toward": 160, "knots": 0.3}
    ]},
    {"at": [2200, 400], "readings": [
      {"minute": 0, "toward": 90, "knots": 0.6},
      {"minute": 60, "toward": 270, "knots": 0.4}
    ]}
  ],
  "land": [
    [
      [1250, -50], [1225, -15], [1175, 55], [1082, 100], [948, 120], [835, 115],
      [745, 85], [642, 82], [528, 108], [435, 165], [365, 255], [338, 355],
      [352, 465], [400, 550], [480, 610], [508, 675], [482, 745], [422, 810],
      [328, 870], [262, 962], [228, 1088], [232, 1208], [278, 1322], [355, 1405],
      [465, 1455], [530, 1515], [550, 1585], [515, 1655], [425, 1725], [360, 1815],
      [320, 1925], [330, 2035], [390, 2145], [490, 2222], [630, 2268], [740, 2330],
      [820, 2410], [860, 2450], [-50, 2450], [-50, -50]
    ],
    [
      [470, 660], [760, 610], [850, 520], [868, 538], [772, 634], [470, 688]
    ],
    [
      [2850, 2450], [2868, 2398], [2902, 2292], [2965, 2212], [3055, 2158], [3120, 2085],
      [3160, 1995], [3220, 1938], [3300, 1912], [3375, 1922], [3445, 1968], [3522, 1978],
      [3608, 1952], [3650, 1940], [3650, 2450]
    ],
    [
      [2700, -50], [2730, -10], [2790, 70], [2880, 125], [3000, 155], [3095, 210],
      [3165, 290], [3255, 338], [3365, 352], [3478, 400], [3592, 480], [3650, 520],
      [3650, -50]
    ],
    [
      [2172, 1100], [2258, 1040], [2355, 1018], [2465, 1032], [2550, 1075], [2610, 1145],
      [2620, 1210], [2580, 1270], [2538, 1335], [2492, 1405], [2428, 1455], [2342, 1485],
      [2282, 1462], [2248, 1388], [2200, 1330], [2140, 1290], [2115, 1235], [2125, 1165]
    ],
    [
      [2722, 858], [2768, 852], [2792, 872], [2798, 918], [2778, 942], [2732, 948],
      [2708, 928], [2702, 882]
    ]
  ]
}
