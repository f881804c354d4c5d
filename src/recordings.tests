// The traffic of some short recordings, for the tests of whole reports.

// Starts are in hundredths of a second from midnight. Each request's own number stands for `#`.
pub data Requests { text: Text, length: Duration = 100ms, starts: List<Int> }

pub data Recording {
  offset: Duration = 0s,
  long_window: (Int, Duration)? = none,  // Its position and length. The others are one second.
  helper_samples: List<Int> = [],        // Each of these samples sees a helper, which then exits.
  cpu_ms: List<Int>,                     // The processor time of each window.
  traffic: List<Requests>,
}

pub const shop = Recording {
  cpu_ms: [
    100, 130, 220, 120, 70, 90, 330, 100, 180, 110, 170, 180, 310, 100, 100, 80, 80, 90, 90, 110,
    90, 70, 60, 90, 220, 80, 120, 230, 120, 130, 80, 130, 120, 90, 110, 210, 300, 210, 140, 210,
    120, 70, 100, 100, 60, 130, 170, 80, 110, 80,
  ],
  traffic: [
    Requests { text: "GET /search HTTP/1.1", starts: [-110, 5100] },
    Requests {
      text: "GET /search?q=a#&next=/item/# HTTP/1.1",
      starts: [
        27, 50, 105, 151, 558, 622, 664, 744, 874, 1023, 1148, 1182, 1430, 1446, 1453, 1617, 1731,
        1804, 1938, 1980, 2005, 2364, 2428, 2584, 2673, 2687, 2705, 2766, 2779, 3007, 3033, 3085,
        3159, 3172, 3231, 3246, 3252, 3330, 3352, 3472, 3549, 3647, 3706, 3715, 3765, 3776, 4114,
        4171, 4226, 4267, 4329, 4459, 4605, 4639, 4666, 4753, 4802, 4810, 4858, 4860,
      ],
    },
    Requests {
      text: "POST /basket/add HTTP/2.0",
      starts: [70, 211, 363, 868, 2978, 3254, 3576, 4272],
    },
    Requests {
      text: "PUT /cart/# HTTP/1.1",
      starts: [131, 504, 1113, 2374, 3147, 3481, 3802, 4973],
    },
    Requests { text: "GET /basket HTTP/1.1", starts: [143, 1804, 3265, 3953] },
    Requests {
      text: "GET /item/#/reviews HTTP/1.1",
      starts: [
        152, 340, 341, 1022, 1086, 1146, 1235, 1536, 1940, 1951, 2086, 2520, 2674, 2704, 2830, 2866,
        3162, 3430, 4539, 4667,
      ],
    },
    Requests {
      text: "GET /item/# HTTP/1.1",
      starts: [
        222, 411, 634, 705, 781, 829, 1379, 1404, 1669, 1784, 1810, 2155, 2943, 3385, 4056, 4068,
        4356, 4375, 4722, 4837,
      ],
    },
    Requests {
      text: "GET /item/#/invoice.pdf HTTP/1.1",
      length: 400ms,
      starts: [
        226, 615, 644, 880, 1080, 1224, 1233, 2420, 2739, 3580, 3645, 3680, 3780, 3934, 4580,
      ],
    },
    Requests { text: "GET ?x HTTP/1.1", starts: [845] },
    Requests { text: "-", starts: [1027] },
    Requests {
      text: "POST /basket HTTP/1.1",
      starts: [1356, 2467, 2646, 2803, 2936, 3527, 3534, 3944, 4024],
    },
    Requests { text: "GET /search/ HTTP/1.1", starts: [1510, 2472] },
    Requests { text: "GET /Search HTTP/1.1", starts: [1714, 3170] },
    Requests { text: `\x16\x03\x01`, starts: [2074] },
    Requests { text: "GET /about HTTP/1.1", starts: [2270, 2729] },
    Requests { text: "GET /zoo HTTP/1.1", starts: [4607] },
  ],
}

pub const json_shop = Recording {
  cpu_ms: [
    50, 90, 170, 110, 50, 50, 140, 50, 140, 120, 70, 60, 40, 40, 130, 110, 90, 70, 80, 150, 190, 40,
    110, 120, 60, 220, 50, 50, 140, 60, 40, 100, 200, 70, 40, 100, 90, 150, 140, 120, 80, 100,
  ],
  traffic: [
    Requests { text: "GET /search", starts: [-110, 2050, 2070, 4300] },
    Requests {
      text: "GET /search?q=#",
      starts: [
        26, 107, 112, 124, 148, 313, 356, 836, 867, 1087, 1443, 1564, 1618, 1763, 1928, 2248, 2348,
        2381, 2456, 2561, 2567, 2669, 2866, 2961, 3267, 3273, 3273, 3302, 3524, 3560, 3685, 3722,
        3731, 3829, 4180,
      ],
    },
    Requests {
      text: "POST /search?q=#",
      starts: [
        149, 209, 336, 445, 548, 609, 668, 710, 1025, 1080, 1133, 1159, 1528, 1531, 1706, 1765,
        1934,
        1940, 2024, 2274, 2286, 2371, 2377, 2477, 2783, 2822, 2942, 3167, 3186, 3248, 3323, 3366,
        3754, 3806, 4169,
      ],
    },
    Requests {
      text: "GET /a%20b",
      length: 400ms,
      starts: [
        218, 280, 603, 835, 932, 1407, 1580, 1880, 1980, 2055, 2280, 2533, 2557, 2852, 3180, 3222,
        3580, 3751, 3849, 3947, 4080,
      ],
    },
  ],
}

pub const coarse_shop = Recording {
  offset: 500ms,
  cpu_ms: [
    50, 110, 50, 30, 170, 90, 100, 90, 60, 110, 100, 30, 40, 100, 60, 40, 50, 110, 150, 50, 90, 40,
    100, 50, 60, 50, 110, 50, 40, 30, 200, 40, 40, 40, 120, 50, 230, 80, 120, 30,
  ],
  traffic: [
    Requests {
      text: "GET /search HTTP/1.1",
      length: 250ms,
      starts: [
        -125, -25, 75, 75, 175, 175, 275, 275, 475, 475, 675, 875, 875, 875, 975, 975, 1075, 1275,
        1375, 1475, 1475, 1475, 1575, 1675, 1675, 1775, 1775, 1975, 1975, 2175, 2275, 2375, 2375,
        2475, 2475, 2475, 2575, 2575, 2675, 2675, 2775, 2775, 2875, 3075, 3075, 3075, 3075, 3075,
        3175, 3275, 3375, 3475, 3475, 3475, 3575, 3575, 3675, 3675, 3775, 3775, 3775, 3775, 3775,
        3875, 3875, 3875, 4075, 4175,
      ],
    },
    Requests {
      text: "POST /invoice HTTP/1.1",
      length: 250ms,
      starts: [
        175, 475, 475, 575, 675, 775, 975, 1075, 1375, 1775, 1875, 1875, 2075, 2275, 2675, 3075,
        3075,
        3475, 3675, 3675, 3675, 3875,
      ],
    },
  ],
}

pub const quiet_shop = Recording {
  cpu_ms: [
    270, 240, 400, 380, 170, 220, 360, 330, 330, 370, 300, 120, 150, 310, 240, 50, 50, 50, 50, 50,
    50, 50, 50, 50, 50, 50, 50, 50, 50, 50, 50, 50, 50, 50, 50, 50, 50, 50, 50, 50, 50, 50, 50, 50,
    50, 340, 120, 310, 170, 240, 270, 140, 190, 110, 160, 310, 240, 300, 410, 300,
  ],
  traffic: [
    Requests {
      text: "search",
      starts: [
        7, 43, 53, 109, 160, 207, 254, 358, 436, 443, 485, 547, 587, 607, 622, 623, 631, 654, 658,
        675, 724, 740, 741, 813, 834, 850, 868, 954, 957, 1006, 1039, 1052, 1075, 1083, 1087, 1358,
        1364, 1474, 4521, 4526, 4527, 4545, 4551, 4629, 4708, 4748, 4764, 4816, 4841, 4921, 4932,
        5049, 5082, 5111, 5231, 5509, 5535, 5548, 5550, 5584, 5615, 5640, 5673, 5723, 5737, 5834,
        5838, 5843, 5856, 5885, 5905, 5924, 5928, 5951, 5969,
      ],
    },
    Requests {
      text: "search?page=2",
      starts: [
        39, 48, 80, 106, 130, 142, 210, 257, 279, 309, 309, 344, 352, 352, 369, 427, 548, 602, 656,
        758, 762, 768, 769, 784, 807, 824, 829, 876, 919, 939, 943, 960, 975, 981, 1055, 1112, 1266,
        1281, 1335, 1377, 1378, 1381, 1405, 1422, 1437, 1482, 4511, 4553, 4727, 4739, 4784, 4833,
        4853, 4907, 4922, 4944, 5007, 5027, 5036, 5087, 5109, 5162, 5283, 5323, 5343, 5462, 5536,
        5629, 5684, 5767, 5823, 5827, 5830, 5927, 5972,
      ],
    },
    Requests {
      text: "basket",
      starts: [
        84, 148, 206, 268, 268, 271, 282, 311, 364, 381, 521, 549, 641, 754, 871, 917, 946, 1065,
        1131, 1231, 1317, 1358, 1450, 4569, 4578, 4657, 4716, 4734, 4919, 5040, 5223, 5278, 5425,
        5464, 5548, 5573, 5611, 5722, 5739, 5745, 5753, 5802, 5803, 5827, 5963,
      ],
    },
  ],
}

// 48 windows, which join by 4 with none left over.
pub const even_shop = Recording {
  cpu_ms: [
    120, 180, 210, 90, 180, 180, 270, 180, 80, 100, 80, 60, 100, 90, 90, 100, 210, 100, 80, 190, 80,
    270, 60, 80, 260, 270, 130, 260, 270, 270, 180, 190, 90, 260, 80, 270, 60, 220, 200, 180, 120,
    280, 220, 70, 100, 60, 280, 190,
  ],
  traffic: [
    Requests {
      text: "search",
      length: 20ms,
      starts: [
        -90, -80, 10, 110, 210, 220, 230, 240, 310, 320, 330, 340, 410, 510, 610, 620, 630, 640,
        710, 810, 820, 830, 910, 920, 930, 940, 950, 1010, 1020, 1030, 1110, 1210, 1220, 1230, 1240,
        1250, 1310, 1320, 1330, 1340, 1410, 1420, 1430, 1440, 1510, 1520, 1530, 1540, 1550, 1610,
        1620, 1630, 1640, 1710, 1720, 1730, 1740, 1750, 1810, 1820, 1830, 1910, 1920, 2010, 2020,
        2030, 2110, 2120, 2130, 2140, 2210, 2310, 2320, 2330, 2410, 2420, 2430, 2510, 2520, 2530,
        2540, 2610, 2620, 2710, 2720, 2730, 2810, 2820, 2830, 2840, 2910, 2920, 2930, 2940, 3010,
        3110, 3120, 3210, 3220, 3230, 3240, 3310, 3320, 3330, 3410, 3420, 3430, 3510, 3520, 3530,
        3540, 3610, 3710, 3720, 3730, 3740, 3750, 3810, 3820, 3830, 3910, 4010, 4110, 4120, 4130,
        4140, 4150, 4210, 4220, 4230, 4240, 4250, 4310, 4320, 4410, 4420, 4430, 4440, 4450, 4510,
        4610, 4620, 4630, 4640, 4650, 4710, 4720, 4810, 4820, 4830, 4840, 4850,
      ],
    },
    Requests {
      text: "invoice",
      length: 70ms,
      starts: [
        -35, -25, -15, 65, 165, 175, 265, 275, 465, 475, 565, 575, 665, 675, 685, 765, 775, 1665,
        1675, 1965, 1975, 2165, 2175, 2185, 2465, 2475, 2485, 2565, 2575, 2585, 2665, 2765, 2775,
        2785, 2865, 2875, 2885, 2965, 2975, 2985, 3065, 3075, 3165, 3175, 3365, 3375, 3385, 3565,
        3575, 3585, 3765, 3775, 3865, 3875, 3965, 3975, 4065, 4165, 4175, 4185, 4265, 4275, 4665,
        4675, 4685, 4765, 4775, 4865,
      ],
    },
  ],
}

// 59 windows, so that some are left over.
pub const odd_shop = Recording {
  cpu_ms: [
    260, 180, 70, 70, 200, 190, 100, 100, 60, 150, 190, 70, 250, 220, 70, 60, 70, 70, 140, 250, 70,
    190, 80, 200, 70, 80, 140, 280, 240, 80, 140, 200, 80, 210, 70, 80, 200, 240, 150, 270, 180, 60,
    100, 60, 150, 160, 160, 90, 160, 80, 90, 130, 280, 80, 140, 100, 140, 80, 60,
  ],
  traffic: [
    Requests {
      text: "search",
      length: 20ms,
      starts: [
        -90, -80, -70, -60, -50, 10, 20, 30, 110, 210, 220, 310, 320, 410, 420, 430, 510, 520, 610,
        620, 630, 640, 650, 710, 720, 730, 740, 750, 810, 910, 920, 930, 940, 1010, 1020, 1110,
        1120, 1210, 1220, 1310, 1320, 1330, 1340, 1350, 1410, 1420, 1510, 1610, 1620, 1710, 1720,
        1810, 1820, 1830, 1910, 1920, 2010, 2020, 2110, 2120, 2210, 2220, 2230, 2310, 2320, 2330,
        2410, 2420, 2510, 2520, 2530, 2610, 2620, 2630, 2710, 2720, 2730, 2740, 2750, 2810, 2910,
        2920, 2930, 3010, 3020, 3030, 3110, 3120, 3130, 3210, 3220, 3230, 3310, 3320, 3330, 3340,
        3410, 3420, 3510, 3520, 3530, 3610, 3620, 3630, 3710, 3810, 3820, 3830, 3840, 3910, 3920,
        3930, 3940, 4010, 4110, 4210, 4220, 4230, 4240, 4250, 4310, 4410, 4420, 4430, 4440, 4510,
        4520, 4530, 4540, 4550, 4610, 4620, 4630, 4640, 4650, 4710, 4720, 4730, 4740, 4810, 4820,
        4830, 4840, 4850, 4910, 4920, 4930, 5010, 5020, 5030, 5040, 5110, 5120, 5210, 5220, 5230,
        5240, 5250, 5310, 5320, 5330, 5410, 5420, 5430, 5510, 5520, 5530, 5540, 5550, 5610, 5620,
        5630, 5710, 5720, 5730, 5810, 5910, 5920, 5930,
      ],
    },
    Requests {
      text: "invoice",
      length: 70ms,
      starts: [
        -35, 65, 75, 85, 165, 175, 465, 475, 565, 575, 965, 1065, 1075, 1265, 1275, 1285, 1365,
        1375, 1865, 1965, 1975, 1985, 2165, 2175, 2365, 2375, 2665, 2765, 2775, 2785, 2865, 2875,
        2885, 3065, 3165, 3175, 3365, 3375, 3665, 3675, 3765, 3775, 3785, 3865, 3965, 3975, 3985,
        4065, 4075, 4465, 4565, 4665, 4865, 5165, 5265, 5275, 5285, 5465, 5665, 5965, 5975,
      ],
    },
  ],
}

// An invoice lasts longer than a window.
pub const slow_shop = Recording {
  cpu_ms: [
    180, 180, 80, 240, 120, 260, 100, 140, 200, 120, 200, 160, 80, 160, 80, 160, 240, 200, 180, 120,
    240, 200, 200, 200, 120, 200, 280, 160, 160, 120, 180, 200, 240, 100, 100, 140, 60, 140, 80, 80,
    180, 80, 120, 140, 100, 160, 60, 60, 60, 60, 180, 160, 80, 120, 80, 80, 140, 140, 260, 60,
  ],
  traffic: [
    Requests {
      text: "search",
      length: 20ms,
      starts: [
        -260, -160, -60, 40, 50, 60, 140, 150, 160, 240, 250, 340, 350, 440, 450, 460, 470, 540,
        550, 560, 640, 650, 660, 740, 840, 850, 860, 870, 940, 950, 960, 970, 1040, 1050, 1060,
        1070, 1140, 1150, 1240, 1250, 1340, 1350, 1440, 1450, 1540, 1550, 1640, 1650, 1740, 1750,
        1760, 1770, 1840, 1850, 1860, 1940, 1950, 1960, 1970, 2040, 2050, 2140, 2150, 2160, 2170,
        2240, 2250, 2260, 2270, 2340, 2350, 2360, 2370, 2440, 2450, 2460, 2470, 2540, 2550, 2560,
        2570, 2640, 2650, 2660, 2670, 2740, 2750, 2840, 2850, 2940, 2950, 2960, 2970, 3040, 3050,
        3060, 3140, 3150, 3160, 3170, 3240, 3250, 3340, 3350, 3360, 3440, 3450, 3460, 3540, 3640,
        3740, 3840, 3850, 3940, 3950, 4040, 4050, 4060, 4140, 4150, 4240, 4250, 4260, 4270, 4340,
        4440, 4450, 4460, 4540, 4550, 4640, 4740, 4840, 4940, 5040, 5050, 5060, 5140, 5150, 5240,
        5250, 5340, 5350, 5360, 5370, 5440, 5450, 5540, 5550, 5640, 5740, 5840, 5850, 5860, 5940,
        6040, 6050, 6060, 6140, 6150, 6160, 6170, 6240,
      ],
    },
    Requests {
      text: "invoice",
      length: 1600ms,
      starts: [
        10, 110, 310, 320, 510, 520, 710, 810, 1010, 1110, 1310, 1510, 1610, 1620, 1710, 1810, 2010,
        2020, 2110, 2210, 2310, 2510, 2610, 2620, 2710, 2810, 3010, 3110, 3210, 3220, 3510, 3710,
        4010, 4310, 4510, 5010, 5110, 5610, 5710, 5810, 5820,
      ],
    },
  ],
}

// Only the second in which each request ends is logged.
pub const long_coarse_shop = Recording {
  offset: 500ms,
  cpu_ms: [
    30, 30, 30, 70, 30, 70, 50, 30, 80, 30, 70, 120, 70, 80, 30, 70, 70, 70, 50, 30, 30, 30, 70, 50,
    120, 30, 30, 50, 50, 30, 30, 30, 30, 100, 120, 100, 30, 30, 100, 30, 30, 120, 30, 80, 30, 50,
    80, 50, 50, 120, 70, 30, 70, 100, 30, 30, 30, 50, 50, 30, 30, 30, 30, 70, 50, 70, 70, 70, 30,
    30, 30, 50, 80, 80, 30, 50, 100, 70, 70, 30, 30, 70, 50, 30, 50, 30, 80, 80, 70, 30, 30, 70, 50,
    80, 50, 80, 70, 70, 50, 30, 30, 100, 50, 30, 100, 80, 30, 50, 30, 50, 80, 30, 80, 30, 50, 100,
    50, 80, 80, 30, 30, 50, 50, 70, 30, 70, 80, 120, 80, 70, 70, 100, 50, 30, 100, 30, 120, 30, 70,
    30, 30, 30, 30, 30, 30, 30, 30, 30, 70, 70, 30, 50, 30, 120, 80, 30, 50, 30, 70, 30, 30, 120,
    100, 50, 50, 70, 70, 50, 30, 70, 70, 70, 30, 30, 50, 30, 70, 30, 50, 30, 30, 50, 70, 30, 120,
    30, 120, 30, 50, 50, 80, 50, 70, 50, 30, 30, 70, 80, 70, 30,
  ],
  traffic: [
    Requests {
      text: "GET /health HTTP/1.1",
      length: 5ms,
      starts: List.filled_by(204, i => 100 * i - 100),
    },
    Requests {
      text: "GET /item/# HTTP/1.1",
      length: 30ms,
      starts: [
        400, 400, 500, 600, 600, 1000, 1000, 1200, 1200, 1200, 1300, 1500, 1500, 1600, 1700, 1700,
        1800, 1900, 2200, 2300, 2400, 2400, 2500, 2800, 2900, 3400, 3500, 3500, 3600, 3800, 4100,
        4100, 4600, 4700, 4900, 4900, 5000, 5100, 5100, 5200, 5300, 5400, 5700, 5800, 6300, 6400,
        6400, 6500, 6500, 6600, 6700, 6700, 6700, 7200, 7600, 7700, 7700, 7800, 7800, 7900, 8100,
        8200, 8200, 8400, 8800, 8800, 9100, 9100, 9200, 9500, 9600, 9700, 9700, 9800, 9800, 10200,
        10300, 10400, 10700, 11000, 11400, 11500, 11700, 12200, 12300, 12300, 12400, 12500, 12600,
        12800, 12800, 12900, 13000, 13100, 13100, 13100, 13300, 13500, 13600, 13700, 13900, 13900,
        14900, 14900, 14900, 15000, 15200, 15300, 15400, 15700, 15800, 15800, 16100, 16100, 16200,
        16400, 16400, 16500, 16600, 16600, 16700, 16800, 16900, 17000, 17100, 17100, 17200, 17200,
        17400, 17600, 17600, 17900, 18200, 18200, 18300, 18500, 18500, 18600, 18600, 18800, 19000,
        19200, 19300, 19300, 19300, 19600, 19700, 19800, 19800,
      ],
    },
    Requests {
      text: "POST /basket HTTP/1.1",
      length: 60ms,
      starts: [
        900, 1100, 1300, 2400, 3400, 3500, 3500, 3800, 4200, 4300, 4700, 4900, 5300, 7200, 7300,
        7600, 8600, 8800, 9300, 9600, 10200, 10400, 10500, 11100, 11200, 11500, 11800, 11800, 12600,
        12800, 12900, 13100, 13500, 13700, 15300, 15400, 16100, 16300, 18500, 18600, 19100, 19700,
      ],
    },
  ],
}

// Every fifth window loses a helper, and has more invoices and exports than the others.
pub const forking_shop = Recording {
  helper_samples: List.filled_by(20, i => 5 * i + 4),
  cpu_ms: [
    130, 110, 300, 130, 570, 270, 100, 100, 250, 670, 200, 150, 50, 110, 520, 110, 310, 80, 90, 340,
    50, 90, 60, 50, 1030, 150, 360, 270, 260, 230, 60, 60, 110, 270, 810, 290, 260, 320, 70, 560,
    100, 50, 140, 330, 1250, 60, 120, 180, 110, 620, 80, 70, 60, 270, 340, 60, 140, 90, 120, 100,
    100, 90, 260, 80, 610, 50, 70, 90, 80, 360, 140, 320, 80, 260, 410, 70, 50, 90, 250, 650, 130,
    180, 140, 350, 170, 60, 100, 100, 120, 400, 70, 150, 80, 110, 670, 80, 60, 490, 100, 170,
  ],
  traffic: [
    Requests {
      text: "search",
      length: 10ms,
      starts: [
        -230, -130, -30, 36, 49, 64, 109, 119, 127, 156, 169, 221, 223, 230, 237, 239, 241, 302,
        303, 322, 329, 336, 337, 344, 348, 360, 404, 406, 417, 437, 459, 530, 535, 544, 609, 618,
        627, 629, 630, 638, 844, 946, 948, 965, 1007, 1016, 1024, 1066, 1103, 1109, 1129, 1135,
        1167, 1225, 1351, 1412, 1413, 1424, 1441, 1462, 1469, 1518, 1520, 1520, 1535, 1545, 1546,
        1550, 1630, 1630, 1640, 1661, 1665, 1741, 1742, 1846, 1925, 1960, 2002, 2116, 2132, 2152,
        2204, 2213, 2314, 2413, 2450, 2454, 2519, 2524, 2539, 2541, 2548, 2616, 2649, 2662, 2665,
        2717, 2734, 2751, 2830, 2850, 2915, 2927, 2930, 3028, 3046, 3123, 3132, 3214, 3229, 3239,
        3306, 3325, 3339, 3412, 3417, 3425, 3448, 3452, 3548, 3552, 3558, 3569, 3569, 3637, 3654,
        3716, 3754, 3821, 3831, 3868, 3906, 3923, 3924, 3935, 3935, 3945, 4004, 4020, 4065, 4067,
        4111, 4211, 4251, 4259, 4262, 4309, 4311, 4323, 4420, 4426, 4439, 4445, 4459, 4503, 4554,
        4612, 4613, 4623, 4642, 4651, 4666, 4713, 4768, 4808, 4926, 4928, 4940, 4951, 5005, 5029,
        5037, 5055, 5108, 5146, 5152, 5255, 5266, 5311, 5311, 5322, 5416, 5446, 5522, 5527, 5625,
        5646, 5709, 5727, 5752, 5809, 5832, 5916, 5916, 5936, 5953, 6008, 6020, 6050, 6062, 6127,
        6129, 6132, 6234, 6254, 6308, 6339, 6417, 6452, 6465, 6511, 6616, 6618, 6632, 6706, 6720,
        6750, 6854, 6855, 6932, 6937, 6953, 6955, 7046, 7060, 7109, 7125, 7137, 7144, 7211, 7225,
        7227, 7255, 7413, 7440, 7453, 7455, 7462, 7511, 7515, 7560, 7630, 7713, 7733, 7767, 7846,
        7921, 8022, 8024, 8038, 8039, 8046, 8061, 8062, 8111, 8113, 8120, 8132, 8155, 8161, 8241,
        8251, 8316, 8416, 8420, 8430, 8459, 8460, 8523, 8545, 8602, 8651, 8657, 8666, 8719, 8722,
        8732, 8755, 8764, 8768, 8804, 8859, 8902, 8916, 8924, 8938, 8941, 8942, 8956, 8967, 9024,
        9042, 9049, 9130, 9133, 9151, 9159, 9162, 9218, 9228, 9237, 9251, 9320, 9435, 9509, 9530,
        9640, 9665, 9731, 9737, 9753, 9754, 9754, 9818, 9847, 9850, 9862, 9909, 9923, 9945, 9947,
        9960, 10030, 10130, 10230,
      ],
    },
    Requests {
      text: "basket",
      length: 20ms,
      starts: [
        12, 26, 62, 150, 438, 1446, 1604, 1759, 1820, 1852, 1968, 2108, 2443, 2458, 2641, 2908,
        2943, 3227, 3251, 3958, 4062, 4445, 4447, 4662, 4850, 4853, 4864, 4958, 5457, 5669, 5748,
        5925, 6035, 6153, 6332, 6425, 6737, 6846, 6962, 7065, 7116, 7132, 7355, 7739, 8034, 8119,
        8238, 8319, 8330, 8405, 8633, 8928, 9129, 9136, 9146, 9467, 9566, 9861, 9902,
      ],
    },
    Requests {
      text: "invoice",
      length: 200ms,
      starts: [
        269, 402, 436, 546, 855, 948, 949, 954, 1405, 1443, 1622, 1920, 2404, 2405, 2461, 2468,
        2622, 2710, 2805, 3362, 3404, 3441, 3460, 3537, 3646, 3727, 3923, 4312, 4412, 4413, 4425,
        4431, 4462, 4902, 4919, 5360, 5458, 6230, 6416, 6453, 6909, 7135, 7351, 7436, 7810, 7930,
        7954, 7958, 8366, 8906, 9417, 9435, 9436, 9741, 9763,
      ],
    },
    Requests {
      text: "export",
      length: 60ms,
      starts: [
        457, 716, 1033, 1060, 1164, 1337, 1965, 2413, 2455, 2563, 2646, 2944, 2953, 3408, 3465,
        3731, 3925, 3925, 3937, 3960, 4207, 4355, 4442, 4456, 4720, 4760, 4907, 4969, 5465, 5656,
        5843, 6423, 6430, 6969, 7003, 7434, 7453, 8151, 8260, 8320, 8416, 8825, 8937, 9339, 9965,
      ],
    },
  ],
}

// Some requests wait: 15 of 50 invoices, 21 of 200 searches and just a tenth of the baskets.
pub const queueing_shop = Recording {
  cpu_ms: [
    90, 320, 120, 350, 110, 50, 90, 290, 80, 100, 110, 100, 290, 100, 300, 70, 100, 490, 80, 60, 70,
    120, 340, 300, 110, 60, 70, 490, 60, 290, 80, 110, 70, 70, 280, 90, 70, 300, 50, 270, 120, 670,
    350, 270, 330, 900, 350, 500, 490, 150, 310, 520, 100, 100, 100, 70, 340, 70, 120, 170, 260,
    330, 140, 320, 330, 220, 320, 170, 290, 100, 70, 340, 90, 80, 70, 130, 260, 50, 130, 70, 260,
    290, 110, 90, 90, 140, 180, 120, 290, 60, 140, 540, 330, 270, 70, 100, 280, 120, 50, 70,
  ],
  traffic: [
    Requests {
      text: "search",
      length: 10ms,
      starts: [
        -230, -130, -30, 36, 118, 218, 241, 262, 264, 305, 309, 348, 402, 404, 453, 639, 709, 734,
        738, 753, 902, 924, 1034, 1054, 1056, 1123, 1160, 1304, 1310, 1320, 1329, 1369, 1407, 1453,
        1512, 1524, 1616, 1616, 1769, 1904, 2011, 2110, 2151, 2156, 2167, 2213, 2223, 2230, 2310,
        2341, 2562, 2606, 2667, 2755, 2869, 2904, 2947, 2957, 2962, 3115, 3122, 3162, 3204, 3255,
        3355, 3369, 3423, 3444, 3454, 3548, 3604, 3632, 3763, 3928, 3941, 4035, 4114, 4164, 4259,
        4325, 4366, 4437, 4456, 4534, 4603, 4617, 4624, 4643, 4647, 4654, 4662, 4724, 4729, 4729,
        4737, 4820, 4938, 5066, 5157, 5210, 5229, 5360, 5367, 5448, 5465, 5539, 5558, 5713, 5716,
        5829, 5845, 5858, 5920, 5932, 5960, 6021, 6204, 6218, 6226, 6247, 6247, 6346, 6425, 6460,
        6503, 6533, 6534, 6547, 6566, 6612, 6613, 6653, 6663, 6723, 6753, 6769, 6859, 6941, 7055,
        7113, 7148, 7166, 7266, 7454, 7505, 7556, 7834, 7854, 7908, 7965, 8068, 8145, 8306, 8421,
        8442, 8444, 8506, 8529, 8543, 8651, 8716, 8730, 8739, 8769, 9004, 9015, 9046, 9141, 9143,
        9167, 9208, 9303, 9320, 9405, 9418, 9511, 9511, 9602, 9622, 9637, 9704, 9937, 10030, 10130,
        10230,
      ],
    },
    Requests {
      text: "basket",
      length: 30ms,
      starts: [
        34, 127, 156, 237, 309, 355, 449, 616, 869, 1069, 1162, 1236, 1415, 1627, 1744, 1843, 2116,
        2210, 2243, 2337, 2437, 2445, 2767, 3037, 3165, 3568, 3715, 4043, 4248, 4265, 4402, 4417,
        4569, 4651, 4852, 4920, 4922, 4967, 5124, 5124, 5265, 5307, 5410, 5617, 5620, 5666, 5825,
        5960, 5962, 5965, 6124, 6126, 6249, 6335, 6360, 6442, 6506, 6524, 6552, 6727, 6765, 6857,
        6969, 7119, 7143, 7255, 7367, 7545, 7553, 7813, 7869, 8102, 8204, 8244, 8535, 8560, 8629,
        8631, 8640, 8658, 8731, 8849, 9061, 9067, 9120, 9213, 9221, 9560, 9708, 9769,
      ],
    },
    Requests {
      text: "invoice",
      length: 700ms,
      starts: [
        125, 306, 2213, 2316, 4112, 4409, 4504, 4521, 4715, 4807, 5023, 6105, 6804, 7618, 9320,
      ],
    },
    Requests {
      text: "search",
      length: 600ms,
      starts: [
        329, 1204, 2023, 3717, 4509, 4713, 5011, 5011, 5808, 6120, 6125, 6214, 6908, 7020, 7427,
        7613, 8423, 8806, 8905, 9223, 9903,
      ],
    },
    Requests {
      text: "invoice",
      length: 200ms,
      starts: [
        711, 1223, 1462, 1722, 1765, 2725, 2730, 2942, 3451, 3743, 3905, 4116, 4168, 4242, 4326,
        4508, 4513, 4616, 4718, 4834, 5168, 5169, 5658, 6018, 6341, 6453, 6626, 7122, 8069, 8135,
        8867, 9127, 9165, 9255, 9662,
      ],
    },
    Requests {
      text: "basket",
      length: 600ms,
      starts: [913, 4015, 4215, 5028, 6405, 6511, 6605, 6708, 8319, 9115],
    },
  ],
}

// Each sample is just before a whole second.
pub const late_sampled_shop = Recording {
  offset: 990ms,
  cpu_ms: [
    35, 48, 48, 43, 40, 58, 48, 38, 30, 40, 40, 53, 58, 35, 48, 53, 45, 63, 66, 55, 43, 48, 43, 40,
    35, 40, 40, 45, 40, 43, 45, 30, 40, 40, 40, 48, 35, 43, 40, 38,
  ],
  traffic: [
    Requests {
      text: "/search",
      length: 5ms,
      starts: [
        -200, -100, 0, 100, 200, 200, 300, 300, 400, 500, 500, 600, 600, 600, 600, 700, 700, 1000,
        1000, 1100, 1100, 1200, 1200, 1200, 1300, 1300, 1300, 1300, 1400, 1500, 1500, 1600, 1600,
        1600, 1700, 1700, 1700, 1800, 1800, 1800, 1800, 1800, 1900, 1900, 1900, 1900, 2000, 2000,
        2000, 2000, 2000, 2100, 2200, 2200, 2300, 2400, 2400, 2500, 2600, 2600, 2700, 2700, 2800,
        2800, 2800, 2900, 2900, 3000, 3100, 3100, 3100, 3300, 3300, 3400, 3400, 3500, 3500, 3600,
        3600, 3700, 3800, 3900, 3900, 4100, 4200, 4300,
      ],
    },
    Requests {
      text: "/invoice",
      length: 8ms,
      starts: [
        200, 300, 400, 600, 700, 800, 1200, 1300, 1500, 1600, 1800, 1900, 1900, 2100, 2200, 2300,
        3000, 3600, 3800, 4000,
      ],
    },
  ],
}

// Both the starts and the ends are in whole seconds.
pub const whole_second_shop = Recording {
  offset: 200ms,
  cpu_ms: [
    40, 150, 150, 140, 50, 170, 150, 130, 30, 50, 50, 160, 170, 40, 150, 160, 60, 180, 270, 80, 140,
    150, 140, 50, 40, 50, 50, 60, 50, 140, 60, 30, 50, 50, 50, 150, 40, 140, 50, 130,
  ],
  traffic: [
    Requests {
      text: "search",
      length: 0ms,
      starts: [
        -200, -100, 0, 100, 200, 200, 300, 300, 400, 500, 500, 600, 600, 600, 600, 700, 700, 1000,
        1000, 1100, 1100, 1200, 1200, 1200, 1300, 1300, 1300, 1300, 1400, 1500, 1500, 1600, 1600,
        1600, 1700, 1700, 1700, 1800, 1800, 1800, 1800, 1800, 1900, 1900, 1900, 1900, 2000, 2000,
        2000, 2000, 2000, 2100, 2200, 2200, 2300, 2400, 2400, 2500, 2600, 2600, 2700, 2700, 2800,
        2800, 2800, 2900, 2900, 3000, 3100, 3100, 3100, 3300, 3300, 3400, 3400, 3500, 3500, 3600,
        3600, 3700, 3800, 3900, 3900, 4100, 4200, 4300,
      ],
    },
    Requests {
      text: "invoice",
      length: 0ms,
      starts: [
        200, 300, 400, 600, 700, 800, 1200, 1300, 1500, 1600, 1800, 1900, 1900, 2100, 2200, 2300,
        3000, 3600, 3800, 4000,
      ],
    },
  ],
}

// Two recordings of a minute, half an hour apart.
pub const twice_recorded_shop = Recording {
  long_window: (60, 30m),
  cpu_ms: [
    60, 50, 110, 100, 120, 50, 60, 150, 60, 50, 50, 60, 50, 80, 70, 60, 190, 100, 50, 60, 110, 150,
    110, 120, 50, 190, 100, 50, 90, 90, 50, 110, 60, 60, 130, 50, 50, 80, 100, 150, 70, 50, 70, 70,
    110, 80, 120, 50, 100, 50, 50, 100, 100, 60, 50, 60, 90, 60, 70, 50, 144000, 60, 80, 190, 50,
    130, 60, 60, 90, 90, 60, 50, 50, 100, 90, 60, 60, 70, 50, 60, 80, 120, 50, 50, 70, 60, 50, 50,
    50, 60, 50, 80, 50, 180, 150, 70, 60, 50, 100, 50, 60, 110, 60, 60, 130, 100, 100, 90, 100, 60,
    140, 60, 70, 60, 90, 90, 60, 50, 60, 110, 60,
  ],
  traffic: [
    Requests { text: "search", length: 10ms, starts: List.filled_by(1800, i => 6020 + 100 * i) },
    Requests {
      text: "search",
      length: 10ms,
      starts: [
        -230, -130, -30, 2, 251, 268, 343, 423, 440, 446, 609, 724, 758, 829, 1120, 1316, 1353,
        1354, 1434, 1435, 1569, 1613, 1667, 1757, 1906, 2066, 2069, 2114, 2116, 2209, 2258, 2309,
        2336, 2363, 2536, 2550, 2620, 3102, 3143, 3243, 3307, 3714, 3730, 3744, 3803, 3944, 3962,
        4018, 4029, 4220, 4228, 4326, 4347, 4424, 4447, 4529, 4537, 4548, 4607, 4635, 4639, 4850,
        5114, 5226, 5314, 5534, 5705, 5857, 5860, 186023, 186126, 186144, 186164, 186225, 186263,
        186551, 186642, 186909, 187213, 187402, 187502, 187649, 187662, 187834, 187919, 187924,
        187941, 188015, 188020, 188038, 188306, 188348, 188404, 188854, 189017, 189018, 189032,
        189263, 189320, 189330, 189433, 189455, 189534, 189729, 189923, 190033, 190039, 190163,
        190208, 190455, 190549, 190767, 190839, 190916, 191027, 191132, 191146, 191262, 191516,
        191714, 191837, 191864, 191946, 192030, 192130, 192230,
      ],
    },
    Requests { text: "basket", length: 40ms, starts: List.filled_by(900, i => 6020 + 200 * i) },
    Requests {
      text: "basket",
      length: 40ms,
      starts: [
        269, 332, 459, 741, 758, 1621, 1627, 1632, 1768, 2069, 2119, 2123, 2212, 2355, 2518, 2525,
        2567, 2614, 2854, 2919, 3153, 3445, 3456, 3836, 3949, 3959, 4468, 4637, 4846, 5143, 5205,
        5665, 186225, 186242, 186246, 186421, 186463, 186718, 186839, 187209, 187355, 188028,
        189209, 189222, 189256, 189310, 189327, 189751, 190002, 190314, 190326, 190431, 190569,
        190618, 190753, 190918, 190920, 191306, 191430, 191859,
      ],
    },
  ],
}

// Each search and each basket makes one check, by cookie or by token.
pub const two_check_shop = Recording {
  offset: 5ms,
  cpu_ms: [
    83, 179, 143, 116, 194, 192, 123, 152, 223, 180, 131, 198, 230, 158, 162, 194, 166, 170, 177,
    220, 185, 115, 142, 184, 297, 227, 156, 298, 214, 232, 357, 213, 169, 109, 192, 186, 117, 183,
    208, 299, 138, 116, 144, 210, 163, 271, 247, 240, 131, 158, 163, 223, 129, 186, 179, 183, 153,
    290, 176, 152, 326, 187, 141, 296, 139, 153, 137, 100, 204, 155, 215, 198, 168, 162, 138, 191,
    214, 231, 91, 246, 221, 188, 261, 165, 122, 207, 243, 300, 327, 170, 181, 157, 170, 224, 219,
    224, 168, 241, 132, 141, 146, 148, 229, 151, 176, 146, 149, 232, 193, 187, 216, 122, 284, 324,
    198, 179, 194, 151, 191, 147, 107, 244, 201, 181, 206, 152, 163, 126, 163, 149, 244, 145, 145,
    151, 206, 269, 184, 231, 199, 221, 136, 206, 200, 108, 197, 257, 141, 95, 207, 307, 173, 105,
    121, 206, 82, 190, 160, 91, 135, 225, 234, 233, 154, 106, 169, 136, 113, 84, 73, 136, 247, 177,
    145, 135, 197, 171, 138, 122, 213, 220, 237, 83, 184, 151, 187, 156, 98, 224, 124, 281, 135,
    164, 178, 204, 247, 83, 81, 112, 104, 93,
  ],
  traffic: [
    Requests { text: "search", length: 10ms, starts: [-230, -130, -30, 20030, 20130, 20230] },
    Requests {
      text: "cookie",
      length: 5ms,
      starts: [
        33, 63, 158, 178, 268, 328, 378, 478, 503, 563, 593, 618, 683, 778, 788, 833, 883, 923, 928,
        983, 1093, 1118, 1183, 1203, 1228, 1243, 1328, 1353, 1413, 1423, 1468, 1553, 1603, 1698,
        1833, 1868, 1938, 2023, 2143, 2208, 2258, 2313, 2393, 2403, 2403, 2403, 2463, 2483, 2518,
        2563, 2603, 2698, 2698, 2728, 2738, 2758, 2778, 2823, 2978, 2988, 2988, 3008, 3008, 3013,
        3018, 3033, 3043, 3163, 3248, 3288, 3303, 3318, 3458, 3493, 3513, 3518, 3663, 3673, 3678,
        3748, 3753, 3763, 4093, 4233, 4303, 4308, 4323, 4383, 4488, 4493, 4503, 4503, 4558, 4598,
        4603, 4638, 4708, 4718, 4733, 4768, 4803, 4988, 5003, 5018, 5033, 5068, 5123, 5143, 5143,
        5408, 5548, 5728, 5733, 5798, 5828, 5843, 5873, 5933, 6003, 6063, 6093, 6108, 6133, 6153,
        6208, 6233, 6343, 6363, 6668, 6688, 6793, 6848, 6993, 7013, 7023, 7068, 7118, 7213, 7268,
        7293, 7318, 7333, 7543, 7628, 7638, 7678, 7693, 7703, 7773, 7848, 7928, 7983, 8093, 8188,
        8203, 8233, 8273, 8378, 8488, 8588, 8603, 8608, 8653, 8658, 8713, 8758, 8818, 8828, 8833,
        8843, 8853, 8863, 8873, 8873, 8908, 8988, 8988, 9038, 9053, 9053, 9088, 9098, 9118, 9148,
        9223, 9298, 9318, 9358, 9413, 9443, 9448, 9483, 9493, 9508, 9658, 9683, 9698, 9708, 9833,
        9863, 9893, 9933, 10073, 10078, 10148, 10193, 10208, 10238, 10273, 10408, 10413, 10548,
        10663, 10693, 10713, 10768, 10818, 10918, 11003, 11043, 11063, 11148, 11228, 11228, 11268,
        11283, 11358, 11373, 11378, 11398, 11483, 11693, 11778, 11783, 11858, 11873, 11913, 11958,
        11963, 12113, 12123, 12193, 12198, 12243, 12263, 12283, 12378, 12413, 12423, 12638, 12838,
        12933, 12943, 12958, 12993, 12998, 13133, 13153, 13168, 13178, 13183, 13253, 13328, 13393,
        13438, 13443, 13473, 13518, 13523, 13533, 13543, 13583, 13633, 13673, 13743, 13748, 13773,
        13813, 13888, 13893, 13893, 14098, 14108, 14123, 14133, 14248, 14283, 14418, 14428, 14463,
        14488, 14558, 14558, 14568, 14568, 14613, 14888, 14948, 14963, 14968, 15023, 15048, 15148,
        15158, 15208, 15273, 15313, 15388, 15488, 15543, 15583, 15608, 15618, 15643, 15663, 15803,
        15883, 15918, 15968, 16078, 16088, 16093, 16103, 16183, 16293, 16323, 16378, 16408, 16483,
        16623, 16853, 17078, 17078, 17113, 17128, 17163, 17238, 17293, 17358, 17388, 17408, 17463,
        17468, 17553, 17578, 17593, 17853, 17858, 17883, 17883, 17883, 17958, 17963, 17998, 18008,
        18023, 18053, 18103, 18163, 18233, 18268, 18288, 18303, 18338, 18413, 18428, 18463, 18483,
        18508, 18533, 18638, 18648, 18728, 18753, 18753, 18858, 18858, 18878, 18933, 18948, 18953,
        18968, 19018, 19028, 19033, 19068, 19118, 19123, 19148, 19273, 19298, 19343, 19408, 19418,
        19428, 19453, 19458, 19493, 19668, 19808,
      ],
    },
    Requests {
      text: "search",
      length: 400ms,
      starts: [
        33, 63, 103, 158, 173, 178, 178, 178, 323, 328, 378, 378, 428, 428, 478, 528, 528, 543, 563,
        593, 618, 618, 683, 743, 753, 768, 773, 778, 788, 798, 833, 848, 873, 883, 923, 923, 928,
        958, 968, 968, 983, 1033, 1048, 1063, 1118, 1153, 1183, 1203, 1203, 1213, 1228, 1243, 1313,
        1328, 1358, 1378, 1398, 1423, 1468, 1468, 1488, 1503, 1548, 1553, 1603, 1673, 1698, 1768,
        1793, 1823, 1833, 1858, 1868, 1918, 1933, 1933, 1938, 1958, 1968, 1978, 2008, 2053, 2093,
        2098, 2118, 2143, 2208, 2208, 2248, 2258, 2293, 2298, 2313, 2373, 2393, 2403, 2413, 2463,
        2473, 2478, 2483, 2518, 2563, 2603, 2603, 2668, 2693, 2698, 2698, 2708, 2728, 2738, 2753,
        2778, 2788, 2823, 2838, 2848, 2873, 2893, 2898, 2918, 2978, 2983, 2988, 2993, 3008, 3008,
        3013, 3028, 3043, 3083, 3113, 3118, 3163, 3173, 3198, 3263, 3288, 3303, 3318, 3378, 3408,
        3443, 3473, 3513, 3518, 3528, 3583, 3618, 3663, 3673, 3678, 3708, 3748, 3753, 3763, 3793,
        3793, 3803, 3828, 3828, 3888, 3908, 3923, 3928, 3933, 3963, 3978, 4033, 4053, 4093, 4168,
        4233, 4253, 4308, 4323, 4338, 4383, 4383, 4463, 4503, 4508, 4558, 4558, 4598, 4598, 4603,
        4638, 4638, 4643, 4668, 4708, 4733, 4753, 4758, 4768, 4768, 4778, 4803, 4853, 4873, 4883,
        4898, 4948, 4978, 4988, 5003, 5018, 5033, 5068, 5113, 5123, 5128, 5128, 5143, 5143, 5168,
        5213, 5273, 5273, 5353, 5378, 5393, 5408, 5438, 5543, 5548, 5553, 5603, 5638, 5643, 5688,
        5768, 5798, 5833, 5873, 5923, 5933, 5983, 5988, 6008, 6013, 6063, 6063, 6068, 6078, 6093,
        6103, 6108, 6133, 6153, 6153, 6163, 6208, 6213, 6233, 6323, 6343, 6378, 6388, 6458, 6488,
        6528, 6658, 6668, 6683, 6688, 6748, 6803, 6843, 6848, 6848, 6873, 6928, 6938, 6938, 6993,
        7023, 7023, 7068, 7073, 7078, 7103, 7118, 7143, 7143, 7183, 7198, 7213, 7223, 7268, 7303,
        7318, 7333, 7348, 7388, 7408, 7468, 7528, 7528, 7543, 7568, 7568, 7583, 7613, 7628, 7628,
        7638, 7658, 7663, 7678, 7693, 7703, 7768, 7788, 7848, 7903, 7918, 7928, 7933, 7943, 7973,
        7983, 8003, 8088, 8093, 8113, 8138, 8143, 8153, 8188, 8203, 8233, 8253, 8273, 8358, 8378,
        8433, 8458, 8488, 8498, 8538, 8553, 8588, 8588, 8603, 8603, 8608, 8608, 8653, 8653, 8658,
        8693, 8713, 8718, 8723, 8738, 8758, 8778, 8818, 8828, 8843, 8873, 8873, 8908, 8908, 8963,
        8988, 8988, 9038, 9053, 9058, 9078, 9088, 9098, 9118, 9148, 9203, 9223, 9243, 9248, 9298,
        9298, 9318, 9358, 9403, 9413, 9443, 9448, 9483, 9498, 9508, 9518, 9553, 9573, 9618, 9638,
        9658, 9663, 9683, 9693, 9698, 9708, 9718, 9733, 9748, 9808, 9833, 9833, 9863, 9893, 9898,
        9933, 9988, 10023, 10078, 10148, 10153, 10193, 10208, 10208, 10218, 10238, 10273, 10373,
        10398, 10408, 10413, 10448, 10458, 10463, 10478, 10508, 10513, 10573, 10643, 10668, 10673,
        10693, 10693, 10713, 10743, 10748, 10758, 10768, 10778, 10783, 10788, 10813, 10818, 10918,
        11003, 11008, 11038, 11043, 11063, 11063, 11073, 11148, 11148, 11163, 11188, 11228, 11228,
        11253, 11253, 11323, 11323, 11348, 11373, 11378, 11393, 11398, 11453, 11483, 11513, 11548,
        11573, 11593, 11608, 11698, 11703, 11773, 11778, 11783, 11793, 11858, 11858, 11873, 11888,
        11888, 11913, 11938, 11958, 11963, 12088, 12093, 12103, 12113, 12123, 12123, 12133, 12163,
        12183, 12193, 12198, 12208, 12263, 12283, 12308, 12308, 12323, 12373, 12378, 12408, 12413,
        12418, 12423, 12438, 12453, 12528, 12528, 12553, 12603, 12618, 12633, 12638, 12808, 12828,
        12838, 12943, 12958, 12993, 12998, 13053, 13058, 13068, 13083, 13133, 13153, 13168, 13168,
        13178, 13183, 13208, 13243, 13303, 13363, 13368, 13398, 13423, 13438, 13443, 13473, 13488,
        13523, 13528, 13533, 13533, 13543, 13548, 13573, 13583, 13618, 13633, 13633, 13673, 13673,
        13703, 13743, 13748, 13768, 13783, 13813, 13838, 13888, 13893, 13893, 13923, 13953, 13988,
        13993, 14018, 14018, 14053, 14098, 14108, 14108, 14123, 14133, 14158, 14158, 14248, 14323,
        14343, 14418, 14428, 14488, 14518, 14523, 14528, 14558, 14558, 14568, 14568, 14568, 14573,
        14613, 14648, 14708, 14753, 14798, 14848, 14888, 14903, 14938, 14938, 14943, 14948, 14963,
        14968, 14978, 15023, 15023, 15048, 15048, 15158, 15198, 15208, 15243, 15273, 15293, 15308,
        15313, 15333, 15353, 15363, 15388, 15488, 15488, 15498, 15528, 15543, 15583, 15608, 15618,
        15643, 15643, 15663, 15703, 15728, 15803, 15858, 15883, 15908, 15918, 15968, 15983, 16048,
        16073, 16078, 16093, 16103, 16128, 16163, 16183, 16203, 16268, 16278, 16293, 16323, 16378,
        16408, 16468, 16483, 16503, 16523, 16563, 16573, 16618, 16623, 16633, 16763, 16773, 16853,
        16903, 16973, 16983, 17078, 17113, 17113, 17128, 17163, 17238, 17263, 17278, 17283, 17293,
        17358, 17358, 17393, 17413, 17463, 17488, 17493, 17578, 17618, 17653, 17673, 17723, 17793,
        17838, 17848, 17853, 17883, 17883, 17883, 17958, 17963, 17978, 17998, 17998, 18008, 18013,
        18053, 18103, 18163, 18213, 18233, 18268, 18288, 18303, 18313, 18338, 18338, 18378, 18413,
        18423, 18428, 18433, 18443, 18463, 18498, 18533, 18638, 18648, 18753, 18753, 18753, 18753,
        18753, 18783, 18858, 18878, 18898, 18903, 18933, 18933, 18953, 18958, 18963, 19018, 19028,
        19033, 19068, 19078, 19118, 19123, 19128, 19138, 19148, 19178, 19213, 19233, 19253, 19273,
        19283, 19298, 19343, 19363, 19373, 19378, 19388, 19393, 19398, 19408, 19418, 19428, 19453,
        19458, 19458, 19493, 19548, 19668, 19693, 19758, 19808, 19843, 19868,
      ],
    },
    Requests {
      text: "token",
      length: 5ms,
      starts: [
        103, 173, 178, 178, 323, 378, 428, 428, 528, 528, 543, 578, 618, 743, 753, 768, 773, 798,
        828, 848, 853, 873, 923, 958, 968, 968, 1033, 1048, 1063, 1133, 1153, 1203, 1213, 1313,
        1358, 1378, 1398, 1468, 1488, 1503, 1548, 1568, 1628, 1673, 1748, 1768, 1793, 1823, 1858,
        1918, 1933, 1933, 1958, 1968, 1978, 2008, 2053, 2093, 2098, 2118, 2208, 2248, 2293, 2298,
        2298, 2373, 2413, 2463, 2473, 2478, 2603, 2668, 2693, 2708, 2718, 2753, 2788, 2838, 2848,
        2873, 2878, 2893, 2898, 2918, 2968, 2983, 2993, 3028, 3063, 3083, 3113, 3113, 3118, 3173,
        3198, 3263, 3378, 3408, 3443, 3473, 3528, 3583, 3618, 3708, 3743, 3793, 3793, 3803, 3818,
        3828, 3828, 3873, 3888, 3908, 3908, 3923, 3928, 3933, 3963, 3978, 4033, 4033, 4053, 4153,
        4168, 4208, 4253, 4283, 4338, 4338, 4383, 4463, 4483, 4508, 4558, 4598, 4638, 4638, 4643,
        4668, 4708, 4753, 4758, 4768, 4778, 4853, 4873, 4883, 4898, 4948, 4978, 5068, 5113, 5118,
        5128, 5128, 5168, 5213, 5273, 5273, 5273, 5338, 5353, 5378, 5393, 5423, 5438, 5453, 5543,
        5553, 5558, 5603, 5638, 5643, 5663, 5688, 5758, 5768, 5773, 5833, 5923, 5983, 5988, 6008,
        6013, 6063, 6063, 6068, 6078, 6103, 6153, 6163, 6213, 6248, 6323, 6343, 6378, 6388, 6458,
        6488, 6508, 6528, 6548, 6623, 6658, 6683, 6748, 6803, 6843, 6848, 6873, 6883, 6883, 6928,
        6938, 6938, 7023, 7073, 7078, 7103, 7143, 7143, 7183, 7198, 7223, 7243, 7303, 7348, 7388,
        7408, 7468, 7528, 7528, 7533, 7568, 7568, 7583, 7613, 7628, 7658, 7663, 7678, 7768, 7788,
        7903, 7918, 7933, 7933, 7943, 7973, 8003, 8063, 8088, 8093, 8113, 8138, 8143, 8153, 8253,
        8288, 8323, 8358, 8378, 8433, 8458, 8498, 8518, 8538, 8553, 8588, 8603, 8608, 8623, 8653,
        8693, 8718, 8723, 8738, 8778, 8793, 8833, 8843, 8908, 8963, 9058, 9078, 9203, 9218, 9243,
        9248, 9298, 9318, 9363, 9403, 9428, 9498, 9518, 9553, 9568, 9573, 9578, 9618, 9638, 9663,
        9693, 9718, 9733, 9733, 9748, 9808, 9833, 9898, 9903, 9988, 10023, 10073, 10098, 10153,
        10208, 10218, 10303, 10373, 10398, 10448, 10458, 10463, 10478, 10508, 10513, 10573, 10643,
        10668, 10673, 10693, 10743, 10748, 10758, 10778, 10778, 10783, 10788, 10813, 10878, 10948,
        10968, 11003, 11008, 11038, 11063, 11073, 11148, 11163, 11188, 11253, 11253, 11273, 11323,
        11323, 11343, 11348, 11393, 11453, 11513, 11548, 11573, 11583, 11593, 11608, 11618, 11698,
        11703, 11773, 11793, 11858, 11888, 11888, 11938, 12088, 12093, 12103, 12123, 12133, 12163,
        12183, 12208, 12238, 12308, 12308, 12323, 12333, 12373, 12408, 12418, 12438, 12453, 12468,
        12503, 12528, 12528, 12553, 12603, 12618, 12633, 12633, 12713, 12808, 12828, 12863, 12878,
        12993, 13033, 13043, 13053, 13058, 13068, 13083, 13168, 13208, 13243, 13303, 13363, 13368,
        13398, 13423, 13448, 13488, 13523, 13528, 13533, 13548, 13573, 13618, 13633, 13658, 13673,
        13703, 13768, 13773, 13783, 13838, 13853, 13868, 13923, 13943, 13953, 13953, 13988, 13993,
        14018, 14018, 14053, 14108, 14158, 14158, 14188, 14193, 14198, 14323, 14343, 14458, 14518,
        14523, 14528, 14568, 14573, 14648, 14708, 14753, 14798, 14828, 14848, 14903, 14938, 14938,
        14943, 14948, 14953, 14963, 14978, 15023, 15048, 15053, 15198, 15243, 15293, 15308, 15328,
        15333, 15353, 15363, 15488, 15498, 15528, 15538, 15578, 15643, 15703, 15728, 15858, 15878,
        15883, 15908, 15913, 15923, 15983, 16038, 16048, 16048, 16073, 16128, 16163, 16183, 16188,
        16203, 16268, 16278, 16398, 16468, 16503, 16523, 16563, 16573, 16618, 16633, 16763, 16773,
        16903, 16973, 16983, 17028, 17038, 17053, 17098, 17113, 17198, 17263, 17278, 17283, 17358,
        17393, 17413, 17488, 17493, 17618, 17653, 17673, 17723, 17793, 17813, 17838, 17848, 17933,
        17978, 17988, 17998, 18013, 18213, 18218, 18313, 18338, 18378, 18423, 18433, 18443, 18498,
        18578, 18718, 18753, 18753, 18753, 18783, 18898, 18903, 18913, 18933, 18958, 18963, 19078,
        19128, 19138, 19178, 19213, 19213, 19233, 19253, 19283, 19363, 19373, 19378, 19388, 19393,
        19398, 19428, 19458, 19548, 19693, 19693, 19758, 19843, 19868,
      ],
    },
    Requests {
      text: "invoice",
      length: 40ms,
      starts: [
        136, 224, 429, 445, 1138, 1231, 1235, 1557, 1619, 1745, 1812, 1903, 2039, 2313, 2408, 2517,
        2532, 2537, 2608, 2744, 2864, 2948, 3061, 3124, 3215, 3462, 3548, 3920, 3941, 4417, 4556,
        4632, 4964, 5327, 5564, 5708, 5752, 5953, 6008, 6029, 6303, 6331, 6364, 6430, 7002, 7129,
        7447, 7732, 7757, 7931, 8017, 8048, 8227, 8230, 8269, 8550, 8712, 8717, 8759, 8922, 9135,
        9355, 9425, 9717, 10266, 10268, 10324, 10865, 10910, 11225, 11252, 11309, 11362, 11429,
        11451, 11552, 11635, 11848, 12051, 12160, 12762, 13748, 14231, 14423, 14511, 14649, 14844,
        14845, 16067, 16137, 16420, 16915, 17017, 17525, 17734, 17924, 18066, 18220, 19347, 19953,
      ],
    },
    Requests {
      text: "basket",
      length: 400ms,
      starts: [
        268, 503, 578, 828, 853, 1093, 1133, 1353, 1413, 1568, 1628, 1748, 2023, 2298, 2403, 2403,
        2463, 2718, 2758, 2878, 2968, 2988, 3018, 3033, 3063, 3113, 3248, 3458, 3493, 3743, 3818,
        3873, 3908, 4033, 4153, 4208, 4283, 4303, 4338, 4483, 4488, 4493, 4503, 4638, 4708, 4718,
        5068, 5118, 5273, 5338, 5423, 5453, 5558, 5663, 5728, 5733, 5758, 5773, 5828, 5843, 6003,
        6063, 6248, 6343, 6363, 6508, 6548, 6623, 6793, 6883, 6883, 7013, 7243, 7293, 7533, 7678,
        7773, 7933, 8063, 8093, 8288, 8323, 8378, 8518, 8623, 8793, 8833, 8833, 8843, 8853, 8863,
        9053, 9218, 9318, 9363, 9428, 9493, 9568, 9578, 9733, 9903, 10073, 10073, 10098, 10303,
        10548, 10663, 10778, 10878, 10948, 10968, 11003, 11268, 11273, 11283, 11343, 11358, 11583,
        11618, 11693, 12238, 12243, 12333, 12468, 12503, 12633, 12713, 12863, 12878, 12933, 12993,
        13033, 13043, 13253, 13328, 13393, 13448, 13518, 13523, 13658, 13773, 13773, 13853, 13868,
        13943, 13953, 14188, 14193, 14198, 14283, 14458, 14463, 14828, 14948, 14953, 14963, 15053,
        15148, 15328, 15538, 15578, 15878, 15883, 15913, 15923, 16038, 16048, 16088, 16183, 16188,
        16398, 17028, 17038, 17053, 17078, 17098, 17198, 17388, 17408, 17468, 17553, 17593, 17813,
        17858, 17933, 17988, 18023, 18218, 18483, 18508, 18578, 18718, 18728, 18858, 18913, 18948,
        18968, 19213, 19428, 19693,
      ],
    },
  ],
}
