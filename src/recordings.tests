// The traffic of four short recordings, for the tests of --format and --kinds.

// Starts are in hundredths of a second from midnight. Each request's own number stands for `#`.
pub data Requests { text: Text, length: Duration = 100ms, starts: List<Int> }

// `cpu_ms` is the processor time of each one-second window.
pub data Recording { offset: Duration = 0s, cpu_ms: List<Int>, traffic: List<Requests> }

pub const shop = Recording {
  cpu_ms: [
    100, 130, 220, 120, 70, 90, 330, 100, 180, 110, 170, 180, 310, 100, 100, 80, 80, 90, 90, 110,
    90, 70, 60, 90, 220, 80, 120, 230, 120, 130, 80, 130, 120, 90, 110, 210, 300, 210, 140, 210,
    120, 70, 100, 100, 60, 130, 170, 80, 110, 80,
  ],
  traffic: [
    Requests { text: "GET /search HTTP/1.1", starts: [-110, 5100] },
    Requests {
      text: "GET /search?q=a#&next=/item/# HTTP/1.1",
      starts: [
        27, 50, 105, 151, 558, 622, 664, 744, 874, 1023, 1148, 1182, 1430, 1446, 1453, 1617, 1731,
        1804, 1938, 1980, 2005, 2364, 2428, 2584, 2673, 2687, 2705, 2766, 2779, 3007, 3033, 3085,
        3159, 3172, 3231, 3246, 3252, 3330, 3352, 3472, 3549, 3647, 3706, 3715, 3765, 3776, 4114,
        4171, 4226, 4267, 4329, 4459, 4605, 4639, 4666, 4753, 4802, 4810, 4858, 4860,
      ],
    },
    Requests {
      text: "POST /basket/add HTTP/2.0",
      starts: [70, 211, 363, 868, 2978, 3254, 3576, 4272],
    },
    Requests {
      text: "PUT /cart/# HTTP/1.1",
      starts: [131, 504, 1113, 2374, 3147, 3481, 3802, 4973],
    },
    Requests { text: "GET /basket HTTP/1.1", starts: [143, 1804, 3265, 3953] },
    Requests {
      text: "GET /item/#/reviews HTTP/1.1",
      starts: [
        152, 340, 341, 1022, 1086, 1146, 1235, 1536, 1940, 1951, 2086, 2520, 2674, 2704, 2830, 2866,
        3162, 3430, 4539, 4667,
      ],
    },
    Requests {
      text: "GET /item/# HTTP/1.1",
      starts: [
        222, 411, 634, 705, 781, 829, 1379, 1404, 1669, 1784, 1810, 2155, 2943, 3385, 4056, 4068,
        4356, 4375, 4722, 4837,
      ],
    },
    Requests {
      text: "GET /item/#/invoice.pdf HTTP/1.1",
      length: 400ms,
      starts: [
        226, 615, 644, 880, 1080, 1224, 1233, 2420, 2739, 3580, 3645, 3680, 3780, 3934, 4580,
      ],
    },
    Requests { text: "GET ?x HTTP/1.1", starts: [845] },
    Requests { text: "-", starts: [1027] },
    Requests {
      text: "POST /basket HTTP/1.1",
      starts: [1356, 2467, 2646, 2803, 2936, 3527, 3534, 3944, 4024],
    },
    Requests { text: "GET /search/ HTTP/1.1", starts: [1510, 2472] },
    Requests { text: "GET /Search HTTP/1.1", starts: [1714, 3170] },
    Requests { text: `\x16\x03\x01`, starts: [2074] },
    Requests { text: "GET /about HTTP/1.1", starts: [2270, 2729] },
    Requests { text: "GET /zoo HTTP/1.1", starts: [4607] },
  ],
}

pub const json_shop = Recording {
  cpu_ms: [
    50, 90, 170, 110, 50, 50, 140, 50, 140, 120, 70, 60, 40, 40, 130, 110, 90, 70, 80, 150, 190, 40,
    110, 120, 60, 220, 50, 50, 140, 60, 40, 100, 200, 70, 40, 100, 90, 150, 140, 120, 80, 100,
  ],
  traffic: [
    Requests { text: "GET /search", starts: [-110, 2050, 2070, 4300] },
    Requests {
      text: "GET /search?q=#",
      starts: [
        26, 107, 112, 124, 148, 313, 356, 836, 867, 1087, 1443, 1564, 1618, 1763, 1928, 2248, 2348,
        2381, 2456, 2561, 2567, 2669, 2866, 2961, 3267, 3273, 3273, 3302, 3524, 3560, 3685, 3722,
        3731, 3829, 4180,
      ],
    },
    Requests {
      text: "POST /search?q=#",
      starts: [
        149, 209, 336, 445, 548, 609, 668, 710, 1025, 1080, 1133, 1159, 1528, 1531, 1706, 1765,
        1934,
        1940, 2024, 2274, 2286, 2371, 2377, 2477, 2783, 2822, 2942, 3167, 3186, 3248, 3323, 3366,
        3754, 3806, 4169,
      ],
    },
    Requests {
      text: "GET /a%20b",
      length: 400ms,
      starts: [
        218, 280, 603, 835, 932, 1407, 1580, 1880, 1980, 2055, 2280, 2533, 2557, 2852, 3180, 3222,
        3580, 3751, 3849, 3947, 4080,
      ],
    },
  ],
}

pub const coarse_shop = Recording {
  offset: 500ms,
  cpu_ms: [
    50, 110, 50, 30, 170, 90, 100, 90, 60, 110, 100, 30, 40, 100, 60, 40, 50, 110, 150, 50, 90, 40,
    100, 50, 60, 50, 110, 50, 40, 30, 200, 40, 40, 40, 120, 50, 230, 80, 120, 30,
  ],
  traffic: [
    Requests {
      text: "GET /search HTTP/1.1",
      length: 250ms,
      starts: [
        -125, -25, 75, 75, 175, 175, 275, 275, 475, 475, 675, 875, 875, 875, 975, 975, 1075, 1275,
        1375, 1475, 1475, 1475, 1575, 1675, 1675, 1775, 1775, 1975, 1975, 2175, 2275, 2375, 2375,
        2475, 2475, 2475, 2575, 2575, 2675, 2675, 2775, 2775, 2875, 3075, 3075, 3075, 3075, 3075,
        3175, 3275, 3375, 3475, 3475, 3475, 3575, 3575, 3675, 3675, 3775, 3775, 3775, 3775, 3775,
        3875, 3875, 3875, 4075, 4175,
      ],
    },
    Requests {
      text: "POST /invoice HTTP/1.1",
      length: 250ms,
      starts: [
        175, 475, 475, 575, 675, 775, 975, 1075, 1375, 1775, 1875, 1875, 2075, 2275, 2675, 3075,
        3075,
        3475, 3675, 3675, 3675, 3875,
      ],
    },
  ],
}

pub const quiet_shop = Recording {
  cpu_ms: [
    270, 240, 400, 380, 170, 220, 360, 330, 330, 370, 300, 120, 150, 310, 240, 50, 50, 50, 50, 50,
    50, 50, 50, 50, 50, 50, 50, 50, 50, 50, 50, 50, 50, 50, 50, 50, 50, 50, 50, 50, 50, 50, 50, 50,
    50, 340, 120, 310, 170, 240, 270, 140, 190, 110, 160, 310, 240, 300, 410, 300,
  ],
  traffic: [
    Requests {
      text: "search",
      starts: [
        7, 43, 53, 109, 160, 207, 254, 358, 436, 443, 485, 547, 587, 607, 622, 623, 631, 654, 658,
        675, 724, 740, 741, 813, 834, 850, 868, 954, 957, 1006, 1039, 1052, 1075, 1083, 1087, 1358,
        1364, 1474, 4521, 4526, 4527, 4545, 4551, 4629, 4708, 4748, 4764, 4816, 4841, 4921, 4932,
        5049, 5082, 5111, 5231, 5509, 5535, 5548, 5550, 5584, 5615, 5640, 5673, 5723, 5737, 5834,
        5838, 5843, 5856, 5885, 5905, 5924, 5928, 5951, 5969,
      ],
    },
    Requests {
      text: "search?page=2",
      starts: [
        39, 48, 80, 106, 130, 142, 210, 257, 279, 309, 309, 344, 352, 352, 369, 427, 548, 602, 656,
        758, 762, 768, 769, 784, 807, 824, 829, 876, 919, 939, 943, 960, 975, 981, 1055, 1112, 1266,
        1281, 1335, 1377, 1378, 1381, 1405, 1422, 1437, 1482, 4511, 4553, 4727, 4739, 4784, 4833,
        4853, 4907, 4922, 4944, 5007, 5027, 5036, 5087, 5109, 5162, 5283, 5323, 5343, 5462, 5536,
        5629, 5684, 5767, 5823, 5827, 5830, 5927, 5972,
      ],
    },
    Requests {
      text: "basket",
      starts: [
        84, 148, 206, 268, 268, 271, 282, 311, 364, 381, 521, 549, 641, 754, 871, 917, 946, 1065,
        1131, 1231, 1317, 1358, 1450, 4569, 4578, 4657, 4716, 4734, 4919, 5040, 5223, 5278, 5425,
        5464, 5548, 5573, 5611, 5722, 5739, 5745, 5753, 5802, 5803, 5827, 5963,
      ],
    },
  ],
}
