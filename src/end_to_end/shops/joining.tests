// The made-up traffic for ../joining.tests.
import ../recordings { Recording, Requests, each_second }

// 48 windows, which join by 4 with none left over.
pub const even_shop = Recording {
  edges: each_second(48),
  idle_ms: 50,
  traffic: [
    Requests {
      text: "search",
      length: 20ms,
      cost: 10ms,
      starts_ms: [
        -900, -800, 100, 1100, 2100, 2200, 2300, 2400, 3100, 3200, 3300, 3400, 4100, 5100, 6100,
        6200, 6300, 6400, 7100, 8100, 8200, 8300, 9100, 9200, 9300, 9400, 9500, 10100, 10200, 10300,
        11100, 12100, 12200, 12300, 12400, 12500, 13100, 13200, 13300, 13400, 14100, 14200, 14300,
        14400, 15100, 15200, 15300, 15400, 15500, 16100, 16200, 16300, 16400, 17100, 17200, 17300,
        17400, 17500, 18100, 18200, 18300, 19100, 19200, 20100, 20200, 20300, 21100, 21200, 21300,
        21400, 22100, 23100, 23200, 23300, 24100, 24200, 24300, 25100, 25200, 25300, 25400, 26100,
        26200, 27100, 27200, 27300, 28100, 28200, 28300, 28400, 29100, 29200, 29300, 29400, 30100,
        31100, 31200, 32100, 32200, 32300, 32400, 33100, 33200, 33300, 34100, 34200, 34300, 35100,
        35200, 35300, 35400, 36100, 37100, 37200, 37300, 37400, 37500, 38100, 38200, 38300, 39100,
        40100, 41100, 41200, 41300, 41400, 41500, 42100, 42200, 42300, 42400, 42500, 43100, 43200,
        44100, 44200, 44300, 44400, 44500, 45100, 46100, 46200, 46300, 46400, 46500, 47100, 47200,
        48100, 48200, 48300, 48400, 48500,
      ],
    },
    Requests {
      text: "invoice",
      length: 70ms,
      cost: 60ms,
      starts_ms: [
        -350, -250, -150, 650, 1650, 1750, 2650, 2750, 4650, 4750, 5650, 5750, 6650, 6750, 6850,
        7650, 7750, 16650, 16750, 19650, 19750, 21650, 21750, 21850, 24650, 24750, 24850, 25650,
        25750, 25850, 26650, 27650, 27750, 27850, 28650, 28750, 28850, 29650, 29750, 29850, 30650,
        30750, 31650, 31750, 33650, 33750, 33850, 35650, 35750, 35850, 37650, 37750, 38650, 38750,
        39650, 39750, 40650, 41650, 41750, 41850, 42650, 42750, 46650, 46750, 46850, 47650, 47750,
        48650,
      ],
    },
  ],
}

// 59 windows, so that some are left over.
pub const odd_shop = Recording {
  edges: each_second(59),
  idle_ms: 50,
  traffic: [
    Requests {
      text: "search",
      length: 20ms,
      cost: 10ms,
      starts_ms: [
        -900, -800, -700, -600, -500, 100, 200, 300, 1100, 2100, 2200, 3100, 3200, 4100, 4200, 4300,
        5100, 5200, 6100, 6200, 6300, 6400, 6500, 7100, 7200, 7300, 7400, 7500, 8100, 9100, 9200,
        9300, 9400, 10100, 10200, 11100, 11200, 12100, 12200, 13100, 13200, 13300, 13400, 13500,
        14100, 14200, 15100, 16100, 16200, 17100, 17200, 18100, 18200, 18300, 19100, 19200, 20100,
        20200, 21100, 21200, 22100, 22200, 22300, 23100, 23200, 23300, 24100, 24200, 25100, 25200,
        25300, 26100, 26200, 26300, 27100, 27200, 27300, 27400, 27500, 28100, 29100, 29200, 29300,
        30100, 30200, 30300, 31100, 31200, 31300, 32100, 32200, 32300, 33100, 33200, 33300, 33400,
        34100, 34200, 35100, 35200, 35300, 36100, 36200, 36300, 37100, 38100, 38200, 38300, 38400,
        39100, 39200, 39300, 39400, 40100, 41100, 42100, 42200, 42300, 42400, 42500, 43100, 44100,
        44200, 44300, 44400, 45100, 45200, 45300, 45400, 45500, 46100, 46200, 46300, 46400, 46500,
        47100, 47200, 47300, 47400, 48100, 48200, 48300, 48400, 48500, 49100, 49200, 49300, 50100,
        50200, 50300, 50400, 51100, 51200, 52100, 52200, 52300, 52400, 52500, 53100, 53200, 53300,
        54100, 54200, 54300, 55100, 55200, 55300, 55400, 55500, 56100, 56200, 56300, 57100, 57200,
        57300, 58100, 59100, 59200, 59300,
      ],
    },
    Requests {
      text: "invoice",
      length: 70ms,
      cost: 60ms,
      starts_ms: [
        -350, 650, 750, 850, 1650, 1750, 4650, 4750, 5650, 5750, 9650, 10650, 10750, 12650, 12750,
        12850, 13650, 13750, 18650, 19650, 19750, 19850, 21650, 21750, 23650, 23750, 26650, 27650,
        27750, 27850, 28650, 28750, 28850, 30650, 31650, 31750, 33650, 33750, 36650, 36750, 37650,
        37750, 37850, 38650, 39650, 39750, 39850, 40650, 40750, 44650, 45650, 46650, 48650, 51650,
        52650, 52750, 52850, 54650, 56650, 59650, 59750,
      ],
    },
  ],
}

// An invoice lasts longer than a window.
pub const slow_shop = Recording {
  edges: each_second(60),
  extra_ms: [
    180, 180, 80, 240, 120, 260, 100, 140, 200, 120, 200, 160, 80, 160, 80, 160, 240, 200, 180, 120,
    240, 200, 200, 200, 120, 200, 280, 160, 160, 120, 180, 200, 240, 100, 100, 140, 60, 140, 80, 80,
    180, 80, 120, 140, 100, 160, 60, 60, 60, 60, 180, 160, 80, 120, 80, 80, 140, 140, 260, 60,
  ],
  traffic: [
    Requests {
      text: "search",
      length: 20ms,
      starts_ms: [
        -2600, -1600, -600, 400, 500, 600, 1400, 1500, 1600, 2400, 2500, 3400, 3500, 4400, 4500,
        4600, 4700, 5400, 5500, 5600, 6400, 6500, 6600, 7400, 8400, 8500, 8600, 8700, 9400, 9500,
        9600, 9700, 10400, 10500, 10600, 10700, 11400, 11500, 12400, 12500, 13400, 13500, 14400,
        14500, 15400, 15500, 16400, 16500, 17400, 17500, 17600, 17700, 18400, 18500, 18600, 19400,
        19500, 19600, 19700, 20400, 20500, 21400, 21500, 21600, 21700, 22400, 22500, 22600, 22700,
        23400, 23500, 23600, 23700, 24400, 24500, 24600, 24700, 25400, 25500, 25600, 25700, 26400,
        26500, 26600, 26700, 27400, 27500, 28400, 28500, 29400, 29500, 29600, 29700, 30400, 30500,
        30600, 31400, 31500, 31600, 31700, 32400, 32500, 33400, 33500, 33600, 34400, 34500, 34600,
        35400, 36400, 37400, 38400, 38500, 39400, 39500, 40400, 40500, 40600, 41400, 41500, 42400,
        42500, 42600, 42700, 43400, 44400, 44500, 44600, 45400, 45500, 46400, 47400, 48400, 49400,
        50400, 50500, 50600, 51400, 51500, 52400, 52500, 53400, 53500, 53600, 53700, 54400, 54500,
        55400, 55500, 56400, 57400, 58400, 58500, 58600, 59400, 60400, 60500, 60600, 61400, 61500,
        61600, 61700, 62400,
      ],
    },
    Requests {
      text: "invoice",
      length: 1600ms,
      starts_ms: [
        100, 1100, 3100, 3200, 5100, 5200, 7100, 8100, 10100, 11100, 13100, 15100, 16100, 16200,
        17100, 18100, 20100, 20200, 21100, 22100, 23100, 25100, 26100, 26200, 27100, 28100, 30100,
        31100, 32100, 32200, 35100, 37100, 40100, 43100, 45100, 50100, 51100, 56100, 57100, 58100,
        58200,
      ],
    },
  ],
}

// Only the second in which each request ends is logged.
pub const long_coarse_shop = Recording {
  edges: each_second(200, from: 500ms),
  extra_ms: [
    30, 30, 30, 70, 30, 70, 50, 30, 80, 30, 70, 120, 70, 80, 30, 70, 70, 70, 50, 30, 30, 30, 70, 50,
    120, 30, 30, 50, 50, 30, 30, 30, 30, 100, 120, 100, 30, 30, 100, 30, 30, 120, 30, 80, 30, 50,
    80, 50, 50, 120, 70, 30, 70, 100, 30, 30, 30, 50, 50, 30, 30, 30, 30, 70, 50, 70, 70, 70, 30,
    30, 30, 50, 80, 80, 30, 50, 100, 70, 70, 30, 30, 70, 50, 30, 50, 30, 80, 80, 70, 30, 30, 70, 50,
    80, 50, 80, 70, 70, 50, 30, 30, 100, 50, 30, 100, 80, 30, 50, 30, 50, 80, 30, 80, 30, 50, 100,
    50, 80, 80, 30, 30, 50, 50, 70, 30, 70, 80, 120, 80, 70, 70, 100, 50, 30, 100, 30, 120, 30, 70,
    30, 30, 30, 30, 30, 30, 30, 30, 30, 70, 70, 30, 50, 30, 120, 80, 30, 50, 30, 70, 30, 30, 120,
    100, 50, 50, 70, 70, 50, 30, 70, 70, 70, 30, 30, 50, 30, 70, 30, 50, 30, 30, 50, 70, 30, 120,
    30, 120, 30, 50, 50, 80, 50, 70, 50, 30, 30, 70, 80, 70, 30,
  ],
  traffic: [
    Requests {
      text: "GET /health HTTP/1.1",
      length: 5ms,
      starts_ms: List.filled_by(204, i => 1000 * i - 1000),
    },
    Requests {
      text: "GET /item/# HTTP/1.1",
      length: 30ms,
      starts_ms: [
        4000, 4000, 5000, 6000, 6000, 10000, 10000, 12000, 12000, 12000, 13000, 15000, 15000, 16000,
        17000, 17000, 18000, 19000, 22000, 23000, 24000, 24000, 25000, 28000, 29000, 34000, 35000,
        35000, 36000, 38000, 41000, 41000, 46000, 47000, 49000, 49000, 50000, 51000, 51000, 52000,
        53000, 54000, 57000, 58000, 63000, 64000, 64000, 65000, 65000, 66000, 67000, 67000, 67000,
        72000, 76000, 77000, 77000, 78000, 78000, 79000, 81000, 82000, 82000, 84000, 88000, 88000,
        91000, 91000, 92000, 95000, 96000, 97000, 97000, 98000, 98000, 102000, 103000, 104000,
        107000, 110000, 114000, 115000, 117000, 122000, 123000, 123000, 124000, 125000, 126000,
        128000, 128000, 129000, 130000, 131000, 131000, 131000, 133000, 135000, 136000, 137000,
        139000, 139000, 149000, 149000, 149000, 150000, 152000, 153000, 154000, 157000, 158000,
        158000, 161000, 161000, 162000, 164000, 164000, 165000, 166000, 166000, 167000, 168000,
        169000, 170000, 171000, 171000, 172000, 172000, 174000, 176000, 176000, 179000, 182000,
        182000, 183000, 185000, 185000, 186000, 186000, 188000, 190000, 192000, 193000, 193000,
        193000, 196000, 197000, 198000, 198000,
      ],
    },
    Requests {
      text: "POST /basket HTTP/1.1",
      length: 60ms,
      starts_ms: [
        9000, 11000, 13000, 24000, 34000, 35000, 35000, 38000, 42000, 43000, 47000, 49000, 53000,
        72000, 73000, 76000, 86000, 88000, 93000, 96000, 102000, 104000, 105000, 111000, 112000,
        115000, 118000, 118000, 126000, 128000, 129000, 131000, 135000, 137000, 153000, 154000,
        161000, 163000, 185000, 186000, 191000, 197000,
      ],
    },
  ],
}

// A helper comes and goes between samples 20 and 24.
pub const helped_shop = Recording {
  edges: each_second(52),
  idle_ms: 50,
  extra_ms: List.filled(21, 0) + [900],
  lost_workers: [21],
  traffic: [
    Requests {
      text: "search",
      length: 20ms,
      cost: 10ms,
      starts_ms: [
        -1500, -300, 199, 243, 482, 688, 1329, 1600, 1768, 1860, 2652, 4530, 4579, 4694, 5214, 5420,
        5546, 5667, 5914, 6096, 6247, 6781, 7141, 7307, 7672, 8661, 8745, 9088, 9747, 9788, 10067,
        10684, 10897, 11068, 11080, 11483, 12208, 12438, 12501, 12577, 12767, 12797, 12814, 12897,
        13904, 14152, 15666, 16087, 16505, 16564, 16908, 17666, 17678, 18149, 18623, 19433, 19699,
        19772, 19786, 20090, 20112, 20167, 20739, 21202, 21443, 21710, 21756, 21783, 22328, 23827,
        23915, 24711, 24838, 26653, 27242, 27420, 27420, 27725, 28346, 28558, 28590, 28761, 28865,
        29148, 29549, 30137, 30481, 30601, 30874, 31361, 31393, 31532, 32108, 32301, 32387, 32507,
        32549, 32852, 33381, 33791, 34278, 34553, 34722, 34779, 34827, 34847, 35105, 35760, 35871,
        35902, 35923, 36079, 36744, 37253, 37310, 37553, 38748, 39180, 39333, 39737, 40164, 40616,
        40710, 40891, 41113, 41871, 42322, 42375, 42814, 43547, 43683, 43696, 43752, 43842, 43902,
        44190, 44299, 44420, 44734, 44865, 45390, 45419, 45512, 45539, 46324, 46506, 46650, 46872,
        47322, 47785, 48146, 48584, 48874, 48874, 50321, 50852, 50862, 51432, 52200, 53500,
      ],
    },
    Requests {
      text: "invoice",
      length: 20ms,
      cost: 80ms,
      starts_ms: [
        855, 2103, 2135, 4181, 4211, 4408, 7459, 10825, 11338, 11588, 12828, 13767, 14276, 15598,
        15885, 17336, 17534, 18418, 18422, 24296, 24925, 25429, 27082, 28588, 28865, 30757, 31401,
        31504, 32059, 33810, 35704, 36632, 36928, 37081, 39188, 39636, 40445, 41115, 42703, 48627,
        49137, 49178, 49203, 50742, 51083, 51204, 51227, 51833,
      ],
    },
  ],
}
