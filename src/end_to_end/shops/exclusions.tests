// The made-up traffic for ../exclusions.tests.
import ../recordings { Recording, Requests, each_second }

// The counter goes backward in window 10, and the clock is set in 25. Only those have refunds.
pub const jumping_shop = Recording {
  edges: each_second(42),
  idle_ms: 50,
  extra_ms: List.filled(10, 0) + [-3100] + List.filled(14, 0) + [1000],
  clock_step: (25, 200ms),
  traffic: [
    Requests {
      text: "search",
      length: 20ms,
      cost: 10ms,
      starts_ms: [
        -1500, -300, 204, 444, 884, 1091, 1134, 1365, 1432, 1766, 2054, 2078, 2108, 2184, 2302,
        2320, 2443, 3143, 3309, 3329, 5419, 6074, 6110, 6514, 6822, 7119, 7342, 8580, 9399, 9534,
        11224, 11491, 11623, 11681, 11802, 11803, 12189, 12291, 12305, 12382, 12585, 13812, 14111,
        14550, 15074, 15145, 15382, 15570, 15781, 16205, 17132, 17180, 17318, 18300, 18841, 20307,
        20868, 21439, 21908, 22550, 22793, 23631, 23680, 23727, 24312, 24418, 24526, 24576, 24858,
        24929, 27548, 27686, 27782, 27872, 28214, 28369, 28802, 29335, 29588, 29784, 30125, 30215,
        30614, 30857, 30865, 31522, 31548, 31720, 32366, 33335, 33562, 34324, 34385, 34425, 34430,
        34572, 34625, 34901, 35189, 35305, 35569, 35818, 35831, 36505, 37193, 37236, 37791, 38718,
        39094, 39282, 39283, 39412, 39747, 39849, 40086, 40267, 40479, 40807, 41127, 41652, 41776,
        41860, 42200, 43500,
      ],
    },
    Requests {
      text: "invoice",
      length: 20ms,
      cost: 80ms,
      starts_ms: [
        341, 1236, 1431, 1581, 1751, 1881, 3478, 4274, 5296, 6152, 6363, 7574, 7635, 7675, 12146,
        13910, 14075, 14652, 14796, 15157, 20598, 20790, 24346, 24365, 24451, 26267, 28153, 28702,
        29485, 30111, 31193, 31514, 32424, 33246, 33524, 34071, 35645, 35735, 39655, 41125,
      ],
    },
    Requests { text: "refund", length: 20ms, starts_ms: [10175, 10310, 10681, 25454] },
  ],
}

// The server really does go quiet for a while.
pub const pausing_shop = Recording {
  edges: each_second(50),
  idle_ms: 50,
  traffic: [
    Requests {
      text: "search",
      length: 20ms,
      cost: 10ms,
      starts_ms: [
        -1500, -300, 128, 737, 857, 1428, 1632, 1893, 1926, 2367, 2397, 2436, 2669, 2872, 3063,
        4213, 4470, 4543, 5875, 6086, 6154, 6664, 6780, 7084, 7879, 8111, 8367, 8424, 8436, 8556,
        9070, 9287, 9585, 10131, 10765, 12054, 12467, 12784, 13314, 13632, 13698, 14083, 14119,
        14498, 14855, 15096, 15358, 15656, 16209, 16693, 17294, 17398, 17525, 17534, 17670, 17805,
        18177, 18487, 18675, 19481, 19848, 19856, 30070, 30231, 30241, 30418, 30604, 30826, 30876,
        31527, 31741, 31748, 31809, 32596, 32673, 32699, 32745, 32869, 33239, 33668, 33914, 34157,
        34521, 34637, 34680, 34781, 34809, 35704, 36086, 36171, 36209, 36347, 36348, 36631, 36643,
        37314, 37454, 37622, 37640, 37699, 37715, 37847, 38327, 39355, 39906, 40140, 40315, 40603,
        40690, 40902, 41072, 42253, 42277, 42291, 42327, 42903, 43245, 43345, 43360, 43445, 43862,
        44082, 44183, 44399, 45155, 45289, 45335, 45397, 45537, 46237, 46323, 46505, 46632, 47093,
        47112, 47117, 47182, 47287, 47343, 47388, 47467, 47665, 47697, 48063, 48320, 48379, 48747,
        48786, 49403, 49572, 49829, 49880, 50200, 51500,
      ],
    },
    Requests {
      text: "invoice",
      length: 20ms,
      cost: 80ms,
      starts_ms: [
        549, 927, 1587, 2687, 2924, 3410, 3676, 3824, 3843, 4544, 5577, 5630, 7101, 7180, 7225,
        7225, 7399, 7597, 8097, 8308, 8893, 11093, 14252, 15728, 15860, 16245, 17304, 17682, 17875,
        19419, 30123, 30210, 31488, 32445, 33521, 34650, 34864, 37102, 37104, 40380, 40813, 42357,
        42551, 43582, 44439, 44473, 44538, 45053, 46459, 48715,
      ],
    },
  ],
}
