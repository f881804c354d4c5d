// The made-up traffic for ../mixes.tests.
import ../recordings { Recording, Requests, each_second }

// A health check comes each second.
pub const monitored_shop = Recording {
  edges: each_second(40),
  idle_ms: 50,
  traffic: [
    Requests {
      text: "health",
      length: 10ms,
      cost: 10ms,
      starts_ms: List.filled_by(44, i => 1000 * i - 1500),
    },
    Requests {
      text: "search",
      length: 20ms,
      cost: 10ms,
      starts_ms: [
        442, 762, 822, 839, 1072, 1280, 1369, 1454, 1456, 1476, 1513, 1530, 1590, 1715, 1873, 2365,
        2541, 4135, 4221, 4311, 5867, 6240, 6309, 6375, 7557, 8581, 8632, 9086, 10222, 10311, 10506,
        10583, 11425, 11613, 12314, 12360, 12566, 12602, 13098, 13146, 13482, 14586, 14655, 14695,
        14700, 14829, 14832, 15811, 16083, 17162, 17305, 17713, 18173, 18515, 18651, 19178, 20558,
        20725, 21788, 22051, 22286, 22347, 22474, 22917, 23138, 24401, 24493, 24752, 24857, 25429,
        25474, 25576, 26546, 26865, 27107, 27110, 27607, 28322, 28533, 28557, 28729, 29325, 29346,
        29664, 30166, 30423, 31079, 31800, 31916, 32160, 32264, 32282, 32452, 32482, 32744, 32878,
        32899, 33222, 33511, 34059, 34603, 35260, 35287, 35288, 35673, 35707, 35769, 35866, 36411,
        36617, 36872, 37235, 37453, 37923, 38492, 38830, 39239, 39389, 39657, 39855,
      ],
    },
    Requests {
      text: "invoice",
      length: 20ms,
      cost: 80ms,
      starts_ms: [
        1383, 2136, 2437, 2654, 4367, 4792, 6260, 6731, 6907, 8058, 8223, 8397, 10255, 10476, 10601,
        12405, 12554, 13324, 13633, 17740, 18068, 19122, 19811, 20880, 21664, 22907, 24353, 24610,
        27268, 27655, 29225, 32561, 34290, 34546, 35920, 36308, 36740, 36851, 39461, 39571,
      ],
    },
  ],
}
