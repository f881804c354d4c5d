// The made-up traffic for ../pairs.tests.
import ../recordings { Recording, Requests, each_second }

// Eighty seconds of light traffic, which has searches beside these kinds.
pub fn shop_with(kinds: [Requests]) -> Recording {
  traffic = [
    // The log's first line keeps the first window from being a gap.
    Requests { text: "search", length: 0s, cost: 10ms, starts_ms: [0] },
    Requests { text: "search", length: 10ms, cost: 10ms, starts_ms: searches },
  ]
  Recording { edges: each_second(80), idle_ms: 50, traffic: traffic + kinds, is_log_sorted: false }
}

pub const slow_baskets = Requests { text: "basket", length: 500ms, cost: 40ms, starts_ms: baskets }

pub fn stock_checks(take starts_ms: List<Int>, cost: Duration = 40ms) -> Requests {
  Requests { text: "stock", length: 10ms, cost, starts_ms }
}

const searches: List<Int> = [
  125, 375, 625, 1125, 1625, 2250, 2750, 2875, 3625, 4625, 5875, 6625, 7250, 8250, 8375, 9125,
  10000, 11625, 11750, 13000, 13750, 14375, 15125, 16125, 16875, 17750, 18625, 18875, 20000, 20375,
  21125, 21125, 21250, 22500, 22625, 23125, 23250, 23250, 23625, 25125, 25125, 25375, 26125, 26625,
  26750, 27500, 27625, 31375, 31500, 31875, 31875, 32000, 32625, 32750, 33750, 35250, 35750, 37000,
  37750, 38125, 38500, 39125, 39125, 39625, 39875, 40125, 40375, 40500, 42375, 43250, 43500, 43500,
  44000, 45375, 45375, 45750, 45875, 46125, 46375, 46750, 47000, 47500, 48125, 48625, 49000, 49750,
  51625, 52125, 53000, 53500, 55375, 56875, 57875, 59125, 59125, 59500, 60000, 60375, 61500, 61500,
  65500, 65625, 67125, 67750, 69000, 69500, 69750, 70250, 73375, 74000, 75000, 75375, 76250, 77125,
  78125, 79000, 79000, 79625, 79750, 80750,
]

pub const baskets: List<Int> = [
  1375, 4000, 4125, 4375, 6125, 7125, 7500, 8000, 10250, 11375, 13625, 14375, 16625, 16875, 18000,
  18625, 18750, 19000, 19000, 20625, 21500, 21625, 22750, 22875, 23000, 26500, 30375, 32000, 32000,
  33875, 34750, 35000, 35875, 37250, 37500, 37625, 39125, 39500, 40625, 41625, 42750, 43250, 43500,
  44000, 45500, 46125, 46500, 47625, 48250, 51625, 51875, 52875, 53750, 53875, 55500, 58000, 58000,
  58250, 60125, 60625, 61250, 61875, 62125, 62375, 62875, 63125, 63875, 64250, 65875, 66750, 68000,
  68250, 70000, 70125, 71500, 72125, 74250, 75125, 76000, 76875,
]

pub const half_of_baskets: List<Int> = [
  7125, 13625, 19000, 19000, 20625, 21625, 22750, 22875, 26500, 30375, 34750, 37250, 37625, 39125,
  39500, 41625, 42750, 43500, 45500, 46125, 46500, 51625, 52875, 53750, 53875, 55500, 58250, 60625,
  61250, 62125, 62875, 63125, 63875, 64250, 68000, 70000, 70125, 71500, 76000, 76875,
]

pub const unrelated_times: List<Int> = [
  0, 0, 3500, 4500, 4500, 5250, 6875, 9125, 11625, 12125, 13750, 14125, 14625, 16500, 17000, 17000,
  18000, 18125, 20000, 20375, 21125, 23000, 23125, 23125, 24750, 25000, 25375, 26125, 28000, 28875,
  30375, 35625, 37500, 37750, 38500, 40500, 41625, 41625, 43375, 44750, 44875, 44875, 45000, 47250,
  47750, 47750, 48625, 48875, 48875, 51875, 52375, 52375, 53125, 53625, 56375, 59500, 59750, 60250,
  61000, 61750, 65500, 68875, 69000, 69750, 70000, 70125, 70375, 72125, 72125, 72125, 72375, 74250,
  75000, 75500, 76250, 77875, 78250, 78500, 78625, 79875,
]

// Each basket makes two stock checks at once.
pub const double_check_shop = Recording {
  edges: each_second(40),
  idle_ms: 50,
  traffic: [
    Requests {
      text: "search",
      length: 20ms,
      cost: 10ms,
      starts_ms: [
        -1500, -300, 199, 540, 630, 1078, 1260, 2734, 3154, 3273, 3517, 4112, 4262, 4832, 5220,
        5275, 5326, 5762, 5792, 5904, 6282, 6422, 7447, 7555, 7574, 7919, 8757, 8888, 9134, 9154,
        9599, 9699, 9756, 10162, 10578, 10675, 11204, 11494, 12118, 12539, 12875, 13501, 14062,
        14254, 14595, 14677, 14724, 15457, 15887, 16248, 16338, 16405, 16540, 16580, 17533, 17773,
        18182, 19137, 19712, 20398, 21138, 21205, 21259, 21665, 21796, 21808, 22073, 22423, 22658,
        22798, 22840, 22868, 23221, 23674, 24286, 24734, 25113, 25156, 25458, 25524, 25558, 25807,
        25811, 26218, 26417, 26597, 27613, 28341, 28344, 28461, 28877, 29120, 29413, 30175, 30251,
        30545, 30689, 30699, 30763, 31481, 31527, 31643, 31901, 32387, 32682, 33355, 33420, 33554,
        34077, 34847, 35334, 35451, 35636, 36376, 36747, 37236, 38124, 38402, 38422, 39076, 39435,
        39910, 40200, 41500,
      ],
    },
    Requests {
      text: "basket",
      length: 20ms,
      cost: 40ms,
      starts_ms: [
        3124, 3569, 3683, 3896, 4627, 5494, 6610, 8346, 11155, 11765, 12431, 13088, 13558, 14097,
        14695, 15133, 15142, 15863, 20204, 20526, 23356, 23646, 25100, 25716, 26121, 26197, 33556,
        34146, 34170, 34487, 35484, 35885, 35929, 36176, 36357, 36365, 36649, 37113, 37514, 37634,
      ],
    },
    Requests {
      text: "stock",
      length: 20ms,
      cost: 20ms,
      starts_ms: [
        3124, 3124, 3569, 3569, 3683, 3683, 3896, 3896, 4627, 4627, 5494, 5494, 6610, 6610, 8346,
        8346, 11155, 11155, 11765, 11765, 12431, 12431, 13088, 13088, 13558, 13558, 14097, 14097,
        14695, 14695, 15133, 15133, 15142, 15142, 15863, 15863, 20204, 20204, 20526, 20526, 23356,
        23356, 23646, 23646, 25100, 25100, 25716, 25716, 26121, 26121, 26197, 26197, 33556, 33556,
        34146, 34146, 34170, 34170, 34487, 34487, 35484, 35484, 35885, 35885, 35929, 35929, 36176,
        36176, 36357, 36357, 36365, 36365, 36649, 36649, 37113, 37113, 37514, 37514, 37634, 37634,
      ],
    },
  ],
}
