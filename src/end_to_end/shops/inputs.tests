// The made-up traffic for ../inputs.tests.
import ../recordings { Recording, Requests, each_second }

// Two recordings of a minute, half an hour apart.
pub const twice_recorded_shop = Recording {
  edges: each_second(60) + each_second(60, from: 31m),
  idle_ms: 50,
  traffic: [
    Requests {
      text: "search",
      length: 10ms,
      cost: 10ms,
      starts_ms: List.filled_by(1800, i => 60200 + 1000 * i),
    },
    Requests {
      text: "search",
      length: 10ms,
      cost: 10ms,
      starts_ms: [
        -2300, -1300, -300, 20, 2510, 2680, 3430, 4230, 4400, 4460, 6090, 7240, 7580, 8290, 11200,
        13160, 13530, 13540, 14340, 14350, 15690, 16130, 16670, 17570, 19060, 20660, 20690, 21140,
        21160, 22090, 22580, 23090, 23360, 23630, 25360, 25500, 26200, 31020, 31430, 32430, 33070,
        37140, 37300, 37440, 38030, 39440, 39620, 40180, 40290, 42200, 42280, 43260, 43470, 44240,
        44470, 45290, 45370, 45480, 46070, 46350, 46390, 48500, 51140, 52260, 53140, 55340, 57050,
        58570, 58600, 1860230, 1861260, 1861440, 1861640, 1862250, 1862630, 1865510, 1866420,
        1869090, 1872130, 1874020, 1875020, 1876490, 1876620, 1878340, 1879190, 1879240, 1879410,
        1880150, 1880200, 1880380, 1883060, 1883480, 1884040, 1888540, 1890170, 1890180, 1890320,
        1892630, 1893200, 1893300, 1894330, 1894550, 1895340, 1897290, 1899230, 1900330, 1900390,
        1901630, 1902080, 1904550, 1905490, 1907670, 1908390, 1909160, 1910270, 1911320, 1911460,
        1912620, 1915160, 1917140, 1918370, 1918640, 1919460, 1920300, 1921300, 1922300,
      ],
    },
    Requests {
      text: "basket",
      length: 40ms,
      cost: 40ms,
      starts_ms: List.filled_by(900, i => 60200 + 2000 * i),
    },
    Requests {
      text: "basket",
      length: 40ms,
      cost: 40ms,
      starts_ms: [
        2690, 3320, 4590, 7410, 7580, 16210, 16270, 16320, 17680, 20690, 21190, 21230, 22120, 23550,
        25180, 25250, 25670, 26140, 28540, 29190, 31530, 34450, 34560, 38360, 39490, 39590, 44680,
        46370, 48460, 51430, 52050, 56650, 1862250, 1862420, 1862460, 1864210, 1864630, 1867180,
        1868390, 1872090, 1873550, 1880280, 1892090, 1892220, 1892560, 1893100, 1893270, 1897510,
        1900020, 1903140, 1903260, 1904310, 1905690, 1906180, 1907530, 1909180, 1909200, 1913060,
        1914300, 1918590,
      ],
    },
  ],
}

// Half a minute of light traffic.
pub const brief_shop = Recording {
  edges: each_second(30),
  idle_ms: 50,
  traffic: [
    Requests {
      text: "search",
      length: 20ms,
      cost: 10ms,
      starts_ms: [
        -1500, -300, 513, 612, 910, 1210, 1774, 2192, 2367, 3430, 3637, 4051, 5108, 5199, 5542,
        5688, 5757, 5834, 6171, 6219, 6442, 6602, 6842, 7063, 7714, 8073, 8116, 9072, 9371, 9542,
        10358, 11435, 11474, 11888, 12213, 12606, 13336, 14179, 14844, 15302, 15771, 18053, 18911,
        19311, 19682, 19744, 20259, 20592, 22373, 22396, 23271, 23416, 23417, 24866, 25478, 25757,
        26667, 26807, 27055, 27220, 27463, 28744, 30200, 31500,
      ],
    },
    Requests {
      text: "invoice",
      length: 20ms,
      cost: 120ms,
      starts_ms: [
        1493, 2263, 8844, 10575, 11352, 14160, 14402, 16413, 18816, 19421, 24301, 24866, 28587,
        29201, 29889,
      ],
    },
  ],
}
