// The made-up traffic for ../kinds.tests.
import ../recordings { Recording, Requests, each_second }

pub const quiet_shop = Recording {
  edges: each_second(60),
  idle_ms: 50,
  traffic: [
    Requests {
      text: "search",
      cost: 30ms,
      starts_ms: [
        70, 430, 530, 1090, 1600, 2070, 2540, 3580, 4360, 4430, 4850, 5470, 5870, 6070, 6220, 6230,
        6310, 6540, 6580, 6750, 7240, 7400, 7410, 8130, 8340, 8500, 8680, 9540, 9570, 10060, 10390,
        10520, 10750, 10830, 10870, 13580, 13640, 14740, 45210, 45260, 45270, 45450, 45510, 46290,
        47080, 47480, 47640, 48160, 48410, 49210, 49320, 50490, 50820, 51110, 52310, 55090, 55350,
        55480, 55500, 55840, 56150, 56400, 56730, 57230, 57370, 58340, 58380, 58430, 58560, 58850,
        59050, 59240, 59280, 59510, 59690,
      ],
    },
    Requests {
      text: "search?page=2",
      cost: 30ms,
      starts_ms: [
        390, 480, 800, 1060, 1300, 1420, 2100, 2570, 2790, 3090, 3090, 3440, 3520, 3520, 3690, 4270,
        5480, 6020, 6560, 7580, 7620, 7680, 7690, 7840, 8070, 8240, 8290, 8760, 9190, 9390, 9430,
        9600, 9750, 9810, 10550, 11120, 12660, 12810, 13350, 13770, 13780, 13810, 14050, 14220,
        14370, 14820, 45110, 45530, 47270, 47390, 47840, 48330, 48530, 49070, 49220, 49440, 50070,
        50270, 50360, 50870, 51090, 51620, 52830, 53230, 53430, 54620, 55360, 56290, 56840, 57670,
        58230, 58270, 58300, 59270, 59720,
      ],
    },
    Requests {
      text: "basket",
      cost: 40ms,
      starts_ms: [
        840, 1480, 2060, 2680, 2680, 2710, 2820, 3110, 3640, 3810, 5210, 5490, 6410, 7540, 8710,
        9170, 9460, 10650, 11310, 12310, 13170, 13580, 14500, 45690, 45780, 46570, 47160, 47340,
        49190, 50400, 52230, 52780, 54250, 54640, 55480, 55730, 56110, 57220, 57390, 57450, 57530,
        58020, 58030, 58270, 59630,
      ],
    },
  ],
}
