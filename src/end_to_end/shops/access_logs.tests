// The made-up traffic for ../access_logs.tests.
import ../recordings { Recording, Requests, each_second }

pub const nginx_shop = Recording {
  edges: each_second(50),
  idle_ms: 50,
  traffic: [
    Requests { text: "GET /search HTTP/1.1", cost: 10ms, starts_ms: [-1100, 51000] },
    Requests {
      text: "GET /search?q=a#&next=/item/# HTTP/1.1",
      cost: 10ms,
      starts_ms: [
        270, 500, 1050, 1510, 5580, 6220, 6640, 7440, 8740, 10230, 11480, 11820, 14300, 14460,
        14530, 16170, 17310, 18040, 19380, 19800, 20050, 23640, 24280, 25840, 26730, 26870, 27050,
        27660, 27790, 30070, 30330, 30850, 31590, 31720, 32310, 32460, 32520, 33300, 33520, 34720,
        35490, 36470, 37060, 37150, 37650, 37760, 41140, 41710, 42260, 42670, 43290, 44590, 46050,
        46390, 46660, 47530, 48020, 48100, 48580, 48600,
      ],
    },
    Requests {
      text: "POST /basket/add HTTP/2.0",
      cost: 30ms,
      starts_ms: [700, 2110, 3630, 8680, 29780, 32540, 35760, 42720],
    },
    Requests {
      text: "PUT /cart/# HTTP/1.1",
      cost: 30ms,
      starts_ms: [1310, 5040, 11130, 23740, 31470, 34810, 38020, 49730],
    },
    Requests { text: "GET /basket HTTP/1.1", cost: 10ms, starts_ms: [1430, 18040, 32650, 39530] },
    Requests {
      text: "GET /item/#/reviews HTTP/1.1",
      cost: 20ms,
      starts_ms: [
        1520, 3400, 3410, 10220, 10860, 11460, 12350, 15360, 19400, 19510, 20860, 25200, 26740,
        27040, 28300, 28660, 31620, 34300, 45390, 46670,
      ],
    },
    Requests {
      text: "GET /item/# HTTP/1.1",
      cost: 20ms,
      starts_ms: [
        2220, 4110, 6340, 7050, 7810, 8290, 13790, 14040, 16690, 17840, 18100, 21550, 29430, 33850,
        40560, 40680, 43560, 43750, 47220, 48370,
      ],
    },
    Requests {
      text: "GET /item/#/invoice.pdf HTTP/1.1",
      length: 400ms,
      cost: 120ms,
      starts_ms: [
        2260, 6150, 6440, 8800, 10800, 12240, 12330, 24200, 27390, 35800, 36450, 36800, 37800,
        39340, 45800,
      ],
    },
    Requests { text: "GET ?x HTTP/1.1", cost: 10ms, starts_ms: [8450] },
    Requests { text: "-", cost: 10ms, starts_ms: [10270] },
    Requests {
      text: "POST /basket HTTP/1.1",
      cost: 30ms,
      starts_ms: [13560, 24670, 26460, 28030, 29360, 35270, 35340, 39440, 40240],
    },
    Requests { text: "GET /search/ HTTP/1.1", cost: 10ms, starts_ms: [15100, 24720] },
    Requests { text: "GET /Search HTTP/1.1", cost: 10ms, starts_ms: [17140, 31700] },
    Requests { text: `\x16\x03\x01`, cost: 10ms, starts_ms: [20740] },
    Requests { text: "GET /about HTTP/1.1", cost: 10ms, starts_ms: [22700, 27290] },
    Requests { text: "GET /zoo HTTP/1.1", cost: 10ms, starts_ms: [46070] },
  ],
}

pub const json_shop = Recording {
  edges: each_second(42),
  idle_ms: 40,
  traffic: [
    Requests { text: "GET /search", cost: 10ms, starts_ms: [-1100, 20500, 20700, 43000] },
    Requests {
      text: "GET /search?q=#",
      cost: 10ms,
      starts_ms: [
        260, 1070, 1120, 1240, 1480, 3130, 3560, 8360, 8670, 10870, 14430, 15640, 16180, 17630,
        19280, 22480, 23480, 23810, 24560, 25610, 25670, 26690, 28660, 29610, 32670, 32730, 32730,
        33020, 35240, 35600, 36850, 37220, 37310, 38290, 41800,
      ],
    },
    Requests {
      text: "POST /search?q=#",
      cost: 10ms,
      starts_ms: [
        1490, 2090, 3360, 4450, 5480, 6090, 6680, 7100, 10250, 10800, 11330, 11590, 15280, 15310,
        17060, 17650, 19340, 19400, 20240, 22740, 22860, 23710, 23770, 24770, 27830, 28220, 29420,
        31670, 31860, 32480, 33230, 33660, 37540, 38060, 41690,
      ],
    },
    Requests {
      text: "GET /a%20b",
      length: 400ms,
      cost: 80ms,
      starts_ms: [
        2180, 2800, 6030, 8350, 9320, 14070, 15800, 18800, 19800, 20550, 22800, 25330, 25570, 28520,
        31800, 32220, 35800, 37510, 38490, 39470, 40800,
      ],
    },
  ],
}

pub const combined_format =
  `$remote_addr - $remote_user [$time_local] "$request" $status $body_bytes_sent`
    + ` "$http_referer" "$http_user_agent" $msec $request_time`
