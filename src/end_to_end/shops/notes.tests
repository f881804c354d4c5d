// The made-up traffic for ../notes.tests.
import ../recordings { Recording, Requests, each_second }

pub const coarse_shop = Recording {
  edges: each_second(40, from: 500ms),
  idle_ms: 30,
  traffic: [
    Requests {
      text: "GET /search HTTP/1.1",
      length: 250ms,
      cost: 10ms,
      starts_ms: [
        -1250, -250, 750, 750, 1750, 1750, 2750, 2750, 4750, 4750, 6750, 8750, 8750, 8750, 9750,
        9750, 10750, 12750, 13750, 14750, 14750, 14750, 15750, 16750, 16750, 17750, 17750, 19750,
        19750, 21750, 22750, 23750, 23750, 24750, 24750, 24750, 25750, 25750, 26750, 26750, 27750,
        27750, 28750, 30750, 30750, 30750, 30750, 30750, 31750, 32750, 33750, 34750, 34750, 34750,
        35750, 35750, 36750, 36750, 37750, 37750, 37750, 37750, 37750, 38750, 38750, 38750, 40750,
        41750,
      ],
    },
    Requests {
      text: "POST /invoice HTTP/1.1",
      length: 250ms,
      cost: 60ms,
      starts_ms: [
        1750, 4750, 4750, 5750, 6750, 7750, 9750, 10750, 13750, 17750, 18750, 18750, 20750, 22750,
        26750, 30750, 30750, 34750, 36750, 36750, 36750, 38750,
      ],
    },
  ],
}

// Every fifth window loses a helper, and has more invoices and exports than the others.
pub const forking_shop = Recording {
  edges: each_second(100),
  idle_ms: 40,
  lost_workers: List.filled_by(20, i => 5 * i + 4),
  traffic: [
    Requests {
      text: "search",
      length: 10ms,
      cost: 10ms,
      starts_ms: [
        -2300, -1300, -300, 360, 490, 640, 1090, 1190, 1270, 1560, 1690, 2210, 2230, 2300, 2370,
        2390, 2410, 3020, 3030, 3220, 3290, 3360, 3370, 3440, 3480, 3600, 4040, 4060, 4170, 4370,
        4590, 5300, 5350, 5440, 6090, 6180, 6270, 6290, 6300, 6380, 8440, 9460, 9480, 9650, 10070,
        10160, 10240, 10660, 11030, 11090, 11290, 11350, 11670, 12250, 13510, 14120, 14130, 14240,
        14410, 14620, 14690, 15180, 15200, 15200, 15350, 15450, 15460, 15500, 16300, 16300, 16400,
        16610, 16650, 17410, 17420, 18460, 19250, 19600, 20020, 21160, 21320, 21520, 22040, 22130,
        23140, 24130, 24500, 24540, 25190, 25240, 25390, 25410, 25480, 26160, 26490, 26620, 26650,
        27170, 27340, 27510, 28300, 28500, 29150, 29270, 29300, 30280, 30460, 31230, 31320, 32140,
        32290, 32390, 33060, 33250, 33390, 34120, 34170, 34250, 34480, 34520, 35480, 35520, 35580,
        35690, 35690, 36370, 36540, 37160, 37540, 38210, 38310, 38680, 39060, 39230, 39240, 39350,
        39350, 39450, 40040, 40200, 40650, 40670, 41110, 42110, 42510, 42590, 42620, 43090, 43110,
        43230, 44200, 44260, 44390, 44450, 44590, 45030, 45540, 46120, 46130, 46230, 46420, 46510,
        46660, 47130, 47680, 48080, 49260, 49280, 49400, 49510, 50050, 50290, 50370, 50550, 51080,
        51460, 51520, 52550, 52660, 53110, 53110, 53220, 54160, 54460, 55220, 55270, 56250, 56460,
        57090, 57270, 57520, 58090, 58320, 59160, 59160, 59360, 59530, 60080, 60200, 60500, 60620,
        61270, 61290, 61320, 62340, 62540, 63080, 63390, 64170, 64520, 64650, 65110, 66160, 66180,
        66320, 67060, 67200, 67500, 68540, 68550, 69320, 69370, 69530, 69550, 70460, 70600, 71090,
        71250, 71370, 71440, 72110, 72250, 72270, 72550, 74130, 74400, 74530, 74550, 74620, 75110,
        75150, 75600, 76300, 77130, 77330, 77670, 78460, 79210, 80220, 80240, 80380, 80390, 80460,
        80610, 80620, 81110, 81130, 81200, 81320, 81550, 81610, 82410, 82510, 83160, 84160, 84200,
        84300, 84590, 84600, 85230, 85450, 86020, 86510, 86570, 86660, 87190, 87220, 87320, 87550,
        87640, 87680, 88040, 88590, 89020, 89160, 89240, 89380, 89410, 89420, 89560, 89670, 90240,
        90420, 90490, 91300, 91330, 91510, 91590, 91620, 92180, 92280, 92370, 92510, 93200, 94350,
        95090, 95300, 96400, 96650, 97310, 97370, 97530, 97540, 97540, 98180, 98470, 98500, 98620,
        99090, 99230, 99450, 99470, 99600, 100300, 101300, 102300,
      ],
    },
    Requests {
      text: "basket",
      length: 20ms,
      cost: 20ms,
      starts_ms: [
        120, 260, 620, 1500, 4380, 14460, 16040, 17590, 18200, 18520, 19680, 21080, 24430, 24580,
        26410, 29080, 29430, 32270, 32510, 39580, 40620, 44450, 44470, 46620, 48500, 48530, 48640,
        49580, 54570, 56690, 57480, 59250, 60350, 61530, 63320, 64250, 67370, 68460, 69620, 70650,
        71160, 71320, 73550, 77390, 80340, 81190, 82380, 83190, 83300, 84050, 86330, 89280, 91290,
        91360, 91460, 94670, 95660, 98610, 99020,
      ],
    },
    Requests {
      text: "invoice",
      length: 200ms,
      cost: 200ms,
      starts_ms: [
        2690, 4020, 4360, 5460, 8550, 9480, 9490, 9540, 14050, 14430, 16220, 19200, 24040, 24050,
        24610, 24680, 26220, 27100, 28050, 33620, 34040, 34410, 34600, 35370, 36460, 37270, 39230,
        43120, 44120, 44130, 44250, 44310, 44620, 49020, 49190, 53600, 54580, 62300, 64160, 64530,
        69090, 71350, 73510, 74360, 78100, 79300, 79540, 79580, 83660, 89060, 94170, 94350, 94360,
        97410, 97630,
      ],
    },
    Requests {
      text: "export",
      length: 60ms,
      cost: 60ms,
      starts_ms: [
        4570, 7160, 10330, 10600, 11640, 13370, 19650, 24130, 24550, 25630, 26460, 29440, 29530,
        34080, 34650, 37310, 39250, 39250, 39370, 39600, 42070, 43550, 44420, 44560, 47200, 47600,
        49070, 49690, 54650, 56560, 58430, 64230, 64300, 69690, 70030, 74340, 74530, 81510, 82600,
        83200, 84160, 88250, 89370, 93390, 99650,
      ],
    },
  ],
}

// Some requests wait: 15 of 50 invoices, 21 of 200 searches and just a tenth of the baskets.
pub const queueing_shop = Recording {
  edges: each_second(100),
  idle_ms: 50,
  traffic: [
    Requests {
      text: "search",
      length: 10ms,
      cost: 10ms,
      starts_ms: [
        -2300, -1300, -300, 360, 1180, 2180, 2410, 2620, 2640, 3050, 3090, 3480, 4020, 4040, 4530,
        6390, 7090, 7340, 7380, 7530, 9020, 9240, 10340, 10540, 10560, 11230, 11600, 13040, 13100,
        13200, 13290, 13690, 14070, 14530, 15120, 15240, 16160, 16160, 17690, 19040, 20110, 21100,
        21510, 21560, 21670, 22130, 22230, 22300, 23100, 23410, 25620, 26060, 26670, 27550, 28690,
        29040, 29470, 29570, 29620, 31150, 31220, 31620, 32040, 32550, 33550, 33690, 34230, 34440,
        34540, 35480, 36040, 36320, 37630, 39280, 39410, 40350, 41140, 41640, 42590, 43250, 43660,
        44370, 44560, 45340, 46030, 46170, 46240, 46430, 46470, 46540, 46620, 47240, 47290, 47290,
        47370, 48200, 49380, 50660, 51570, 52100, 52290, 53600, 53670, 54480, 54650, 55390, 55580,
        57130, 57160, 58290, 58450, 58580, 59200, 59320, 59600, 60210, 62040, 62180, 62260, 62470,
        62470, 63460, 64250, 64600, 65030, 65330, 65340, 65470, 65660, 66120, 66130, 66530, 66630,
        67230, 67530, 67690, 68590, 69410, 70550, 71130, 71480, 71660, 72660, 74540, 75050, 75560,
        78340, 78540, 79080, 79650, 80680, 81450, 83060, 84210, 84420, 84440, 85060, 85290, 85430,
        86510, 87160, 87300, 87390, 87690, 90040, 90150, 90460, 91410, 91430, 91670, 92080, 93030,
        93200, 94050, 94180, 95110, 95110, 96020, 96220, 96370, 97040, 99370, 100300, 101300,
        102300,
      ],
    },
    Requests {
      text: "basket",
      length: 30ms,
      cost: 30ms,
      starts_ms: [
        340, 1270, 1560, 2370, 3090, 3550, 4490, 6160, 8690, 10690, 11620, 12360, 14150, 16270,
        17440, 18430, 21160, 22100, 22430, 23370, 24370, 24450, 27670, 30370, 31650, 35680, 37150,
        40430, 42480, 42650, 44020, 44170, 45690, 46510, 48520, 49200, 49220, 49670, 51240, 51240,
        52650, 53070, 54100, 56170, 56200, 56660, 58250, 59600, 59620, 59650, 61240, 61260, 62490,
        63350, 63600, 64420, 65060, 65240, 65520, 67270, 67650, 68570, 69690, 71190, 71430, 72550,
        73670, 75450, 75530, 78130, 78690, 81020, 82040, 82440, 85350, 85600, 86290, 86310, 86400,
        86580, 87310, 88490, 90610, 90670, 91200, 92130, 92210, 95600, 97080, 97690,
      ],
    },
    Requests {
      text: "invoice",
      length: 700ms,
      cost: 200ms,
      starts_ms: [
        1250, 3060, 22130, 23160, 41120, 44090, 45040, 45210, 47150, 48070, 50230, 61050, 68040,
        76180, 93200,
      ],
    },
    Requests {
      text: "search",
      length: 600ms,
      cost: 10ms,
      starts_ms: [
        3290, 12040, 20230, 37170, 45090, 47130, 50110, 50110, 58080, 61200, 61250, 62140, 69080,
        70200, 74270, 76130, 84230, 88060, 89050, 92230, 99030,
      ],
    },
    Requests {
      text: "invoice",
      length: 200ms,
      cost: 200ms,
      starts_ms: [
        7110, 12230, 14620, 17220, 17650, 27250, 27300, 29420, 34510, 37430, 39050, 41160, 41680,
        42420, 43260, 45080, 45130, 46160, 47180, 48340, 51680, 51690, 56580, 60180, 63410, 64530,
        66260, 71220, 80690, 81350, 88670, 91270, 91650, 92550, 96620,
      ],
    },
    Requests {
      text: "basket",
      length: 600ms,
      cost: 30ms,
      starts_ms: [9130, 40150, 42150, 50280, 64050, 65110, 66050, 67080, 83190, 91150],
    },
  ],
}

// Each sample is just before a whole second.
pub const late_sampled_shop = Recording {
  edges: each_second(40, from: 990ms),
  idle_ms: 30,
  traffic: [
    Requests {
      text: "/search",
      length: 5ms,
      cost: 5ms,
      starts_ms: [
        -2000, -1000, 0, 1000, 2000, 2000, 3000, 3000, 4000, 5000, 5000, 6000, 6000, 6000, 6000,
        7000, 7000, 10000, 10000, 11000, 11000, 12000, 12000, 12000, 13000, 13000, 13000, 13000,
        14000, 15000, 15000, 16000, 16000, 16000, 17000, 17000, 17000, 18000, 18000, 18000, 18000,
        18000, 19000, 19000, 19000, 19000, 20000, 20000, 20000, 20000, 20000, 21000, 22000, 22000,
        23000, 24000, 24000, 25000, 26000, 26000, 27000, 27000, 28000, 28000, 28000, 29000, 29000,
        30000, 31000, 31000, 31000, 33000, 33000, 34000, 34000, 35000, 35000, 36000, 36000, 37000,
        38000, 39000, 39000, 41000, 42000, 43000,
      ],
    },
    Requests {
      text: "/invoice",
      length: 8ms,
      cost: 8ms,
      starts_ms: [
        2000, 3000, 4000, 6000, 7000, 8000, 12000, 13000, 15000, 16000, 18000, 19000, 19000, 21000,
        22000, 23000, 30000, 36000, 38000, 40000,
      ],
    },
  ],
}

// Both the starts and the ends are in whole seconds.
pub const whole_second_shop = Recording {
  edges: each_second(40, from: 200ms),
  idle_ms: 30,
  traffic: [
    Requests {
      text: "search",
      length: 0ms,
      cost: 10ms,
      starts_ms: [
        -2000, -1000, 0, 1000, 2000, 2000, 3000, 3000, 4000, 5000, 5000, 6000, 6000, 6000, 6000,
        7000, 7000, 10000, 10000, 11000, 11000, 12000, 12000, 12000, 13000, 13000, 13000, 13000,
        14000, 15000, 15000, 16000, 16000, 16000, 17000, 17000, 17000, 18000, 18000, 18000, 18000,
        18000, 19000, 19000, 19000, 19000, 20000, 20000, 20000, 20000, 20000, 21000, 22000, 22000,
        23000, 24000, 24000, 25000, 26000, 26000, 27000, 27000, 28000, 28000, 28000, 29000, 29000,
        30000, 31000, 31000, 31000, 33000, 33000, 34000, 34000, 35000, 35000, 36000, 36000, 37000,
        38000, 39000, 39000, 41000, 42000, 43000,
      ],
    },
    Requests {
      text: "invoice",
      length: 0ms,
      cost: 100ms,
      starts_ms: [
        2000, 3000, 4000, 6000, 7000, 8000, 12000, 13000, 15000, 16000, 18000, 19000, 19000, 21000,
        22000, 23000, 30000, 36000, 38000, 40000,
      ],
    },
  ],
}

// Two recordings of half a minute, with a long window between them. Invoices are slow.
pub const resumed_shop = Recording {
  edges: each_second(30) + each_second(30, from: 170s),
  idle_ms: 50,
  traffic: [
    Requests {
      text: "search",
      length: 20ms,
      cost: 10ms,
      starts_ms: [
        -1500, -300, 747, 1346, 1803, 3087, 3352, 3865, 4805, 5372, 5852, 6256, 7341, 7520, 7686,
        8085, 8137, 8140, 8827, 9550, 9664, 9905, 11137, 11855, 11882, 12309, 14619, 15083, 15682,
        16152, 16377, 16445, 16582, 16602, 16838, 17345, 19884, 20325, 20652, 20811, 20897, 21190,
        21350, 21720, 21929, 22147, 23474, 23816, 24578, 24883, 26538, 27102, 27250, 27266, 27431,
        27862, 28447, 29788, 30135, 30170, 31161, 32639, 32671, 32786, 32909, 34642, 34830, 35072,
        35303, 35398, 35469, 35719, 36671, 36900, 37126, 37566, 37642, 37701, 37723, 39440, 39782,
        39877, 40311, 40832, 41120, 41618, 42729, 43622, 43632, 43711, 43848, 44223, 44723, 44850,
        45395, 45395, 47366, 47509, 48067, 48164, 49771, 50100, 50168, 50426, 50551, 51395, 51563,
        51669, 53770, 54374, 54386, 55467, 55632, 56581, 57102, 57106, 57384, 57559, 57697, 58381,
        58429, 59572, 59792, 59882, 60538, 60917, 61276, 63859, 67365, 68084, 68123, 68746, 69479,
        70348, 70561, 70697, 70873, 72572, 73620, 73648, 74453, 74456, 75131, 75298, 75346, 75405,
        75717, 75811, 76169, 77192, 77690, 77705, 79061, 79203, 79260, 79272, 80078, 80294, 80768,
        81277, 81715, 81925, 82462, 82578, 86290, 86675, 87275, 87906, 88299, 88430, 88661, 89383,
        91158, 91384, 91591, 91709, 91718, 91852, 91890, 91925, 92301, 92516, 92545, 92784, 93053,
        93537, 93640, 93898, 95568, 95758, 96160, 96179, 96355, 96649, 96765, 98258, 98724, 98744,
        99202, 99556, 101169, 101897, 101910, 102309, 102414, 102707, 103141, 103559, 103863,
        104477, 104760, 105300, 106883, 107164, 108310, 108568, 108627, 108790, 109188, 109433,
        110502, 110590, 110795, 111213, 111287, 111404, 111642, 111722, 112112, 112399, 112576,
        112809, 113381, 113785, 114164, 114722, 115713, 116420, 116796, 116911, 117305, 118520,
        120149, 120636, 121177, 121438, 121859, 121903, 122163, 123824, 124289, 124372, 124428,
        124514, 125425, 125712, 126565, 127265, 127524, 127715, 127719, 127800, 127849, 128090,
        128888, 129264, 129325, 129549, 129768, 129815, 129894, 130257, 131346, 132262, 133333,
        133467, 134418, 134443, 134450, 135569, 136277, 136756, 136857, 139275, 139585, 140479,
        140750, 140862, 143227, 144144, 144453, 144506, 144777, 144785, 144842, 145487, 146173,
        146194, 146246, 148180, 148226, 148788, 148877, 149420, 149505, 149733, 152587, 153149,
        153732, 153782, 154072, 154114, 156073, 156245, 156353, 156406, 156423, 156442, 157219,
        157344, 158190, 158899, 159252, 159899, 161141, 161642, 162568, 163384, 165250, 165322,
        165905, 166370, 167134, 167422, 167427, 168123, 169109, 169159, 169253, 169292, 169314,
        170772, 170827, 171089, 171339, 172487, 173661, 173669, 175317, 175320, 175586, 175804,
        176064, 176138, 176181, 176795, 177366, 177509, 177761, 178215, 179248, 179266, 179323,
        180476, 180632, 181202, 181654, 181665, 181728, 181847, 183147, 183532, 183888, 184658,
        185054, 185142, 185166, 188160, 188194, 188231, 188562, 188914, 189920, 190356, 190428,
        190582, 190693, 191185, 191253, 192877, 193664, 194070, 195439, 195583, 196188, 196214,
        196367, 196911, 197720, 199169, 199556, 199590, 200200, 201500,
      ],
    },
    Requests {
      text: "invoice",
      length: 700ms,
      cost: 120ms,
      starts_ms: [
        135, 2174, 3230, 4243, 7140, 10199, 13163, 14181, 14223, 15135, 17096, 24163, 26206, 27076,
        29164, 32149, 40080, 40175, 42179, 43134, 44079, 46097, 48172, 49162, 49174, 50113, 51120,
        54183, 60163, 60230, 63188, 63191, 63246, 65134, 70068, 70070, 72229, 76090, 78080, 81193,
        82195, 86190, 88148, 90185, 93072, 95230, 97057, 97170, 101075, 102205, 102209, 105203,
        106082, 108195, 114135, 114183, 115075, 120162, 121221, 122169, 123198, 124204, 125196,
        128131, 130228, 133139, 134182, 140057, 140066, 140081, 141096, 145189, 146207, 149245,
        152078, 155193, 155226, 160065, 161069, 161124, 166066, 166152, 170088, 170164, 170226,
        171183, 173212, 176083, 176158, 181130, 182226, 183101, 183174, 184096, 186144, 188120,
        188125, 191141, 196180, 198068,
      ],
    },
  ],
}
