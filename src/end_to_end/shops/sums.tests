// The made-up traffic for ../sums.tests.
import ../recordings { Recording, Requests, each_second }

// Two minutes of light traffic. Invoices on each side keep the log's ends from being gaps.
fn two_minutes_of(traffic: [Requests]) -> Recording {
  outside = Requests { text: "invoice", length: 10ms, starts_ms: [-100, 120_100, 121_600] }
  Recording {
    edges: each_second(120),
    idle_ms: 50,
    traffic: traffic + [outside],
    is_log_sorted: false,
  }
}

// Searches and baskets do all their work while their sign-in checks run, and then wait.
pub fn waiting_shop(take checks: List<Int>) -> Recording {
  two_minutes_of([
    Requests { text: "search", length: 300ms, starts_ms: searches },
    Requests { text: "basket", length: 500ms, starts_ms: baskets },
    Requests { text: "signin", length: 2ms, cost: 30ms, starts_ms: checks },
    Requests { text: "invoice", length: 40ms, cost: 40ms, starts_ms: invoices },
  ])
}

pub const evenly_working_shop = two_minutes_of([
  Requests { text: "search", length: 300ms, cost: 30ms, starts_ms: searches },
  Requests { text: "basket", length: 500ms, cost: 40ms, starts_ms: baskets },
])

pub const one_check_each: List<Int> = searches + baskets

const searches: List<Int> = [
  950, 1450, 2300, 2650, 2650, 3100, 4050, 4100, 4100, 4350, 4500, 5500, 5850, 6350, 6400, 6600,
  6900, 7150, 7250, 7300, 7350, 8650, 8750, 9050, 9200, 9200, 10100, 10900, 12300, 12400, 12950,
  13100, 13400, 13600, 13900, 15750, 16350, 17500, 18100, 19850, 19950, 20850, 21000, 21300, 21450,
  22100, 23250, 24350, 24550, 24700, 24750, 25450, 25650, 26550, 26700, 26900, 27250, 27450, 27800,
  28300, 30800, 30850, 31050, 31900, 31950, 32600, 33400, 34650, 35150, 36300, 37550, 37900, 38350,
  39050, 39250, 40400, 40600, 40850, 43200, 44400, 44650, 45450, 45550, 45950, 46050, 46550, 47450,
  47550, 47950, 48300, 48650, 48700, 48850, 48950, 50050, 51400, 51700, 52800, 52850, 53100, 53900,
  54050, 54650, 55150, 55150, 55400, 55500, 55550, 57050, 57100, 57150, 57250, 58350, 60150, 61150,
  61400, 61500, 61650, 61650, 61650, 62050, 63400, 63450, 64000, 64250, 64450, 64500, 65500, 65900,
  66800, 67100, 67750, 68050, 68350, 68950, 68950, 69400, 69550, 69650, 69850, 69900, 70450, 70700,
  70900, 71850, 72200, 72250, 73750, 74500, 74850, 75600, 75600, 75750, 77100, 77150, 77200, 77350,
  77350, 79000, 79050, 79350, 79850, 80850, 81300, 83450, 83500, 83850, 84050, 84600, 84700, 85000,
  85000, 85350, 85950, 86250, 86250, 87400, 87450, 88000, 88300, 88950, 89100, 89300, 89550, 89750,
  91050, 92350, 93450, 93500, 94250, 95150, 95450, 96050, 96300, 96800, 97050, 97550, 97750, 98500,
  98700, 99000, 100250, 101350, 102400, 103050, 103500, 103800, 103850, 104450, 104900, 106150,
  106250, 106500, 106700, 107100, 107500, 108450, 109350, 109650, 109950, 110750, 110950, 111350,
  111450, 112300, 112550, 112800, 112800, 114450, 114500, 116350, 116400, 116550, 116550, 117100,
  117450, 117550, 117700, 118150, 118150,
]

pub const baskets: List<Int> = [
  350, 700, 1000, 1500, 3650, 4800, 5200, 5750, 6750, 8750, 8850, 9050, 9450, 10200, 10200, 10400,
  10850, 11200, 12550, 14000, 14650, 14650, 16350, 17600, 18800, 20300, 21100, 22200, 23550, 24400,
  24800, 24850, 25000, 25200, 25300, 25500, 25950, 26100, 26300, 26650, 29350, 32150, 35050, 36550,
  36650, 39100, 40400, 44750, 45200, 45950, 48300, 49000, 50150, 50800, 53650, 54250, 55000, 55300,
  55550, 56050, 58250, 61300, 62250, 64400, 64500, 64650, 65200, 66150, 66650, 67300, 69900, 71900,
  72050, 73850, 76250, 76400, 76600, 76950, 77050, 77850, 77850, 79000, 79600, 79750, 81950, 85650,
  86100, 86600, 87000, 87200, 87750, 88350, 94350, 94350, 95050, 96800, 96950, 97700, 98650, 98850,
  99800, 100350, 101600, 102800, 105550, 106400, 107950, 107950, 108550, 108900, 109450, 109700,
  110750, 110850, 113750, 114450, 115450, 115550, 116050, 116900,
]

pub const invoices: List<Int> = [
  7400, 12500, 15800, 17050, 18150, 19600, 20450, 21850, 27900, 30000, 30550, 31950, 32850, 33250,
  36800, 36950, 38100, 40750, 44550, 47550, 48150, 48800, 49550, 51150, 51750, 54700, 54750, 60550,
  62900, 64450, 66400, 71700, 75250, 76850, 80600, 81200, 82100, 84500, 84600, 85000, 85650, 90700,
  93000, 99000, 99050, 101950, 102450, 104700, 105550, 105900, 105900, 108300, 110150, 112650,
  113300, 113550, 113950, 115400, 115500, 116400,
]

pub const exports: List<Int> = [
  450, 6150, 6150, 7550, 22000, 35450, 39000, 39600, 40700, 41350, 43350, 47850, 51200, 60000,
  61300, 63400, 64700, 75650, 78450, 83400, 91100, 94300, 99100, 100700, 101950, 102450, 107200,
  108350, 108450, 113150,
]

pub const half_of_searches_and_baskets: List<Int> = [
  350, 2650, 4500, 4800, 5200, 5500, 5750, 6350, 6400, 6600, 6750, 7150, 7250, 8850, 9050, 9200,
  9450, 10200, 10850, 10900, 12300, 12950, 13400, 13900, 14650, 15750, 16350, 17500, 17600, 18100,
  19850, 21300, 22100, 23250, 23550, 24350, 24400, 24550, 24700, 24800, 25000, 25500, 25950, 26100,
  26300, 26650, 26700, 26900, 27450, 27800, 30800, 30850, 31900, 31950, 32150, 35150, 36300, 36550,
  37550, 38350, 39050, 39100, 40600, 44400, 46550, 47450, 47950, 48650, 48700, 48950, 49000, 50800,
  51400, 52800, 52850, 53900, 54050, 54650, 55000, 55150, 55300, 55400, 55500, 55550, 56050, 57250,
  58250, 61150, 61300, 61650, 62050, 63450, 64000, 64650, 65200, 65500, 65900, 66800, 67100, 67750,
  68050, 68950, 69550, 69650, 69850, 69900, 69900, 70450, 71850, 71900, 72200, 73750, 73850, 74850,
  75600, 75600, 76250, 76600, 77050, 77100, 77200, 79000, 79350, 81300, 83450, 83500, 84700, 85000,
  85350, 85950, 86250, 86600, 87000, 88000, 88350, 88950, 89300, 89550, 89750, 92350, 93500, 94250,
  94350, 95050, 95150, 95450, 96300, 96800, 96800, 96950, 97050, 97550, 97700, 97750, 98650, 98700,
  99000, 101600, 102800, 103050, 103850, 106150, 107100, 107500, 108450, 109700, 110750, 110950,
  111350, 111450, 112300, 112550, 115550, 116350, 116400, 116550, 116550, 117450, 117700, 118150,
]

// Each search and each basket makes one check, by cookie or by token.
pub const two_check_shop = Recording {
  edges: each_second(200, from: 5ms),
  extra_ms: [
    83, 179, 143, 116, 194, 192, 123, 152, 223, 180, 131, 198, 230, 158, 162, 194, 166, 170, 177,
    220, 185, 115, 142, 184, 297, 227, 156, 298, 214, 232, 357, 213, 169, 109, 192, 186, 117, 183,
    208, 299, 138, 116, 144, 210, 163, 271, 247, 240, 131, 158, 163, 223, 129, 186, 179, 183, 153,
    290, 176, 152, 326, 187, 141, 296, 139, 153, 137, 100, 204, 155, 215, 198, 168, 162, 138, 191,
    214, 231, 91, 246, 221, 188, 261, 165, 122, 207, 243, 300, 327, 170, 181, 157, 170, 224, 219,
    224, 168, 241, 132, 141, 146, 148, 229, 151, 176, 146, 149, 232, 193, 187, 216, 122, 284, 324,
    198, 179, 194, 151, 191, 147, 107, 244, 201, 181, 206, 152, 163, 126, 163, 149, 244, 145, 145,
    151, 206, 269, 184, 231, 199, 221, 136, 206, 200, 108, 197, 257, 141, 95, 207, 307, 173, 105,
    121, 206, 82, 190, 160, 91, 135, 225, 234, 233, 154, 106, 169, 136, 113, 84, 73, 136, 247, 177,
    145, 135, 197, 171, 138, 122, 213, 220, 237, 83, 184, 151, 187, 156, 98, 224, 124, 281, 135,
    164, 178, 204, 247, 83, 81, 112, 104, 93,
  ],
  traffic: [
    Requests {
      text: "search",
      length: 10ms,
      starts_ms: [-2300, -1300, -300, 200300, 201300, 202300],
    },
    Requests {
      text: "cookie",
      length: 5ms,
      starts_ms: [
        330, 630, 1580, 1780, 2680, 3280, 3780, 4780, 5030, 5630, 5930, 6180, 6830, 7780, 7880,
        8330, 8830, 9230, 9280, 9830, 10930, 11180, 11830, 12030, 12280, 12430, 13280, 13530, 14130,
        14230, 14680, 15530, 16030, 16980, 18330, 18680, 19380, 20230, 21430, 22080, 22580, 23130,
        23930, 24030, 24030, 24030, 24630, 24830, 25180, 25630, 26030, 26980, 26980, 27280, 27380,
        27580, 27780, 28230, 29780, 29880, 29880, 30080, 30080, 30130, 30180, 30330, 30430, 31630,
        32480, 32880, 33030, 33180, 34580, 34930, 35130, 35180, 36630, 36730, 36780, 37480, 37530,
        37630, 40930, 42330, 43030, 43080, 43230, 43830, 44880, 44930, 45030, 45030, 45580, 45980,
        46030, 46380, 47080, 47180, 47330, 47680, 48030, 49880, 50030, 50180, 50330, 50680, 51230,
        51430, 51430, 54080, 55480, 57280, 57330, 57980, 58280, 58430, 58730, 59330, 60030, 60630,
        60930, 61080, 61330, 61530, 62080, 62330, 63430, 63630, 66680, 66880, 67930, 68480, 69930,
        70130, 70230, 70680, 71180, 72130, 72680, 72930, 73180, 73330, 75430, 76280, 76380, 76780,
        76930, 77030, 77730, 78480, 79280, 79830, 80930, 81880, 82030, 82330, 82730, 83780, 84880,
        85880, 86030, 86080, 86530, 86580, 87130, 87580, 88180, 88280, 88330, 88430, 88530, 88630,
        88730, 88730, 89080, 89880, 89880, 90380, 90530, 90530, 90880, 90980, 91180, 91480, 92230,
        92980, 93180, 93580, 94130, 94430, 94480, 94830, 94930, 95080, 96580, 96830, 96980, 97080,
        98330, 98630, 98930, 99330, 100730, 100780, 101480, 101930, 102080, 102380, 102730, 104080,
        104130, 105480, 106630, 106930, 107130, 107680, 108180, 109180, 110030, 110430, 110630,
        111480, 112280, 112280, 112680, 112830, 113580, 113730, 113780, 113980, 114830, 116930,
        117780, 117830, 118580, 118730, 119130, 119580, 119630, 121130, 121230, 121930, 121980,
        122430, 122630, 122830, 123780, 124130, 124230, 126380, 128380, 129330, 129430, 129580,
        129930, 129980, 131330, 131530, 131680, 131780, 131830, 132530, 133280, 133930, 134380,
        134430, 134730, 135180, 135230, 135330, 135430, 135830, 136330, 136730, 137430, 137480,
        137730, 138130, 138880, 138930, 138930, 140980, 141080, 141230, 141330, 142480, 142830,
        144180, 144280, 144630, 144880, 145580, 145580, 145680, 145680, 146130, 148880, 149480,
        149630, 149680, 150230, 150480, 151480, 151580, 152080, 152730, 153130, 153880, 154880,
        155430, 155830, 156080, 156180, 156430, 156630, 158030, 158830, 159180, 159680, 160780,
        160880, 160930, 161030, 161830, 162930, 163230, 163780, 164080, 164830, 166230, 168530,
        170780, 170780, 171130, 171280, 171630, 172380, 172930, 173580, 173880, 174080, 174630,
        174680, 175530, 175780, 175930, 178530, 178580, 178830, 178830, 178830, 179580, 179630,
        179980, 180080, 180230, 180530, 181030, 181630, 182330, 182680, 182880, 183030, 183380,
        184130, 184280, 184630, 184830, 185080, 185330, 186380, 186480, 187280, 187530, 187530,
        188580, 188580, 188780, 189330, 189480, 189530, 189680, 190180, 190280, 190330, 190680,
        191180, 191230, 191480, 192730, 192980, 193430, 194080, 194180, 194280, 194530, 194580,
        194930, 196680, 198080,
      ],
    },
    Requests {
      text: "search",
      length: 400ms,
      starts_ms: [
        330, 630, 1030, 1580, 1730, 1780, 1780, 1780, 3230, 3280, 3780, 3780, 4280, 4280, 4780,
        5280, 5280, 5430, 5630, 5930, 6180, 6180, 6830, 7430, 7530, 7680, 7730, 7780, 7880, 7980,
        8330, 8480, 8730, 8830, 9230, 9230, 9280, 9580, 9680, 9680, 9830, 10330, 10480, 10630,
        11180, 11530, 11830, 12030, 12030, 12130, 12280, 12430, 13130, 13280, 13580, 13780, 13980,
        14230, 14680, 14680, 14880, 15030, 15480, 15530, 16030, 16730, 16980, 17680, 17930, 18230,
        18330, 18580, 18680, 19180, 19330, 19330, 19380, 19580, 19680, 19780, 20080, 20530, 20930,
        20980, 21180, 21430, 22080, 22080, 22480, 22580, 22930, 22980, 23130, 23730, 23930, 24030,
        24130, 24630, 24730, 24780, 24830, 25180, 25630, 26030, 26030, 26680, 26930, 26980, 26980,
        27080, 27280, 27380, 27530, 27780, 27880, 28230, 28380, 28480, 28730, 28930, 28980, 29180,
        29780, 29830, 29880, 29930, 30080, 30080, 30130, 30280, 30430, 30830, 31130, 31180, 31630,
        31730, 31980, 32630, 32880, 33030, 33180, 33780, 34080, 34430, 34730, 35130, 35180, 35280,
        35830, 36180, 36630, 36730, 36780, 37080, 37480, 37530, 37630, 37930, 37930, 38030, 38280,
        38280, 38880, 39080, 39230, 39280, 39330, 39630, 39780, 40330, 40530, 40930, 41680, 42330,
        42530, 43080, 43230, 43380, 43830, 43830, 44630, 45030, 45080, 45580, 45580, 45980, 45980,
        46030, 46380, 46380, 46430, 46680, 47080, 47330, 47530, 47580, 47680, 47680, 47780, 48030,
        48530, 48730, 48830, 48980, 49480, 49780, 49880, 50030, 50180, 50330, 50680, 51130, 51230,
        51280, 51280, 51430, 51430, 51680, 52130, 52730, 52730, 53530, 53780, 53930, 54080, 54380,
        55430, 55480, 55530, 56030, 56380, 56430, 56880, 57680, 57980, 58330, 58730, 59230, 59330,
        59830, 59880, 60080, 60130, 60630, 60630, 60680, 60780, 60930, 61030, 61080, 61330, 61530,
        61530, 61630, 62080, 62130, 62330, 63230, 63430, 63780, 63880, 64580, 64880, 65280, 66580,
        66680, 66830, 66880, 67480, 68030, 68430, 68480, 68480, 68730, 69280, 69380, 69380, 69930,
        70230, 70230, 70680, 70730, 70780, 71030, 71180, 71430, 71430, 71830, 71980, 72130, 72230,
        72680, 73030, 73180, 73330, 73480, 73880, 74080, 74680, 75280, 75280, 75430, 75680, 75680,
        75830, 76130, 76280, 76280, 76380, 76580, 76630, 76780, 76930, 77030, 77680, 77880, 78480,
        79030, 79180, 79280, 79330, 79430, 79730, 79830, 80030, 80880, 80930, 81130, 81380, 81430,
        81530, 81880, 82030, 82330, 82530, 82730, 83580, 83780, 84330, 84580, 84880, 84980, 85380,
        85530, 85880, 85880, 86030, 86030, 86080, 86080, 86530, 86530, 86580, 86930, 87130, 87180,
        87230, 87380, 87580, 87780, 88180, 88280, 88430, 88730, 88730, 89080, 89080, 89630, 89880,
        89880, 90380, 90530, 90580, 90780, 90880, 90980, 91180, 91480, 92030, 92230, 92430, 92480,
        92980, 92980, 93180, 93580, 94030, 94130, 94430, 94480, 94830, 94980, 95080, 95180, 95530,
        95730, 96180, 96380, 96580, 96630, 96830, 96930, 96980, 97080, 97180, 97330, 97480, 98080,
        98330, 98330, 98630, 98930, 98980, 99330, 99880, 100230, 100780, 101480, 101530, 101930,
        102080, 102080, 102180, 102380, 102730, 103730, 103980, 104080, 104130, 104480, 104580,
        104630, 104780, 105080, 105130, 105730, 106430, 106680, 106730, 106930, 106930, 107130,
        107430, 107480, 107580, 107680, 107780, 107830, 107880, 108130, 108180, 109180, 110030,
        110080, 110380, 110430, 110630, 110630, 110730, 111480, 111480, 111630, 111880, 112280,
        112280, 112530, 112530, 113230, 113230, 113480, 113730, 113780, 113930, 113980, 114530,
        114830, 115130, 115480, 115730, 115930, 116080, 116980, 117030, 117730, 117780, 117830,
        117930, 118580, 118580, 118730, 118880, 118880, 119130, 119380, 119580, 119630, 120880,
        120930, 121030, 121130, 121230, 121230, 121330, 121630, 121830, 121930, 121980, 122080,
        122630, 122830, 123080, 123080, 123230, 123730, 123780, 124080, 124130, 124180, 124230,
        124380, 124530, 125280, 125280, 125530, 126030, 126180, 126330, 126380, 128080, 128280,
        128380, 129430, 129580, 129930, 129980, 130530, 130580, 130680, 130830, 131330, 131530,
        131680, 131680, 131780, 131830, 132080, 132430, 133030, 133630, 133680, 133980, 134230,
        134380, 134430, 134730, 134880, 135230, 135280, 135330, 135330, 135430, 135480, 135730,
        135830, 136180, 136330, 136330, 136730, 136730, 137030, 137430, 137480, 137680, 137830,
        138130, 138380, 138880, 138930, 138930, 139230, 139530, 139880, 139930, 140180, 140180,
        140530, 140980, 141080, 141080, 141230, 141330, 141580, 141580, 142480, 143230, 143430,
        144180, 144280, 144880, 145180, 145230, 145280, 145580, 145580, 145680, 145680, 145680,
        145730, 146130, 146480, 147080, 147530, 147980, 148480, 148880, 149030, 149380, 149380,
        149430, 149480, 149630, 149680, 149780, 150230, 150230, 150480, 150480, 151580, 151980,
        152080, 152430, 152730, 152930, 153080, 153130, 153330, 153530, 153630, 153880, 154880,
        154880, 154980, 155280, 155430, 155830, 156080, 156180, 156430, 156430, 156630, 157030,
        157280, 158030, 158580, 158830, 159080, 159180, 159680, 159830, 160480, 160730, 160780,
        160930, 161030, 161280, 161630, 161830, 162030, 162680, 162780, 162930, 163230, 163780,
        164080, 164680, 164830, 165030, 165230, 165630, 165730, 166180, 166230, 166330, 167630,
        167730, 168530, 169030, 169730, 169830, 170780, 171130, 171130, 171280, 171630, 172380,
        172630, 172780, 172830, 172930, 173580, 173580, 173930, 174130, 174630, 174880, 174930,
        175780, 176180, 176530, 176730, 177230, 177930, 178380, 178480, 178530, 178830, 178830,
        178830, 179580, 179630, 179780, 179980, 179980, 180080, 180130, 180530, 181030, 181630,
        182130, 182330, 182680, 182880, 183030, 183130, 183380, 183380, 183780, 184130, 184230,
        184280, 184330, 184430, 184630, 184980, 185330, 186380, 186480, 187530, 187530, 187530,
        187530, 187530, 187830, 188580, 188780, 188980, 189030, 189330, 189330, 189530, 189580,
        189630, 190180, 190280, 190330, 190680, 190780, 191180, 191230, 191280, 191380, 191480,
        191780, 192130, 192330, 192530, 192730, 192830, 192980, 193430, 193630, 193730, 193780,
        193880, 193930, 193980, 194080, 194180, 194280, 194530, 194580, 194580, 194930, 195480,
        196680, 196930, 197580, 198080, 198430, 198680,
      ],
    },
    Requests {
      text: "token",
      length: 5ms,
      starts_ms: [
        1030, 1730, 1780, 1780, 3230, 3780, 4280, 4280, 5280, 5280, 5430, 5780, 6180, 7430, 7530,
        7680, 7730, 7980, 8280, 8480, 8530, 8730, 9230, 9580, 9680, 9680, 10330, 10480, 10630,
        11330, 11530, 12030, 12130, 13130, 13580, 13780, 13980, 14680, 14880, 15030, 15480, 15680,
        16280, 16730, 17480, 17680, 17930, 18230, 18580, 19180, 19330, 19330, 19580, 19680, 19780,
        20080, 20530, 20930, 20980, 21180, 22080, 22480, 22930, 22980, 22980, 23730, 24130, 24630,
        24730, 24780, 26030, 26680, 26930, 27080, 27180, 27530, 27880, 28380, 28480, 28730, 28780,
        28930, 28980, 29180, 29680, 29830, 29930, 30280, 30630, 30830, 31130, 31130, 31180, 31730,
        31980, 32630, 33780, 34080, 34430, 34730, 35280, 35830, 36180, 37080, 37430, 37930, 37930,
        38030, 38180, 38280, 38280, 38730, 38880, 39080, 39080, 39230, 39280, 39330, 39630, 39780,
        40330, 40330, 40530, 41530, 41680, 42080, 42530, 42830, 43380, 43380, 43830, 44630, 44830,
        45080, 45580, 45980, 46380, 46380, 46430, 46680, 47080, 47530, 47580, 47680, 47780, 48530,
        48730, 48830, 48980, 49480, 49780, 50680, 51130, 51180, 51280, 51280, 51680, 52130, 52730,
        52730, 52730, 53380, 53530, 53780, 53930, 54230, 54380, 54530, 55430, 55530, 55580, 56030,
        56380, 56430, 56630, 56880, 57580, 57680, 57730, 58330, 59230, 59830, 59880, 60080, 60130,
        60630, 60630, 60680, 60780, 61030, 61530, 61630, 62130, 62480, 63230, 63430, 63780, 63880,
        64580, 64880, 65080, 65280, 65480, 66230, 66580, 66830, 67480, 68030, 68430, 68480, 68730,
        68830, 68830, 69280, 69380, 69380, 70230, 70730, 70780, 71030, 71430, 71430, 71830, 71980,
        72230, 72430, 73030, 73480, 73880, 74080, 74680, 75280, 75280, 75330, 75680, 75680, 75830,
        76130, 76280, 76580, 76630, 76780, 77680, 77880, 79030, 79180, 79330, 79330, 79430, 79730,
        80030, 80630, 80880, 80930, 81130, 81380, 81430, 81530, 82530, 82880, 83230, 83580, 83780,
        84330, 84580, 84980, 85180, 85380, 85530, 85880, 86030, 86080, 86230, 86530, 86930, 87180,
        87230, 87380, 87780, 87930, 88330, 88430, 89080, 89630, 90580, 90780, 92030, 92180, 92430,
        92480, 92980, 93180, 93630, 94030, 94280, 94980, 95180, 95530, 95680, 95730, 95780, 96180,
        96380, 96630, 96930, 97180, 97330, 97330, 97480, 98080, 98330, 98980, 99030, 99880, 100230,
        100730, 100980, 101530, 102080, 102180, 103030, 103730, 103980, 104480, 104580, 104630,
        104780, 105080, 105130, 105730, 106430, 106680, 106730, 106930, 107430, 107480, 107580,
        107780, 107780, 107830, 107880, 108130, 108780, 109480, 109680, 110030, 110080, 110380,
        110630, 110730, 111480, 111630, 111880, 112530, 112530, 112730, 113230, 113230, 113430,
        113480, 113930, 114530, 115130, 115480, 115730, 115830, 115930, 116080, 116180, 116980,
        117030, 117730, 117930, 118580, 118880, 118880, 119380, 120880, 120930, 121030, 121230,
        121330, 121630, 121830, 122080, 122380, 123080, 123080, 123230, 123330, 123730, 124080,
        124180, 124380, 124530, 124680, 125030, 125280, 125280, 125530, 126030, 126180, 126330,
        126330, 127130, 128080, 128280, 128630, 128780, 129930, 130330, 130430, 130530, 130580,
        130680, 130830, 131680, 132080, 132430, 133030, 133630, 133680, 133980, 134230, 134480,
        134880, 135230, 135280, 135330, 135480, 135730, 136180, 136330, 136580, 136730, 137030,
        137680, 137730, 137830, 138380, 138530, 138680, 139230, 139430, 139530, 139530, 139880,
        139930, 140180, 140180, 140530, 141080, 141580, 141580, 141880, 141930, 141980, 143230,
        143430, 144580, 145180, 145230, 145280, 145680, 145730, 146480, 147080, 147530, 147980,
        148280, 148480, 149030, 149380, 149380, 149430, 149480, 149530, 149630, 149780, 150230,
        150480, 150530, 151980, 152430, 152930, 153080, 153280, 153330, 153530, 153630, 154880,
        154980, 155280, 155380, 155780, 156430, 157030, 157280, 158580, 158780, 158830, 159080,
        159130, 159230, 159830, 160380, 160480, 160480, 160730, 161280, 161630, 161830, 161880,
        162030, 162680, 162780, 163980, 164680, 165030, 165230, 165630, 165730, 166180, 166330,
        167630, 167730, 169030, 169730, 169830, 170280, 170380, 170530, 170980, 171130, 171980,
        172630, 172780, 172830, 173580, 173930, 174130, 174880, 174930, 176180, 176530, 176730,
        177230, 177930, 178130, 178380, 178480, 179330, 179780, 179880, 179980, 180130, 182130,
        182180, 183130, 183380, 183780, 184230, 184330, 184430, 184980, 185780, 187180, 187530,
        187530, 187530, 187830, 188980, 189030, 189130, 189330, 189580, 189630, 190780, 191280,
        191380, 191780, 192130, 192130, 192330, 192530, 192830, 193630, 193730, 193780, 193880,
        193930, 193980, 194280, 194580, 195480, 196930, 196930, 197580, 198430, 198680,
      ],
    },
    Requests {
      text: "invoice",
      length: 40ms,
      starts_ms: [
        1360, 2240, 4290, 4450, 11380, 12310, 12350, 15570, 16190, 17450, 18120, 19030, 20390,
        23130, 24080, 25170, 25320, 25370, 26080, 27440, 28640, 29480, 30610, 31240, 32150, 34620,
        35480, 39200, 39410, 44170, 45560, 46320, 49640, 53270, 55640, 57080, 57520, 59530, 60080,
        60290, 63030, 63310, 63640, 64300, 70020, 71290, 74470, 77320, 77570, 79310, 80170, 80480,
        82270, 82300, 82690, 85500, 87120, 87170, 87590, 89220, 91350, 93550, 94250, 97170, 102660,
        102680, 103240, 108650, 109100, 112250, 112520, 113090, 113620, 114290, 114510, 115520,
        116350, 118480, 120510, 121600, 127620, 137480, 142310, 144230, 145110, 146490, 148440,
        148450, 160670, 161370, 164200, 169150, 170170, 175250, 177340, 179240, 180660, 182200,
        193470, 199530,
      ],
    },
    Requests {
      text: "basket",
      length: 400ms,
      starts_ms: [
        2680, 5030, 5780, 8280, 8530, 10930, 11330, 13530, 14130, 15680, 16280, 17480, 20230, 22980,
        24030, 24030, 24630, 27180, 27580, 28780, 29680, 29880, 30180, 30330, 30630, 31130, 32480,
        34580, 34930, 37430, 38180, 38730, 39080, 40330, 41530, 42080, 42830, 43030, 43380, 44830,
        44880, 44930, 45030, 46380, 47080, 47180, 50680, 51180, 52730, 53380, 54230, 54530, 55580,
        56630, 57280, 57330, 57580, 57730, 58280, 58430, 60030, 60630, 62480, 63430, 63630, 65080,
        65480, 66230, 67930, 68830, 68830, 70130, 72430, 72930, 75330, 76780, 77730, 79330, 80630,
        80930, 82880, 83230, 83780, 85180, 86230, 87930, 88330, 88330, 88430, 88530, 88630, 90530,
        92180, 93180, 93630, 94280, 94930, 95680, 95780, 97330, 99030, 100730, 100730, 100980,
        103030, 105480, 106630, 107780, 108780, 109480, 109680, 110030, 112680, 112730, 112830,
        113430, 113580, 115830, 116180, 116930, 122380, 122430, 123330, 124680, 125030, 126330,
        127130, 128630, 128780, 129330, 129930, 130330, 130430, 132530, 133280, 133930, 134480,
        135180, 135230, 136580, 137730, 137730, 138530, 138680, 139430, 139530, 141880, 141930,
        141980, 142830, 144580, 144630, 148280, 149480, 149530, 149630, 150530, 151480, 153280,
        155380, 155780, 158780, 158830, 159130, 159230, 160380, 160480, 160880, 161830, 161880,
        163980, 170280, 170380, 170530, 170780, 170980, 171980, 173880, 174080, 174680, 175530,
        175930, 178130, 178580, 179330, 179880, 180230, 182180, 184830, 185080, 185780, 187180,
        187280, 188580, 189130, 189480, 189680, 192130, 194280, 196930,
      ],
    },
  ],
}
