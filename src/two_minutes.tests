// When the requests start in two minutes of light traffic, in twentieths of a second.
pub const searches: List<Int> = [
  19, 29, 46, 53, 53, 62, 81, 82, 82, 87, 90, 110, 117, 127, 128, 132, 138, 143, 145, 146, 147,
  173, 175, 181, 184, 184, 202, 218, 246, 248, 259, 262, 268, 272, 278, 315, 327, 350, 362, 397,
  399, 417, 420, 426, 429, 442, 465, 487, 491, 494, 495, 509, 513, 531, 534, 538, 545, 549, 556,
  566, 616, 617, 621, 638, 639, 652, 668, 693, 703, 726, 751, 758, 767, 781, 785, 808, 812, 817,
  864, 888, 893, 909, 911, 919, 921, 931, 949, 951, 959, 966, 973, 974, 977, 979, 1001, 1028,
  1034, 1056, 1057, 1062, 1078, 1081, 1093, 1103, 1103, 1108, 1110, 1111, 1141, 1142, 1143, 1145,
  1167, 1203, 1223, 1228, 1230, 1233, 1233, 1233, 1241, 1268, 1269, 1280, 1285, 1289, 1290, 1310,
  1318, 1336, 1342, 1355, 1361, 1367, 1379, 1379, 1388, 1391, 1393, 1397, 1398, 1409, 1414, 1418,
  1437, 1444, 1445, 1475, 1490, 1497, 1512, 1512, 1515, 1542, 1543, 1544, 1547, 1547, 1580, 1581,
  1587, 1597, 1617, 1626, 1669, 1670, 1677, 1681, 1692, 1694, 1700, 1700, 1707, 1719, 1725, 1725,
  1748, 1749, 1760, 1766, 1779, 1782, 1786, 1791, 1795, 1821, 1847, 1869, 1870, 1885, 1903, 1909,
  1921, 1926, 1936, 1941, 1951, 1955, 1970, 1974, 1980, 2005, 2027, 2048, 2061, 2070, 2076, 2077,
  2089, 2098, 2123, 2125, 2130, 2134, 2142, 2150, 2169, 2187, 2193, 2199, 2215, 2219, 2227, 2229,
  2246, 2251, 2256, 2256, 2289, 2290, 2327, 2328, 2331, 2331, 2342, 2349, 2351, 2354, 2363, 2363,
]

pub const baskets: List<Int> = [
  7, 14, 20, 30, 73, 96, 104, 115, 135, 175, 177, 181, 189, 204, 204, 208, 217, 224, 251, 280,
  293, 293, 327, 352, 376, 406, 422, 444, 471, 488, 496, 497, 500, 504, 506, 510, 519, 522, 526,
  533, 587, 643, 701, 731, 733, 782, 808, 895, 904, 919, 966, 980, 1003, 1016, 1073, 1085, 1100,
  1106, 1111, 1121, 1165, 1226, 1245, 1288, 1290, 1293, 1304, 1323, 1333, 1346, 1398, 1438, 1441,
  1477, 1525, 1528, 1532, 1539, 1541, 1557, 1557, 1580, 1592, 1595, 1639, 1713, 1722, 1732, 1740,
  1744, 1755, 1767, 1887, 1887, 1901, 1936, 1939, 1954, 1973, 1977, 1996, 2007, 2032, 2056, 2111,
  2128, 2159, 2159, 2171, 2178, 2189, 2194, 2215, 2217, 2275, 2289, 2309, 2311, 2321, 2338,
]

pub const invoices: List<Int> = [
  148, 250, 316, 341, 363, 392, 409, 437, 558, 600, 611, 639, 657, 665, 736, 739, 762, 815, 891,
  951, 963, 976, 991, 1023, 1035, 1094, 1095, 1211, 1258, 1289, 1328, 1434, 1505, 1537, 1612,
  1624, 1642, 1690, 1692, 1700, 1713, 1814, 1860, 1980, 1981, 2039, 2049, 2094, 2111, 2118, 2118,
  2166, 2203, 2253, 2266, 2271, 2279, 2308, 2310, 2328,
]

pub const exports: List<Int> = [
  9, 123, 123, 151, 440, 709, 780, 792, 814, 827, 867, 957, 1024, 1200, 1226, 1268, 1294, 1513,
  1569, 1668, 1822, 1886, 1982, 2014, 2039, 2049, 2144, 2167, 2169, 2263,
]

pub const half_of_searches_and_baskets: List<Int> = [
  7, 53, 90, 96, 104, 110, 115, 127, 128, 132, 135, 143, 145, 177, 181, 184, 189, 204, 217, 218,
  246, 259, 268, 278, 293, 315, 327, 350, 352, 362, 397, 426, 442, 465, 471, 487, 488, 491, 494,
  496, 500, 510, 519, 522, 526, 533, 534, 538, 549, 556, 616, 617, 638, 639, 643, 703, 726, 731,
  751, 767, 781, 782, 812, 888, 931, 949, 959, 973, 974, 979, 980, 1016, 1028, 1056, 1057, 1078,
  1081, 1093, 1100, 1103, 1106, 1108, 1110, 1111, 1121, 1145, 1165, 1223, 1226, 1233, 1241, 1269,
  1280, 1293, 1304, 1310, 1318, 1336, 1342, 1355, 1361, 1379, 1391, 1393, 1397, 1398, 1398, 1409,
  1437, 1438, 1444, 1475, 1477, 1497, 1512, 1512, 1525, 1532, 1541, 1542, 1544, 1580, 1587, 1626,
  1669, 1670, 1694, 1700, 1707, 1719, 1725, 1732, 1740, 1760, 1767, 1779, 1786, 1791, 1795, 1847,
  1870, 1885, 1887, 1901, 1903, 1909, 1926, 1936, 1936, 1939, 1941, 1951, 1954, 1955, 1973, 1974,
  1980, 2032, 2056, 2061, 2077, 2123, 2142, 2150, 2169, 2194, 2215, 2219, 2227, 2229, 2246, 2251,
  2311, 2327, 2328, 2331, 2331, 2349, 2354, 2363,
]
