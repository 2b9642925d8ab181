record,uptime (assumed x 1),temperature (assumed x 1),notes
1,65536,12,
2,65793,12.332526,
3,66050,12.629943,
4,66307,12.9502125,
5,66564,13.258619,
6,66821,13.582124,
7,67078,13.823737,
8,67335,14.073844,
9,67592,14.329116,
10,67849,14.524291,
11,68106,14.688577,
12,68363,14.819582,
13,68620,14.884563,
14,68877,14.944835,
15,69134,14.96828,
16,69391,14.954852,
17,69648,14.904595,
18,69905,14.818129,
19,70162,14.696642,
20,70419,14.572518,
21,70676,14.385538,
22,70933,14.138008,
23,71190,13.894852,
24,71447,13.627941,
25,71704,13.3404455,
26,71961,13.067404,
27,72218,12.750069,
28,72475,12.39211,
29,72732,12.091309,
30,72989,11.758373,
31,73246,11.397046,
32,73503,11.074019,
33,73760,10.762028,
34,74017,10.464919,
35,74274,10.217607,
36,74531,9.961026,
37,74788,9.698342,
38,75045,9.52616,
39,75302,9.321865,
40,75559,9.212956,
41,75816,,temperature missing (stored NaN)
42,76073,9.005447,
43,76330,9.003014,
44,76587,9.006412,
45,76844,9.015235,
46,77101,9.091855,
47,77358,9.203955,
48,77615,9.3814,
49,77872,9.52864,
50,78129,9.768594,
51,78386,10.004696,
52,78643,10.265406,
53,78900,10.516136,
54,79157,10.816274,
55,79414,11.130382,
56,79671,11.454949,
57,79928,11.817224,
58,80185,12.150259,
59,80442,12.450312,
60,80699,12.775673,
61,80956,13.091082,
62,81213,13.392647,
63,81470,13.708022,
64,81727,13.93971,
65,81984,14.20959,
66,82241,14.389719,
67,82498,14.571118,
68,82755,14.751794,
69,83012,14.836029,
70,83269,14.947523,
71,83526,14.960044,
72,83783,14.966801,
73,84040,14.968075,
74,84297,14.901372,
75,84554,14.767636,
76,84811,14.630632,
77,85068,14.460799,
78,85325,14.26011,
79,85582,14.062531,
80,85839,13.777137,
81,86096,13.500567,
82,86353,13.205106,
83,86610,12.894396,
84,86867,12.57227,
85,87124,12.273952,
86,87381,11.941005,
87,87638,11.577413,
88,87895,11.250017,
89,88152,10.962735,
90,88409,10.625744,
91,88666,10.336687,
92,88923,10.067636,
93,89180,9.822031,
94,89437,9.634151,
95,89694,9.4442,
96,89951,9.254396,
97,90208,9.12944,
98,90465,9.070872,
99,90722,9.016934,
100,90979,9.00003,
