// Stored numbers for the tests' sensors. There are 100 of each unless it says otherwise.

// In thousandths of a degree.
pub const temperatures: List<Int> = [
  13400, 13605, 13933, 14382, 14690, 14854, 15127, 15377, 15729, 15924, 15961, 16220, 16188,
  16248, 16400, 16386, 16208, 16250, 16128, 15973, 15658, 15441, 15198, 14931, 14644, 14340,
  14150, 13695, 13363, 13158, 12828, 12377, 12065, 11896, 11618, 11361, 11130, 10798, 10753,
  10613, 10507, 10309, 10275, 10278, 10319, 10523, 10507, 10782, 10832, 11041, 11277, 11537,
  11820, 12120, 12562, 12886, 13089, 13422, 13882, 14207, 14394, 14696, 15108, 15371, 15482,
  15693, 15874, 16152, 16139, 16220, 16391, 16398, 16240, 16173, 16199, 15934, 15892, 15691,
  15463, 15208, 14932, 14636, 14198, 13876, 13674, 13341, 12881, 12553, 12363, 12057, 11640,
  11371, 11125, 11034, 10844, 10558, 10561, 10343, 10289, 10272,
]

// The next 20, to go with a wind.
pub const more_temperatures: List<Int> = [
  10292, 10349, 10570, 10569, 10858, 11051, 11272, 11520, 11790, 12081, 12388, 12579, 12907,
  13368, 13572, 13902, 14351, 14661, 14955, 15230,
]

// In tenths of a hectopascal.
pub const pressures: List<Int> = [
  10098, 10101, 10101, 10103, 10103, 10105, 10105, 10106, 10105, 10106, 10104, 10104, 10102,
  10102, 10099, 10099, 10096, 10094, 10091, 10089, 10086, 10084, 10080, 10077, 10073, 10071,
  10066, 10064, 10059, 10057, 10053, 10050, 10046, 10044, 10039, 10037, 10034, 10032, 10028,
  10027, 10024, 10023, 10020, 10020, 10017, 10017, 10016, 10016, 10015, 10016, 10015, 10017,
  10017, 10019, 10019, 10022, 10023, 10026, 10027, 10031, 10032, 10036, 10038, 10042, 10044,
  10048, 10051, 10055, 10058, 10062, 10065, 10069, 10071, 10076, 10078, 10082, 10084, 10088,
  10090, 10093, 10094, 10098, 10098, 10101, 10102, 10104, 10104, 10105, 10105, 10106, 10105,
  10106, 10104, 10104, 10102, 10101, 10099, 10098, 10095, 10094,
]

// Two steady sensors, in thousandths. Each has two spikes.
pub const deep_temperatures: List<Int> = [
  4200, 4222, 4116, 4137, 4158, 4177, 4196, 4212, 4355, 4368, 4379, 4388, 4394, 4398, 4400, 4399,
  4396, 4390, 4382, 4372, 4359, 4217, 4200, 4183, 4163, 4143, 4122, 4100, 4206, 4184, 25100, 4140,
  4120, 4100, 3953, 3936, 3921, 3907, 3896, 3886, 3879, 3874, 3872, 3872, 3875, 3880, 3888, 3897,
  3909, 3923, 3939, 3956, 4103, 4123, 4144, 4166, 4188, 4210, 4104, 4126, 4147, 4167, 4186, 4203,
  4219, 4361, 4373, 4383, 4391, 4397, 27400, 4400, 4398, 4393, 4387, 4377, 4366, 4353, 4210, 4193,
  4174, 4154, 4134, 4112, 4218, 4196, 4174, 4152, 4131, 4110, 3963, 3945, 3929, 3914, 3902, 3891,
  3883, 3877, 3873, 3872,
]

pub const salinities: List<Int> = [
  31500, 31522, 31544, 31565, 31586, 31605, 31496, 31512, 31527, 31540, 31551, 31560, 13100,
  31570, 31572, 31571, 31568, 31562, 31554, 31544, 31531, 31517, 31500, 31611, 31591, 31571,
  31550, 31528, 31506, 31356, 31334, 31312, 31292, 31272, 31253, 31236, 31349, 31335, 31324,
  31314, 31307, 31302, 31300, 31300, 31303, 31308, 31316, 31325, 31337, 31351, 31239, 31256,
  31275, 31295, 31316, 31338, 31488, 31510, 31532, 31554, 31575, 31595, 31614, 31503, 31519,
  31533, 31545, 31555, 31563, 31569, 31571, 31572, 31570, 31565, 31559, 31549, 31538, 31525,
  31510, 31493, 31602, 14400, 31562, 31540, 31518, 31496, 31346, 31324, 31303, 31282, 31263,
  31245, 31357, 31342, 31330, 31319, 31311, 31305, 31301, 31300,
]

// In centimeters a second, each stored after a byte of noise.
pub const currents: List<Int> = [
  155, 149, 151, 150, 151, 147, 149, 148, 147, 147, 148, 148, 146, 149, 147, 141, 149, 146, 145,
  146, 146, 145, 143, 144, 140, 146, 140, 141, 141, 141, 139, 140, 131, 138, 137, 136, 139, 133,
  134, 130, 133, 129, 128, 135, 131, 129, 129, 125, 125, 127, 121, 125, 121, 124, 120, 126, 123,
  120, 116, 118, 118, 116, 118, 119, 116, 115, 116, 114, 115, 112, 116, 111, 109, 111, 109, 108,
  109, 111, 104, 108, 108, 108, 109, 105, 108, 106, 107, 106, 106, 105, 107, 110, 108, 108, 107,
  105, 107, 110, 103, 108,
]

pub const bytes_before_currents: List<Int> = [
  195, 195, 205, 205, 199, 201, 215, 194, 196, 197, 196, 194, 195, 217, 223, 194, 205, 202, 198,
  220, 223, 199, 217, 199, 210, 216, 194, 206, 212, 195, 219, 201, 198, 195, 194, 205, 213, 214,
  217, 217, 197, 203, 204, 209, 194, 203, 208, 11, 67, 102, 39, 121, 57, 23, 80, 26, 6, 114, 32,
  100, 124, 83, 36, 87, 66, 67, 107, 4, 35, 14, 64, 8, 33, 41, 43, 24, 116, 59, 8, 63, 59, 113,
  18, 64, 20, 58, 92, 65, 108, 71, 1, 38, 9, 98, 104, 41, 28, 22, 61, 26,
]

// Both winds have 120 readings, in degrees.
pub const gusty_winds: List<Int> = [
  351, 1, 351, 6, 2, 5, 20, 12, 12, 18, 22, 15, 18, 8, 11, 8, 1, 357, 354, 359, 356, 352, 350,
  338, 342, 341, 341, 329, 329, 317, 324, 313, 317, 332, 312, 331, 329, 327, 334, 337, 343, 338,
  339, 343, 344, 353, 352, 7, 352, 0, 3, 359, 24, 0, 13, 12, 25, 2, 19, 7, 8, 2, 7, 353, 356, 356,
  1, 332, 352, 345, 333, 335, 328, 339, 328, 325, 324, 324, 324, 321, 340, 318, 310, 333, 336,
  342, 342, 346, 352, 359, 354, 358, 15, 10, 3, 25, 17, 10, 8, 17, 10, 8, 5, 8, 15, 4, 355, 4,
  357, 358, 357, 345, 342, 339, 330, 338, 339, 330, 326, 324,
]

// Its first 0 is a true north, and its second is a marker.
pub const veering_winds: List<Int> = [
  318, 326, 327, 337, 339, 344, 352, 352, 354, 358, 0, 358, 359, 354, 354, 351, 346, 341, 336,
  334, 329, 323, 318, 310, 307, 302, 298, 290, 287, 280, 281, 275, 276, 0, 274, 281, 282, 284,
  289, 293, 299, 301, 306, 311, 316, 324, 328, 337, 336, 342, 346, 348, 358, 352, 357, 357, 1,
  352, 356, 350, 348, 343, 341, 332, 329, 324, 322, 307, 310, 303, 295, 292, 287, 288, 282, 279,
  278, 278, 278, 278, 286, 281, 281, 292, 296, 302, 307, 312, 319, 326, 329, 334, 344, 345, 346,
  356, 356, 355, 355, 359, 356, 354, 352, 351, 350, 343, 337, 336, 329, 325, 320, 312, 306, 301,
  294, 293, 290, 285, 281, 279,
]
