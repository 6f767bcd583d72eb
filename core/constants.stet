// The stored bits of 2/pi, and pi/4, which is worked out from them when the package is built.
import ./fraction { Fraction, one }
import ./rational { Rational }

// Enough for the widest window of the largest double.
pub const stored_words = 55

// Rounded down. The tests divide by a pi of their own to check every bit.
pub const two_over_pi = Fraction<stored_words> {
  words: [
    0xa2f9_836e_4e44_1529, 0xfc27_57d1_f534_ddc0, 0xdb62_9599_3c43_9041, 0xfe51_63ab_debb_c561,
    0xb724_6e3a_424d_d2e0, 0x0649_2eea_09d1_921c, 0xfe1d_eb1c_b129_a73e, 0xe882_35f5_2ebb_4484,
    0xe99c_7026_b45f_7e41, 0x3991_d639_8353_39f4, 0x9c84_5f8b_bdf9_283b, 0x1ff8_97ff_de05_980f,
    0xef2f_118b_5a0a_6d1f, 0x6d36_7ecf_27cb_09b7, 0x4f46_3f66_9e5f_ea2d, 0x7527_bac7_ebe5_f17b,
    0x3d07_39f7_8a52_92ea, 0x6bfb_5fb1_1f8d_5d08, 0x5603_3046_fc7b_6bab, 0xf0cf_bc20_9af4_361d,
    0xa9e3_9161_5ee6_1b08, 0x6599_855f_14a0_6840, 0x8dff_d880_4d73_2731, 0x0606_1556_ca73_a8c9,
    0x60e2_7bc0_8c6b_47c4, 0x19c3_67cd_dce8_092a, 0x8359_c476_8b96_1ca6, 0xddaf_44d1_5719_053e,
    0xa5ff_0705_3f7e_33e8, 0x32c2_de4f_9832_7dbb, 0xc33d_26ef_6b1e_5ef8, 0x9f3a_1f35_caf2_7f1d,
    0x87f1_2190_7c7c_246a, 0xfa6e_d577_2d30_433b, 0x15c6_14b5_9d19_c3c2, 0xc4ad_414d_2c5d_000c,
    0x467d_862d_71e3_9ac6, 0x9b00_6233_7cd2_b497, 0xa7b4_d555_37f6_3ed7, 0x1810_a3fc_764d_2a9d,
    0x64ab_d770_f87c_6357, 0xb07a_e715_1756_49c0, 0xd9d6_3b38_84a7_cb23, 0x2477_8ad6_2354_5ab9,
    0x1f00_1b0a_f1df_ce19, 0xff31_9f6a_1e66_6157, 0x9947_fbac_d87f_7eb7, 0x6522_89e8_3260_bfe6,
    0xcdc4_ef09_366c_d43f, 0x5dd7_de16_de3b_5892, 0x9bde_2822_d2e8_8628, 0x4d58_e232_cac6_16e3,
    0x08cb_7de0_50c0_17a7, 0x1df3_5be0_1834_132e, 0x6212_8301_4883_5b8e,
  ],
}

// Whether 2/pi would have the stored bits. The claims hold for every such number, and a test shows
// that the real pi is among them.
pub spec fn could_be_pi(pi: Rational) -> Bool {
  opaque
  stored_bits() * pi.top <= 2 * one(stored_words) * pi.bottom <= (stored_bits() + 1) * pi.top
}

pub spec fn stored_bits() -> Int {
  opaque

  claim result > 0

  two_over_pi.units()
}

// If nothing could be pi, the claims about accuracy would say nothing.
pub proof fn something_could_be_pi() {
  spec pi = Rational { top: 2 * one(stored_words), bottom: stored_bits() }

  claim could_be_pi(pi) and pi.times(Rational.of(1_000_000_000)).is_within(3_141_592_654, 1)
}

// The most words that a series is summed in.
pub const max_series_words = 4

// The most words that an angle is reduced in. No sum of two doubles but 0 is within 2^-2110 of a
// multiple of a right angle, so 34 spare words are always enough.
pub const max_reduction_words = max_series_words + 34

// Rounded down.
pub const quarter_pi: Fraction<max_series_words> =
  half_over_stored_bits().first_words<max_series_words>()

fn half_over_stored_bits() -> Fraction<stored_words> {
  var half = Fraction<stored_words>.of_units(0)
  half.words[0] = u64(1) << 63
  half.over(two_over_pi)
}
