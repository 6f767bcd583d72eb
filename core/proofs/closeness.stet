// Why no sum of two doubles but 0 uses up the last attempt's spare words, and nor does a path.
//
// Say that an angle k 2^-1074 were very close to j right angles. Then j/k would be so close to
// `best_numerator() / best_denominator` that they'd be equal. But that's in lowest terms, and k is
// too small to be a multiple of its denominator.
part of reduction

// The first denominator above 2^2102 in the continued fraction of 2^-1074 times the stored 2/pi,
// and the inverse of its numerator modulo it. Nothing is trusted about either, since
// `best_fraction_is_good` checks all that's needed.
const best_denominator: [u64; 33] = [
  0x0040_9055_5793_7db0, 0xc419_2e09_4d90_7d9f, 0xde36_f6bc_7e95_6545, 0xe9fc_3dce_9253_3a27,
  0xe79b_0db9_0f6d_d2a4, 0xa530_411b_220c_1b08, 0x2891_5962_5bea_77d7, 0xfd80_644e_801f_4591,
  0x481f_c275_ab24_346b, 0x2770_ebe6_44f3_4885, 0x8334_2dd0_5593_e643, 0x505d_f839_d84e_ee57,
  0x8a48_1626_f2d0_19c9, 0xd0df_e604_9935_d9ef, 0xb54d_d727_4455_3abc, 0x9418_710e_85c7_31ea,
  0x3d7c_7d82_830d_f7b3, 0xc385_bb1a_d420_0fd3, 0x5847_6565_a739_d32f, 0x6cd1_6bc9_fa68_1f7c,
  0xc330_a706_5a97_b297, 0xe468_332b_d44f_2ce6, 0x4ca0_7dd4_6241_9255, 0x4337_e30c_49e5_ad8f,
  0xc2ae_f9b3_4b22_4b8b, 0xc189_ace5_4bc7_5289, 0x277d_5a53_58e5_c3c3, 0x4825_2504_084b_a66b,
  0x5af4_5849_c397_8155, 0x7288_7c92_556b_62cc, 0x0579_e415_e6e2_4e2a, 0x2031_d8d4_a19b_555e,
  0xf13c_1dc1_88b9_03ee,
]

const numerator_inverse: [u64; 33] = [
  0x0012_af4d_9bd7_a5cd, 0x5d82_bc94_78cb_eaea, 0x1aa7_7688_eb02_81ec, 0x05ba_d280_930b_659b,
  0x8dc6_9327_fba4_7b60, 0x0323_58be_bc80_4f2b, 0x328a_c286_c4b6_c157, 0x9425_c87f_e146_ecb3,
  0xd9d8_40ed_d586_4e49, 0x564f_6a24_79a3_cf10, 0x0f27_afd4_5dad_7094, 0xe33b_d270_aea8_0c3c,
  0x4946_e9bf_d28a_22bc, 0xe107_2fc5_b994_e45e, 0xae0a_2345_763f_c200, 0x9191_1206_098d_3201,
  0xa192_1374_d2a7_f7dd, 0xf8f2_cfd9_b483_1971, 0x0ddb_4d3e_ebe8_4f37, 0xdfd7_96fa_8abb_a391,
  0xdcbf_d3e4_2713_9e17, 0xaed2_019d_6d4a_53ba, 0x3a2a_04b9_f419_cb4d, 0x75c4_30f3_135e_073c,
  0xa77c_a02c_d689_64b5, 0x6745_3b04_4d3f_e69a, 0xf012_c45e_a0bb_fa42, 0x783c_f8fc_7b51_c051,
  0x5b66_e11a_a515_2ca9, 0xd4c4_afe3_e22d_0dcd, 0xfae6_ebb4_9e4b_a687, 0x186b_b74b_9914_031b,
  0xad37_08fb_a4ed_c775,
]

spec fn specks_in_right_angle() -> Int { pow2(speck_bits - 2) }

spec fn best_numerator() -> Int {
  (value_of(best_denominator) * stored_bits() + specks_in_right_angle() / 2)
    / specks_in_right_angle()
}

// For importers (see README.md): this is one function with no parameters, so the prover just works
// it out. If its four facts were separate claims, importers' releases would fail to prove the last.
spec fn is_best_fraction_good() -> Bool {
  q = value_of(best_denominator)
  miss = (q * stored_bits() - best_numerator() * specks_in_right_angle()).abs()
  q >= pow2(2100)
    and best_numerator() >= 0
    and best_numerator() * value_of(numerator_inverse) % q == 1
    and pow2(2100) * miss + pow2(speck_bits - 2112) * q < specks_in_right_angle()
}

proof fn best_fraction_is_good() { claim is_best_fraction_good() }

// If `rate / period` is close to p/q, then no small multiple of it is close to a whole number.
proof fn small_multiples_miss(
  k: Int,
  j: Int,
  rate: Int,
  period: Int,
  p: Int,
  q: Int,
  inverse: Int,
  most: Int,
  gap: Int,
) {
  spec miss = q * rate - p * period

  require k != 0, -most < k < most <= q, p >= 0, inverse >= 0, p * inverse % q == 1
  require gap >= 0, most * miss.abs() + gap * q < period

  claim (k * rate - j * period).abs() > gap

  if (k * rate - j * period).abs() <= gap {
    sizes_multiply(k, miss, most, miss.abs())
    sizes_multiply(k * rate - j * period, q, gap, q)
    scaling_keeps_order(k * p - j * q, 0, period)
    times = j * inverse - k * (p * inverse / q)
    prove k == times * q
  }
}

// No sum of two doubles but 0 is within 2^-2110 right angles of a multiple of one.
proof fn no_angle_is_that_close(angle: Angle, right_angles: Int) {
  spec k = angle.exact().top

  require k != 0

  claim (specks(k) - right_angles * specks_in_right_angle()).abs() > pow2(speck_bits - 2112)

  sums_are_bounded(angle)
  best_fraction_is_good()
  small_multiples_miss(
    k,
    right_angles,
    stored_bits(),
    specks_in_right_angle(),
    best_numerator(),
    value_of(best_denominator),
    value_of(numerator_inverse),
    pow2(2100),
    pow2(speck_bits - 2112),
  )
}

// Whether a turn of m words is so close to a right angle that n words of the distance aren't there.
spec fn is_too_close(turn: Int, n: Int, m: Int) -> Bool {
  opaque
  any right_angles in 0..=4 { (turn - right_angles * (one(m) / 4)).abs() <= 2 * one(n) }
}

// `split` gives up on a distance that has too few bits, or that's all but half a turn.
proof fn giving_up_is_too_close(
  turn: Int,
  quadrant: Quadrant,
  is_negative: Bool,
  distance: Int,
  n: Int,
  m: Int,
) {
  require m >= 1, n >= 1, is_offset(turn, quadrant, is_negative, distance, m), 0 <= turn < one(m)
  claim if distance < 2 * one(n) { is_too_close(turn, n, m) }
  claim if quadrant == 0 and 2 * (distance + 4) >= one(m) { is_too_close(turn, n, m) }
}

proof fn many_zeros_leave_little(distance: Int, zeros: Int, n: Int, m: Int) {
  require 0 <= n < m, zeros >= 64 * (m - n) - 1, distance >= 0, distance * pow2(zeros) < one(m)
  claim distance < 2 * one(n)

  pow2_of_sum(64 * n + 1, zeros)
}

proof fn spare_words_are_enough(angle: Angle, turn: Int, n: Int, m: Int) {
  spec k = angle.exact().top

  require k != 0, n >= 1, m - n >= 34, 64 * m <= speck_bits, is_turn_of(k, turn, m, 2002)

  claim not is_too_close(turn, n, m)

  whole = whole_turns(k, turn, m)
  sizes_in_specks(speck_bits, n, m)
  prove every j in 0..=4 { (turn - j * (one(m) / 4)).abs() > 2 * one(n) } by {
    no_angle_is_that_close(angle, 4 * whole + j)
    far_in_specks_is_far_in_units(
      specks(k),
      whole,
      j,
      turn,
      n,
      m,
      specks_in_right_angle(),
      pow2(speck_bits - 2112),
    )
  }
}

proof fn sizes_in_specks(bits: Int, n: Int, m: Int) {
  require n >= 1, m - n >= 34, 64 * m <= bits
  claim one(m) / 4 * pow2(bits - 64 * m) == pow2(bits - 2)
  claim 4 * one(n) * pow2(bits - 64 * m) <= pow2(bits - 2112)

  pow2_of_sum(64 * m - 2, bits - 64 * m)
  pow2_of_sum(64 * n + 2, bits - 64 * m)
  pow2_grows(bits - 64 * (m - n) + 2, bits - 2112)
}

proof fn far_in_specks_is_far_in_units(
  angle: Int,
  whole: Int,
  j: Int,
  turn: Int,
  n: Int,
  m: Int,
  right_angle: Int,
  gap: Int,
) {
  spec unit = specks_in_unit(m)

  require n >= 1, m >= 1, one(m) / 4 * unit == right_angle, 4 * one(n) * unit <= gap
  require 1000 * (angle - (whole * one(m) + turn) * unit).abs() <= 2002 * unit
  require (angle - (4 * whole + j) * right_angle).abs() > gap

  claim (turn - j * (one(m) / 4)).abs() > 2 * one(n)

  pow2_grows(1, 64 * n)
  multiply_both_sides(one(m), 4 * (one(m) / 4), whole * unit)
}

// A path that misses a quarter wavelength does so by at least 2^-1076, and no wavelength is large
// enough to make that too small a part of a turn.
proof fn no_path_is_that_close(exact: Rational, turn: Int) {
  require exact.top >= 0, exact.bottom < pow2(2100), 4 * exact.top % exact.bottom != 0
  require turn == exact.top * one(max_reduction_words) / exact.bottom
  claim not is_too_close(turn, max_series_words, max_reduction_words)

  prove every j in 0..=4 {
    (turn - j * (one(max_reduction_words) / 4)).abs() > 2 * one(max_series_words)
  } by {
    missing_is_far(exact, turn, j, one(max_reduction_words) / 4, 2 * one(max_series_words))
  }
}

// `right_angle` and `gap` are in units.
proof fn missing_is_far(exact: Rational, turn: Int, j: Int, right_angle: Int, gap: Int) {
  require exact.top >= 0, 4 * exact.top % exact.bottom != 0, j >= 0
  require gap >= 0, (gap + 1) * exact.bottom < right_angle
  require turn == exact.top * 4 * right_angle / exact.bottom
  claim (turn - j * right_angle).abs() > gap

  scaling_keeps_order(4 * exact.top, j * exact.bottom, right_angle)
}
