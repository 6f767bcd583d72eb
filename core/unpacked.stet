// A finite double as whole numbers.
import ./truth { multiple_of_least }

// Its size is significand 2^shift times the least double, which is 2^-1074.
pub data Unpacked { is_negative: Bool, significand: u64, shift: Int }
  where significand < 1 << 53 and 0 <= shift <= 2046

pub inline fn Unpacked.of(value: F64) -> Unpacked {
  spec size = result.significand * pow2(result.shift)

  claim multiple_of_least(value) == if result.is_negative { -size } else { size }

  bits = value.bits()
  biased_exponent = Int((bits >> 52) & 0x7ff)
  Unpacked {
    is_negative: bits >> 63 == 1,
    significand: (bits & ((1 << 52) - 1)) | (u64(biased_exponent > 0) << 52),
    shift: max(biased_exponent, 1) - 1,
  }
}
