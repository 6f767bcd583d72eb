// What the calls in hugetrig.stet can't claim for themselves.
import ./hugetrig { Phase }

// On an export, this claim would also cover copying a host's phase in, which in Wasm may allocate.
pub fn phase_calls_never_allocate(phase: Phase) -> [F64; 4] {
  claim never allocates

  [phase.sin(), phase.cos(), phase.tan(), phase.wrap()]
}
