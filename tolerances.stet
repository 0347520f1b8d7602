// How close an area has to be to its target.

pub type Tolerance = F64 where 0.0 <= it < F64.infinity()

pub const default_tolerance: Tolerance = 1e-6

// Whether every area is within the tolerance, which is a fraction of its own target. Each error is
// an area minus its target.
pub fn are_within(errors: [F64], targets: [F64], tolerance: F64) -> Bool {
  require errors.size == targets.size
  claim result == every i, error in errors { error.abs() <= tolerance * targets[i] }

  for i, error in errors {
    if not (error.abs() <= tolerance * targets[i]) { return false }
  }

  true
}
