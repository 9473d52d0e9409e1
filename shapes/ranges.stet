// How large floats can get. The prover follows sizes by itself only up to 1e60, and coordinates go
// well beyond that, so these lemmas take it through one operation at a time.

import vectors { Vec3 }

// This is false if a component is NaN.
pub fn is_within(vector: Vec3<F64>, limit: F64) -> Bool {
  vector.x.abs() <= limit and vector.y.abs() <= limit and vector.z.abs() <= limit
}

// Each of the corner's coordinates is that of one of the points.
pub spec fn is_among(corner: Vec3<F64>, points: [Vec3<F64>]) -> Bool {
  (any point in points { point.x == corner.x })
    and (any point in points { point.y == corner.y })
    and any point in points { point.z == corner.z }
}

pub proof fn of_sum(a: F64, b: F64, limit: F64) {
  require a.abs() <= limit, b.abs() <= limit, limit <= 1e300

  claim -limit + -limit <= a + b <= limit + limit

  prove -limit <= a <= limit and -limit <= b <= limit
  prove -limit + -limit <= -limit + b <= a + b <= limit + b <= limit + limit
}

proof fn of_difference(a: F64, b: F64, limit: F64) {
  require a.abs() <= limit, b.abs() <= limit, limit <= 1e300

  claim -limit - limit <= a - b <= limit - -limit

  prove -limit <= a <= limit and -limit <= b <= limit
  prove -limit - limit <= -limit - b <= a - b <= limit - b <= limit - -limit
}

pub proof fn of_product(a: F64, b: F64) {
  require a.abs() <= 1e110, b.abs() <= 1e110

  claim (a * b).abs() <= 1e221

  if b >= 0.0 {
    prove -1e110 * 1e110 <= -1e110 * b <= a * b <= 1e110 * b <= 1e110 * 1e110
  } else {
    prove 1e110 * -1e110 <= 1e110 * b <= a * b <= -1e110 * b <= -1e110 * -1e110
  }
}

pub proof fn of_share(whole: F64, fraction: F64) {
  require whole.abs() <= 1e105, 0.0 <= fraction <= 1.0

  claim (whole * fraction).abs() <= 1e105
}

pub proof fn of_offset(a: Vec3<F64>, b: Vec3<F64>, limit: F64, wider: F64) {
  require is_within(a, limit), is_within(b, limit), limit <= 1e300
  require -wider <= -limit - limit, limit - -limit <= wider

  claim is_within(a - b, wider)

  of_difference(a.x, b.x, limit)
  of_difference(a.y, b.y, limit)
  of_difference(a.z, b.z, limit)
}

pub proof fn of_dot(a: Vec3<F64>, b: Vec3<F64>) {
  require is_within(a, 1e110), is_within(b, 1e110)

  claim a.dot(b).abs() <= 1e223

  // It adds up three products.
  of_product(a.x, b.x)
  of_product(a.y, b.y)
  of_product(a.z, b.z)
  of_sum(a.x * b.x, a.y * b.y, 1e221)
  of_sum(a.x * b.x + a.y * b.y, a.z * b.z, 1e222)
}

pub proof fn of_ratio(part: F64, whole: F64) {
  require part.abs() <= whole, whole.is_finite(), whole > 0.0

  claim (part / whole).abs() <= 1.0
  claim if part.abs() == whole { (part / whole).abs() == 1.0 }

  prove whole / whole == 1.0
  prove -whole / whole == -1.0
}

pub proof fn of_fraction(part: F64, whole: F64) {
  require whole.is_finite()

  claim if 0.0 < part < whole { 0.0 <= part / whole <= 1.0 }
}
