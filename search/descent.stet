// Walks downhill on a function of a few numbers, by the BFGS method.
//
// A wrapper's volume has a crease wherever another point comes to touch it, and the least volume is
// usually where several creases meet. Trying one number at a time sticks on the first crease. BFGS
// learns to follow it, as long as its line search is the lenient kind that's used here (Lewis and
// Overton, "Nonsmooth optimization via quasi-Newton methods", 2013).

const max_steps_per_number = 60
const max_trials_per_step = 30

// A step has to gain this share of what its slope promised, and flatten that slope to this share.
const least_gain = 1e-4
const most_slope = 0.5

// The function's values are expected to be near 1, so a gain under this is close to rounding.
const negligible_gain = 1e-13

// A function's value and gradient at some place.
pub data Slope<n> { value: F64, gradient: [F64; n] }

type Visit<n> { place: [F64; n], slope: Slope<n> }

// Returns a place that's no higher than the start. The first step is `stride` times the gradient.
pub inline fn minimize<n>(
  start: [F64; n],
  stride: F64,
  slope_at: fn([F64; n]) -> Slope<n>,
) -> [F64; n] {
  var here = Visit { place: start, slope: slope_at(start) }

  // This estimates the inverse of the matrix of second derivatives.
  var inverse = [[0.0; n]; n]
  for i in 0..n { inverse[i][i] = stride }

  for _ in 0..max_steps_per_number * n {
    direction = plus([0.0; n], product(inverse, here.slope.gradient), -1.0)
    next = step_along(here, direction, slope_at) else break
    step = plus(next.place, here.place, -1.0)
    learn(edit inverse, step, plus(next.slope.gradient, here.slope.gradient, -1.0))
    here = next
  }

  here.place
}

// Looks for a step that meets the weak Wolfe conditions, or failing that, one that gains enough.
inline fn step_along<n>(
  here: Visit<n>,
  direction: [F64; n],
  slope_at: fn([F64; n]) -> Slope<n>,
) -> Visit<n>? {
  descent = dot(here.slope.gradient, direction)
  var too_short = 0.0, too_long = F64.infinity(), length = 1.0, found: Visit<n>? = none
  for _ in 0..max_trials_per_step {
    if not (-descent * length > negligible_gain) { break }
    place = plus(here.place, direction, length)
    slope = slope_at(place)
    if slope.value < here.slope.value + least_gain * descent * length {
      found = Visit { place, slope }
      if dot(slope.gradient, direction) > most_slope * descent { break }
      too_short = length
    } else {
      too_long = length
    }

    length = if too_long.is_finite() { (too_short + too_long) / 2.0 } else { length * 2.0 }
  }

  found
}

// Updates the estimate, given how a step changed the gradient.
fn learn<n>(edit inverse: [[F64; n]; n], step: [F64; n], change: [F64; n]) {
  curvature = dot(step, change)
  if not (curvature > 0.0) { return }

  predicted = product(inverse, change)
  weight = 1.0 + dot(change, predicted) / curvature
  for i in 0..n {
    for j in 0..n {
      correction = weight * step[i] * step[j] - predicted[i] * step[j] - step[i] * predicted[j]
      inverse[i][j] += correction / curvature
    }
  }
}

fn dot<n>(a: [F64; n], b: [F64; n]) -> F64 {
  var total = 0.0
  for i in 0..n { total += a[i] * b[i] }
  total
}

fn plus<n>(a: [F64; n], b: [F64; n], times: F64) -> [F64; n] {
  var sum = a
  for i in 0..n { sum[i] += b[i] * times }
  sum
}

fn product<n>(matrix: [[F64; n]; n], vector: [F64; n]) -> [F64; n] {
  var image = [0.0; n]
  for i, row in matrix { image[i] = dot(row, vector) }
  image
}
