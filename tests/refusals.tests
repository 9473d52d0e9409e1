import snug { Problem }
import vectors { vec3 }
import ./samples { Point, cycled }

// How each of the four calls refuses the points, or none if it doesn't.
fn refusals(points: [Point]) -> [Problem?; 4] {
  var found: [Problem?; 4] = [none; 4]
  _ = snug.fit_upright_box(points, p => p) catch problem { found[0] = problem }
  _ = snug.fit_box(points, p => p) catch problem { found[1] = problem }
  _ = snug.fit_capsule(points, p => p) catch problem { found[2] = problem }
  _ = snug.compare(points, p => p) catch problem { found[3] = problem }
  found
}

fn on_axis(axis: Int, value: F64) -> Point { cycled(vec3(value, 0.0, 0.0), axis) }

test "every call names the first point at fault, whatever is wrong with later ones" {
  (axis, sign) = (each(0..3), each(1.0, -1.0))
  largest = on_axis(axis, sign * 1e100)
  huge = on_axis(axis, sign * F64.from_bits((1e100).bits() + 1))
  broken = on_axis((axis + 1) % 3, each(F64.nan(), sign * F64.infinity()))

  expect refusals([largest, -largest]).all(found => found is none)
  expect refusals([]).all(found => found == Problem.no_points)
  expect refusals([largest, huge, broken, huge]).all(found => found == Problem.too_large(1))
  expect refusals([largest, largest, broken, huge, broken])
    .all(found => found == Problem.not_finite(2))
  expect refusals([huge + broken]).all(found => found == Problem.not_finite(0))
}

test "a refusal's message names the point and the fault" {
  expect "{Problem.no_points}".contains("no points")
  expect "{Problem.not_finite(7)}".starts_with("point 7 has a coordinate that's infinite")
  expect "{Problem.too_large(7)}".starts_with("point 7 has a coordinate beyond 1e100")
}
