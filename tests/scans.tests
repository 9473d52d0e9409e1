import snug { BadSetting, Problem, Scan }
import vectors { vec3 }
import ./samples { Point }

fn on_x(xs: [F64]) -> List<Point> { xs.map(x => vec3(x, 0.0, 0.0)) }

fn groups_of(scan: Scan) -> List<List<Int>> { scan.things.map(thing => thing.indexes) }

const row = on_x([10.0, 0.0, 1.0, 50.0, 2.0, 11.0])

test "a row of points is split at its gaps, with the larger thing first" {
  scan = snug.measure_scan(row, p => p, gap: 1.0, fewest: 2)
  expect groups_of(scan) == [[1, 2, 4], [0, 5]] and scan.strays == [3]
  expect scan.floor_points.is_empty()
  expect scan.things.all(thing => thing.standing_box is none and thing.parcel_size is none)

  box = scan.things[0].comparison.tilted_box
  expect box.layout == :straight and box.shape.dimensions() == [2.0, 0.0, 0.0]
  expect box.shape.faces()[..2].map(face => face.point) == [1, 4]
}

test "finding no things is a success" {
  scan = snug.measure_scan(row, p => p, gap: 0.99, fewest: 2)
  expect scan.things.is_empty() and scan.strays == [0, 1, 2, 3, 4, 5]
}

test "repeats don't make a stray into a thing, or one thing larger than another" {
  crowd = row + on_x([50.0, 50.0, 50.0, 10.0, 10.0])
  expect snug.measure_scan(crowd, p => p, 1.0, 2) == snug.measure_scan(row, p => p, 1.0, 2)
}

test "a stray changes no thing, however far off it is" {
  scan = snug.measure_scan(row + on_x([each(1e100, -1e100)]), p => p, 1.0, 2)
  expect scan.strays == [3, 6] and scan.things == snug.measure_scan(row, p => p, 1.0, 2).things
}

test "points are refused first, then the gap, and then the fewest" {
  (gap, fewest) = (each(0.0, -0.0, -1.0, F64.infinity(), F64.nan()), each(0, Int.min_value()))
  expect snug.measure_scan(row[..0], p => p, gap, fewest) fails Problem.no_points
  expect snug.measure_scan(row + on_x([2e100]), p => p, gap, fewest) fails Problem.too_large(6)
  expect snug.measure_scan(row, p => p, gap, fewest) fails BadSetting.gap
  expect snug.measure_scan(row, p => p, 1.0, fewest) fails BadSetting.fewest
}
