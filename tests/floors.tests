import snug { BadSetting, Floor, Problem, Scan }
import vectors { vec3 }
import ./helpers { level, scan_with }
import ./samples { lids }

test "floor points link nothing" {
  scan = snug.measure_scan(lids, p => p, gap: 6.0, fewest: 4, floor: level)
  expect scan.floor_points == [4, 5] and scan.strays.is_empty()
  expect scan.things.map(thing => thing.indexes) == [[0, 1, 2, 3], [6, 7, 8, 9]]

  without = snug.measure_scan(lids, p => p, gap: 6.0, fewest: 4)
  expect without.things.map(thing => thing.indexes) == [[0, 1, 2, 3, 4, 5, 6, 7, 8, 9]]
}

test "a scan may be all floor" {
  scan = snug.measure_scan(lids, p => p, 6.0, 1, Floor { ..level, margin: 3.0 })
  expect scan == Scan { things: [], strays: [], floor_points: [0, 1, 2, 3, 4, 5, 6, 7, 8, 9] }
}

test "a tolerance widens neither the gap nor the margin" {
  points = [vec3(0.0, 0.0, 0.6), vec3(1.1, 0.0, 0.6), vec3(5.0, 0.0, 0.5)]
  scan = scan_with(points, gap: 1.0, fewest: 1, tolerance: 5.0)
  expect scan.things.map(thing => thing.indexes) == [[0], [1]] and scan.floor_points == [2]
}

test "up may have any length, and the spot may be anywhere on the floor" {
  up = vec3(0.0, -0.0, each(F64.from_bits(1), 1e-170, 49.0, F64.max_value()))
  floor = Floor { ..level, up, spot: vec3(each(0.0, 1e100), -7.0, 0.0) }
  expect snug.measure_scan(lids, p => p, 6.0, 4, floor)
    == snug.measure_scan(lids, p => p, 6.0, 4, level)
}

fn refusal(gap: F64, fewest: Int, floor: Floor) -> BadSetting? {
  _ = snug.measure_scan(lids, p => p, gap, fewest, floor) catch BadSetting(setting) {
    return setting
  }

  none
}

test "a refusal names the first setting at fault" {
  broken = each(F64.nan(), F64.infinity(), -F64.infinity())
  spot = vec3(0.0, each(-2e100, broken), 0.0)
  up = each(vec3(0.0, 0.0, 0.0), vec3(broken, 0.0, 1.0))
  margin = each(-1.0, broken)

  expect refusal(6.0, 1, Floor { ..level, margin: -0.0 }) is none
  expect refusal(0.0, 4, level) == :gap
  expect refusal(6.0, 0, level) == :fewest
  expect refusal(6.0, 4, Floor { ..level, spot }) == :floor_spot
  expect refusal(6.0, 4, Floor { ..level, up }) == :floor_up
  expect refusal(6.0, 4, Floor { ..level, margin }) == :floor_margin

  expect refusal(0.0, 0, Floor { ..level, up, margin }) == :gap
  expect refusal(6.0, 0, Floor { spot, up, margin }) == :fewest
  expect refusal(6.0, 4, Floor { spot, up, margin }) == :floor_spot
  expect refusal(6.0, 4, Floor { ..level, up, margin }) == :floor_up
}

test "a point is refused before any setting, even one that would have been floor" {
  var points = copy lids
  points[5].z = -F64.infinity()
  floor = Floor { ..level, up: vec3(0.0, 0.0, 0.0), margin: -1.0 }
  expect snug.measure_scan(points, p => p, 0.0, 0, floor) fails Problem.not_finite(5)
  expect snug.measure_scan(points[..0], p => p, 0.0, 0, floor) fails Problem.no_points
}

test "a refusal's message names its setting" {
  setting = each(BadSetting.all)
  expect "{setting}".contains(" {setting.name.trim_prefix("floor_")} ")
}
