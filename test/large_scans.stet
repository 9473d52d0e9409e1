// Measures scans of a million points, and checks the answers that are known for them.

import math { pi }
import random { Rng }
import snug { Floor, ParcelSize, Scan }
import vectors { Vec3, vec3 }

type Point = Vec3<F64>
data WrongAnswer { scan: Text }

const count = 1_000_000
const level = Floor { spot: vec3(0.0, 0.0, 0.0), up: vec3(0.0, 0.0, 2.0), margin: 0.5 }

fn check(
  name: Str,
  points: [Point],
  gap: F64,
  floor: Floor?,
  snap_angle: snug.SnapAngle = 0.0,
  is_right: fn(Scan) -> Bool,
) {
  start = Clock.monotonic()
  scan = snug.measure_scan(points, point => point, gap, 10, floor, 0.0, snap_angle)
  elapsed = Clock.monotonic() - start
  if not is_right(scan) { fail WrongAnswer { scan: "{name}, gap {gap}" } }
  Console.print("{name}, gap {gap}: right in {elapsed}")
}

fn sizes(scan: Scan) -> List<Int> { scan.things.map(thing => thing.indexes.size) }

fn has_parcels(scan: Scan, wanted: ParcelSize, slack: F64) -> Bool {
  scan.things.all(thing => {
    size = thing.parcel_size else return false
    (size.length - wanted.length).abs() <= slack
      and (size.width - wanted.width).abs() <= slack
      and (size.height - wanted.height).abs() <= slack
  })
}

fn lid_over_a_belt() {
  points = List.filled_by(count, i => {
    (x, y) = (i % 1000, i / 1000)
    vec3(F64(x), F64(y), if 100 <= x <= 500 and 100 <= y <= 400 { 200.0 } else { 0.0 })
  })

  for gap in [2.0, 5000.0] {
    check("a lid and a floor", points, gap, level, scan => {
      sizes(scan) == [120_701]
        and scan.floor_points.size == 879_299
        and has_parcels(scan, ParcelSize { length: 400.0, width: 300.0, height: 200.0 }, 0.0)
    })
  }

  check("a lid", points, 2.0, none, scan => sizes(scan) == [879_299, 120_701])
  check("a lid", points, 5000.0, none, scan => sizes(scan) == [count])
  check("a lid", points, 0.5, none, scan => scan.strays.size == count)
}

fn solid_cartons(edit rng: Rng) {
  cartons = List.filled_by(count, i => {
    carton = i % 40
    side = vec3(F64(carton).cos(), F64(carton).sin(), 0.0)
    vec3(F64(carton % 8) * 150.0, F64(carton / 8) * 150.0, 1.0 + 19.0 * rng.float())
      + side * (40.0 * rng.float())
      + vec3(-side.y, side.x, 0.0) * (30.0 * rng.float())
  })

  points = cartons + List.filled_by(300, i => vec3((2000.0).ldexp(i), 0.0, 9.0))
  for gap in [2.5, 40.0] {
    check("cartons and far specks", points, gap, level, scan => {
      sizes(scan) == List.filled(40, 25_000)
        and scan.strays.size == 300
        and has_parcels(scan, ParcelSize { length: 40.0, width: 30.0, height: 20.0 }, 0.1)
    })
  }

  // Turns of 0, 11, 22 and 33 radians are within a degree of square, and no other is within 7.
  check("cartons that may snap", points, 2.5, level, 2.0, scan => {
    scan.things
        .filter(thing => thing.comparison.tightest == :upright_box)
        .filter(thing => thing.standing_box == thing.comparison.upright_box)
        .map(thing => thing.indexes[0])
      == [0, 11, 22, 33]
  })
}

// Every point is a corner of the footprint's outline.
fn hoop() {
  points = List.filled_by(count, i => {
    angle = 2.0 * pi * F64(i) / F64(count)
    (x, y) = (3.0 * angle.cos(), 2.0 * angle.sin())
    vec3(0.8 * x - 0.6 * y, 0.6 * x + 0.8 * y, 1.0)
  })

  check("an oval hoop", points, 0.1, level, scan => {
    sizes(scan) == [count]
      and has_parcels(scan, ParcelSize { length: 6.0, width: 4.0, height: 1.0 }, 1e-9)
  })
}

// No upright box can tell that these are unlinked, and there are too many pairs to try.
fn near_misses(edit rng: Rng) {
  sheets = List.filled_by(count, i => {
    vec3(0.64, 0.48, -0.6) * (500.0 * rng.float())
      + vec3(-0.6, 0.8, 0.0) * (500.0 * rng.float())
      + vec3(0.48, 0.36, 0.8) * (5000.005 * F64(i % 2))
  })

  check("two tilted sheets", sheets, 5000.0, none, scan => sizes(scan) == [500_000, 500_000])

  shells = List.filled_by(count, i => {
    vec3(rng.normal(), rng.normal(), rng.normal()).normalize_or_zero() * (1.0 + 1.001 * F64(i % 2))
  })

  check("a shell in a shell", shells, 1.0, none, scan => sizes(scan) == [500_000, 500_000])
}

fn main() {
  var rng = random.new(1)
  lid_over_a_belt()
  solid_cartons(edit rng)
  hoop()
  near_misses(edit rng)
}
