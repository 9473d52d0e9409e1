// Measures the parcels on a belt, from one raw scan that was taken from above.

import snug { Floor }
import vectors { Vec3, vec3 }

// What the scanner sees at a spot of the belt, in centimeters: a carton that lies askew, a wedge,
// or the belt's own ribs.
fn height_at(x: F64, y: F64) -> F64 {
  (along, across) = (4.0 * (x - 40.0) + 3.0 * (y - 40.0), 4.0 * (y - 40.0) - 3.0 * (x - 40.0))
  if along.abs() / 5.0 <= 20.0 and across.abs() / 5.0 <= 15.0 { return 20.0 }
  if 90.0 <= x <= 115.0 and 20.0 <= y <= 38.0 { return 2.0 + (x - 90.0) * 0.4 }
  0.2 * x.sin()
}

fn raw_scan() -> List<Vec3<F64>> {
  specks = [vec3(5.0, 70.0, 31.0), vec3(72.0, 9.0, 14.0), vec3(120.0, 66.0, 48.0)]
  var points = specks.list()
  for x in 0..130 {
    for y in 0..80 { points.push(vec3(F64(x), F64(y), height_at(F64(x), F64(y)))) }
  }

  points
}

fn main() {
  belt = Floor { spot: vec3(0.0, 0.0, 0.0), up: vec3(0.0, 0.0, 1.0), margin: 0.5 }
  scan = snug.measure_scan(raw_scan(), point => point, gap: 2.0, fewest: 10, floor: belt)

  for thing in scan.things {
    size = thing.parcel_size else panic("with a floor, every thing has a parcel size")
    sides = [size.length, size.width, size.height].map(side => side.to_fixed(1)).join(" x ")
    Console.print("a parcel of {sides} cm, from {thing.indexes.size} points")
  }

  Console.print("left out: {scan.strays.size} specks, and {scan.floor_points.size} points of belt")
}
