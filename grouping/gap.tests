import vectors { vec3 }

test "whole numbers that are exactly the gap apart are linked, at any scale" {
  (offset, length) =
    each((vec3(0.0, -1.0, 0.0), 1.0), (vec3(5.0, 0.0, 12.0), 13.0), (vec3(2.0, -3.0, 6.0), 7.0))

  unit = (1.0).ldexp(each(-1060, -605, -540, 0, 320))
  expect Gap(length * unit).links(offset * unit, Vector.zero())
  expect not Gap(length * 0.999 * unit).links(offset * unit, Vector.zero())
}

test "the shortest and the longest gap can judge the nearest and the farthest points" {
  (least, far) = (F64.from_bits(1), vec3(1e100, 1e100, 1e100))
  expect Gap(least).links(Vector.zero(), vec3(least, 0.0, 0.0))
  expect not Gap(least).links(Vector.zero(), vec3(least, least, 0.0))
  expect not Gap(least).links(far, -far)
  expect Gap(F64.max_value()).links(far, -far)
}

test "boxes are separated by the distance between their nearest spots" {
  near = Bounds { low: vec3(0.0, 0.0, 0.0), high: vec3(1.0, 1.0, 9.0) }
  far = Bounds { low: vec3(4.0, -7.0, 2.0), high: vec3(6.0, -4.0, 3.0) }
  (a, b) = each((near, far), (far, near))
  expect Gap(4.99).separates(a, b) and not Gap(5.0).separates(a, b)
}

test "a slab parts tilted rows that are just over the gap apart, and not those exactly at it" {
  (along, across) = (vec3(4.0, -3.0, 0.0) / 8.0, vec3(3.0, 4.0, 0.0))
  these = [2, 0, 1, 3].map(index => Spot(along * F64(index), index))
  those = these.map(spot => Spot(spot.position + across, spot.index + 4))
  expect Gap(4.999999).fits_between(these, those, across)
  expect not Gap(5.0).fits_between(these, those, each(across, -across, along, Vector.zero()))
}
