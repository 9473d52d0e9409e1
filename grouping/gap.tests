import vectors { vec3 }

test "whole numbers that are exactly the gap apart are linked, at any scale" {
  (offset, length) =
    each((vec3(0.0, -1.0, 0.0), 1.0), (vec3(5.0, 0.0, 12.0), 13.0), (vec3(2.0, -3.0, 6.0), 7.0))

  unit = (1.0).ldexp(each(-1060, -540, -335, -330, 0, 320))
  expect Gap(length * unit).links(offset * unit, Vector.zero())
  expect not Gap(length * 0.999 * unit).links(offset * unit, Vector.zero())
}

test "the shortest and the longest gap can judge the nearest and the farthest points" {
  (least, far) = (F64.from_bits(1), vec3(1e100, 1e100, 1e100))
  expect Gap(least).links(Vector.zero(), vec3(least, 0.0, 0.0))
  expect not Gap(least).links(Vector.zero(), vec3(least, least, 0.0))
  expect not Gap(least).links(far, -far)
  expect Gap(F64.max_value()).links(far, -far)
}

test "boxes are separated by the distance between their nearest spots" {
  near = Bounds { low: vec3(0.0, 0.0, 0.0), high: vec3(1.0, 1.0, 9.0) }
  far = Bounds { low: vec3(4.0, -7.0, 2.0), high: vec3(6.0, -4.0, 3.0) }
  (a, b) = each((near, far), (far, near))
  expect Gap(4.99).separates(a, b) and not Gap(5.0).separates(a, b)
}
