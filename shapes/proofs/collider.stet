// Why a box's center, size, corners and faces agree with the heights that it's stored as.

part of cuboid

proof fn makes_a_collider(box: Cuboid, points: [Vector]) {
  require ranges.is_among(box.origin, points), frame.is_square(box.axes()), box.rests_on(points)
  require every point in points { box.contains(point) }

  claim box.is_collider_for(points)

  prove every reach: F64 {
    if 1e-20 <= reach <= 1e20 and every point in points { is_within(point, reach) } {
      box.fits_within(points, 1e-10 * reach)
    }
  } by {
    numbers_fit(box, points, reach)
  }
}

proof fn numbers_fit(box: Cuboid, points: [Vector], reach: F64) {
  require is_measured_from(box, points, reach)

  claim box.fits_within(points, 1e-10 * reach)

  // The center, each corner and each face all come from `point_at`.
  spot_is_placed(box, points, [0.5, 0.5, 0.5], reach)
  prove every k in 0..8 {
    box.is_placed(box.corners()[k], corner_fractions(k), points, 1e-10 * reach)
  } by {
    spot_is_placed(box, points, corner_fractions(k), reach)
  }

  prove every k in 0..6 {
    box.is_placed(box.faces()[k].center, face_fractions(k), points, 1e-10 * reach)
  } by {
    spot_is_placed(box, points, face_fractions(k), reach)
  }
}

spec fn is_measured_from(box: Cuboid, points: [Vector], reach: F64) -> Bool {
  1e-20 <= reach <= 1e20
    and is_within(box.origin, reach)
    and frame.is_square(box.axes())
    and box.rests_on(points)
    and every point in points { is_within(point, reach) and box.contains(point) }
}

spec fn is_landmark(fraction: F64) -> Bool { fraction == 0.0 or fraction == 0.5 or fraction == 1.0 }

spec fn Slab.level(self, fraction: F64) -> F64 { @low + (@high - @low) * fraction }

proof fn spot_is_placed(box: Cuboid, points: [Vector], fractions: [F64; 3], reach: F64) {
  require is_measured_from(box, points, reach),
    every fraction in fractions { is_landmark(fraction) }

  claim box.is_placed(box.point_at(fractions), fractions, points, 1e-10 * reach)

  [a, b, c] = box.slabs
  prove every i in 0..3 { box.slabs[i].is_measured_from(points, box.origin, reach) } by {
    prove box.faces()[2 * i].point == box.slabs[i].lowest
    prove box.faces()[2 * i + 1].point == box.slabs[i].highest
    height_is_near(points[box.slabs[i].lowest], box.origin, box.slabs[i].axis, reach)
    height_is_near(points[box.slabs[i].highest], box.origin, box.slabs[i].axis, reach)
  }

  (x, y, z) = (a.level(fractions[0]), b.level(fractions[1]), c.level(fractions[2]))
  level_is_near(a, fractions[0], reach)
  level_is_near(b, fractions[1], reach)
  level_is_near(c, fractions[2], reach)

  offset = Vector.zero() + a.axis * x + b.axis * y + c.axis * z
  prove identical(box.point_at(fractions), box.origin + offset)
  levels_come_back(a.axis, b.axis, c.axis, x, y, z, reach)
  slab_is_placed(a, fractions[0], points, box.origin, offset, reach)
  slab_is_placed(b, fractions[1], points, box.origin, offset, reach)
  slab_is_placed(c, fractions[2], points, box.origin, offset, reach)
}

spec fn Slab.is_measured_from(self, points: [Vector], origin: Vector, reach: F64) -> Bool {
  is_within(@axis, 1.1)
    and @low.abs() <= 7.0 * reach
    and @high.abs() <= 7.0 * reach
    and is_first_at(points, @lowest, origin, @axis, @low)
    and is_first_at(points, @highest, origin, @axis, @high)
    and every point in points {
      is_within(point, reach) and @low <= height(point, origin, @axis) <= @high
    }
}

proof fn slab_is_placed(
  slab: Slab,
  fraction: F64,
  points: [Vector],
  origin: Vector,
  offset: Vector,
  reach: F64,
) {
  require 1e-20 <= reach <= 1e20,
    is_landmark(fraction),
    slab.is_measured_from(points, origin, reach)
  require is_within(origin, reach), is_within(offset, 27.0 * reach)
  require (slab.axis.dot(offset) - slab.level(fraction)).abs() <= 1e-11 * reach

  claim side_is_placed(
    slab.axis,
    slab.high - slab.low,
    (slab.lowest, slab.highest),
    origin + offset,
    fraction,
    points,
    1e-10 * reach,
  )

  level_is_near(slab, fraction, reach)
  prove every point in points {
    agrees(
      slab,
      fraction,
      height(point, origin, slab.axis),
      height(point, origin + offset, slab.axis),
      1e-10 * reach,
    )
  } by {
    origin_moves(point, origin, slab.axis, offset, slab.level(fraction), reach)
    heights_agree(
      slab,
      fraction,
      height(point, origin, slab.axis),
      height(point, origin + offset, slab.axis),
      reach,
    )
  }
}

// What `side_is_placed` asks of one point, given its heights above the origin and above the spot.
spec fn agrees(slab: Slab, fraction: F64, stored: F64, seen: F64, slack: F64) -> Bool {
  (back, front) = ends(slab.high - slab.low, fraction)
  back - slack <= seen <= front + slack
    and (stored > slab.low or seen <= back + slack)
    and (stored < slab.high or seen >= front - slack)
}

proof fn heights_agree(slab: Slab, fraction: F64, stored: F64, seen: F64, reach: F64) {
  require 1e-20 <= reach <= 1e20, is_landmark(fraction), slab.low <= stored <= slab.high
  require slab.low.abs() <= 7.0 * reach, slab.high.abs() <= 7.0 * reach, seen.abs() <= 200.0 * reach
  require (seen - (stored - slab.level(fraction))).abs() <= 2e-11 * reach

  claim agrees(slab, fraction, stored, seen, 1e-10 * reach)

  (back, front) = ends(slab.high - slab.low, fraction)
  level = slab.level(fraction)
  level_is_near(slab, fraction, reach)
  prove 0.0 <= fraction <= 1.0
  prove stored.abs() <= 7.0 * reach
  prove back.abs() <= 15.0 * reach and front.abs() <= 15.0 * reach
  prove (slab.low - level - back).abs() <= 1e-12 * reach
  prove (slab.high - level - front).abs() <= 1e-12 * reach
  order_is_kept(stored, seen, slab.low, back, level, reach)
  order_is_kept(stored, seen, slab.high, front, level, reach)
}

// Two heights stay in order, give or take, when about the same level is taken from each.
proof fn order_is_kept(stored: F64, seen: F64, face: F64, end: F64, level: F64, reach: F64) {
  require 1e-20 <= reach <= 1e20, stored.abs() <= 7.0 * reach, face.abs() <= 7.0 * reach
  require seen.abs() <= 200.0 * reach, end.abs() <= 15.0 * reach, level.abs() <= 8.0 * reach
  require (seen - (stored - level)).abs() <= 2e-11 * reach,
    (face - level - end).abs() <= 1e-12 * reach

  claim if stored <= face { seen <= end + 1e-10 * reach }
  claim if stored >= face { seen >= end - 1e-10 * reach }
}

proof fn height_is_near(point: Vector, origin: Vector, axis: Vector, reach: F64) {
  require 1e-20 <= reach <= 1e20,
    is_within(point, reach),
    is_within(origin, reach),
    is_within(axis, 1.1)

  claim height(point, origin, axis).abs() <= 7.0 * reach
}

proof fn level_is_near(slab: Slab, fraction: F64, reach: F64) {
  require 1e-20 <= reach <= 1e20, is_landmark(fraction)
  require slab.low.abs() <= 7.0 * reach, slab.high.abs() <= 7.0 * reach

  claim slab.level(fraction).abs() <= 8.0 * reach
}

// Since the axes are square, a move along all three changes a height by the move along its own.
proof fn levels_come_back(u: Vector, v: Vector, w: Vector, x: F64, y: F64, z: F64, reach: F64) {
  require 1e-20 <= reach <= 1e20,
    x.abs() <= 8.0 * reach,
    y.abs() <= 8.0 * reach,
    z.abs() <= 8.0 * reach
  require frame.stands_square(u, v, w), frame.stands_square(v, w, u), frame.stands_square(w, u, v)

  spec offset = Vector.zero() + u * x + v * y + w * z

  claim is_within(offset, 27.0 * reach)
  claim (u.dot(offset) - x).abs() <= 1e-11 * reach
  claim (v.dot(offset) - y).abs() <= 1e-11 * reach
  claim (w.dot(offset) - z).abs() <= 1e-11 * reach

  dot_picks_a_level(u, u, v, w, x, y, z, 8.0 * reach)
  dot_picks_a_level(v, u, v, w, x, y, z, 8.0 * reach)
  dot_picks_a_level(w, u, v, w, x, y, z, 8.0 * reach)
  prove 1e-12 * (8.0 * reach) <= 1e-11 * reach
}

proof fn dot_picks_a_level(
  axis: Vector,
  u: Vector,
  v: Vector,
  w: Vector,
  x: F64,
  y: F64,
  z: F64,
  limit: F64,
) {
  require 1e-20 <= limit <= 1e21, x.abs() <= limit, y.abs() <= limit, z.abs() <= limit
  require is_within(axis, 1.1), is_within(u, 1.1), is_within(v, 1.1), is_within(w, 1.1)

  spec moved = axis.dot(Vector.zero() + u * x + v * y + w * z)

  claim if picks(axis, u, v, w) { (moved - x).abs() <= 1e-12 * limit }
  claim if picks(axis, v, w, u) { (moved - y).abs() <= 1e-12 * limit }
  claim if picks(axis, w, u, v) { (moved - z).abs() <= 1e-12 * limit }
}

spec fn picks(axis: Vector, own: Vector, second: Vector, third: Vector) -> Bool {
  is_within(axis, 1.1)
    and (axis.dot(own) - 1.0).abs() <= 1e-13
    and axis.dot(second).abs() <= 1e-13
    and axis.dot(third).abs() <= 1e-13
}

proof fn origin_moves(
  point: Vector,
  origin: Vector,
  axis: Vector,
  offset: Vector,
  level: F64,
  reach: F64,
) {
  require 1e-20 <= reach <= 1e20,
    is_within(point, reach),
    is_within(origin, reach),
    is_within(axis, 1.1)
  require is_within(offset, 27.0 * reach),
    level.abs() <= 8.0 * reach,
    (axis.dot(offset) - level).abs() <= 1e-11 * reach

  spec seen = height(point, origin + offset, axis)

  claim seen.abs() <= 200.0 * reach
  claim (seen - (height(point, origin, axis) - level)).abs() <= 2e-11 * reach

  prove (seen - (height(point, origin, axis) - axis.dot(offset))).abs() <= 3e-12 * reach
  height_is_near(point, origin, axis, reach)
  prove seen.abs() <= 200.0 * reach and axis.dot(offset).abs() <= 200.0 * reach
  errors_add(seen, height(point, origin, axis), axis.dot(offset), level, reach)
}

proof fn errors_add(seen: F64, stored: F64, moved: F64, level: F64, reach: F64) {
  require 1e-20 <= reach <= 1e20, seen.abs() <= 200.0 * reach, stored.abs() <= 7.0 * reach
  require moved.abs() <= 200.0 * reach, level.abs() <= 8.0 * reach
  require (seen - (stored - moved)).abs() <= 3e-12 * reach, (moved - level).abs() <= 1e-11 * reach

  claim (seen - (stored - level)).abs() <= 2e-11 * reach
}
