// Why a box's heights are finite, ignore repeats, and leave no gap at the points that it names.

part of cuboid

proof fn height_is_finite(point: Vector, origin: Vector, axis: Vector) {
  require is_within(point, 1e100), is_within(origin, 1e100), is_within(axis, 1.1)

  claim height(point, origin, axis).is_finite()

  ranges.of_offset(point, origin, 1e100, 1e110)
  ranges.of_dot(axis, point - origin)
}

pub proof fn ignores_repeats(points: [Vector], others: [Vector], origin: Vector, axes: Frame) {
  require points.size > 0, others.size > 0, have_same_positions(points, others)
  require every point in points { is_within(point, 1e100) }
  require every point in others { is_within(point, 1e100) }
  require is_within(origin, 1e100), frame.is_square(axes)

  spec box = around(points, origin, axes)
  spec other = around(others, origin, axes)

  claim box.coincides_with(other) and identical(box.size(), other.size())
  claim if identical(points, others.first_items(points.size)) { identical(box, other) }

  slab_ignores_repeats(points, others, origin, axes[0])
  slab_ignores_repeats(points, others, origin, axes[1])
  slab_ignores_repeats(points, others, origin, axes[2])
}

proof fn slab_ignores_repeats(points: [Vector], others: [Vector], origin: Vector, axis: Vector) {
  require points.size > 0, others.size > 0, have_same_positions(points, others)
  require every point in points { is_within(point, 1e100) }
  require every point in others { is_within(point, 1e100) }
  require is_within(origin, 1e100), is_within(axis, 1.1)

  spec slab = slab_around(points, origin, axis)
  spec other = slab_around(others, origin, axis)

  claim slab.low == other.low and slab.high == other.high
  claim identical(slab.high - slab.low, other.high - other.low)
  claim if identical(points, others.first_items(points.size)) { identical(slab, other) }

  heights_ignore_zeros(points, others, origin, axis)

  zeros.in_length(slab.low, slab.high, other.low, other.high)
}

pub proof fn equal_boxes_have_equal_sides(box: Cuboid, other: Cuboid) {
  claim every i in 0..3 {
    if box == other and box.size()[i] > 0.0 { identical(box.size()[i], other.size()[i]) }
  }

  prove every i in 0..3 {
    if box == other and box.size()[i] > 0.0 {
      box.size()[i] == other.slabs[i].high - box.slabs[i].low
    }
  }
}

pub proof fn named_points_have_no_clearance(box: Cuboid, points: [Vector]) {
  require box.rests_on(points), every point in points { box.contains(point) }

  claim box.dimensions()[2] >= 0.0
  claim every face in box.faces() {
    0 <= face.point < points.size
      and box.clearance(points[face.point]) <= 0.0
      and every earlier in 0..face.point { points[earlier] != points[face.point] }
  }

  prove every i in 0..3 {
    box.slabs[i].low.is_finite()
      and box.slabs[i].high.is_finite()
      and box.slabs[i].low <= box.slabs[i].high
  }

  prove every side in box.size() { side >= 0.0 }
  prove every i in 0..3 {
    box.clearance(points[box.slabs[i].lowest]) <= 0.0
      and box.clearance(points[box.slabs[i].highest]) <= 0.0
  } by {
    level_point_has_no_clearance(box, points[box.slabs[i].lowest], i)
    level_point_has_no_clearance(box, points[box.slabs[i].highest], i)
  }
}

proof fn level_point_has_no_clearance(box: Cuboid, point: Vector, i: Int) {
  require 0 <= i < 3, box.contains(point)
  require every slab in box.slabs { slab.low.is_finite() and slab.high.is_finite() }

  spec level = height(point, box.origin, box.slabs[i].axis)

  require level == box.slabs[i].low or level == box.slabs[i].high

  claim box.clearance(point) <= 0.0

  [a, b, c] = box.slabs
  gaps_have_signs(a.low, height(point, box.origin, a.axis), a.high)
  gaps_have_signs(b.low, height(point, box.origin, b.axis), b.high)
  gaps_have_signs(c.low, height(point, box.origin, c.axis), c.high)
}

proof fn gaps_have_signs(low: F64, level: F64, high: F64) {
  require low.is_finite(), high.is_finite(), low <= level <= high

  claim min(level - low, high - level) >= 0.0
  claim if level == low or level == high { min(level - low, high - level) <= 0.0 }
}

proof fn heights_ignore_zeros(points: [Vector], others: [Vector], origin: Vector, axis: Vector) {
  require every point in points { is_within(point, 1e100) }
  require is_within(origin, 1e100), is_within(axis, 1.1)

  claim every a in points {
    every b in others {
      if a == b { height(a, origin, axis) == height(b, origin, axis) }
    }
  } by {
    ranges.of_offset(a, origin, 1e100, 1e110)

    // The offsets are equal, and so their dot products are.
    zeros.in_offset(a, b, origin, origin)
    zeros.in_dot(axis, axis, a - origin, b - origin)
  }
}

pub proof fn renumbering_moves_no_face(
  box: Cuboid,
  other: Cuboid,
  indexes: [Int],
  points: [Vector],
) {
  require box.renumbers(other, indexes)

  claim every k in 0..6 { indexes.get(other.faces()[k].point) == box.faces()[k].point }
  claim every point in points {
    box.contains(point) == other.contains(point)
      and identical(box.clearance(point), other.clearance(point))
  }
}
