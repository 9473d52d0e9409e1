// Why a capsule's radius is a number, and ignores repeats.

part of capsule

pub proof fn ignores_repeats(points: [Vector], others: [Vector], start: Vector, end: Vector) {
  require points.size > 0, others.size > 0, have_same_positions(points, others)
  require every point in points { is_within(point, 1e100) }
  require every point in others { is_within(point, 1e100) }
  require is_within(start, max_end), is_within(end, max_end)

  claim identical(around(points, start, end), around(others, start, end))

  prove every a in points {
    every b in others {
      if a == b { distance(a, start, end) == distance(b, start, end) }
    }
  } by {
    distance_ignores_zeros(a, b, start, end)
  }
}

proof fn distance_ignores_zeros(a: Vector, b: Vector, start: Vector, end: Vector) {
  require a == b, is_within(a, 1e100), is_within(start, max_end), is_within(end, max_end)

  claim distance(a, start, end) == distance(b, start, end)

  span = end - start
  ((fraction, outward), (other_fraction, other_outward)) =
    (nearest(a, start, end), nearest(b, start, end))
  distance_is_a_number(a, start, end)
  distance_is_a_number(b, start, end)
  ranges.of_offset(a, start, max_end, 1e105)
  ranges.of_offset(end, start, max_end, 1e105)
  zeros.in_offset(a, b, start, start)
  zeros.in_dot(a - start, b - start, span, span)
  prove identical(fraction, other_fraction)
  zeros.in_offset(a - start, b - start, span * fraction, span * fraction)
  zeros.in_dot(outward, other_outward, outward, other_outward)
}

proof fn distance_is_a_number(point: Vector, start: Vector, end: Vector) {
  require is_within(point, 1e100), is_within(start, max_end), is_within(end, max_end)

  claim distance(point, start, end) >= 0.0 and is_within(nearest(point, start, end).1, 1e110)

  (offset, span) = (point - start, end - start)
  ranges.of_offset(point, start, max_end, 1e105)
  ranges.of_offset(end, start, max_end, 1e105)
  ranges.of_dot(offset, span)
  ranges.of_dot(span, span)

  (fraction, outward) = nearest(point, start, end)
  ranges.of_fraction(offset.dot(span), span.length_squared())
  prove 0.0 <= fraction <= 1.0
  ranges.of_share(span.x, fraction)
  ranges.of_share(span.y, fraction)
  ranges.of_share(span.z, fraction)
  ranges.of_offset(offset, span * fraction, 1e105, 1e110)
  ranges.of_dot(outward, outward)
  prove outward.x * outward.x >= 0.0
    and outward.y * outward.y >= 0.0
    and outward.z * outward.z >= 0.0
  prove 0.0 <= outward.length_squared() <= 1e223
}
