// Why rounding never makes a gap's short cuts disagree with `links`.

part of gap

pub proof fn links_both_ways(gap: Gap, a: Vector, b: Vector) {
  require is_within(a, 1e100), is_within(b, 1e100), gap.links(a, b)

  claim gap.links(b, a)

  difference_is_a_length(a.x, b.x)
  difference_is_a_length(a.y, b.y)
  difference_is_a_length(a.z, b.z)
  covers_shorter(gap, differences(b, a), differences(a, b))
}

pub proof fn far_boxes_have_no_links(gap: Gap, these: Bounds, those: Bounds, a: Vector, b: Vector) {
  require these.holds(a), those.holds(b), gap.separates(these, those)

  claim not gap.links(a, b)

  space_is_shorter(these.low.x, a.x, these.high.x, those.low.x, b.x, those.high.x)
  space_is_shorter(these.low.y, a.y, these.high.y, those.low.y, b.y, those.high.y)
  space_is_shorter(these.low.z, a.z, these.high.z, those.low.z, b.z, those.high.z)
  covers_shorter(gap, space_between(these, those), differences(a, b))
}

proof fn difference_is_a_length(a: F64, b: F64) {
  require a.abs() <= 1e100, b.abs() <= 1e100

  claim 0.0 <= max(b, a) - min(b, a) <= max(a, b) - min(a, b) <= 1e101

  (low, high) = (min(a, b), max(a, b))
  prove high - low <= 1e100 - low <= 1e100 - -1e100
  prove max(b, a) - min(b, a) <= high - min(b, a) <= high - low
}

proof fn space_is_shorter(a_low: F64, a: F64, a_high: F64, b_low: F64, b: F64, b_high: F64) {
  require -1e100 <= a_low <= a <= a_high <= 1e100, -1e100 <= b_low <= b <= b_high <= 1e100

  claim 0.0 <= max(max(a_low - b_high, b_low - a_high), 0.0) <= max(a, b) - min(a, b) <= 1e101

  (low, high) = (min(a, b), max(a, b))
  difference_is_a_length(a, b)
  prove a_low - b_high <= high - b_high <= high - low
  prove b_low - a_high <= high - a_high <= high - low
}

proof fn covers_shorter(gap: Gap, short: Vector, long: Vector) {
  require 0.0 <= short.x <= long.x <= 1e101
  require 0.0 <= short.y <= long.y <= 1e101
  require 0.0 <= short.z <= long.z <= 1e101

  claim if gap.covers(long) { gap.covers(short) }

  (a, b) = (short * gap.scale, long * gap.scale)
  squares_keep_order(short.x, long.x, gap.scale)
  squares_keep_order(short.y, long.y, gap.scale)
  squares_keep_order(short.z, long.z, gap.scale)
  sums_keep_order(a.x * a.x, b.x * b.x, a.y * a.y, b.y * b.y)

  // The third square is added to the first two.
  sums_keep_order(a.x * a.x + a.y * a.y, b.x * b.x + b.y * b.y, a.z * a.z, b.z * b.z)
}

proof fn squares_keep_order(short: F64, long: F64, scale: F64) {
  require 0.0 <= short <= long <= 1e101, 1e-200 <= scale <= 1e200

  spec a = short * scale
  spec b = long * scale

  claim 0.0 <= a * a <= b * b

  prove 0.0 <= a <= b <= 1e101 * scale <= 1e101 * 1e200
  prove a * a <= a * b <= b * b
}

proof fn sums_keep_order(a: F64, b: F64, c: F64, d: F64) {
  require 0.0 <= a <= b, 0.0 <= c <= d

  claim 0.0 <= a + c <= b + d

  if b.is_finite() and d.is_finite() { prove a + c <= b + c <= b + d }
}

// No link from behind the slab's front reaches past its back.
proof fn link_stops_short(
  gap: Gap,
  origin: Vector,
  step: Vector,
  a: Vector,
  b: Vector,
  front: F64,
) {
  require gap.can_measure(origin, step), is_within(a, 1e100), is_within(b, 1e100), gap.links(a, b)
  require is_within(gap.offset(origin, a), 2.0), step.dot(gap.offset(origin, a)) <= front <= 13.0

  claim step.dot(gap.offset(origin, b)) <= front + gap.longest_advance(step)

  lengths = differences(a, b) * gap.scale
  short_link_has_short_sides(lengths, gap.reach)
  offsets_add_up(origin.x, a.x, b.x, gap.scale)
  offsets_add_up(origin.y, a.y, b.y, gap.scale)
  offsets_add_up(origin.z, a.z, b.z, gap.scale)
  link = Vector {
    x: signed(lengths.x, a.x, b.x),
    y: signed(lengths.y, a.y, b.y),
    z: signed(lengths.z, a.z, b.z),
  }

  advance_is_limited(step, link, lengths)
  levels_add_up(step, gap.offset(origin, a), link, gap.offset(origin, b))
  slack_is_enough(
    step.dot(gap.offset(origin, a)),
    step.dot(link),
    step.dot(gap.offset(origin, b)),
    front,
    (step.length_squared(), lengths.length_squared(), gap.reach * gap.reach),
  )
}

spec fn signed(length: F64, from: F64, to: F64) -> F64 {
  if to < from { -length } else { length }
}

proof fn short_link_has_short_sides(lengths: Vector, reach: F64) {
  require 0.0 <= reach <= 1.0, lengths.length_squared() <= reach * reach

  claim reach * reach <= 1.0
  claim is_within(lengths, 2.0)
}

proof fn offsets_add_up(origin: F64, a: F64, b: F64, scale: F64) {
  spec length = (max(a, b) - min(a, b)) * scale

  require 1e-20 <= scale <= 1e20, origin.abs() <= 1e24, a.abs() <= 1e100, b.abs() <= 1e100
  require ((a - origin) * scale).abs() <= 2.0, length.abs() <= 2.0

  claim ((b - origin) * scale - (a - origin) * scale - signed(length, a, b)).abs() <= 2e-13
  claim ((b - origin) * scale).abs() <= 5.0

  (low, high) = (min(a, b), max(a, b))
  unscaled_is_limited(a - origin, scale)
  unscaled_is_limited(high - low, scale)
  neighbor_is_limited(origin, a, b)
  link = signed(high - low, a, b)
  differences_add_up(origin, a, b)
  scaling_keeps_sum(a - origin, link, b - origin, scale)
  prove (link * scale - signed(length, a, b)).abs() <= 1e-14 by { cases b < a }
}

proof fn unscaled_is_limited(length: F64, scale: F64) {
  require 1e-20 <= scale <= 1e20, (length * scale).abs() <= 2.0

  claim length.abs() <= 1e21
}

proof fn neighbor_is_limited(origin: F64, a: F64, b: F64) {
  require origin.abs() <= 1e24, a.abs() <= 1e100, b.abs() <= 1e100
  require (a - origin).abs() <= 1e21, max(a, b) - min(a, b) <= 1e21

  claim a.abs() <= 1e25 and b.abs() <= 1e25
}

spec fn is_near_sum(first: F64, second: F64, sum: F64) -> Bool {
  (sum - first - second).abs() <= 1e-14 * (first.abs() + second.abs()) + 1e-40
}

proof fn differences_add_up(origin: F64, a: F64, b: F64) {
  require origin.abs() <= 1e25, a.abs() <= 1e25, b.abs() <= 1e25

  claim is_near_sum(a - origin, signed(max(a, b) - min(a, b), a, b), b - origin) by {
    cases a - origin >= 0.0
    cases b < a
    cases b - origin >= 0.0
  }
}

proof fn scaling_keeps_sum(first: F64, second: F64, sum: F64, scale: F64) {
  require 1e-20 <= scale <= 1e20, first.abs() <= 1e26, second.abs() <= 1e26, sum.abs() <= 1e26
  require (first * scale).abs() <= 2.0,
    (second * scale).abs() <= 2.1,
    is_near_sum(first, second, sum)

  claim (sum * scale - first * scale - second * scale).abs() <= 1e-13
      and (sum * scale).abs() <= 5.0 by {
    cases first >= 0.0
    cases second >= 0.0
    cases sum >= 0.0
  }
}

proof fn advance_is_limited(step: Vector, link: Vector, lengths: Vector) {
  require is_within(step, 2.0), is_within(lengths, 2.0), link.abs() == lengths.abs()

  claim 2.0 * step.dot(link) <= step.length_squared() + lengths.length_squared() + 1e-12
  claim 0.0 <= step.length_squared() <= 13.0 and 0.0 <= lengths.length_squared()

  rest = link - step
  prove is_within(link, 2.0)
  prove rest.x * rest.x >= 0.0 and rest.y * rest.y >= 0.0 and rest.z * rest.z >= 0.0
  prove link.x * link.x <= lengths.x * lengths.x + 1e-14
  prove link.y * link.y <= lengths.y * lengths.y + 1e-14
  prove link.z * link.z <= lengths.z * lengths.z + 1e-14
}

proof fn levels_add_up(step: Vector, first: Vector, link: Vector, sum: Vector) {
  require is_within(step, 2.0), is_within(first, 2.0), is_within(link, 2.0), is_within(sum, 5.0)
  require is_within(sum - first - link, 2e-13)

  claim step.dot(sum) <= step.dot(first) + step.dot(link) + 3e-12
  claim step.dot(first).abs() <= 13.0 and step.dot(link).abs() <= 13.0
}

proof fn slack_is_enough(level: F64, advance: F64, end: F64, front: F64, squares: (F64, F64, F64)) {
  require -13.0 <= level <= front <= 13.0, advance.abs() <= 13.0, end <= level + advance + 3e-12
  require 0.0 <= squares.0 <= 13.0, 0.0 <= squares.1 <= squares.2 <= 1.0
  require 2.0 * advance <= squares.0 + squares.1 + 1e-12

  claim end <= front + ((squares.0 + squares.2) / 2.0 + 1e-11)
}
