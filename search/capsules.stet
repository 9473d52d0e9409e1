// Searches for the segment that gives the smallest capsule.
//
// Both ends move freely, and the radius is whatever it takes to hold the points. The thinnest
// capsule isn't always the smallest, since a fatter one can tuck a blunt shape's corners into its
// ends.

import math { pi }
import ../shapes/capsule { max_end }
import ../shapes/cuboid { Cuboid }
import ../shapes/frame { Vector }
import ../shapes/ranges { is_within }
import ./cloud { Cloud }
import ./descent { Slope }
import ./extremes
import ./sampling
import ./spread

// A walk that has stalled can often go on once it forgets what it has learned.
const max_walks = 3

// A symmetric start can be level without being lowest, so each walk begins a little way off.
const nudge = [0.0031, -0.0047, 0.0023, 0.0013, 0.0037, -0.0029]

// Its ends are measured from the cloud's origin.
data Segment { start: Vector, end: Vector }

// Returns the two ends. The box is the same points' fitted box.
//
// The search isn't proved to keep its ends near enough to measure from, so it only proposes. No
// cloud is known whose proposal is turned down, and capsules.tests looks for one.
pub fn best_ends(cloud: Cloud, box: Cuboid) -> (Vector, Vector) {
  proved require is_within(cloud.origin, 1e100)

  claim is_within(result.0, max_end) and is_within(result.1, max_end)

  (start, end) = propose(cloud, box)
  if is_within(start, max_end) and is_within(end, max_end) { return (start, end) }
  (cloud.origin, cloud.origin)
}

fn propose(cloud: Cloud, box: Cuboid) -> (Vector, Vector) {
  (points, rounding) = (cloud.offsets, cloud.rounding)
  best = sampling.best_of(
    starts(cloud, box),
    refine: (segment, sample) => refine(segment, sample, rounding),
    room: (segment, sample) => room(segment, sample, rounding),
    supports: segment => supports(segment, points),
  )

  (cloud.origin + best.start, cloud.origin + best.end)
}

// The first joins two extreme points, and is the answer if the points are straight. The others run
// through the middle of the box: along the greatest spread, the box's axes and its diagonals.
fn starts(cloud: Cloud, box: Cuboid) -> List<Segment> {
  (start, end) = extremes.far_pair(cloud.offsets)
  between_extremes = Segment { start, end }
  if radius(between_extremes, cloud.offsets) <= cloud.rounding { return [between_extremes] }

  [u, v, w] = frame.per_axis(i => box.axes()[i] * box.size()[i])
  greatest_spread = spread.principal_axes(cloud.offsets)[0] * box.dimensions()[0]
  middle = box.center() - cloud.origin
  spans = [greatest_spread, u, v, w, u + v + w, u + v - w, u - v + w, u - v - w]
  [between_extremes]
    + spans.map(span => Segment { start: middle - span * 0.3, end: middle + span * 0.3 })
}

fn refine(start: Segment, points: [Vector], rounding: F64) -> Segment {
  require not points.is_empty()

  var best = start
  for _ in 0..max_walks {
    if radius(best, points) <= rounding { break }
    next = descend(best, points, rounding)
    share = room(next, points, rounding) / room(best, points, rounding)
    if share < 1.0 { best = next }
    if share > 1.0 - 1e-9 { break }
  }

  best
}

// The ends move in units of the radius, which is the scale on which the volume changes.
fn descend(start: Segment, points: [Vector], rounding: F64) -> Segment {
  require not points.is_empty()

  (unit, start_room) = (radius(start, points), room(start, points, rounding))
  best = descent.minimize(nudge, 0.02, amounts => {
    segment = start.moved(amounts, unit)
    (fraction, outward) = farthest_out(segment, points)
    span = segment.end - segment.start
    (length, reach) = (span.length(), max(outward.length(), rounding))

    // These are how the volume grows as the segment stretches, and as it draws near that point.
    stretching = span.normalize_or_zero() * (pi * reach * reach)
    nearing = outward.normalize_or_zero() * (-2.0 * pi * reach * (length + 2.0 * reach))
    at_start = (nearing * (1.0 - fraction) - stretching) * (unit / start_room)
    at_end = (nearing * fraction + stretching) * (unit / start_room)
    Slope {
      value: capsule.volume_of(length, reach) / start_room,
      gradient: [at_start.x, at_start.y, at_start.z, at_end.x, at_end.y, at_end.z],
    }
  })

  start.moved(best, unit)
}

fn Segment.moved(self, amounts: [F64; 6], unit: F64) -> Segment {
  Segment {
    start: @start + Vector { x: amounts[0], y: amounts[1], z: amounts[2] } * unit,
    end: @end + Vector { x: amounts[3], y: amounts[4], z: amounts[5] } * unit,
  }
}

// A radius under the rounding counts as that much, as a box's side does.
fn room(segment: Segment, points: [Vector], rounding: F64) -> F64 {
  require not points.is_empty()

  capsule.volume_of((segment.end - segment.start).length(), max(radius(segment, points), rounding))
}

fn radius(segment: Segment, points: [Vector]) -> F64 {
  require not points.is_empty()

  farthest_out(segment, points).1.length()
}

// Returns what `capsule.nearest` does, for the point that's farthest from the segment.
fn farthest_out(segment: Segment, points: [Vector]) -> (F64, Vector) {
  require not points.is_empty()

  (start, end) = (segment.start, segment.end)
  point = extremes.farthest(points, p => capsule.nearest(p, start, end).1.length_squared())
  capsule.nearest(point, start, end)
}

// Returns the farthest point in each of 16 regions: four around the segment, by four along it. The
// farthest of all would do, but the sample would then take many more rounds to fill.
fn supports(segment: Segment, points: [Vector]) -> List<Vector> {
  require not points.is_empty()

  claim not result.is_empty()

  [_, side, up] = frame.along(segment.end - segment.start, Vector.zero())
  var farthest: [Vector?; 16] = [none; 16], reaches = [0.0; 16]
  for index, point in points {
    invariant index == 0 or any found in farthest { found is not none }

    (fraction, outward) = capsule.nearest(point, segment.start, segment.end)
    band = Int(fraction > 0.0) + Int(fraction > 0.5) + Int(fraction >= 1.0)
    region = band * 4 + Int(side.dot(outward) > 0.0) * 2 + Int(up.dot(outward) > 0.0)
    reach = outward.length_squared()
    if farthest[region] is none or reach > reaches[region] {
      (farthest[region], reaches[region]) = (some(point), reach)
    }
  }

  farthest.filter_map(point => point)
}
