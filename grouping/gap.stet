// Says which points are near enough to be linked.

import ../shapes/frame { Vector }
import ../shapes/ranges { is_within }

part proofs/rounding

// Distances are compared by their squares, which could be lost for a very short or long gap. So
// lengths are first multiplied by `scale`, a power of two that loses no digits. The gap itself
// becomes `reach`, which is from a half to 1 for all but the most extreme.
pub type Gap { scale: F64, reach: F64 }
  claim 1e-200 <= @scale <= 1e200

pub fn Gap.new(length: F64) -> Gap {
  (_, exponent) = length.frexp()
  scale = (1.0).ldexp(-exponent.clamp(-600, 600))
  Gap { scale, reach: length * scale }
}

// Whether the points are no farther apart than the gap.
pub fn Gap.links(self, a: Vector, b: Vector) -> Bool { @covers(differences(a, b)) }

fn differences(a: Vector, b: Vector) -> Vector { a.max(b) - a.min(b) }

fn Gap.covers(self, offset: Vector) -> Bool {
  (offset * @scale).length_squared() <= @reach * @reach
}

// The lowest and the highest corner of an upright box.
pub data Bounds { low: Vector, high: Vector }

pub fn Bounds.center(self) -> Vector { @low.mix(@high, 0.5) }

pub fn Bounds.width(self) -> F64 { (@high - @low).max_abs_component() }

pub spec fn Bounds.holds(self, point: Vector) -> Bool {
  -1e100 <= @low.x <= point.x <= @high.x <= 1e100
    and -1e100 <= @low.y <= point.y <= @high.y <= 1e100
    and -1e100 <= @low.z <= point.z <= @high.z <= 1e100
}

// Whether the boxes are too far apart for any link between them. This rounds just as `links` does,
// so it needs no margin.
pub fn Gap.separates(self, a: Bounds, b: Bounds) -> Bool { not @covers(space_between(a, b)) }

fn space_between(a: Bounds, b: Bounds) -> Vector {
  (a.low - b.high).max(b.low - a.high).max(Vector.zero())
}

// A position, and its index in the whole scan.
pub type Spot { pub readonly position: Vector, pub readonly index: Int }
  claim is_within(@position, 1e100)

pub fn Spot.new(position: Vector, index: Int) -> Spot {
  proved require is_within(position, 1e100)

  Spot { position, index }
}

// Whether there's an empty slab between the two lists that faces this way, and is thicker than the
// gap. It's only a short cut, so it says no wherever rounding could leave a doubt.
pub fn Gap.fits_between(self, these: [Spot], those: [Spot], toward: Vector) -> Bool {
  require not these.is_empty()

  claim if result {
    every a in these {
      every b in those { not @links(a.position, b.position) }
    }
  }

  origin = these[0].position
  step = toward.normalize_or_zero() * @reach
  if not @can_measure(origin, step) { return false }

  var front = 0.0
  for at, spot in these {
    invariant 0.0 <= front <= 13.0
    invariant every done in these[..at] {
      is_within(@offset(origin, done.position), 2.0)
        and step.dot(@offset(origin, done.position)) <= front
    }

    offset = @offset(origin, spot.position)
    if not is_within(offset, 2.0) { return false }
    if step.dot(offset) > front { front = step.dot(offset) }
  }

  back = front + @longest_advance(step)
  prove every a in these {
    every b in those {
      if @links(a.position, b.position) { step.dot(@offset(origin, b.position)) <= back }
    }
  } by {
    link_stops_short(self, origin, step, a.position, b.position, front)
  }

  those.all(spot => step.dot(@offset(origin, spot.position)) > back)
}

// These are the sizes for which the slack below is known to cover the rounding.
fn Gap.can_measure(self, origin: Vector, step: Vector) -> Bool {
  1e-20 <= @scale <= 1e20
    and 0.0 <= @reach <= 1.0
    and is_within(origin, 1e24)
    and is_within(step, 2.0)
}

fn Gap.offset(self, from: Vector, to: Vector) -> Vector { (to - from) * @scale }

// A link's dot product with the step is at most the mean of their squares.
fn Gap.longest_advance(self, step: Vector) -> F64 {
  (step.length_squared() + @reach * @reach) / 2.0 + 1e-11
}
