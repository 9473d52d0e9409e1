// Says which points are near enough to be linked.

import ../shapes/frame { Vector }

// This is 2^600. Multiplying by a power of two loses no digits.
const magnification = 4.149515568880993e180

// Distances are compared by their squares. A very short gap's square would be lost, so then every
// length is magnified first.
pub type Gap { length: F64, scale: F64 }

pub fn Gap.new(length: F64) -> Gap {
  Gap { length, scale: if length < 1e-100 { magnification } else { 1.0 } }
}

// Whether the points are no farther apart than the gap.
pub fn Gap.links(self, a: Vector, b: Vector) -> Bool { @covers((a - b).abs()) }

fn Gap.covers(self, offset: Vector) -> Bool {
  (offset * @scale).length_squared() <= (@length * @scale) * (@length * @scale)
}

// The lowest and the highest corner of an upright box.
pub data Bounds { low: Vector, high: Vector }

pub fn Bounds.width(self) -> F64 { (@high - @low).max_abs_component() }

// Whether the boxes are too far apart for any link between them. This rounds just as `links` does,
// so it needs no margin.
pub fn Gap.separates(self, a: Bounds, b: Bounds) -> Bool {
  not @covers((a.low - b.high).max(b.low - a.high).max(Vector.zero()))
}
