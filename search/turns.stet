// Makes a box smaller by turning it.

import arrays
import ../shapes/cuboid
import ../shapes/frame { Frame, Vector }
import ./descent { Slope }

// A start usually lies on a crease, where its gradient misleads. So the walk begins a little way
// off, in a direction that no symmetry of the points is likely to share.
const nudge = [0.0031, -0.0047, 0.0023]

// Returns a frame whose box takes no more room than the start's.
pub fn refine(start: Frame, points: [Vector], rounding: F64) -> Frame {
  next = descend(start, points, rounding)
  if room(next, points, rounding) < room(start, points, rounding) { next } else { start }
}

pub fn room(axes: Frame, points: [Vector], rounding: F64) -> F64 {
  cuboid.room(frame.lengths(frame.spans(axes, points)), rounding)
}

// How freely a box can turn about one of its axes, from 0 to 1. A plank grows quickly if it's
// turned so as to mix a long side with a thin one. A side with no length can only grow, so it's
// left alone.
fn freedom(sides: [F64; 3], axis: Int, rounding: F64) -> F64 {
  (a, b) = (sides[(axis + 1) % 3], sides[(axis + 2) % 3])
  if min(a, b) <= rounding { 0.0 } else { min(a, b) / max(a, b) }
}

fn descend(start: Frame, points: [Vector], rounding: F64) -> Frame {
  sides = frame.lengths(frame.spans(start, points))
  start_room = cuboid.room(sides, rounding)
  pivots: [Vector; 3] = arrays.filled_by(i => start[i] * freedom(sides, i, rounding))
  best = descent.minimize(nudge, 0.01, amounts => {
    turn = mix(pivots, amounts)
    (turned_room, gradient) = room_and_gradient(start, turn, points, rounding)
    value = turned_room / start_room
    Slope { value, gradient: arrays.map(pivots, pivot => pivot.dot(gradient) * value) }
  })

  [first, second, _] = frame.turned(start, mix(pivots, best))
  frame.along(first, second)
}

fn mix(pivots: [Vector; 3], amounts: [F64; 3]) -> Vector {
  pivots[0] * amounts[0] + pivots[1] * amounts[1] + pivots[2] * amounts[2]
}

// Returns the room that the turned box takes, and the gradient of its logarithm as `turn` changes.
fn room_and_gradient(start: Frame, turn: Vector, points: [Vector], rounding: F64) -> (F64, Vector) {
  axes = frame.turned(start, turn)
  spans = frame.spans(axes, points)
  var torque = Vector.zero()
  for i, span in spans {
    if span.length > rounding {
      torque += axes[i].cross(span.highest - span.lowest) / span.length
    }
  }

  gradient = (torque + torque.cross(turn)) * (2.0 / (1.0 + turn.length_squared()))
  (cuboid.room(frame.lengths(spans), rounding), gradient)
}
