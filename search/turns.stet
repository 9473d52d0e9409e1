// Makes a box smaller by turning it.

import vectors { Axis, vec2 }
import ../shapes/cuboid
import ../shapes/frame { Frame, Vector }
import ./descent { Slope }
import ./outline

// A start usually lies on a crease, where its gradient misleads. So the walk begins a little way
// off, in a direction that no symmetry of the points is likely to share.
const nudge = [0.0031, -0.0047, 0.0023]

const max_rounds = 4

// Returns a frame whose box takes no more room than the start's. Small turns find the bottom of the
// nearest dip, and a spin about each axis can then jump to a deeper one.
pub fn refine(start: Frame, points: [Vector], rounding: F64) -> Frame {
  require not points.is_empty()

  var best = start, least_room = room(start, points, rounding)
  for round in 0..max_rounds {
    room_before = least_room
    for axis in 0..3 {
      spun = spin(best, axis, points, rounding)
      spun_room = room(spun, points, rounding)
      if spun_room < least_room { (best, least_room) = (spun, spun_room) }
    }

    if round > 0 and least_room > room_before * (1.0 - 1e-9) { break }
    turned = descend(best, points, rounding)
    turned_room = room(turned, points, rounding)
    if turned_room < least_room { (best, least_room) = (turned, turned_room) }
  }

  best
}

// Returns the best of all the frames that share one axis with this one.
fn spin(axes: Frame, axis: Axis, points: [Vector], rounding: F64) -> Frame {
  require not points.is_empty()

  if freedom(frame.lengths(frame.spans(axes, points)), axis, rounding) == 0.0 { return axes }

  (u, v) = (axes[(axis + 1) % 3], axes[(axis + 2) % 3])
  direction = outline.best_direction(points.map(point => vec2(u.dot(point), v.dot(point))))

  // The two axes are squared afresh. One that's rounded short makes the box seem smaller, so the
  // search would keep it, and such errors would add up from spin to spin.
  [_, second, third] = frame.along(axes[axis], u * direction.x + v * direction.y)
  var spun = axes
  spun[(axis + 1) % 3] = second
  spun[(axis + 2) % 3] = third
  spun
}

pub fn room(axes: Frame, points: [Vector], rounding: F64) -> F64 {
  require not points.is_empty()

  cuboid.room(frame.lengths(frame.spans(axes, points)), rounding)
}

// How freely a box can turn about one of its axes, from 0 to 1. A plank grows quickly if it's
// turned so as to mix a long side with a thin one. A side with no length can only grow, so it's
// left alone.
fn freedom(sides: [F64; 3], axis: Axis, rounding: F64) -> F64 {
  (a, b) = (sides[(axis + 1) % 3], sides[(axis + 2) % 3])
  if min(a, b) <= rounding { 0.0 } else { min(a, b) / max(a, b) }
}

fn descend(start: Frame, points: [Vector], rounding: F64) -> Frame {
  require not points.is_empty()

  sides = frame.lengths(frame.spans(start, points))
  start_room = cuboid.room(sides, rounding)
  pivots = frame.per_axis(i => start[i] * freedom(sides, i, rounding))
  best = descent.minimize(nudge, 0.01, amounts => {
    turn = mix(pivots, amounts)
    (turned_room, gradient) = room_and_gradient(start, turn, points, rounding)
    value = turned_room / start_room
    Slope { value, gradient: frame.per_axis(i => pivots[i].dot(gradient) * value) }
  })

  [first, second, _] = frame.turned(start, mix(pivots, best))
  frame.along(first, second)
}

fn mix(pivots: [Vector; 3], amounts: [F64; 3]) -> Vector {
  pivots[0] * amounts[0] + pivots[1] * amounts[1] + pivots[2] * amounts[2]
}

// Returns the room that the turned box takes, and the gradient of its logarithm as `turn` changes.
fn room_and_gradient(start: Frame, turn: Vector, points: [Vector], rounding: F64) -> (F64, Vector) {
  require not points.is_empty()

  axes = frame.turned(start, turn)
  spans = frame.spans(axes, points)
  var torque = Vector.zero()
  for i, span in spans {
    if span.length > rounding {
      torque += axes[i].cross(span.highest - span.lowest) / span.length
    }
  }

  gradient = (torque + torque.cross(turn)) * (2.0 / (1.0 + turn.length_squared()))
  (cuboid.room(frame.lengths(spans), rounding), gradient)
}
