// Runs a search on a small sample of the points, since only the outermost ones affect a wrapper.
//
// A wrapper that's been refined on the sample is tried on all of the points. Any that stick out of
// it join the sample, and it's refined again. So the whole cloud is only read once for each round,
// and not for each of the thousands of turns.

import ../shapes/frame { Vector }

// A cloud that's nearly a ball offers another gap between its points in every round, for less and
// less gain. The best wrapper so far still holds every point, so it's safe to stop.
const max_rounds = 40

// How many of the refined starts stay in the running.
const max_contenders = 6

// Volumes that are this close, as a share of their size, count as the same.
const resolution = 1e-10

// The room is for the sample as it was, when it had `sample_size` points.
type Contender<Shape: Plain> { shape: Shape, room: F64, sample_size: Int }

// Returns the best shape that refining the starts leads to.
// - `refine` improves a shape for some points.
// - `room` is the room that a shape takes when it's grown to hold some points.
// - `supports` picks a few of all the points, for which the shape takes as much room as for all.
pub inline fn best_of<Shape: Plain>(
  starts: [Shape],
  refine: fn(Shape, [Vector]) -> Shape,
  room: fn(Shape, [Vector]) -> F64,
  supports: fn(Shape) -> List<Vector>,
) -> Shape {
  require not starts.is_empty()

  var sample = List<Vector>(), best = starts[0], least_room = F64.infinity()
  for start in starts {
    outermost = supports(start)
    for point in outermost { sample.push_unique(point) }
    if room(start, outermost) < least_room { (best, least_room) = (start, room(start, outermost)) }
  }

  var contenders = starts.map(start => contend(start, sample, refine, room))
  contenders.sort_by(contender => contender.room)
  contenders = leading(contenders)

  for _ in 0..max_rounds {
    // More points can only make a wrapper larger, so one that's behind needn't be updated yet.
    for _ in 0..contenders.size {
      if contenders[0].sample_size == sample.size { break }
      contenders[0] = contend(contenders[0].shape, sample, refine, room)
      contenders.sort_by(contender => contender.room)
    }

    leader = contenders[0]
    outermost = supports(leader.shape)
    true_room = room(leader.shape, outermost)
    if true_room < least_room { (best, least_room) = (leader.shape, true_room) }
    if least_room <= leader.room * (1.0 + resolution) { break }
    for point in outermost { sample.push_unique(point) }
  }

  best
}

inline fn contend<Shape: Plain>(
  start: Shape,
  sample: [Vector],
  refine: fn(Shape, [Vector]) -> Shape,
  room: fn(Shape, [Vector]) -> F64,
) -> Contender<Shape> {
  shape = refine(start, sample)
  Contender { shape, room: room(shape, sample), sample_size: sample.size }
}

// Keeps the first few. Starts that ended with the same room have most likely met, and count once.
fn leading<Shape: Plain>(ranked: [Contender<Shape>]) -> List<Contender<Shape>> {
  var kept = List<Contender<Shape>>()
  for contender in ranked {
    if kept.last() is some(last) and contender.room <= last.room * (1.0 + resolution) { continue }
    kept.push(contender)
    if kept.size == max_contenders { break }
  }

  kept
}
