// Searches for the orientation that gives the smallest box.

import ../shapes/frame { Frame }
import ./cloud { Cloud }
import ./extremes
import ./sampling
import ./spread
import ./turns

// No cloud is known whose proposal is turned down, and boxes.tests looks for one.
pub fn best_frame(cloud: Cloud) -> Frame {
  claim frame.is_square(result)

  frame.square_or_upright(propose(cloud))
}

fn propose(cloud: Cloud) -> Frame {
  (points, rounding) = (cloud.offsets, cloud.rounding)
  starts = flattest(extremes.frames(points) + [spread.principal_axes(points), frame.upright], cloud)
  best = sampling.best_of(
    starts,
    refine: (axes, sample) => turns.refine(axes, sample, rounding),
    room: (axes, sample) => turns.room(axes, sample, rounding),
    supports: axes => frame.spans(axes, points).flat_map(span => [span.lowest, span.highest]),
  )

  frame.nearest_upright(best)
}

// Keeps the frames whose boxes have the fewest sides of any length. If the points are flat or
// straight, the search then stays in their plane or on their line, and its box shows as much.
fn flattest(frames: [Frame], cloud: Cloud) -> List<Frame> {
  claim if not frames.is_empty() { not result.is_empty() }

  counts =
    frames.map(axes => frame.spans(axes, cloud.offsets).count(s => s.length > cloud.rounding))
  fewest = counts.min()
  var kept = List<Frame>()
  for i, axes in frames {
    invariant not kept.is_empty() or every done in 0..i { counts[done] != fewest }

    if counts[i] == fewest { kept.push(axes) }
  }

  kept
}
