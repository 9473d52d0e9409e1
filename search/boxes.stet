// Searches for the orientation that gives the smallest box.

import ../shapes/frame { Frame }
import ./cloud { Cloud }
import ./extremes
import ./spread
import ./turns

pub fn best_frame(cloud: Cloud) -> Frame {
  (points, rounding) = (cloud.offsets, cloud.rounding)
  starts = flattest(extremes.frames(points) + [spread.principal_axes(points), frame.upright], cloud)
  refined = starts.map(start => turns.refine(start, points, rounding))
  best = refined.min_by(axes => turns.room(axes, points, rounding))
  frame.nearest_upright(best else panic("there's always a start"))
}

// Keeps the frames whose boxes have the fewest sides of any length. If the points are flat or
// straight, the search then stays in their plane or on their line, and its box shows as much.
fn flattest(frames: [Frame], cloud: Cloud) -> List<Frame> {
  counts =
    frames.map(axes => frame.spans(axes, cloud.offsets).count(s => s.length > cloud.rounding))
  fewest = counts.min()
  var kept = List<Frame>()
  for i, axes in frames {
    if counts[i] == fewest { kept.push(axes) }
  }

  kept
}
