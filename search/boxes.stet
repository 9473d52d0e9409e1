// Searches for the orientation that gives the smallest box.

import ../shapes/cuboid
import ../shapes/frame { Frame }
import ./cloud { Cloud }
import ./extremes
import ./spread

pub fn best_frame(cloud: Cloud) -> Frame {
  points = cloud.offsets
  starts = extremes.frames(points) + [spread.principal_axes(points), frame.upright]
  best = starts.min_by(start => cuboid.room(frame.sides(start, points), cloud.rounding))
  frame.nearest_upright(best else panic("there's always a start"))
}
