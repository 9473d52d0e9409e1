// Searches for the orientation that gives the smallest box.

import ../shapes/frame { Frame }
import ./cloud { Cloud }
import ./spread

pub fn best_frame(cloud: Cloud) -> Frame {
  frame.nearest_upright(spread.principal_axes(cloud.offsets))
}
