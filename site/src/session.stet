// What the player is doing now.
import ./rules/fill { Depth, Setup }
import ./rules/tilt { Bricks, Hour }

// This is how the next test fill will be set up.
pub var plan = Setup {}

pub fn plan_depth(depth: Depth) { @plan.depth = depth }

pub fn plan_bricks(bricks: Bricks) { @plan.tilt.bricks = bricks }

// Choosing a side of a flat pool would do nothing, so it also puts bricks there.
pub fn plan_side(side: Hour) {
  @plan.tilt.side = side
  if @plan.tilt.bricks == 0 { @plan.tilt.bricks = 2 }
}
