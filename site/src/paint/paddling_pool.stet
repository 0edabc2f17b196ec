// The pool on the roof, seen from 6 o'clock. Angles go clockwise from 12, as on a clock.
import math { pi, tau }
import ../rules/tilt { Hour, Tilt, brick_height }
import ../rules/wall { Spot, patch_reach_around, patch_reach_up, rim, steps_around }
import ./inks
import ./pen { Pen, Point, at }

const center = Point { x: 232.0, y: 258.0 }
const radius = 138.0
const foreshortening = 0.36
const units_per_mm = 0.19
const ring_colors = ["#ffffff", "#ff7a93", "#ffffff", "#ff7a93"]
const ring_height = F64(rim) / F64(ring_colors.size)

// The picture eases from one pose to the next. `lean` points at the bricks, and is as long as the
// lift, so that it passes smoothly through flat.
pub data Pose { lean: Point, level: F64 }

pub fn Pose.new(tilt: Tilt, level: Int) -> Pose {
  (angle, lift) = (hour_angle(tilt.side), F64(tilt.lift()))
  Pose { lean: at(lift * angle.sin(), lift * angle.cos()), level: F64(level) }
}

pub fn Pose.toward(self, goal: Pose, share: F64) -> Pose {
  Pose {
    lean: @lean.plus((goal.lean.x - @lean.x) * share, (goal.lean.y - @lean.y) * share),
    level: @level + (goal.level - @level) * share,
  }
}

fn hour_angle(hour: Int) -> F64 { F64(hour) * tau / 12.0 }

fn Pose.rise_at(self, angle: F64) -> F64 {
  (@lean.x.hypot(@lean.y) + @lean.x * angle.sin() + @lean.y * angle.cos()) / 2.0
}

fn above_roof(angle: F64, millimeters: F64, reach: F64 = radius) -> Point {
  center.plus(
    reach * angle.sin(),
    -reach * foreshortening * angle.cos() - millimeters * units_per_mm,
  )
}

fn Pose.on_wall(self, angle: F64, height: F64) -> Point {
  above_roof(angle, height + @rise_at(angle))
}

fn Pose.badge(self, hour: Hour) -> Point { @on_wall(hour_angle(hour), F64(rim) + 10.0) }

// Finds the hour on the rim that's nearest to a point, if the point is on or near the pool.
pub fn Pose.hour_near(self, point: Point) -> Hour? {
  hours: List<Hour> = List.filled_by(12, i => i + 1)
  hour = try hours.min_by(hour => @badge(hour).distance_to(point))
  if @badge(hour).distance_to(point) < 90.0 { hour } else { none }
}

fn angles(from: F64, to: F64) -> List<F64> {
  List.filled_by(61, i => from + (to - from) * F64(i) / 60.0)
}

// Water that's only planned is drawn paler, with a dashed edge.
pub fn draw(pen: Pen, pose: Pose, tilt: Tilt, patches: [Spot], is_planned: Bool, seconds: F64) {
  pen.oval(center.plus(10.0, 6.0), radius + 18.0, radius * foreshortening + 8.0, "#2a1f4044")
  draw_bricks(pen, tilt)
  pen.shape(angles(0.0, tau).map(angle => pose.on_wall(angle, 0.0)), "#cfe9ea")
  draw_rings(pen, pose, angles(-pi / 2.0, pi / 2.0))
  draw_patches(pen, pose, patches.filter(patch => not is_near_side(patch)))
  pen.faded(0.93, () => draw_water(pen, pose, is_planned))
  afloat = max(pose.level, (pose.rise_at(0.0) + pose.rise_at(pi)) / 2.0)
  drift =
    center.plus(34.0 * (seconds * 0.4).sin(), 1.5 * (seconds * 2.0).sin() - afloat * units_per_mm)
  pen.placed(drift, () => draw_duck(pen, seconds))

  // The near wall is see-through, so that the water shows behind it.
  near = angles(pi / 2.0, pi * 1.5)
  pen.faded(0.45, () => draw_rings(pen, pose, near))
  pen.line(angles(0.0, tau).map(angle => pose.on_wall(angle, F64(rim))), "#ff7a93", 9.0)
  pen.line(near.map(angle => pose.on_wall(angle, 0.0)), "#ffffff", 3.0)
  draw_patches(pen, pose, patches.filter(is_near_side))
  draw_hours(pen, pose, tilt)
}

fn bearing_angle(bearing: Int) -> F64 { F64(bearing) * tau / F64(steps_around) }

fn is_near_side(spot: Spot) -> Bool { bearing_angle(spot.bearing).cos() < 0.0 }

fn draw_patches(pen: Pen, pose: Pose, patches: [Spot]) {
  for patch in patches {
    outline = [(-1, -1), (1, -1), (1, 1), (-1, 1), (-1, -1)].map(((around, up)) => {
      angle = bearing_angle(patch.bearing + around * patch_reach_around)
      pose.on_wall(angle, F64(patch.height + up * patch_reach_up))
    })

    pen.shape(outline, inks.patch)
    pen.line(outline, inks.patch_edge, 1.2)
  }
}

// The puddle spreads evenly, so it says nothing about where the holes are.
pub fn draw_puddle(pen: Pen, seconds: F64) {
  for wave in 0..3 {
    spread = (seconds * 0.5 + F64(wave) / 3.0).floor_mod(1.0)
    reach = radius + 10.0 + 55.0 * spread
    pen.faded(
      0.6 * (1.0 - spread),
      () => pen.oval(center, reach, reach * foreshortening, "#6fd0f5"),
    )
  }
}

fn draw_bricks(pen: Pen, tilt: Tilt) {
  thickness = F64(brick_height) * units_per_mm
  for brick in 1..=tilt.bricks {
    top = above_roof(hour_angle(tilt.side), F64(brick * brick_height))
      .plus(F64(brick % 2) * 4.0 - 26.0, 2.0)
    pen.box(top.plus(0.0, -7.0), 48.0, 10.0, "#e08a63", radius: 2.0)
    pen.box(top, 48.0, thickness, "#6e2a1e", radius: 1.5)
    pen.box(top, 48.0, thickness - 1.5, "#b8492f", radius: 1.5)
  }
}

fn draw_rings(pen: Pen, pose: Pose, arc: [F64]) {
  thickness = ring_height * units_per_mm
  for ring, color in ring_colors {
    middle = arc.map(angle => pose.on_wall(angle, (F64(ring) + 0.5) * ring_height))
    pen.line(middle.map(point => point.plus(0.0, 1.5)), "#5a2d4a22", thickness)
    pen.line(middle, color, thickness)
    pen.line(middle[6..middle.size - 6].map(point => point.plus(0.0, -4.5)), "#ffffff99", 2.5)
  }
}

fn draw_water(pen: Pen, pose: Pose, is_planned: Bool) {
  reach = radius - 7.0
  near = angles(pi / 2.0, pi * 1.5)
  top = near.map(angle => above_roof(angle, max(pose.level, pose.rise_at(angle)), reach))
  bottom = near.reversed().map(angle => above_roof(angle, pose.rise_at(angle), reach))
  pen.shape(top + bottom, if is_planned { "#5db8e6" } else { "#0a8fdc" })

  // Leaving out the dry part of the wall closes the surface along its shore on the floor.
  wet = angles(0.0, tau).filter(angle => pose.rise_at(angle) <= pose.level)
  surface = wet.map(angle => above_roof(angle, pose.level, reach))
  pen.shape(surface, if is_planned { "#a5e4f7" } else { "#45c8f5" })
  if is_planned { pen.dashes(surface, "#064a75", 1.8) } else { pen.line(surface, "#d8f7ff", 1.8) }
}

fn draw_duck(pen: Pen, seconds: F64) {
  ripple = (seconds * 0.4).floor_mod(1.0)
  pen.faded(
    0.5 * (1.0 - ripple),
    () => pen.oval(at(0.0, 2.0), 18.0 + 30.0 * ripple, 6.0 + 10.0 * ripple, "#ffffff"),
  )
  pen.shape([at(-21.0, -17.0), at(-6.0, -10.0), at(-14.0, -2.0)], "#ffd426")
  pen.oval(at(0.0, -6.0), 17.0, 10.5, "#ffd426")
  pen.oval(at(-3.0, -6.0), 8.5, 5.0, "#f2b200")
  pen.oval(at(19.0, -18.0), 6.0, 2.8, "#f4692b")
  pen.dot(at(9.0, -20.0), 8.5, "#ffd426")
  pen.dot(at(12.0, -22.0), 1.5, "#2a2140")
}

fn draw_hours(pen: Pen, pose: Pose, tilt: Tilt) {
  for hour in 1..=12 {
    is_propped = tilt.bricks > 0 and hour == tilt.side
    pen.dot(
      pose.badge(hour),
      if is_propped { 12.0 } else { 9.5 },
      if is_propped { "#b8492f" } else { "#2f2950" },
    )
    pen.write("{hour}", pose.badge(hour).plus(0.0, 0.5), "#ffffff")
  }
}
