// How the page writes its measurements.
import ./rules/tilt { Tilt }

pub fn centimeters(millimeters: Int) -> Text { "{F64(millimeters) / 10.0} cm" }

pub fn tilt(propped: Tilt) -> Text {
  if propped.bricks == 0 { return "flat" }
  "{propped.bricks.with_noun("brick", "bricks")} at {propped.side} o’clock"
}

expect centimeters(400) == "40 cm" and centimeters(213) == "21.3 cm"
