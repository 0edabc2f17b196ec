// How the page writes its measurements.
import ./rules/account
import ./rules/tilt { Tilt }
import ./rules/wall { Spot, steps_per_hour }

pub fn centimeters(millimeters: Int) -> Text { "{F64(millimeters) / 10.0} cm" }

pub fn liters(count: Int) -> Text { "{count.with_commas()} L" }

pub fn liters_lost(milliliters: Int) -> Text { liters(account.liters_lost(milliliters)) }

pub fn tilt(propped: Tilt) -> Text {
  if propped.bricks == 0 { return "flat" }
  "{propped.bricks.with_noun("brick", "bricks")} at {propped.side} o’clock"
}

pub fn spot(place: Spot) -> Text {
  hour = place.bearing / steps_per_hour
  minutes = place.bearing % steps_per_hour * 60 / steps_per_hour
  "{if hour == 0 { 12 } else { hour }}:{minutes.zero_pad(2)}, {centimeters(place.height)} up"
}

expect centimeters(400) == "40 cm" and centimeters(213) == "21.3 cm"
expect liters_lost(300_001) == "301 L" and liters(1200) == "1,200 L"
