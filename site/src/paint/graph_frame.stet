// Where a time and a level fall on the graph, which zooms in on the levels that a fill passed.
import ../rules/fill { Reading }
import ../rules/replay { Replay, ms_per_hour }
import ../rules/wall { rim }
import ./pen { Extent, Point, at }

pub const left = 50.0
pub const top = 8.0
const margin_mm = 15

pub data Frame { right: F64, bottom: F64, lowest: Int, highest: Int, span_ms: F64 }

pub fn Frame.blank(size: Extent) -> Frame {
  Frame {
    right: size.width - 12.0,
    bottom: size.height - 22.0,
    lowest: 0,
    highest: rim + margin_mm,
    span_ms: 8.5 * F64(ms_per_hour),
  }
}

pub fn Frame.new(size: Extent, replay: Replay) -> Frame {
  Frame {
    ..Frame.blank(size),
    lowest: replay.fill.last().level - margin_mm,
    highest: replay.fill.setup.first_level() + margin_mm,
    span_ms: replay.span_ms(),
  }
}

pub fn Frame.x_of(self, ms: F64) -> F64 { left + (@right - left) * ms / @span_ms }

pub fn Frame.y_of(self, level: Int) -> F64 {
  top + (@bottom - top) * F64(@highest - level) / F64(@highest - @lowest)
}

pub fn Frame.point_of(self, reading: Reading) -> Point {
  at(@x_of(F64(reading.elapsed_ms)), @y_of(reading.level))
}
