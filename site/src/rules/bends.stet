// The bends in a fill's curve. Each one says that a hole lies somewhere along one waterline.
import ./fill { Fill }
import ./tilt { Level, Tilt }
import ./wall { Spot }

// A waterline counts as passing through a spot if it's within this many millimeters.
const near_enough = 5

// `fill` is the fill's number, and `size` is the liters an hour that stopped leaking here.
pub data Bend { fill: Int, tilt: Tilt, level: Level, size: Int }

pub fn bends_in(fill: Fill, number: Int) -> List<Bend> {
  levels = fill.readings.map(reading => reading.level).filter(level => fill.bend_at(level) > 0)
  levels.map(level => Bend {
    fill: number,
    tilt: fill.setup.tilt,
    level,
    size: fill.bend_at(level),
  })
}

pub fn Bend.passes_through(self, spot: Spot) -> Bool {
  (@tilt.level_of(spot) - @level).abs() <= near_enough
}
