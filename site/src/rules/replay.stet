// A fill is worked out at once, and then shown little by little.
import ./fill { Fill, Reading }

pub const ms_per_hour = 3_600_000

// The graph runs on after the last reading, so that the last bend has a flat stretch after it.
const run_on = 1.14

pub type Progress = F64 where 0.0 <= it <= 1.0

pub data Replay { fill: Fill, progress: Progress = 1.0 }

pub fn Replay.span_ms(self) -> F64 {
  elapsed = @fill.last().elapsed_ms
  if elapsed == 0 { F64(ms_per_hour) } else { F64(elapsed) * run_on }
}

pub fn Replay.elapsed_ms(self) -> F64 { @span_ms() * @progress }

// Counts the readings that have been taken so far.
pub fn Replay.taken(self) -> Int {
  claim 1 <= result <= @fill.readings.size
  claim every i, reading in @fill.readings {
    (i < result) == (F64(reading.elapsed_ms) <= @elapsed_ms())
  }

  claim if @progress == 1.0 { result == @fill.readings.size }

  elapsed = @elapsed_ms()
  @fill.readings.partition_point(reading => F64(reading.elapsed_ms) <= elapsed)
}

pub fn Replay.now(self) -> Reading {
  // It's the lowest reading that the clock has reached.
  claim @fill.readings.has(result) and F64(result.elapsed_ms) <= @elapsed_ms()
  claim every reading in @fill.readings {
    reading.level >= result.level or F64(reading.elapsed_ms) > @elapsed_ms()
  }

  @fill.readings[@taken() - 1]
}

// Gives the milliliters that this fill is still going to lose.
pub fn Replay.yet_to_leak(self) -> Int { @fill.last().leaked - @now().leaked }

pub fn Replay.left_in_pool(self) -> Int { @fill.setup.tilt.volume_at(@now().level) }

pub proof fn plays_forward(fill: Fill, earlier: Progress, later: Progress) {
  require earlier <= later

  spec before = Replay { fill, progress: earlier }
  spec after = Replay { fill, progress: later }
  claim before.taken() <= after.taken()

  prove before.elapsed_ms() <= after.elapsed_ms()
  prove F64(fill.readings[before.taken() - 1].elapsed_ms) <= before.elapsed_ms()
}
