import ../playing { all_lines }
import ../rules/game { Game }
import ../rules/jobs { Job, Seed }

const on_phone = Extent { width: 308.0, height: 280.0 }
const on_laptop = Extent { width: 760.0, height: 215.0 }

test "after three fills, each tag is on its own line and clear of the others" (
  job: Job,
  seed: Seed,
  tilts: [Tilt; 3],
) {
  var game = Game(job.pool(seed))
  for tilt in tilts { game.run_fill(Setup { tilt }) }
  lines = all_lines(game)
  for frame in [Frame(on_phone), Frame(on_laptop)] {
    places = tag_places(frame, lines)
    for i, line in lines {
      for other in places[..i] {
        expect (other.x - places[i].x).abs() >= 24.0 or (other.y - places[i].y).abs() >= 14.0
      }

      expect waterline(frame, line.tilt, line.level)
        .any(point => point.distance_to(places[i]) < 3.0)
    }
  }
}
