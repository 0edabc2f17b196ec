import ../rules/jobs { Job, Seed }
import ../rules/sample_games { all_lines, game_after }

const on_phone = Extent { width: 308.0, height: 280.0 }
const on_laptop = Extent { width: 760.0, height: 215.0 }

fn is_clear_of(tags: [Tag], place: Point) -> Bool {
  not tags.any(tag => (tag.place.x - place.x).abs() < 24.0 and (tag.place.y - place.y).abs() < 14.0)
}

fn places_on_map(frame: Frame, line: Bend) -> List<Point> {
  waterline(frame, line.tilt, line.level).filter(
    point => 62.0 <= point.x <= frame.right - 12.0 and 19.0 <= point.y <= frame.bottom - 7.0
  )
}

test "each line has a tag that's on it and clear of the others, unless there's no such place" (
  job: Job,
  seed: Seed,
  tilts: [Tilt; 7],
) {
  lines = all_lines(game_after(job, seed, tilts.map(tilt => Setup { tilt })))
  for frame in [Frame(on_phone), Frame(on_laptop)] {
    tags = place_tags(frame, lines)
    for i, tag in tags {
      expect places_on_map(frame, tag.bend).has(tag.place) and is_clear_of(tags[..i], tag.place)
    }

    for line in lines {
      expect tags.any(tag => tag.bend == line)
        or not places_on_map(frame, line).any(place => is_clear_of(tags, place))
    }
  }
}

test "fifteen lines in a bundle all have tags on a laptop, but a phone runs out of room" {
  setups = List.filled(3, Setup { tilt: Tilt { bricks: 1, side: 7 } })
  lines = all_lines(game_after(:cactus, 23, setups))
  expect place_tags(Frame(on_laptop), lines).size == 15
  tags = place_tags(Frame(on_phone), lines)
  expect tags.size < 15
  for i, tag in tags { expect is_clear_of(tags[..i], tag.place) }
}

test "a tag moves along its line to keep clear of a guess" {
  (frame, lines) = (Frame(on_phone), all_lines(game_after(:thumbtack, 1, [Setup {}])))
  usual = place_tags(frame, lines)[0].place
  moved = place_tags(frame, lines, guesses: [usual])[0].place
  expect moved.y == usual.y and 24.0 <= moved.x - usual.x < 28.0
}
