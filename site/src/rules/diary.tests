import ./pool { HoleSize }

// A place is a hole's number. Any higher number is a spot that misses them all.
type Place = Int where 0 <= it <= 5

type Move =
  | fill(Setup)
  | final_fill
  | stick(Place)
  | drag(Place, Place)
  | peel(Place)
  | patch_all
  | chalk(Place, HoleSize)
  | drag_guess(Place, Place)
  | rub_out(Place)

type Moves = List<Move> where it.size <= 24

fn spot_at(game: Game, place: Place) -> Spot {
  game.pool.holes.get(place)?.spot else Spot { bearing: 10 * place, height: 380 }
}

fn play(edit game: Game, move: Move) {
  (stuck, chalked) = (game.patches.size, game.guesses.size)
  match move {
    :fill(setup) => game.run_fill(setup)
    :final_fill => game.run_fill(Setup {})
    :stick(place) => _ = game.stick_patch(spot_at(game, place))
    :drag(patch, place) => if stuck > 0 { game.move_patch(patch % stuck, spot_at(game, place)) }
    :peel(patch) => if stuck > 0 { game.peel_patch(patch % stuck) }
    :patch_all => {
      for _ in 0..stuck { game.peel_patch(0) }
      for place in 0..5 { _ = game.stick_patch(spot_at(game, place)) }
    }
    :chalk(place, size) => _ = game.chalk_guess(Hole { spot: spot_at(game, place), size })
    :drag_guess(guess, place) => if chalked > 0 {
      game.move_guess(guess % chalked, spot_at(game, place))
    }
    :rub_out(guess) => if chalked > 0 { game.rub_out_guess(guess % chalked) }
  }
}

test "a game comes back from its saved text after every move" (
  job: Job,
  seed: Seed,
  moves: Moves,
  gives_up: Bool,
  plan: Setup,
) {
  var game = Game(job.pool(seed))
  for i, move in moves {
    play(edit game, move)
    if gives_up and i == moves.size - 1 { game.give_up() }
    var marks = List<Bend>()
    for fill_number, fill in game.fills {
      marks += bends_in(fill, fill_number).filter(bend => (bend.size + fill_number) % 2 == 0)
    }

    saved = json.decode<Diary>(json.encode(Diary.of(job, seed, game, marks, plan)))
    expect saved.game() == game and saved.marked_bends(game) == marks and saved.plan == plan
  }
}

// This pool has a hole at bearing 10, 20 cm up, and one at bearing 46, 10 cm up.
const saved_by_the_first_version = `{"job":"skewers","seed":2,"runs":[`
  + `{"setup":{"depth":400,"tilt":{"bricks":0,"side":3}},"patches":[{"bearing":46,"height":100}]},`
  + `{"setup":{"depth":380,"tilt":{"bricks":2,"side":8}},"patches":[]}],`
  + `"patches":[{"bearing":10,"height":200}],"marks":[{"fill":1,"level":199}],"has_given_up":true}`

test "a game that the first version saved is still restored" {
  diary = json.decode<Diary>(saved_by_the_first_version)
  game = diary.game()
  expect game.fills.map(fill => fill.lost()) == [200_000, 231_000]
  expect game.patches == [Spot { bearing: 10, height: 200 }] and game.outcome == :given_up
  expect diary.marked_bends(game).map(bend => (bend.fill_number, bend.size)) == [(1, 35)]
  expect diary.plan.depth == 400 and diary.plan.tilt.bricks == 0
  expect game.guesses.is_empty()
}

test "a mark is saved under the names that every version has read" {
  saved = json.encode(json.decode<Diary>(saved_by_the_first_version))
  expect saved.contains(`"marks":[{"fill":1,"level":199}]`)
}

test "a forged diary gets no extra patch, and no mark that isn't a bend" {
  patches: List<Spot> = [Spot { bearing: 0, height: 380 }, Job.thumbtack.pool(1).holes[0].spot]
  diary = Diary {
    job: :thumbtack,
    seed: 1,
    runs: [Run { setup: Setup {}, patches }],
    patches,
    marks: [SavedMark { fill_number: 0, level: 241 }, SavedMark { fill_number: 1, level: 240 }],
  }

  game = diary.game()
  expect game.patches == patches[..1] and game.outcome == :searching and game.lost() == 160_000
  expect diary.marked_bends(game).is_empty()
}

test "a sealed game comes back with its guesses, but with no more of them than it has holes" {
  hole = Job.thumbtack.pool(1).holes[0]
  runs: List<Run> = [Run { setup: Setup {}, patches: [hole.spot] }]
  game = Diary { job: :thumbtack, seed: 1, runs, guesses: [hole, hole] }.game()
  expect game.outcome == :sealed and game.guesses == [hole]
}
