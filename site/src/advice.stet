// What to suggest next. It goes only by what the player has seen, and never by where the holes are.
import ./rules/bends { Bend, bends_in }
import ./rules/game { Game }
import ./rules/jobs { Job }
import ./rules/locating
import ./rules/tool { Tool }
import ./rules/wall { Spot }

pub type Stage =
  | starting
  | draining
  | marking
  | dry
  | one_tilt
  | too_few_tilts
  | too_few_lines
  | enough_tilts
  | patched
  | still_leaking
  | sealed
  | given_up

pub fn stage(game: Game, marks: [Bend], is_draining: Bool) -> Stage {
  // The game already knows how the latest fill ends, but the player doesn't until it has drained.
  if is_draining { return :draining }
  if game.outcome == :sealed { return :sealed }
  if game.outcome == :given_up { return :given_up }

  patches_tried: List<Spot> = game.runs.last()?.patches else []
  if game.spare_patches == 0 and game.patches != patches_tried { return :patched }
  latest = game.fills.last() else return :starting
  if latest.last().leaked == 0 { return :dry }
  if game.spare_patches == 0 { return :still_leaking }
  if bends_in(latest, game.fills.size - 1).any(bend => not marks.has(bend)) { return :marking }

  if locating.meet_on_bare_wall(marks, game.patches) { return :enough_tilts }

  // A tilt gives no line for a hole that it left dry.
  tilts = Set.of(marks.map(bend => bend.tilt)).keys()
  if locating.are_enough(tilts) { return :too_few_lines }
  if count_directions(marks) <= 1 { :one_tilt } else { :too_few_tilts }
}

// Bricks on opposite sides count as one direction, since they leave the same two places in doubt.
fn count_directions(marks: [Bend]) -> Int {
  Set.of(marks.map(bend => if bend.tilt.bricks == 0 { -1 } else { bend.tilt.side % 6 })).size
}

// Lists all that might be said during a job.
pub fn all_words(job: Job) -> List<Text> {
  // No advice depends on the size of the chalk, so one size stands for them all.
  any_chalk = Tool.chalk(:small)
  Stage.all.flat_map(now => [Tool.patch, any_chalk].map(tool => "{words(now, job, tool)}"))
}

// Chalk never touches a patch, so advice to handle one names the tool to choose.
pub table words(now: Stage, job: Job, tool: Tool) -> Str {
  :starting      | :thumbtack | _         => "A thumbtack has left one hole in the wall, too small to see. Run a test fill, flat and full, and watch where the water stops."
  :starting      | :skewers   | _         => "Two skewers made two holes, of different sizes. A line’s tag is its hole’s leak in liters an hour, so match the tags."
  :starting      | :darts     | _         => "Three darts missed the board. Two hit at the same height, so they’ll share one bend until you tilt the pool."
  :starting      | :cat       | _         => "Four claws made four holes of one size, so the tags won’t help. Even three lines can meet by chance: try guesses in chalk."
  :starting      | :cactus    | :patch    => "Five spines made five holes, two of them at the same height. Patch the low ones early, and later fills will lose less."
  :starting      | :cactus    | :chalk(_) => "Five spines made five holes, two at the same height. Patch the low ones early, so that later fills lose less, but choose “Patch” first."
  :draining      | _          | _         => "The hours are flying by. If the surface drops past a hole, that hole stops leaking and the curve bends."
  :marking       | _          | _         => "Click each bend in the curve, including the one where it goes flat. That draws its waterline on the wall below."
  :dry           | _          | _         => "Nothing leaked, so no open hole was under that water. Fill deeper, or try the final fill if every patch is on."
  :one_tilt      | _          | _         => "A hole lies somewhere along each line. Test again at a new tilt to see where. To save water, fill just above the lines."
  :too_few_tilts | _          | _         => "Two lines can cross in two places, and only one is the hole. Move the bricks a quarter of the way around, and test again."
  :too_few_lines | _          | _         => "An open hole needs more lines. Mark any bends that you skipped, or fill deep enough to wet it and test at another tilt."
  :enough_tilts  | :thumbtack | :patch    => "Look for a place where a line from every tilt meets, and click there on the wall to stick on a patch."
  :enough_tilts  | :thumbtack | :chalk(_) => "Look for a place where a line from every tilt meets. Choose “Patch” first, and click there on the wall to stick on a patch."
  :enough_tilts  | _          | :patch    => "Where the most lines meet, stick on a patch. Lines can also meet by chance, so if in doubt, chalk a guess or test another tilt."
  :enough_tilts  | _          | :chalk(_) => "Where the most lines meet, stick on a patch, but choose “Patch” first. They can meet by chance, so if in doubt, chalk or test again."
  :patched       | _          | :patch    => "Every patch is on. Drag one to move it, or click it to peel it off. When you’re sure, try the final fill."
  :patched       | _          | :chalk(_) => "Every patch is on. To move one or peel it off, choose “Patch” first, then drag it or click it. When you’re sure, try the final fill."
  :still_leaking | _          | :patch    => "It still leaks, so a patch has missed. This curve bends only for the open holes: mark them, and move a patch."
  :still_leaking | _          | :chalk(_) => "It still leaks, so a patch has missed. This curve bends only for the open holes: mark them. To move a patch, choose “Patch” first."
  :sealed        | _          | _         => "Full to the brim, and not a drop lost. The holes are ringed on the map. Send a friend this page’s address to try the same pool."
  :given_up      | _          | _         => "Each line that you marked runs through a hole. See where they meet, and then try another pool."
}
