// What the page tests share.
import json
import test_tabs { BrowserTab, TestColor, css, open_blank_tab, wait }
import ./rules/diary { Diary }
import ./rules/fill { Setup }
import ./rules/jobs { Job, Seed }
import ./rules/sample_games { all_lines, game_after }
import ./rules/shelf { Shelf }
import ./rules/tilt { Tilt }
import ./words

// This pool has a hole of 50 L/h at 1:40, 20 cm up, and one of 35 L/h at 7:40, 10 cm up.
pub const two_holes = "/?job=skewers&pool=2"

pub const first_ink = TestColor { r: 0x0b, g: 0x74, b: 0xad, a: 255 }
pub const second_ink = TestColor { r: 0xd6, g: 0x45, b: 0x1b, a: 255 }
pub const chalk_ink = TestColor { r: 0x2f, g: 0x29, b: 0x50, a: 255 }
pub const open_hole_ink = TestColor { r: 0xd0, g: 0x20, b: 0x30, a: 255 }
pub const patched_hole_ink = TestColor { r: 0x15, g: 0x7a, b: 0x3c, a: 255 }
const patch_ink = TestColor { r: 0xff, g: 0xc1, b: 0x45, a: 230 }

pub fn open_pool(address: Str = two_holes, has_touch: Bool = false) -> BrowserTab {
  tab = open_blank_tab()
  if has_touch { tab.add_touch_screen() }
  tab.visit(address)
  tab.set_frame_rate(10)
  tab
}

pub fn open_on_laptop(address: Str = two_holes) -> BrowserTab {
  tab = open_pool(address: address)
  tab.resize(1366, 768)
  tab
}

// Opens a saved game that has had a full fill at each of these tilts, with every bend marked.
pub fn open_marked_pool(job: Job, seed: Seed, tilts: [Tilt]) -> BrowserTab {
  open_marked_fills(job, seed, tilts.map(tilt => Setup { tilt }))
}

pub fn open_marked_fills(job: Job, seed: Seed, setups: [Setup]) -> BrowserTab {
  game = game_after(job, seed, setups)
  shelf = Shelf { diaries: [Diary.of(job, seed, game, all_lines(game), Setup {})] }
  tab = open_pool(address: "/?job={job.name}&pool={seed}")
  tab.store(:session, "diaries", json.encode(shelf), is_heard: false)
  tab.reload()
  tab
}

pub fn run_fill(tab: BrowserTab, button: Str = "Run a test fill") {
  tab.click(button)
  tab.click("Skip to the end")
  wait(100ms)
}

pub fn show_the_holes(tab: BrowserTab) {
  tab.click("Give up")
  tab.click("Show the holes")
}

// Holds a key for long enough that it repeats once.
pub fn hold_key(tab: BrowserTab, key: Str) {
  tab.key_down(key)
  tab.key_repeat(key)
  tab.key_up(key)
}

pub fn click_at(tab: BrowserTab, canvas: Str, point: (F64, F64)) {
  tab.point_at(css(canvas), point.0, point.1)
  tab.pointer_down()
  tab.pointer_up()
}

pub fn is_near(a: TestColor, b: TestColor) -> Bool {
  [a.r - b.r, a.g - b.g, a.b - b.b, a.a - b.a].all(difference => difference.abs() < 40)
}

// Finds the point that's a share of the way across the graph's plot, and a share of the way down.
pub fn on_graph(tab: BrowserTab, across: F64, down: F64) -> (F64, F64) {
  box = tab.bounding_box(css("#graph"))
  (50.0 + (box.width - 62.0) * across, 8.0 + (box.height - 30.0) * down)
}

// These are places on the graph, in the shares that `on_graph` takes. A graph is scaled to its
// fill, so the bend where a curve goes flat is always at the lower right. The other is that of
// `two_holes` at 20 cm, in a flat, full fill with no patch.
pub const last_bend = (0.877, 0.95)
pub const bend_at_20_cm = (0.4, 0.65)

pub fn click_graph(tab: BrowserTab, place: (F64, F64)) {
  click_at(tab, "#graph", on_graph(tab, place.0, place.1))
}

pub fn on_wall(tab: BrowserTab, hour: F64, centimeters: F64) -> (F64, F64) {
  box = tab.bounding_box(css("#wall"))
  (50.0 + (box.width - 64.0) * hour / 12.0, 12.0 + (box.height - 34.0) * (1.0 - centimeters / 40.0))
}

pub fn point_at_wall(tab: BrowserTab, hour: F64, centimeters: F64) {
  (x, y) = on_wall(tab, hour, centimeters)
  tab.point_at(css("#wall"), x, y)
}

pub fn click_wall(tab: BrowserTab, hour: F64, centimeters: F64) {
  click_at(tab, "#wall", on_wall(tab, hour, centimeters))
}

// Each end is an hour and a height in centimeters.
pub fn drag_on_wall(tab: BrowserTab, from: (F64, F64), to: (F64, F64)) {
  point_at_wall(tab, from.0, from.1)
  tab.pointer_down()
  point_at_wall(tab, to.0, to.1)
  tab.pointer_up()
}

pub fn put_guess(tab: BrowserTab, size: Int, hour: F64, centimeters: F64) {
  tab.click("Chalk {size}")
  click_wall(tab, hour, centimeters)
}

pub fn patch_both_holes(tab: BrowserTab) {
  click_wall(tab, 1.667, 20.0)
  click_wall(tab, 7.667, 10.0)
}

// `offset` is in pixels from that spot, rightward and downward.
pub fn wall_color(
  tab: BrowserTab,
  hour: F64,
  centimeters: F64,
  offset: (F64, F64) = (0.0, 0.0),
) -> TestColor {
  (x, y) = on_wall(tab, hour, centimeters)
  tab.color_at(css("#wall"), x + offset.0, y + offset.1)
}

// Looks beside the cursor's arm.
pub fn has_patch_at(tab: BrowserTab, hour: F64, centimeters: F64) -> Bool {
  is_near(wall_color(tab, hour, centimeters, offset: (3.0, 6.0)), patch_ink)
}

// Looks beside the cursor's arm, and below the digits.
pub fn has_slate_at(tab: BrowserTab, hour: F64, centimeters: F64) -> Bool {
  is_near(wall_color(tab, hour, centimeters, offset: (3.0, 7.0)), chalk_ink)
}

pub fn has_both_holes_ringed(tab: BrowserTab) -> Bool {
  [wall_color(tab, 1.667, 20.0), wall_color(tab, 7.667, 10.0)].all(
    color => is_near(color, open_hole_ink)
  )
}

pub fn account(tab: BrowserTab) -> List<Text> { tab.texts(css(".account dd")) }

pub fn wall_readout(tab: BrowserTab) -> Text { tab.texts(css(".repairs .readout")).join("") }

pub fn tally(tab: BrowserTab) -> Text { tab.texts(css(".explained")).join("") }

pub fn chosen_tool(tab: BrowserTab) -> List<Text> { tab.texts(css(".tools [aria-pressed=true]")) }

pub fn saved_diary(tab: BrowserTab, job: Job = :skewers, seed: Seed = 2) -> Diary {
  shelf = json.decode<Shelf>(tab.stored(:session, "diaries") else panic("the game is saved"))
  shelf.diary_of(job, seed)
}

pub fn saved_patches(tab: BrowserTab, job: Job = :skewers, seed: Seed = 2) -> List<Text> {
  saved_diary(tab, job: job, seed: seed).patches.map(words.spot)
}

pub fn saved_guesses(tab: BrowserTab) -> List<Text> {
  saved_diary(tab).guesses.map(guess => "{guess.size.liters_an_hour} at {words.spot(guess.spot)}")
}
