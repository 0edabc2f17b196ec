import test_tabs { BrowserTab, css }
import ../playing { click_wall, open_on_laptop, open_pool, run_fill }

with test_tabs

test "a link that names no real pool starts the first job" {
  tab = open_pool(address: "/?job=shark&pool=-5")
  expect tab.is_visible("1 patch left") and tab.address().starts_with("/?job=thumbtack&pool=")
}

test "a link with a damaged job keeps its pool's number, and opens the first job" {
  tab = open_on_laptop(address: "/?job=Cat&pool=59")
  expect tab.address() == "/?job=thumbtack&pool=59"
  expect tab.is_visible("1 patch left") and not tab.is_visible("Suggest a tilt")
}

test "a link with a damaged number keeps its job, and the address then names a real pool" {
  tab = open_on_laptop(address: "/?job=cat&pool=100000")
  address = tab.address()
  expect 0 <= try (try address.strip_prefix("/?job=cat&pool=")).to_int() <= 99_999
  expect tab.is_visible("4 patches left") and tab.is_visible("Suggest a tilt")
  tab.reload()
  expect tab.address() == address
}

fn is_sealed_by(address: Str, patches: [(F64, F64)]) -> Bool {
  tab = open_pool(address: address)
  for (hour, centimeters) in patches { click_wall(tab, hour, centimeters) }
  run_fill(tab, button: "Try the final fill")
  tab.is_visible("It holds!") and tab.address() == address
}

test "the first link and the last have their holes where they always had" {
  expect is_sealed_by("/?job=thumbtack&pool=0", [(8.667, 22.0)])
  spines = [(10.333, 26.0), (7.167, 26.0), (2.0, 20.0), (8.167, 18.0), (2.667, 8.0)]
  expect is_sealed_by("/?job=cactus&pool=99999", spines)
}

fn suggested_fill(tab: BrowserTab) -> List<Text> {
  tab.click("Suggest a tilt")
  run_fill(tab)
  tab.texts(css("h3, .account dd, .unmarked, .meter dd"))
}

test "a friend who opens the address of a new pool gets that pool, and a fresh game" {
  tab = open_pool()
  tab.click("The cactus, 0 stars")
  seen = suggested_fill(tab)
  expect seen.size == 8 and suggested_fill(open_pool(address: tab.address())) == seen
}
