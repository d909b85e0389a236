// Helpers for page tests, which find the oil as a person does, by looking at the canvas.
import test_tabs { BrowserTab, TestColor, becomes_true, css, open_blank_tab, wait }
import ./paint/bowl { outer_radius }
import ./physics/measure { radius_of }
import ./physics/patterns { steps_along, sunflower }
import ./physics/plane { Vec, distance, heading, limited, vec }

// A small window and few frames keep the tests quick. The soup still runs at its full speed.
pub fn open_page() -> BrowserTab {
  tab = open_blank_tab()
  tab.resize(1100, 560)
  tab.set_frame_rate(20)
  tab.set_reduced_motion(true)
  tab.visit("/")
  wait(100ms)
  tab
}

// The number of circles, the units of oil, and the units in the largest circle.
pub fn tally(tab: BrowserTab) -> List<Int> {
  tab.texts(css(".tally dd")).map(text => text.replace(",", "").to_int() else panic("not a number"))
}

pub fn pixel(tab: BrowserTab, at: Vec) -> Vec {
  (at + outer_radius) * (tab.bounding_box(css("canvas")).width / (2.0 * outer_radius))
}

pub fn point(tab: BrowserTab, at: Vec) {
  place = pixel(tab, at)
  tab.point_at(css("canvas"), place.x, place.y)
}

// Draws the mouse steadily along a line, with a pause after each step, and leaves its button down.
pub fn drag_along(tab: BrowserTab, from: Vec, to: Vec, steps: Int, pause: Duration) {
  point(tab, from)
  tab.pointer_down()
  for at in steps_along(from, to, steps) {
    point(tab, at)
    wait(pause)
  }
}

// Where the one utensil that's in the soup is drawn.
pub fn dipped_tip(tab: BrowserTab) -> Vec {
  shift = tab.attribute(css(".utensil.dipped"), "transform") else panic("it has no place")
  numbers = shift
    .replace("translate(", "")
    .replace(")", "")
    .split(' ')
    .list()
    .filter_map(word => word.to_float())
  vec(numbers[0], numbers[1])
}

pub fn color(tab: BrowserTab, at: Vec) -> TestColor {
  place = pixel(tab, at)
  tab.color_at(css("canvas"), place.x, place.y)
}

pub fn shows_oil(tab: BrowserTab, at: Vec) -> Bool {
  seen = color(tab, at)
  seen.r > 175 and seen.g > 110 and seen.b < seen.g - 50
}

// A point that's well inside a large circle.
pub fn find_large_circle(tab: BrowserTab) -> Vec {
  for at in sunflower(400, 17.0) {
    if shows_oil(tab, at)
        and [0.0, 1.0, 2.0, 3.0, 4.0, 5.0].all(
          angle => shows_oil(tab, at + heading(angle) * 30.0)
        ) {
      return at
    }
  }

  panic("no large circle shows")
}

// Where the middle of a box on the screen is in the bowl.
pub fn places_of(tab: BrowserTab, selector: Str) -> List<Vec> {
  bowl = tab.bounding_box(css("canvas"))
  tab.bounding_boxes(css(selector)).map(box => {
    middle = vec(box.x + box.width / 2.0 - bowl.x, box.y + box.height / 2.0 - bowl.y)
    middle * (2.0 * outer_radius / bowl.width) - outer_radius
  })
}

pub fn numbers(tab: BrowserTab, selector: Str) -> List<Int> {
  tab.texts(css(selector)).map(text => text.to_int() else panic("not a number"))
}

// What the circles in an order's bowl read, smallest first.
pub fn units(tab: BrowserTab) -> List<Int> { numbers(tab, ".units li").sorted() }

pub fn find_circle(tab: BrowserTab, oil: Int) -> Vec {
  places_of(tab, ".units li")[numbers(tab, ".units li").find(oil) else panic("none reads {oil}")]
}

pub fn score(tab: BrowserTab) -> Text { tab.texts(css(".score b"))[0] }

pub fn start_order(tab: BrowserTab, title: Str) {
  tab.click("Orders")
  tab.click(title)
  wait(100ms)
}

// Tows one circle straight at another, until there's one fewer.
pub fn press_together(tab: BrowserTab, held: Int, other: Int) {
  count = units(tab).size
  var tip = find_circle(tab, held)
  tab.press("1")
  point(tab, tip)
  tab.pointer_down()
  for _ in 0..100 {
    if units(tab).size < count { break }
    tip += limited(find_circle(tab, other) - tip, 20.0)
    point(tab, tip)
    wait(100ms)
  }

  tab.pointer_up()
  wait(1s)
}

pub fn hold(tab: BrowserTab, key: Str, time: Duration) {
  tab.key_down(key)
  wait(time)
  tab.key_up(key)
  wait(50ms)
}

// Clicks for a tenth of a second.
pub fn tap_at(tab: BrowserTab, at: Vec) {
  point(tab, at)
  tab.pointer_down()
  wait(100ms)
  tab.pointer_up()
}

pub fn tap(tab: BrowserTab, oil: Int) { tap_at(tab, find_circle(tab, oil)) }

pub fn tap_together(tab: BrowserTab, one: Int, other: Int) {
  count = units(tab).size
  tab.press("1")
  tap(tab, one)
  tap(tab, other)
  expect becomes_true(5s, () => units(tab).size < count)
}

// What the circles that have a halo round them read, smallest first.
pub fn haloed(tab: BrowserTab) -> List<Int> {
  if tab.count(css(".halos li")) == 0 { return [] }
  (places, readings) = (places_of(tab, ".units li"), numbers(tab, ".units li"))
  places_of(tab, ".halos li")
    .map(halo => {
      readings[
        places.find_where(place => distance(place, halo) < 2.0) else panic("a halo is adrift")
      ]
    })
    .sorted()
}

pub fn shares(tab: BrowserTab) -> List<Int> { numbers(tab, ".shares li") }

// Where a circle stops, once it has finished coasting.
fn wait_for_rest(tab: BrowserTab, oil: Int) -> Vec {
  loop {
    last = find_circle(tab, oil)
    wait(500ms)
    if distance(find_circle(tab, oil), last) < 2.0 { return find_circle(tab, oil) }
  }
}

// Lays a line across a circle, and swings its far end until it shows this share above it.
pub fn cut(tab: BrowserTab, oil: Int, share: Int) {
  reach = radius_of(oil) + 12.0
  middle = wait_for_rest(tab, oil)
  var low = -2.0 * reach, high = 2.0 * reach
  lay_line(tab, middle - vec(reach, 0.0), middle + vec(reach, 0.0))
  for _ in 0..12 {
    swing = (low + high) / 2.0
    point(tab, middle + vec(reach, swing))
    wait(100ms)
    if shares(tab)[0] == share { break }
    if shares(tab)[0] < share { low = swing } else { high = swing }
  }

  expect shares(tab) == [share, oil - share]
  tab.pointer_up()
  wait(1s)
}

// Puts the knife down and draws its line, which is left held.
pub fn lay_line(tab: BrowserTab, from: Vec, to: Vec) {
  tab.press("2")
  point(tab, from)
  tab.pointer_down()
  point(tab, to)
  wait(100ms)
}
