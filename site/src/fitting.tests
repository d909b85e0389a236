// How the page fits windows of every size, from the smallest that README.md gives.
import test_tabs { BoundingBox, BrowserTab, css, wait }
import ./looking {
  cut, find_large_circle, open_page, score, shows_oil, start_order, tap_together, units,
}

with test_tabs

fn is_within_sides(box: BoundingBox, width: Int) -> Bool {
  0.0 <= box.x and box.x + box.width <= F64(width)
}

fn expect_in_view(tab: BrowserTab, selector: Str, width: Int, height: Int) {
  for box in tab.bounding_boxes(css(selector)) {
    expect is_within_sides(box, width) and 0.0 <= box.y and box.y + box.height <= F64(height)
  }
}

// The page clips what sticks out at its sides, so each button is checked too.
fn expect_room_to_play(tab: BrowserTab, width: Int, height: Int) {
  expect tab.bounding_box(css("canvas")).width >= 200.0
  expect_in_view(tab, "canvas", width, height)
  expect not tab.overflows_horizontally(css("html"))
  boxes = tab.bounding_boxes(css("canvas, button"))
  for i, box in boxes {
    expect is_within_sides(box, width) and 0.0 <= box.y
    expect not boxes[..i].any(other => other.overlaps(box))
  }

  if tab.count(css(".units li")) == 0 { return }
  figures = tab.bounding_boxes(css(".units li"))
  for i, box in figures { expect not figures[..i].any(other => other.overlaps(box)) }
}

test "in a small window, my bowl and Banquet's are 200 wide, and every button can be pressed" {
  set_time_limit(240s)
  (width, height) = each((412, 380), (360, 320), (320, 256), (320, 330), (412, 420), (568, 320))
  tab = open_page()
  tab.resize(width, height)
  wait(100ms)
  expect_room_to_play(tab, width, height)
  for label in ["Sesame", "Fresh bowl", "Undo", "Sound", "Help", "Back to the soup"] {
    tab.click(label)
  }

  start_order(tab, "Banquet")
  expect tab.count(css(".units li")) == 6
  expect_room_to_play(tab, width, height)
  for label in ["Knife", "Swirl", "Start again", "Back to my bowl"] { tab.click(label) }
}

test "on a phone, the bowl and every tool fit on the screen" {
  set_time_limit(240s)
  (width, height) = each((360, 700), (800, 360))
  tab = open_page()
  tab.resize(width, height)
  wait(100ms)
  expect_in_view(tab, "canvas, .tools button", width, height)
  expect shows_oil(tab, find_large_circle(tab))
}

test "on a phone, an order's bowl, tools and card are all in view, even after scrolling to Orders" {
  set_time_limit(240s)
  (width, height) = each((360, 700), (320, 540), (800, 360), (640, 320))
  tab = open_page()
  tab.resize(width, height)
  tab.scroll_by(css("html"), 0, 400)
  tab.click("Orders")
  expect tab.bounding_boxes(css("td")).all(box => is_within_sides(box, width))
  tab.click("One more guest")
  wait(200ms)
  parts = "canvas, .tools button, .order-card, .wanted li, .order-card button"
  expect_in_view(tab, parts, width, height)
  expect units(tab) == [40, 40, 40]
  expect tab.bounding_boxes(css(".units li")).all(box => box.height >= 14.0)
}

test "on a laptop, Served in 5 moves keeps to one line, and only then is Banquet At par" {
  set_time_limit(10m)
  (joins, cuts, moves, par) = each(
    ([(31, 38), (9, 14), (23, 46), (69, 22)].list(), [(91, 35)].list(), 5, "At par"),
    (
      [(9, 14), (23, 22), (45, 31), (76, 38), (114, 46)].list(),
      [(160, 35), (125, 56)].list(),
      7,
      "Par 5",
    ),
  )
  tab = open_page()
  start_order(tab, "Banquet")
  for (one, other) in joins { tap_together(tab, one, other) }
  for (oil, share) in cuts {
    expect tab.texts(css(".score span")) == ["Par 5"]
    cut(tab, oil, share)
  }

  expect score(tab) == "Served in {moves} moves" and tab.texts(css(".score span")) == [par]
  for (width, height) in [(1280, 800), (1024, 768), (320, 540)] {
    tab.resize(width, height)
    expect tab.bounding_box(css(".score b")).height < 30.0
    expect not tab.overflows_horizontally(css(".order-card"))
  }
}

test "on a phone and a laptop, the bowls take all the room that there is for them" {
  set_time_limit(240s)
  (width, height, least) = each((390, 664, 355.0), (640, 320, 241.0), (1280, 800, 729.0))
  tab = open_page()
  tab.resize(width, height)
  expect tab.bounding_box(css("canvas")).width >= least
  start_order(tab, "Banquet")
  expect tab.bounding_box(css("canvas")).width >= least
}

test "in a short, wide window, the bowl stays at the top" {
  set_time_limit(240s)
  tab = open_page()
  tab.resize(1280, 400)
  bowl = tab.bounding_box(css("canvas"))
  expect bowl.width == 352.0 and bowl.y == 24.0
}

// Small sizes are tried most closely, since that's where the layouts change and room runs out.
test "every window from 320 by 256 up shows a whole bowl of 200, and nothing sticks out sideways" {
  set_time_limit(10m)
  title: Str? = each(none, "One more guest", "Banquet")
  tab = open_page()
  if title is some(order) { start_order(tab, order) }
  tab.point_at(css("main"), 1.0, 1.0)
  for width in [320, 321, 360, 412, 471, 520, 567, 568, 583, 640, 800, 1023, 1024, 1280, 1920] {
    for height in [256, 290, 320, 380, 471, 540, 800, width - 1, width] {
      tab.resize(width, height)
      expect_room_to_play(tab, width, height)
      if title is not none { expect not tab.overflows_horizontally(css(".order-card")) }
    }
  }
}
