// How the page fits windows of every size, from the smallest that README.md gives.
import test_tabs { BoundingBox, BrowserTab, css, wait }
import ./looking { open_page, start_order }

with test_tabs

fn is_within(box: BoundingBox, width: Int, height: Int) -> Bool {
  0.0 <= box.x
    and box.x + box.width <= F64(width)
    and 0.0 <= box.y
    and box.y + box.height <= F64(height)
}

// The page clips what sticks out at its sides, so each button is checked too.
fn expect_room_to_play(tab: BrowserTab, width: Int, height: Int) {
  bowl = tab.bounding_box(css("canvas"))
  expect bowl.width >= 200.0 and is_within(bowl, width, height)
  expect not tab.overflows_horizontally(css("html"))
  boxes = tab.bounding_boxes(css("canvas, button"))
  for i, box in boxes {
    expect 0.0 <= box.x and box.x + box.width <= F64(width) and 0.0 <= box.y
    expect not boxes[..i].any(other => other.overlaps(box))
  }

  if tab.count(css(".units li")) == 0 { return }
  figures = tab.bounding_boxes(css(".units li"))
  for i, box in figures { expect not figures[..i].any(other => other.overlaps(box)) }
}

test "in a small window, my bowl and Banquet's are 200 wide, and every button can be pressed" {
  set_time_limit(240s)
  (width, height) = each((412, 380), (360, 320), (320, 256), (320, 330), (412, 420), (568, 320))
  tab = open_page()
  tab.resize(width, height)
  wait(100ms)
  expect_room_to_play(tab, width, height)
  for label in ["Sesame", "Fresh bowl", "Undo", "Sound", "Help", "Back to the soup"] {
    tab.click(label)
  }

  start_order(tab, "Banquet")
  expect tab.count(css(".units li")) == 6
  expect_room_to_play(tab, width, height)
  for label in ["Knife", "Swirl", "Start again", "Back to my bowl"] { tab.click(label) }
}

test "on a phone and a laptop, the bowls take all the room that there is for them" {
  set_time_limit(240s)
  (width, height, least) = each((390, 664, 355.0), (640, 320, 241.0), (1280, 800, 729.0))
  tab = open_page()
  tab.resize(width, height)
  expect tab.bounding_box(css("canvas")).width >= least
  start_order(tab, "Banquet")
  expect tab.bounding_box(css("canvas")).width >= least
}

test "in a short, wide window, the bowl stays at the top" {
  set_time_limit(240s)
  tab = open_page()
  tab.resize(1280, 400)
  bowl = tab.bounding_box(css("canvas"))
  expect bowl.width == 352.0 and bowl.y == 24.0
}

// Small sizes are tried most closely, since that's where the layouts change and room runs out.
test "every window from 320 by 256 up shows a whole bowl of 200, and nothing sticks out sideways" {
  set_time_limit(10m)
  title: Str? = each(none, "One more guest", "Banquet")
  tab = open_page()
  if title is some(order) { start_order(tab, order) }
  tab.point_at(css("main"), 1.0, 1.0)
  for width in [320, 321, 360, 412, 471, 520, 567, 568, 583, 640, 800, 1023, 1024, 1280, 1920] {
    for height in [256, 290, 320, 380, 471, 540, 800, width - 1, width] {
      tab.resize(width, height)
      expect_room_to_play(tab, width, height)
      if title is not none { expect not tab.overflows_horizontally(css(".order-card")) }
    }
  }
}
