import test_tabs { becomes_true, css, wait }
import ./looking {
  color, dipped_tip, drag_along, find_large_circle, open_page, pixel, point, shows_oil, tally,
}
import ./physics/patterns { sunflower }
import ./physics/plane { distance, heading, origin, vec }

// These paint every frame in Chromium, perhaps without a GPU, so each has a long time limit.
with test_tabs

test "the page opens on a fresh bowl" {
  set_time_limit(240s)
  tab = open_page()
  expect tally(tab) == [48, 900, 190]
  expect tab.name_of(css("canvas")) == "A bowl of broth with 48 circles of oil"
  expect tab.texts(css(".so-far"))[..3] == ["190/900", "48/100", "48/300"]
  expect tab.count(css(".stamp")) == 0
}

test "a circle that's dragged across the bowl follows the chopstick, and swallows others" {
  set_time_limit(240s)
  tab = open_page()
  start = find_large_circle(tab)
  end = start - start.normalize_or_zero() * 250.0 + vec(0.0, 120.0)
  drag_along(tab, start, end, 20, 150ms)
  wait(1s)
  tab.pointer_up()
  expect shows_oil(tab, end)
  expect tally(tab)[0] < 48 and tally(tab)[1] == 900
}

test "a swirl gathers the oil, and a fresh bowl starts over unless that's undone" {
  set_time_limit(240s)
  tab = open_page()
  tab.click("Swirl")
  wait(4s)
  expect tally(tab)[0] < 48 and tally(tab)[1] == 900
  gathered = tally(tab)
  tab.click("Fresh bowl")
  expect tally(tab) == [48, 900, 190]
  tab.click("Undo")
  expect tally(tab) == gathered
  tab.double_click("Fresh bowl")
  tab.click("Undo")
  expect tally(tab) == gathered
}

test "Z does nothing in my own bowl, and Fresh bowl's Undo lapses" {
  set_time_limit(240s)
  tab = open_page()
  tab.click("Oil")
  point(tab, origin)
  tab.pointer_down()
  wait(1s)
  tab.pointer_up()
  wait(100ms)
  total = tally(tab)[1]
  tab.press("z")
  wait(100ms)
  expect total > 900 and tally(tab)[1] == total
  tab.click("Fresh bowl")
  tab.hover(css("h1"))
  wait(5s)
  expect tab.is_visible("Undo")
  wait(3s)
  expect not tab.is_visible("Undo") and tally(tab) == [48, 900, 190]
}

// No claim stops a handler from putting back an earlier copy of the whole sitting. So there's a
// drip before each control is used, and every such copy has less oil.
test "no button but Fresh bowl changes the oil, and nor does a key or a tap" {
  set_time_limit(240s)
  tab = open_page()
  buttons = tab.texts(css("main button")).filter(label => label != "Fresh bowl")
  expect buttons.has("Swirl")
  for label in buttons + buttons {
    before = tally(tab)[1]
    tab.press("4")
    tab.click(css("canvas"))
    wait(100ms)
    total = tally(tab)[1]
    expect before < total <= before + 9
    tab.click(label)
    for key in ["escape", "s", "1"] { tab.press(key) }
    tab.click(css("canvas"))
    wait(100ms)
    expect tally(tab)[1] == total
  }
}

test "Undo brings back the garnishes as well as the circles" {
  set_time_limit(240s)
  tab = open_page()
  point(tab, vec(385.0, 0.0))
  for tool in ["5", "6"] {
    tab.press(tool)
    tab.pointer_down()
    wait(1500ms)
    tab.pointer_up()
  }

  wait(1s)
  figures = tab.texts(css(".so-far"))
  tab.click("Fresh bowl")
  fresh = tab.texts(css(".so-far"))
  expect fresh[3] != figures[3] and fresh[4] != figures[4]
  tab.click("Undo")
  expect tab.texts(css(".so-far")) == figures
}

test "each finger has its own utensil, and an interrupted touch lifts them all" {
  set_time_limit(240s)
  tab = open_page()
  (one, other) = (pixel(tab, origin), pixel(tab, vec(200.0, 0.0)))
  tab.finger_down(css("canvas"), one.x, one.y)
  tab.finger_down(css("canvas"), other.x, other.y, finger: 2)
  expect tab.count(css(".utensil.dipped")) == 2
  tab.cancel_touch()
  wait(100ms)
  expect tab.count(css(".utensil")) == 0
}

test "a flick of the knife cuts, even if it's over before the next frame" {
  set_time_limit(240s)
  tab = open_page()
  middle = find_large_circle(tab)
  tab.click("Knife")
  point(tab, middle.normalize_or_zero() * 430.0)
  tab.pointer_down()
  point(tab, middle.normalize_or_zero() * -430.0)
  tab.pointer_up()
  unscratched = color(tab, origin)
  wait(100ms)
  expect color(tab, origin).b > unscratched.b + 20
  wait(1s)
  expect tally(tab)[0] > 48 and tally(tab)[1] == 900
}

test "oil pours until the button is let go, and no longer" {
  set_time_limit(240s)
  tab = open_page()
  tab.click("Oil")
  point(tab, find_large_circle(tab))
  tab.pointer_down()
  wait(1s)
  tab.pointer_up()
  wait(100ms)
  total = tally(tab)[1]
  expect 930 <= total <= 999
  wait(500ms)
  expect tally(tab)[1] == total
}

test "the card writes a full bowl's 2,400 with its comma" {
  set_time_limit(240s)
  tab = open_page()
  tab.click("Oil")
  point(tab, find_large_circle(tab))
  tab.pointer_down()
  expect becomes_true(40s, () => tally(tab)[1] == 2400)
  largest = tally(tab)[2]
  expect largest >= 1000
  expect tab.texts(css(".so-far"))[0] == "{largest / 1000},{(largest % 1000).zero_pad(3)}/2,400"

  // The hint says why the pouring has stopped, until there's room again.
  expect tab.texts(css(".hint")) == ["That's all the oil that the bowl can hold."]
  tab.pointer_up()
  tab.click("Fresh bowl")
  expect tab.texts(css(".hint"))
    == ["Hold still to swell one circle, or move along to drizzle a string of them."]
}

test "a bowl that was cleared away in the middle of a pour doesn't go on pouring after Undo" {
  set_time_limit(240s)
  tab = open_page()
  tab.click("Oil")
  point(tab, origin)
  tab.pointer_down()
  wait(300ms)
  total = tally(tab)[1]
  tab.press_in("Fresh bowl", "enter")
  tab.pointer_up()
  expect total > 900 and tally(tab)[1] == 900
  tab.press_in("Undo", "enter")
  wait(500ms)
  expect tally(tab)[1] == total
}

test "scallions show up green where they're sprinkled, and the page says when they run out" {
  set_time_limit(240s)
  tab = open_page()
  tab.click("Scallion")
  point(tab, vec(330.0, 0.0))
  tab.pointer_down()
  wait(10s)
  expect tab.texts(css(".hint")) == ["That was the last of the scallion. A fresh bowl brings more."]
  seen = List.filled_by(20, i => color(tab, vec(380.0, F64(i) * 5.0 - 50.0)))
  expect seen.count(shade => shade.g > shade.r) >= 4
}

// A film's 45 ticks only last three quarters of a second if the page runs 60 ticks a second. The
// 196 seeds that fill a fresh bowl take 586 ticks, which is 9.8 seconds.
test "the soup keeps the same pace on a slow screen and a fast one" {
  set_time_limit(240s)
  frame_rate = each(20, 50, 144)
  tab = open_page()
  tab.set_frame_rate(frame_rate)
  tab.click("Sesame")
  point(tab, origin)
  tab.pointer_down()
  wait(9600ms)
  expect tab.texts(css(".hint"))[0].starts_with("Hold to sprinkle.")
  wait(300ms)
  expect tab.texts(css(".hint")) == ["That was the last of the sesame. A fresh bowl brings more."]
}

test "a bowl that's left for three minutes shows its rings at the rim, and the same figures" {
  set_time_limit(10m)
  tab = open_page()
  wait(3m)
  expect tally(tab) == [48, 900, 190]
  open_broth = sunflower(600, 10.0).map(at => color(tab, at))
  expect not open_broth.any(shade => shade.g > shade.r)
  rim = List.filled_by(314, i => color(tab, heading(F64(i) / 50.0) * 380.0))
  expect rim.count(shade => shade.g > shade.r) >= 4
}

test "31 rings that are left to drift earn Spring wreath" {
  set_time_limit(10m)
  tab = open_page()
  tab.click("Scallion")
  point(tab, origin)
  tab.pointer_down()
  wait(2500ms)
  tab.pointer_up()
  stamp = css(".stamp[aria-label='Spring wreath is done']")
  expect tab.count(stamp) == 0
  expect becomes_true(3m, () => tab.count(stamp) == 1)
}

test "slicing to a hundred circles earns a stamp, which outlasts the bowl and the page" {
  set_time_limit(240s)
  tab = open_page()
  tab.click("Knife")
  point(tab, origin)
  tab.pointer_down()
  for stroke in 0..60 {
    if tally(tab)[0] >= 100 { break }
    point(tab, heading(F64(stroke) * 2.2) * 380.0)
    wait(150ms)
  }

  tab.pointer_up()
  expect tab.count(css(".toast"), showing: "A hundred suns!") == 1
  tab.click("Fresh bowl")
  tab.reload()
  expect tab.name_of(css(".stamp")) == "A hundred suns is done"
}

test "the keyboard alone can drizzle oil, and stops when the focus leaves the bowl" {
  set_time_limit(240s)
  tab = open_page()
  tab.press("4")
  expect tab.attribute("Oil", "aria-pressed") == "true"
  tab.focus(css("canvas"))
  tab.key_down("right")
  wait(2s)
  tab.key_up("right")
  tab.key_down("space")
  wait(1500ms)
  expect shows_oil(tab, vec(380.0, 0.0))
  tab.focus("Swirl")
  wait(100ms)
  total = tally(tab)[1]
  wait(500ms)
  expect total > 940 and tally(tab)[1] == total
}

test "a knife that's held by the keyboard doesn't slash across to where the mouse is" {
  set_time_limit(240s)
  tab = open_page()
  tab.press("2")
  tab.focus(css("canvas"))
  tab.key_down("right")
  wait(2s)
  tab.key_up("right")
  tab.key_down("space")
  point(tab, vec(-390.0, 0.0))
  tab.key_down("up")
  wait(150ms)
  tab.key_up("up")
  wait(1s)
  expect tally(tab)[0] == 48
}

test "while Space is held, only the arrow keys move the utensil, whatever other pointers do" {
  set_time_limit(240s)
  tab = open_page()
  point(tab, vec(100.0, 100.0))
  tab.focus(css("canvas"))
  tab.key_down("space")
  for (key, way) in [("left", vec(-1.0, 0.0)), ("down", vec(0.0, 1.0)), ("right", vec(1.0, 0.0))] {
    start = dipped_tip(tab)
    match key {
      "left" => point(tab, vec(-200.0, -300.0))
      "down" => tab.hover("Swirl")
      else => tab.tap(css("canvas"))
    }

    tab.key_down(key)
    wait(500ms)
    tab.key_up(key)
    wait(100ms)

    // It glides 110 in half a second, less the frame that it takes to start.
    expect distance(dipped_tip(tab), start + way * 100.0) < 15.0
  }
}

test "the help opens by its key, and closes again" {
  set_time_limit(240s)
  tab = open_page()
  tab.press("?")
  expect tab.is_visible("Swirl the bowl")
  tab.click("Back to the soup")
  expect not tab.is_visible("Swirl the bowl")
}

test "sound is off until it's asked for, and the soup plays on with it" {
  set_time_limit(240s)
  tab = open_page()
  expect tab.attribute("Sound", "aria-pressed") == "false"
  tab.click("Sound")
  tab.click("Oil")
  point(tab, origin)
  tab.pointer_down()
  wait(500ms)
  expect tab.attribute("Sound", "aria-pressed") == "true" and tally(tab)[1] >= 912
}

test "a right click pours nothing, and a pour that's let go outside the bowl stops" {
  set_time_limit(240s)
  tab = open_page()
  tab.click("Oil")
  tab.right_click(css("canvas"))
  wait(200ms)
  expect tally(tab)[1] == 900
  point(tab, origin)
  tab.pointer_down()
  point(tab, vec(700.0, 0.0))
  tab.pointer_up()
  wait(600ms)
  expect 903 <= tally(tab)[1] <= 909
}
