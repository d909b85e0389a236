// The canvas, and the loop that keeps it painted.
import browser
import ./meal
import ./paint/scene { Scene }

// A larger canvas would cost more to paint than it gained in sharpness.
const most_pixels = 1600

pub view Bowl() {
  <div class="bowl">
    <canvas
      role="img"
      aria-label="A bowl of broth with {meal.soup.slick.drops.size.with_noun("circle", "circles")} of oil"
      on.mount={await animate(element)}
    ></canvas>
  </div>
}

fn animate(canvas: HTMLCanvasElement) {
  pen = canvas.get_context("2d") else return
  var scene = Scene(pen, pixels_across(canvas))
  scene.paint(meal.soup)
  var last_frame = await Window.next_frame()
  loop {
    now = await Window.next_frame()
    has_moved = meal.pass_time((now - last_frame) / 1000.0)
    last_frame = now
    if not has_moved { continue }
    if pixels_across(canvas) != scene.pixels { scene = Scene(pen, pixels_across(canvas)) }
    scene.paint(meal.soup)
  }
}

fn pixels_across(canvas: HTMLCanvasElement) -> Int {
  (F64(canvas.client_width) * window.device_pixel_ratio).to_int_clamped(1, most_pixels)
}
