// The canvas, the pointer on it, and the loop that keeps it painted.
import browser
import ./figures { Figures }
import ./meal
import ./paint/bowl { outer_radius }
import ./paint/scene { Scene }
import ./physics/plane { Vec, vec }
import ./steering
import ./utensils { Utensils }

// A larger canvas would cost more to paint than it gained in sharpness.
const most_pixels = 1600

// When a browser resets its graphics, it wipes the canvas and every picture that the scene keeps.
var is_wiped = false

pub view Bowl() {
  live circles = meal.sitting.shown().slick.drops.size

  // A menu could swallow the release of a button, and leave the Oil tool pouring.
  <div class="bowl" on.contextmenu={event.prevent_default()}>
    <canvas
      role="application"
      tabindex="0"
      aria-label="A bowl of broth with {@circles.with_noun("circle", "circles")} of oil"
      on.mount={await animate(element)}
      on.pointerdown={if event.button == 0 { meal.dip(event.id, place_of(event)) }}
      on.pointermove={follow(event)}
      on.pointerup={meal.lift(event.id)}
      on.pointercancel={meal.interrupt(event.id)}
      on.pointerleave={leave(event)}
      on.keydown={steering.press(event)}
      on.keyup={steering.release(event)}
      on.blur={steering.release_all()}
    ></canvas>
    <div class="steam"><i></i><i></i><i></i></div>
    <Utensils/>
    if meal.sitting.attempt is some(attempt) { <Figures attempt={attempt}/> }
  </div>
}

fn place_of(event: PointerEvent) -> Vec {
  (vec(event.x / event.width, event.y / event.height) - 0.5) * (2.0 * outer_radius)
}

fn follow(event: PointerEvent) {
  meal.aim(event.id, place_of(event))
  if not event.touch { meal.poise(place_of(event)) }
}

// A pointer that's down is captured, so one that leaves has been let go, even if that went unheard.
fn leave(event: PointerEvent) {
  meal.interrupt(event.id)
  meal.poise(none)
}

fn animate(canvas: HTMLCanvasElement) {
  pen = canvas.get_context("2d") else return
  canvas.on_contextrestored(_ => @is_wiped = true)
  var scene = Scene(pen, pixels_across(canvas))
  scene.paint(meal.sitting.shown())
  var last_frame = await Window.next_frame()
  loop {
    now = await Window.next_frame()
    has_moved = meal.pass_time((now - last_frame) / 1000.0)
    last_frame = now
    if not has_moved { continue }
    if @is_wiped or pixels_across(canvas) != scene.pixels {
      scene = Scene(pen, pixels_across(canvas))
      @is_wiped = false
    }

    scene.paint(meal.sitting.shown())
  }
}

fn pixels_across(canvas: HTMLCanvasElement) -> Int {
  (F64(canvas.client_width) * window.device_pixel_ratio).to_int_clamped(1, most_pixels)
}
