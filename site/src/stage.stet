// The canvas.
import browser
import vectors { vec2 }
import ./drawing/camera { picture_width }
import ./drawing/scene { Scene }
import ./dragging
import ./flying
import ./forecast
import ./gauge
import ./marking
import ./play
import ./rules/geometry { Vector }
import ./session

const most_pixels_across = 1800

var pixels_across = 1000
var times_wiped = 0

live shown = Scene {
  game: session.current,
  pose: flying.current_pose,
  forecast: forecast.edges,
  drag: dragging.drag,
  words_marked: marking.words_marked,
  shows_map: gauge.shows_map,
}

// The window is a little wider than the canvas, which is near enough to keep the picture sharp.
task fit_to_window {
  loop {
    (width, height) = Window.size()
    wanted = F64(min(width, height * 5 / 4)) * window.device_pixel_ratio
    @pixels_across = wanted.to_int_clamped(600, most_pixels_across) / 4 * 4
    await Window.wait_for(["resize"])
  }
}

task paint {
  restart on @shown, @pixels_across, @times_wiped

  await next_draw()
  canvas = document.element("canvas#stage")
  pen = canvas.get_context("2d") else return
  scene.draw(pen, @shown)
}

fn spot_of(event: PointerEvent) -> Vector { vec2(event.x, event.y) * (picture_width / event.width) }

fn listen_to(canvas: HTMLCanvasElement) {
  // A finger that has gripped the dough drags it, and any other scrolls the page.
  canvas.on_touchstart(
    event => if dragging.drag is not none { event.prevent_default() },
    passive: false,
  )

  // The browser gives the canvas back blank after its graphics restart.
  canvas.on_contextrestored(_ => @times_wiped += 1)
}

pub fn is_in_view() -> Bool {
  box = document.element("canvas#stage").get_bounding_client_rect()
  box.bottom > 0.0 and box.top < F64(Window.size().1)
}

pub view Stage() {
  <canvas
    id="stage"
    width={@pixels_across}
    height={@pixels_across * 3 / 4}
    role="img"
    aria-label="A sheet of dough, over a cloth that's printed with the recipe for {session.current.recipe.title}"
    class.aiming={session.is_aiming}
    on.mount={listen_to(element)}
    on.pointerdown={if event.button == 0 { dragging.begin(event.id, spot_of(event)) }}
    on.pointermove={dragging.move(event.id, spot_of(event))}
    on.pointerup={play.finish_drag(event.id)}
    on.pointercancel={dragging.cancel()}
    on.lostpointercapture={dragging.lose_pointer(event.id)}
  ></canvas>
}
