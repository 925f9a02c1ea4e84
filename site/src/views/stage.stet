// The canvas that shows the jar.
import browser
import ../keeper
import ../paint/brush { Pen }
import ../paint/scene { Scene }
import ../paint/space { Camera }
import ../rules/census { Census }

// A sharper canvas than this costs more than it shows.
const most_pixel_ratio = 2.0

fn animate(canvas: HTMLCanvasElement) {
  pen = canvas.get_context("2d") else return
  var scene = Scene(keeper.jar)
  var last_frame = await Window.next_frame()
  loop {
    aim(pen, canvas)
    scene.paint(pen, keeper.jar)
    now = await Window.next_frame()
    scene.follow(
      keeper.jar,
      min(now - last_frame, 1000.0) / 1000.0,
      keeper.pace == :time_lapse and keeper.jar.is_sealed(),
    )
    last_frame = now
  }
}

// Sizes the canvas to its place on the page, and sets the pen to the picture's coordinates.
fn aim(pen: Pen, canvas: HTMLCanvasElement) {
  camera = Camera { width: F64(canvas.client_width), height: F64(canvas.client_height) }
  ratio = min(window.device_pixel_ratio, most_pixel_ratio)
  width = (camera.width * ratio).to_int_clamped(1, 8192)
  height = (camera.height * ratio).to_int_clamped(1, 8192)
  if canvas.width != width { canvas.width = width }
  if canvas.height != height { canvas.height = height }
  (scale, origin) = (camera.scale() * ratio, camera.origin() * ratio)
  pen.set_transform(scale, 0, 0, scale, origin.x, origin.y)
}

pub view Stage() {
  live lid = if keeper.jar.is_sealed() { "A sealed" } else { "An open" }

  <div class="stage">
    <canvas
      role="img"
      aria-label="{@lid} jar with {Census(keeper.jar.world).in_words()}"
      on.mount={await animate(element)}
    ></canvas>
  </div>
}
