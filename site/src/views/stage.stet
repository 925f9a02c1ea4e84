// The canvas that shows the jar.
import browser
import ../keeper
import ../pace
import ../paint/brush { Pen }
import ../paint/motion { Manner }
import ../paint/scene { Scene }
import ../paint/space { Camera, Level, Point, ground_y, is_on_lid }
import ../questions
import ../rules/census { Census }
import ../rules/layout { Spot, degrees_per_pane, patch_count }
import ./close_up { CloseUp }
import ./gesture { Gesture }
import ./undo { UndoButton }

// A sharper canvas than this costs more than it shows.
const most_pixel_ratio = 2.0

// The page may be left open all day, so it paints about 30 frames a second unless it's being
// dragged.
const idle_frame_ms = 28.0

var gesture: Gesture? = none
var chosen: Spot? = none

// A jar with no soil has no patches to look at.
live marked = if keeper.jar.world.soil > 0 { @chosen } else { none }

fn animate(canvas: HTMLCanvasElement) {
  pen = canvas.get_context("2d") else return
  var scene = Scene(keeper.jar)
  var last_frame = await Window.next_frame()
  paint(pen, canvas, scene)
  loop {
    now = await Window.next_frame()
    if now - last_frame < idle_frame_ms and @gesture is none { continue }
    manner = Manner {
      is_time_lapse: pace.chosen == :time_lapse and keeper.jar.is_sealed(),
      is_calm: Window.matches_media("(prefers-reduced-motion: reduce)"),
    }

    scene.follow(keeper.jar, min(now - last_frame, 1000.0) / 1000.0, manner)
    paint(pen, canvas, scene)
    last_frame = now
  }
}

// Sizes the canvas to its place on the page, and paints it in the picture's coordinates.
fn paint(pen: Pen, canvas: HTMLCanvasElement, scene: Scene) {
  camera = Camera { width: F64(canvas.client_width), height: F64(canvas.client_height) }
  ratio = min(window.device_pixel_ratio, most_pixel_ratio)
  width = (camera.width * ratio).to_int_clamped(1, 8192)
  height = (camera.height * ratio).to_int_clamped(1, 8192)
  if canvas.width != width { canvas.width = width }
  if canvas.height != height { canvas.height = height }
  (scale, origin) = (camera.scale() * ratio, camera.origin() * ratio)
  pen.set_transform(scale, 0, 0, scale, origin.x, origin.y)
  scene.paint(pen, keeper.jar, @marked)
}

fn point_of(event: PointerEvent) -> Point {
  Camera { width: event.width, height: event.height }.to_picture(Point { x: event.x, y: event.y })
}

fn press(event: PointerEvent) {
  if event.button != 0 { return }
  @gesture = Gesture(event.id, point_of(event))
  keeper.take_hold()
}

fn drag(event: PointerEvent) {
  var held = @gesture else return
  if held.pointer != event.id { return }
  panes = held.move_to(point_of(event))
  @gesture = held
  if panes != 0 { keeper.drag(panes) }
}

fn release(event: PointerEvent) {
  held = @gesture else return
  if held.pointer != event.id { return }
  @gesture = none
  if held.is_tap { tap_at(point_of(event)) }
}

// A browser follows a finger's tap with a click on whatever is under it by then, such as the card
// that the tap has just opened. That click would also have given the picture the focus.
fn withhold_clicks(canvas: HTMLCanvasElement) {
  canvas.on_touchend(event => {
    if not event.cancelable { return }
    event.prevent_default()
    canvas.focus(focus_visible: false, prevent_scroll: true)
  })
}

// A second finger ends the gesture, even if it's off the picture. This is heard just after the
// finger's own `press`, so it can't begin another.
fn yield_to_pinches() {
  document.on_touchstart(event => if event.touches.size > 1 { @gesture = none }, passive: true)
}

// A tap is a press that didn't wander, by a finger or the mouse.
fn tap_at(point: Point) {
  if is_on_lid(point, keeper.jar.is_sealed()) { return questions.handle_lid() }
  turn = F64(keeper.jar.setting.turn * degrees_per_pane)
  @chosen = Level { y: ground_y(keeper.jar.world), turn }.spot_at(point)
}

fn step_through_patches(step: Int) {
  @chosen = if @chosen is some(spot) { (spot + step).floor_mod(patch_count) } else { 0 }
}

pub view Stage() {
  live lid = if keeper.jar.is_sealed() { "A sealed" } else { "An open" }

  <div class="stage" on.keydown.escape={@chosen = none}>
    <canvas
      role="img"
      aria-label="{@lid} jar with {Census(keeper.jar.world).in_words()}"
      aria-describedby="stage-help"
      tabindex="0"
      on.pointerdown={press(event)}
      on.pointermove={drag(event)}
      on.pointerup={release(event)}
      on.pointercancel={@gesture = none}
      on.keydown.left.prevent={keeper.turn(1)}
      on.keydown.right.prevent={keeper.turn(-1)}
      on.keydown.down.prevent={step_through_patches(1)}
      on.keydown.up.prevent={step_through_patches(-1)}
      on.mount={
        withhold_clicks(element)
        yield_to_pinches()
        await animate(element)
      }
    ></canvas>
    <p id="stage-help">
      "Drag to turn the jar. "
      if keeper.jar.is_sealed() {
        "Tap the ground for a closer look."
      } else {
        "Tap the ground to plant there."
      }
      <span class="sr-only">"Or use the arrow keys."</span>
    </p>
    <UndoButton/>
    if @marked is some(spot) { <CloseUp spot={spot} on.close={@chosen = none}/> }
  </div>
}
