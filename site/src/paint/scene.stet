// Paints the whole picture, from back to front.
import browser
import ../rules/jar { Jar }
import ./brush { Pen }
import ./glass
import ./ground

pub fn paint_scene(pen: Pen, jar: Jar) {
  pen.fill_style = "#cfe0dc"
  pen.fill_rect(-4000, -4000, 8000, 8000)
  glass.paint_far_glass(pen)

  pen.save()
  glass.trace_jar(pen)
  pen.clip()
  ground.paint_ground(pen, jar.world, 0.0)
  pen.restore()

  glass.paint_near_glass(pen)
}
